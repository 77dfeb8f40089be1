// The tomb that most tests use, with its limits:
//
//     Stairs 10 ─ Hall 8 ┬ Shaft 4 ─ Crypt 6
//                        └ Annex 5
pub fn small_plan() -> Plan {
  var plan = Plan {}
  plan.spaces["stairs"] = Space { name: "Stairs", kind: :stairs, entered_from: none, limit: 10 }
  plan.spaces["hall"] = Space { name: "Hall", kind: :passage, entered_from: "stairs", limit: 8 }
  plan.spaces["shaft"] = Space { name: "Shaft", kind: :shaft, entered_from: "hall", limit: 4 }
  plan.spaces["annex"] = Space { name: "Annex", kind: :chamber, entered_from: "hall", limit: 5 }
  plan.spaces["crypt"] = Space { name: "Crypt", kind: :chamber, entered_from: "shaft", limit: 6 }
  plan
}

// The small plan, with one space changed.
pub fn altered(id: Str, alter: fn(edit Space)) -> Plan {
  var plan = small_plan()
  if edit plan.spaces.get(id) is some(space) { alter(edit space) }
  plan
}

expect small_plan().way_out("crypt") == ["crypt", "shaft", "hall", "stairs"]
expect small_plan().way_out("stairs") == ["stairs"]
expect small_plan().way_out("nowhere").is_empty()
expect small_plan().tour() == ["stairs", "hall", "shaft", "crypt", "annex"]
expect Plan {}.is_sound() and Plan {}.tour().is_empty()

test "a tomb may be one long line, or have two entrances" {
  expect altered("annex", (edit space) => space.entered_from = "crypt").is_sound()
  expect altered("annex", (edit space) => space.entered_from = none).is_sound()
}

test "a space that's entered from itself, from beyond itself or from nowhere has no way out" {
  outer = each("hall", "crypt", "nowhere")
  expect not altered("hall", (edit space) => space.entered_from = outer).is_sound()
}
