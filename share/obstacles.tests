import ./schedule { crew, day_of }

test "a chamber with room is refused by the shaft that leads to it" {
  expect obstacle_to(day_of([crew(3, "crypt", 9, 11)]), crew(2, "crypt", 8, 10))
    == :too_full(Bottleneck { space_id: "shaft", minute: 540, load: 3, limit: 4 })
}

test "crews in two branches share the passage where those meet" {
  day = day_of([crew(4, "crypt", 8, 12)])
  expect obstacle_to(day, crew(4, "annex", 8, 12)) is none
  expect obstacle_to(day, crew(5, "annex", 8, 12)) is some(:too_full(it)) and it.space_id == "hall"
  expect obstacle_to(day, crew(5, "annex", 12, 14)) is none
}

test "of several spaces that are too full, the tightest is named" {
  day = day_of([crew(4, "annex", 8, 12), crew(6, "stairs", 8, 12)])
  expect obstacle_to(day, crew(5, "crypt", 8, 12)) is some(:too_full(it))
    and it.space_id == "stairs"
}

test "blocking work and a crew beyond it exclude each other, whichever came first" {
  (blocker, beyond) = (crew(1, "hall", 8, 12, blocks: true), crew(1, "crypt", 11, 13))
  expect obstacle_to(day_of([blocker]), beyond) is some(:blocked_by(_))
  expect obstacle_to(day_of([beyond]), blocker) is some(:would_shut_in(_))
  expect obstacle_to(day_of([blocker]), crew(1, "crypt", 12, 13)) is none
}
