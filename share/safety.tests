import ./plan { altered }
import ./schedule { crew, day_of }

expect passes_inspection(day_of([]))
expect passes_inspection(day_of([crew(4, "crypt", 8, 10), crew(4, "annex", 8, 10)]))
expect not passes_inspection(day_of([crew(4, "crypt", 8, 10), crew(5, "annex", 9, 11)]))
expect not passes_inspection(day_of([crew(1, "nowhere", 8, 10)]))

test "a day isn't safe if its plan leaves a space with no way out" {
  plan = altered("shaft", (edit space) => space.entered_from = each("crypt", "nowhere"))
  expect not passes_inspection(Schedule { ..day_of([crew(1, "crypt", 8, 10)]), plan })
}

test "blocking work shuts in only the crews beyond it" {
  other = each("stairs", "hall", "annex", "shaft", "crypt")
  day = day_of([crew(1, "shaft", 8, 10, blocks: true), crew(1, other, 9, 11)])
  expect passes_inspection(day) == (other != "crypt")
}

test "a plan doesn't bind the time before it was made" {
  day = day_of([crew(5, "crypt", 8, 10)])
  expect passes_inspection(Schedule { ..day, since: 600 })
  expect not passes_inspection(Schedule { ..day, since: 599 })
}
