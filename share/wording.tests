import ./obstacles { obstacle_to }
import ./plan { altered }
import ./schedule { Schedule, crew, day_of }

fn refusal(day: Schedule, work: Work) -> Text? {
  explain(day.plan, work, try obstacle_to(day, work))
}

test "each refusal names the space that prevents the work" {
  expect refusal(day_of([]), crew(5, "crypt", 8, 10))
    == "Shaft allows 4 people in or beyond it, and this crew has 5."
  expect refusal(day_of([crew(1, "crypt", 9, 11)]), crew(4, "crypt", 8, 10))
    == "Shaft allows 4 people in or beyond it. At 09:00 it already has 1, and this crew would make 5."
  expect refusal(day_of([crew(1, "hall", 9, 11, blocks: true)]), crew(1, "crypt", 8, 10))
    == "Hall is blocked from 09:00 to 11:00 for “Measuring”, so a crew in Crypt would be shut in."
  expect refusal(day_of([crew(1, "crypt", 9, 11)]), crew(1, "hall", 8, 10, blocks: true))
    == "Blocking Hall would shut in the crew that's in Crypt from 09:00 to 11:00 for “Measuring”."
  closed = Schedule { plan: altered("hall", (edit space) => space.limit = 0) }
  expect refusal(closed, crew(1, "crypt", 8, 10))
    == "Hall is closed, so nobody may be in or beyond it."
}
