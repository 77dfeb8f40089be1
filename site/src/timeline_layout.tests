import ../../share/schedule { crew, day_of }
import ./periods { periods }

expect hours_around([]) == Hours { first: 6, last: 18 }

expect hours_around([Work { ..crew(1, "hall", 4, 5), to: 20 * 60 + 1 }])
  == Hours { first: 4, last: 21 }

expect lanes([crew(1, "hall", 8, 10), crew(1, "hall", 9, 12), crew(1, "hall", 10, 11)]) == [0, 1, 0]

test "a stretch runs on through a handover, but not across a gap" {
  day = day_of([
    crew(2, "crypt", 8, 9), crew(2, "shaft", 9, 10), crew(2, "crypt", 11, 12),
    crew(1, "annex", 7, 14),
  ])
  expect stretches(periods(day, [], 0, 1440), "shaft") == [
    Stretch { from: 480, to: 600, load: 2, limit: 4 },
    Stretch { from: 660, to: 720, load: 2, limit: 4 },
  ]
}
