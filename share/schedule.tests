import ./plan { small_plan }

// A crew that works from one whole hour to another.
pub fn crew(size: Int, space_id: Str, from_hour: Int, to_hour: Int, blocks: Bool = false) -> Work {
  (from, to) = (from_hour * 60, to_hour * 60)
  Work { space_id, from, to, crew: size, blocks, trade: :survey, purpose: "Measuring" }
}

// A day in the small tomb, which needn't be a safe one.
pub fn day_of(crews: [Work]) -> Schedule {
  var day = Schedule { plan: small_plan() }
  for i, work in crews {
    day.bookings.push(Booking { id: "{i}", leader_id: "ann", work })
  }

  day
}

test "a crew counts against its own space and each on its way out, and no other" {
  day = day_of([crew(3, "crypt", 8, 10), crew(2, "annex", 9, 11), crew(1, "hall", 9, 10)])
  expect day.plan.tour().map(id => day.load(id, 9 * 60)) == [6, 6, 3, 3, 2]
}

test "a crew counts from its first minute, and not at the minute when it's out" {
  day = day_of([crew(3, "crypt", 8, 10)])
  expect [479, 480, 599, 600].map(minute => day.load("stairs", minute)) == [0, 3, 3, 0]
}

test "a peak adds up only the crews that are inside together" {
  day = day_of([crew(2, "annex", 12, 13), crew(3, "crypt", 8, 13), crew(2, "annex", 9, 11)])
  expect day.peak("hall", 0, 1440) == 5 and day.busiest_minute("hall", 0, 1440) == 9 * 60
  expect day.peak("hall", 11 * 60, 12 * 60) == 3
  expect day_of([]).peak("hall", 0, 1440) == 0
}
