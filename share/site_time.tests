import ./schedule { crew }

// A scene starts on Monday 1 March 2027, at 11:00 in Egypt.
pub fn march(day: Int) -> Date { Date.of(2027, 3, day) else panic("March has no such day") }

fn in_egypt(timestamp: Str) -> Text {
  now = SiteTime(time.parse(timestamp) else panic("that isn't a timestamp"))
  "{short_date(now.date)} {clock(now.minute)}"
}

expect in_egypt("2027-03-01T09:05:59Z") == "Mon 1 Mar 11:05"
expect in_egypt("2027-03-01T22:00:00Z") == "Tue 2 Mar 00:00"
expect in_egypt("2027-07-01T09:00:00Z") == "Thu 1 Jul 12:00"

expect week_of(march(each(6, 7, 12))) == march(6).through(march(12))

test "work is upcoming, then under way, and then finished" {
  work = crew(1, "hall", 8, 10)
  stages =
    [480, 481, 599, 600].map(minute => SiteTime { date: march(2), minute }.stage(march(2), work))
  expect stages == [:upcoming, :under_way, :under_way, :finished]
  now = SiteTime { date: march(2), minute: 540 }
  expect now.stage(march(1), work) is :finished and now.stage(march(3), work) is :upcoming
}
