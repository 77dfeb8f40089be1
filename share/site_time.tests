import ./schedule { crew }

// A scene starts on Monday 1 March 2027, at 11:00 in Egypt.
pub fn march(day: Int) -> Date { Date.of(2027, 3, day) else panic("March has no such day") }

pub fn date_of(text: Str) -> Date { Date.parse(text) else panic("that isn't a date") }

fn moment_of(text: Str) -> Moment { time.parse(text) else panic("that isn't a timestamp") }

// Midnight at the end of Thursday 29 April, and the first one at the end of Thursday 28 October.
pub const clocks_go_forward = moment_of("2027-04-29T22:00:00Z")
pub const clocks_go_back = moment_of("2027-10-28T21:00:00Z")

fn in_egypt(timestamp: Str) -> Text {
  now = SiteTime(moment_of(timestamp))
  "{short_date(now.date)} {clock(now.minute)}"
}

expect in_egypt("2027-03-01T09:05:59Z") == "Mon 1 Mar 11:05"
expect in_egypt("2027-03-01T22:00:00Z") == "Tue 2 Mar 00:00"
expect in_egypt("2027-07-01T09:00:00Z") == "Thu 1 Jul 12:00"

test in_egypt {
  "2027-04-29T21:59:59Z" => "Thu 29 Apr 23:59"
  "2027-04-29T22:00:00Z" => "Fri 30 Apr 01:00"
  "2027-10-28T20:00:00Z" => "Thu 28 Oct 23:00"
  "2027-10-28T20:59:59Z" => "Thu 28 Oct 23:59"
  "2027-10-28T21:00:00Z" => "Thu 28 Oct 23:59"
  "2027-10-28T21:59:59Z" => "Thu 28 Oct 23:59"
  "2027-10-28T22:00:00Z" => "Fri 29 Oct 00:00"
}

test "the site's time never runs backward, on any night in forty years when the clocks change" {
  var change = march(1).start_of_day()
  for _ in 0..80 {
    change = egypt.next_change(change) else panic("Egypt keeps summer time")
    times = List.filled_by(240, i => SiteTime(change + 1m * (i - 120)))
    expect times.map(it => (it.date, it.minute)).is_sorted()
  }
}

fn lasts(date: Str, from: Minute, to: Minute) -> Int {
  minutes_inside(date_of(date), Work { ..crew(1, "hall", 0, 1), from, to })
}

test lasts {
  "2027-03-01", 0, 1440    => 1440
  "2027-04-29", 1380, 1440 => 60
  "2027-04-30", 0, 1440    => 1380
  "2027-04-30", 15, 45     => 0
  "2027-04-30", 30, 90     => 30
  "2027-10-28", 1320, 1410 => 90
  "2027-10-28", 1410, 1440 => 90
  "2027-10-29", 0, 60      => 60
}

expect week_of(march(each(6, 7, 12))) == march(6).through(march(12))

test "work is upcoming, then under way, and then finished" {
  work = crew(1, "hall", 8, 10)
  stages =
    [480, 481, 599, 600].map(minute => SiteTime { date: march(2), minute }.stage(march(2), work))
  expect stages == [:upcoming, :under_way, :under_way, :finished]
  now = SiteTime { date: march(2), minute: 540 }
  expect now.stage(march(1), work) is :finished and now.stage(march(3), work) is :upcoming
}
