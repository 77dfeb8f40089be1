// When work may start.
import time { Date }
import ./schedule { Schedule }
import ./site_time { SiteTime }
import ./work { Minute, Work }

// The page offers times by the quarter of an hour, and begins with the usual working day.
pub const step = 15
pub const day_begins = 6 * 60
pub const day_ends = 18 * 60

// Someone who books "now" takes a while to fill in the form.
const minutes_of_grace = 15

// Any later date is more likely to be a slip in the year than a plan.
const most_days_ahead = 365

// The last date on which new work can be booked.
pub fn last_date(now: SiteTime) -> Date {
  now.date.plus_days(most_days_ahead) else panic("the calendar has more than a year left")
}

// The day's `since` is later than now only if the server's clock has been set back.
pub fn earliest_start(day: Schedule, date: Date, now: SiteTime) -> Minute {
  max(now.elapsed(date), day.since)
}

// Returns the work, starting now if its start has only just passed, or none if it's too late.
pub fn timely(day: Schedule, date: Date, work: Work, now: SiteTime) -> Work? {
  claim if result is some(it) { it.from >= now.elapsed(date) and it.from >= day.since }
  claim if result is some(it) {
    it == Work { ..work, from: it.from } and work.from <= it.from <= work.from + 15
  }

  // Work that hasn't begun is never too late, and is never moved.
  claim if work.from >= now.elapsed(date) and work.from >= day.since { result == work }

  from = max(work.from, earliest_start(day, date, now))
  if from >= work.to or from - work.from > minutes_of_grace { return none }
  Work { ..work, from }
}
