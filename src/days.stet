// Reads and saves a tomb's days. A day is saved only while it has bookings.
import calls
import time { Date }
import ../share/changes
import ../share/history
import ../share/obstacles { obstacle_to }
import ../share/safety { is_safe }
import ../share/schedule { Schedule }
import ../share/site_time { SiteTime }
import ../share/wording
import ../share/work { Booking }
import ./access
import ./state { State, Tomb, most_bookings_ahead }
import ./validity
import ./validity { is_current }

// The day that work is booked into.
pub fn schedule(db: State, tomb_id: Str, date: Date) -> Schedule {
  if db.days.get((tomb_id, date)) is some(day) { return day }
  tomb = access.tomb(db, tomb_id)
  Schedule { plan: tomb.plan, since: tomb.last_change_on(date) }
}

// The day that's shown. If it isn't saved, it has the plan that the tomb had when it ended.
pub fn as_shown(db: State, tomb_id: Str, tomb: Tomb, date: Date) -> Schedule {
  claim every id: Text {
    result.plan.spaces.get(id) == validity.last_space(db, tomb_id, tomb, id, date)
  }

  db.days.get((tomb_id, date)) else Schedule {
    plan: history.undone(tomb.plan, tomb.formers.filter(it => it.date > date)),
    since: tomb.last_change_on(date),
  }
}

// What `schedule` returns, or none if there's no such tomb.
pub spec fn day_in(db: State, tomb_id: Str, date: Date) -> Schedule? {
  if db.days.row((tomb_id, date)) is some(day) { return day }
  tomb = try db.tombs.row(tomb_id)
  Schedule { plan: tomb.plan, since: tomb.last_change_on(date) }
}

// Whether these are the day's bookings now, and every other day is as it was.
pub spec fn become(
  before: State,
  after: State,
  tomb_id: Str,
  date: Date,
  bookings: [Booking],
) -> Bool {
  after.days.differs_only_at(before.days, (tomb_id, date))
    and match after.days.row((tomb_id, date)) {
      some(day) => identical(day.bookings[..], bookings)
      none => bookings.is_empty()
    }
}

pub fn save(edit db: State, tomb_id: Str, date: Date, take day: Schedule) {
  if day.bookings.is_empty() {
    db.days.remove((tomb_id, date))
  } else {
    db.days.put((tomb_id, date), day)
  }
}

// Whether a day that isn't over has an old plan, as it does once the server's clock has gone back
// past a change on a later day.
pub fn is_outdated(db: State, tomb_id: Str, date: Date, now: SiteTime) -> Bool {
  claim if is_current(db, now) { not result }

  date >= now.date
    and db.tombs.get(tomb_id) is some(tomb)
    and as_shown(db, tomb_id, tomb, date).plan != tomb.plan
}

pub fn check_clock(db: State, tomb_id: Str, date: Date, now: SiteTime) {
  if is_outdated(db, tomb_id, date, now) { fail calls.invalid(wording.clock_has_gone_back) }
}

// Refuses a leader who can't have this many more bookings.
pub fn check_share(db: State, leader_id: Str, today: Date, more: Int) {
  if db.bookings_ahead(leader_id, today) > most_bookings_ahead - more {
    fail calls.invalid(
      "One person can lead at most {most_bookings_ahead.with_commas()} bookings from today on. Cancel some, or book this nearer the time."
    )
  }
}

// Adds a booking to a day, or else tells the caller what prevents it.
pub fn admit(day: Schedule, booking: Booking) -> Schedule {
  claim succeeds == (obstacle_to(day, booking.work) is none)
  claim if succeeds and is_safe(day) { is_safe(result) }
  claim if succeeds {
    identical(result, Schedule { ..day, bookings: day.bookings + [booking] })
  }

  changes.with_booking(day, booking) catch misfit {
    fail calls.invalid(wording.explain(day.plan, booking.work, misfit.obstacle))
  }
}
