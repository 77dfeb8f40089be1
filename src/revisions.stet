// Gives a saved booking other work in place of its own.
import calls
import time { Date }
import server/backend { Tx }
import ../share/changes { with_earlier_end, without_booking }
import ../share/overdue { starts_anew }
import ../share/schedule { Schedule }
import ../share/site_time { SiteTime }
import ../share/timing
import ../share/wording
import ../share/work { Booking, Minute, Work }
import ./access { BookingAction }
import ./calendar { BookingKey }
import ./crew_rules
import ./day_rules
import ./days
import ./presence
import ./state { State }

// A booking as it's saved, with its day.
pub type Saved {
  pub readonly key: BookingKey,
  pub readonly day: Schedule,
  pub readonly booking: Booking,
}
  claim @day.bookings.first_where(it => it.id == @key.id) is some(it) and identical(it, @booking)

// Returns the booking, if the caller may do this to it.
pub fn open(db: State, tx: Tx, key: BookingKey, action: BookingAction) -> Saved {
  day = days.schedule(db, key.tomb_id, key.date)
  booking = access.booking(day.bookings, tx, key.id, action)
  Saved { key, day, booking }
}

// Returns the work as it's saved, which starts now if its start had only just passed.
pub fn revise(edit db: State, saved: Saved, wanted: Work, now: SiteTime) -> Work {
  Saved { key, day, booking } = saved
  attendance = presence.attendance(db, key)
  work = match attendance.stage(key.date, booking.work, now) {
    :upcoming => not_in_the_past(day, key.date, wanted, now)
    :under_way => continuing(day, key.date, booking.work, wanted, now)
    :finished if attendance is :checked_in(_) => fail calls.invalid(wording.overdue_refusal)
    :finished => fail calls.invalid(wording.finished_refusal)
  }

  proof replacing_keeps_the_record(db, saved, work, now)
  others = without_booking(day, key.id)
  revised = days.admit(others, Booking { ..booking, work })
  prove day_rules.adds_nobody_before(day.bookings, revised.bookings, day.since)
  days.save(edit db, key.tomb_id, key.date, revised)
  if starts_anew(booking.work, work) {
    presence.check_start(db, key.tomb_id, key.date, others, work, now)
  }

  work
}

// Returns the wanted work, if a crew that's already inside can go on with it.
fn continuing(day: Schedule, date: Date, begun: Work, wanted: Work, now: SiteTime) -> Work {
  if (wanted.space_id, wanted.from, wanted.crew, wanted.blocks)
      != (begun.space_id, begun.from, begun.crew, begun.blocks) {
    fail calls.invalid(
      "That work has begun, so only its end and its description can change. For anything else, end it and book again."
    )
  }

  if wanted.to < now.elapsed(date) { fail time_has_passed(now) }
  if begun.to < min(wanted.to, day.since) { fail calls.invalid(wording.before_the_plan(day.since)) }
  wanted
}

pub fn not_in_the_past(day: Schedule, date: Date, work: Work, now: SiteTime) -> Work {
  if timing.timely(day, date, work, now) is some(timely) { return timely }
  if work.from < now.elapsed(date) { fail time_has_passed(now) }
  fail calls.invalid(wording.before_the_plan(day.since))
}

fn time_has_passed(now: SiteTime) -> calls.CallError { calls.invalid(wording.too_late(now)) }

// Brings the end forward to `to`. Nothing can be in the way of that, so it never fails.
pub fn shorten(edit db: State, saved: Saved, to: Minute, now: SiteTime) {
  proved require saved.booking.work.from < to
    and may_become(db, saved, Work { ..saved.booking.work, to }, now)

  Saved { key, day, booking } = saved
  proof replacing_keeps_the_record(db, saved, Work { ..booking.work, to }, now)
  days.save(edit db, key.tomb_id, key.date, with_earlier_end(day, booking, to))
}

// ## For the proofs

pub spec fn found(db: State, key: BookingKey) -> Booking? {
  (try days.day_in(db, key.tomb_id, key.date)).bookings.first_where(it => it.id == key.id)
}

// Whether the booking now has this work in place of what it had, and no other has changed.
pub spec fn is_replaced(before: State, after: State, key: BookingKey, work: Work) -> Bool {
  days.day_in(before, key.tomb_id, key.date) is some(day)
    and found(before, key) is some(was)
    and days.become(
      before,
      after,
      key.tomb_id,
      key.date,
      without_booking(day, key.id).bookings + [Booking { ..was, work }],
    )
}

pub spec fn keeps_its_past(before: State, after: State, key: BookingKey, now: SiteTime) -> Bool {
  before.days.row((key.tomb_id, key.date)) is some(was)
    and after.days.row((key.tomb_id, key.date)) is some(day)
    and day_rules.keeps_the_past(was.bookings, day.bookings, now.elapsed(key.date))
}

// Whether the day's checked-in work is where it was, and nobody is added to minutes that no plan
// binds.
pub spec fn spares_its_crews(before: State, after: State, key: BookingKey) -> Bool {
  before.days.row((key.tomb_id, key.date)) is some(was)
    and after.days.row((key.tomb_id, key.date)) is some(day)
    and crew_rules.keeps_checked_in_work(before, key.tomb_id, key.date, was.bookings, day.bookings)
    and day_rules.adds_nobody_before(was.bookings, day.bookings, day.since)
}

// Work that has begun or checked in may be given another end from now on, another description and
// another trade. Any other may be given any future, unless it has checked out.
spec fn may_become(db: State, saved: Saved, work: Work, now: SiteTime) -> Bool {
  (was, elapsed) = (saved.booking, now.elapsed(saved.key.date))
  is_same_crew = day_rules.is_same_crew(was, Booking { ..was, work })
  spares_the_past = if was.work.from < elapsed {
    is_same_crew and was.work.to > elapsed and work.to >= elapsed
  } else {
    work.from >= elapsed
  }

  spares_the_past and match presence.attendance(db, saved.key) {
    :not_checked_in => true
    :checked_in(_) => is_same_crew
    :checked_out => false
  }
}

proof fn replacing_keeps_the_record(db: State, saved: Saved, work: Work, now: SiteTime) {
  require may_become(db, saved, work, now)

  spec (key, before) = (saved.key, saved.day.bookings)
  spec after = without_booking(saved.day, key.id).bookings + [Booking { ..saved.booking, work }]
  claim day_rules.keeps_the_past(before, after, now.elapsed(key.date))
  claim crew_rules.keeps_checked_in_work(db, key.tomb_id, key.date, before, after)
}
