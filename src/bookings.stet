// Booking work. Mutations take effect one at a time, so of two requests that can't both be met,
// the second always finds the first in its way.
import calls { Edit, Seen }
import time { Date }
import server/backend { Tx }
import ../share/changes { without_booking }
import ../share/obstacles { obstacle_to }
import ../share/overdue { obstacle_to_starting, starts_anew }
import ../share/schedule { Schedule }
import ../share/site_time { SiteTime }
import ../share/timing
import ../share/wording
import ../share/work { Booking, Minute, Work }
import ./access
import ./calendar { BookingKey }
import ./crew_rules
import ./crews
import ./day_rules
import ./days
import ./notices
import ./state { State, most_bookings_ahead }
import ./validity { crews_are_safe }

// Returns the new booking's id.
export mutation book(edit db: State, edit tx: Tx, tomb_id: Text, date: Date, work: Work) -> Text {
  // Work that's in time, isn't too far ahead and meets no obstacle is always booked, for a caller
  // who hasn't used up their share, unless the clock has gone back. No other is.
  claim if days.day_in(old db, tomb_id, date) is some(was)
      and date <= timing.last_date(SiteTime(old tx.now))
      and not days.is_outdated(old db, tomb_id, date, SiteTime(old tx.now))
      and timing.timely(was, date, work, SiteTime(old tx.now)) is some(asked)
      and obstacle_to(was, asked) is none
      and obstacle_to_starting(
        was,
        date,
        crews.present(old db, tomb_id),
        asked,
        SiteTime(old tx.now),
      ) is none
      and (old db).bookings_ahead(tx.user_id, SiteTime(old tx.now).date) < most_bookings_ahead {
    succeeds
      and days.become(
        old db,
        db,
        tomb_id,
        date,
        was.bookings + [Booking { id: result, leader_id: tx.user_id, work: asked }],
      )
  } else {
    fails
  }

  (day, now) = (days.schedule(db, tomb_id, date), SiteTime(tx.now))
  if date > timing.last_date(now) { fail calls.invalid(wording.too_far_ahead(now)) }
  days.check_clock(db, tomb_id, date, now)
  timely = not_in_the_past(day, date, work, now)
  days.check_share(db, tx.user_id, now.date, 1)
  booking = Booking { id: tx.new_id(), leader_id: tx.user_id, work: timely }
  fuller = days.admit(day, booking)
  crews.check_start(db, tomb_id, date, day, timely, now)
  days.save(edit db, tomb_id, date, fuller)
  booking.id
}

// If the changed work doesn't fit, the booking stays as it was. `seen_inside` is whether the
// caller's screen showed the crew as checked in.
export mutation change(
  edit db: State,
  edit tx: Tx,
  key: BookingKey,
  edited: Edit<Work>,
  seen_inside: Bool = false,
) -> Work {
  claim if succeeds and not seen_inside { identical(db.inside, (old db).inside) }
  claim if succeeds { is_replaced(old db, db, key, result) }
  claim if succeeds { keeps_its_past(old db, db, key, SiteTime(tx.now)) }
  claim if succeeds { spares_its_crews(old db, db, key) }
  claim if succeeds and crews_are_safe(old db) { crews_are_safe(db) }

  (day, now) = (days.schedule(db, key.tomb_id, key.date), SiteTime(tx.now))
  saved = access.booking(day.bookings, tx, key.id, :change)
  days.check_clock(db, key.tomb_id, key.date, now)
  wanted = edited.over(saved.work)
  attendance = crews.attendance(db, key)

  // To end the work at this very minute is to say that the crew is out.
  checks_out = attendance is :checked_in(_) and wanted.to == now.elapsed(key.date)
  if checks_out and not seen_inside { fail calls.invalid(has_checked_in) }
  work = match attendance.stage(key.date, saved.work, now) {
    :upcoming => not_in_the_past(day, key.date, wanted, now)
    :under_way => continuing(day, key.date, saved.work, wanted, now)
    :finished if attendance is :checked_in(_) => fail calls.invalid(wording.is_overdue)
    :finished => fail calls.invalid(is_over)
  }

  proof replacing_keeps_the_past(day, saved, work, now.elapsed(key.date))
  proof replacing_spares_checked_in_work(db, key, day, saved, work)
  prove day_rules.adds_nobody_before(
    day.bookings,
    without_booking(day, key.id).bookings + [Booking { ..saved, work }],
    day.since,
  )
  replace_booking(edit db, key, day, Booking { ..saved, work })
  if starts_anew(saved.work, work) {
    crews.check_start(db, key.tomb_id, key.date, without_booking(day, key.id), work, now)
  }

  if checks_out and crews.checked_in(db, key) is some(crew) {
    crews.record_exit(edit db, tx, key, saved.work, crew)
  }

  work
}

export mutation cancel(edit db: State, edit tx: Tx, key: BookingKey, seen: Seen<Work>) {
  claim if succeeds {
    days.day_in(old db, key.tomb_id, key.date) is some(was)
      and was.bookings.any(it => it.id == key.id)
      and days.become(old db, db, key.tomb_id, key.date, without_booking(was, key.id).bookings)
  }

  (day, now) = (days.schedule(db, key.tomb_id, key.date), SiteTime(tx.now))
  saved = access.booking(day.bookings, tx, key.id, :stop)
  seen.check_unchanged(saved.work)

  // A day's last booking takes the day's old plan with it.
  if day.bookings.size > 1 { days.check_clock(db, key.tomb_id, key.date, now) }
  attendance = crews.attendance(db, key)
  if attendance is :checked_in(_) { fail calls.invalid(has_checked_in) }
  match attendance.stage(key.date, saved.work, now) {
    :upcoming => days.save(edit db, key.tomb_id, key.date, without_booking(day, key.id))
    :under_way => fail calls.invalid("That work has begun. If the crew is out, end it instead.")
    :finished => fail calls.invalid(is_over)
  }

  notices.tell_leader(edit db, edit tx, key, saved, "canceled")
}

// Frees the rest of the time of a crew that hasn't checked in. A screen offers this for no other,
// so if the crew has checked in, the caller didn't know.
export mutation end_now(edit db: State, edit tx: Tx, key: BookingKey, seen: Seen<Work>) {
  claim if succeeds { identical(db.inside, (old db).inside) }
  claim if succeeds {
    crews.checked_in(old db, key) is none
      and found(old db, key) is some(was)
      and is_replaced(old db, db, key, Work { ..was.work, to: SiteTime(tx.now).minute })
  }

  claim if succeeds { keeps_its_past(old db, db, key, SiteTime(tx.now)) }

  (day, now) = (days.schedule(db, key.tomb_id, key.date), SiteTime(tx.now))
  saved = access.booking(day.bookings, tx, key.id, :stop)
  attendance = crews.attendance(db, key)
  if attendance is :checked_in(_) { fail calls.invalid(has_checked_in) }
  seen.check_unchanged(saved.work)
  days.check_clock(db, key.tomb_id, key.date, now)
  work = match attendance.stage(key.date, saved.work, now) {
    :upcoming => fail calls.invalid("That work hasn't begun. Cancel it instead.")
    :under_way => Work { ..saved.work, to: now.minute }
    :finished => fail calls.invalid(is_over)
  }

  proof replacing_keeps_the_past(day, saved, work, now.elapsed(key.date))
  proof replacing_spares_checked_in_work(db, key, day, saved, work)
  replace_booking(edit db, key, day, Booking { ..saved, work })
  notices.tell_leader(edit db, edit tx, key, saved, "cut short")
}

pub spec fn found(db: State, key: BookingKey) -> Booking? {
  (try days.day_in(db, key.tomb_id, key.date)).bookings.first_where(it => it.id == key.id)
}

// Whether the booking now has this work in place of what it had, and no other has changed.
pub spec fn is_replaced(before: State, after: State, key: BookingKey, work: Work) -> Bool {
  days.day_in(before, key.tomb_id, key.date) is some(day)
    and found(before, key) is some(was)
    and days.become(
      before,
      after,
      key.tomb_id,
      key.date,
      without_booking(day, key.id).bookings + [Booking { ..was, work }],
    )
}

spec fn keeps_its_past(before: State, after: State, key: BookingKey, now: SiteTime) -> Bool {
  before.days.row((key.tomb_id, key.date)) is some(was)
    and after.days.row((key.tomb_id, key.date)) is some(day)
    and day_rules.keeps_the_past(was.bookings, day.bookings, now.elapsed(key.date))
}

// Whether the day's checked-in work is where it was, and nobody is added to minutes that no plan
// binds.
spec fn spares_its_crews(before: State, after: State, key: BookingKey) -> Bool {
  before.days.row((key.tomb_id, key.date)) is some(was)
    and after.days.row((key.tomb_id, key.date)) is some(day)
    and crew_rules.keeps_checked_in_work(before, key.tomb_id, key.date, was.bookings, day.bookings)
    and day_rules.adds_nobody_before(was.bookings, day.bookings, day.since)
}

// Work that has begun may be given another end from now on, and any other may be given any future.
pub proof fn replacing_keeps_the_past(day: Schedule, saved: Booking, work: Work, elapsed: Minute) {
  require day.bookings.first_where(it => it.id == saved.id) is some(it) and identical(it, saved)

  spec was = saved.work

  require if was.from < elapsed {
    was.to > elapsed
      and work.to >= elapsed
      and (work.space_id, work.from, work.crew, work.blocks)
        == (was.space_id, was.from, was.crew, was.blocks)
  } else {
    work.from >= elapsed
  }

  spec after = without_booking(day, saved.id).bookings + [Booking { ..saved, work }]
  claim day_rules.keeps_the_past(day.bookings, after, elapsed)
}

// Work that's checked in may be given another end or description, and work that never was,
// anything.
pub proof fn replacing_spares_checked_in_work(
  db: State,
  key: BookingKey,
  day: Schedule,
  saved: Booking,
  work: Work,
) {
  require day.bookings.first_where(it => it.id == key.id) is some(it) and identical(it, saved)
  require match crews.attendance(db, key) {
    :not_checked_in => true
    :checked_in(_) => day_rules.is_same_crew(saved, Booking { ..saved, work })
    :checked_out => false
  }

  spec after = without_booking(day, key.id).bookings + [Booking { ..saved, work }]
  claim crew_rules.keeps_checked_in_work(db, key.tomb_id, key.date, day.bookings, after)
}

const has_checked_in = "That crew has checked in. Once it's out, check it out instead."
const is_over = "That work is over, and stays in the logbook as it was."

fn replace_booking(edit db: State, key: BookingKey, day: Schedule, booking: Booking) {
  days.save(edit db, key.tomb_id, key.date, days.admit(without_booking(day, key.id), booking))
}

// Returns the wanted work, if a crew that's already inside can go on with it.
fn continuing(day: Schedule, date: Date, begun: Work, wanted: Work, now: SiteTime) -> Work {
  if (wanted.space_id, wanted.from, wanted.crew, wanted.blocks)
      != (begun.space_id, begun.from, begun.crew, begun.blocks) {
    fail calls.invalid(
      "That work has begun, so only its end and its description can change. For anything else, end it and book again."
    )
  }

  if wanted.to < now.elapsed(date) { fail time_has_passed(now) }
  if begun.to < min(wanted.to, day.since) { fail calls.invalid(wording.before_the_plan(day.since)) }
  wanted
}

fn not_in_the_past(day: Schedule, date: Date, work: Work, now: SiteTime) -> Work {
  if timing.timely(day, date, work, now) is some(timely) { return timely }
  if work.from < now.elapsed(date) { fail time_has_passed(now) }
  fail calls.invalid(wording.before_the_plan(day.since))
}

fn time_has_passed(now: SiteTime) -> calls.CallError { calls.invalid(wording.too_late(now)) }
