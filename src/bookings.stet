// Booking work. Mutations take effect one at a time, so of two requests that can't both be met,
// the second always finds the first in its way.
import calls { Edit, Seen }
import time { Date }
import server/backend { Tx }
import ../share/changes { without_booking }
import ../share/obstacles { obstacle_to }
import ../share/overdue { obstacle_to_starting }
import ../share/site_time { SiteTime }
import ../share/timing
import ../share/wording
import ../share/work { Booking, Work }
import ./access
import ./calendar { BookingKey }
import ./days
import ./endings
import ./notices
import ./presence
import ./revisions { found, is_replaced, keeps_its_past, spares_its_crews }
import ./state { State, most_bookings_ahead }
import ./validity { crews_are_safe }

// Returns the new booking's id.
export mutation book(edit db: State, edit tx: Tx, tomb_id: Text, date: Date, work: Work) -> Text {
  // Work that's in time, isn't too far ahead and meets no obstacle is always booked, for a caller
  // who hasn't used up their share, unless the clock has gone back. No other is.
  claim if days.day_in(old db, tomb_id, date) is some(was)
      and date <= timing.last_date(SiteTime(old tx.now))
      and not days.is_outdated(old db, tomb_id, date, SiteTime(old tx.now))
      and timing.timely(was, date, work, SiteTime(old tx.now)) is some(asked)
      and obstacle_to(was, asked) is none
      and obstacle_to_starting(
        was,
        date,
        presence.present(old db, tomb_id),
        asked,
        SiteTime(old tx.now),
      ) is none
      and (old db).bookings_ahead(tx.user_id, SiteTime(old tx.now).date) < most_bookings_ahead {
    succeeds
      and days.become(
        old db,
        db,
        tomb_id,
        date,
        was.bookings + [Booking { id: result, leader_id: tx.user_id, work: asked }],
      )
  } else {
    fails
  }

  (day, now) = (days.schedule(db, tomb_id, date), SiteTime(tx.now))
  if date > timing.last_date(now) { fail calls.invalid(wording.too_far_ahead(now)) }
  days.check_clock(db, tomb_id, date, now)
  timely = revisions.not_in_the_past(day, date, work, now)
  days.check_share(db, tx.user_id, now.date, 1)
  booking = Booking { id: tx.new_id(), leader_id: tx.user_id, work: timely }
  fuller = days.admit(day, booking)
  presence.check_start(db, tomb_id, date, day, timely, now)
  days.save(edit db, tomb_id, date, fuller)
  booking.id
}

// If the changed work doesn't fit, the booking stays as it was. `seen_inside` is whether the
// caller's screen showed the crew as checked in.
export mutation change(
  edit db: State,
  edit tx: Tx,
  key: BookingKey,
  edited: Edit<Work>,
  seen_inside: Bool = false,
) -> Work {
  claim if succeeds and not seen_inside { identical(db.inside, (old db).inside) }
  claim if succeeds { is_replaced(old db, db, key, result) }
  claim if succeeds { keeps_its_past(old db, db, key, SiteTime(tx.now)) }
  claim if succeeds { spares_its_crews(old db, db, key) }
  claim if succeeds and crews_are_safe(old db) { crews_are_safe(db) }

  (saved, now) = (revisions.open(db, tx, key, :change), SiteTime(tx.now))
  days.check_clock(db, key.tomb_id, key.date, now)
  wanted = edited.over(saved.booking.work)
  if presence.checked_in(db, key) is some(crew) and wanted.to == now.elapsed(key.date) {
    if not seen_inside { fail calls.invalid(wording.checked_in_refusal) }
    return endings.check_out_by_change(edit db, tx, saved, wanted, crew)
  }

  revisions.revise(edit db, saved, wanted, now)
}

export mutation cancel(edit db: State, edit tx: Tx, key: BookingKey, seen: Seen<Work>) {
  claim if succeeds {
    days.day_in(old db, key.tomb_id, key.date) is some(was)
      and was.bookings.any(it => it.id == key.id)
      and days.become(old db, db, key.tomb_id, key.date, without_booking(was, key.id).bookings)
  }

  (day, now) = (days.schedule(db, key.tomb_id, key.date), SiteTime(tx.now))
  saved = access.booking(day.bookings, tx, key.id, :stop)
  seen.check_unchanged(saved.work)

  // A day's last booking takes the day's old plan with it.
  if day.bookings.size > 1 { days.check_clock(db, key.tomb_id, key.date, now) }
  attendance = presence.attendance(db, key)
  if attendance is :checked_in(_) { fail calls.invalid(wording.checked_in_refusal) }
  match attendance.stage(key.date, saved.work, now) {
    :upcoming => days.save(edit db, key.tomb_id, key.date, without_booking(day, key.id))
    :under_way => fail calls.invalid("That work has begun. If the crew is out, end it instead.")
    :finished => fail calls.invalid(wording.finished_refusal)
  }

  notices.tell_leader(edit db, edit tx, key, saved, "canceled")
}

export mutation end_now(edit db: State, edit tx: Tx, key: BookingKey, seen: Seen<Work>) {
  claim if succeeds { identical(db.inside, (old db).inside) }
  claim if succeeds {
    presence.checked_in(old db, key) is none
      and found(old db, key) is some(was)
      and is_replaced(old db, db, key, Work { ..was.work, to: SiteTime(tx.now).minute })
  }

  claim if succeeds { keeps_its_past(old db, db, key, SiteTime(tx.now)) }

  saved = revisions.open(db, tx, key, :stop)
  endings.end_now(edit db, edit tx, saved, seen)
}
