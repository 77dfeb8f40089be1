// The three ways to end work: "End now", "Check out", and a change of the end to this minute. Their
// exports, which have the claims, stay in bookings.stet and crews.stet, since an export's file is
// part of the address that open tabs call.
import calls { Seen }
import server/backend { Tx }
import ../share/check_ins { CheckIn, Visit }
import ../share/site_time { SiteTime, minutes_past_end }
import ../share/underground { leaving_is_safe, without_crew }
import ../share/wording
import ../share/work { Booking, Work }
import ./calendar { BookingKey }
import ./days
import ./notices
import ./presence
import ./revisions { Saved }
import ./state { State }
import ./validity { crews_are_safe }

// Frees the rest of the time of a crew that hasn't checked in. A screen offers this for no other,
// so if the crew has checked in, the caller didn't know.
pub fn end_now(edit db: State, edit tx: Tx, saved: Saved, seen: Seen<Work>) {
  Saved { key, booking, .. } = saved
  (attendance, now) = (presence.attendance(db, key), SiteTime(tx.now))
  if attendance is :checked_in(_) { fail calls.invalid(wording.checked_in_refusal) }
  seen.check_unchanged(booking.work)
  days.check_clock(db, key.tomb_id, key.date, now)
  match attendance.stage(key.date, booking.work, now) {
    :upcoming => fail calls.invalid("That work hasn't begun. Cancel it instead.")
    :under_way => revisions.shorten(edit db, saved, now.minute, now)
    :finished => fail calls.invalid(wording.finished_refusal)
  }

  notices.tell_leader(edit db, edit tx, key, booking, "cut short")
}

// Records that the crew is out, and frees the rest of its time. Work lasts at least a minute.
pub fn check_out(edit db: State, edit tx: Tx, saved: Saved) {
  Saved { key, booking, .. } = saved
  crew = presence.checked_in(db, key) else fail calls.invalid(wording.not_checked_in_refusal)
  now = SiteTime(tx.now)
  end = max(booking.work.from + 1, now.elapsed(key.date))
  if end < booking.work.to { revisions.shorten(edit db, saved, end, now) }
  record_exit(edit db, tx, key, booking.work, crew)
  notices.tell_leader(edit db, edit tx, key, booking, "checked out the crew of")
}

// Whether the crew is recorded as out, and its booking has lost just the time that was left after
// its first minute.
pub spec fn is_let_out(
  before: State,
  after: State,
  key: BookingKey,
  was: Booking,
  crew: CheckIn,
  now: SiteTime,
) -> Bool {
  elapsed = now.elapsed(key.date)
  after.visits.row((key.tomb_id, key.date, key.id))?.check_in == crew
    and not after.crews_in(key.tomb_id).has(crew)
    and if was.work.to <= elapsed or was.work.minutes() == 1 {
      identical(after.days, before.days)
    } else {
      to = if elapsed > was.work.from { elapsed } else { was.work.from + 1 }
      revisions.is_replaced(before, after, key, Work { ..was.work, to })
    }
}

// Saves a change that ends a checked-in crew's work at this very minute, which is to say that the
// crew is out.
pub fn check_out_by_change(
  edit db: State,
  tx: Tx,
  saved: Saved,
  wanted: Work,
  crew: CheckIn,
) -> Work {
  work = revisions.revise(edit db, saved, wanted, SiteTime(tx.now))
  record_exit(edit db, tx, saved.key, saved.booking.work, crew)
  work
}

// `work` is what was booked until now, since the minutes overdue count from that end.
pub fn record_exit(edit db: State, tx: Tx, key: BookingKey, work: Work, crew: CheckIn) {
  claim if crews_are_safe(old db) and (old db).inside.row(key.tomb_id) is not none {
    crews_are_safe(db)
  }

  proof if crews_are_safe(db)
      and db.tombs.row(key.tomb_id) is some(tomb)
      and db.inside.row(key.tomb_id) is some(all) {
    leaving_is_safe(tomb.plan, all, crew)
  }

  db.inside.put(key.tomb_id, without_crew(db.crews_in(key.tomb_id), crew))
  left = crew.next_stamp(tx.now, tx.user_id)
  visit = Visit { check_in: crew, left, minutes_overdue: minutes_past_end(key.date, work, left.at) }
  db.visits.insert((key.tomb_id, key.date, key.id), visit)
}
