// Books the same work on more days. Each copy is a booking of its own from then on.
import calls { Seen }
import time { Date }
import server/backend { Now, Tx, User }
import ../share/obstacles { obstacle_to }
import ../share/schedule { Schedule }
import ../share/site_time { SiteTime }
import ../share/timing
import ../share/wording
import ../share/work { Booking, Work }
import ./access
import ./calendar { BookingKey }
import ./days
import ./state { State }
import ./validity { is_current, is_valid }

const days_offered = 14

pub type Dates = List<Date> where 1 <= it.size <= 14, "Tick at least one day, and at most 14."

// `refusal` says why the work can't be repeated on that day.
pub data Opening { key date: Date, refusal: Text? }

// The fortnight after the booking, or after today if that's later. It's empty once the booking has
// been canceled.
export query openings(user: User, now: Now, db: State, key: BookingKey) -> List<Opening> {
  bookings = days.schedule(db, key.tomb_id, key.date).bookings
  original = bookings.first_where(it => it.id == key.id) else return []
  var found = List<Opening>()
  for offset in 1..=days_offered {
    date = max(key.date, SiteTime(now).date).plus_days(offset) else break
    found.push(Opening {
      date,
      refusal: refusal(db, key.tomb_id, date, SiteTime(now), user.id, original.work),
    })
  }

  found
}

// If the work doesn't fit on one of the days, none of them is booked.
export mutation repeat(
  edit db: State,
  edit tx: Tx,
  key: BookingKey,
  seen: Seen<Work>,
  dates: Dates,
) {
  work = access.booking(days.schedule(db, key.tomb_id, key.date).bookings, tx, key.id, :repeat).work
  seen.check_unchanged(work)
  now = SiteTime(tx.now)
  if dates.any(date => date <= now.date) {
    fail calls.invalid("Work can be repeated only on the days after today.")
  }

  days.check_share(db, tx.user_id, now.date, dates.size)

  spec original = db
  for date in dates {
    invariant if is_valid(original) { is_valid(db) }
    invariant if is_current(original, now) { is_current(db, now) }
    invariant every day_key: (Text, Date) {
      identical(db.days.row(day_key), original.days.row(day_key))
        or (day_key.1 > now.date
          and db.days.row(day_key) is some(fuller)
          and only_gains(original.days.row(day_key), fuller, tx.user_id))
    }

    if refusal(db, key.tomb_id, date, now, tx.user_id, work) is some(reason) {
      fail calls.invalid("Nothing was booked, because of {now.name_day(date)}. {reason}")
    }

    day = days.schedule(db, key.tomb_id, date)
    copied = Booking { id: tx.new_id(), leader_id: tx.user_id, work }
    days.save(edit db, key.tomb_id, date, days.admit(day, copied))
  }
}

fn refusal(
  db: State,
  tomb_id: Str,
  date: Date,
  now: SiteTime,
  leader_id: Str,
  work: Work,
) -> Text? {
  if date > timing.last_date(now) { return wording.too_far_ahead(now) }
  if days.is_outdated(db, tomb_id, date, now) { return wording.clock_has_gone_back }
  day = days.schedule(db, tomb_id, date)
  if day.bookings.any(it => it.leader_id == leader_id and it.work == work) {
    return "You've already booked this."
  }

  if work.from < day.since { return wording.before_the_plan(day.since) }
  wording.explain(day.plan, work, try obstacle_to(day, work))
}

// The day has lost nothing, and whatever it has gained is this leader's, in minutes that its plan
// binds.
spec fn only_gains(was: Schedule?, day: Schedule, leader_id: Str) -> Bool {
  (if was is some(earlier) {
    every booking in earlier.bookings { day.bookings.has(booking) }
  })
    and every booking in day.bookings {
      (was is some(earlier) and earlier.bookings.has(booking))
        or (booking.leader_id == leader_id and booking.work.from >= day.since)
    }
}
