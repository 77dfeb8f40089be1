// Reads who's underground. src/crews.stet and src/endings.stet change that.
import calls
import time { Date }
import ../share/attendance { Attendance, Present }
import ../share/check_ins { CheckIn }
import ../share/overdue { obstacle_to_starting }
import ../share/schedule { Schedule }
import ../share/site_time { SiteTime }
import ../share/wording
import ../share/work { Booking, Work }
import ./account
import ./calendar { BookingKey }
import ./state { State }

pub fn checked_in(db: State, key: BookingKey) -> CheckIn? {
  db.crews_in(key.tomb_id).first_where(it => it.is_for(key.date, key.id))
}

pub fn attendance(db: State, key: BookingKey) -> Attendance {
  if checked_in(db, key) is some(crew) { return :checked_in(crew.heads()) }
  if db.visits.has((key.tomb_id, key.date, key.id)) { :checked_out } else { :not_checked_in }
}

// The crews that are checked in to a tomb, in the order that they went in.
pub fn present(db: State, tomb_id: Str) -> List<Present> {
  db.crews_in(tomb_id).map(crew => Present {
    date: crew.date,
    booking: booking_of(db, tomb_id, crew),
    heads: crew.heads(),
    leader: account.name_of(db, crew.leader_id),
  })
}

fn booking_of(db: State, tomb_id: Str, crew: CheckIn) -> Booking {
  db.booking(tomb_id, crew.date, crew.id) else panic("a checked-in crew's booking stays")
}

// Refuses work that would start now if an overdue crew is in its way. `day` has the other bookings.
pub fn check_start(db: State, tomb_id: Str, date: Date, day: Schedule, work: Work, now: SiteTime) {
  inside = present(db, tomb_id)
  obstacle = obstacle_to_starting(day, date, inside, work, now) else return
  fail calls.invalid(wording.explain_now(day.plan, work, obstacle, inside, now))
}
