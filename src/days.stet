// Reads and saves a tomb's days. A day is saved only while it has bookings.
import calls
import time { Date }
import ../share/changes
import ../share/safety { is_safe }
import ../share/schedule { Schedule }
import ../share/wording
import ../share/work { Booking }
import ./access
import ./state { State }

pub fn schedule(db: State, tomb_id: Str, date: Date) -> Schedule {
  db.days.get((tomb_id, date)) else Schedule { plan: access.tomb(db, tomb_id).plan }
}

pub fn save(edit db: State, tomb_id: Str, date: Date, take day: Schedule) {
  if day.bookings.is_empty() {
    db.days.remove((tomb_id, date))
  } else {
    db.days.put((tomb_id, date), day)
  }
}

// Adds a booking to a day, or else tells the caller what prevents it.
pub fn admit(day: Schedule, booking: Booking) -> Schedule {
  claim if succeeds and is_safe(day) { is_safe(result) }
  claim if succeeds {
    identical(result, Schedule { ..day, bookings: day.bookings + [booking] })
  }

  changes.with_booking(day, booking) catch misfit {
    fail calls.invalid(wording.explain(day.plan, booking.work, misfit.obstacle))
  }
}
