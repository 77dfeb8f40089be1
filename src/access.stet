// Who may do what. Everyone who is signed in may read the whole calendar, so these functions are
// about changing it. Queries and mutations ask them, and don't test the user themselves.
import calls
import server/backend { Tx, User }
import server/private_rows { Private }
import ../share/work { Booking }
import ./roles { Role }
import ./state { State, Tomb }

pub fn may_plan(rank: Int) -> Bool { rank >= Role.director.rank() }

pub fn check_may_plan(tx: Tx) {
  if not may_plan(tx.role) {
    fail calls.forbidden("Only a director can change a tomb or its plan.")
  }
}

pub fn tomb(db: State, id: Str) -> Tomb {
  db.tombs.get(id) else fail calls.not_found("There's no such tomb. It may have been removed.")
}

pub fn tomb_to_plan(db: State, tx: Tx, id: Str) -> Tomb {
  check_may_plan(tx)
  tomb(db, id)
}

// To stop a booking is to cancel it or to end it early. To check is to check its crew in or out,
// or to add its latecomers.
pub type BookingAction = change | repeat | stop | check

// Returns why someone may not do this to a booking, or none if they may. The calendar asks this
// too, so the page offers only what the server would allow.
pub fn booking_refusal(user_id: Str, rank: Int, booking: Booking, action: BookingAction) -> Str? {
  booking_rules(
    action,
    is_leader: booking.leader_id == user_id,
    is_staff: rank >= Role.deputy.rank(),
  )
}

table booking_rules(action: BookingAction, is_leader: Bool, is_staff: Bool) -> Str? {
  _       | true  | _     => none
  :change | false | _     => "Only the person who made a booking can change it."
  :repeat | false | _     => "Only the person who made a booking can repeat it."
  :stop   | false | true  => none
  :stop   | false | false => "Only a deputy or a director can cancel or end someone else's booking."
  :check  | false | true  => none
  :check  | false | false => "Only a deputy or a director can check someone else's crew in or out."
}

pub fn booking(bookings: [Booking], tx: Tx, id: Str, action: BookingAction) -> Booking {
  found = bookings.first_where(it => it.id == id)
    else fail calls.not_found("That booking has been canceled.")
  if booking_refusal(tx.user_id, tx.role, found, action) is some(reason) {
    fail calls.forbidden(reason)
  }

  found
}

// Returns none if the row is someone else's.
pub fn own<T>(user: User, stored: Private<T>) -> read T? {
  from stored

  claim if result is not none { stored.owner == user.id }

  stored.read(private_rows.read_as(user.id))
}
