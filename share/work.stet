// What a crew asks for: a space, a time of day and a number of people.

pub const minutes_per_day = 1440

// A time of day in Egypt, in minutes since midnight.
pub type Minute = Int where 0 <= it <= minutes_per_day

pub type CrewSize = Int where 1 <= it <= 999, "Enter a crew of 1 to 999 people."

pub type Purpose = Text
  where not it.is_blank() and it.char_count() <= 80, "Say what the work is, in up to 80 characters."

pub table Trade | label: Str {
  conservation  | "Conservation"
  survey        | "Survey"
  excavation    | "Excavation"
}

// The crew is inside from the minute `from`, and is out again by the minute `to`. If the work
// `blocks`, nobody can pass through its space.
pub data Work {
  space_id: Text,
  from: Minute,
  to: Minute,
  crew: CrewSize,
  blocks: Bool,
  trade: Trade,
  purpose: Purpose,
} where from < to, "The work has to end after it starts."

pub data Booking { key id: Text, leader_id: Text, work: Work }

pub fn have_own_ids(bookings: [Booking]) -> Bool {
  claim result == every i in 0..bookings.size {
    every j in 0..i { bookings[i].id != bookings[j].id }
  }

  for i, booking in bookings {
    if bookings[..i].any(earlier => earlier.id == booking.id) { return false }
  }

  true
}

pub fn Work.is_inside_at(self, minute: Int) -> Bool { @from <= minute < @to }

pub fn Work.minutes(self) -> Int { @to - @from }
