// Who is really underground, as against what was booked.
import time { Date }
import ./plan { Plan }
import ./schedule { Schedule }
import ./site_time { SiteTime, Stage }
import ./work { Booking, CrewSize, Work, minutes_per_day }

// A time in whole minutes, and the id of whoever recorded it.
pub data Stamp { at: Moment, by_id: Text }

// A crew that has gone in. It has the parts of its booking that can no longer change.
pub data CheckIn {
  date: Date,
  id: Text,
  leader_id: Text,
  space_id: Text,
  blocks: Bool,
  heads: CrewSize,
  entered: Stamp,
}

pub fn CheckIn.is_for(self, date: Date, id: Str) -> Bool { @date == date and @id == id }

// The crew as work that never ends, since nobody knows when it will be out. Its description isn't
// shown anywhere.
pub fn CheckIn.as_booking(self) -> Booking {
  work = Work {
    space_id: @space_id,
    from: 0,
    to: minutes_per_day,
    crew: @heads,
    blocks: @blocks,
    trade: :survey,
    purpose: "Checked in",
  }

  Booking { id: @id, leader_id: @leader_id, work }
}

// The checked-in crews as a day's schedule, so that the rules for a day hold among them too.
pub fn underground(plan: Plan, crews: [CheckIn]) -> Schedule {
  Schedule { plan, bookings: crews.map(crew => crew.as_booking()) }
}

// A crew that has come out again.
pub data Visit { check_in: CheckIn, left: Stamp, minutes_overdue: Int }

pub type Attendance = not_checked_in | checked_in(heads: CrewSize) | checked_out

// Checking in begins the work, and checking out finishes it, even in its first minute.
pub fn Attendance.stage(self, date: Date, work: Work, now: SiteTime) -> Stage {
  if self is :checked_out { return :finished }
  stage = now.stage(date, work)
  if self is :checked_in(_) and stage is :upcoming { :under_way } else { stage }
}

// A checked-in crew, with its booking as that is now, and its leader's name.
pub data Present { date: Date, booking: Booking, heads: CrewSize, leader: Text }

pub fn Present.is_overdue(self, now: SiteTime) -> Bool {
  now.stage(@date, @booking.work) is :finished
}
