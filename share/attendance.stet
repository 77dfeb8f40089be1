// Whether a booking's crew has gone in, as the screens and the refusals tell of it.
import time { Date }
import ./site_time { SiteTime, Stage }
import ./work { Booking, CrewSize, Work }

pub type Attendance = not_checked_in | checked_in(heads: CrewSize) | checked_out

// Checking in begins the work, and checking out finishes it, even in its first minute.
pub fn Attendance.stage(self, date: Date, work: Work, now: SiteTime) -> Stage {
  if self is :checked_out { return :finished }
  stage = now.stage(date, work)
  if self is :checked_in(_) and stage is :upcoming { :under_way } else { stage }
}

// Whether the crew is still checked in at its booked end.
pub fn Attendance.is_overdue(self, date: Date, work: Work, now: SiteTime) -> Bool {
  self is :checked_in(_) and now.stage(date, work) is :finished
}

// A checked-in crew, with its booking as that is now, and its leader's name.
pub data Present { date: Date, booking: Booking, heads: CrewSize, leader: Text }

pub fn Present.is_overdue(self, now: SiteTime) -> Bool {
  Attendance.checked_in(@heads).is_overdue(@date, @booking.work, now)
}
