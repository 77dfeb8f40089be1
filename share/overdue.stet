// What a crew holds up by staying past its booked end.
import time { Date }
import ./attendance { Present }
import ./obstacles { Obstacle, obstacle_to }
import ./plan { Plan }
import ./schedule { Schedule }
import ./site_time { SiteTime }
import ./work { Booking, Work }

// The day with its overdue crews added, for this one minute, since they may be out by the next.
pub fn with_overdue(day: Schedule, date: Date, inside: [Present], now: SiteTime) -> Schedule {
  claim identical(result.plan, day.plan) and result.since == day.since
  claim if date == now.date {
    every id: Text {
      result.load(id, now.minute)
        == day.load(id, now.minute) + overdue_beyond(day.plan, inside, id, now)
    }
  }

  if date != now.date { return day }
  overdue = inside.filter(it => it.is_overdue(now)).map(it => Booking {
    ..it.booking,
    work: Work { ..it.booking.work, from: now.minute, to: now.minute + 1, crew: it.heads },
  })

  Schedule { ..day, bookings: day.bookings + overdue }
}

// Whoever is in a space or beyond it past their booked end.
pub spec fn overdue_beyond(plan: Plan, inside: [Present], id: Str, now: SiteTime) -> Int {
  inside.sum(it => {
    is_late = it.date < now.date or (it.date == now.date and it.booking.work.to <= now.minute)
    if is_late and plan.way_out(it.booking.work.space_id).has(id) { it.heads } else { 0 }
  })
}

// What keeps work from starting now, once the overdue crews are counted.
pub fn obstacle_to_starting(
  day: Schedule,
  date: Date,
  inside: [Present],
  work: Work,
  now: SiteTime,
) -> Obstacle? {
  if date != now.date or work.from != now.minute { return none }
  obstacle_to(with_overdue(day, date, inside, now), work)
}

// Whether changed work starts with any room that it didn't hold already. If not, it stands.
pub fn starts_anew(was: Work, work: Work) -> Bool {
  (work.space_id, work.from) != (was.space_id, was.from)
    or work.crew > was.crew
    or (work.blocks and not was.blocks)
}
