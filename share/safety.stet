// What it means for a day to be safe. The spec functions say it minute by minute, as the brief
// does, and share none of the shortcuts that the code takes.
import ./plan { Plan }
import ./schedule { Schedule }
import ./work { Work, minutes_per_day }

pub spec fn is_safe(day: Schedule) -> Bool {
  is_on_the_plan(day) and is_within_limits(day) and nobody_is_shut_in(day)
}

pub spec fn is_on_the_plan(day: Schedule) -> Bool {
  every booking in day.bookings { day.plan.spaces.has(booking.work.space_id) }
}

pub spec fn is_within_limits(day: Schedule) -> Bool {
  every id, space in day.plan.spaces {
    every minute in day.since..minutes_per_day { day.load(id, minute) <= space.limit }
  }
}

pub spec fn nobody_is_shut_in(day: Schedule) -> Bool {
  every outer in day.bookings {
    every inner in day.bookings {
      every minute in day.since..minutes_per_day {
        not is_shut_in_at(day.plan, inner.work, outer.work, minute)
      }
    }
  }
}

pub spec fn is_shut_in_at(plan: Plan, inner: Work, outer: Work, minute: Int) -> Bool {
  outer.blocks
    and outer.from <= minute < outer.to
    and inner.from <= minute < inner.to
    and inner.space_id != outer.space_id
    and plan.way_out(inner.space_id).has(outer.space_id)
}

// Whether the work `outer` stands between the crew `inner` and the entrance.
pub fn shuts_in(day: Schedule, outer: Work, inner: Work) -> Bool {
  claim result
    == any minute in day.since..minutes_per_day { is_shut_in_at(day.plan, inner, outer, minute) }

  both_inside = max(day.since, max(outer.from, inner.from))
  is_shut = outer.blocks
    and both_inside < min(outer.to, inner.to)
    and inner.space_id != outer.space_id
    and day.plan.is_within(inner.space_id, outer.space_id)
  prove is_shut == is_shut_in_at(day.plan, inner, outer, both_inside)
  is_shut
}

// Inspects a whole day. The store does this before it saves one.
pub fn passes_inspection(day: Schedule) -> Bool {
  claim result == is_safe(day)

  day.bookings.all(booking => day.plan.spaces.has(booking.work.space_id))
    and (day.since == minutes_per_day
      or day.plan.spaces.all(
        (id, space) => day.peak(id, day.since, minutes_per_day) <= space.limit
      ))
    and day.bookings.all(
      outer => day.bookings.all(inner => not shuts_in(day, outer.work, inner.work))
    )
}
