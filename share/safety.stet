// What it means for a day to be safe. The spec functions say it minute by minute, as the brief
// does, and share none of the shortcuts that the code takes.
import ./plan { Plan }
import ./schedule { Schedule }
import ./work { Booking, Work, minutes_per_day }

// On a plan that isn't sound, `way_out` may stop short, and the other three would say too little.
pub spec fn is_safe(day: Schedule) -> Bool {
  day.plan.is_sound() and is_on_the_plan(day) and is_within_limits(day) and nobody_is_shut_in(day)
}

pub spec fn is_on_the_plan(day: Schedule) -> Bool {
  every booking in day.bookings { day.plan.spaces.has(booking.work.space_id) }
}

pub spec fn is_within_limits(day: Schedule) -> Bool {
  every id, space in day.plan.spaces {
    every minute in day.since..minutes_per_day { day.load(id, minute) <= space.limit }
  }
}

pub spec fn nobody_is_shut_in(day: Schedule) -> Bool {
  every outer in day.bookings {
    every inner in day.bookings {
      every minute in day.since..minutes_per_day {
        not is_shut_in_at(day.plan, inner.work, outer.work, minute)
      }
    }
  }
}

pub spec fn is_shut_in_at(plan: Plan, inner: Work, outer: Work, minute: Int) -> Bool {
  outer.blocks
    and outer.from <= minute < outer.to
    and inner.from <= minute < inner.to
    and inner.space_id != outer.space_id
    and plan.way_out(inner.space_id).has(outer.space_id)
}

// Whether the work `outer` stands between the crew `inner` and the entrance.
pub fn shuts_in(day: Schedule, outer: Work, inner: Work) -> Bool {
  claim result
    == any minute in day.since..minutes_per_day { is_shut_in_at(day.plan, inner, outer, minute) }

  both_inside = max(day.since, max(outer.from, inner.from))
  is_shut = outer.blocks
    and both_inside < min(outer.to, inner.to)
    and inner.space_id != outer.space_id
    and day.plan.is_within(inner.space_id, outer.space_id)
  prove is_shut == is_shut_in_at(day.plan, inner, outer, both_inside)
  is_shut
}

// Inspects a whole day. The store does this before it saves one.
pub fn passes_inspection(day: Schedule) -> Bool {
  claim result == is_safe(day)

  day.plan.is_sound()
    and day.bookings.all(booking => day.plan.spaces.has(booking.work.space_id))
    and (day.since == minutes_per_day
      or day.plan.spaces.all(
        (id, space) => day.peak(id, day.since, minutes_per_day) <= space.limit
      ))
    and day.bookings.all(
      outer => day.bookings.all(inner => not shuts_in(day, outer.work, inner.work))
    )
}

// A crew counts against its own space and each one on its way out, for as long as it's inside.
pub spec fn booked_load(plan: Plan, bookings: [Booking], id: Str, minute: Int) -> Int {
  bookings.sum(booking => {
    work = booking.work
    is_counted = work.from <= minute < work.to and plan.way_out(work.space_id).has(id)
    if is_counted { work.crew } else { 0 }
  })
}

// The claims above lean on `load`, so this holds it to the brief.
pub proof fn load_counts_every_crew_beyond(day: Schedule, id: Str, minute: Int) {
  claim day.load(id, minute) == booked_load(day.plan, day.bookings, id, minute)
}

// The harm, from a crew's side. On a safe day it can walk out at any minute: its way ends at an
// entrance, and each space that it crosses has room for all of it, and has no blocking work.
pub proof fn a_crew_can_always_leave(day: Schedule, crew: Booking, minute: Int, crossed: Text) {
  require is_safe(day) and day.bookings.has(crew)
  require max(day.since, crew.work.from) <= minute < crew.work.to
  require day.plan.way_out(crew.work.space_id).has(crossed)

  spec way = day.plan.way_out(crew.work.space_id)
  claim day.plan.spaces.get(way[way.size - 1]) is some(last) and last.entered_from is none
  claim crew.work.crew <= day.plan.limit_of(crossed)
  claim every other in day.bookings {
    if other.work.blocks and other.work.space_id == crossed and crossed != crew.work.space_id {
      minute < other.work.from or other.work.to <= minute
    }
  }

  // The load is within the limit, and the crew is part of the load.
  prove day.load(crossed, minute) <= day.plan.limit_of(crossed)
  prove crew.work.crew <= day.load(crossed, minute)
}
