// Holds the crews that are checked in to the same rules of safety as a day's bookings.
import ./check_ins { Addition, CheckIn }
import ./plan { Plan }
import ./safety { is_safe }
import ./schedule { Schedule }
import ./work { Booking, Work, minutes_per_day }

// The crew as work that never ends, since nobody knows when it will be out. Its description isn't
// shown anywhere.
pub fn as_booking(crew: CheckIn) -> Booking {
  work = Work {
    space_id: crew.space_id,
    from: 0,
    to: minutes_per_day,
    crew: crew.heads(),
    blocks: crew.blocks,
    trade: :survey,
    purpose: "Checked in",
  }

  Booking { id: crew.id, leader_id: crew.leader_id, work }
}

// The checked-in crews as a day's schedule, so that the rules for a day hold among them too.
pub fn underground(plan: Plan, crews: [CheckIn]) -> Schedule {
  Schedule { plan, bookings: crews.map(crew => as_booking(crew)) }
}

// Whoever is checked in to a space or beyond it, counted from the crews themselves.
pub spec fn people_beyond(plan: Plan, crews: [CheckIn], id: Str) -> Int {
  crews.sum(crew => {
    people = crew.first_heads + crew.additions.sum(it => it.heads)
    if plan.way_out(crew.space_id).has(id) { people } else { 0 }
  })
}

// Whether these crews are on the plan and within its limits, and none is beyond blocking work.
pub spec fn have_room_and_a_way_out(plan: Plan, crews: [CheckIn]) -> Bool {
  (every id, space in plan.spaces { people_beyond(plan, crews, id) <= space.limit })
    and every inner in crews {
      plan.spaces.has(inner.space_id) and every outer in crews {
        not outer.blocks
          or outer.space_id == inner.space_id
          or not plan.way_out(inner.space_id).has(outer.space_id)
      }
    }
}

// The code and the store's rules both lean on `underground`, so this holds it to the crews.
pub proof fn underground_is_exact(plan: Plan, crews: [CheckIn]) {
  require plan.is_sound()
  claim is_safe(underground(plan, crews)) == have_room_and_a_way_out(plan, crews)

  spec day = underground(plan, crews)
  prove every id: Text {
    every minute in 0..minutes_per_day { day.load(id, minute) == people_beyond(plan, crews, id) }
  }

  prove every i in 0..crews.size { identical(day.bookings[i], as_booking(crews[i])) }
  prove safety.is_on_the_plan(day) == every crew in crews { plan.spaces.has(crew.space_id) }
  prove safety.is_within_limits(day)
    == every id, space in plan.spaces { day.load(id, 0) <= space.limit }

  prove safety.nobody_is_shut_in(day) == every outer in day.bookings {
    every inner in day.bookings { not safety.is_shut_in_at(plan, inner.work, outer.work, 0) }
  }
}

// Latecomers who'd be safe as a crew of their own are as safe in theirs.
pub proof fn joining_is_safe(
  plan: Plan,
  crews: [CheckIn],
  at: Int,
  addition: Addition,
  after: [CheckIn],
) {
  require 0 <= at < crews.size and crews[at].heads() + addition.heads <= 999
  require is_safe(underground(plan, crews + [crews[at].only(addition)]))
  require identical(after, crews[..at] + [crews[at].with_addition(addition)] + crews[at + 1..])
  claim is_safe(underground(plan, after))

  spec apart = crews + [crews[at].only(addition)]
  underground_is_exact(plan, apart)
  underground_is_exact(plan, after)
  prove every id: Text {
    people_beyond(plan, after, id) == people_beyond(plan, apart, id)
  }
}

pub fn without_crew(crews: [CheckIn], gone: CheckIn) -> List<CheckIn> {
  crews.filter(it => it != gone)
}

// Nobody is made unsafe by another crew's leaving.
pub proof fn leaving_is_safe(plan: Plan, crews: [CheckIn], gone: CheckIn) {
  require is_safe(underground(plan, crews))
  claim is_safe(underground(plan, without_crew(crews, gone)))

  underground_is_exact(plan, crews)
  underground_is_exact(plan, without_crew(crews, gone))
  prove every id: Text {
    people_beyond(plan, without_crew(crews, gone), id) <= people_beyond(plan, crews, id)
  }
}
