// An overdue crew may clash with the bookings already, so a change to the plan can't be asked to
// leave this minute safe. It only has to leave it no worse.
import ./obstacles { Bottleneck }
import ./plan { Plan }
import ./safety { booked_load, is_shut_in_at, shuts_in }
import ./schedule { Schedule }
import ./work { Booking, Minute }

pub type Clash = shut_in(inner: Booking, outer: Booking) | too_full(Bottleneck)

pub fn Clash.involves(self, plan: Plan, booking: Booking) -> Bool {
  match self {
    :shut_in(inner, outer) => booking.id == inner.id or booking.id == outer.id
    :too_full(full) => plan.is_within(booking.work.space_id, full.space_id)
  }
}

// What would get worse for these crews at this minute, if the plan `was` gave way to `plan`.
pub fn new_clash(was: Plan, plan: Plan, crews: [Booking], minute: Minute) -> Clash? {
  claim (result is none)
    == (shuts_in_nobody_new(was, plan, crews, minute)
      and overfills_no_more(was, plan, crews, minute))

  here = crews.filter(it => it.work.is_inside_at(minute))
  (before, after) = (Schedule { plan: was, bookings: here }, Schedule { plan, bookings: here })
  prove every id: Text {
    before.load(id, minute) == booked_load(was, crews, id, minute)
      and after.load(id, minute) == booked_load(plan, crews, id, minute)
  }

  for outer in here {
    inner = here.first_where(
      it => shuts_in(after, outer.work, it.work) and not shuts_in(before, outer.work, it.work)
    ) else continue
    return :shut_in(inner, outer)
  }

  for space_id, space in plan.spaces {
    load = after.load(space_id, minute)
    if load > space.limit
        and load - space.limit > before.load(space_id, minute) - was.limit_of(space_id) {
      return :too_full(Bottleneck { space_id, minute, load, limit: space.limit })
    }
  }

  none
}

spec fn shuts_in_nobody_new(was: Plan, plan: Plan, crews: [Booking], minute: Int) -> Bool {
  every outer in crews {
    every inner in crews {
      if is_shut_in_at(plan, inner.work, outer.work, minute) {
        is_shut_in_at(was, inner.work, outer.work, minute)
      }
    }
  }
}

spec fn overfills_no_more(was: Plan, plan: Plan, crews: [Booking], minute: Int) -> Bool {
  every id, space in plan.spaces {
    booked_load(plan, crews, id, minute) - space.limit
      <= max(0, booked_load(was, crews, id, minute) - was.limit_of(id))
  }
}
