// One day's bookings in one tomb, and the load that they put on each space.
import json { Json }
import ./plan { Plan }
import ./work { Booking, Minute, Work }

// A day has its own copy of the plan, so that a past one still shows the tomb as it was. If the
// plan was changed in the course of the day, `since` says when, and it binds only from then on.
// share/history.stet gives the plans of the minutes before that.
pub data Schedule { plan: Plan, since: Minute = 0, bookings: List<Booking> = [] }

// The page gets all of a day, so that it can try a request by the same rules as the server.
pub Schedule is Json

// How many people are in this space or beyond it.
pub fn Schedule.load(self, space_id: Str, minute: Int) -> Int {
  @bookings.sum(booking => counted(@plan, booking.work, space_id, minute))
}

fn counted(plan: Plan, work: Work, space_id: Str, minute: Int) -> Int {
  if work.is_inside_at(minute) and plan.is_within(work.space_id, space_id) { work.crew } else { 0 }
}

// Whether this booking's crew is in the space or beyond it.
pub fn Schedule.passes_through(self, booking: Booking, space_id: Str) -> Bool {
  @plan.is_within(booking.work.space_id, space_id)
}

// When a space's load first reaches its highest, from `from` until just before `to`. A load only
// rises when a crew enters that space, so no other minute has to be tried.
pub fn Schedule.busiest_minute(self, space_id: Str, from: Minute, to: Minute) -> Minute {
  claim if from < to { from <= result < to }
  claim every minute in from..to { @load(space_id, minute) <= @load(space_id, result) }

  var busiest = from, highest = @load(space_id, from)
  for i, booking in @bookings {
    invariant highest == @load(space_id, busiest) and highest >= @load(space_id, from)

    // No crew that has been tried went in at a fuller moment.
    invariant every earlier in @bookings[..i] {
      if from < earlier.work.from < to and @passes_through(earlier, space_id) {
        @load(space_id, earlier.work.from) <= highest
      }
    }

    start = booking.work.from
    if start <= from or start >= to or not @passes_through(booking, space_id) { continue }
    load = @load(space_id, start)
    if load > highest or (load == highest and start < busiest) {
      (busiest, highest) = (start, load)
    }
  }

  prove every minute in from..to { @load(space_id, minute) <= highest } by {
    load_rises_only_at_starts(self, space_id, from, minute, highest)
  }

  busiest
}

pub fn Schedule.peak(self, space_id: Str, from: Minute, to: Minute) -> Int {
  claim every minute in from..to { @load(space_id, minute) <= result }
  claim if from < to {
    any minute in from..to { @load(space_id, minute) == result }
  }

  @load(space_id, @busiest_minute(space_id, from, to))
}

proof fn load_rises_only_at_starts(
  day: Schedule,
  space_id: Str,
  from: Minute,
  minute: Minute,
  most: Int,
) {
  require from <= minute and day.load(space_id, from) <= most
  require every booking in day.bookings {
    if from < booking.work.from <= minute and day.passes_through(booking, space_id) {
      day.load(space_id, booking.work.from) <= most
    }
  }

  claim day.load(space_id, minute) <= most
  decreases minute

  if minute > from
      and not day.bookings.any(it => it.work.from == minute and day.passes_through(it, space_id)) {
    load_rises_only_at_starts(day, space_id, from, minute - 1, most)
  }
}

// A load stays the same until a crew enters that space or leaves it.
pub proof fn load_is_steady(day: Schedule, space_id: Str, from: Int, minute: Int) {
  require from <= minute
  require every it in day.bookings {
    if day.passes_through(it, space_id) {
      not (from < it.work.from <= minute or from < it.work.to <= minute)
    }
  }

  claim day.load(space_id, minute) == day.load(space_id, from)
}
