// The four ways in which a day's schedule changes. Each leaves a safe day safe.
import ./obstacles { Obstacle, obstacle_to, obstacles_are_exact }
import ./plan { Plan }
import ./safety { is_safe }
import ./schedule { Schedule }
import ./work { Booking, Minute, Work, have_own_ids }

// A booking that doesn't fit, and why.
pub data Misfit { booking: Booking, obstacle: Obstacle }

pub fn with_booking(day: Schedule, booking: Booking) -> Schedule {
  claim succeeds == (obstacle_to(day, booking.work) is none)
  claim if succeeds { identical(result.bookings, day.bookings + [booking]) }
  claim if succeeds {
    identical(result.plan, day.plan) and result.since == day.since
  }

  claim if succeeds and is_safe(day) { is_safe(result) }

  if obstacle_to(day, booking.work) is some(obstacle) { fail Misfit { booking, obstacle } }
  var fuller = copy day
  fuller.bookings.push(booking)
  proof if is_safe(day) { obstacles_are_exact(day, booking, fuller) }
  fuller
}

pub fn without_booking(day: Schedule, id: Str) -> Schedule {
  claim if is_safe(day) { is_safe(result) }
  claim identical(result.plan, day.plan) and result.since == day.since
  claim every booking in day.bookings { booking.id == id or result.bookings.has(booking) }
  claim every booking in result.bookings { day.bookings.has(booking) }

  claim every booking in day.bookings {
    result.bookings.has(booking) or day.bookings.first_where(it => it.id == id) == booking
  }

  // It takes out the first booking that has this id, and leaves the others in their order.
  claim match day.bookings.find_where(booking => booking.id == id) {
    some(at) => identical(result.bookings, day.bookings[..at] + day.bookings[at + 1..])
    none => identical(result.bookings, day.bookings)
  }

  // No other has that id, so nothing of the booking is left.
  claim if have_own_ids(day.bookings) {
    every booking in result.bookings { booking.id != id }
  }

  var emptier = copy day
  if day.bookings.find_where(booking => booking.id == id) is some(at) {
    _ = emptier.bookings.remove(at)
  }

  emptier
}

// Nothing can be in the way of an earlier end, so this never fails.
pub fn with_earlier_end(day: Schedule, booking: Booking, to: Minute) -> Schedule {
  proved require day.bookings.first_where(it => it.id == booking.id) is some(it)
    and identical(it, booking)
  require booking.work.from < to <= booking.work.to
  claim if is_safe(day) { is_safe(result) }
  claim identical(result, Schedule {
    ..day,
    bookings: without_booking(day, booking.id).bookings
      + [Booking { ..booking, work: Work { ..booking.work, to } }],
  })

  var shorter = without_booking(day, booking.id)
  shorter.bookings.push(Booking { ..booking, work: Work { ..booking.work, to } })
  prove every id: Text {
    every minute: Int { shorter.load(id, minute) <= day.load(id, minute) }
  } by {
    canceling_frees_the_room(day, booking, id, minute)
  }

  // Every crew that's left was in the same place for at least as long.
  prove every it in shorter.bookings {
    any was in day.bookings {
      (it.work.space_id, it.work.from, it.work.blocks)
          == (was.work.space_id, was.work.from, was.work.blocks)
        and it.work.to <= was.work.to
    }
  }

  proof if is_safe(day) {
    prove safety.is_within_limits(shorter)
    prove safety.nobody_is_shut_in(shorter)
  }

  shorter
}

// Books the day all over again, under a plan that binds from the minute `since`.
pub fn with_plan(day: Schedule, plan: Plan, since: Minute) -> Schedule {
  claim if succeeds and plan.is_sound() { is_safe(result) }
  claim if succeeds {
    identical(result, Schedule { plan, since, bookings: day.bookings })
  }

  var rebooked = Schedule { plan, since }
  for booking in day.bookings { rebooked = with_booking(rebooked, booking) }
  rebooked
}

// What a cancellation is for: the crew no longer counts against any space.
pub proof fn canceling_frees_the_room(day: Schedule, gone: Booking, space_id: Str, minute: Int) {
  require day.bookings.first_where(booking => booking.id == gone.id) is some(it) and it == gone

  spec is_counted =
    gone.work.from <= minute < gone.work.to and day.plan.is_within(gone.work.space_id, space_id)
  claim without_booking(day, gone.id).load(space_id, minute)
    == day.load(space_id, minute) - (if is_counted { gone.work.crew } else { 0 })
}
