// Finds what prevents a request. The page asks as a form is filled in, and the server asks again
// before it saves.
import ./safety { is_safe, shuts_in }
import ./schedule { Schedule }
import ./work { Booking, Minute, Work }

// A space at its fullest during some work, not counting that work's own crew.
pub data Bottleneck { space_id: Text, minute: Minute, load: Int, limit: Int }

pub fn Bottleneck.room(self) -> Int { @limit - @load }

pub type Obstacle =
  | not_on_the_plan
  | blocked_by(Booking)
  | would_shut_in(Booking)
  | too_full(Bottleneck)

// The id of the space where this work meets the obstacle.
pub fn Obstacle.space_id(self, work: Work) -> Text {
  match self {
    :not_on_the_plan | :would_shut_in(_) => work.space_id
    :blocked_by(other) => other.work.space_id
    :too_full(full) => full.space_id
  }
}

pub fn obstacle_to(day: Schedule, work: Work) -> Obstacle? {
  // Whatever is named really does prevent the work.
  claim if result is some(:blocked_by(other)) {
    day.bookings.has(other) and shuts_in(day, other.work, work)
  }

  claim if result is some(:would_shut_in(other)) {
    day.bookings.has(other) and shuts_in(day, work, other.work)
  }

  claim if result is some(:too_full(full)) {
    day.plan.is_within(work.space_id, full.space_id)
      and work.is_inside_at(full.minute)
      and day.load(full.space_id, full.minute) + work.crew > day.plan.limit_of(full.space_id)
  }

  if not day.plan.spaces.has(work.space_id) { return :not_on_the_plan }
  if day.bookings.first_where(it => shuts_in(day, it.work, work)) is some(other) {
    return :blocked_by(other)
  }

  if day.bookings.first_where(it => shuts_in(day, work, it.work)) is some(other) {
    return :would_shut_in(other)
  }

  tightest = try bottleneck(day, work)
  if tightest.room() < work.crew { :too_full(tightest) } else { none }
}

// The space on this work's way out that has the least room. Of several, it's the innermost.
pub fn bottleneck(day: Schedule, work: Work) -> Bottleneck? {
  claim every id in day.plan.way_out(work.space_id) {
    every minute in max(work.from, day.since)..work.to {
      result is some(tightest) and tightest.room() <= day.plan.limit_of(id) - day.load(id, minute)
    }
  }

  claim if result is some(tightest) {
    day.plan.is_within(work.space_id, tightest.space_id)
      and max(work.from, day.since) <= tightest.minute < work.to
      and tightest.load == day.load(tightest.space_id, tightest.minute)
      and tightest.limit == day.plan.limit_of(tightest.space_id)
  }

  from = max(work.from, day.since)
  if from >= work.to { return none }
  day.plan.way_out(work.space_id)
    .map(id => at_its_fullest(day, id, from, work.to))
    .min_by(it => it.room())
}

fn at_its_fullest(day: Schedule, space_id: Str, from: Minute, to: Minute) -> Bottleneck {
  minute = day.busiest_minute(space_id, from, to)
  Bottleneck {
    space_id,
    minute,
    load: day.load(space_id, minute),
    limit: day.plan.limit_of(space_id),
  }
}

// A request meets an obstacle if it would make a safe day unsafe, and only then.
pub proof fn obstacles_are_exact(before: Schedule, booking: Booking, after: Schedule) {
  require is_safe(before)
  require identical(after.plan, before.plan) and after.since == before.since
  require identical(after.bookings, before.bookings + [booking])
  claim (obstacle_to(before, booking.work) is none) == is_safe(after)

  work = booking.work
  prove every id: Text {
    every minute: Int {
      is_counted = work.is_inside_at(minute) and before.plan.is_within(work.space_id, id)
      after.load(id, minute) == before.load(id, minute) + (if is_counted { work.crew } else { 0 })
    }
  }

  if obstacle_to(before, work) is none {
    prove safety.is_on_the_plan(after)
    prove safety.is_within_limits(after)
    prove safety.nobody_is_shut_in(after)
  }
}
