// Who is really underground, as against what was booked.
import time { Date }
import ./obstacles { Obstacle, obstacle_to }
import ./plan { Plan }
import ./safety { is_safe }
import ./schedule { Schedule }
import ./site_time { SiteTime, Stage, minutes_between }
import ./work { Booking, CrewSize, Work, minutes_per_day }

// A time in whole minutes, and the id of whoever recorded it.
pub data Stamp { at: Moment, by_id: Text }

// Latecomers who joined their crew together.
pub data Addition { heads: CrewSize, entered: Stamp }

// A crew that has gone in. It has the parts of its booking that can no longer change. `heads` and
// `entered` are those of its check-in, and `additions` has whoever came later, in order.
pub data CheckIn {
  date: Date,
  id: Text,
  leader_id: Text,
  space_id: Text,
  blocks: Bool,
  heads: CrewSize,
  entered: Stamp,
  additions: List<Addition> = [],
} where heads + additions.sum(it => it.heads) <= 999

pub fn CheckIn.is_for(self, date: Date, id: Str) -> Bool { @date == date and @id == id }

// Everyone who has gone in, latecomers included.
pub fn CheckIn.size(self) -> CrewSize { @heads + @additions.sum(it => it.heads) }

// When the last of the crew went in.
pub fn CheckIn.last_entry(self) -> Moment { @additions.last()?.entered.at else @entered.at }

pub fn CheckIn.with_addition(self, addition: Addition) -> CheckIn {
  CheckIn { ..self, additions: @additions + [addition] }
}

// These latecomers as a crew of their own, on the same work.
pub fn CheckIn.only(self, addition: Addition) -> CheckIn {
  CheckIn { ..self, heads: addition.heads, entered: addition.entered, additions: [] }
}

// The crew as work that never ends, since nobody knows when it will be out. Its description isn't
// shown anywhere.
pub fn CheckIn.as_booking(self) -> Booking {
  work = Work {
    space_id: @space_id,
    from: 0,
    to: minutes_per_day,
    crew: @size(),
    blocks: @blocks,
    trade: :survey,
    purpose: "Checked in",
  }

  Booking { id: @id, leader_id: @leader_id, work }
}

// The checked-in crews as a day's schedule, so that the rules for a day hold among them too.
pub fn underground(plan: Plan, crews: [CheckIn]) -> Schedule {
  Schedule { plan, bookings: crews.map(crew => crew.as_booking()) }
}

// Whoever is checked in to a space or beyond it, counted from the crews themselves.
pub spec fn people_beyond(plan: Plan, crews: [CheckIn], id: Str) -> Int {
  crews.sum(crew => {
    people = crew.heads + crew.additions.sum(it => it.heads)
    if plan.way_out(crew.space_id).has(id) { people } else { 0 }
  })
}

// Whether these crews are on the plan and within its limits, and none is beyond blocking work.
pub spec fn have_room_and_a_way_out(plan: Plan, crews: [CheckIn]) -> Bool {
  (every id, space in plan.spaces { people_beyond(plan, crews, id) <= space.limit })
    and every inner in crews {
      plan.spaces.has(inner.space_id) and every outer in crews {
        not outer.blocks
          or outer.space_id == inner.space_id
          or not plan.way_out(inner.space_id).has(outer.space_id)
      }
    }
}

// The code and the store's rules both lean on `underground`, so this holds it to the crews.
pub proof fn underground_is_exact(plan: Plan, crews: [CheckIn]) {
  require plan.is_sound()
  claim is_safe(underground(plan, crews)) == have_room_and_a_way_out(plan, crews)

  spec day = underground(plan, crews)
  prove every id: Text {
    every minute in 0..minutes_per_day { day.load(id, minute) == people_beyond(plan, crews, id) }
  }

  prove every i in 0..crews.size { identical(day.bookings[i], crews[i].as_booking()) }
  prove safety.is_on_the_plan(day) == every crew in crews { plan.spaces.has(crew.space_id) }
  prove safety.is_within_limits(day)
    == every id, space in plan.spaces { day.load(id, 0) <= space.limit }

  prove safety.nobody_is_shut_in(day) == every outer in day.bookings {
    every inner in day.bookings { not safety.is_shut_in_at(plan, inner.work, outer.work, 0) }
  }
}

// Latecomers who'd be safe as a crew of their own are as safe in theirs.
pub proof fn joining_is_safe(
  plan: Plan,
  crews: [CheckIn],
  at: Int,
  addition: Addition,
  after: [CheckIn],
) {
  require 0 <= at < crews.size and crews[at].size() + addition.heads <= 999
  require is_safe(underground(plan, crews + [crews[at].only(addition)]))
  require identical(after, crews[..at] + [crews[at].with_addition(addition)] + crews[at + 1..])
  claim is_safe(underground(plan, after))

  spec apart = crews + [crews[at].only(addition)]
  underground_is_exact(plan, apart)
  underground_is_exact(plan, after)
  prove every id: Text {
    people_beyond(plan, after, id) == people_beyond(plan, apart, id)
  }
}

pub fn without_crew(crews: [CheckIn], gone: CheckIn) -> List<CheckIn> {
  crews.filter(it => it != gone)
}

// Nobody is made unsafe by another crew's leaving.
pub proof fn leaving_is_safe(plan: Plan, crews: [CheckIn], gone: CheckIn) {
  require is_safe(underground(plan, crews))
  claim is_safe(underground(plan, without_crew(crews, gone)))

  underground_is_exact(plan, crews)
  underground_is_exact(plan, without_crew(crews, gone))
  prove every id: Text {
    people_beyond(plan, without_crew(crews, gone), id) <= people_beyond(plan, crews, id)
  }
}

// A crew that has come out again.
pub data Visit { check_in: CheckIn, left: Stamp, minutes_overdue: Int }

pub fn Visit.person_minutes(self) -> Int {
  @check_in.heads * minutes_between(@check_in.entered.at, @left.at)
    + @check_in.additions.sum(it => it.heads * minutes_between(it.entered.at, @left.at))
}

// How many of the crew had gone in by this many minutes before it came out.
spec fn Visit.people_in(self, minutes_before: Int) -> Int {
  (crew, earlier) = (@check_in, 60_000 * minutes_before)
  (if (@left.at - crew.entered.at).ms() >= earlier { crew.heads } else { 0 })
    + crew.additions.sum(it => if (@left.at - it.entered.at).ms() >= earlier {
      it.heads
    } else {
      0
    })
}

// The harm, from the side of whoever reads the logbook. Count the people inside at each minute,
// from any time before the first went in, and the total is the one that's reported.
pub proof fn nobody_counts_before_going_in(visit: Visit, minutes: Size) {
  spec (crew, left) = (visit.check_in, visit.left.at)

  require crew.entered.at <= left and (left - crew.entered.at).ms() <= 60_000 * minutes
  require every it in crew.additions { crew.entered.at <= it.entered.at <= left }

  claim visit.person_minutes() == range_list(0, minutes).sum(it => visit.people_in(it + 1))

  last_minutes_add_up(visit, minutes)
}

proof fn last_minutes_add_up(visit: Visit, minutes: Size) {
  spec (crew, left) = (visit.check_in, visit.left.at)

  require crew.entered.at <= left and every it in crew.additions { it.entered.at <= left }

  claim range_list(0, minutes).sum(it => visit.people_in(it + 1))
    == crew.heads * min(minutes, minutes_between(crew.entered.at, left))
      + crew.additions.sum(it => it.heads * min(minutes, minutes_between(it.entered.at, left)))

  if minutes > 0 { last_minutes_add_up(visit, minutes - 1) }
}

// Here and in `Present`, `heads` includes the latecomers.
pub type Attendance = not_checked_in | checked_in(heads: CrewSize) | checked_out

// Checking in begins the work, and checking out finishes it, even in its first minute.
pub fn Attendance.stage(self, date: Date, work: Work, now: SiteTime) -> Stage {
  if self is :checked_out { return :finished }
  stage = now.stage(date, work)
  if self is :checked_in(_) and stage is :upcoming { :under_way } else { stage }
}

// A checked-in crew, with its booking as that is now, and its leader's name.
pub data Present { date: Date, booking: Booking, heads: CrewSize, leader: Text }

pub fn Present.is_overdue(self, now: SiteTime) -> Bool {
  now.stage(@date, @booking.work) is :finished
}

// The day with its overdue crews added, for this one minute, since they may be out by the next.
pub fn with_overdue(day: Schedule, date: Date, inside: [Present], now: SiteTime) -> Schedule {
  claim identical(result.plan, day.plan) and result.since == day.since
  claim if date == now.date {
    every id: Text {
      result.load(id, now.minute)
        == day.load(id, now.minute) + overdue_beyond(day.plan, inside, id, now)
    }
  }

  if date != now.date { return day }
  overdue = inside.filter(it => it.is_overdue(now)).map(it => Booking {
    ..it.booking,
    work: Work { ..it.booking.work, from: now.minute, to: now.minute + 1, crew: it.heads },
  })

  Schedule { ..day, bookings: day.bookings + overdue }
}

// Whoever is in a space or beyond it past their booked end.
pub spec fn overdue_beyond(plan: Plan, inside: [Present], id: Str, now: SiteTime) -> Int {
  inside.sum(it => {
    is_late = it.date < now.date or (it.date == now.date and it.booking.work.to <= now.minute)
    if is_late and plan.way_out(it.booking.work.space_id).has(id) { it.heads } else { 0 }
  })
}

// What keeps work from starting now, once the overdue crews are counted.
pub fn obstacle_to_starting(
  day: Schedule,
  date: Date,
  inside: [Present],
  work: Work,
  now: SiteTime,
) -> Obstacle? {
  if date != now.date or work.from != now.minute { return none }
  obstacle_to(with_overdue(day, date, inside, now), work)
}

// Whether changed work starts with any room that it didn't hold already. If not, it stands.
pub fn starts_anew(was: Work, work: Work) -> Bool {
  (work.space_id, work.from) != (was.space_id, was.from)
    or work.crew > was.crew
    or (work.blocks and not was.blocks)
}
