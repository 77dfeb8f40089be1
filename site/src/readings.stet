// Works out what the diagram shows on each space.
import ../../share/attendance { Present }
import ../../share/history { FormerSpace }
import ../../share/obstacles { obstacle_to }
import ../../share/plan { Plan }
import ../../share/schedule { Schedule }
import ../../share/site_time { SiteTime }
import ../../share/work { Booking, Minute, Work }
import ./diagram { Reading }
import ./periods { highest, periods }

// Each space at its fullest from `from` until just before `to`, with the way to `destination`
// marked.
pub fn readings(
  day: Schedule,
  formers: [FormerSpace],
  from: Minute,
  to: Minute,
  destination: Str = "",
) -> Map<Text, Reading> {
  claim every id, reading in result {
    reading.figure == highest(periods(day, formers, from, to), id)
  }

  claim every id, reading in result {
    reading.is_blocked == any it in day.bookings {
      it.work.blocks and it.work.space_id == id and it.work.from < to and from < it.work.to
    }
  }

  blockers = day.bookings.filter(it => it.work.blocks and it.work.from < to and from < it.work.to)
  spans = periods(day, formers, from, to)
  Map.of(
    day.plan.tour(),
    id => (
      id,
      Reading {
        figure: highest(spans, id),
        is_blocked: blockers.any(it => it.work.space_id == id),
        is_on_route: day.plan.is_within(destination, id),
      },
    ),
  )
}

// Each space as it would be during this work, with the one that prevents it marked.
pub fn readings_with(day: Schedule, formers: [FormerSpace], work: Work) -> Map<Text, Reading> {
  tried = Schedule { ..day, bookings: day.bookings + [Booking { id: "", leader_id: "", work }] }
  var shown = readings(tried, formers, work.from, work.to, destination: work.space_id)
  obstacle = obstacle_to(day, work) else return shown
  if edit shown.get(obstacle.space_id(work)) is some(reading) { reading.is_at_fault = true }
  shown
}

// Adds the people who are checked in now, whichever time the readings are for.
pub fn with_crews(
  take shown: Map<Text, Reading>,
  plan: Plan,
  inside: [Present],
  now: SiteTime,
) -> Map<Text, Reading> {
  for crew in inside {
    here = crew.booking.work.space_id
    for id in plan.way_out(here) {
      edit reading = shown.get_or_insert(id, Reading {})
      reading.checked_in += crew.heads
      if id == here and crew.is_overdue(now) { reading.has_overdue = true }
    }
  }

  shown
}
