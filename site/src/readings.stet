// Works out what the diagram shows on each space.
import ../../share/schedule { Schedule }
import ../../share/work { Minute }
import ./diagram { Reading }

// Each space at its fullest from `from` until just before `to`, with the way to `destination`
// marked.
pub fn readings(
  day: Schedule,
  from: Minute,
  to: Minute,
  destination: Str = "",
) -> Map<Text, Reading> {
  blockers = day.bookings.filter(it => it.work.blocks and it.work.from < to and from < it.work.to)
  Map.of(
    day.plan.tour(),
    id => (
      id,
      Reading {
        load: day.peak(id, from, to),
        is_blocked: blockers.any(it => it.work.space_id == id),
        is_on_route: day.plan.is_within(destination, id),
      },
    ),
  )
}
