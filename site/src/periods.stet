// Divides a day at each change to its plan, so that every load is counted by the plan of its time.
import ../../share/history { FormerSpace, plan_at }
import ../../share/schedule { Schedule }
import ../../share/work { Minute }

// A time through which one plan was in force. `day` has that plan, and the crews of that time.
pub data Period { from: Minute, to: Minute, day: Schedule }

// The periods from `from` until just before `to`, in order.
pub fn periods(day: Schedule, formers: [FormerSpace], from: Minute, to: Minute) -> List<Period> {
  var found = List<Period>(), start = from
  while start < to {
    end = next_change(formers, start, to)
    plan = plan_at(day.plan, formers, start)
    bookings = day.bookings.filter(it => it.work.from < end and start < it.work.to)
    found.push(Period { from: start, to: end, day: Schedule { plan, bookings } })
    start = end
  }

  found
}

fn next_change(formers: [FormerSpace], after: Minute, at_latest: Minute) -> Minute {
  formers.map(it => it.until).filter(it => after < it < at_latest).min() else at_latest
}

pub data Figure { load: Int, limit: Int }

// A space's highest load, against its limit at the last minute when the load was that high.
pub fn highest(spans: [Period], space_id: Str) -> Figure {
  var figure = Figure { load: 0, limit: 0 }
  for it in spans {
    load = it.day.peak(space_id, it.from, it.to)
    if load >= figure.load {
      figure = Figure { load, limit: it.day.plan.limit_of(space_id) }
    }
  }

  figure
}

// The limits that a space has had, in order.
pub fn limits(spans: [Period], space_id: Str) -> List<Int> {
  var found = List<Int>()
  for it in spans {
    space = it.day.plan.spaces.get(space_id) else continue
    if found.last() != Int(space.limit) { found.push(space.limit) }
  }

  found
}
