// Divides a day at each change to its plan, so that every load is counted by the plan of its time.
import ../../share/history { FormerSpace, plan_at, space_at }
import ../../share/safety { booked_load }
import ../../share/schedule { Schedule }
import ../../share/work { Booking, Minute }

// A time through which one plan was in force. `day` has that plan, and the crews of that time.
pub data Period { from: Minute, to: Minute, day: Schedule }

// The periods from `from` until just before `to`, in order.
pub fn periods(day: Schedule, formers: [FormerSpace], from: Minute, to: Minute) -> List<Period> {
  claim divides(result, from, to)
  claim every it in result {
    every minute in it.from..it.to { is_right_at(it.day, day, formers, minute) }
  }

  var found = List<Period>(), start = from
  while start < to {
    invariant from <= start and (start == from or start <= to) and divides(found, from, start)
    invariant every it in found {
      every minute in it.from..it.to { is_right_at(it.day, day, formers, minute) }
    }

    end = next_change(formers, start, to)
    plan = plan_at(day.plan, formers, start)
    bookings = day.bookings.filter(it => it.work.from < end and start < it.work.to)
    part = Schedule { plan, bookings }
    prove every minute in start..end { is_right_at(part, day, formers, minute) } by {
      others_add_nothing(day.bookings, part, start, end, minute)
    }

    found.push(Period { from: start, to: end, day: part })
    start = end
  }

  found
}

// Whether these take up just the time from `from` until just before `to`, in order.
spec fn divides(spans: [Period], from: Int, to: Int) -> Bool {
  (every it in spans { from <= it.from < it.to <= to })
    and (every i in 0..spans.size {
      every j in 0..i { spans[j].to <= spans[i].from }
    })
    and every minute in from..to {
      any it in spans { it.from <= minute < it.to }
    }
}

// Whether `part` has the plan that was in force at this minute, and the loads that it gives.
spec fn is_right_at(part: Schedule, day: Schedule, formers: [FormerSpace], minute: Int) -> Bool {
  every id: Text {
    part.plan.spaces.get(id) == space_at(day.plan, formers, id, minute)
      and part.load(id, minute) == booked_load(part.plan, day.bookings, id, minute)
  }
}

// The crews that aren't inside from `from` until just before `to` add nothing to its loads.
proof fn others_add_nothing(all: [Booking], part: Schedule, from: Int, to: Int, minute: Int) {
  require identical(part.bookings, all.filter(it => it.work.from < to and from < it.work.to))
  require from <= minute < to
  claim every id: Text {
    part.load(id, minute) == booked_load(part.plan, all, id, minute)
  }
}

fn next_change(formers: [FormerSpace], after: Minute, at_latest: Minute) -> Minute {
  claim if after < at_latest { after < result <= at_latest }
  claim every it in formers { not (after < it.until < result) }

  formers.map(it => it.until).filter(it => after < it < at_latest).min() else at_latest
}

pub data Figure { load: Int, limit: Int }

// A space's highest load, against its limit at the last minute when the load was that high.
pub fn highest(spans: [Period], space_id: Str) -> Figure {
  claim every it in spans {
    every minute in it.from..it.to { it.day.load(space_id, minute) <= result.load }
  }

  claim spans.is_empty() or any i in 0..spans.size { is_last_highest(spans, i, space_id, result) }

  var figure = Figure { load: 0, limit: 0 }
  for done, it in spans {
    invariant every earlier in spans[..done] {
      earlier.day.peak(space_id, earlier.from, earlier.to) <= figure.load
    }

    invariant if done == 0 {
      figure.load == 0
    } else {
      any i in 0..done { is_last_highest(spans[..done], i, space_id, figure) }
    }

    load = it.day.peak(space_id, it.from, it.to)
    if load >= figure.load {
      figure = Figure { load, limit: it.day.plan.limit_of(space_id) }
    }
  }

  figure
}

// Whether the period at `i` has this figure, and each later one has a lower load.
spec fn is_last_highest(spans: [Period], i: Int, id: Str, figure: Figure) -> Bool {
  spans[i].day.peak(id, spans[i].from, spans[i].to) == figure.load
    and spans[i].day.plan.limit_of(id) == figure.limit
    and every j in i + 1..spans.size {
      spans[j].day.peak(id, spans[j].from, spans[j].to) < figure.load
    }
}

// The limits that a space has had, in order.
pub fn limits(spans: [Period], space_id: Str) -> List<Int> {
  var found = List<Int>()
  for it in spans {
    space = it.day.plan.spaces.get(space_id) else continue
    if found.last() != Int(space.limit) { found.push(space.limit) }
  }

  found
}
