// Where the timeline puts each booking, and each stretch of load.
import ../../share/schedule { Schedule }
import ../../share/timing { day_begins, day_ends }
import ../../share/work { Work, minutes_per_day }
import ./periods { Period }

// The whole hours that a timeline runs between.
pub data Hours { first: Int, last: Int }

// The usual working day, widened to take in all of this work.
pub fn hours_around(works: [Work]) -> Hours {
  claim every work in works {
    result.first * 60 <= work.from and work.to <= result.last * 60
  }

  var hours = Hours { first: day_begins / 60, last: day_ends / 60 }
  for work in works {
    hours.first = min(hours.first, work.from / 60)
    hours.last = max(hours.last, (work.to + 59) / 60)
  }

  hours
}

pub fn Hours.percent_at(self, minute: Int) -> F64 { @percent_of(minute - @first * 60) }

pub fn Hours.percent_of(self, minutes: Int) -> F64 {
  F64(minutes * 100) / F64((@last - @first) * 60)
}

// A time through which a space's load and its limit stay the same, and the load isn't 0.
pub data Stretch { from: Int, to: Int, load: Int, limit: Int }

pub fn stretches(spans: [Period], space_id: Str) -> List<Stretch> {
  // A stretch is right at each of its minutes, and no minute with anyone inside is left out.
  claim every it in result {
    every minute in it.from..it.to { is_in_a_period(spans, space_id, minute, it.load, it.limit) }
  }

  claim every period in spans {
    every minute in period.from..period.to {
      period.day.load(space_id, minute) == 0 or covers(result, minute)
    }
  }

  var found = List<Stretch>()
  for done, period in spans {
    invariant every it in found {
      it.from < it.to and every minute in it.from..it.to {
        is_in_a_period(spans, space_id, minute, it.load, it.limit)
      }
    }

    invariant every earlier in spans[..done] {
      every minute in earlier.from..earlier.to {
        earlier.day.load(space_id, minute) == 0 or covers(found, minute)
      }
    }

    spec so_far = found
    wholes = stretches_by_one_plan(period.day, space_id)
    for i, whole in wholes {
      invariant every it in found {
        it.from < it.to and every minute in it.from..it.to {
          is_in_a_period(spans, space_id, minute, it.load, it.limit)
        }
      }

      invariant every minute: Int {
        if covers(so_far, minute)
            or (period.from <= minute < period.to and covers(wholes[..i], minute)) {
          covers(found, minute)
        }
      }

      part = Stretch { ..whole, from: max(whole.from, period.from), to: min(whole.to, period.to) }
      if part.from < part.to { add_stretch(edit found, part) }
    }
  }

  found
}

spec fn covers(drawn: [Stretch], minute: Int) -> Bool {
  any it in drawn { it.from <= minute < it.to }
}

spec fn is_in_a_period(spans: [Period], id: Str, minute: Int, load: Int, limit: Int) -> Bool {
  any it in spans {
    it.from <= minute < it.to
      and it.day.load(id, minute) == load
      and it.day.plan.limit_of(id) == limit
  }
}

// Joins it to the last one, if it just carries that on.
fn add_stretch(edit found: List<Stretch>, next: Stretch) {
  claim if next.from <= next.to and every it in old found { it.from <= it.to } {
    every minute: Int {
      if covers(old found, minute) or next.from <= minute < next.to { covers(found, minute) }
    }
  }

  if found.last() is some(last)
      and (last.to, last.load, last.limit) == (next.from, next.load, next.limit) {
    found[found.size - 1].to = next.to
  } else {
    found.push(next)
  }
}

fn stretches_by_one_plan(day: Schedule, space_id: Str) -> List<Stretch> {
  claim every it in result { it.limit == day.plan.limit_of(space_id) }
  claim every it in result {
    every minute in it.from..it.to { day.load(space_id, minute) == it.load }
  }

  claim every minute in 0..minutes_per_day {
    day.load(space_id, minute) == 0 or any it in result { it.from <= minute < it.to }
  }

  passing = day.bookings.filter(booking => day.passes_through(booking, space_id))
  changes = passing.flat_map(booking => [booking.work.from, booking.work.to]).sorted()
  var found = List<Stretch>()
  prove every booking in day.bookings {
    if day.passes_through(booking, space_id) {
      changes.has(booking.work.from) and changes.has(booking.work.to)
    }
  }

  for i in 1..changes.size {
    invariant every it in found {
      it.from <= it.to and every minute in it.from..it.to { day.load(space_id, minute) == it.load }
    }

    invariant every minute in 0..(changes.get(i - 1) else 0) {
      day.load(space_id, minute) == 0 or any it in found { it.from <= minute < it.to }
    }

    (from, to) = (changes[i - 1], changes[i])
    if from == to { continue }
    load = day.load(space_id, from)
    prove every change in changes { change <= from or to <= change }
    prove every minute in from..to { day.load(space_id, minute) == load } by {
      schedule.load_is_steady(day, space_id, from, minute)
    }

    if load > 0 {
      found.push(Stretch { from, to, load, limit: day.plan.limit_of(space_id) })
    }
  }

  found
}

// Gives each of these, which are in order of their starts, the first lane that's free by then.
pub fn lanes(works: [Work]) -> List<Int> {
  // No bar is drawn over another.
  claim result.size == works.size
  claim every i in 0..works.size {
    every j in 0..i { result[i] != result[j] or works[j].to <= works[i].from }
  }

  var ends = List<Int>(), chosen = List<Int>()
  for done, work in works {
    invariant chosen.size == done and every j in 0..done {
      0 <= chosen[j] < ends.size and works[j].to <= ends[chosen[j]]
    }

    invariant every i in 0..done {
      every j in 0..i { chosen[i] != chosen[j] or works[j].to <= works[i].from }
    }

    lane = ends.find_where(end => end <= work.from) else ends.size
    if lane == ends.size { ends.push(work.to) } else { ends[lane] = work.to }
    chosen.push(lane)
  }

  chosen
}
