// Where the timeline puts each booking, and each stretch of load.
import ../../share/schedule { Schedule }
import ../../share/timing { day_begins, day_ends }
import ../../share/work { Work }

// The whole hours that a timeline runs between.
pub data Hours { first: Int, last: Int }

// The usual working day, widened to take in all of this work.
pub fn hours_around(works: [Work]) -> Hours {
  var hours = Hours { first: day_begins / 60, last: day_ends / 60 }
  for work in works {
    hours.first = min(hours.first, work.from / 60)
    hours.last = max(hours.last, (work.to + 59) / 60)
  }

  hours
}

pub fn Hours.percent_at(self, minute: Int) -> F64 { @percent_of(minute - @first * 60) }

pub fn Hours.percent_of(self, minutes: Int) -> F64 {
  F64(minutes * 100) / F64((@last - @first) * 60)
}

// A time through which a space's load stays the same, and isn't 0.
pub data Stretch { from: Int, to: Int, load: Int }

pub fn stretches(day: Schedule, space_id: Str) -> List<Stretch> {
  passing = day.bookings.filter(booking => day.passes_through(booking, space_id))
  changes = passing.flat_map(booking => [booking.work.from, booking.work.to]).sorted()
  var found = List<Stretch>()
  for i in 1..changes.size {
    (from, to) = (changes[i - 1], changes[i])
    if from == to { continue }
    load = day.load(space_id, from)
    if found.last() is some(last) and last.to == from and last.load == load {
      found[found.size - 1].to = to
    } else if load > 0 {
      found.push(Stretch { from, to, load })
    }
  }

  found
}

// Gives each of these, which are in order of their starts, the first lane that's free by then.
pub fn lanes(works: [Work]) -> List<Int> {
  var ends = List<Int>(), chosen = List<Int>()
  for work in works {
    lane = ends.find_where(end => end <= work.from) else ends.size
    if lane == ends.size { ends.push(work.to) } else { ends[lane] = work.to }
    chosen.push(lane)
  }

  chosen
}
