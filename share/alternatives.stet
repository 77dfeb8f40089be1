// What a crew could book instead, when its request is prevented.
import ./obstacles { obstacle_to }
import ./schedule { Schedule }
import ./timing { day_begins, day_ends, step }
import ./work { CrewSize, Minute, Work }

// The same work at the nearest earlier time that fits, the same at the nearest later one, and the
// largest part of the crew that fits as asked. Any of the three may be missing.
pub fn alternatives(day: Schedule, work: Work, earliest: Minute) -> List<Work> {
  require work.from >= earliest
  claim every offer in result { obstacle_to(day, offer) is none and offer.from >= earliest }

  // Nobody is sent into a tomb earlier or later than usual, unless they asked to be.
  (first, last) = (max(earliest, min(day_begins, work.from)), max(day_ends, work.to))
  var offers = List<Work>()
  if earlier(day, work, first) is some(offer) { offers.push(offer) }
  if later(day, work, last) is some(offer) { offers.push(offer) }
  if smaller(day, work) is some(offer) { offers.push(offer) }
  offers
}

fn earlier(day: Schedule, work: Work, first: Minute) -> Work? {
  for from in reverse first..work.from {
    offer = Work { ..work, from, to: from + work.minutes() }
    if from % step == 0 and obstacle_to(day, offer) is none { return offer }
  }

  none
}

fn later(day: Schedule, work: Work, last: Minute) -> Work? {
  for from in work.from + 1..=last - work.minutes() {
    offer = Work { ..work, from, to: from + work.minutes() }
    if from % step == 0 and obstacle_to(day, offer) is none { return offer }
  }

  none
}

fn smaller(day: Schedule, work: Work) -> Work? {
  some(:too_full(full)) = obstacle_to(day, work) else return none
  offer = Work { ..work, crew: try CrewSize.of(full.room()) }
  if obstacle_to(day, offer) is none { offer } else { none }
}
