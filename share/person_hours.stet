// The time that a crew's people spent inside, each from the minute when they went in.
import ./check_ins { Visit }
import ./site_time { minutes_between }

pub fn person_minutes(visit: Visit) -> Int {
  (crew, left) = (visit.check_in, visit.left.at)
  crew.first_heads * minutes_between(crew.entered.at, left)
    + crew.additions.sum(it => it.heads * minutes_between(it.entered.at, left))
}

// How many of the crew had gone in by this many minutes before it came out.
spec fn people_in(visit: Visit, minutes_before: Int) -> Int {
  (crew, left, earlier) = (visit.check_in, visit.left.at, 60_000 * minutes_before)
  (if (left - crew.entered.at).ms() >= earlier { crew.first_heads } else { 0 })
    + crew.additions.sum(it => if (left - it.entered.at).ms() >= earlier { it.heads } else { 0 })
}

// The harm, from the side of whoever reads the logbook. Count the people inside at each minute,
// from any time before the first went in, and the total is the one that's reported.
pub proof fn nobody_counts_before_going_in(visit: Visit, minutes: Size) {
  spec (crew, left) = (visit.check_in, visit.left.at)

  require crew.entered.at <= left and (left - crew.entered.at).ms() <= 60_000 * minutes
  require every it in crew.additions { crew.entered.at <= it.entered.at <= left }

  claim person_minutes(visit) == range_list(0, minutes).sum(it => people_in(visit, it + 1))

  last_minutes_add_up(visit, minutes)
}

proof fn last_minutes_add_up(visit: Visit, minutes: Size) {
  spec (crew, left) = (visit.check_in, visit.left.at)

  require crew.entered.at <= left and every it in crew.additions { it.entered.at <= left }

  claim range_list(0, minutes).sum(it => people_in(visit, it + 1))
    == crew.first_heads * min(minutes, minutes_between(crew.entered.at, left))
      + crew.additions.sum(it => it.heads * min(minutes, minutes_between(it.entered.at, left)))

  if minutes > 0 { last_minutes_add_up(visit, minutes - 1) }
}
