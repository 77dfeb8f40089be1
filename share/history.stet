// What each change to a tomb's plan replaced, so that a minute that has gone by keeps its own plan.
import time { Date }
import ./plan { Plan, Space }
import ./site_time { SiteTime }
import ./work { Minute }

// What a space was until a change on this date, or none if that change added it. A list of these
// is oldest first.
pub data FormerSpace { id: Text, space: Space?, date: Date, until: Minute }

// Adds what's replaced when the plan `was` gives way to `plan`.
pub fn with_change(
  formers: [FormerSpace],
  was: Plan,
  plan: Plan,
  now: SiteTime,
) -> List<FormerSpace> {
  claim are_all_made(result, now)
  claim if are_all_made(formers, now) { records(formers, was, result, plan, now) }

  changed = (was.spaces.keys() + plan.spaces.keys().filter(id => not was.spaces.has(id))).filter(
    id => was.spaces.get(id) != plan.spaces.get(id)
  )
  formers.map(it => no_later_than(it, now)) + changed.map(id => FormerSpace {
    id,
    space: was.spaces.get(id),
    date: now.date,
    until: now.minute,
  })
}

// If the server's clock has been set back, the changes that are now ahead of it take effect at
// once.
fn no_later_than(former: FormerSpace, now: SiteTime) -> FormerSpace {
  if (former.date, former.until) <= (now.date, now.minute) { return former }
  FormerSpace { ..former, date: now.date, until: now.minute }
}

// The plan as it was before these changes.
pub fn undone(plan: Plan, formers: [FormerSpace]) -> Plan {
  claim every id: Text { result.spaces.get(id) == space_before(plan, formers, id) }

  var earlier = copy plan
  for former in reverse formers {
    match former.space {
      some(space) => earlier.spaces[former.id] = space
      none => earlier.spaces.retain((id, _) => id != former.id)
    }
  }

  earlier
}

// The plan that was in force at a minute, given a day's latest plan and that day's changes.
pub fn plan_at(latest: Plan, formers: [FormerSpace], minute: Int) -> Plan {
  claim every id: Text {
    result.spaces.get(id) == space_at(latest, formers, id, minute)
  }

  undone(latest, formers.filter(it => minute < it.until))
}

// What one space was at a minute: whatever the next change to it replaced.
pub spec fn space_at(latest: Plan, formers: [FormerSpace], id: Str, minute: Int) -> Space? {
  next =
    formers.first_where(it => it.id == id and minute < it.until) else return latest.spaces.get(id)
  next.space
}

// What one space was before these changes.
spec fn space_before(plan: Plan, formers: [FormerSpace], id: Str) -> Space? {
  former = formers.first_where(it => it.id == id) else return plan.spaces.get(id)
  former.space
}

// Whether none of these changes is ahead of the clock.
pub spec fn are_all_made(formers: [FormerSpace], now: SiteTime) -> Bool {
  every it in formers {
    it.date < now.date or (it.date == now.date and it.until <= now.minute)
  }
}

// Whether `after` only adds to `before`, and what it adds leads back from `plan` to `was`, as of
// now.
pub spec fn records(
  before: [FormerSpace],
  was: Plan,
  after: [FormerSpace],
  plan: Plan,
  now: SiteTime,
) -> Bool {
  after.size >= before.size
    and identical(after[..before.size], before)
    and (every it in after[before.size..] { it.date == now.date and it.until == now.minute })
    and every id: Text {
      space_before(plan, after[before.size..], id) == was.spaces.get(id)
    }
}
