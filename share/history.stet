// What each change to a tomb's plan replaced, so that a minute that has gone by keeps its own plan.
import time { Date }
import ./plan { Plan, Space }
import ./site_time { SiteTime }
import ./work { Minute }

// What a space was until a change on this date, or none if that change added it. A list of these
// is oldest first.
pub data FormerSpace { id: Text, space: Space?, date: Date, until: Minute }

// Adds what's replaced when the plan `was` gives way to `plan`.
pub fn with_change(
  formers: [FormerSpace],
  was: Plan,
  plan: Plan,
  now: SiteTime,
) -> List<FormerSpace> {
  changed = (was.spaces.keys() + plan.spaces.keys().filter(id => not was.spaces.has(id))).filter(
    id => was.spaces.get(id) != plan.spaces.get(id)
  )
  formers.map(it => no_later_than(it, now)) + changed.map(id => FormerSpace {
    id,
    space: was.spaces.get(id),
    date: now.date,
    until: now.minute,
  })
}

// If the server's clock has been set back, the changes that are now ahead of it take effect at
// once.
fn no_later_than(former: FormerSpace, now: SiteTime) -> FormerSpace {
  if (former.date, former.until) <= (now.date, now.minute) { return former }
  FormerSpace { ..former, date: now.date, until: now.minute }
}

// The plan as it was before these changes.
pub fn undone(plan: Plan, formers: [FormerSpace]) -> Plan {
  var earlier = copy plan
  for former in reverse formers {
    match former.space {
      some(space) => earlier.spaces[former.id] = space
      none => earlier.spaces.retain((id, _) => id != former.id)
    }
  }

  earlier
}

// The plan that was in force at a minute, given a day's latest plan and that day's changes.
pub fn plan_at(latest: Plan, formers: [FormerSpace], minute: Int) -> Plan {
  undone(latest, formers.filter(it => minute < it.until))
}
