// How a director lists a tomb's spaces.
import calls { Edit, Seen }
import time { Date }
import unicode
import server/backend { Tx }
import ../share/changes { Misfit }
import ../share/clashes
import ../share/direction { isolated }
import ../share/history
import ../share/overdue { with_overdue }
import ../share/plan { Plan, Space }
import ../share/safety { is_safe }
import ../share/schedule { Schedule }
import ../share/site_time { SiteTime, hours_of }
import ../share/underground { underground }
import ../share/wording
import ../share/work { Minute }
import ./access
import ./account
import ./days
import ./presence
import ./state { State, Tomb }
import ./tomb_rules

// Returns the new space's id.
export mutation add_space(edit db: State, edit tx: Tx, tomb_id: Text, space: Space) -> Text {
  tomb = access.tomb_to_plan(db, tx, tomb_id)
  id = tx.new_id()
  save(edit db, SiteTime(tx.now), tomb_id, tomb, with_space(tomb.plan, id, space))
  id
}

export mutation change_space(
  edit db: State,
  edit tx: Tx,
  tomb_id: Text,
  id: Text,
  change: Edit<Space>,
) -> Space {
  tomb = access.tomb_to_plan(db, tx, tomb_id)
  space = change.over(find_space(tomb.plan, id))
  save(edit db, SiteTime(tx.now), tomb_id, tomb, with_space(tomb.plan, id, space))
  space
}

export mutation remove_space(
  edit db: State,
  edit tx: Tx,
  tomb_id: Text,
  id: Text,
  seen: Seen<Space>,
) {
  tomb = access.tomb_to_plan(db, tx, tomb_id)
  seen.check_unchanged(find_space(tomb.plan, id))
  if tomb.plan.branches(id).first() is some(inner) {
    fail calls.invalid(
      "{wording.space_name(tomb.plan, inner)} is entered from here. Move or remove that first."
    )
  }

  var plan = copy tomb.plan
  plan.spaces.retain((other, _) => other != id)
  save(edit db, SiteTime(tx.now), tomb_id, tomb, plan)
}

fn find_space(plan: Plan, id: Str) -> Space {
  plan.spaces.get(id) else fail calls.not_found("That space is no longer on the plan.")
}

// Refusals name spaces, so no two in a tomb may share a name.
fn with_space(take plan: Plan, id: Str, space: Space) -> Plan {
  name = unicode.name_key(space.name)
  if plan.spaces.any((other_id, other) => other_id != id and unicode.name_key(other.name) == name) {
    fail calls.invalid("Another space in this tomb has that name.", field: "name")
  }

  if space.entered_from is some(outer) and not plan.spaces.has(outer) {
    fail calls.invalid("That space is no longer on the plan.", field: "entered_from")
  }

  plan.spaces[id] = space
  plan
}

fn save(edit db: State, now: SiteTime, tomb_id: Str, tomb: Tomb, plan: Plan) {
  if not plan.is_sound() {
    fail calls.invalid(
      "A space can't be entered from itself or from beyond itself, since it would have no way out.",
      field: "entered_from",
    )
  }

  replan_days(edit db, now, tomb_id, plan)
  check_crews_fit(db, now, tomb_id, plan)
  check_no_worse_now(db, now, tomb_id, tomb.plan, plan)
  formers = history.with_change(tomb.formers, tomb.plan, plan, now)
  db.tombs.put(tomb_id, Tomb { ..tomb, plan, formers })
}

// An overdue crew is in no day's bookings any more, but is still underground.
fn check_crews_fit(db: State, now: SiteTime, tomb_id: Str, plan: Plan) {
  _ = changes.with_plan(underground(plan, db.crews_in(tomb_id)), plan, 0) catch misfit {
    leader = isolated(account.name_of(db, misfit.booking.leader_id))
    if misfit.obstacle is :not_on_the_plan {
      fail calls.invalid(
        "{leader}'s crew is checked in here. A space can be removed once it's out."
      )
    }

    work = misfit.booking.work
    reason = wording.explain_now(plan, work, misfit.obstacle, [], now)
    fail calls.invalid(
      "{leader}'s crew, which is checked in to {wording.space_name(plan, work.space_id)}, would no longer fit. {reason}"
    )
  }
}

// The bookings may fit, and the checked-in crews too, while an overdue crew and an expected one
// don't fit together.
fn check_no_worse_now(db: State, now: SiteTime, tomb_id: Str, was: Plan, plan: Plan) {
  claim if succeeds {
    tomb_rules.shuts_in_no_overdue_crew(db, tomb_id, was, plan, now)
  }

  inside = presence.present(db, tomb_id)
  today = with_overdue(days.schedule(db, tomb_id, now.date), now.date, inside, now)

  // Each overdue crew is among today's, in its own space and at this minute.
  prove every crew in db.crews_in(tomb_id) {
    if db.booking(tomb_id, crew.date, crew.id) is some(booked)
        and booked.work.to <= now.elapsed(crew.date) {
      any it in today.bookings {
        it.work.space_id == booked.work.space_id and it.work.is_inside_at(now.minute)
      }
    }
  }

  clash = clashes.new_clash(was, plan, today.bookings, now.minute) else return
  fail calls.invalid(wording.explain_clash(plan, clash, inside, now))
}

// Applies a plan to the rest of today, and to every later day.
fn replan_days(edit db: State, now: SiteTime, tomb_id: Str, plan: Plan) {
  proved require plan.is_sound()
  claim if succeeds {
    every key: (Text, Date) {
      if key.0 == tomb_id and key.1 >= now.date {
        is_replanned((old db).days.row(key), db.days.row(key), plan, now.elapsed(key.1))
      } else {
        identical(db.days.row(key), (old db).days.row(key))
      }
    }
  }

  keys = db.days.keys_in(:under(tomb_id))
  for done, (_, date) in keys {
    invariant every key: (Text, Date) {
      if keys[..done].has(key) and key.1 >= now.date {
        is_replanned((old db).days.row(key), db.days.row(key), plan, now.elapsed(key.1))
      } else {
        identical(db.days.row(key), (old db).days.row(key))
      }
    }

    if date < now.date { continue }
    day = days.schedule(db, tomb_id, date)
    replanned = changes.with_plan(day, plan, now.elapsed(date)) catch misfit {
      fail calls.invalid(objection(plan, now.name_day(date), misfit))
    }

    db.days.put((tomb_id, date), replanned)
  }
}

spec fn is_replanned(was: Schedule?, now: Schedule?, plan: Plan, since: Minute) -> Bool {
  day = was else return now is none
  now is some(it)
    and is_safe(it)
    and identical(it, Schedule { plan, since, bookings: day.bookings })
}

fn objection(plan: Plan, day_name: Str, misfit: Misfit) -> Text {
  work = misfit.booking.work
  booking: Text = "“{isolated(work.purpose)}” ({day_name}, {hours_of(work)})"
  if misfit.obstacle is :not_on_the_plan {
    return "{booking} is booked here. A space can be removed once it has no work today or later."
  }

  "{booking} would no longer fit. {wording.explain(plan, work, misfit.obstacle)}"
}
