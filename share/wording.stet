// Puts an obstacle into words, which are the same on the page and in the server's refusal.
import ./attendance { Present }
import ./clashes { Clash }
import ./direction { isolated }
import ./obstacles { Bottleneck, Obstacle }
import ./plan { Plan }
import ./site_time { SiteTime, clock, long_date, short_date }
import ./timing { last_date }
import ./work { Minute, Work }

pub fn people(count: Int) -> Text { count.with_noun("person", "people") }

// A space's name as it goes into a sentence.
pub fn space_name(plan: Plan, id: Str) -> Text { isolated(plan.name_of(id)) }

pub fn explain(plan: Plan, work: Work, obstacle: Obstacle) -> Text {
  here = space_name(plan, work.space_id)
  match obstacle {
    :not_on_the_plan => "That space is no longer on the plan."
    :blocked_by(other) => "{space_name(plan, other.work.space_id)} is blocked {when_and_why(other.work)}, so a crew in {here} would be shut in."
    :would_shut_in(other) => "Blocking {here} would shut in the crew that's in {space_name(plan, other.work.space_id)} {when_and_why(other.work)}."
    :too_full(full) => explain_limit(space_name(plan, full.space_id), full, work.crew)
  }
}

// For an obstacle at this very minute, among crews that include those `inside`. If one of those is
// overdue and in the way, this names its leader.
pub fn explain_now(
  plan: Plan,
  work: Work,
  obstacle: Obstacle,
  inside: [Present],
  now: SiteTime,
) -> Text {
  (here, there) = (space_name(plan, work.space_id), space_name(plan, obstacle.space_id(work)))
  reason: Text = match obstacle {
    :not_on_the_plan => explain(plan, work, obstacle)
    :blocked_by(_) =>
      "{there} is blocked by a crew that's checked in, so a crew in {here} would be shut in."
    :would_shut_in(other) => "Blocking {here} would shut in the crew that's checked in to {space_name(plan, other.work.space_id)}."
    :too_full(full) => explain_limit(there, Bottleneck { ..full, minute: now.minute }, work.crew)
  }

  naming_overdue(reason, plan, inside.filter(it => is_in_the_way(plan, it, obstacle)), now)
}

// For a change that would give the tomb this plan.
pub fn explain_clash(plan: Plan, clash: Clash, inside: [Present], now: SiteTime) -> Text {
  reason: Text = match clash {
    :shut_in(inner, outer) => "{space_name(plan, outer.work.space_id)} is blocked now, so the crew in {space_name(plan, inner.work.space_id)} would be shut in."
    :too_full(full) => "{space_name(plan, full.space_id)} would have {people(full.load)} in or beyond it now, and allow only {full.limit}."
  }

  naming_overdue(reason, plan, inside.filter(it => clash.involves(plan, it.booking)), now)
}

fn naming_overdue(reason: Str, plan: Plan, involved: [Present], now: SiteTime) -> Text {
  late = involved.first_where(it => it.is_overdue(now)) else return reason
  "{reason} {isolated(late.leader)}'s crew in {space_name(plan, late.booking.work.space_id)} is overdue."
}

fn is_in_the_way(plan: Plan, crew: Present, obstacle: Obstacle) -> Bool {
  match obstacle {
    :not_on_the_plan => false
    :blocked_by(other) | :would_shut_in(other) => other.id == crew.booking.id
    :too_full(full) => plan.is_within(crew.booking.work.space_id, full.space_id)
  }
}

pub fn too_late(now: SiteTime) -> Text {
  "That time has passed. In Egypt it's {clock(now.minute)} on {short_date(now.date)}."
}

pub fn too_far_ahead(now: SiteTime) -> Text {
  "Work can be booked only as far ahead as {long_date(last_date(now))}."
}

pub const clock_has_gone_back = "The server's clock has gone back to before a change to this tomb's plan, so this can't be saved yet. A director can put it right by saving any space."

pub const checked_in_refusal = "That crew has checked in. Once it's out, check it out instead."
pub const not_checked_in_refusal = "That crew isn't checked in."
pub const finished_refusal = "That work is over, and stays in the logbook as it was."

pub const overdue_refusal =
  "That crew is overdue, so its booking can't be extended or changed. Check it out once it's out."

// This is needed only after the server's clock has been set back.
pub fn before_the_plan(since: Minute) -> Text {
  "That day's plan was changed at {clock(since)}, so no work can be added before then."
}

fn when_and_why(work: Work) -> Text {
  "from {clock(work.from)} to {clock(work.to)} for “{isolated(work.purpose)}”"
}

fn explain_limit(name: Str, full: Bottleneck, crew: Int) -> Text {
  if full.limit == 0 { return "{name} is closed, so nobody may be in or beyond it." }
  rule: Text = "{name} allows {people(full.limit)} in or beyond it"
  if crew > full.limit { return "{rule}, and this crew has {crew}." }
  "{rule}. At {clock(full.minute)} it already has {full.load}, and this crew would make {full.load + crew}."
}
