// How a tomb and its plan may change, and when it may be removed. No mutation's code uses any of
// this, so a slip in a mutation isn't repeated here.
import time { Date }
import server/saved_state { Tx }
import ../share/plan { Plan }
import ../share/site_time { SiteTime }
import ./day_rules { is_cut_short }
import ./roles { Role }
import ./state { State, bookings_of }
import ./validity { starts_valid }

pub fn guard_only_directors(before: State, after: State, edit tx: Tx) {
  are_untouched = after.tombs.all_changes(before.tombs, (_, _, _) => false)
  kept = tx.keeps_rule(
    "only a director changes a tomb or its plan",
    are_untouched or tx.role >= Role.director.rank(),
  )
  proved require kept
}

pub fn guard_real_stays_real(before: State, after: State, edit tx: Tx) {
  holds = after.tombs.all_changes(before.tombs, (_, was, now) => {
    was?.is_sample != false or now?.is_sample != true
  })

  kept = tx.keeps_rule("a real tomb never becomes a sample", holds)
  proved require kept
}

// ## Changing a plan

// This isn't proved as it's written here, but as `validity.is_current`.
pub fn guard_days_follow_the_plan(before: State, after: State, edit tx: Tx) {
  now = SiteTime(tx.now)
  holds_for_tombs = after.tombs.all_changes(before.tombs, (id, _, _) => {
    after.days.all().under(id).keys().all(((_, date)) => follows_its_plan(after, id, date, now))
  })

  // A crew can check out even if the clock has gone back to a day with an old plan.
  holds = holds_for_tombs and after.days.all_changes(before.days, ((id, date), _, _) => {
    follows_its_plan(after, id, date, now) or only_frees_time(before, after, id, date)
  })

  tx.guard_rule("today and every later day follow the tomb's current plan", holds)
}

fn follows_its_plan(db: State, tomb_id: Str, date: Date, now: SiteTime) -> Bool {
  day = db.days.get((tomb_id, date)) else return true
  db.tombs.get(tomb_id) is some(tomb) and (date < now.date or day.plan == tomb.plan)
}

// Whether all that has happened to this day is that crews which have checked out end earlier.
fn only_frees_time(before: State, after: State, tomb_id: Str, date: Date) -> Bool {
  was = before.days.get((tomb_id, date)) else return false
  day = after.days.get((tomb_id, date)) else return false
  (day.plan, day.bookings.size) == (was.plan, was.bookings.size) and day.bookings.all(booking => {
    was.bookings.has(booking)
      or (after.visits.has((tomb_id, date, booking.id))
        and was.bookings.any(it => is_cut_short(it, booking)))
  })
}

// This isn't proved as it's written here, but as `validity.is_current`.
pub fn guard_plans_bind_at_once(before: State, after: State, edit tx: Tx) {
  now = SiteTime(tx.now)
  holds = after.days.all_changes(before.days, ((id, date), was, day) => {
    bound_from = was?.since else (before.tombs.get(id)?.last_change_on(date) else 0)
    (day?.since else 0) <= max(bound_from, now.elapsed(date))
  })

  tx.guard_rule("a new plan binds at once", holds)
}

pub fn guard_overdue_can_leave(before: State, after: State, edit tx: Tx) {
  holds = after.tombs.all_changes(before.tombs, (id, was, now) => {
    (some(earlier), some(tomb)) = (was, now) else return true
    shuts_in_no_overdue_crew(after, id, earlier.plan, tomb.plan, SiteTime(tx.now))
  })

  tx.guard_rule("no plan puts an overdue crew behind blocking work", holds)
  proved require if starts_valid(before, tx) { holds }
}

// Whether `plan` puts none of this tomb's overdue crews beyond blocking work that's under way,
// unless the plan `was` had it there already.
pub fn shuts_in_no_overdue_crew(
  db: State,
  tomb_id: Str,
  was: Plan,
  plan: Plan,
  now: SiteTime,
) -> Bool {
  today = db.days.get((tomb_id, now.date)) else return true
  db.crews_in(tomb_id).all(crew => {
    booked = db.booking(tomb_id, crew.date, crew.id) else return true
    here = booked.work.space_id
    now.elapsed(crew.date) < booked.work.to or today.bookings.all(it => {
      there = it.work.space_id
      not (it.work.blocks and it.work.is_inside_at(now.minute) and there != here)
        or not plan.is_within(here, there)
        or was.is_within(here, there)
    })
  })
}

// ## Removing a tomb

pub fn guard_others_are_out(before: State, after: State, edit tx: Tx) {
  now = SiteTime(tx.now)
  holds = after.days.all_changes(before.days, ((id, date), was, _) => {
    after.tombs.has(id) or date != now.date or bookings_of(was).all(it => {
      it.leader_id == tx.user_id or not it.work.is_inside_at(now.minute)
    })
  })

  tx.guard_rule("a tomb isn't removed with someone else's crew inside", holds)
  proved require if starts_valid(before, tx) { holds }
}

pub fn guard_nobody_is_checked_in(before: State, after: State, edit tx: Tx) {
  holds = after.tombs.all_changes(before.tombs, (id, _, now) => {
    now is not none or before.crews_in(id).is_empty()
  })

  tx.guard_rule("a tomb isn't removed while anyone is checked in", holds)
  proved require if starts_valid(before, tx) { holds }
}

pub fn guard_leaders_are_told(before: State, after: State, edit tx: Tx) {
  holds = after.days.all_changes(before.days, ((id, _), was, _) => {
    after.tombs.has(id) or bookings_of(was).all(it => {
      it.leader_id == tx.user_id
        or after.notices.count_under(it.leader_id) > before.notices.count_under(it.leader_id)
    })
  })

  tx.guard_rule("whoever loses work with a tomb gets a notice", holds)
  proved require if starts_valid(before, tx) { holds }
}
