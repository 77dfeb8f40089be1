// How the record of who's underground may change. No mutation's code uses any of this, so a slip in
// a mutation isn't repeated here.
import time { Date }
import server/saved_state { Tx }
import ../share/check_ins { CheckIn, Stamp, Visit }
import ../share/site_time { SiteTime, whole_minute }
import ../share/work { Booking }
import ./day_rules { is_same_crew }
import ./roles { Role }
import ./state { State, bookings_of }
import ./validity { crews_are_safe, crews_fit_their_bookings, starts_valid }

pub fn guard_going_in(before: State, after: State, edit tx: Tx) {
  is_staff = tx.role >= Role.deputy.rank()
  holds = after.inside.all_changes(before.inside, (id, _, _) => {
    are_fair_check_ins(before, after, id, tx.user_id, is_staff, tx.now)
      or are_fair_additions(before, after, id, tx.user_id, is_staff, tx.now)
  })

  tx.guard_rule(
    "a crew checks in once, and goes in within its booked time and size, by its leader or staff",
    holds,
  )
  proved require if starts_valid(before, tx) { holds }
}

// Whether each crew that's new in this tomb is one that this user may check in at this moment.
pub fn are_fair_check_ins(
  before: State,
  after: State,
  tomb_id: Str,
  user_id: Str,
  is_staff: Bool,
  moment: Moment,
) -> Bool {
  (were_in, are_in, now) = (before.crews_in(tomb_id), after.crews_in(tomb_id), SiteTime(moment))
  are_in.all(crew => {
    were_in.has(crew)
      or ((is_staff or crew.leader_id == user_id)
        and crew.entered == Stamp { at: whole_minute(moment), by_id: user_id }
        and crew.additions.is_empty()
        and are_in.count(it => it.is_for(crew.date, crew.id)) == 1
        and not before.visits.has((tomb_id, crew.date, crew.id))
        and after.booking(tomb_id, crew.date, crew.id) is some(booking)
        and is_crew_of(booking, crew)
        and crew.date == now.date
        and booking.work.is_inside_at(now.minute))
  })
}

fn is_crew_of(booking: Booking, crew: CheckIn) -> Bool {
  (booking.leader_id, booking.work.space_id, booking.work.blocks)
      == (crew.leader_id, crew.space_id, crew.blocks)
    and crew.first_heads <= booking.work.crew
}

// Whether all that has happened in this tomb is that crews have gained latecomers, whom this user
// may add at this moment.
pub fn are_fair_additions(
  before: State,
  after: State,
  tomb_id: Str,
  user_id: Str,
  is_staff: Bool,
  moment: Moment,
) -> Bool {
  (were_in, are_in) = (before.crews_in(tomb_id), after.crews_in(tomb_id))
  if are_in.size != were_in.size { return false }
  for i, crew in are_in {
    if crew == were_in[i] { continue }
    key: (Text, Date, Text) = (tomb_id, crew.date, crew.id)
    booking = after.booking(tomb_id, crew.date, crew.id) else return false
    if after.visits.has(key) != before.visits.has(key) { return false }
    if not is_fair_addition(booking, were_in[i], crew, user_id, is_staff, moment) { return false }
  }

  true
}

pub fn is_fair_addition(
  booking: Booking,
  was: CheckIn,
  crew: CheckIn,
  user_id: Str,
  is_staff: Bool,
  moment: Moment,
) -> Bool {
  has_gained_latecomers(was, crew)
    and crew.additions.last()?.entered
      == Stamp { at: max(whole_minute(moment), was.last_entry()), by_id: user_id }
    and (is_staff or booking.leader_id == user_id)
    and crew.heads() <= booking.work.crew
    and SiteTime(moment).elapsed(crew.date) < booking.work.to
}

pub fn guard_staying_in(before: State, after: State, edit tx: Tx) {
  holds = after.inside.all_changes(before.inside, (id, _, _) => {
    stay_until_checked_out(before, after, id)
  })

  tx.guard_rule("a crew stays checked in until it's checked out", holds)
  proved require if starts_valid(before, tx) { holds }
}

// Whether each crew that was in this tomb still is, or has been recorded as out, with all that was
// recorded of its going in.
fn stay_until_checked_out(before: State, after: State, tomb_id: Str) -> Bool {
  are_in = after.crews_in(tomb_id)
  before.crews_in(tomb_id).all(crew => {
    are_in.has(crew)
      or are_in.any(it => has_gained_latecomers(crew, it))
      or after.visits.get((tomb_id, crew.date, crew.id))?.check_in == crew
  })
}

fn has_gained_latecomers(was: CheckIn, now: CheckIn) -> Bool {
  now.additions.last() is some(added)
    and now == CheckIn { ..was, additions: was.additions + [added] }
}

pub fn guard_coming_out(before: State, after: State, edit tx: Tx) {
  is_staff = tx.role >= Role.deputy.rank()
  holds = after.visits.all_changes(before.visits, (key, was, now) => {
    visit =
      now else return before.tombs.get(key.0)?.is_sample == true and not after.tombs.has(key.0)
    was is none and is_fair_check_out(before, after, key, visit, tx.user_id, is_staff, tx.now)
  })

  tx.guard_rule("a check-out is recorded truly, by its leader or staff, and never changes", holds)
  proved require if starts_valid(before, tx) { holds }
}

// Whether a new visit is that of a crew which this user may check out, and has, at this moment.
fn is_fair_check_out(
  before: State,
  after: State,
  key: (Text, Date, Text),
  visit: Visit,
  user_id: Str,
  is_staff: Bool,
  moment: Moment,
) -> Bool {
  ((tomb_id, date, id), crew) = (key, visit.check_in)
  crew.is_for(date, id)
    and before.crews_in(tomb_id).has(crew)
    and not after.crews_in(tomb_id).has(crew)
    and (is_staff or before.booking(tomb_id, date, id)?.leader_id == user_id)
    and visit.left == Stamp { at: max(whole_minute(moment), crew.last_entry()), by_id: user_id }
}

pub fn guard_checked_in_work(before: State, after: State, edit tx: Tx) {
  holds = after.days.all_changes(before.days, ((id, date), was, day) => {
    not after.tombs.has(id)
      or keeps_checked_in_work(before, id, date, bookings_of(was), bookings_of(day))
  })

  tx.guard_rule("a checked-in crew's work isn't canceled or moved", holds)
  proved require if starts_valid(before, tx) { holds }
}

// Whether this day's work that had checked in has changed only its end, its description and its
// trade, and the work that had checked out hasn't changed at all.
pub fn keeps_checked_in_work(
  before: State,
  tomb_id: Str,
  date: Date,
  booked: [Booking],
  kept: [Booking],
) -> Bool {
  were_in = before.crews_in(tomb_id)
  booked.all(booking => {
    if were_in.any(it => it.is_for(date, booking.id)) {
      return kept.any(it => is_same_crew(booking, it))
    }

    not before.visits.has((tomb_id, date, booking.id)) or kept.has(booking)
  })
}

// What the rules above add up to, whether it's the crews or their bookings that have changed.
pub proof fn no_crew_outgrows_its_booking(
  before: State,
  after: State,
  user_id: Str,
  is_staff: Bool,
  moment: Moment,
) {
  require crews_fit_their_bookings(before) and crews_are_safe(after)
  require every id: Text {
    after.inside.row(id) == before.inside.row(id)
      or are_fair_check_ins(before, after, id, user_id, is_staff, moment)
      or are_fair_additions(before, after, id, user_id, is_staff, moment)
  }

  require every key: (Text, Date) {
    if before.days.row(key) is some(was) and after.tombs.has(key.0) {
      after.days.row(key) == was
        or keeps_checked_in_work(
          before,
          key.0,
          key.1,
          was.bookings,
          after.days.row(key)?.bookings else [],
        )
    }
  }

  claim crews_fit_their_bookings(after)
}
