// How a saved day's bookings may change. No mutation's code uses any of this, so a slip in a
// mutation isn't repeated here.
import server/saved_state { Tx }
import ../share/site_time { SiteTime }
import ../share/work { Booking, Minute }
import ./roles { Role }
import ./state { State, bookings_of, most_bookings_ahead }
import ./validity { starts_valid }

pub fn guard_own_bookings(before: State, after: State, edit tx: Tx) {
  is_staff = tx.role >= Role.deputy.rank()
  holds = after.days.all_changes(before.days, (_, was, day) => {
    respects_leaders(bookings_of(was), bookings_of(day), tx.user_id, is_staff)
  })

  tx.guard_rule("a booking is its leader's, though staff may cancel or end it", holds)
  proved require if starts_valid(before, tx) { holds }
}

// Whether each booking that was added, changed or removed is this user's own. Staff may also remove
// other people's, or bring their ends forward.
fn respects_leaders(before: [Booking], after: [Booking], user_id: Str, is_staff: Bool) -> Bool {
  (is_staff or before.all(was => was.leader_id == user_id or after.has(was))) and after.all(now => {
    now.leader_id == user_id
      or before.has(now)
      or (is_staff and before.any(was => is_cut_short(was, now)))
  })
}

pub fn is_cut_short(was: Booking, now: Booking) -> Bool {
  is_same_crew(was, now)
    and (was.work.trade, was.work.purpose) == (now.work.trade, now.work.purpose)
    and now.work.to < was.work.to
}

pub fn guard_the_past(before: State, after: State, edit tx: Tx) {
  now = SiteTime(tx.now)
  holds = after.days.all_changes(before.days, ((id, date), was, day) => {
    if before.tombs.get(id)?.is_sample == true and not after.tombs.has(id) { return true }

    // Nothing changes on a day that's over, not even its plan.
    date >= now.date and keeps_the_past(bookings_of(was), bookings_of(day), now.elapsed(date))
  })

  tx.guard_rule("time that's been spent inside is never rewritten", holds)
  proved require if starts_valid(before, tx) { holds }
}

// Whether the two agree on who was where in the day's first `elapsed` minutes, and the work that
// was over by then is just as it was.
pub fn keeps_the_past(before: [Booking], after: [Booking], elapsed: Minute) -> Bool {
  includes_the_past(before, after, elapsed)
    and includes_the_past(after, before, elapsed)
    and before.all(was => was.work.to > elapsed or after.has(was))
}

fn includes_the_past(these: [Booking], those: [Booking], elapsed: Minute) -> Bool {
  those.all(that => {
    that.work.from >= elapsed
      or these.any(
        this => is_same_crew(this, that)
          and min(this.work.to, elapsed) == min(that.work.to, elapsed)
      )
  })
}

// The rule that keeps the past covers this too, unless the server's clock has been set back.
pub fn guard_unbound_minutes(before: State, after: State, edit tx: Tx) {
  holds = after.days.all_changes(before.days, (_, was, day) => {
    adds_nobody_before(bookings_of(was), bookings_of(day), day?.since else 0)
  })

  tx.guard_rule("nobody is added to minutes that no plan binds", holds)
  proved require if starts_valid(before, tx) { holds }
}

// Whether everyone who's inside before the minute `since` was already booked to be.
pub fn adds_nobody_before(before: [Booking], after: [Booking], since: Minute) -> Bool {
  after.all(now => {
    now.work.from >= since
      or before.any(was => is_same_crew(was, now) and min(now.work.to, since) <= was.work.to)
  })
}

pub fn is_same_crew(a: Booking, b: Booking) -> Bool {
  (a.id, a.leader_id, a.work.space_id) == (b.id, b.leader_id, b.work.space_id)
    and (a.work.from, a.work.crew, a.work.blocks) == (b.work.from, b.work.crew, b.work.blocks)
}

// Work that an earlier release booked further ahead can still be changed.
pub fn guard_last_date(before: State, after: State, edit tx: Tx) {
  today = SiteTime(tx.now).date
  holds = after.days.all_changes(before.days, ((_, date), was, day) => {
    Int(date.day_number()) - today.day_number() <= 365
      or bookings_of(day).all(it => bookings_of(was).any(earlier => earlier.id == it.id))
  })

  tx.guard_rule("no work is booked more than 365 days ahead", holds)  // not proved
}

pub fn guard_share(before: State, after: State, edit tx: Tx) {
  today = SiteTime(tx.now).date
  holds = after.bookings_ahead(tx.user_id, today)
    <= max(most_bookings_ahead, before.bookings_ahead(tx.user_id, today))
  tx.guard_rule("nobody books more than their share of the days to come", holds)  // not proved
}

// The harm, from the side of whoever reads the record later. Ask who was inside at any minute that
// has gone by, and the answer is the same after the change as before it.
pub proof fn the_past_has_one_answer(
  before: [Booking],
  after: [Booking],
  elapsed: Minute,
  minute: Int,
  crew: Booking,
) {
  require keeps_the_past(before, after, elapsed) and minute < elapsed
  claim was_inside(before, minute, crew) == was_inside(after, minute, crew)
}

spec fn was_inside(bookings: [Booking], minute: Int, crew: Booking) -> Bool {
  any it in bookings {
    (it.id, it.leader_id) == (crew.id, crew.leader_id)
      and (it.work.space_id, it.work.crew) == (crew.work.space_id, crew.work.crew)
      and it.work.from <= minute < it.work.to
  }
}
