// How a saved day's bookings may change. `State.rules` asks these, and no mutation's code does, so
// a slip in a mutation isn't repeated here.
import ../share/work { Booking, Minute }

// Whether each booking that was added, changed or removed is this user's own. Staff may also remove
// other people's, or bring their ends forward.
pub fn respects_leaders(before: [Booking], after: [Booking], user_id: Str, is_staff: Bool) -> Bool {
  (is_staff or before.all(was => was.leader_id == user_id or after.has(was))) and after.all(now => {
    now.leader_id == user_id
      or before.has(now)
      or (is_staff and before.any(was => is_cut_short(was, now)))
  })
}

pub fn is_cut_short(was: Booking, now: Booking) -> Bool {
  is_same_crew(was, now)
    and (was.work.trade, was.work.purpose) == (now.work.trade, now.work.purpose)
    and now.work.to < was.work.to
}

// Whether the two agree on who was where in the day's first `elapsed` minutes, and the work that
// was over by then is just as it was.
pub fn keeps_the_past(before: [Booking], after: [Booking], elapsed: Minute) -> Bool {
  includes_the_past(before, after, elapsed)
    and includes_the_past(after, before, elapsed)
    and before.all(was => was.work.to > elapsed or after.has(was))
}

fn includes_the_past(these: [Booking], those: [Booking], elapsed: Minute) -> Bool {
  those.all(that => {
    that.work.from >= elapsed
      or these.any(
        this => is_same_crew(this, that)
          and min(this.work.to, elapsed) == min(that.work.to, elapsed)
      )
  })
}

// Whether everyone who's inside before the minute `since` was already booked to be.
pub fn adds_nobody_before(before: [Booking], after: [Booking], since: Minute) -> Bool {
  after.all(now => {
    now.work.from >= since
      or before.any(was => is_same_crew(was, now) and min(now.work.to, since) <= was.work.to)
  })
}

pub fn is_same_crew(a: Booking, b: Booking) -> Bool {
  (a.id, a.leader_id, a.work.space_id) == (b.id, b.leader_id, b.work.space_id)
    and (a.work.from, a.work.crew, a.work.blocks) == (b.work.from, b.work.crew, b.work.blocks)
}

// The harm, from the side of whoever reads the record later. Ask who was inside at any minute that
// has gone by, and the answer is the same after the change as before it.
pub proof fn the_past_has_one_answer(
  before: [Booking],
  after: [Booking],
  elapsed: Minute,
  minute: Int,
  crew: Booking,
) {
  require keeps_the_past(before, after, elapsed) and minute < elapsed
  claim was_inside(before, minute, crew) == was_inside(after, minute, crew)
}

spec fn was_inside(bookings: [Booking], minute: Int, crew: Booking) -> Bool {
  any it in bookings {
    (it.id, it.leader_id) == (crew.id, crew.leader_id)
      and (it.work.space_id, it.work.crew) == (crew.work.space_id, crew.work.crew)
      and it.work.from <= minute < it.work.to
  }
}
