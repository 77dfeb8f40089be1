// What's true of all the saved rows at once. src/state.stet has every change prove it.
import time { Date }
import server/saved_state { Tx }
import ../share/history { are_all_made, records }
import ../share/plan { Space }
import ../share/safety { booked_load, is_safe, is_shut_in_at, passes_inspection }
import ../share/site_time { SiteTime }
import ../share/underground { have_room_and_a_way_out, underground, underground_is_exact }
import ../share/work { minutes_per_day }
import ./crew_rules
import ./roles { Role }
import ./state { State, Tomb }

// Every space has a way out, and every day is a safe one in a tomb that's still there.
pub spec fn is_valid(db: State) -> Bool {
  (every id: Text {
    if db.tombs.row(id) is some(tomb) { tomb.plan.is_sound() }
  })
    and every key: (Text, Date) {
      if db.days.row(key) is some(day) { is_safe(day) and db.tombs.row(key.0) is not none }
    }
}

// The crews that are checked in are safe together, by their tomb's current plan.
pub spec fn crews_are_safe(db: State) -> Bool {
  every id: Text {
    if db.inside.row(id) is some(crews) {
      db.tombs.row(id) is some(tomb) and is_safe(underground(tomb.plan, crews))
    }
  }
}

// No crew has more people inside than it booked.
pub spec fn crews_fit_their_bookings(db: State) -> Bool {
  every id: Text {
    every crew in db.crews_in(id) {
      db.days.row((id, crew.date)) is some(day) and any booking in day.bookings {
        booking.id == crew.id
          and crew.first_heads + crew.additions.sum(it => it.heads) <= booking.work.crew
      }
    }
  }
}

// Today and every later day have their tomb's own plan, and it binds all that's left of them.
pub spec fn is_current(db: State, now: SiteTime) -> Bool {
  (every id: Text {
    if db.tombs.row(id) is some(tomb) { are_all_made(tomb.formers, now) }
  })
    and every key: (Text, Date) {
      if key.1 >= now.date and db.days.row(key) is some(day) {
        db.tombs.row(key.0) is some(tomb)
          and identical(day.plan, tomb.plan)
          and day.since <= (if key.1 == now.date { now.minute } else { 0 })
      }
    }
}

// Each tomb that stays has saved whatever its plan has lost, and its days that are over are
// untouched.
pub spec fn keeps_the_record(before: State, after: State, now: SiteTime) -> Bool {
  (every id: Text {
    if before.tombs.row(id) is some(was) and after.tombs.row(id) is some(tomb) {
      records(was.formers, was.plan, tomb.formers, tomb.plan, now)
    }
  })
    and every key: (Text, Date) {
      if key.1 < now.date and after.tombs.row(key.0) is not none {
        after.days.row(key) == before.days.row(key)
      }
    }
}

// A space as the screens are told that it stood at this minute, or none if it wasn't on the plan.
pub spec fn space_shown(db: State, tomb_id: Str, id: Str, date: Date, minute: Int) -> Space? {
  tomb = try db.tombs.row(tomb_id)
  replaced = tomb.formers.first_where(it => it.id == id and it.date == date and minute < it.until)
  if replaced is some(former) { former.space } else { last_space(db, tomb_id, tomb, id, date) }
}

// A space as it was, or will be, at the end of a day.
pub spec fn last_space(db: State, tomb_id: Str, tomb: Tomb, id: Str, date: Date) -> Space? {
  if db.days.row((tomb_id, date)) is some(day) { return day.plan.spaces.get(id) }
  later = tomb.formers.first_where(it => it.id == id and it.date > date)
  if later is some(former) { former.space } else { tomb.plan.spaces.get(id) }
}

// Each notice is saved under the person that it's for, which is where they look for it.
pub spec fn notices_are_filed(db: State) -> Bool {
  every key: (Text, Text) {
    if db.notices.row(key) is some(notice) { notice.owner == key.0 }
  }
}

// What most rules' proofs start from. The prover would otherwise begin with any rows at all, and
// would take in the tests that break a rule on purpose, which are all that skip their proofs.
pub spec fn starts_valid(before: State, tx: Tx) -> Bool { not tx.skips_proof and is_valid(before) }

// Has every change prove that it keeps the rest of the above, as well as `is_valid`. This can't be
// a lemma, since it follows from each mutation's own code, and not from the rules alone.
pub fn prove_the_rest_is_kept(before: State, after: State, tx: Tx) {
  // A statement has to come first. At the top of a body, a `proved require` would be asked of
  // `State.rules` itself, and not of each mutation.
  now = SiteTime(tx.now)
  spec was_current = starts_valid(before, tx) and is_current(before, now)
  spec crews_were_safe = starts_valid(before, tx) and crews_are_safe(before)
  spec crews_did_fit = crews_were_safe and crews_fit_their_bookings(before)

  proved require if was_current { is_current(after, now) }
  proved require if was_current { keeps_the_record(before, after, now) }
  proved require if crews_were_safe { crews_are_safe(after) }

  proof if crews_did_fit and crews_are_safe(after) {
    is_staff = tx.role >= Role.deputy.rank()
    crew_rules.no_crew_outgrows_its_booking(before, after, tx.user_id, is_staff, tx.now)
  }

  proved require if crews_did_fit { crews_fit_their_bookings(after) }
}

pub proof fn a_new_server_is_valid(now: SiteTime) {
  claim is_valid(State {}) and is_current(State {}, now) and notices_are_filed(State {})
  claim crews_are_safe(State {}) and crews_fit_their_bookings(State {})
}

pub proof fn waiting_keeps_days_current(db: State, now: SiteTime, later: SiteTime) {
  require is_current(db, now)
  require now.date < later.date or (now.date == later.date and now.minute <= later.minute)
  claim is_current(db, later)
}

// What the two add up to, with no word of a day's copy or its `since`: by the plan that the
// director sees, no minute that's still to come has a space over its limit, or a crew beyond
// blocking work.
pub proof fn the_future_is_safe(db: State, now: SiteTime, tomb_id: Text, date: Date, minute: Int) {
  require is_valid(db) and is_current(db, now) and 0 <= minute < minutes_per_day
  require now.date < date or (now.date == date and now.minute <= minute)
  claim if db.days.row((tomb_id, date)) is some(day) {
    db.tombs.row(tomb_id) is some(tomb)
      and tomb.plan.is_sound()
      and (every id, space in tomb.plan.spaces {
        booked_load(tomb.plan, day.bookings, id, minute) <= space.limit
      })
      and every inner in day.bookings {
        tomb.plan.spaces.has(inner.work.space_id) and every outer in day.bookings {
          not is_shut_in_at(tomb.plan, inner.work, outer.work, minute)
        }
      }
  }

  if db.days.row((tomb_id, date)) is some(day) {
    prove every id, _ in day.plan.spaces {
      day.load(id, minute) == booked_load(day.plan, day.bookings, id, minute)
    } by {
      safety.load_counts_every_crew_beyond(day, id, minute)
    }
  }
}

// The harm, from the side of those who are underground, however long they've stayed.
pub proof fn whoever_is_checked_in_can_leave(db: State, tomb_id: Text) {
  require crews_are_safe(db)
  claim if db.inside.row(tomb_id) is some(crews) {
    db.tombs.row(tomb_id) is some(tomb)
      and tomb.plan.is_sound()
      and have_room_and_a_way_out(tomb.plan, crews)
  }

  if db.inside.row(tomb_id) is some(crews) and db.tombs.row(tomb_id) is some(tomb) {
    underground_is_exact(tomb.plan, crews)
  }
}

// The harm, from an inspector's side. Ask what a space's limit was at any minute that has gone by,
// or where it was entered from, and the answer is the same after a change as before it.
pub proof fn the_past_has_one_plan(
  before: State,
  after: State,
  now: SiteTime,
  tomb_id: Text,
  id: Text,
  date: Date,
  minute: Int,
) {
  require is_current(before, now)
    and is_current(after, now)
    and keeps_the_record(before, after, now)
  require before.tombs.row(tomb_id) is not none and after.tombs.row(tomb_id) is not none
  require date < now.date or (date == now.date and minute < now.minute)
  claim space_shown(after, tomb_id, id, date, minute)
    == space_shown(before, tomb_id, id, date, minute)
}

// And every minute that's still to come is shown with the plan that the director sees.
pub proof fn the_future_has_the_current_plan(
  db: State,
  now: SiteTime,
  tomb_id: Text,
  id: Text,
  date: Date,
  minute: Int,
) {
  require is_current(db, now) and minute >= 0
  require now.date < date or (now.date == date and now.minute <= minute)
  claim if db.tombs.row(tomb_id) is some(tomb) {
    space_shown(db, tomb_id, id, date, minute) == tomb.plan.spaces.get(id)
  }
}

pub fn inspect(db: State) -> Bool {
  claim if result { is_valid(db) and crews_are_safe(db) }

  db.tombs.all().values().all(tomb => tomb.plan.is_sound())
    and db.days.all()
      .to_list()
      .all((((tomb_id, _), day)) => db.tombs.has(tomb_id) and passes_inspection(day))
    and db.inside.all().keys().all(id => db.has_room_for_crews(id))
}
