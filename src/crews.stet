// Checking crews in and out, and adding their latecomers. Mutations take effect one at a time, so
// of two crews that can't both be inside, the second always finds the first in its way.
import calls { Seen }
import time { Date }
import server/backend { Tx }
import ../share/changes
import ../share/check_ins { Addition, CheckIn, Stamp }
import ../share/safety { is_safe }
import ../share/site_time { SiteTime, clock, whole_minute }
import ../share/underground { as_booking, joining_is_safe, underground }
import ../share/wording
import ../share/work { CrewSize, Work }
import ./access
import ./calendar { BookingKey }
import ./crew_rules
import ./days
import ./endings
import ./notices
import ./presence { attendance, checked_in, present }
import ./revisions
import ./roles { Role }
import ./state { State }
import ./validity { crews_are_safe, is_valid }

export mutation check_in(
  edit db: State,
  edit tx: Tx,
  key: BookingKey,
  seen: Seen<Work>,
  heads: Int,
) {
  claim if succeeds {
    identical(db.days, (old db).days)
      and checked_in(db, key) is some(it)
      and it.first_heads == heads
      and db.crews_in(key.tomb_id) == (old db).crews_in(key.tomb_id) + [it]
  }

  claim if succeeds and is_valid(old db) and crews_are_safe(old db) { crews_are_safe(db) }
  claim if succeeds {
    is_staff = tx.role >= Role.deputy.rank()
    every id: Text {
      db.inside.row(id) == (old db).inside.row(id)
        or crew_rules.are_fair_check_ins(old db, db, id, tx.user_id, is_staff, tx.now)
    }
  }

  (day, now) = (days.schedule(db, key.tomb_id, key.date), SiteTime(tx.now))
  booking = access.booking(day.bookings, tx, key.id, :check)
  seen.check_unchanged(booking.work)
  if attendance(db, key) is not :not_checked_in {
    fail calls.invalid("That crew has already checked in.")
  }

  check_in_time(key.date, booking.work, now)
  if heads < 1 or heads > booking.work.crew {
    fail calls.invalid("Enter a head count from 1 to {booking.work.crew}, the size that's booked.")
  }

  crew = CheckIn {
    date: key.date,
    id: key.id,
    leader_id: booking.leader_id,
    space_id: booking.work.space_id,
    blocks: booking.work.blocks,
    first_heads: CrewSize(heads),
    entered: Stamp { at: whole_minute(tx.now), by_id: tx.user_id },
  }

  check_fit(db, key.tomb_id, crew, now)
  db.inside.put(key.tomb_id, db.crews_in(key.tomb_id) + [crew])
  notices.tell_leader(edit db, edit tx, key, booking, "checked in the crew of")
}

// Refuses people who don't fit among those who are checked in. The room that they booked may have
// been taken by an overdue crew.
fn check_fit(db: State, tomb_id: Str, arriving: CheckIn, now: SiteTime) {
  claim if succeeds {
    db.tombs.row(tomb_id) is some(tomb)
      and if is_safe(underground(tomb.plan, db.crews_in(tomb_id))) {
        is_safe(underground(tomb.plan, db.crews_in(tomb_id) + [arriving]))
      }
  }

  (plan, others) = (access.tomb(db, tomb_id).plan, db.crews_in(tomb_id))
  _ = changes.with_booking(underground(plan, others), as_booking(arriving)) catch misfit {
    inside = present(db, tomb_id)
    fail calls.invalid(wording.explain_now(plan, misfit.booking.work, misfit.obstacle, inside, now))
  }
}

fn check_in_time(date: Date, work: Work, now: SiteTime) {
  if now.stage(date, work) is :finished {
    fail calls.invalid("That booking ended at {clock(work.to)}, so it's too late to check in.")
  }

  if date != now.date or now.minute < work.from {
    fail calls.invalid("That crew can't check in until {clock(work.from)} on {now.name_day(date)}.")
  }
}

// This takes no `Seen`, since a checked-in crew's space and booked size can't change.
export mutation add_people(edit db: State, edit tx: Tx, key: BookingKey, heads: Int) {
  claim if succeeds {
    identical(db.days, (old db).days)
      and checked_in(old db, key) is some(was)
      and checked_in(db, key) is some(it)
      and it.heads() == was.heads() + heads
      and it.additions.last() is some(added)
      and added.heads == heads
      and added.entered.at >= whole_minute(tx.now)
  }

  claim if succeeds and crews_are_safe(old db) { crews_are_safe(db) }
  claim if succeeds {
    crew_rules.are_fair_additions(
      old db,
      db,
      key.tomb_id,
      tx.user_id,
      tx.role >= Role.deputy.rank(),
      tx.now,
    )
  }

  booking = access.booking(days.schedule(db, key.tomb_id, key.date).bookings, tx, key.id, :check)
  var crews = db.crews_in(key.tomb_id)
  at = crews.find_where(it => it.is_for(key.date, key.id))
    else fail calls.invalid(wording.not_checked_in_refusal)
  (work, now) = (booking.work, SiteTime(tx.now))
  if now.stage(key.date, work) is :finished {
    fail calls.invalid("That booking ended at {clock(work.to)}, so it's too late to add people.")
  }

  missing = work.crew - crews[at].heads()
  if missing < 1 { fail calls.invalid("The whole crew is already in.") }
  if heads < 1 or heads > missing {
    fail calls.invalid("Enter a number from 1 to {missing}, which is how many are still missing.")
  }

  addition = Addition { heads: CrewSize(heads), entered: crews[at].next_stamp(tx.now, tx.user_id) }
  check_fit(db, key.tomb_id, crews[at].only(addition), now)
  crews[at] = crews[at].with_addition(addition)
  proof if crews_are_safe(db) and db.tombs.row(key.tomb_id) is some(tomb) {
    joining_is_safe(tomb.plan, db.crews_in(key.tomb_id), at, addition, crews)
  }

  spec (was, is_staff) = (db.crews_in(key.tomb_id)[at], tx.role >= Role.deputy.rank())
  prove db.booking(key.tomb_id, key.date, key.id) == booking
  prove crew_rules.is_fair_addition(booking, was, crews[at], tx.user_id, is_staff, tx.now)

  db.inside.put(key.tomb_id, crews)
  deed: Text = "added {wording.people(heads)} to the crew of"
  notices.tell_leader(edit db, edit tx, key, booking, deed)
}

// This takes no `Seen`, since a crew that's out is out whatever its booking has become.
export mutation check_out(edit db: State, edit tx: Tx, key: BookingKey) {
  // Nothing else can keep a crew from checking out, not even a clock that has gone back.
  claim if is_valid(old db)
      and checked_in(old db, key) is some(crew)
      and revisions.found(old db, key) is some(was)
      and (was.leader_id == tx.user_id or tx.role >= Role.deputy.rank()) {
    succeeds and endings.is_let_out(old db, db, key, was, crew, SiteTime(tx.now))
  }

  saved = revisions.open(db, tx, key, :check)
  endings.check_out(edit db, edit tx, saved)
}
