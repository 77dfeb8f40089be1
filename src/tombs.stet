// The mission's tombs.
import calls { Edit, Seen }
import time { Date }
import unicode
import server/backend { Tx, User }
import ../share/direction { isolated }
import ../share/plan { Plan }
import ../share/site_time { SiteTime, clock }
import ./access
import ./account
import ./days
import ./notices
import ./state { State, Tomb }
import ./validity { is_valid }

pub type TombName = state.TombName

pub data TombDetails { id: Text, name: TombName, plan: Plan, is_sample: Bool, may_plan: Bool }

export query one(user: User, db: State, id: Text) -> TombDetails {
  Tomb { name, plan, is_sample, .. } = access.tomb(db, id)
  TombDetails { id, name, plan, is_sample, may_plan: access.may_plan(user.role) }
}

// Returns the new tomb's id.
export mutation add(edit db: State, edit tx: Tx, name: TombName) -> Text {
  access.check_may_plan(tx)
  id = tx.new_id()
  check_name_is_free(db, id, name)
  db.tombs.insert(id, Tomb { name })
  id
}

export mutation rename(edit db: State, edit tx: Tx, id: Text, change: Edit<TombName>) -> TombName {
  tomb = access.tomb_to_plan(db, tx, id)
  name = change.over(tomb.name)
  check_name_is_free(db, id, name)
  for (_, date) in db.days.keys_in(:under(id)) { days.check_clock(db, id, date, SiteTime(tx.now)) }
  db.tombs.put(id, Tomb { ..tomb, name })
  name
}

// How many bookings people other than the caller would lose with this tomb, finished or not.
export query others_bookings(user: User, db: State, id: Text) -> Int {
  _ = access.tomb(db, id)
  other_leaders(db, id, user.id).size
}

// `agreed_to` is what `others_bookings` said when the director was asked.
export mutation remove(edit db: State, edit tx: Tx, id: Text, seen: Seen<Plan>, agreed_to: Int) {
  tomb = access.tomb_to_plan(db, tx, id)
  seen.check_unchanged(tomb.plan)
  if db.days.count_under(id) > 0 and not tomb.is_sample {
    fail calls.invalid("This tomb has work booked or in its logbook, so it can't be removed.")
  }

  check_others_are_out(db, tx, id)
  if db.crews_in(id).first() is some(crew) {
    (leader, space) = (account.name_of(db, crew.leader_id), tomb.plan.name_of(crew.space_id))
    fail calls.invalid(
      "{isolated(leader)}'s crew is checked in to {isolated(space)}, so this tomb can't be removed yet."
    )
  }

  losers = other_leaders(db, id, tx.user_id)
  if losers.size != agreed_to {
    fail calls.invalid(
      "Other people's bookings here have changed since you were asked, so nothing was removed. Try again."
    )
  }

  notices.tell_of_removal(edit db, edit tx, tomb.name, losers)

  spec original = db
  keys = db.days.keys_in(:under(id))
  for done, key in keys {
    invariant every gone in keys[..done] { db.days.row(gone) is none }
    invariant if is_valid(original) { is_valid(db) }
    invariant every other: (Text, Date) {
      identical(db.days.row(other), original.days.row(other))
        or (other.0 == id and tomb.is_sample and db.days.row(other) is none)
    }

    db.days.remove(key)
  }

  prove every date: Date { db.days.row((id, date)) is none }
  if tomb.is_sample { _ = db.visits.remove_range(:under(id)) }
  db.inside.remove(id)
  db.tombs.remove(id)
}

// The leader of each of a tomb's bookings that isn't this user's.
fn other_leaders(db: State, id: Str, user_id: Str) -> List<Text> {
  claim every date: Date {
    if db.days.row((id, date)) is some(day) {
      every it in day.bookings { it.leader_id == user_id or result.has(it.leader_id) }
    }
  }

  db.days.all()
    .under(id)
    .values()
    .flat_map(day => day.bookings.map(it => it.leader_id))
    .filter(leader_id => leader_id != user_id)
}

fn check_others_are_out(db: State, tx: Tx, id: Str) {
  now = SiteTime(tx.now)
  day = days.schedule(db, id, now.date)
  inside = day.bookings.first_where(
    it => it.leader_id != tx.user_id and it.work.is_inside_at(now.minute)
  ) else return
  (leader, space) = (account.name_of(db, inside.leader_id), day.plan.name_of(inside.work.space_id))
  fail calls.invalid(
    "{isolated(leader)} has a crew in {isolated(space)} until {clock(inside.work.to)}, so this tomb can't be removed yet."
  )
}

fn check_name_is_free(db: State, id: Str, name: Str) {
  for row in db.tombs.all() {
    if row.key() != id and unicode.name_key(row.value().name) == unicode.name_key(name) {
      fail calls.invalid("Another tomb has that name.")
    }
  }
}
