// The mission's tombs.
import calls { Edit, Seen }
import time { Date }
import unicode
import server/backend { Tx, User }
import ../share/plan { Plan }
import ./access
import ./days
import ./state { State, Tomb }
import ./validity { is_valid }

pub type TombName = state.TombName

pub data TombDetails { id: Text, name: TombName, plan: Plan, is_sample: Bool, may_plan: Bool }

export query one(user: User, db: State, id: Text) -> TombDetails {
  Tomb { name, plan, is_sample } = access.tomb(db, id)
  TombDetails { id, name, plan, is_sample, may_plan: access.may_plan(user.role) }
}

// Returns the new tomb's id.
export mutation add(edit db: State, edit tx: Tx, name: TombName) -> Text {
  access.check_may_plan(tx)
  id = tx.new_id()
  check_name_is_free(db, id, name)
  db.tombs.insert(id, Tomb { name })
  id
}

export mutation rename(edit db: State, edit tx: Tx, id: Text, change: Edit<TombName>) -> TombName {
  tomb = access.tomb_to_plan(db, tx, id)
  name = change.over(tomb.name)
  check_name_is_free(db, id, name)
  db.tombs.put(id, Tomb { ..tomb, name })
  name
}

export mutation remove(edit db: State, edit tx: Tx, id: Text, seen: Seen<Plan>) {
  tomb = access.tomb_to_plan(db, tx, id)
  seen.check_unchanged(tomb.plan)
  if db.days.count_under(id) > 0 and not tomb.is_sample {
    fail calls.invalid("This tomb has work booked or in its logbook, so it can't be removed.")
  }

  spec original = db
  for key in db.days.all().under(id).keys() {
    invariant if is_valid(original) { is_valid(db) }
    invariant every other: (Text, Date) {
      identical(db.days.row(other), original.days.row(other))
        or (other.0 == id and tomb.is_sample and db.days.row(other) is none)
    }

    db.days.remove(key)
  }

  db.tombs.remove(id)
}

fn check_name_is_free(db: State, id: Str, name: Str) {
  for row in db.tombs.all() {
    if row.key() != id and unicode.name_key(row.value().name) == unicode.name_key(name) {
      fail calls.invalid("Another tomb has that name.")
    }
  }
}
