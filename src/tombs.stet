// The mission's tombs.
import calls { Edit, Seen }
import unicode
import server/backend { Tx, User }
import ../share/plan { Plan }
import ./access
import ./state { State, Tomb }

pub type TombName = state.TombName

pub data TombDetails { id: Text, name: TombName, plan: Plan, may_plan: Bool }

export query one(user: User, db: State, id: Text) -> TombDetails {
  Tomb { name, plan } = access.tomb(db, id)
  TombDetails { id, name, plan, may_plan: access.may_plan(user.role) }
}

// Returns the new tomb's id.
export mutation add(edit db: State, edit tx: Tx, name: TombName) -> Text {
  access.check_may_plan(tx)
  id = tx.new_id()
  check_name_is_free(db, id, name)
  db.tombs.insert(id, Tomb { name })
  id
}

export mutation rename(edit db: State, edit tx: Tx, id: Text, change: Edit<TombName>) -> TombName {
  tomb = access.tomb_to_plan(db, tx, id)
  name = change.over(tomb.name)
  check_name_is_free(db, id, name)
  db.tombs.put(id, Tomb { ..tomb, name })
  name
}

export mutation remove(edit db: State, edit tx: Tx, id: Text, seen: Seen<Plan>) {
  seen.check_unchanged(access.tomb_to_plan(db, tx, id).plan)
  if db.days.count_under(id) > 0 {
    fail calls.invalid("This tomb has work in the logbook, so it can't be removed.")
  }

  db.tombs.remove(id)
}

fn check_name_is_free(db: State, id: Str, name: Str) {
  for row in db.tombs.all() {
    if row.key() != id and unicode.name_key(row.value().name) == unicode.name_key(name) {
      fail calls.invalid("Another tomb has that name.")
    }
  }
}
