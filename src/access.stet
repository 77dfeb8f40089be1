// Who may do what. Everyone who is signed in may read the whole calendar, so these functions are
// about changing it. Queries and mutations ask them, and don't test the user themselves.
import calls
import server/backend { Tx }
import ./roles { Role }
import ./state { State, Tomb }

pub fn may_plan(rank: Int) -> Bool { rank >= Role.director.rank() }

pub fn check_may_plan(tx: Tx) {
  if not may_plan(tx.role) {
    fail calls.forbidden("Only a director can change a tomb or its plan.")
  }
}

pub fn tomb(db: State, id: Str) -> Tomb {
  db.tombs.get(id) else fail calls.not_found("There's no such tomb. It may have been removed.")
}

pub fn tomb_to_plan(db: State, tx: Tx, id: Str) -> Tomb {
  check_may_plan(tx)
  tomb(db, id)
}
