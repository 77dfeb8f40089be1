// How a director lists a tomb's spaces.
import calls { Edit, Seen }
import unicode
import server/backend { Tx }
import ../share/plan { Plan, Space }
import ./access
import ./state { State, Tomb }

// Returns the new space's id.
export mutation add_space(edit db: State, edit tx: Tx, tomb_id: Text, space: Space) -> Text {
  tomb = access.tomb_to_plan(db, tx, tomb_id)
  id = tx.new_id()
  save(edit db, tomb_id, Tomb { ..tomb, plan: with_space(tomb.plan, id, space) })
  id
}

export mutation change_space(
  edit db: State,
  edit tx: Tx,
  tomb_id: Text,
  id: Text,
  change: Edit<Space>,
) -> Space {
  tomb = access.tomb_to_plan(db, tx, tomb_id)
  space = change.over(find_space(tomb.plan, id))
  save(edit db, tomb_id, Tomb { ..tomb, plan: with_space(tomb.plan, id, space) })
  space
}

export mutation remove_space(
  edit db: State,
  edit tx: Tx,
  tomb_id: Text,
  id: Text,
  seen: Seen<Space>,
) {
  var tomb = access.tomb_to_plan(db, tx, tomb_id)
  seen.check_unchanged(find_space(tomb.plan, id))
  if tomb.plan.branches(id).first() is some(inner) {
    fail calls.invalid(
      "{tomb.plan.name_of(inner)} is entered from here. Move or remove that first."
    )
  }

  tomb.plan.spaces.retain((other, _) => other != id)
  save(edit db, tomb_id, tomb)
}

fn find_space(plan: Plan, id: Str) -> Space {
  plan.spaces.get(id) else fail calls.not_found("That space is no longer on the plan.")
}

// Refusals name spaces, so no two in a tomb may share a name.
fn with_space(take plan: Plan, id: Str, space: Space) -> Plan {
  name = unicode.name_key(space.name)
  if plan.spaces.any((other_id, other) => other_id != id and unicode.name_key(other.name) == name) {
    fail calls.invalid("Another space in this tomb has that name.", field: "name")
  }

  if space.entered_from is some(outer) and not plan.spaces.has(outer) {
    fail calls.invalid("That space is no longer on the plan.", field: "entered_from")
  }

  plan.spaces[id] = space
  plan
}

fn save(edit db: State, tomb_id: Str, tomb: Tomb) {
  if not tomb.plan.is_sound() {
    fail calls.invalid(
      "A space can't be entered from itself or from beyond itself, since it would have no way out.",
      field: "entered_from",
    )
  }

  db.tombs.put(tomb_id, tomb)
}
