// How people's names may change.
import server/saved_state { Tx }
import ./roles { Role }
import ./state { State }

pub fn guard_own_name(before: State, after: State, edit tx: Tx) {
  is_own = after.names.all_changes(before.names, (member_id, _, _) => member_id == tx.user_id)
  kept =
    tx.keeps_rule("only staff can set someone else's name", is_own or tx.role >= Role.deputy.rank())
  proved require kept
}

// The screens tell leaders apart by name alone.
pub fn guard_names_differ(before: State, after: State, edit tx: Tx) {
  holds = after.names.all_changes(before.names, (member_id, _, now) => {
    now is none or (now is some(name) and after.is_name_free(name, member_id))
  })

  tx.guard_rule("nobody takes someone else's name", holds)  // not proved
}
