// How notices may change.
import server/saved_state { Tx }
import ./state { State }
import ./validity { notices_are_filed }

pub fn guard_own_notices(before: State, after: State, edit tx: Tx) {
  holds = after.notices.all_old_rows(before.notices, notice => notice.owner == tx.user_id)
  tx.guard_rule("only its reader can dismiss a notice", holds)
  proved require if not tx.skips_proof and notices_are_filed(before) { holds }
}
