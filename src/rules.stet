// What each rule in `State.rules` means. Each function says whether a change keeps one of them.
import server/saved_state { Tx }
import ./roles { Role }
import ./state { State }

fn is_by_facilitator(tx: Tx) -> Bool { tx.role >= Role.facilitator.rank() }

pub fn names_are_own(before: State, after: State, tx: Tx) -> Bool {
  is_by_facilitator(tx) or after.names.all_changes(before.names, (id, _, _) => id == tx.user_id)
}

// ## Lists

pub fn lists_are_by_facilitators(before: State, after: State, tx: Tx) -> Bool {
  after.lists.all_changes(before.lists, (_, _, _) => is_by_facilitator(tx))
}

pub fn lists_are_own(before: State, after: State, tx: Tx) -> Bool {
  after.lists.all_old_rows(before.lists, list => list.facilitator_id == tx.user_id)
    and after.lists.all_new_values(
      before.lists,
      list => list.facilitator_id,
      id => id == tx.user_id,
    )
}
