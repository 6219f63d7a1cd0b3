// Who may see and do what. Queries and mutations get their rows from these functions, and don't
// test the user themselves.
import calls
import server/backend { User }
import ./roles { Role }
import ./state { IdeaList, State }

// ## Facilitators

pub fn is_facilitator(user: User) -> Bool { user.role >= Role.facilitator.rank() }

pub fn check_facilitator(user: User) {
  if not is_facilitator(user) {
    fail calls.forbidden("Only a facilitator can do that. An admin can make you one.")
  }
}

// The user's lists with their ids, newest first.
pub fn own_lists(db: State, user: User) -> List<(Text, IdeaList)> {
  if not is_facilitator(user) { return [] }
  db.lists.all_with_key(it => it.facilitator, user.id).reversed().to_list()
}
