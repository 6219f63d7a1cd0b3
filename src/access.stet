// Who may see and do what. Queries and mutations get their rows from these functions, and don't
// test the user themselves.
import calls
import server/backend { User }
import ./roles { Role }
import ./state { IdeaList, Pair, State }

// ## Facilitators

pub fn is_facilitator(user: User) -> Bool { user.role >= Role.facilitator.rank() }

pub fn check_facilitator(user: User) {
  if not is_facilitator(user) {
    fail calls.forbidden("Only a facilitator can do that. An admin can make you one.")
  }
}

// The user's lists with their ids, newest first.
pub fn own_lists(db: State, user: User) -> List<(Text, IdeaList)> {
  if not is_facilitator(user) { return [] }
  db.lists.all_with_key(it => it.facilitator, user.id).reversed().to_list()
}

// A list that's someone else's is refused in the same words as one that doesn't exist.
pub fn own_list(db: State, user: User, id: Str) -> IdeaList {
  check_facilitator(user)
  if db.lists.get(id) is some(list) and list.facilitator_id == user.id { return list }
  fail calls.not_found("That list has been deleted, or isn't yours.")
}

pub fn pairs_on(db: State, user: User, list_id: Str) -> List<(Text, Pair)> {
  _ = own_list(db, user, list_id)
  db.pairs.all_with_key(it => it.list, list_id).to_list()
}

// A facilitator who was in one of their own pairs would see more than who has finished.
pub fn check_may_facilitate(user: User, pair: Pair) {
  if pair.has(user.id) {
    fail calls.invalid(
      "You can't be in a pair on your own list. Ask another facilitator to invite you."
    )
  }
}
