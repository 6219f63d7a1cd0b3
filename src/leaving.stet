// Leaving a pair, which ends it for both people.
import calls { Seen }
import server/backend { User }
import ./access
import ./pairs
import ./state { State }

// `id` is the pair's. A seal changes what's lost, so `seen_seal` is whether the screen showed one.
export mutation leave(user: User, edit db: State, id: Text, seen_seal: Seen<Bool>) {
  pair = access.place(db, user, id).pair
  if pair.is_finished() {
    fail calls.forbidden("You've both sealed, so it's too late to leave.")
  }

  seen_seal.check_unchanged(
    pair.has_seal(),
    message: "A form has just been sealed, which changes what leaving does. Press again to see how.",
  )
  if pair.has_seal() { fail calls.forbidden("A sealed form can't be erased.") }

  pairs.erase(edit db, id, pair)
}
