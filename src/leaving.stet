// Leaving a pair, which ends it for both people.
import calls { Seen }
import server/backend { Tx, User }
import ./access
import ./account
import ./notices { Ending }
import ./pairs
import ./state { Pair, State }

// `id` is the pair's. A seal changes what's lost, so `seen_seal` is whether the screen showed one.
export mutation leave(user: User, edit db: State, edit tx: Tx, id: Text, seen_seal: Seen<Bool>) {
  place = access.place(db, user, id)
  pair = place.pair
  if pair.is_finished() {
    fail calls.forbidden("You've both sealed, so it's too late to leave.")
  }

  seen_seal.check_unchanged(
    pair.has_seal(),
    message: "A form has just been sealed, which changes what leaving does. Press again to see how.",
  )

  partner = place.partner()
  facilitator = tx.members.get(place.list.facilitator_id)
    else panic("only an account that was never used is deleted")
  ending = Ending {
    to: partner.email,
    name: partner.name,
    title: place.list.questionnaire.title,
    first_name: pair.first.name,
    second_name: pair.second.name,
  }

  notices.add_ending(edit tx, id, ending)
  notices.add_ending(edit tx, id, Ending {
    ..ending,
    to: facilitator.name,
    name: account.name_of(db, facilitator.id),
  })

  // A sealed form is kept for good. Erasing it and inviting the same two again would reopen it.
  if pair.has_seal() {
    unsealed = if pair.first.is_sealed { pair.second } else { pair.first }
    db.forms.remove((id, unsealed.person_id))
    db.pairs.put(id, Pair { ..pair, is_withdrawn: true, kept_list: place.list })
  } else {
    pairs.erase(edit db, id, pair)
  }
}
