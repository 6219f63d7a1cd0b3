// Leaving a pair, which ends it for both people.
import calls { Seen }
import server/backend { Tx, User }
import ./access
import ./brief
import ./notices { Ending }
import ./pairs
import ./state { Pair, State }

// `id` is the pair's. A seal changes what's lost, so `seen_seal` is whether the screen showed one.
export mutation leave(user: User, edit db: State, edit tx: Tx, id: Text, seen_seal: Seen<Bool>) {
  claim succeeds
    == (brief.is_in_pair_unless_left(old db, id, user.id)
      and not brief.have_both_sealed(old db, id)
      and seen_seal.check_unchanged(brief.has_either_sealed(old db, id)) succeeds)
  claim if succeeds { has_ended(old db, db, id) }
  claim only_pair_changed(old db, db, id)

  // The harm that must never happen: leaving is a way to take back a sealed form.
  claim every person_id: Text {
    if brief.has_sealed(old db, id, person_id) {
      brief.has_sealed(db, id, person_id)
        and brief.saved_marks(db, id, person_id) == brief.saved_marks(old db, id, person_id)
        and identical(brief.questionnaire(db, id), brief.questionnaire(old db, id))
    }
  }

  claim notices.add_ending.calls.size == if succeeds { 2 } else { 0 }
  claim before notices.add_ending(_, _, ending) { names_the_pair(old db, id, ending) }
  claim if succeeds and brief.partner(old db, id, user.id) is some(seat) {
    any notices.add_ending(_, _, ending) returned _ {
      ending.to == seat.email and ending.name == seat.name
    }
  }

  claim if succeeds and brief.list(old db, id) is some(list) {
    any notices.add_ending(_, _, ending) returned _ {
      ending.to == (old tx).members.get(list.facilitator_id)?.name
        and ending.name == ((old db).names.row(list.facilitator_id) else "")
    }
  }

  place = access.place(db, user, id)
  pair = place.pair
  if pair.is_finished() {
    fail calls.forbidden("You've both sealed, so it's too late to leave.")
  }

  seen_seal.check_unchanged(
    pair.has_seal(),
    message: "A form has just been sealed, which changes what leaving does. Press again to see how.",
  )

  notices.announce_leaving(db, edit tx, place)

  // A sealed form is kept for good. Erasing it and inviting the same two again would reopen it.
  if pair.has_seal() {
    unsealed = if pair.first.is_sealed { pair.second } else { pair.first }
    db.forms.remove((id, unsealed.person_id))
    db.pairs.put(id, Pair { ..pair, standing: :left(place.list) })
  } else {
    pairs.erase(edit db, id, pair)
  }
}

spec fn has_ended(before: State, after: State, id: Str) -> Bool {
  pair = before.pairs.row(id) else return false
  if pair.first.is_sealed or pair.second.is_sealed {
    return after.pairs.row(id)?.standing is some(:left(_))
      and (pair.first.is_sealed or after.forms.rows().row((id, pair.first.person_id)) is none)
      and (pair.second.is_sealed or after.forms.rows().row((id, pair.second.person_id)) is none)
  }

  after.pairs.row(id) is none
    and after.merged_ideas.rows().row(id) is none
    and every seat in [pair.first, pair.second] {
      after.forms.rows().row((id, seat.person_id)) is none
        and after.hand_ins.rows().row((id, seat.person_id)) is none
    }
}

spec fn only_pair_changed(before: State, after: State, id: Str) -> Bool {
  State { pairs: pairs_now, forms, hand_ins, merged_ideas, .. } = after
  identical(after, State { ..before, pairs: pairs_now, forms, hand_ins, merged_ideas })
    and every other: Text {
      if other != id {
        identical(pairs_now.row(other), before.pairs.row(other))
          and identical(merged_ideas.rows().row(other), before.merged_ideas.rows().row(other))
          and every person_id: Text {
            key = (other, person_id)
            identical(forms.rows().row(key), before.forms.rows().row(key))
              and identical(hand_ins.rows().row(key), before.hand_ins.rows().row(key))
          }
      }
    }
}

// The two are named in the order of their invitation, so that can't show who left.
spec fn names_the_pair(db: State, id: Str, ending: Ending) -> Bool {
  (some(pair), some(list)) = (db.pairs.row(id), brief.list(db, id)) else return false
  ending.title == list.questionnaire.title
    and ending.first_name == pair.first.name
    and ending.second_name == pair.second.name
}
