// Proofs that no query gives away someone else's marks or hand-in, or another pair's added ideas or
// next steps. Each asks a query, replaces a row that the user mustn't know about with any other,
// and asks again. That row may have been missing, so they can't tell whether it exists either.
// Nothing calls these.
import server/backend { User }
import server/private_rows { Private }
import ./access
import ./account
import ./brief
import ./forms
import ./lists
import ./pairs
import ./results
import ./state { Form, HandIn, Plan, MergedIdeas, State }

pub type Swap =
  | form(pair_id: Text, person_id: Text, row: Private<Form>)
  | plan(pair_id: Text, row: Private<Plan>)
  | hand_in(pair_id: Text, person_id: Text, row: Private<HandIn>)
  | merged_ideas(pair_id: Text, row: Private<MergedIdeas>)

pub fn Swap.apply(self, edit db: State) {
  match self {
    :form(pair_id, person_id, row) => db.forms.put((pair_id, person_id), row)
    :plan(pair_id, row) => db.plans.put(pair_id, row)
    :hand_in(pair_id, person_id, row) => db.hand_ins.put((pair_id, person_id), row)
    :merged_ideas(pair_id, row) => db.merged_ideas.put(pair_id, row)
  }
}

// Every form but the user's own is a secret, even once both have sealed.
pub spec fn is_secret(db: State, user: User, swap: Swap) -> Bool {
  match swap {
    :form(_, person_id, _) => person_id != user.id
    :plan(pair_id, _) => not brief.is_in_live_pair(db, pair_id, user.id)
    :hand_in(_, person_id, _) => person_id != user.id
    :merged_ideas(pair_id, _) => not brief.is_in_pair_even_if_left(db, pair_id, user.id)
  }
}

// The one exception, for the results of the pair `id`. Once both have sealed, the user may learn
// the other's answer where they said yes, and whether it was a yes where they were willing.
pub spec fn may_notice(db: State, user: User, id: Str, swap: Swap) -> Bool {
  :form(pair_id, person_id, row) = swap else return false
  (mine, was) = (brief.saved_marks(db, id, user.id), brief.saved_marks(db, id, person_id))
  now = brief.marks_on(row, person_id)
  looks_the_same = mine.size == was.size == now.size and every i in 0..mine.size {
    match mine[i] {
      some(:yes) => was[i] == now[i]
      some(:willing) => (was[i] is some(:yes)) == (now[i] is some(:yes))
      else => true
    }
  }

  pair_id == id
    and brief.is_in_live_pair(db, id, user.id)
    and brief.is_in_live_pair(db, id, person_id)
    and brief.have_both_sealed(db, id)
    and not looks_the_same
}

// A refusal could give a secret away too.
pub type Outcome<T, E> = replied(T) | refused(E)

fn outcome<T, E>(db: State, ask: fn(State) -> T fails E) -> Outcome<T, E> {
  :replied(ask(db) catch refusal { return :refused(refusal) })
}

fn is_unmoved<T: Owned, E>(
  edit db: State,
  user: User,
  swap: Swap,
  ask: fn(State) -> T fails E,
) -> ProofOnly<Bool> {
  before = outcome(db, ask)
  swap.apply(edit db)
  after = outcome(db, ask)
  proof_only(not is_secret(db, user, swap) or identical(before, after))
}

pub fn results_tell_no_more(edit db: State, user: User, id: Text, swap: Swap) -> ProofOnly<Bool>
    fails nothing {
  claim result

  spec is_let_off = may_notice(db, user, id, swap)
  is_same = is_unmoved(edit db, user, swap, saved => results.one(user, saved, id))
  proof_only(is_same or is_let_off)
}

pub fn a_form_tells_nothing(edit db: State, user: User, id: Text, swap: Swap) -> ProofOnly<Bool>
    fails nothing {
  claim result

  is_unmoved(edit db, user, swap, saved => forms.one(user, saved, id))
}

pub fn progress_tells_nothing(edit db: State, user: User, id: Text, swap: Swap) -> ProofOnly<Bool>
    fails nothing {
  claim result

  is_unmoved(edit db, user, swap, saved => pairs.on_list(user, saved, id))
}

pub fn invitations_tell_nothing(edit db: State, user: User, swap: Swap) -> ProofOnly<Bool>
    fails nothing {
  claim result

  spec is_hidden = is_secret(db, user, swap)
  places = access.places(db, user)
  summaries = places.map(place => forms.summary(db, place))
  before = outcome(db, saved => forms.mine(user, saved))
  swap.apply(edit db)

  // Secret merged ideas are on none of the user's places, so each has the same summary as before.
  other_places = access.places(db, user)
  prove identical(places, other_places)
  prove if is_hidden and swap is :merged_ideas(pair_id, _) {
    every place in places { place.pair_id != pair_id }
  }

  other_summaries = places.map(place => forms.summary(db, place))
  prove if is_hidden {
    every i in 0..places.size { identical(summaries[i], other_summaries[i]) }
  }

  prove if is_hidden { identical(summaries, other_summaries) }
  after = outcome(db, saved => forms.mine(user, saved))
  proof_only(not is_hidden or identical(before, after))
}

pub fn lists_tell_nothing(edit db: State, user: User, swap: Swap) -> ProofOnly<Bool> fails nothing {
  claim result

  is_unmoved(edit db, user, swap, saved => lists.mine(user, saved))
}

pub fn a_list_tells_nothing(edit db: State, user: User, id: Text, swap: Swap) -> ProofOnly<Bool>
    fails nothing {
  claim result

  is_unmoved(edit db, user, swap, saved => lists.one(user, saved, id))
}

pub fn an_account_tells_nothing(edit db: State, user: User, swap: Swap) -> ProofOnly<Bool>
    fails nothing {
  claim result

  is_unmoved(edit db, user, swap, saved => account.me(user, saved))
}
