// Proofs that no query gives away someone else's marks. Each asks a query, replaces a form that the
// user mustn't know about with any other, and asks again. Nothing calls these.
import server/backend { User }
import server/private_rows { Private }
import ./forms
import ./lists
import ./pairs
import ./results
import ./state { Form, State }

pub data Swap { pair_id: Text, person_id: Text, form: Private<Form> }

// Every form is a secret, apart from the user's own, and their partner's once both have sealed.
// matching.stet proves how little is learned from that one.
fn is_secret(db: State, user: User, swap: Swap) -> Bool {
  if swap.person_id == user.id { return false }
  pair = db.pairs.get(swap.pair_id) else return true
  is_in_pair = pair.first.person_id == user.id or pair.second.person_id == user.id
  not (is_in_pair and pair.first.is_sealed and pair.second.is_sealed)
}

// A refusal could give a secret away too.
type Outcome<T, E> = replied(T) | refused(E)

fn outcome<T, E>(db: State, ask: fn(State) -> T fails E) -> Outcome<T, E> {
  :replied(ask(db) catch refusal { return :refused(refusal) })
}

fn is_unmoved<T: Owned, E>(
  edit db: State,
  user: User,
  swap: Swap,
  ask: fn(State) -> T fails E,
) -> ProofOnly<Bool> {
  if not is_secret(db, user, swap) { return proof_only(true) }
  before = outcome(db, ask)
  db.forms.put((swap.pair_id, swap.person_id), swap.form)
  after = outcome(db, ask)
  proof_only(identical(before, after))
}

pub fn results_tell_nothing(edit db: State, user: User, id: Text, swap: Swap) -> ProofOnly<Bool>
    fails nothing {
  claim result

  is_unmoved(edit db, user, swap, saved => results.one(user, saved, id))
}

pub fn a_form_tells_nothing(edit db: State, user: User, id: Text, swap: Swap) -> ProofOnly<Bool>
    fails nothing {
  claim result

  is_unmoved(edit db, user, swap, saved => forms.one(user, saved, id))
}

pub fn progress_tells_nothing(edit db: State, user: User, id: Text, swap: Swap) -> ProofOnly<Bool>
    fails nothing {
  claim result

  is_unmoved(edit db, user, swap, saved => pairs.on_list(user, saved, id))
}

pub fn invitations_tell_nothing(edit db: State, user: User, swap: Swap) -> ProofOnly<Bool>
    fails nothing {
  claim result

  is_unmoved(edit db, user, swap, saved => forms.mine(user, saved))
}

pub fn lists_tell_nothing(edit db: State, user: User, swap: Swap) -> ProofOnly<Bool> fails nothing {
  claim result

  is_unmoved(edit db, user, swap, saved => lists.mine(user, saved))
}

pub fn a_list_tells_nothing(edit db: State, user: User, id: Text, swap: Swap) -> ProofOnly<Bool>
    fails nothing {
  claim result

  is_unmoved(edit db, user, swap, saved => lists.one(user, saved, id))
}
