// Proofs that a mutation doesn't give away any of the secrets in secrecy.stet. Each makes one call
// in two worlds that differ only in a secret. They have to agree on the reply or the refusal, and
// on every other row, so the secret can't be copied to where a query would find it. Nothing calls
// these.
import calls { Edit, Seen }
import server/backend { Tx, User }
import ../share/ideas { Detail, Ideas, Questionnaire }
import ../share/marks { Mark }
import ./access
import ./account { UserName }
import ./brief
import ./forms
import ./hand_ins
import ./leaving
import ./lists
import ./pairs { Progress }
import ./repeats
import ./results
import ./secrecy { Outcome, Swap, is_secret, may_notice }
import ./state { State }

pub data World { db: State, tx: Tx }

pub type MarkingCall = mark(position: Size, mark: Mark) | mark_rest_no

pub fn marking_tells_nothing(
  edit world: World,
  user: User,
  swap: Swap,
  id: Text,
  call: MarkingCall,
) -> ProofOnly<Bool> fails nothing {
  claim result

  match call {
    :mark(position, mark) =>
      is_unmoved(edit world, user, swap, (db, _) => forms.mark(user, edit db, id, position, mark))
    :mark_rest_no =>
      is_unmoved(edit world, user, swap, (db, _) => forms.mark_rest_no(user, edit db, id))
  }
}

pub fn sealing_tells_nothing(
  edit world: World,
  user: User,
  swap: Swap,
  id: Text,
  seen: Seen<List<Mark?>>,
  seen_repeats: Seen<List<Bool>?>,
) -> ProofOnly<Bool> fails nothing {
  claim result

  // All that sealing reads is the same in both worlds. The repeats come from merged ideas, but only
  // from those of the user's own pairs.
  other = swapped(world, swap)
  if live_place_of(world.db, user, id) is some(live) {
    prove identical(live_place_of(other.db, user, id), some(live))
    prove if is_secret(world.db, user, swap) {
      identical(access.questionnaire(world.db, live), access.questionnaire(other.db, live))
    }

    prove if is_secret(world.db, user, swap) {
      identical(access.own_marks(world.db, live), access.own_marks(other.db, live))
    }

    (asked, other_asked) =
      (access.sealed_with_partner(world.db, live), access.sealed_with_partner(other.db, live))
    prove if is_secret(world.db, user, swap) { identical(asked, other_asked) }
    (found, other_found) = (repeats.on_form(world.db, live), repeats.on_form(other.db, live))
    prove if is_secret(world.db, user, swap) { identical(found, other_found) }
  }

  are_alike(
    edit world,
    other,
    user,
    swap,
    (db, tx) => forms.seal(user, edit db, edit tx, id, seen, seen_repeats),
  )
}

// This one refuses according to the partner's marks, but tells no more than the results do.
pub fn planning_tells_no_more(
  edit world: World,
  user: User,
  swap: Swap,
  id: Text,
  position: Size,
  change: Edit<Detail>,
) -> ProofOnly<Bool> fails nothing {
  claim result

  spec is_let_off = may_notice(world.db, user, id, swap)
  is_same = is_unmoved(edit world, user, swap, (db, _) => {
    results.set_next_step(user, edit db, id, position, change)
  })

  proof_only(is_same or is_let_off)
}

// This one opens the forms if the partner has handed in, which is all that it's let off.
pub fn handing_in_tells_no_more(
  edit world: World,
  user: User,
  swap: Swap,
  id: Text,
  change: Edit<Ideas>,
) -> ProofOnly<Bool> fails nothing {
  claim result

  spec is_let_off = swap is :hand_in(pair_id, person_id, _)
    and pair_id == id
    and brief.is_in_live_pair(world.db, id, user.id)
    and brief.is_in_live_pair(world.db, id, person_id)
  other = swapped(world, swap)
  prove if is_secret(world.db, user, swap)
      and not is_let_off
      and access.live_place(world.db, user, id) returns live {
    identical(access.questionnaire(world.db, live), access.questionnaire(other.db, live))
      and identical(access.own_hand_in(world.db, live), access.own_hand_in(other.db, live))
      and identical(
        access.partners_hand_in(world.db, live),
        access.partners_hand_in(other.db, live),
      )
  }

  is_same = are_alike(edit world, other, user, swap, (db, tx) => {
    hand_ins.hand_in(user, edit db, edit tx, id, change)
  })

  proof_only(is_same or is_let_off)
}

pub fn leaving_tells_nothing(
  edit world: World,
  user: User,
  swap: Swap,
  id: Text,
  seen_seal: Seen<Bool>,
) -> ProofOnly<Bool> fails nothing {
  claim result

  is_unmoved(
    edit world,
    user,
    swap,
    (db, tx) => leaving.leave(user, edit db, edit tx, id, seen_seal),
  )
}

// The prover can't compare two runs of adding the samples, or of a call that may change an account,
// as inviting and reminding do. main.stet keeps those from reading a private row.
pub type OtherCall =
  | create_list(questionnaire: Questionnaire)
  | update_list(id: Text, change: Edit<Questionnaire>)
  | delete_list(id: Text, seen: Seen<Questionnaire>)
  | withdraw(seen: Seen<Progress>)
  | restore(id: Text)
  | rename(change: Edit<UserName>)

pub fn other_calls_tell_nothing(
  edit world: World,
  user: User,
  swap: Swap,
  call: OtherCall,
) -> ProofOnly<Bool> fails nothing {
  claim result

  match call {
    :create_list(questionnaire) => is_unmoved(
      edit world,
      user,
      swap,
      (db, tx) => lists.create(user, edit db, edit tx, questionnaire),
    )
    :update_list(id, change) =>
      is_unmoved(edit world, user, swap, (db, _) => lists.update(user, edit db, id, change))
    :delete_list(id, seen) =>
      is_unmoved(edit world, user, swap, (db, _) => lists.delete(user, edit db, id, seen))
    :withdraw(seen) =>
      is_unmoved(edit world, user, swap, (db, _) => pairs.withdraw(user, edit db, seen))
    :restore(id) => is_unmoved(edit world, user, swap, (db, _) => pairs.restore(user, edit db, id))
    :rename(change) =>
      is_unmoved(edit world, user, swap, (db, _) => account.rename(user, edit db, change))
  }
}

fn is_unmoved<T: Owned, E>(
  edit world: World,
  user: User,
  swap: Swap,
  call: fn(edit State, edit Tx) -> T fails E,
) -> ProofOnly<Bool> {
  are_alike(edit world, swapped(world, swap), user, swap, call)
}

fn are_alike<T: Owned, E>(
  edit world: World,
  take other: World,
  user: User,
  swap: Swap,
  call: fn(edit State, edit Tx) -> T fails E,
) -> ProofOnly<Bool> {
  spec is_hidden = is_secret(world.db, user, swap)
  reply = outcome(edit world, call)

  // allow(lost-edit): the second world is only compared with the first.
  other_reply = outcome(edit other, call)
  proof_only(
    not is_hidden or (identical(reply, other_reply) and differ_only_in(world.db, other.db, swap))
  )
}

fn swapped(world: World, swap: Swap) -> World {
  var other = copy world
  swap.apply(edit other.db)
  other
}

fn outcome<T, E>(edit world: World, call: fn(edit State, edit Tx) -> T fails E) -> Outcome<T, E> {
  :replied(call(edit world.db, edit world.tx) catch refusal { return :refused(refusal) })
}

spec fn differ_only_in(one: State, other: State, swap: Swap) -> Bool {
  // A new table won't compile until it's listed here, so that nobody forgets to compare it.
  State {
    names: _,
    lists: _,
    pairs: _,
    forms: _,
    plans: _,
    hand_ins: _,
    merged_ideas: _,
    link_times: _,
    pending_roles: _,
  } = one

  forms_agree = every key: (Text, Text) {
    identical(one.forms.rows().row(key), other.forms.rows().row(key))
      or (swap is :form(pair_id, person_id, _) and key == (pair_id, person_id))
  }

  plans_agree = every key: Text {
    identical(one.plans.rows().row(key), other.plans.rows().row(key))
      or (swap is :plan(pair_id, _) and key == pair_id)
  }

  hand_ins_agree = every key: (Text, Text) {
    identical(one.hand_ins.rows().row(key), other.hand_ins.rows().row(key))
      or (swap is :hand_in(pair_id, person_id, _) and key == (pair_id, person_id))
  }

  merged_ideas_agree = every key: Text {
    identical(one.merged_ideas.rows().row(key), other.merged_ideas.rows().row(key))
      or (swap is :merged_ideas(pair_id, _) and key == pair_id)
  }

  one.names.contents() == other.names.contents()
    and one.lists.contents() == other.lists.contents()
    and one.pairs.contents() == other.pairs.contents()
    and one.link_times.contents() == other.link_times.contents()
    and one.pending_roles.contents() == other.pending_roles.contents()
    and forms_agree
    and plans_agree
    and hand_ins_agree
    and merged_ideas_agree
}

fn live_place_of(db: State, user: User, id: Str) -> access.LivePlace? {
  access.live_place(db, user, id) catch _ { return none }
}
