// What each rule in `State.rules` means. Each function says whether a change keeps one of them.
import server/private_rows { Private }
import server/saved_state { Tx }
import ../share/ideas { Detail, Questionnaire }
import ../share/marks { Mark, is_complete, is_within_limits }
import ./roles { Role }
import ./state { Pair, Plan, Seat, State }

fn is_by_facilitator(tx: Tx) -> Bool { tx.role >= Role.facilitator.rank() }

pub fn names_are_own(before: State, after: State, tx: Tx) -> Bool {
  is_by_facilitator(tx) or after.names.all_changes(before.names, (id, _, _) => id == tx.user_id)
}

// Otherwise it would outlast that admin's authority.
pub fn pending_roles_are_saved(after: State, tx: Tx) -> Bool {
  tx.members.new_roles().all(given => {
    member = tx.members.get(given.id) else return true
    not member.invited
      or member.role == Role.member.rank()
      or after.pending_roles.get(given.id)?.admin_id == tx.user_id
  })
}

// ## Lists

pub fn lists_are_by_facilitators(before: State, after: State, tx: Tx) -> Bool {
  after.lists.all_changes(before.lists, (_, _, _) => is_by_facilitator(tx))
}

pub fn lists_are_own(before: State, after: State, tx: Tx) -> Bool {
  after.lists.all_old_rows(before.lists, list => list.facilitator_id == tx.user_id)
    and after.lists.all_new_values(
      before.lists,
      list => list.facilitator_id,
      id => id == tx.user_id,
    )
}

pub fn lists_in_use_are_fixed(before: State, after: State) -> Bool {
  after.lists.all_changes(before.lists, (id, old_list, _) => {
    old_list is none or after.pairs.count_by(it => it.list_unless_left, id) == 0
  })
}

// ## Pairs

pub fn pairs_are_fairly_invited(before: State, after: State, tx: Tx) -> Bool {
  after.pairs.all_changes(before.pairs, (_, old_pair, new_pair) => {
    (none, some(pair)) = (old_pair, new_pair) else return true
    after.lists.get(pair.list_id) is some(list)
      and list.facilitator_id == tx.user_id
      and is_by_facilitator(tx)
      and pair.first.person_id != tx.user_id
      and pair.second.person_id != tx.user_id
      and list.questionnaire.takes_pairs()
  })
}

pub fn pairs_keep_their_people(before: State, after: State) -> Bool {
  after.pairs.all_changes(before.pairs, (_, old_pair, new_pair) => {
    (some(was), some(now)) = (old_pair, new_pair) else return true
    now.list_id == was.list_id
      and is_same_person(now.first, was.first)
      and is_same_person(now.second, was.second)
  })
}

fn is_same_person(one: Seat, other: Seat) -> Bool {
  one.person_id == other.person_id and one.name == other.name and one.email == other.email
}

// A person's only defense against a false partner is the address that they're shown.
pub fn addresses_are_true(before: State, after: State, tx: Tx) -> Bool {
  after.pairs.all_changes(before.pairs, (_, old_pair, new_pair) => {
    (none, some(pair)) = (old_pair, new_pair) else return true
    tx.members.by_name(pair.first.email)?.id == pair.first.person_id
      and tx.members.by_name(pair.second.email)?.id == pair.second.person_id
  })
}

pub fn left_pairs_are_kept(before: State, after: State) -> Bool {
  after.pairs.all_changes(before.pairs, (id, old_pair, new_pair) => {
    if old_pair?.standing is some(:left(_)) { return false }
    some(:left(kept_list)) = new_pair?.standing else return true
    pair = old_pair else return false
    unsealed = if pair.first.is_sealed { pair.second } else { pair.first }
    pair.first.is_sealed != pair.second.is_sealed
      and before.lists.get(pair.list_id) == kept_list
      and not after.forms.rows().has((id, unsealed.person_id))
  })
}

pub fn pairs_are_fairly_ended(before: State, after: State, tx: Tx) -> Bool {
  after.pairs.all_changes(before.pairs, (_, old_pair, new_pair) => {
    pair = old_pair else return true
    is_by_its_people = pair.first.person_id == tx.user_id or pair.second.person_id == tx.user_id
    match (pair.standing, new_pair?.standing) {
      (:left(_), _) => false
      (:live, some(:live)) | (:withdrawn, some(:withdrawn)) => true
      (_, some(:live | :withdrawn)) => is_by_its_facilitator(before, tx, pair)
      (_, some(:left(_))) => is_by_its_people
      (_, none) => is_by_its_people or is_by_its_facilitator(before, tx, pair)
    }
  })
}

pub fn reminders_are_rare(before: State, after: State, tx: Tx) -> Bool {
  after.pairs.all_changes(before.pairs, (_, old_pair, new_pair) => {
    (some(was), some(now)) = (old_pair, new_pair) else return true
    if now.reminded_at == was.reminded_at { return true }
    if was.reminded_at is some(last) and tx.now - last < 24h { return false }
    now.reminded_at == tx.now and is_by_its_facilitator(before, tx, was)
  })
}

// Someone who has lost the role still has their id on their lists.
fn is_by_its_facilitator(db: State, tx: Tx, pair: Pair) -> Bool {
  is_by_facilitator(tx) and db.lists.get(pair.list_id)?.facilitator_id == tx.user_id
}

// ## Added ideas

pub fn hand_ins_are_own(before: State, after: State, tx: Tx) -> Bool {
  after.hand_ins.rows().all_changes(before.hand_ins.rows(), ((pair_id, person_id), _, new_row) => {
    // A hand-in is only erased along with its pair, or as the forms open.
    pair = after.pairs.get(pair_id) else return new_row is none
    if open_questionnaire(after, pair_id) is not none { return new_row is none }
    person_id == tx.user_id
      and (pair.first.person_id == person_id or pair.second.person_id == person_id)
      and pair.standing is :live
      and after.lists.get(pair.list_id) is some(list)
      and new_row is some(stored)
      and stored.read(private_rows.read_as(person_id)) is some(hand_in)
      and hand_in.ideas.size <= list.questionnaire.additions
  })
}

pub fn forms_open_at_the_second_hand_in(before: State, after: State, tx: Tx) -> Bool {
  after.merged_ideas.rows().all_changes(before.merged_ideas.rows(), (pair_id, _, new_row) => {
    stored = new_row else return true
    pair = after.pairs.get(pair_id) else return false
    (first, second) = (pair.first.person_id, pair.second.person_id)
    (first == tx.user_id or second == tx.user_id)
      and pair.standing is :live
      and before.hand_ins.rows().has((pair_id, if first == tx.user_id { second } else { first }))
      and not has_either_hand_in(after, pair_id, pair)
      and after.lists.get(pair.list_id) is some(list)
      and stored.read(private_rows.read_as(pair_id)) is some(merged)
      and merged.questionnaire.yeses == list.questionnaire.yeses
      and merged.questionnaire.willings == list.questionnaire.willings
  })
}

fn has_either_hand_in(db: State, pair_id: Str, pair: Pair) -> Bool {
  db.hand_ins.rows().has((pair_id, pair.first.person_id))
    or db.hand_ins.rows().has((pair_id, pair.second.person_id))
}

pub fn merged_ideas_are_fixed(before: State, after: State) -> Bool {
  after.merged_ideas.rows().all_changes(before.merged_ideas.rows(), (pair_id, _, new_row) => {
    open_questionnaire(before, pair_id) is none
      or (new_row is none and not after.pairs.has(pair_id))
  })
}

// ## Forms

pub fn forms_are_own(before: State, after: State, tx: Tx) -> Bool {
  after.forms.rows().all_changes(before.forms.rows(), ((pair_id, person_id), _, new_form) => {
    // A form is only erased along with its pair, or as that's left.
    pair = after.pairs.get(pair_id) else return new_form is none
    if pair.standing is :left(_) { return new_form is none }
    person_id == tx.user_id
      and new_form?.owner == person_id
      and (pair.first.person_id == person_id or pair.second.person_id == person_id)
      and pair.standing is :live
  })
}

pub fn forms_are_within_limits(before: State, after: State) -> Bool {
  after.forms.rows().all_changes(before.forms.rows(), ((pair_id, _), _, new_form) => {
    stored = new_form else return true
    open_questionnaire(after, pair_id) is some(questionnaire)
      and stored.read(private_rows.read_as(stored.owner)) is some(form)
      and is_within_limits(form.marks, questionnaire)
  })
}

// This doesn't ask access.stet, or a slip there would change the rule along with the code.
fn open_questionnaire(db: State, pair_id: Str) -> Frozen<Questionnaire>? {
  pair = try db.pairs.get(pair_id)
  list = if pair.standing is :left(kept_list) { kept_list } else { try db.lists.get(pair.list_id) }
  if list.questionnaire.additions == 0 { return list.questionnaire }
  stored = try db.merged_ideas.rows().get(pair_id)
  stored.read(private_rows.read_as(pair_id))?.questionnaire
}

pub fn forms_go_with_their_pair(before: State, after: State) -> Bool {
  after.pairs.all_changes(before.pairs, (id, old_pair, new_pair) => {
    (some(pair), none) = (old_pair, new_pair) else return true
    not after.forms.rows().has((id, pair.first.person_id))
      and not after.forms.rows().has((id, pair.second.person_id))
      and not has_either_hand_in(after, id, pair)
      and not after.merged_ideas.rows().has(id)
  })
}

// ## Seals

pub fn seals_are_own(before: State, after: State, tx: Tx) -> Bool {
  after.pairs.all_changes(before.pairs, (id, old_pair, new_pair) => {
    pair = new_pair else return true
    (not pair.first.is_sealed
        or old_pair?.first.is_sealed == true
        or may_seal(after, tx, id, pair.first))
      and (not pair.second.is_sealed
        or old_pair?.second.is_sealed == true
        or may_seal(after, tx, id, pair.second))
  })
}

fn may_seal(db: State, tx: Tx, pair_id: Str, seat: Seat) -> Bool {
  seat.person_id == tx.user_id
    and db.forms.rows().get((pair_id, seat.person_id)) is some(stored)
    and stored.read(private_rows.read_as(seat.person_id)) is some(form)
    and is_complete(form.marks)
}

pub fn seals_are_final(before: State, after: State) -> Bool {
  seals_stay = after.pairs.all_changes(before.pairs, (_, old_pair, new_pair) => {
    pair = old_pair else return true
    (not pair.first.is_sealed or new_pair?.first.is_sealed == true)
      and (not pair.second.is_sealed or new_pair?.second.is_sealed == true)
  })

  marks_stay = after.forms.rows().all_changes(before.forms.rows(), ((pair_id, person_id), _, _) => {
    pair = before.pairs.get(pair_id) else return true
    not pair.is_sealed_by(person_id)
  })

  seals_stay and marks_stay
}

// ## Plans

pub fn plans_are_own(before: State, after: State, tx: Tx) -> Bool {
  after.plans.rows().all_changes(before.plans.rows(), (pair_id, _, new_plan) => {
    after.pairs.get(pair_id) is some(pair)
      and (new_plan is none or new_plan?.owner == pair_id)
      and pair.is_sealed_by(tx.user_id)
      and pair.first.is_sealed
      and pair.second.is_sealed
  })
}

pub fn next_steps_are_on_shared_ideas(before: State, after: State) -> Bool {
  after.plans.rows().all_changes(before.plans.rows(), (pair_id, old_plan, new_plan) => {
    earlier = next_steps_in(old_plan)
    next_steps_in(new_plan).all((position, next_step) => {
      earlier.get(position) == next_step or is_shared(after, pair_id, position)
    })
  })
}

fn next_steps_in(row: Private<Plan>?) -> Map<Int, Detail> {
  stored = row else return Map()
  plan = stored.read(private_rows.read_as(stored.owner)) else return Map()
  plan.next_steps
}

// This doesn't ask matching.stet, or a slip there would change the rule along with the code.
fn is_shared(db: State, pair_id: Str, position: Int) -> Bool {
  pair = db.pairs.get(pair_id) else return false
  one = mark_at(db, pair_id, pair.first, position) else return false
  other = mark_at(db, pair_id, pair.second, position) else return false
  (one is :yes and other is not :no) or (other is :yes and one is not :no)
}

fn mark_at(db: State, pair_id: Str, seat: Seat, position: Int) -> Mark? {
  stored = try db.forms.rows().get((pair_id, seat.person_id))
  form = try stored.read(private_rows.read_as(seat.person_id))
  try form.marks.get(position)
}
