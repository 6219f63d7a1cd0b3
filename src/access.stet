// Who may see and do what. Queries and mutations get their rows from these functions, and don't
// test the user themselves.
import calls
import server/backend { User }
import server/private_rows
import ../share/ideas { Ideas, Questionnaire }
import ../share/marks { Mark }
import ./matching { Matches }
import ./roles { Role }
import ./state { IdeaList, Pair, Plan, Seat, State }
import ./brief

// These words are true however a pair went, and don't tell an outsider that it exists.
const no_such_pair = "That pair has ended, or is for someone else."

// ## Facilitators

pub fn is_facilitator(user: User) -> Bool { user.role >= Role.facilitator.rank() }

pub fn check_facilitator(user: User) {
  if not is_facilitator(user) {
    fail calls.forbidden("Only a facilitator can do that. An admin can make you one.")
  }
}

// The user's lists with their ids, newest first.
pub fn own_lists(db: State, user: User) -> List<(Text, IdeaList)> {
  if not is_facilitator(user) { return [] }
  db.lists.all_with_key(it => it.facilitator, user.id).reversed().to_list()
}

// A list that's someone else's is refused in the same words as one that doesn't exist.
pub fn own_list(db: State, user: User, id: Str) -> IdeaList {
  check_facilitator(user)
  if db.lists.get(id) is some(list) and list.facilitator_id == user.id { return list }
  fail calls.not_found("That list has been deleted, or isn't yours.")
}

pub fn pairs_on(db: State, user: User, list_id: Str) -> List<(Text, Pair)> {
  _ = own_list(db, user, list_id)
  db.pairs.all_with_key(it => it.list_unless_left, list_id).to_list()
}

pub fn facilitated_pair(db: State, user: User, id: Str) -> Pair {
  check_facilitator(user)
  if db.pairs.get(id) is some(pair)
      and pair.standing is not :left(_)
      and db.lists.get(pair.list_id)?.facilitator_id == user.id {
    return pair
  }

  fail calls.not_found(no_such_pair)
}

// A facilitator who was in one of their own pairs would see more than who has finished.
pub fn check_may_facilitate(user: User, pair: Pair) {
  if pair.has(user.id) {
    fail calls.invalid(
      "You can't be in a pair on your own list. Ask another facilitator to invite you."
    )
  }
}

// ## The people in a pair

// The user's place in a pair that's live or withdrawn, which is enough to show it or to leave it.
// Only this module can make one, so no export can skip the check, or ask as someone else.
pub check Place {
  pub readonly pair_id: Text,
  pub readonly pair: Pair,
  pub readonly list: IdeaList,
  person_id: Text,
}

// Ideas, marks and next steps are only given for one of these, so a withdrawn pair gives none.
pub check LivePlace { pub readonly place: Place }

pub fn place(db: State, user: User, pair_id: Str) -> Place {
  claim if succeeds {
    result.person_id == user.id
      and db.pairs.row(pair_id) is some(saved)
      and (saved.first.person_id == user.id or saved.second.person_id == user.id)
  }

  if db.pairs.get(pair_id) is some(pair) and pair.has(user.id) and pair.standing is not :left(_) {
    return Place { pair_id, pair, list: list_of(db, pair), person_id: user.id }
  }

  fail calls.not_found(no_such_pair)
}

pub fn live_place(db: State, user: User, pair_id: Str) -> LivePlace {
  place(db, user, pair_id).if_live() else fail calls.not_found(
    "That pair has been withdrawn, though its facilitator may restore it."
  )
}

pub fn Place.if_live(take self) -> LivePlace? {
  if @pair.standing is :live { LivePlace { place: self } } else { none }
}

// Newest first, including any that are withdrawn.
pub fn places(db: State, user: User) -> List<Place> {
  claim every found in result {
    found.person_id == user.id and brief.is_in_pair_unless_left(db, found.pair_id, user.id)
  }

  db.pairs
    .all_with_key(it => it.person_unless_left, user.id)
    .reversed()
    .to_list()
    .map(((pair_id, pair)) => {
      Place { pair_id, pair, list: list_of(db, pair), person_id: user.id }
    })
}

fn list_of(db: State, pair: Pair) -> IdeaList {
  if pair.standing is :left(kept) { return kept }
  db.lists.get(pair.list_id) else panic("a list that has a pair is never deleted")
}

pub fn Place.seat(self) -> Seat { @pair.seat_of(@person_id) }
pub fn Place.partner(self) -> Seat { @pair.partner_of(@person_id) }

// What the user is asked, which is none until the forms open.
pub fn questionnaire(db: State, live: LivePlace) -> Frozen<Questionnaire>? {
  questionnaire_of(db, live.place.pair_id, live.place.list)
}

fn questionnaire_of(db: State, pair_id: Str, list: IdeaList) -> Frozen<Questionnaire>? {
  if list.questionnaire.additions == 0 { return list.questionnaire }
  stored = try db.merged_ideas.rows().get(pair_id)
  stored.read(private_rows.read_as(pair_id))?.questionnaire
}

pub fn own_hand_in(db: State, live: LivePlace) -> Ideas? {
  hand_in_of(db, live.place.pair_id, live.place.person_id)
}

// This is the only way to someone else's ideas before the forms open.
pub fn partners_hand_in(db: State, live: LivePlace) -> Ideas? {
  hand_in_of(db, live.place.pair_id, live.place.partner().person_id)
}

// A hand-in is only kept until the forms open.
pub fn has_hand_in(db: State, pair_id: Str, seat: Seat) -> Bool {
  hand_in_of(db, pair_id, seat.person_id) is not none
}

fn hand_in_of(db: State, pair_id: Str, person_id: Str) -> Ideas? {
  stored = try db.hand_ins.rows().get((pair_id, person_id))
  stored.read(private_rows.read_as(person_id))?.ideas
}

// What the user was asked on each form that they've sealed with this partner, even in a pair that's
// withdrawn or left.
pub fn sealed_with_partner(db: State, live: LivePlace) -> List<Frozen<Questionnaire>> {
  spec me = live.place.person_id
  spec partner = live.place.partner().person_id
  claim every asked in result {
    any id: Text {
      brief.has_sealed_with(db, id, me, partner)
        and identical(brief.questionnaire(db, id), some(asked))
    }
  }

  claim every id: Text {
    if brief.has_sealed_with(db, id, me, partner) and brief.are_forms_open(db, id) {
      any asked in result { identical(brief.questionnaire(db, id), some(asked)) }
    }
  }

  people = (live.place.person_id, live.place.partner().person_id)
  sealed = db.pairs.all_with_key(it => it.sealed_with, people).to_list()
  found = sealed.map(((id, pair)) => questionnaire_of(db, id, list_of(db, pair)))
  prove every i in 0..sealed.size {
    brief.has_sealed_with(db, sealed[i].0, me, partner)
      and identical(found[i], brief.questionnaire(db, sealed[i].0))
  }

  prove every id: Text {
    if brief.has_sealed_with(db, id, me, partner) {
      any i in 0..sealed.size { sealed[i].0 == id }
    }
  }

  found.filter_map(asked => copy asked)
}

pub fn own_marks(db: State, live: LivePlace) -> List<Mark?> {
  marks_of(db, live, live.place.person_id)
}

// This is the only way to anything that depends on someone else's marks.
pub fn shared_ideas(db: State, live: LivePlace) -> Matches? {
  claim (result is not none)
    == (live.place.pair.first.is_sealed and live.place.pair.second.is_sealed)

  if not live.place.pair.is_finished() { return none }
  matching.matches(own_marks(db, live), marks_of(db, live, live.place.partner().person_id))
}

fn marks_of(db: State, live: LivePlace, person_id: Str) -> List<Mark?> {
  reader = private_rows.read_as(person_id)
  if db.forms.rows().get((live.place.pair_id, person_id)) is some(stored)
      and stored.read(reader) is some(form) {
    return form.marks
  }

  List.filled(questionnaire(db, live)?.ideas.size else 0, none)
}

pub fn plan(db: State, live: LivePlace) -> Plan {
  reader = private_rows.read_as(live.place.pair_id)
  if db.plans.rows().get(live.place.pair_id) is some(stored)
      and stored.read(reader) is some(saved) {
    return saved
  }

  Plan {}
}
