// The brief's words, defined on the saved rows, for claims to use. These read the rows without the
// app's own helpers, or a slip in one would change a claim along with the code that it judges.
import server/backend { User }
import server/private_rows { Private }
import ../share/ideas { Detail, Idea, Ideas, Questionnaire, title_key }
import ../share/marks { Mark }
import ./roles { Role }
import ./state { Form, IdeaList, Pair, Seat, State }

pub spec fn facilitates(db: State, list_id: Str, user: User) -> Bool {
  user.role > Role.member.rank() and db.lists.row(list_id)?.facilitator_id == user.id
}

// Here and below, `id` is the pair's.
pub spec fn is_in_live_pair(db: State, id: Str, person_id: Str) -> Bool {
  db.pairs.row(id) is some(pair)
    and (pair.first.person_id == person_id or pair.second.person_id == person_id)
    and pair.standing is :live
}

pub spec fn is_in_pair_unless_left(db: State, id: Str, person_id: Str) -> Bool {
  db.pairs.row(id) is some(pair)
    and (pair.first.person_id == person_id or pair.second.person_id == person_id)
    and pair.standing is :live | :withdrawn
}

pub spec fn is_in_pair_even_if_left(db: State, id: Str, person_id: Str) -> Bool {
  db.pairs.row(id) is some(pair)
    and (pair.first.person_id == person_id or pair.second.person_id == person_id)
}

// Not even in one that has been left.
pub spec fn is_in_no_pair(db: State, person_id: Str) -> Bool {
  every id: Text {
    if db.pairs.row(id) is some(pair) {
      pair.first.person_id != person_id and pair.second.person_id != person_id
    }
  }
}

pub spec fn has_sealed(db: State, id: Str, person_id: Str) -> Bool {
  db.pairs.row(id) is some(pair)
    and ((pair.first.person_id == person_id and pair.first.is_sealed)
      or (pair.second.person_id == person_id and pair.second.is_sealed))
}

pub spec fn has_either_sealed(db: State, id: Str) -> Bool {
  db.pairs.row(id) is some(pair) and (pair.first.is_sealed or pair.second.is_sealed)
}

pub spec fn have_both_sealed(db: State, id: Str) -> Bool {
  db.pairs.row(id) is some(pair) and pair.first.is_sealed and pair.second.is_sealed
}

pub spec fn partner(db: State, id: Str, person_id: Str) -> Seat? {
  pair = try db.pairs.row(id)
  if pair.first.person_id != person_id { pair.first } else { pair.second }
}

// For a pair that has been left, this is the list as it stood then.
pub spec fn list(db: State, id: Str) -> IdeaList? {
  pair = try db.pairs.row(id)
  if pair.standing is :left(kept) { kept } else { db.lists.row(pair.list_id) }
}

// What both of the pair are asked, which is none until the forms open.
pub spec fn questionnaire(db: State, id: Str) -> Frozen<Questionnaire>? {
  written = (try list(db, id)).questionnaire
  if written.additions == 0 { return written }
  stored = try db.merged_ideas.rows().row(id)
  stored.read(private_rows.read_as(id))?.questionnaire
}

pub spec fn are_forms_open(db: State, id: Str) -> Bool { questionnaire(db, id) is not none }

pub spec fn handed_in(db: State, id: Str, person_id: Str) -> Ideas? {
  stored = try db.hand_ins.rows().row((id, person_id))
  stored.read(private_rows.read_as(person_id))?.ideas
}

pub spec fn idea_at(db: State, id: Str, position: Int) -> Idea? {
  (try questionnaire(db, id)).ideas.get(position)
}

// This is empty until they've marked something.
pub spec fn saved_marks(db: State, id: Str, person_id: Str) -> [Mark?] {
  stored = db.forms.rows().row((id, person_id)) else return []
  marks_on(stored, person_id)
}

pub spec fn marks_on(stored: Private<Form>, person_id: Str) -> [Mark?] {
  form = stored.read(private_rows.read_as(person_id)) else return []
  form.marks
}

pub spec fn mark_at(db: State, id: Str, person_id: Str, position: Int) -> Mark? {
  try saved_marks(db, id, person_id).get(position)
}

pub spec fn double_yeses(db: State, id: Str) -> [Int] {
  pair = db.pairs.row(id) else return []
  one = saved_marks(db, id, pair.first.person_id)
  other = saved_marks(db, id, pair.second.person_id)
  range_list(0, min(one.size, other.size))
    .filter(i => one[i] is some(:yes) and other[i] is some(:yes))
}

pub spec fn yes_and_willing(db: State, id: Str) -> [Int] {
  pair = db.pairs.row(id) else return []
  one = saved_marks(db, id, pair.first.person_id)
  other = saved_marks(db, id, pair.second.person_id)
  range_list(0, min(one.size, other.size)).filter(i => {
    (one[i] is some(:yes) and other[i] is some(:willing))
      or (one[i] is some(:willing) and other[i] is some(:yes))
  })
}

pub spec fn saved_step(db: State, id: Str, position: Int) -> Detail? {
  stored = try db.plans.rows().row(id)
  plan = try stored.read(private_rows.read_as(id))
  plan.next_steps.get(position)
}

pub spec fn next_step(db: State, id: Str, position: Int) -> Detail {
  saved_step(db, id, position) else ""
}

// Whether they've sealed a form that has this title, with the partner that they have in this pair.
pub spec fn was_asked_before(db: State, id: Str, person_id: Str, title: Str) -> Bool {
  partner(db, id, person_id) is some(seat) and any earlier_id: Text {
    has_sealed_with(db, earlier_id, person_id, seat.person_id)
      and questionnaire(db, earlier_id) is some(earlier)
      and asks(earlier, title)
  }
}

pub spec fn has_sealed_with(db: State, id: Str, person_id: Str, partner_id: Str) -> Bool {
  has_sealed(db, id, person_id) and partner(db, id, person_id)?.person_id == partner_id
}

// Which titles are the same is only tested, in titles.tests, so this shares the app's key.
pub spec fn asks(earlier: Questionnaire, title: Str) -> Bool {
  any idea in earlier.ideas { title_key(idea.title) == title_key(title) }
}

// No two pairs have the same list and the same people, in either order.
pub spec fn nobody_answers_twice(db: State) -> Bool {
  every id: Text {
    every other_id: Text {
      if db.pairs.row(id) is some(pair) and db.pairs.row(other_id) is some(other) {
        id == other_id or not have_same_list_and_people(pair, other)
      }
    }
  }
}

spec fn have_same_list_and_people(pair: Pair, other: Pair) -> Bool {
  people = (pair.first.person_id, pair.second.person_id)
  pair.list_id == other.list_id
    and (people == (other.first.person_id, other.second.person_id)
      or people == (other.second.person_id, other.first.person_id))
}

pub proof fn nobody_answers_twice_on_a_new_server() { claim nobody_answers_twice(State {}) }
