// A person's own form. Nothing here reads their partner's marks or hand-in, so no reply can give
// those away.
import calls { Seen }
import server/backend { Tx, User }
import server/private_rows { Private }
import ../share/ideas { Ideas, Questionnaire }
import ../share/marks { Mark, is_complete, is_within_limits, overspent_message, spent }
import ./access { LivePlace, Place }
import ./account
import ./brief
import ./notices
import ./pairs { Participant }
import ./repeats
import ./state { Form, Pair, Seat, State }

pub type Stage = to_hand_in | handed_in | to_answer | waiting | revealed | withdrawn

pub data FormSummary {
  key id: Text,
  title: Text,
  partner: Participant,
  stage: Stage,
  marked_count: Int,
  idea_count: Int,
}

// Those on which it's the user's turn come first.
export query mine(user: User, db: State) -> List<FormSummary> {
  claim succeeds and every shown in result { brief.is_in_pair_unless_left(db, shown.id, user.id) }
  claim succeeds and every shown in result {
    if brief.is_in_live_pair(db, shown.id, user.id) {
      shown.stage is not :withdrawn
    } else {
      shown.stage is :withdrawn and shown.marked_count == 0 and shown.idea_count == 0
    }
  }

  claim succeeds and every id: Text {
    if brief.is_in_pair_unless_left(db, id, user.id) {
      any shown in result { shown.id == id }
    }
  }

  var summaries = access.places(db, user).map(place => summary(db, place))
  summaries.sort_by(it => it.stage is not :to_hand_in | :to_answer)
  summaries
}

pub fn summary(db: State, take place: Place) -> FormSummary {
  var shown = FormSummary {
    id: place.pair_id,
    title: place.list.questionnaire.title,
    partner: Participant(place.partner()),
    stage: :withdrawn,
    marked_count: 0,
    idea_count: 0,
  }

  live = place.if_live() else return shown
  marks = access.own_marks(db, live)
  shown.marked_count = marks.count(chosen => chosen is not none)
  shown.idea_count = marks.size
  shown.stage = live_stage(
    access.questionnaire(db, live) is not none,
    access.own_hand_in(db, live) is not none,
    live.place.seat().is_sealed,
    shown.partner.is_sealed,
  )

  shown
}

table live_stage(
  is_open: Bool,
  has_hand_in: Bool,
  is_sealed: Bool,
  is_partner_sealed: Bool,
) -> Stage {
  false | false | _     | _     => :to_hand_in
  false | true  | _     | _     => :handed_in
  true  | _     | false | _     => :to_answer
  true  | _     | true  | false => :waiting
  true  | _     | true  | true  => :revealed
}

// Until it's open, and while it's withdrawn, a form has no ideas, and so no marks or repeats.
pub data OwnForm {
  questionnaire: Questionnaire,
  facilitator: Text,
  partner: Participant,
  marks: List<Mark?>,
  repeats: List<Bool>,  // Like the marks, these are in the ideas' order.
  is_open: Bool,
  handed_in: Ideas?,  // These are only kept while the user waits for it to open.
  is_sealed: Bool,
  is_withdrawn: Bool,
}

// Here and below, `id` is the pair's.
export query one(user: User, db: State, id: Text) -> OwnForm {
  spec is_live = brief.is_in_live_pair(db, id, user.id)
  claim succeeds == brief.is_in_pair_unless_left(db, id, user.id)
  claim if succeeds { result.is_withdrawn == (not is_live) }
  claim if succeeds { shows_partner_and_seals(db, id, user, result) }
  claim if succeeds { shows_just_its_repeats(db, id, user, result) }
  claim if succeeds and is_live { shows_what_is_asked(db, id, result) }
  claim if succeeds and is_live { shows_own_marks_and_hand_in(db, id, user, result) }
  claim if succeeds and not is_live { shows_no_ideas_or_marks(result) }

  place = access.place(db, user, id)
  var form = OwnForm {
    questionnaire: Questionnaire { ..place.list.questionnaire, ideas: [] },
    facilitator: account.name_of(db, place.list.facilitator_id),
    partner: Participant(place.partner()),
    marks: [],
    repeats: [],
    is_open: false,
    handed_in: none,
    is_sealed: place.seat().is_sealed,
    is_withdrawn: place.pair.standing is :withdrawn,
  }

  live = place.if_live() else return form
  if access.questionnaire(db, live) is some(asked) {
    form.questionnaire = asked
    form.is_open = true
  }

  form.marks = access.own_marks(db, live)
  form.repeats = repeats.on_form(db, live)
  form.handed_in = access.own_hand_in(db, live)
  form
}

spec fn shows_partner_and_seals(db: State, id: Str, user: User, form: OwnForm) -> Bool {
  brief.partner(db, id, user.id) is some(seat)
    and form.partner.name == seat.name
    and form.partner.email == seat.email
    and form.partner.is_sealed == seat.is_sealed
    and form.is_sealed == brief.has_sealed(db, id, user.id)
}

spec fn shows_just_its_repeats(db: State, id: Str, user: User, form: OwnForm) -> Bool {
  form.repeats.size == form.questionnaire.ideas.size and every i in 0..form.repeats.size {
    form.repeats[i]
      == (not form.is_sealed
        and brief.was_asked_before(db, id, user.id, form.questionnaire.ideas[i].title))
  }
}

// Until the forms open, that's all of the list but its ideas.
spec fn shows_what_is_asked(db: State, id: Str, form: OwnForm) -> Bool {
  if brief.questionnaire(db, id) is some(asked) {
    return form.is_open and form.questionnaire == asked
  }

  not form.is_open
    and form.questionnaire.ideas.is_empty()
    and brief.list(db, id) is some(list)
    and Questionnaire { ..form.questionnaire, ideas: list.questionnaire.ideas }
      == list.questionnaire
}

// If no marks are saved yet, there's a blank one for each idea.
spec fn shows_own_marks_and_hand_in(db: State, id: Str, user: User, form: OwnForm) -> Bool {
  has_saved_marks = db.forms.rows().row((id, user.id)) is not none
  form.handed_in == brief.handed_in(db, id, user.id)
    and (has_saved_marks or form.marks.size == form.questionnaire.ideas.size)
    and every i: Int {
      (form.marks.get(i) else none) == brief.mark_at(db, id, user.id, i)
    }
}

spec fn shows_no_ideas_or_marks(form: OwnForm) -> Bool {
  not form.is_open
    and form.questionnaire.ideas.is_empty()
    and form.marks.is_empty()
    and form.handed_in is none
}

export mutation mark(user: User, edit db: State, id: Text, position: Size, mark: Mark) {
  claim if one(user, old db, id) returns form {
    succeeds
      == (form.is_open
        and not form.is_sealed
        and position < form.marks.size
        and is_within_limits(form.marks.with_item_at(position, mark), form.questionnaire))
  }

  claim if succeeds {
    only_form_changed(old db, db, id, user) and every i: Int {
      brief.mark_at(db, id, user.id, i)
        == if i == position { some(mark) } else { brief.mark_at(old db, id, user.id, i) }
    }
  }

  live = markable_place(db, user, id)
  var marks = access.own_marks(db, live)
  if position >= marks.size { fail calls.invalid("That idea isn't on this list.") }

  marks[position] = mark
  save(edit db, user, live, marks)
}

export mutation mark_rest_no(user: User, edit db: State, id: Text) {
  claim if succeeds {
    brief.are_forms_open(old db, id) and only_form_changed(old db, db, id, user)
  }

  claim if succeeds and one(user, old db, id) returns form {
    brief.saved_marks(db, id, user.id).size == form.marks.size and every i in 0..form.marks.size {
      brief.mark_at(db, id, user.id, i) == (form.marks[i] else :no)
    }
  }

  live = markable_place(db, user, id)
  marks = access.own_marks(db, live).map(chosen => some(chosen else :no))
  save(edit db, user, live, marks)
}

// `seen` keeps a screen that's behind from sealing marks that were changed on another device.
// `seen_repeats` does the same for repeats that it hasn't shown.
export mutation seal(
  user: User,
  edit db: State,
  edit tx: Tx,
  id: Text,
  seen: Seen<List<Mark?>>,
  // allow(unchecked-edit): the warning is for the caller's own sake, so they may leave this out.
  seen_repeats: Seen<List<Bool>?> = Seen.of(none),
) {
  claim if one(user, old db, id) returns form {
    succeeds
      == (form.is_open
        and not form.is_sealed
        and not form.marks.has(none)
        and is_within_limits(form.marks, form.questionnaire)
        and seen.check_unchanged(form.marks) succeeds
        and (seen_repeats.value is none or seen_repeats.check_unchanged(form.repeats) succeeds))
  }

  claim if succeeds {
    brief.has_sealed(db, id, user.id)
      and brief.saved_marks(db, id, user.id) == brief.saved_marks(old db, id, user.id)
  }

  claim if succeeds { brief.saved_marks(db, id, user.id) == seen.value }
  claim if succeeds { only_seals_changed(old db, db, id, user) }

  // Whether mail comes could give a mark away too, so that depends only on the seals.
  claim before notices.add(_, pair_id, _, occasion) { pair_id == id and occasion is :revealed }
  claim if succeeds {
    notices.add.calls.size == if brief.have_both_sealed(db, id) { 2 } else { 0 }
  }

  live = markable_place(db, user, id)
  marks = access.own_marks(db, live)
  seen.check_unchanged(
    marks,
    message: "Your marks have changed since you reviewed them. Look them over again.",
  )
  if not is_complete(marks) {
    fail calls.invalid("Mark every idea before you seal your form.")
  }

  if seen_repeats.value is not none {
    seen_repeats.check_unchanged(
      repeats.on_form(db, live),
      message: "Some ideas have become repeats since you reviewed them. Look them over again.",
    )
  }

  save(edit db, user, live, marks)
  var pair = live.place.pair
  if pair.first.person_id == user.id {
    pair.first.is_sealed = true
  } else {
    pair.second.is_sealed = true
  }

  if pair.is_finished() {
    for seat in [pair.first, pair.second] { notices.add(edit tx, id, seat, :revealed) }
  }

  db.pairs.put(id, pair)
}

// Others can see the other tables, so anything that was saved there could give a mark away.
spec fn only_form_changed(before: State, after: State, id: Str, user: User) -> Bool {
  identical(after, State { ..before, forms: after.forms })
    and after.forms.rows().differs_only_at(before.forms.rows(), (id, user.id))
}

spec fn only_seals_changed(before: State, after: State, id: Str, user: User) -> Bool {
  (some(was), some(now)) = (before.pairs.row(id), after.pairs.row(id)) else return false
  first = Seat { ..was.first, is_sealed: now.first.is_sealed }
  second = Seat { ..was.second, is_sealed: now.second.is_sealed }
  only_form_changed(before, State { ..after, pairs: before.pairs }, id, user)
    and after.pairs.differs_only_at(before.pairs, id)
    and now == Pair { ..was, first, second }
}

fn save(edit db: State, user: User, live: LivePlace, take marks: List<Mark?>) {
  questionnaire = access.questionnaire(db, live) else panic("only an open form is marked")
  if not is_within_limits(marks, questionnaire) {
    overspent: Mark = if spent(marks, :yes) > questionnaire.yeses { :yes } else { :willing }
    fail calls.invalid(overspent_message(overspent))
  }

  db.forms.put((live.place.pair_id, user.id), Private(user.id, Form { marks }))
}

fn markable_place(db: State, user: User, id: Str) -> LivePlace {
  live = access.live_place(db, user, id)
  if access.questionnaire(db, live) is none {
    fail calls.forbidden("Your form opens once you've both handed in.")
  }

  if live.place.seat().is_sealed {
    fail calls.forbidden("You've sealed this form, so it can't be changed.")
  }

  live
}
