// Plays generated steps on the server and on a plain model of NOTES.md, and compares what everyone
// is shown after each. This reaches orders of sealing, withdrawing, leaving and inviting that no
// scene has.
import calls { Edit, Seen }
import server/scenarios { kill, start }
import ../share/ideas { Idea, Questionnaire }
import ../share/marks { Mark }
import ./forms
import ./helpers {
  Cast, hand, house_rules, invited_to, inviting, leave_pair, lines_of, play, withdrawing,
}
import ./pairs
import ./results { SharedIdea }

// The list has six ideas, with two yeses and one willing to spend, and perhaps one to add. Ann is
// 0, and Bo is 1.
type Position = Int where 0 <= it < 8
type Person = Int where 0 <= it < 2

// What someone may try to hand in.
type Offer = Int where 0 <= it < 6

const offers: List<List<Text>> = [
  [],
  ["bees"],
  ["BEES"],
  ["cat|Black."],
  ["Yurt"],
  ["bees", "Yurt"],
]

// Every idea that there is, in alphabetical order. Those with one title are in order of preference.
const alphabet: List<List<Text>> = [
  ["BEES", "bees"],
  ["cat|Black.", "Cat"],
  ["Cleaner"],
  ["Dinners"],
  ["Garden"],
  ["Parties"],
  ["Piano"],
  ["Yurt"],
]

const listed_ideas: List<Text> = ["Dinners", "Garden", "Cat", "Parties", "Cleaner", "Piano"]

type Step =
  | hand_in(Person, Offer)
  | mark(Person, Position, Mark)
  | mark_rest_no(Person)
  | seal(Person)
  | plan(Person, Position)
  | leave(Person)
  | withdraw
  | restore
  | invite(is_bo_first: Bool)
  | crash

data Model {
  may_add: Bool,
  offered: List<Offer?> = [none, none],
  marks: List<List<Mark?>> = [[], []],
  is_sealed: List<Bool> = [false, false],
  next_steps: List<Text> = List.filled(8, ""),
  standing: Standing = :live,
}

// A pair that's withdrawn or left with no sealed form is erased.
type Standing = live | withdrawn | left | erased

fn Model.new(may_add: Bool, standing: Standing) -> Model {
  var model = Model { may_add, standing }
  model.clear_marks()
  model
}

fn Model.clear_marks(edit self) { @marks = List.filled(2, List.filled(@ideas().size, none)) }

fn Model.is_open(self) -> Bool { not @may_add or not @offered.has(none) }

fn Model.handed_in(self, person: Person) -> List<Text> { offers[@offered[person] else 0] }

fn Model.ideas(self) -> List<Text> {
  if not @may_add { return listed_ideas }
  if not @is_open() { return [] }
  all = listed_ideas + @handed_in(0) + @handed_in(1)
  alphabet.filter_map(rivals => copy rivals.first_where(idea => all.has(idea)))
}

fn Model.is_finished(self) -> Bool { @is_sealed[0] and @is_sealed[1] }

fn Model.is_listed(self) -> Bool { @standing is :live | :withdrawn }

fn Model.may_answer(self, person: Person) -> Bool {
  @standing is :live and @is_open() and not @is_sealed[person]
}

// The ideas to which one said yes, and the other said `other`.
fn Model.with_yes_and(self, other: Mark) -> List<Int> {
  List.filled_by(@ideas().size, i => Int(i)).filter(i => {
    both = (@marks[0][i], @marks[1][i])
    both == (some(Mark.yes), some(other)) or both == (some(other), some(Mark.yes))
  })
}

// Returns whether the step is allowed.
fn Model.play(edit self, step: Step) -> Bool {
  match step {
    :hand_in(person, offer) => {
      if @standing is not :live or @is_open() or offers[offer].size > 1 { return false }
      @offered[person] = offer
      @clear_marks()
    }
    :mark(person, position, mark) => {
      if position >= @ideas().size { return false }
      var marks = copy @marks[person]
      marks[position] = mark
      is_overspent =
        marks.count(it => it is some(:yes)) > 2 or marks.count(it => it is some(:willing)) > 1
      if is_overspent or not @may_answer(person) { return false }
      @marks[person] = marks
    }
    :mark_rest_no(person) => {
      if not @may_answer(person) { return false }
      for edit mark in @marks[person] {
        if mark is none { mark = :no }
      }
    }
    :seal(person) => {
      if @marks[person].has(none) or not @may_answer(person) { return false }
      @is_sealed[person] = true
    }
    :plan(_, position) => {
      is_shared = (@with_yes_and(:yes) + @with_yes_and(:willing)).has(position)
      if not (@is_finished() and is_shared) { return false }
      @next_steps[position] += "!"
    }
    :leave(_) => {
      if not @is_listed() or @is_finished() { return false }
      if @is_sealed.has(true) { @standing = :left } else { self = Model(@may_add, :erased) }
    }
    :withdraw => {
      if not @is_listed() or @is_finished() { return false }
      if @is_sealed.has(true) { @standing = :withdrawn } else { self = Model(@may_add, :erased) }
    }
    :restore => {
      if not @is_listed() { return false }
      @standing = :live
    }
    :invite(_) => {
      if @standing is not :erased { return false }
      @standing = :live
    }
    :crash => {}
  }

  true
}

fn six_idea_list(may_add: Bool) -> Questionnaire {
  Questionnaire {
    title: "Our house",
    ideas: house_rules().ideas[..6],
    yeses: 2,
    willings: 1,
    additions: if may_add { 1 } else { 0 },
  }
}

// Fails if the server refuses the step. `seen` stands for what's on their screens, and the cast
// keeps the id of their latest pair.
fn send(edit cast: Cast, step: Step, seen: Model) {
  Cast { fay, ann, bo, list_id, id } = copy cast
  people = [ann, bo]
  match step {
    :hand_in(person, offer) => {
      (lines, was) = (offers[offer], seen.handed_in(person))
      hand(people[person], id, lines.map(it => it[..]), was: was.map(it => it[..]))
    }
    :mark(person, position, mark) => people[person].send(Server.forms.mark(id, position, mark))
    :mark_rest_no(person) => people[person].send(Server.forms.mark_rest_no(id))
    :seal(person) => people[person].send(Server.forms.seal(id, Seen.of(seen.marks[person])))
    :plan(person, position) => {
      was = seen.next_steps[position]
      _ = people[person].send(Server.results.set_next_step(id, position, Edit.of(was, was + "!")))
    }
    :leave(person) => leave_pair(people[person], id, has_seal: seen.is_sealed.has(true))
    :withdraw => {
      if not seen.is_listed() { fail calls.not_found("There's no row to press.") }
      fay.send(withdrawing(fay, list_id, id))
    }
    :restore => fay.send(Server.pairs.restore(id))
    :invite(is_bo_first) => {
      (first, second) = if is_bo_first { ("Bo", "Ann") } else { ("Ann", "Bo") }
      cast.id = fay.send(inviting(list_id, first, second))
    }
    :crash => {
      kill()
      start([])
    }
  }
}

fn play_both(edit cast: Cast, edit model: Model, step: Step) {
  var is_accepted = true
  send(edit cast, step, model) catch refusal {
    expect refusal.kind is :invalid | :forbidden | :not_found
    is_accepted = false
  }

  is_allowed = model.play(step)
  expect is_accepted == is_allowed
}

fn compare_screens(cast: Cast, model: Model) {
  listed = cast.fay.send(Server.pairs.on_list(cast.list_id))
  expect listed.size == if model.is_listed() { 1 } else { 0 }
  for pair in listed {
    expect (pair.status is :withdrawn) == (model.standing is :withdrawn)
    expect (pair.status is :finished) == model.is_finished()
  }

  for person, client in [copy cast.ann, copy cast.bo] {
    if not model.is_listed() {
      expect client.send(Server.forms.mine()).is_empty()
      expect client.send(Server.results.one(cast.id)) fails e and e.kind is :not_found
      continue
    }

    summaries = client.send(Server.forms.mine())
    expect summaries.map(it => it.id) == [cast.id]
    expect (summaries[0].stage is :withdrawn) == (model.standing is :withdrawn)
    form = client.send(Server.forms.one(cast.id))
    if model.standing is :withdrawn {
      expect form.questionnaire.ideas.is_empty() and form.marks.is_empty()
      expect client.send(Server.results.one(cast.id)) is none
      continue
    }

    expect form.marks == model.marks[person] and form.is_sealed == model.is_sealed[person]
    expect form.is_open == model.is_open() and lines_of(form.questionnaire.ideas) == model.ideas()
    has_hand_in = not model.is_open() and model.offered[person] is not none
    expect form.handed_in.map(ideas => lines_of(ideas))
      == if has_hand_in { some(model.handed_in(person)) } else { none }
    if not model.may_add { expect form.questionnaire.ideas == house_rules().ideas[..6] }
    expect form.partner.email == ["bo@example.com", "ann@example.com"][person]

    found = client.send(Server.results.one(cast.id))
    expect (found is not none) == model.is_finished()
    shared = found else continue
    compare_ideas(shared.double_yeses, form.questionnaire.ideas, model, :yes)
    compare_ideas(shared.yes_and_willing, form.questionnaire.ideas, model, :willing)
  }
}

fn compare_ideas(shown: [SharedIdea], ideas: [Idea], model: Model, other: Mark) {
  expect shown == model.with_yes_and(other).map(position => {
    SharedIdea { position, idea: ideas[position], next_step: model.next_steps[position] }
  })
}

type Steps = List<Step> where it.size <= 6

// Random steps alone would seldom get both forms sealed, so in between, each person hands in and
// answers.
test "the server agrees with a plain model" (
  may_add: Bool,
  offered: [Offer; 2],
  answers: [[Mark; 8]; 2],
  rounds: [Steps; 3],
) with scenarios {
  set_time_limit(5m)
  play(() => {
    var cast = invited_to(six_idea_list(may_add)), model = Model(may_add, :live)
    for round, steps in rounds {
      for step in steps {
        play_both(edit cast, edit model, step)
        compare_screens(cast, model)
      }

      if Person.of(round) is some(person) {
        for author, offer in offered {
          play_both(edit cast, edit model, :hand_in(author, offer))
          compare_screens(cast, model)
        }

        for position, mark in answers[person] {
          play_both(edit cast, edit model, :mark(person, position, mark))
        }

        play_both(edit cast, edit model, :mark_rest_no(person))
        play_both(edit cast, edit model, :seal(person))
      } else {
        for position in 0..8 {
          play_both(edit cast, edit model, :plan(position % 2, position))
        }
      }

      compare_screens(cast, model)
    }
  })
}
