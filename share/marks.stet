// The marks on a form, and the limits on them. A form has a mark for each of its list's ideas, in
// the same order, which is none until the person has chosen.
import ./ideas { Questionnaire }

pub type Mark = yes | willing | no

pub table Mark.label(self) -> Str {
  :yes     => "Yes"
  :willing => "Willing"
  :no      => "No"
}

pub table Mark.plural(self) -> Str {
  :yes     => "yeses"
  :willing => "willings"
  :no      => "noes"
}

pub fn overspent_message(mark: Mark) -> Text {
  "You have no {mark.plural()} left to spend. Take one back from another idea first."
}

pub fn spent(marks: [Mark?], mark: Mark) -> Int { marks.count(it => it == some(mark)) }

pub fn is_within_limits(marks: [Mark?], questionnaire: Questionnaire) -> Bool {
  // The store's rules and the mutations both call this, so only this claim would notice a slip.
  claim result
    == (marks.size == questionnaire.ideas.size
      and marks.count(it => it is some(:yes)) <= questionnaire.yeses
      and marks.count(it => it is some(:willing)) <= questionnaire.willings)

  marks.size == questionnaire.ideas.size
    and spent(marks, :yes) <= questionnaire.yeses
    and spent(marks, :willing) <= questionnaire.willings
}

pub fn is_complete(marks: [Mark?]) -> Bool {
  claim result == not marks.has(none)

  marks.all(mark => mark is not none)
}

// Every sealed form has a no, so there's always an idea about which its owner is shown nothing.
// Even a pair that was invited under looser limits meets the first condition.
pub proof fn nobody_can_welcome_everything(marks: [Mark?], questionnaire: Questionnaire) {
  require questionnaire.yeses + questionnaire.willings < questionnaire.ideas.size
    and is_within_limits(marks, questionnaire)
    and is_complete(marks)
  claim marks.has(some(:no))
}

// The harm that must never happen on a new pair's list: someone fishes for most of the answers.
pub proof fn yeses_and_willings_are_few(marks: [Mark?], questionnaire: Questionnaire) {
  require questionnaire.is_long_enough() and is_within_limits(marks, questionnaire)
  claim 3 * marks.count(it => it is some(:yes)) <= marks.size
  claim 3 * marks.count(it => it is some(:willing)) <= marks.size
  claim if is_complete(marks) { marks.has(some(:no)) }

  if is_complete(marks) { nobody_can_welcome_everything(marks, questionnaire) }
}
