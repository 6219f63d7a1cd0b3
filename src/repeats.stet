// Which ideas on a form its owner has already answered with the same partner.
import ../share/ideas { Idea, Questionnaire, title_keys }
import ./access { Place }
import ./brief
import ./state { State }

// Says of each idea, in order, whether it's a repeat. A sealed form has none.
pub fn on_form(db: State, place: Place) -> List<Bool> {
  questionnaire = access.questionnaire(db, place) else return []
  ideas = questionnaire.ideas
  if place.seat().is_sealed { return List.filled(ideas.size, false) }
  found_on(access.sealed_with_partner(db, place), ideas)
}

pub fn found_on(lists: [Frozen<Questionnaire>], ideas: [Idea]) -> List<Bool> {
  claim result.size == ideas.size and every i in 0..ideas.size {
    result[i] == any list in lists { brief.asks(list, ideas[i].title) }
  }

  var found = List.filled(ideas.size, false)
  titles = title_keys(ideas)
  for done, list in lists {
    invariant found.size == ideas.size and every i in 0..ideas.size {
      found[i] == any earlier in lists[..done] { brief.asks(earlier, ideas[i].title) }
    }

    asked = title_keys(list.ideas)
    found = List.filled_by(ideas.size, i => found[i] or asked.has(titles[i]))
  }

  found
}
