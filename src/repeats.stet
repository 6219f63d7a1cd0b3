// Which ideas on a form its owner has already answered with the same partner.
import ../share/ideas { Idea, title_keys }
import ./access { Place }
import ./brief
import ./state { IdeaList, State }

// Says of each idea, in order, whether it's a repeat. A sealed form has none.
pub fn on_form(db: State, place: Place) -> List<Bool> {
  ideas = place.list.questionnaire.ideas
  if place.seat().is_sealed { return List.filled(ideas.size, false) }
  found_on(access.lists_sealed_with_partner(db, place), ideas)
}

fn found_on(lists: [IdeaList], ideas: [Idea]) -> List<Bool> {
  claim result.size == ideas.size and every i in 0..ideas.size {
    result[i] == any list in lists { brief.asks(list.questionnaire, ideas[i].title) }
  }

  var found = List.filled(ideas.size, false)
  titles = title_keys(ideas)
  for done, list in lists {
    invariant found.size == ideas.size and every i in 0..ideas.size {
      found[i] == any earlier in lists[..done] { brief.asks(earlier.questionnaire, ideas[i].title) }
    }

    asked = title_keys(list.questionnaire.ideas)
    found = List.filled_by(ideas.size, i => found[i] or asked.has(titles[i]))
  }

  found
}
