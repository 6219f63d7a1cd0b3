// Which ideas on a form its owner has already answered with the same partner.
import ../share/ideas { Idea, Questionnaire, title_keys }
import ./access { LivePlace }
import ./brief
import ./state { State }

// Says of each idea, in order, whether it's a repeat. A sealed form has none.
pub fn on_form(db: State, live: LivePlace) -> List<Bool> {
  questionnaire = access.questionnaire(db, live) else return []
  ideas = questionnaire.ideas
  if live.place.seat().is_sealed { return List.filled(ideas.size, false) }
  found_on(access.sealed_with_partner(db, live), ideas)
}

pub fn found_on(sealed_forms: [Frozen<Questionnaire>], ideas: [Idea]) -> List<Bool> {
  claim result.size == ideas.size and every i in 0..ideas.size {
    result[i] == any sealed in sealed_forms { brief.asks(sealed, ideas[i].title) }
  }

  var found = List.filled(ideas.size, false)
  titles = title_keys(ideas)
  for done, sealed in sealed_forms {
    invariant found.size == ideas.size and every i in 0..ideas.size {
      found[i] == any earlier in sealed_forms[..done] { brief.asks(earlier, ideas[i].title) }
    }

    asked = title_keys(sealed.ideas)
    found = List.filled_by(ideas.size, i => found[i] or asked.has(titles[i]))
  }

  found
}
