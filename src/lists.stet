// A facilitator's lists of ideas.
import server/backend { Tx, User }
import ../share/ideas { Questionnaire, Title }
import ./access
import ./state { IdeaList, State }

pub data ListSummary { key id: Text, title: Text, idea_count: Int }

export query mine(user: User, db: State) -> List<ListSummary> {
  access.own_lists(db, user).map(((id, list)) => ListSummary {
    id,
    title: list.questionnaire.title,
    idea_count: list.questionnaire.ideas.size,
  })
}

// Returns the new list's id.
export mutation create(
  user: User,
  edit db: State,
  edit tx: Tx,
  questionnaire: Questionnaire,
) -> Text {
  access.check_facilitator(user)
  id = tx.new_id()
  db.lists.insert(id, IdeaList { facilitator_id: user.id, questionnaire })
  id
}
