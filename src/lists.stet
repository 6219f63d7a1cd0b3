// A facilitator's lists of ideas.
import calls { Edit, Seen }
import server/backend { Tx, User }
import ../share/ideas { Questionnaire, Title }
import ./access
import ./brief
import ./samples
import ./state { IdeaList, State }

pub data ListSummary {
  key id: Text,
  title: Text,
  idea_count: Int,
  pair_count: Int,
  finished_count: Int,
}

export query mine(user: User, db: State) -> List<ListSummary> {
  claim if succeeds {
    every list in result { brief.facilitates(db, list.id, user) }
  }

  access.own_lists(db, user).map(((id, list)) => {
    pairs = access.pairs_on(db, user, id)
    ListSummary {
      id,
      title: list.questionnaire.title,
      idea_count: list.questionnaire.ideas.size,
      pair_count: pairs.count(((_, pair)) => pair.standing is :live),
      finished_count: pairs.count(((_, pair)) => pair.is_finished()),
    }
  })
}

export query one(user: User, db: State, id: Text) -> Questionnaire {
  claim succeeds == brief.facilitates(db, id, user)
  claim if succeeds { result == db.lists.row(id)?.questionnaire }

  access.own_list(db, user, id).questionnaire
}

// Returns the new list's id.
export mutation create(
  user: User,
  edit db: State,
  edit tx: Tx,
  questionnaire: Questionnaire,
) -> Text {
  add(edit db, edit tx, user, questionnaire)
}

export mutation add_samples(user: User, edit db: State, edit tx: Tx) {
  for sample in samples.all() { _ = add(edit db, edit tx, user, sample) }
}

fn add(edit db: State, edit tx: Tx, user: User, questionnaire: Questionnaire) -> Text {
  access.check_facilitator(user)
  id = tx.new_id()
  db.lists.insert(id, IdeaList { facilitator_id: user.id, questionnaire: Frozen.of(questionnaire) })
  id
}

export mutation update(
  user: User,
  edit db: State,
  id: Text,
  change: Edit<Questionnaire>,
) -> Questionnaire {
  list = unused_list(db, user, id)
  questionnaire = change.over(list.questionnaire)
  db.lists.put(id, IdeaList { ..list, questionnaire: Frozen.of(questionnaire) })
  questionnaire
}

export mutation delete(user: User, edit db: State, id: Text, seen: Seen<Questionnaire>) {
  list = unused_list(db, user, id)
  seen.check_unchanged(list.questionnaire)
  db.lists.remove(id)
}

// People mark the ideas as they were shown them, so a list that has a pair has to stay as it is.
fn unused_list(db: State, user: User, id: Str) -> IdeaList {
  list = access.own_list(db, user, id)
  if db.pairs.count_by(it => it.list_unless_left, id) > 0 {
    fail calls.invalid(
      "A pair has been invited to this list, so it can't change. Make a copy instead."
    )
  }

  list
}
