// The ideas that a pair shares, and the next step that they've noted for each.
import calls { Edit }
import server/backend { User }
import server/private_rows { Private }
import ../share/ideas { Detail, Idea }
import ./access
import ./brief
import ./state { Plan, State }

pub data SharedIdea { key position: Size, idea: Idea, next_step: Detail }
pub data Results { double_yeses: List<SharedIdea>, yes_and_willing: List<SharedIdea> }

fn SharedIdea.new(ideas: [Idea], plan: Plan, position: Size) -> SharedIdea {
  SharedIdea { position, idea: ideas[position], next_step: plan.next_steps.get(position) else "" }
}

// Gives none until both have sealed. Here and below, `id` is the pair's.
export query one(user: User, db: State, id: Text) -> Results? {
  claim succeeds == brief.is_in_pair_unless_left(db, id, user.id)
  claim if succeeds { (result is not none) == brief.have_both_sealed(db, id) }
  claim if succeeds and result is some(found) {
    shows(db, id, found.double_yeses, brief.double_yeses(db, id))
      and shows(db, id, found.yes_and_willing, brief.yes_and_willing(db, id))
  }

  // The harm that must never happen: a wish is shown to someone who turned it down.
  claim if succeeds and result is some(found) {
    every shown in found.double_yeses + found.yes_and_willing {
      brief.mark_at(db, id, user.id, shown.position) is some(:yes | :willing)
    }
  }

  live = try access.place(db, user, id).if_live()
  shared = try access.shared_ideas(db, live)
  questionnaire = access.questionnaire(db, live) else panic("only an open form is sealed")
  prove every i in 0..questionnaire.ideas.size {
    brief.idea_at(db, id, i) == questionnaire.ideas[i]
  }

  prove shared.double_yeses == brief.double_yeses(db, id)
  prove shared.yes_and_willing == brief.yes_and_willing(db, id)
  plan = access.plan(db, live)
  Results {
    double_yeses: shared.double_yeses.map(
      position => SharedIdea(questionnaire.ideas, plan, position)
    ),
    yes_and_willing: shared.yes_and_willing.map(
      position => SharedIdea(questionnaire.ideas, plan, position)
    ),
  }
}

// Whether `shown` is just the ideas at these positions, in order, each with its own next step.
spec fn shows(db: State, id: Str, shown: [SharedIdea], positions: [Int]) -> Bool {
  shown.size == positions.size and every i in 0..shown.size {
    shown[i].position == positions[i]
      and shown[i].idea == brief.idea_at(db, id, positions[i])
      and shown[i].next_step == brief.next_step(db, id, positions[i])
  }
}

export mutation set_next_step(
  user: User,
  edit db: State,
  id: Text,
  position: Size,
  change: Edit<Detail>,
) -> Detail {
  spec may_plan = brief.is_in_live_pair(old db, id, user.id)
    and brief.have_both_sealed(old db, id)
    and (brief.double_yeses(old db, id).has(position)
      or brief.yes_and_willing(old db, id).has(position))
  claim if succeeds { may_plan }
  claim if may_plan and change.over(brief.next_step(old db, id, position)) returns typed {
    succeeds and result == typed
  }

  claim if succeeds {
    db.plans.rows().row(id)?.owner == id and every i: Int {
      brief.saved_step(db, id, i)
        == if i == position { some(result) } else { brief.saved_step(old db, id, i) }
    }
  }

  claim identical(db, State { ..old db, plans: db.plans })
  claim if succeeds { db.plans.rows().differs_only_at((old db).plans.rows(), id) }

  live = access.live_place(db, user, id)
  is_shared = access.shared_ideas(db, live) is some(shared)
    and (shared.double_yeses.has(position) or shared.yes_and_willing.has(position))
  if not is_shared {
    fail calls.invalid("You can only plan an idea that's in your results.")
  }

  var plan = access.plan(db, live)
  next_step = change.over(plan.next_steps.get(position) else "")
  plan.next_steps[position] = next_step
  db.plans.put(id, Private(id, plan))
  next_step
}
