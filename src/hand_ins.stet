// Handing in one's own ideas. The second of a pair to do so opens both forms.
import calls { Edit }
import server/backend { Tx, User }
import server/private_rows { Private }
import ../share/ideas { Ideas, Questionnaire }
import ./access
import ./brief
import ./merging
import ./notices
import ./state { HandIn, MergedIdeas, State }

const no_ideas: Ideas = []

// Someone who has none to add hands in no ideas. `id` is the pair's.
export mutation hand_in(
  user: User,
  edit db: State,
  edit tx: Tx,
  id: Text,
  change: Edit<Ideas>,
) -> Ideas {
  spec may_hand_in =
    brief.is_in_live_pair(old db, id, user.id) and not brief.are_forms_open(old db, id)
  claim if succeeds { may_hand_in }
  claim if may_hand_in
      and brief.list(old db, id) is some(list)
      and change.over(brief.handed_in(old db, id, user.id) else no_ideas) returns typed {
    if typed.size <= list.questionnaire.additions { succeeds and result == typed } else { fails }
  }

  claim if succeeds { is_handed_in(old db, db, id, user, result) }
  claim identical(db, State { ..old db, hand_ins: db.hand_ins, merged_ideas: db.merged_ideas })

  claim before notices.add(_, pair_id, seat, occasion) {
    pair_id == id and brief.partner(old db, id, user.id) == seat and occasion is :opened
  }

  claim if succeeds {
    notices.add.calls.size == if brief.are_forms_open(db, id) { 1 } else { 0 }
  }

  live = access.live_place(db, user, id)
  if access.questionnaire(db, live) is not none {
    fail calls.forbidden("The forms are open, so it's too late to add or change ideas.")
  }

  list = live.place.list.questionnaire
  mine = change.over(access.own_hand_in(db, live) else no_ideas)
  if mine.size > list.additions {
    fail calls.invalid("You can add up to {list.additions.with_noun("idea", "ideas")}.")
  }

  theirs = access.partners_hand_in(db, live) else {
    db.hand_ins.put((id, user.id), Private(user.id, HandIn { ideas: mine }))
    return mine
  }

  db.merged_ideas.put(id, Private(id, merge(list, theirs, mine)))
  db.hand_ins.remove((id, live.place.pair.first.person_id))
  db.hand_ins.remove((id, live.place.pair.second.person_id))
  notices.add(edit tx, id, live.place.partner(), :opened)
  mine
}

fn merge(list: Questionnaire, theirs: Ideas, mine: Ideas) -> MergedIdeas {
  questionnaire = Questionnaire { ..list, ideas: merging.merged(list.ideas + theirs + mine) }
  MergedIdeas { questionnaire: Frozen.of(questionnaire) }
}

// The first hand-in is only kept. The second leaves the merged form, and nobody's name on an idea.
spec fn is_handed_in(before: State, after: State, id: Str, user: User, mine: Ideas) -> Bool {
  opaque
  (some(list), some(partner)) =
    (brief.list(before, id), brief.partner(before, id, user.id)) else return false
  theirs = brief.handed_in(before, id, partner.person_id)
    else return brief.handed_in(after, id, user.id) == mine
      and after.hand_ins.rows().differs_only_at(before.hand_ins.rows(), (id, user.id))
      and identical(after.merged_ideas, before.merged_ideas)

  brief.questionnaire(after, id) is some(asked)
    and merging.is_form_of(asked.ideas, list.questionnaire.ideas + theirs + mine)
    and Questionnaire { ..asked, ideas: list.questionnaire.ideas } == list.questionnaire
    and after.hand_ins.rows().row((id, user.id)) is none
    and after.hand_ins.rows().row((id, partner.person_id)) is none
    and after.merged_ideas.rows().differs_only_at(before.merged_ideas.rows(), id)
}
