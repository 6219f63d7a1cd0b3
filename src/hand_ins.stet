// Handing in one's own ideas. The second of a pair to do so opens both forms.
import calls { Edit }
import server/backend { Tx, User }
import server/private_rows { Private }
import ../share/ideas { Ideas, Questionnaire }
import ./access
import ./merging
import ./notices
import ./state { HandIn, Sheet, State }

// Someone who has none to add hands in no ideas. `id` is the pair's.
export mutation hand_in(
  user: User,
  edit db: State,
  edit tx: Tx,
  id: Text,
  change: Edit<Ideas>,
) -> Ideas {
  place = access.place(db, user, id)
  if access.is_open(db, place) {
    fail calls.forbidden("The forms are open, so it's too late to add or change ideas.")
  }

  list = place.list.questionnaire
  mine = change.over(access.own_hand_in(db, place) else [])
  if mine.size > list.additions {
    fail calls.invalid("You can add up to {list.additions.with_noun("idea", "ideas")}.")
  }

  theirs = access.partners_hand_in(db, place) else {
    db.hand_ins.put((id, user.id), Private(user.id, HandIn { ideas: mine }))
    return mine
  }

  questionnaire = Questionnaire { ..list, ideas: merging.merged(list.ideas + theirs + mine) }
  db.sheets.put(id, Private(id, Sheet { questionnaire: Frozen.of(questionnaire) }))
  db.hand_ins.remove((id, place.pair.first.person_id))
  db.hand_ins.remove((id, place.pair.second.person_id))
  notices.add(edit tx, id, place.partner(), :opened)
  mine
}
