// What a facilitator sees of the pairs on a list, which is only who has finished.
import calls { Seen }
import fields
import server/backend { User }
import ./access
import ./brief
import ./state { Pair, Seat, State }

pub data Participant { name: Text, email: Text, is_sealed: Bool }

pub data Progress {
  key id: Text,
  first: Participant,
  second: Participant,
  status: Status,
  invited_at: Moment,
}

pub type Status = answering | finished | withdrawn

pub Participant is fields.Fields
pub Progress is fields.Fields
pub Status is fields.Fields

pub fn Participant.new(seat: Seat) -> Participant {
  Participant { name: seat.name, email: seat.email, is_sealed: seat.is_sealed }
}

fn Progress.new(id: Str, pair: Pair) -> Progress {
  Progress {
    id,
    first: Participant(pair.first),
    second: Participant(pair.second),
    status: status_of(pair),
    invited_at: pair.invited_at,
  }
}

fn status_of(pair: Pair) -> Status {
  if pair.standing is :withdrawn { return :withdrawn }
  if pair.is_finished() { :finished } else { :answering }
}

export query on_list(user: User, db: State, list_id: Text) -> List<Progress> {
  claim succeeds == brief.facilitates(db, list_id, user)
  claim if succeeds {
    every shown in result {
      db.pairs.row(shown.id) is some(pair)
        and pair.list_id == list_id
        and pair.standing is not :left(_)
        and shown.first.is_sealed == pair.first.is_sealed
        and shown.second.is_sealed == pair.second.is_sealed
    }
  }

  access.pairs_on(db, user, list_id).map(((id, pair)) => Progress(id, pair))
}

// Once someone has sealed, a withdrawn pair is kept. Erasing it and inviting them again would
// reopen that form.
export mutation withdraw(user: User, edit db: State, seen: Seen<Progress>) {
  id = seen.value.id
  pair = access.facilitated_pair(db, user, id)
  if pair.is_finished() {
    fail calls.invalid("Both have sealed, so their results are theirs to keep.")
  }

  seen.check_unchanged(Progress(id, pair))

  if pair.has_seal() {
    db.pairs.put(id, Pair { ..pair, standing: :withdrawn })
  } else {
    erase(edit db, id, pair)
  }
}

pub fn erase(edit db: State, id: Text, pair: Pair) {
  db.forms.remove((id, pair.first.person_id))
  db.forms.remove((id, pair.second.person_id))
  db.hand_ins.remove((id, pair.first.person_id))
  db.hand_ins.remove((id, pair.second.person_id))
  db.merged_ideas.remove(id)
  db.pairs.remove(id)
}

export mutation restore(user: User, edit db: State, id: Text) {
  db.pairs.put(id, Pair { ..access.facilitated_pair(db, user, id), standing: :live })
}
