// What a facilitator sees of the pairs on a list, which is only who has finished.
import fields
import server/backend { User }
import ./access
import ./state { Pair, Seat, State }

pub data Participant { name: Text, email: Text, is_sealed: Bool }

pub data Progress {
  key id: Text,
  first: Participant,
  second: Participant,
  status: Status,
  invited_at: Moment,
}

pub type Status = answering | finished

pub Participant is fields.Fields
pub Progress is fields.Fields
pub Status is fields.Fields

pub fn Participant.new(seat: Seat) -> Participant {
  Participant { name: seat.name, email: seat.email, is_sealed: seat.is_sealed }
}

export query on_list(user: User, db: State, list_id: Text) -> List<Progress> {
  access.pairs_on(db, user, list_id).map(((id, pair)) => Progress {
    id,
    first: Participant(pair.first),
    second: Participant(pair.second),
    status: if pair.is_finished() { :finished } else { :answering },
    invited_at: pair.invited_at,
  })
}
