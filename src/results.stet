// The ideas that a pair shares.
import server/backend { User }
import ../share/ideas { Idea }
import ./access
import ./state { State }

pub data Results { double_yeses: List<Idea>, yes_and_willing: List<Idea> }

// Gives none until both have sealed. `id` is the pair's.
export query one(user: User, db: State, id: Text) -> Results? {
  place = access.place(db, user, id)
  shared = try access.shared_ideas(db, place)
  listed = place.list.questionnaire.ideas
  Results {
    double_yeses: shared.double_yeses.map(position => listed[position]),
    yes_and_willing: shared.yes_and_willing.map(position => listed[position]),
  }
}
