// Lists that a facilitator can start from.
import ../share/ideas { Idea, Questionnaire }

pub fn all() -> List<Questionnaire> {
  [
    Questionnaire {
      title: "Going into business",
      introduction: "Some things are hard to propose first. Say what you'd really like from the first two years.",
      ideas: ideas_in(business),
      yeses: 3,
      willings: 4,
    },
    Questionnaire {
      title: "New housemates",
      introduction: "What kind of home would you like this to be? Answer for yourself, and not for what you think they'll say.",
      ideas: ideas_in(housemates),
      yeses: 4,
      willings: 4,
    },
  ]
}

// Each line has an idea's title, and may have its detail after a bar.
fn ideas_in(text: Str) -> List<Idea> {
  var found = List<Idea>()
  for id, line in text.lines() {
    (title, detail) = line.cut('|')
    found.push(Idea { id, title: title.trim(), detail: (detail else "").trim() })
  }

  found
}

const housemates = """
  Cook dinner together once a week | The same night each week, taking turns to choose.
  Share the groceries | One kitty for staples, and no labels in the fridge.
  Pay for a cleaner | Every other week, split evenly.
  Keep quiet hours after ten | On weeknights only.
  Foster a cat
  Throw a housewarming party
  Let partners stay over freely | Up to three nights a week, with no need to ask.
  Grow herbs and tomatoes
  Make the living room an office by day
  Each have the place alone one evening a week
  Buy the big furniture together | Whoever stays longest buys the other out.
  Rent out the sofa to travelers
  Go for morning runs together
  Hold a monthly check-in | Twenty minutes for small annoyances, before they grow.
  """

const business = """
  Split ownership exactly in half | Whoever had the idea, and whoever puts in more hours.
  Name one of us chief executive | With the last word when we can't agree.
  Take outside investment
  Keep our day jobs for the first year
  Pay ourselves nothing until we break even
  Earn our shares over four years | Someone who leaves early keeps only what they've earned.
  Work four days a week
  Rent an office
  Hire friends or family
  Bring in a third partner
  Aim to sell within five years
  See a coach together | Once a quarter, whether or not anything is wrong.
  """
