// What a facilitator writes. A form shows the message that follows each `where`.

pub const max_ideas = 100

pub type Title = Text
  where not it.is_blank() and it.char_count() <= 120, "Enter from 1 to 120 characters."

pub type Detail = Text where it.char_count() <= 500, "Keep this to 500 characters."

pub data Idea { key id: Int, title: Title, detail: Detail = "" }

pub type Ideas = List<Idea>
  where it.size <= max_ideas and have_own_ids(it), "A list can have up to 100 different ideas."

fn have_own_ids(ideas: [Idea]) -> Bool { Set.of(ideas.map(idea => idea.id)).size == ideas.size }

pub type YesLimit = Int where 1 <= it < max_ideas, "Choose a number from 1 to 99."
pub type WillingLimit = Int where 0 <= it < max_ideas, "Choose a number from 0 to 99."

// `yeses` and `willings` are how many of each a person has to spend.
pub data Questionnaire {
  title: Title,
  introduction: Detail = "",
  ideas: Ideas = [],
  yeses: YesLimit = 3,
  willings: WillingLimit = 3,
}

// Someone who could welcome every idea would be shown all of their partner's yeses. So pairs are
// only invited to a list on which everyone has to say no to something.
pub fn Questionnaire.forces_a_no(self) -> Bool { @yeses + @willings < @ideas.size }

pub fn Questionnaire.allowance(self) -> Text {
  "{@yeses.with_noun("yes", "yeses")} and {@willings.with_noun("willing", "willings")}"
}

pub fn Questionnaire.why_too_short(self) -> Text {
  "With {@allowance()} to spend, this list needs at least {@yeses + @willings + 1} ideas. Otherwise someone could welcome them all, just to see the other's answers."
}
