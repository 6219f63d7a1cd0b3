// What a facilitator writes. A form shows the message that follows each `where`.

pub const max_ideas = 100

pub type Title = Text
  where not it.is_blank() and it.char_count() <= 120, "Enter from 1 to 120 characters."

pub type Detail = Text where it.char_count() <= 500, "Keep this to 500 characters."

pub data Idea { key id: Int, title: Title, detail: Detail = "" }

pub type Ideas = List<Idea> where it.size <= max_ideas, "A list can have up to 100 ideas."
pub type YesLimit = Int where 1 <= it < max_ideas, "Choose a number from 1 to 99."
pub type WillingLimit = Int where 0 <= it < max_ideas, "Choose a number from 0 to 99."

// `yeses` and `willings` are how many of each a person has to spend.
pub data Questionnaire {
  title: Title,
  introduction: Detail = "",
  ideas: Ideas = [],
  yeses: YesLimit = 3,
  willings: WillingLimit = 3,
}
