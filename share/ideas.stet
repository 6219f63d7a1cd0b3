// What a facilitator writes. A form shows the message that follows each `where`.
import unicode

pub const max_ideas = 100

pub type Title = Text
  where not it.is_blank() and it.char_count() <= 120, "Enter from 1 to 120 characters."

pub type Detail = Text where it.char_count() <= 500, "Keep this to 500 characters."

pub data Idea { key id: Int, title: Title, detail: Detail = "" }

pub type Ideas = List<Idea>
  where it.size <= max_ideas and have_own_ids(it), "A list can have up to 100 different ideas."

fn have_own_ids(ideas: [Idea]) -> Bool { Set.of(ideas.map(idea => idea.id)).size == ideas.size }

pub type YesLimit = Int where 1 <= it < max_ideas, "Choose a number from 1 to 99."
pub type WillingLimit = Int where 0 <= it < max_ideas, "Choose a number from 0 to 99."
pub type AdditionLimit = Int where 0 <= it <= 5, "Choose a number from 0 to 5."

// `yeses` and `willings` are how many of each a person has to spend, and `additions` is how many
// ideas of their own they may add.
pub data Questionnaire {
  title: Title,
  introduction: Detail = "",
  ideas: Ideas = [],
  yeses: YesLimit = 3,
  willings: WillingLimit = 3,
  additions: AdditionLimit = 0,
}

pub fn Questionnaire.takes_pairs(self) -> Bool {
  // The store's rules and inviting both call this, so only this claim would notice a slip.
  claim result
    == (@is_long_enough() and @ideas.size + 2 * @additions <= 100 and have_own_titles(@ideas))

  @is_long_enough() and @ideas.size <= @ideas_allowed() and @doubled_title() is none
}

// Each reason that a new pair can't be invited.
pub fn Questionnaire.obstacles(self) -> List<Text> {
  var found = List<Text>()
  if not @is_long_enough() { found.push(@why_too_short()) }
  if @ideas.size > @ideas_allowed() { found.push(@why_too_long()) }
  if @doubled_title() is some(title) {
    found.push(
      "This list has “{unicode.trim(title)}” more than once. Give each idea its own title."
    )
  }

  found
}

pub spec fn have_own_titles(ideas: [Idea]) -> Bool {
  every j in 0..ideas.size {
    every i in 0..j { title_key(ideas[i].title) != title_key(ideas[j].title) }
  }
}

// The first title that comes again, as it was first written.
fn Questionnaire.doubled_title(self) -> Title? {
  claim (result is none) == have_own_titles(@ideas)

  keys = title_keys(@ideas)
  for i, key in keys {
    if keys[..i].find(key) is some(first) { return @ideas[first].title }
  }

  none
}

pub fn title_keys(ideas: [Idea]) -> List<Text> { ideas.map(idea => title_key(idea.title)) }

// Two titles are the same if their keys are. Invisible characters go first, since one could split a
// run of spaces, or part a letter from its accent.
pub fn title_key(title: Str) -> Text {
  var plain = ""
  for character in title.chars {
    match character {
      '‘' | '’' => plain.push('\'')
      '“' | '”' => plain.push('"')
      else => if unicode.category(character) is not :format { plain.push_char(character) }
    }
  }

  unicode.name_key(unicode.words(plain).join(" "))
}

// Each yes or willing can show someone one of their partner's answers. So a new pair is only
// invited to a list on which neither covers more than a third of the ideas.
pub fn Questionnaire.is_long_enough(self) -> Bool {
  claim result == (@yeses <= @ideas.size / 3 and @willings <= @ideas.size / 3)

  @ideas.size >= @ideas_needed()
}

const ideas_per_mark = 3

fn Questionnaire.ideas_needed(self) -> Int { ideas_per_mark * max(@yeses, @willings) }

// A form needs room for all that both people may add.
fn Questionnaire.ideas_allowed(self) -> Int { max_ideas - 2 * @additions }

pub fn Questionnaire.allowance(self) -> Text {
  "{@yeses.with_noun("yes", "yeses")} and {@willings.with_noun("willing", "willings")}"
}

fn Questionnaire.why_too_short(self) -> Text {
  need = "With {@allowance()} to spend, this list needs at least {@ideas_needed()} ideas, so that nobody can say yes, or willing, to more than a third of them."
  if @ideas_needed() <= @ideas_allowed() { return need }
  such: Text = if @additions == 0 { "No list" } else { "No list with {@additions} to add" }
  "{need} {such} can have that many, so lower the limit to {@ideas_allowed() / ideas_per_mark} or fewer of each."
}

fn Questionnaire.why_too_long(self) -> Text {
  "A form holds {max_ideas} ideas, and each person may add {@additions}, so this list may have at most {@ideas_allowed()}."
}
