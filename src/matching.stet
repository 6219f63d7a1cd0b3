// Which ideas two forms have in common. This is all that's ever learned from someone else's form.
import ../share/marks { Mark }

// Each holds the ideas' positions. They stay in the list's order, and don't say whose yes it was.
pub data Matches { double_yeses: List<Size>, yes_and_willing: List<Size> }

type Outcome = double_yes | yes_and_willing | hidden

table outcome(mine: Mark?, theirs: Mark?) -> Outcome {
  some(:yes)     | some(:yes)     => :double_yes
  some(:yes)     | some(:willing) => :yes_and_willing
  some(:willing) | some(:yes)     => :yes_and_willing
  _              | _              => :hidden
}

pub fn matches(mine: [Mark?], theirs: [Mark?]) -> Matches {
  require mine.size == theirs.size
  spec positions = range_list(0, mine.size)
  claim result.double_yeses
    == positions.filter(i => mine[i] is some(:yes) and theirs[i] is some(:yes))
  claim result.yes_and_willing == positions.filter(i => {
    (mine[i] is some(:yes) and theirs[i] is some(:willing))
      or (mine[i] is some(:willing) and theirs[i] is some(:yes))
  })

  var found = Matches { double_yeses: [], yes_and_willing: [] }
  for i in 0..mine.size {
    match outcome(mine[i], theirs[i]) {
      :double_yes => found.double_yeses.push(i)
      :yes_and_willing => found.yes_and_willing.push(i)
      :hidden => {}
    }
  }

  found
}

// ## The harm that must never happen

pub proof fn nothing_unwelcome_is_shown(mine: [Mark?], theirs: [Mark?], i: Size) {
  require mine.size == theirs.size and i < mine.size
  require mine[i] is none | some(:no) or theirs[i] is none | some(:no)
  claim not matches(mine, theirs).double_yeses.has(i)
  claim not matches(mine, theirs).yes_and_willing.has(i)
}

pub proof fn both_are_shown_the_same(mine: [Mark?], theirs: [Mark?]) {
  require mine.size == theirs.size
  claim matches(mine, theirs) == matches(theirs, mine)
}
