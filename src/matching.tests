// Reads a form that's written as a letter for each idea: y, w, n, or a hyphen for no mark.
pub fn marks_in(letters: Str) -> List<Mark?> {
  letters.bytes.map(letter => Mark.all.first_where(mark => mark.name[0] == letter))
}

test "of the nine ways to mark an idea, three reveal it" {
  found = matches(marks_in("yyywwwnnn"), marks_in("ywnywnywn"))
  expect found == Matches { double_yeses: [0], yes_and_willing: [1, 3] }
}

test "an empty form, or an idea with no mark, reveals nothing" {
  nothing = Matches { double_yeses: [], yes_and_willing: [] }
  expect matches(marks_in(""), marks_in("")) == nothing
  expect matches(marks_in("y-"), marks_in("-y")) == nothing
}
