import ./helpers { marks_in }

test "of the nine ways to mark an idea, three reveal it" {
  found = matches(marks_in("yyywwwnnn"), marks_in("ywnywnywn"))
  expect found == Matches { double_yeses: [0], yes_and_willing: [1, 3] }
}

test "an empty form, or an idea with no mark, reveals nothing" {
  nothing = Matches { double_yeses: [], yes_and_willing: [] }
  expect matches(marks_in(""), marks_in("")) == nothing
  expect matches(marks_in("y-"), marks_in("-y")) == nothing
}
