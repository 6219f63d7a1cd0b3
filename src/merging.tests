import ./helpers { ideas_of, lines_of }

fn merged_lines(lines: [Str]) -> List<Text> { lines_of(merged(ideas_of(lines))) }

test "titles are in alphabetical order, whatever their case, accents and outer spaces" {
  expect merged_lines(["Zoo", "Eggs", "\u{a0}piano", "Éclairs", "  Garden", "allotment", "Bees"])
    == ["allotment", "Bees", "Éclairs", "Eggs", "  Garden", "\u{a0}piano", "Zoo"]
  expect merged_lines(["Café", "\u{200b}Cafe", "A  dog", "A cat"])
    == ["A cat", "A  dog", "\u{200b}Cafe", "Café"]
  expect merged_lines([]).is_empty()
}

test "anything but an accented letter goes by its code point" {
  expect merged_lines(["Яблоко", "ørred", "Zoo", "2 cats", "Pear", "Öl", "10 cats", "Ωmega"])
    == ["10 cats", "2 cats", "Öl", "Pear", "Zoo", "ørred", "Ωmega", "Яблоко"]
}

test "of one title, the longest detail is kept, and on a tie the first by code points" {
  (kept, dropped) = each(
    ("Bees|Two hives.", "BEES"),
    ("BEES", "Bees"),
    (" cat ", "Cat"),
    ("cat|abc", "Cat|🌻🌻"),  // Characters count, and not bytes.
    ("Cat|z", "cat|a"),
    ("Cat|\u{ff21}", "Cat|🌻"),  // UTF-16 has these the other way round.
    ("Cafe\u{301}", "Café"),
  )

  expect merged_lines([kept, dropped]) == [kept] and merged_lines([dropped, kept]) == [kept]
}

// Drawn text would seldom have the same title twice.
data Drawn { word: Pick, spelling: Pick, detail: Pick }

type Pick = Int where 0 <= it < 4

// The words are in alphabetical order, and the spellings of each are in the order of code points.
const spellings: [[Str; 4]; 4] = [
  ["  ant", " Ant ", "ANT", "ant"],
  [" ÉCU", "e\u{301}cu", "Écu", "écu"],
  ["\tegg", "EGG", "Egg", "egg "],
  [" zoo", "ZOO", "Zoo", "\u{3000}zoo"],
]

// These are in the order of code points too, and the first three have two characters each.
const details: [Str; 4] = ["ZZ", "aa", "é🌻", ""]

fn drawn_ideas(drawn: [Drawn]) -> List<Idea> {
  List.filled_by(drawn.size, id => {
    Drawn { word, spelling, detail } = drawn[id]
    Idea { id: 7 * id + 1, title: spellings[word][spelling], detail: details[detail] }
  })
}

test "the form agrees with a plain model, in whatever order the ideas come" (drawn: List<Drawn>) {
  kept = [0, 1, 2, 3].filter_map(word => {
    rivals = drawn.filter(it => it.word == word)
    copy rivals.min_by(it => (it.detail == 3, it.spelling, it.detail))
  })

  form = merged(drawn_ideas(drawn))
  expect lines_of(form) == lines_of(drawn_ideas(kept))
  expect form.map(idea => idea.id) == List.filled_by(form.size, id => Int(id))
  expect merged(drawn_ideas(drawn.reversed())) == form
}
