// Which titles count as the same: on a merged form, as repeats, and on one list.
import unicode
import server/scenarios { TestClient }
import ../share/ideas { Questionnaire, title_key }
import ./forms
import ./helpers {
  Cast, create_list, facilitator, finish, flat_list, form_of, hand, ideas_of, invited_to, inviting,
  marks_in, marks_of, play, play_on_look_alikes, repeated, short_list, signed_in, titles,
}
import ./merging
import ./repeats
import ./results

const our_six: [Str] = ["Piano", "Garden", "Dinners", "Mum's visits", "No pets", "Hens"]

test "an added idea that's only typed differently isn't on the form twice" with scenarios {
  play(() => {
    Cast { ann, bo, id, .. } = invited_to(flat_list(lines: our_six, additions: 3))
    hand(ann, id, [])
    hand(bo, id, ["Mum’s visits", each("No\u{a0} pets", "No \u{a0}pets"), "Hens\u{200b}"])
    expect form_of(ann, id) == ["Dinners", "Garden", "Hens", "Mum's visits", "No pets", "Piano"]
  })
}

test "a missing space or apostrophe, or a full stop, makes another idea" with scenarios {
  play(() => {
    Cast { ann, bo, id, .. } = invited_to(flat_list(lines: our_six, additions: 3))
    hand(ann, id, [])
    hand(bo, id, ["Nopets", "Hens.", "Mums visits"])
    expect form_of(ann, id).size == 9
  })
}

test "a repeat that's typed differently is tagged, and shown as it was typed" with scenarios {
  play(() => {
    Cast { fay, ann, bo, id, .. } = invited_to(flat_list(lines: our_six))
    finish(ann, id, "nnnnnn")
    list_id = create_list(fay, flat_list(lines: [
      "Hens\u{200b}",
      "Mum’s visits",
      "No  pets",
      "Sauna",
      "Bees",
      "Lodger",
    ]))
    later = fay.send(inviting(list_id, "Ann", "Bo"))
    expect repeated(ann, later) == ["Hens\u{200b}", "Mum’s visits", "No  pets"]
    expect repeated(bo, later).is_empty()
  })
}

test "a list that has a title in two spellings saves, but takes no new pair" with scenarios {
  play(() => {
    fay = facilitator()
    list_id = create_list(fay, flat_list(lines: our_six + ["Mum’s visits"]))
    expect fay.send(inviting(list_id, "Ann", "Bo")) fails e
      and e.message.contains("“Mum's visits” more than once")
  })
}

// ## Any title

// Asks each of the three places that compare titles, which have to agree.
fn are_same(one: Str, other: Str) -> Bool {
  is_merged = merging.merged(ideas_of([one, other])).size == 1
  list = Questionnaire { ..short_list([one, other, "Zoo"]), additions: 2 }
  sealed = Frozen.of(short_list([one]))
  expect list.takes_pairs() != is_merged
  expect repeats.found_on([sealed], ideas_of([other])) == [is_merged]
  is_merged
}

// Each row has ways to type one symbol. Some rows look alike, but no two count as the same.
const symbols: [[Str; 4]; 9] = [
  [" ", "\u{a0} ", "\t\u{3000}", " \u{200b} "],
  ["'", "‘", "’", "\u{200e}’"],
  ["\"", "“", "”", "”\u{2060}"],
  ["e", "E", "\u{ad}e", "E\u{feff}"],
  ["é", "É", "e\u{301}", "e\u{200d}\u{301}"],
  ["е", "Е", "\u{202e}е", "Е\u{e0041}"],  // This is Cyrillic.
  ["ß", "ss", "SS", "s\u{200c}s"],
  ["´", "´", "\u{200b}´", "´\u{61c}"],
  [".", ".", "\u{2066}.", ".\u{180e}"],
]

type Symbol = Int where 0 <= it < 9
type Spelling = Int where 0 <= it < 4

// One symbol of a title, as each of two people types it.
data Typed { symbol: Symbol, mine: Spelling, theirs: Spelling }

type Typing = List<Typed> where it.size <= 12

fn mine(typing: [Typed]) -> Text { typing.map(it => symbols[it.symbol][it.mine]).join("") }
fn theirs(typing: [Typed]) -> Text { typing.map(it => symbols[it.symbol][it.theirs]).join("") }

test "a title is the same however it's typed, and differs if a symbol does" (
  start: Typing,
  middle: Typed,
  other: Symbol,
  end: Typing,
) {
  title = "{mine(start)}a{mine([middle])}b{mine(end)}"
  expect are_same(title, "{theirs(start)}a{theirs([middle])}b{theirs(end)}")
  expect not are_same(title, "{theirs(start)}ab{theirs(end)}")
  expect are_same(title, "{theirs(start)}a{symbols[other][middle.theirs]}b{theirs(end)}")
    == (other == middle.symbol)
}

fn key_around(middle: Str) -> Text { title_key("1{middle}2") }

test "of all characters, just the ones in the rule count as nothing, a space or a quote" {
  set_time_limit(2m)
  (nothing, space) = (key_around(""), key_around(" "))
  (single, double) = (key_around("'"), key_around("\""))
  for code in 0..=0x10ffff {
    character = Char.of(code) else continue
    category = unicode.category(character)
    if category is :unassigned | :private_use { continue }
    key = key_around("{character}")
    expect (key == nothing) == (category is :format)
    expect (key == space)
      == (category is :space_separator | :line_separator | :paragraph_separator
        or code is 9..=13 | 0x85)
    expect (key == single) == (character is '\'' | '‘' | '’')
    expect (key == double) == (character is '"' | '“' | '”')
  }
}

test "Turkish İ and i stay different, while ß matches ss" {
  expect not are_same("İki kedi", "iki kedi") and are_same("Maße", "Masse")
}

// ## Pairs that an earlier build saved

fn pair_on(person: TestClient, title: Str) -> Text {
  invited = person.send(Server.forms.mine())
  copy (invited.first_where(it => it.title == title) else panic("not invited")).id
}

test "a pair whose list has both spellings keeps them and its marks, and finishes" with scenarios {
  play_on_look_alikes(() => {
    (ann, bo) = (signed_in("ann"), signed_in("bo"))
    expect ann.send(Server.forms.mine()).map(it => it.title) == ["Opened", "Listed", "Waiting"]
    id = pair_on(ann, "Listed")
    expect form_of(ann, id) == ["Piano", "Mum's visits", "Mum’s visits"]
    expect marks_of(ann, id) == marks_in("--y") and marks_of(bo, id) == marks_in("-y-")
    finish(ann, id, "nny")
    finish(bo, id, "nyw")
    expect titles(bo.send(Server.results.one(id))) == ([], ["Mum’s visits"])
  })
}

test "a form that had opened keeps its ideas and order, and one that opens now has each once"
    with scenarios {
  play_on_look_alikes(() => {
    bo = signed_in("bo")
    expect form_of(bo, pair_on(bo, "Opened"))
      == ["Hens", "Mum's visits", "Mum’s visits", "No pets", "\u{200b}Bees"]
    id = pair_on(bo, "Waiting")
    hand(bo, id, [])
    expect form_of(bo, id) == ["Bees", "Mum's visits", "Piano"]
  })
}
