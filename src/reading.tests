// Whether people can read all of an idea. A page's text includes any words that its style cuts off,
// so these measure it in Chromium.
import test_tabs { BoundingBox, BrowserTab, css }
import server/scenarios { TestClient, becomes_true }
import ../share/ideas { AdditionLimit, Idea, Questionnaire }
import ../share/marks { Mark }
import ./helpers {
  Cast, create_list, encloses, finish, flat_list, hand, invited_to, inviting, play,
}
import ./samples

// This finds the words by what they say, so it holds whichever tags and classes show them.
fn expect_whole(tab: BrowserTab, words: Str) {
  own = box_of(tab, words)
  holders = css("main :has(*)", showing: collapsed(words))
  for target in [just(words), holders, css("html")] {
    expect not tab.overflows_horizontally(target)
  }

  // That covers its right edge, which a blank at the end of a line may harmlessly hang over.
  left_edge = BoundingBox { ..own, width: 0.0 }
  for holder in tab.bounding_boxes(holders) { expect encloses(holder, left_edge) }

  // A box that hides its later lines is too small for them. Legible letters average more than this.
  expect own.width * own.height >= F64(words.char_count() * 5 * 14)
}

// A page shows a run of spaces or line breaks as one space, and none at either end.
fn collapsed(words: Str) -> Text { words.words().list().join(" ") }

// Unlike `showing`, `text` reads every kind of space as a plain one.
fn just(words: Str) -> Text {
  css("main *", text: collapsed(words.replace("\u{a0}", " ").replace("\u{3000}", " ")))
}

fn box_of(tab: BrowserTab, words: Str) -> BoundingBox {
  tab.bounding_boxes(just(words)).last() else panic("the words aren't shown")
}

fn expect_idea_whole(tab: BrowserTab, idea: Idea) {
  expect_whole(tab, idea.title)
  if not idea.detail.is_empty() { expect_whole(tab, idea.detail) }
}

// Each mark is in its idea's row, big enough for a finger, and clear of the words.
fn expect_marks_beside(tab: BrowserTab, idea: Idea) {
  row = tab.bounding_box(css(".idea", showing: collapsed(idea.title)))
  position = tab.bounding_boxes(css(".idea")).find(row) else panic("the row has moved")
  for mark in Mark.all {
    button = tab.bounding_boxes(css(".idea .mark-{mark.name}"))[position]
    expect encloses(row, button) and button.width >= 40.0 and button.height >= 40.0
    for words in [idea.title[..], idea.detail[..]] {
      expect not button.overlaps(box_of(tab, words))
    }
  }
}

fn press_mark(tab: BrowserTab, mark: Mark, idea: Idea) {
  button = "{mark.label()}: {idea.title}"
  tab.click(button)
  expect tab.attribute(button, "aria-pressed") == "true"
}

fn open_at(person: TestClient, address: Str, width: Int) -> BrowserTab {
  tab = person.open_tab(address)
  tab.resize(width, 800)
  tab
}

const lodger = Idea {
  id: 1,
  title: "Lodger",
  detail: "We would split the rent equally, and use it to pay off the boiler. The lodger would have the small bathroom, and you would give up your parking space.",
}

const bees = Idea {
  id: 2,
  title: "Bees",
  detail: "Two hives at the end of the garden, if the neighbours agree, and we would share the cost of the suits.",
}

const longest = Idea { id: 3, title: "W".repeat(120), detail: "W".repeat(500) }

fn line_of(idea: Idea) -> Text { "{idea.title}|{idea.detail}" }

fn list_with(last: Idea, additions: AdditionLimit = 0) -> Questionnaire {
  flat_list(
    lines: ["Piano", "Garden", "Dinners", "Cat", "Parties", line_of(last)],
    additions: additions,
  )
}

test "a form shows a whole detail, and a bare title takes no more room" with scenarios, test_tabs {
  play(() => {
    (width, bare_height) = each((320, 101.0), (360, 101.0), (1280, 69.0))
    Cast { ann, id, .. } = invited_to(list_with(lodger))
    tab = open_at(ann, "/pairs/{id}", width)
    expect_idea_whole(tab, lodger)
    press_mark(tab, :yes, lodger)
    expect_idea_whole(tab, lodger)
    expect tab.bounding_box(css(".idea", showing: "Piano")).height <= bare_height
  })
}

test "a list's screen shows a whole detail" with scenarios, test_tabs {
  play(() => {
    Cast { fay, list_id, .. } = invited_to(list_with(lodger))
    expect_idea_whole(open_at(fay, "/lists/{list_id}", each(320, 360, 1280)), lodger)
  })
}

test "an added idea is whole while its author waits, and then looks like the list's"
    with scenarios, test_tabs {
  play(() => {
    width = each(320, 360, 1280)
    Cast { fay, ann, bo, id, .. } = invited_to(list_with(lodger, additions: 1))
    hand(ann, id, [line_of(bees)])
    expect_idea_whole(open_at(ann, "/pairs/{id}", width), bees)
    hand(bo, id, [])

    // This form has the same ideas, but Bees came from the list and Lodger was added.
    other_list = create_list(fay, list_with(bees, additions: 1))
    swapped = fay.send(inviting(other_list, "Ann", "Bo"))
    hand(ann, swapped, [line_of(lodger)])
    hand(bo, swapped, [])
    for person in [ann, bo] {
      tab = open_at(person, "/pairs/{id}", width)
      for idea in [bees, lodger] { expect_idea_whole(tab, idea) }
      parts = css(".idea *")
      expect tab.bounding_boxes(parts)
        == open_at(person, "/pairs/{swapped}", width).bounding_boxes(parts)
    }
  })
}

test "a sample's details are whole" with scenarios, test_tabs {
  play(() => {
    business = samples.all()[0]
    Cast { ann, id, .. } = invited_to(business)
    tab = open_at(ann, "/pairs/{id}", each(320, 360, 1280))
    expect tab.has_text(
      css(".idea", showing: "Earn our shares over four years"),
      "Someone who leaves early keeps only what they've earned.",
    )

    for idea in business.ideas { expect_idea_whole(tab, idea) }
  })
}

test "the longest idea is whole with no spaces in it, and can be marked" with scenarios, test_tabs {
  play(() => {
    width = each(320, 360, 1280)
    is_added = each(false, true)
    list = if is_added { list_with(lodger, additions: 1) } else { list_with(longest) }
    Cast { fay, ann, bo, list_id, id } = invited_to(list)
    if is_added {
      hand(ann, id, [line_of(longest)])
      expect_idea_whole(open_at(ann, "/pairs/{id}", width), longest)
      hand(bo, id, [])
    } else {
      expect_idea_whole(open_at(fay, "/lists/{list_id}", width), longest)
    }

    tab = open_at(ann, "/pairs/{id}", width)
    for mark in Mark.all {
      press_mark(tab, mark, longest)
      expect_idea_whole(tab, longest)
      expect_marks_beside(tab, longest)
    }
  })
}

test "a repeat is whole beside its tag, and in the results" with scenarios, test_tabs {
  play(() => {
    Cast { fay, ann, bo, id, .. } = invited_to(list_with(lodger))
    finish(ann, id, "nnnnnn")
    copy_id = create_list(fay, list_with(lodger))
    again = fay.send(inviting(copy_id, "Ann", "Bo"))
    tab = open_at(ann, "/pairs/{again}", each(320, 360, 1280))
    expect tab.has_text(css(".idea", showing: "Lodger"), "Asked before")
    expect_idea_whole(tab, lodger)

    for person in [ann, bo] { finish(person, again, "nnnnny") }
    expect becomes_true(5s, () => tab.is_visible("You both said yes"))
    expect_idea_whole(tab, lodger)
  })
}

// Drawn text would seldom fill a line, so these pieces are repeated. Some give a line nowhere to
// break, and the rest are wide, stacked or written from the right.
const pieces: [Str; 10] = [
  "W",
  "we would share it ",
  "https://example.com/plans?id=",
  "rent\u{a0}and\u{a0}bills",
  "two\nlines",
  "???",
  "家賃\u{3000}",
  "🌻",
  "We\u{323}\u{302}",
  "שכר דירה ",
]

type Piece = Int where 0 <= it < 10
type Quarters = Int where 0 <= it <= 4
type Width = Int where 320 <= it <= 1920

// `left_out` is how much shorter it is than the longest that's allowed.
data Wording { first: Piece, second: Piece, left_out: Quarters }

// The name at its start tells it from any other text on the screen.
fn Wording.text(self, name: Str, limit: Size) -> Text {
  var text = "{name} ", length = text.char_count()
  for character in "{pieces[@first]}{pieces[@second]}".repeat(limit).chars {
    if length >= limit - limit * @left_out / 4 { break }
    text.push_char(character)
    length += 1
  }

  text
}

data DrawnIdea { title: Wording, detail: Wording }

fn DrawnIdea.idea(self, name: Str) -> Idea {
  Idea {
    id: 0,
    title: @title.text("{name} title", 120),
    detail: @detail.text("{name} detail", 500),
  }
}

test "any idea is whole on every screen that shows it, at any width" (
  from_list: DrawnIdea,
  from_ann: DrawnIdea,
  width: Width,
) with scenarios, test_tabs {
  set_time_limit(5m)
  play(() => {
    (listed, added) = (from_list.idea("Fay's"), from_ann.idea("Her own"))
    Cast { fay, ann, bo, list_id, id } = invited_to(list_with(listed, additions: 1))
    expect_idea_whole(open_at(fay, "/lists/{list_id}", width), listed)
    hand(ann, id, [line_of(added)])
    tab = open_at(ann, "/pairs/{id}", width)
    expect_idea_whole(tab, added)

    hand(bo, id, [])
    expect becomes_true(5s, () => tab.is_visible("Review and seal"))
    for idea in [listed, added] {
      expect_idea_whole(tab, idea)
      expect_marks_beside(tab, idea)
    }

    // The form has Cat, Dinners, Fay's, Garden, Her own, Parties and Piano.
    for person in [ann, bo] { finish(person, id, "nnynynn") }
    expect becomes_true(5s, () => tab.is_visible("You both said yes"))
    for idea in [listed, added] { expect_idea_whole(tab, idea) }
  })
}
