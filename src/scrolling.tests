// What the header, the tally and the bottom bar hide as a screen scrolls. These run in Chromium.
import test_tabs { BoundingBox, BrowserTab, css }
import server/scenarios
import ../share/ideas { Questionnaire }
import ../share/marks { Mark }
import ./helpers {
  Cast, encloses, finish, hand, housemates, invited_to, numbered_list, play, signed_in, withdrawing,
}

data Screen { tab: BrowserTab, width: F64, height: F64 }

fn Screen.new(tab: BrowserTab, width: Int, height: Int) -> Screen {
  tab.resize(width, height)
  Screen { tab, width: F64(width), height: F64(height) }
}

fn anns_form(list: Questionnaire, width: Int, height: Int) -> Screen {
  Cast { ann, id, .. } = invited_to(list)
  Screen(ann.open_tab("/pairs/{id}"), width, height)
}

const page = css("html")

fn Screen.scrolled(self) -> F64 { -@tab.bounding_box(page).y }
fn Screen.scroll(self, down: F64) { @tab.scroll_by(page, 0.0, down) }

// ## Marks that are out of sight

// The part of the window between the tally and the bottom bar, which a wide window doesn't have.
fn Screen.ideas_area(self) -> BoundingBox {
  (tally, bar) = (@tab.bounding_box(css(".tally")), @tab.bounding_box(css("nav")))
  top = max(0.0, tally.y + tally.height)
  bottom = if bar.y > top { min(bar.y, @height) } else { @height }
  BoundingBox { x: 0.0, y: top, width: @width, height: bottom - top }
}

fn Screen.expect_key_shows(self, key: Str, label: Str) {
  @tab.press(key)
  expect @tab.is_focused(label) and encloses(@ideas_area(), @tab.bounding_box(label))
}

test "a press between the header and the tally changes no mark" with scenarios, test_tabs {
  play(() => {
    (width, height, is_by_finger) = each((390, 700, true), (1280, 720, false))
    screen = anns_form(housemates(), width, height)
    tab = screen.tab
    tab.click("No: Foster a cat")
    screen.scroll(tab.bounding_box("Yes: Foster a cat").y - 40.0)
    yes = tab.bounding_box("Yes: Foster a cat")
    expect (yes.y - 40.0).abs() < 1.0

    (x, y) = (yes.x + yes.width / 2.0, screen.scrolled() + 56.0)
    if is_by_finger {
      tab.finger_down(page, x, y)
      tab.finger_up()
    } else {
      tab.point_at(page, x, y)
      tab.pointer_down()
      tab.pointer_up()
    }

    expect tab.attribute("No: Foster a cat", "aria-pressed") == "true"
    expect tab.is_visible("4 yeses left")
  })
}

test "on a phone, Tab and Shift+Tab bring each mark into view" with scenarios, test_tabs {
  set_time_limit(2m)
  play(() => {
    screen = anns_form(housemates(), 390, 700)
    labels = housemates().ideas.flat_map(it => Mark.all.map(mark => "{mark.label()}: {it.title}"))
    screen.tab.focus(css("summary"))
    for label in labels { screen.expect_key_shows("tab", label) }
    for label in labels.reversed()[1..] { screen.expect_key_shows("shift+tab", label) }
  })
}

type Width = Int where 320 <= it <= 1920
type Height = Int where 160 <= it <= 1200
type Limit = Int where 1 <= it <= 13
type Depth = Int where 0 <= it <= 200
type Column = left_edge | middle | right_edge

// The tally is taller if it has more coins.
fn list_allowing(limit: Limit) -> Questionnaire { numbered_list(39, limit, limit) }

// Runs the pointer down an idea's marks.
fn Screen.expect_reached_only_in_sight(self, idea: Str, column: Column) {
  (yes, no) = (@tab.bounding_box("Yes: {idea}"), @tab.bounding_box("No: {idea}"))
  (area, scrolled) = (@ideas_area(), @scrolled())
  x = match column {
    :left_edge => yes.x + 2.0
    :middle => yes.x + yes.width / 2.0
    :right_edge => no.x + no.width - 2.0
  }

  for down in 2..40 by 6 {
    y = yes.y + F64(down)
    if not (0.0 < y < @height - 1.0) { continue }
    @tab.point_at(page, x, scrolled + y)
    is_reached = @tab.count(css(".idea button:hover")) > 0
    if y < area.y - 1.0 or y > area.y + area.height + 1.0 { expect not is_reached }
    if column is :middle and area.y + 1.0 < y < area.y + area.height - 1.0 { expect is_reached }
  }
}

// `depth` is how far the marks are from the window's top, or from its bottom.
test "in any window, the pointer reaches just the marks that are in sight, and Tab shows each" (
  width: Width,
  height: Height,
  limit: Limit,
  depth: Depth,
  is_from_top: Bool,
  column: Column,
) with scenarios, test_tabs {
  set_time_limit(5m)
  play(() => {
    screen = anns_form(list_allowing(limit), width, height)
    top = F64(if is_from_top { depth - 20 } else { height - depth })
    screen.tab.focus(if is_from_top { "Willing: Idea 20" } else { "No: Idea 19" })
    screen.scroll(screen.tab.bounding_box("Yes: Idea 20").y - top)
    screen.expect_reached_only_in_sight("Idea 20", column)
    screen.expect_key_shows(if is_from_top { "shift+tab" } else { "tab" }, "Yes: Idea 20")
  })
}

// ## Short windows

// Not every element has a box to measure, but these cover all that a screen shows.
const blocks = css(
  "header, nav, footer, aside, form, div[class]:not(.table-toolbar-end), #notices, th, h1, h2, p, a, button"
)

// Scrolls a little, and returns how much of the height is covered by whatever didn't move.
fn Screen.height_that_stays_put(self) -> Int {
  (before, scrolled) = (@tab.bounding_boxes(blocks), @scrolled())
  @scroll(if scrolled > 10.0 { -10.0 } else { 10.0 })
  if @scrolled() == scrolled { return 0 }
  after = @tab.bounding_boxes(blocks)
  expect after.size == before.size

  var covered = Set<Int>()
  for i, box in before {
    if box != after[i] { continue }
    for y in 0..@height.to_int_clamped(0, 2000) {
      if box.y <= F64(y) + 0.5 < box.y + box.height { covered.add(y) }
    }
  }

  covered.size
}

fn Screen.expect_half_clear(self) { expect F64(@height_that_stays_put()) <= @height / 2.0 }

// Scrolls it to the middle of the window, where nothing may lie over it.
fn Screen.expect_reachable(self, target: Str) {
  was = @tab.bounding_box(target)
  @scroll(was.y + was.height / 2.0 - @height / 2.0)
  box = @tab.bounding_box(target)
  expect encloses(BoundingBox { x: 0.0, y: 0.0, width: @width, height: @height }, box)
  for y in [2.0, box.height - 2.0] { @tab.point_at(target, box.width / 2.0, y) }
}

test "zoomed in, Ann can read and mark every idea, and seal" with scenarios, test_tabs {
  set_time_limit(5m)
  play(() => {
    (width, height) = each((341, 162), (455, 216), (320, 160))
    screen = anns_form(housemates(), width, height)
    for position, idea in housemates().ideas {
      screen.expect_reachable(css(".words", showing: idea.title))
      screen.expect_reachable(css(".choices[aria-label='{idea.title}']"))
      screen.tab.click("{if position == 4 { "Yes" } else { "No" }}: {idea.title}")
      if position % 4 == 0 { screen.expect_half_clear() }
    }

    for target in [css(".tally"), "Home", "Account", "Sign out", "Leave this pair"] {
      screen.expect_reachable(target)
    }

    screen.tab.click("Review and seal")
    expect screen.tab.bounding_box(css("dialog")).height >= screen.height / 2.0
    screen.tab.click("Seal my form")
    expect screen.tab.is_visible("Sealed. Now it's up to Bo.")
  })
}

test "an upright phone keeps the tally in sight" with scenarios, test_tabs {
  play(() => {
    (width, height) = each((390, 700), (320, 450))
    screen = anns_form(housemates(), width, height)
    for title in ["Foster a cat", "Rent out the sofa to travelers"] {
      screen.scroll(screen.tab.bounding_box("No: {title}").y - screen.height / 2.0)
      tally = screen.tab.bounding_box(css(".tally"))
      expect 0.0 <= tally.y and tally.y + tally.height < screen.height / 2.0
      screen.expect_half_clear()
    }
  })
}

type Page =
  | welcome
  | home
  | account
  | people
  | list
  | new_list
  | hand_in
  | handed_in
  | form
  | sealed
  | withdrawn
  | results

fn open_page(shown: Page, limit: Limit) -> BrowserTab {
  list = Questionnaire {
    ..list_allowing(limit),
    additions: if shown is :hand_in | :handed_in { 1 } else { 0 },
  }

  Cast { fay, ann, bo, list_id, id } = invited_to(list)
  if shown is :handed_in { hand(ann, id, ["Bees"]) }
  if shown is :sealed | :withdrawn | :results { finish(ann, id, "y" + "n".repeat(38)) }
  if shown is :withdrawn { fay.send(withdrawing(fay, list_id, id)) }
  if shown is :results { finish(bo, id, "y" + "n".repeat(38)) }
  match shown {
    :welcome => test_tabs.open_tab("/")
    :home => ann.open_tab("/")
    :account => ann.open_tab("/account")
    :people => signed_in("admin").open_tab("/people")
    :list => fay.open_tab("/lists/{list_id}")
    :new_list => fay.open_tab("/new-list")
    else => ann.open_tab("/pairs/{id}")
  }
}

// Whatever is between a screen's first and last parts scrolls through the half that's clear.
fn Screen.expect_usable(self) {
  expect not @tab.overflows_horizontally(page)
  for label in ["Home", "People", "Account", "Sign out"] {
    if @tab.count(css(".shell > header :is(a, button)", text: label)) > 0 {
      @expect_reachable(css(".shell > header :is(a, button)", text: label))
    }
  }

  @expect_reachable(css("h1"))
  if @tab.is_visible("Leave this pair") { @expect_reachable("Leave this pair") }
  @scroll(@tab.bounding_box(page).height / 2.0 - @scrolled())
  @expect_half_clear()
}

type ShortHeight = Int where 160 <= it <= 600

test "on any screen in any window, half of the height is clear" (
  shown: Page,
  width: Width,
  height: ShortHeight,
  limit: Limit,
) with scenarios, test_tabs {
  set_time_limit(5m)
  play(() => Screen(open_page(shown, limit), width, height).expect_usable())
}

test "every screen can be used in the smallest window" with scenarios, test_tabs {
  set_time_limit(5m)
  play(() => Screen(open_page(Page.all[each(0..Page.all.size)], 12), 320, 160).expect_usable())
}

test "the links fit a short window's header on both sides of the look's width for phones"
    with scenarios, test_tabs {
  play(() => Screen(open_page(:people, 1), each(768, 769), 160).expect_usable())
}

test "the tallest tally leaves half of the height clear, and Tab stops below it"
    with scenarios, test_tabs {
  set_time_limit(5m)
  play(() => {
    screen = anns_form(list_allowing(12), 320, 160)
    for height in 160..=600 by 16 {
      resized = Screen(screen.tab, 320, height)
      resized.tab.focus("Willing: Idea 20")
      resized.scroll(resized.tab.bounding_box("Yes: Idea 20").y)
      resized.expect_half_clear()
      resized.expect_key_shows("shift+tab", "Yes: Idea 20")
    }
  })
}

test "messages leave half of the smallest window clear" with scenarios, test_tabs {
  play(() => {
    screen = anns_form(list_allowing(1), 320, 160)
    if each(true, false) {
      for idea in 0..3 { screen.tab.press_in("Yes: Idea {idea}", "enter") }
      expect screen.tab.count(css(".toast")) == 2
    } else {
      screen.tab.set_network(:offline)
      screen.tab.press_in("Yes: Idea 0", "enter")
      expect test_tabs.becomes_true(40s, () => screen.tab.is_visible(css("#notices")))
    }

    screen.expect_half_clear()
  })
}
