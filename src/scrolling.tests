// What the header, the tally and the bottom bar hide as a screen scrolls. These run in Chromium.
import test_tabs { BoundingBox, BrowserTab, css }
import server/scenarios
import ../share/ideas { Idea, Questionnaire }
import ../share/marks { Mark }
import ./invitations { House }
import ./main { play }
import ./reading { encloses, invited_to }
import ./samples

fn housemates() -> Questionnaire { samples.all()[1] }

data Screen { tab: BrowserTab, width: F64, height: F64 }

fn Screen.new(tab: BrowserTab, width: Int, height: Int) -> Screen {
  tab.resize(width, height)
  Screen { tab, width: F64(width), height: F64(height) }
}

fn anns_form(list: Questionnaire, width: Int, height: Int) -> Screen {
  House { ann, id, .. } = invited_to(list)
  Screen(ann.open_tab("/pairs/{id}"), width, height)
}

const page = css("html")

fn Screen.scrolled(self) -> F64 { -@tab.bounding_box(page).y }
fn Screen.scroll(self, down: F64) { @tab.scroll_by(page, 0.0, down) }

// ## Marks that are out of sight

// The part of the window between the tally and the bottom bar, which a wide window doesn't have.
fn Screen.ideas_area(self) -> BoundingBox {
  (tally, bar) = (@tab.bounding_box(css(".tally")), @tab.bounding_box(css("nav")))
  top = max(0.0, tally.y + tally.height)
  bottom = if bar.y > top { min(bar.y, @height) } else { @height }
  BoundingBox { x: 0.0, y: top, width: @width, height: bottom - top }
}

fn Screen.expect_key_shows(self, key: Str, label: Str) {
  @tab.press(key)
  expect @tab.is_focused(label) and encloses(@ideas_area(), @tab.bounding_box(label))
}

test "a press between the header and the tally changes no mark" with scenarios, test_tabs {
  play(() => {
    (width, height, is_by_finger) = each((390, 700, true), (1280, 720, false))
    screen = anns_form(housemates(), width, height)
    tab = screen.tab
    tab.click("No: Foster a cat")
    screen.scroll(tab.bounding_box("Yes: Foster a cat").y - 40.0)
    yes = tab.bounding_box("Yes: Foster a cat")
    expect (yes.y - 40.0).abs() < 1.0

    (x, y) = (yes.x + yes.width / 2.0, screen.scrolled() + 56.0)
    if is_by_finger {
      tab.finger_down(page, x, y)
      tab.finger_up()
    } else {
      tab.point_at(page, x, y)
      tab.pointer_down()
      tab.pointer_up()
    }

    expect tab.attribute("No: Foster a cat", "aria-pressed") == "true"
    expect tab.is_visible("4 yeses left")
  })
}

test "on a phone, Tab and Shift+Tab bring each mark into view" with scenarios, test_tabs {
  set_time_limit(2m)
  play(() => {
    screen = anns_form(housemates(), 390, 700)
    labels = housemates().ideas.flat_map(it => Mark.all.map(mark => "{mark.label()}: {it.title}"))
    screen.tab.focus(css("summary"))
    for label in labels { screen.expect_key_shows("tab", label) }
    for label in labels.reversed()[1..] { screen.expect_key_shows("shift+tab", label) }
  })
}

type Width = Int where 320 <= it <= 1920
type Height = Int where 520 <= it <= 1200
type Limit = Int where 1 <= it <= 13
type Depth = Int where 0 <= it <= 200
type Column = left_edge | middle | right_edge

// The tally is taller if it has more coins.
fn list_allowing(limit: Limit) -> Questionnaire {
  ideas = List.filled_by(39, id => Idea { id, title: "Idea {id}" })
  Questionnaire { title: "Our plans", ideas, yeses: limit, willings: limit }
}

// Runs the pointer down an idea's marks.
fn Screen.expect_reached_only_in_sight(self, idea: Str, column: Column) {
  (yes, no) = (@tab.bounding_box("Yes: {idea}"), @tab.bounding_box("No: {idea}"))
  (area, scrolled) = (@ideas_area(), @scrolled())
  x = match column {
    :left_edge => yes.x + 2.0
    :middle => yes.x + yes.width / 2.0
    :right_edge => no.x + no.width - 2.0
  }

  for down in 2..40 by 6 {
    y = yes.y + F64(down)
    if not (0.0 < y < @height - 1.0) { continue }
    @tab.point_at(page, x, scrolled + y)
    is_reached = @tab.count(css(".idea button:hover")) > 0
    if y < area.y - 1.0 or y > area.y + area.height + 1.0 { expect not is_reached }
    if column is :middle and area.y + 1.0 < y < area.y + area.height - 1.0 { expect is_reached }
  }
}

// `depth` is how far the marks are from the window's top, or from its bottom.
test "in any window, the pointer reaches just the marks that are in sight, and Tab shows each" (
  width: Width,
  height: Height,
  limit: Limit,
  depth: Depth,
  is_from_top: Bool,
  column: Column,
) with scenarios, test_tabs {
  set_time_limit(5m)
  play(() => {
    screen = anns_form(list_allowing(limit), width, height)
    top = F64(if is_from_top { depth - 20 } else { height - depth })
    screen.tab.focus(if is_from_top { "Willing: Idea 20" } else { "No: Idea 19" })
    screen.scroll(screen.tab.bounding_box("Yes: Idea 20").y - top)
    screen.expect_reached_only_in_sight("Idea 20", column)
    screen.expect_key_shows(if is_from_top { "shift+tab" } else { "tab" }, "Yes: Idea 20")
  })
}
