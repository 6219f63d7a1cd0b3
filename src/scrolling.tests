// What the header, the tally and the bottom bar hide as a screen scrolls. These run in Chromium.
import test_tabs { BoundingBox, BrowserTab, css }
import server/scenarios
import ../share/ideas { Idea, Questionnaire }
import ../share/marks { Mark }
import ./invitations { House }
import ./main { play }
import ./reading { encloses, invited_to }
import ./samples

fn housemates() -> Questionnaire { samples.all()[1] }

data Screen { tab: BrowserTab, width: F64, height: F64 }

fn Screen.new(tab: BrowserTab, width: Int, height: Int) -> Screen {
  tab.resize(width, height)
  Screen { tab, width: F64(width), height: F64(height) }
}

fn anns_form(list: Questionnaire, width: Int, height: Int) -> Screen {
  House { ann, id, .. } = invited_to(list)
  Screen(ann.open_tab("/pairs/{id}"), width, height)
}

const page = css("html")

fn Screen.scrolled(self) -> F64 { -@tab.bounding_box(page).y }
fn Screen.scroll(self, down: F64) { @tab.scroll_by(page, 0.0, down) }

// ## Marks that are out of sight

// The part of the window between the tally and the bottom bar, which a wide window doesn't have.
fn Screen.ideas_area(self) -> BoundingBox {
  (tally, bar) = (@tab.bounding_box(css(".tally")), @tab.bounding_box(css("nav")))
  top = max(0.0, tally.y + tally.height)
  bottom = if bar.y > top { min(bar.y, @height) } else { @height }
  BoundingBox { x: 0.0, y: top, width: @width, height: bottom - top }
}

// Goes through every mark by Tab, and back by Shift+Tab.
fn expect_marks_seen_by_keyboard(screen: Screen, list: Questionnaire) {
  labels = list.ideas.flat_map(idea => Mark.all.map(mark => "{mark.label()}: {idea.title}"))
  screen.tab.focus(css("summary"))
  for (key, order) in [
    ("tab", copy labels),
    ("shift+tab", labels.reversed()[1..].map(it => Text(it))),
  ] {
    for label in order {
      screen.tab.press(key)
      expect screen.tab.is_focused(label)
      expect encloses(screen.ideas_area(), screen.tab.bounding_box(label))
    }
  }
}

test "a press between the header and the tally changes no mark" with scenarios, test_tabs {
  play(() => {
    (width, height, is_by_finger) = each((390, 700, true), (1280, 720, false))
    screen = anns_form(housemates(), width, height)
    tab = screen.tab
    tab.click("No: Foster a cat")
    screen.scroll(tab.bounding_box("Yes: Foster a cat").y - 40.0)
    yes = tab.bounding_box("Yes: Foster a cat")
    expect (yes.y - 40.0).abs() < 1.0

    (x, y) = (yes.x + yes.width / 2.0, screen.scrolled() + 56.0)
    if is_by_finger {
      tab.finger_down(page, x, y)
      tab.finger_up()
    } else {
      tab.point_at(page, x, y)
      tab.pointer_down()
      tab.pointer_up()
    }

    expect tab.attribute("No: Foster a cat", "aria-pressed") == "true"
    expect tab.is_visible("4 yeses left")
  })
}

test "on a phone, Tab brings each mark into view" with scenarios, test_tabs {
  play(() => expect_marks_seen_by_keyboard(anns_form(housemates(), 390, 700), housemates()))
}

type Width = Int where 320 <= it <= 1920
type Height = Int where 520 <= it <= 1200
type Limit = Int where 1 <= it <= 13
type Nudge = Int where 0 <= it < 40

// The tally is taller if it has more coins.
fn list_allowing(limit: Limit) -> Questionnaire {
  ideas = List.filled_by(39, id => Idea { id, title: "Idea {id}" })
  Questionnaire { title: "Our plans", ideas, yeses: limit, willings: limit }
}

// Scrolls an idea's marks to `top`, and runs the pointer down the middle of one and both outer
// edges.
fn expect_reached_only_in_sight(screen: Screen, top: F64) {
  tab = screen.tab
  screen.scroll(tab.bounding_box("Yes: Idea 20").y - top)
  (yes, no) = (tab.bounding_box("Yes: Idea 20"), tab.bounding_box("No: Idea 20"))
  (area, scrolled, middle) = (screen.ideas_area(), screen.scrolled(), yes.x + yes.width / 2.0)
  for down in 2..40 by 6 {
    y = yes.y + F64(down)
    if not (0.0 < y < screen.height - 1.0) { continue }
    for x in [yes.x + 2.0, middle, no.x + no.width - 2.0] {
      tab.point_at(page, x, scrolled + y)
      is_reached = tab.count(css(".idea button:hover")) > 0
      if y < area.y - 1.0 or y > area.y + area.height + 1.0 { expect not is_reached }
      if x == middle and area.y + 1.0 < y < area.y + area.height - 1.0 { expect is_reached }
    }
  }
}

test "in any window, the pointer reaches just the marks that are in sight, and Tab shows each" (
  width: Width,
  height: Height,
  limit: Limit,
  nudge: Nudge,
) with scenarios, test_tabs {
  set_time_limit(5m)
  play(() => {
    list = list_allowing(limit)
    screen = anns_form(list, width, height)
    for top in [0, 40, 80, 120, 160, height - 80, height - 40] {
      expect_reached_only_in_sight(screen, F64(top + nudge - 20))
    }

    expect_marks_seen_by_keyboard(screen, Questionnaire { ..list, ideas: list.ideas[..12] })
  })
}
