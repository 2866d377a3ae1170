import test_tabs { BrowserTab, css, open_tab }
import ../rules/fixtures { steady_climb }
import ../steps { drawn_paces, figures, middle_of, open_plan }

with test_tabs

const gentle_climb = "Percent of extra time on a +5% slope"

// The paces on the opening course if a 5% climb takes 12% longer, and not 17%.
const climbers_paces: List<Text> = ["8:42", "9:15", "8:19", "8:45", "9:35", "7:59", "9:03", "8:16"]

fn open_curve() -> BrowserTab {
  tab = open_tab("/")
  tab.click("Slope curve")
  tab
}

test "a strong climber slows less on the hills" {
  tab = open_curve()
  tab.click("Strong climber")
  expect drawn_paces(tab) == climbers_paces
}

test "the arrow keys move a knot" {
  tab = open_curve()
  for _ in 0..5 { tab.press_in(gentle_climb, "down") }
  expect drawn_paces(tab) == climbers_paces
  expect tab.attribute("Typical", "aria-pressed") == "false"
}

test "Page Up and Page Down move a knot by ten" {
  (key, change, finish) = each(("pageup", "27", "1:03:30"), ("pagedown", "7", "53:30"))
  tab = open_plan(steady_climb())
  tab.click("Slope curve")
  expect tab.attribute(gentle_climb, "aria-valuenow") == "17"
  tab.press_in(gentle_climb, key)
  expect tab.attribute(gentle_climb, "aria-valuenow") == change and figures(tab).finish == finish
}

test "dragging moves a knot, unless Escape cancels it" {
  (key, change) = each(("shift", "12"), ("escape", "17"))
  tab = open_curve()
  tab.point_at(css("#curve"), 195.0, y_of(17))
  tab.pointer_down()
  tab.point_at(css("#curve"), 195.0, y_of(12))
  expect drawn_paces(tab) == climbers_paces
  tab.press(key)
  tab.pointer_up()
  tab.point_at(css("#curve"), 195.0, y_of(50))
  expect tab.attribute(gentle_climb, "aria-valuenow") == change
}

test "the course's own grades are shaded, from -4.09% to 4.64%" {
  tab = open_curve()
  flat = middle_of(tab, css("#curve .axis", text: "0%")).0
  percent = (middle_of(tab, css("#curve .axis", text: "+10%")).0 - flat) / 10.0
  shade = tab.bounding_box(css("#curve .course"))
  expect shade.x.is_near(flat - 4.09 * percent, 1.5)
  expect (shade.x + shade.width).is_near(flat + 4.64 * percent, 1.5)
}
