import test_tabs { BrowserTab, css, open_tab }
import ../steps { Figures, choose_example, drawn_paces, enter, figures, middle_of, saved_plan }

with test_tabs

const chart = css("#chart")

// The point of the chart that's at this distance, and level with some element.
fn spot(tab: BrowserTab, miles: F64, level_with: Str) -> (F64, F64) {
  box = tab.bounding_box(chart)
  start = middle_of(tab, css(".marker-label", text: "0")).0
  tenth_mile = middle_of(tab, css(".marker-label", text: "10")).0
  (start + (tenth_mile - start) * miles / 10.0 - box.x, middle_of(tab, level_with).1 - box.y)
}

fn label(text: Str) -> Text { css("#chart text", text: text) }

fn point_to(tab: BrowserTab, miles: F64, level_with: Str) {
  (x, y) = spot(tab, miles, level_with)
  tab.point_at(chart, x, y)
}

fn start_slowing_the_descent(tab: BrowserTab) {
  point_to(tab, 9.0, css(".bar:nth-of-type(6) line"))
  tab.pointer_down()
  point_to(tab, 9.0, label("9:00"))
}

test "pointing at the course reads out that place" {
  tab = open_tab("/")
  point_to(tab, 7.0, label("600"))
  expect tab.texts(css(".readout")) == ["7 mi · 515 ft · 4.6% · 9:52/mi · 1:02:51"]
  point_to(tab, 13.15, label("600"))
  expect tab.texts(css(".readout")) == ["13.11 mi · 130 ft · -2.4% · 8:09/mi · 1:55:00"]
}

test "dragging a pace down pins it, as one step to undo" {
  tab = open_tab("/")
  start_slowing_the_descent(tab)
  point_to(tab, 9.0, label("10:00"))
  point_to(tab, 9.0, label("9:00"))
  tab.pointer_up()

  // A pixel is more than a second. At 9:00, the other 5,490 seconds go to 11.071 flat miles.
  expect ["8:59", "9:00", "9:01"].has(drawn_paces(tab)[5])
  expect figures(tab) is Figures { finish: "1:55:00", flat_pace: "8:16/mi", .. }
  tab.click("Pins")
  expect (tab.value("Start of pin 1"), tab.value("End of pin 1")) == ("8", "10.5")
  tab.click("Undo")
  expect drawn_paces(tab)[5] == "7:53" and tab.is_disabled("Undo")
}

test "a pin's end can be dragged, and a double click unpins it" {
  tab = open_tab("/")
  tab.click("Pins")
  tab.click("Pin a section")
  point_to(tab, 8.0, css(".pin-end"))
  tab.pointer_down()
  point_to(tab, 9.5, css(".pin-end"))
  point_to(tab, 5.0, css(".pin-end"))
  tab.pointer_up()
  expect (tab.value("End of pin 1"), tab.value("Pace of pin 1")) == ("9.5", "10:22")

  point_to(tab, 7.0, css(".pin-end"))
  tab.double_click(chart)
  expect tab.count(css(".bar.pinned")) == 0
}

test "a click, or a drag that's canceled, changes nothing" {
  tab = open_tab("/")
  point_to(tab, 9.0, label("7:53"))
  tab.pointer_down()
  tab.pointer_up()
  start_slowing_the_descent(tab)
  expect tab.count(css(".bar.pinned")) == 1
  tab.press("escape")
  point_to(tab, 9.0, label("10:00"))
  tab.pointer_up()
  expect tab.count(css(".bar.pinned")) == 0 and tab.is_disabled("Undo")
}

test "a change from another tab ends a drag, and isn't overwritten" {
  (tab, other) = (open_tab("/"), open_tab("/"))
  start_slowing_the_descent(tab)
  enter(other, "Goal time", "2:00:00")
  point_to(tab, 9.0, label("10:00"))
  tab.pointer_up()
  expect figures(tab).finish == "2:00:00" and tab.count(css(".bar.pinned")) == 0
}

test "a finger drags too, unless it's interrupted" {
  is_interrupted = each(false, true)
  tab = open_tab("/")
  (x, y) = spot(tab, 9.0, label("7:53"))
  tab.finger_down(chart, x, y)
  tab.finger_move(chart, x, y + 50.0)
  if is_interrupted { tab.cancel_touch() } else { tab.finger_up() }
  expect tab.count(css(".bar.pinned")) == if is_interrupted { 0 } else { 1 }
}

test "on a flat course, a drag pins one mile" {
  tab = open_tab("/")
  choose_example(tab, "A flat course to draw on")
  tab.click("Pins")
  point_to(tab, 4.3, css(".bar line"))
  tab.pointer_down()
  point_to(tab, 4.3, label("9:00"))
  tab.pointer_up()
  expect (tab.value("Start of pin 1"), tab.value("End of pin 1")) == ("4", "5")
}

test "points and stops can be dragged, and a double click adds a point" {
  tab = open_tab("/")
  point_to(tab, 3.5, label("400"))
  tab.pointer_down()
  point_to(tab, 3.0, label("400"))
  tab.pointer_up()
  expect (tab.value("Distance of point 3"), tab.value("Elevation of point 3")) == ("3", "400")

  // A pixel is five feet.
  point_to(tab, 1.0, label("600"))
  tab.double_click(chart)
  expect tab.value("Distance of point 2") == "1"
  expect tab.value("Elevation of point 2").to_int() is some(594..=606)

  point_to(tab, 6.5, css(".drop:first-of-type"))
  tab.pointer_down()
  point_to(tab, 8.0, label("200"))
  tab.pointer_up()
  tab.click("Water")
  expect tab.value("Distance of stop 2") == "8"
}

test "a double click on any point or drop leaves the hills as they were" {
  tab = open_tab("/")
  tab.click(each("km", "mi"))
  (before, box) = (saved_plan(tab), tab.bounding_box(chart))
  knobs = tab.bounding_boxes(css(".knob"))
  expect knobs.size == 12
  for knob in knobs {
    tab.point_at(chart, knob.x + 13.0 - box.x, knob.y + 11.0 - box.y)
    tab.double_click(chart)
    expect tab.count(css(".knob.point")) == 9 and saved_plan(tab) == before
  }
}

test "a drag that starts before an entry is finished keeps both" {
  tab = open_tab("/")
  tab.type("Goal time", "1:54:00")
  start_slowing_the_descent(tab)
  tab.pointer_up()
  plan = saved_plan(tab) else panic("the plan has changed")
  expect plan.goal == 114 * 60 and plan.pins.all.size == 1
}

test "a drag straight after retyping the text that was there keeps both too" {
  tab = open_tab("/")
  tab.type("Distance", tab.value("Distance"))
  start_slowing_the_descent(tab)
  tab.pointer_up()
  plan = saved_plan(tab) else panic("the plan has changed")

  // The half marathon showed as 13.109 miles, which is 61 cm shorter.
  expect plan.length == 21_096_890 and plan.pins.all.size == 1
}
