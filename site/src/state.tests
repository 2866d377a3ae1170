import test_tabs { css, open_tab }
import ./rules/broken_plans { broken_plans, sound_plan }
import ./rules/fixtures { largest }
import ./rules/plan { Plan }
import ./steps { choose_example, enter, figures, open_plan, open_saved }

with test_tabs

test "the whole plan outlasts a reload" {
  tab = open_tab("/")
  choose_example(tab, "High Pass 50K")
  enter(tab, "Race name", "My ultra")
  tab.click("Pin 2–3 km")
  before = figures(tab)
  tab.reload()
  expect figures(tab) == before and tab.value("Race name") == "My ultra"
}

test "an entry in any field outlasts a reload, even without Enter" {
  (button, field, text) = each(
    ("Hills", "Race name", "My half"),
    ("Hills", "Distance", "12"),
    ("Hills", "Goal time", "2:10:00"),
    ("Hills", "Never faster than", ""),
    ("Hills", "Fade", "12"),
    ("Hills", "Distance of point 2", "1.5"),
    ("Hills", "Elevation of point 2", "200"),
    ("Water", "Distance of stop 1", "3"),
    ("Water", "Seconds at stop 1", "45"),
    ("Pins", "Start of pin 1", "1"),
    ("Pins", "End of pin 1", "4"),
    ("Pins", "Pace of pin 1", "10:30"),
    ("Predict my finish", "Pace on the flat", "9:00"),
  )
  tab = open_tab("/")
  tab.click("Pin 2–3 mi")
  tab.click(button)
  expect tab.value(field) != text
  tab.type(field, text)
  tab.reload()
  tab.click(button)
  expect tab.value(field) == text
}

test "each change is one step to undo, and a refused one is none" {
  tab = open_tab("/")
  enter(tab, "Goal time", "2:00:00")
  enter(tab, "Distance of point 2", "5")
  choose_example(tab, "Harbor Hill 10K")
  tab.click("Open it")
  tab.press("ctrl+z")
  expect figures(tab).finish == "2:00:00"
  tab.click("Undo")
  expect figures(tab).finish == "1:55:00" and tab.is_disabled("Undo")
  tab.click("Redo")
  expect figures(tab).finish == "2:00:00"
}

test "two tabs build on each other's changes, and neither undoes the other's" {
  (first, second) = (open_tab("/"), open_tab("/"))
  second.type("Race name", "Shared")
  enter(first, "Goal time", "2:00:00")
  second.press("enter")
  for tab in [first, second] {
    expect (tab.value("Goal time"), tab.value("Race name")) == ("2:00:00", "Shared")
  }

  expect first.is_disabled("Undo") and second.is_enabled("Undo")
}

test "a damaged save gives the example" {
  tab = open_saved(`{"length": -1}`)
  expect figures(tab).finish == "1:55:00"
}

fn name_after_saving(text: Str) -> Text {
  tab = open_saved(text)
  name = tab.value("Race name")
  tab.close()
  name
}

test "a saved plan that breaks a rule gives the example too" {
  set_time_limit(5m)
  expect name_after_saving(sound_plan) == "Sound"
  for (fault, text) in broken_plans() {
    expect (fault, name_after_saving(text)) == (fault, "Ridge Road Half")
  }
}

test "the page still calculates when it can't save" {
  tab = open_tab("/")
  tab.set_storage_full(true)
  enter(tab, "Goal time", "2:00:00")
  expect figures(tab).finish == "2:00:00"
}

test "the largest plan opens, and can be brought within reach" {
  set_time_limit(120s)
  tab = open_plan(Plan { ..largest(), fade: each(0, 50) })
  tab.click(css(".notice button"))
  expect tab.count(css(".band li")) == 400
  expect tab.texts(css(".band .last b")) == [tab.value("Goal time")]
}
