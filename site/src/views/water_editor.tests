import test_tabs { css, open_tab }
import ../rules/fixtures { climb_to_the_gate }
import ../rules/plan { Stop }
import ../rules/units { kilometer }
import ../steps { enter, figures, leaving_times, open_plan, saved_plan }

with test_tabs

test "stops come out of the running time" {
  tab = open_tab("/")
  tab.click("Water")
  enter(tab, "Seconds at stop 2", "1:30")
  tab.click("Remove stop 1")
  tab.click("Add a stop")
  expect tab.value("Distance of stop 1") == "3.3" and tab.value("Seconds at stop 2") == "90"
  expect tab.texts(css(".total")) == ["1:52:50 running + 2:10 at water = 1:55:00"]

  tab.click("Space evenly")
  tab.click("Every 3 mi")
  expect tab.value("Distance of stop 4") == "12"
  expect tab.texts(css(".total")) == ["1:53:40 running + 1:20 at water = 1:55:00"]
}

test "shortening the race sets stops aside, and lengthening it brings them back" {
  tab = open_tab("/")
  tab.click("Water")
  tab.click("10K")
  expect tab.count(css(".entries .warning")) == 2 and figures(tab).at_water == "0:20"
  tab.click("Half")
  expect tab.count(css(".entries .warning")) == 0 and figures(tab).at_water == "1:00"
}

test "spacing the stops evenly replaces hers, unless that would leave none" {
  tab = open_plan(climb_to_the_gate())
  tab.click("Water")
  tab.click("Space evenly")
  tab.click("Every 10 km")
  expect tab.is_visible("Choose a spacing that gives this race from 1 to 100 stops.")
  expect saved_plan(tab) == climb_to_the_gate() and tab.is_disabled("Undo")

  tab.click("Space evenly")
  tab.click("Every 2 km")
  expect saved_plan(tab)?.stops == [2, 4, 6, 8].map(at => Stop { at: at * kilometer, seconds: 30 })
  expect leaving_times(tab) == ["48:57", "1:00:39"] and figures(tab).finish == "1:00:39"
}
