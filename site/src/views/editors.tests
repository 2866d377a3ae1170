import test_tabs { css, open_tab }
import ../rules/fixtures { evenly_spaced, gpx_track }
import ../steps { Figures, choose_example, drawn_paces, enter, figures }

with test_tabs

test "a hill that's typed in slows the climb and speeds the descent" {
  tab = open_tab("/")
  choose_example(tab, "A flat course to draw on")
  tab.click("km")
  tab.click("10K")
  expect tab.is_visible("This is past the finish.")
  enter(tab, "Distance of point 2", "10")
  tab.click("Add a point")
  expect tab.value("Distance of point 2") == "5"
  enter(tab, "Elevation of point 2", "250")

  // At 5% each way, that's as hard as 5 * 1.17 + 5 * 0.91 = 10.4 flat kilometers.
  enter(tab, "Goal time", "52:00")
  expect drawn_paces(tab) == ["5:51", "4:33"]
  expect figures(tab) == Figures {
    finish: "52:00",
    flat_pace: "5:00/km",
    average: "5:12/km",
    climb: "250 m",
    at_water: "0:00",
  }
}

test "a point that's moved past others takes its row and the focus with it" {
  tab = open_tab("/")
  tab.type("Distance of point 2", "5.5")
  tab.press("tab")
  expect tab.value("Elevation of point 4") == "160"
  expect tab.is_focused("Elevation of point 4")
}

test "two points can't be at one distance" {
  tab = open_tab("/")
  enter(tab, "Distance of point 2", each("5", "13.1"))
  expect tab.is_visible("There's already a point at that distance.")
  expect tab.value("Distance of point 2") == "2"
}

test "with every point removed, the course is flat" {
  tab = open_tab("/")
  for _ in 0..9 { tab.click("Remove point 1") }
  expect tab.is_visible("With no elevation points, the course is flat.")
  expect drawn_paces(tab) == ["8:42"]
}

test "stops come out of the running time" {
  tab = open_tab("/")
  tab.click("Water")
  enter(tab, "Seconds at stop 2", "1:30")
  tab.click("Remove stop 1")
  tab.click("Add a stop")
  expect tab.value("Distance of stop 1") == "3.3" and tab.value("Seconds at stop 2") == "90"
  expect tab.texts(css(".total")) == ["1:52:50 running + 2:10 at water = 1:55:00"]

  tab.click("Space evenly")
  tab.click("Every 3 mi")
  expect tab.value("Distance of stop 4") == "12"
  expect tab.texts(css(".total")) == ["1:53:40 running + 1:20 at water = 1:55:00"]
}

test "shortening the race sets stops aside, and lengthening it brings them back" {
  tab = open_tab("/")
  tab.click("Water")
  tab.click("10K")
  expect tab.count(css(".entries .warning")) == 2 and figures(tab).at_water == "0:20"
  tab.click("Half")
  expect tab.count(css(".entries .warning")) == 0 and figures(tab).at_water == "1:00"
}

test "a GPX file sets the distance and the hills" {
  tab = open_tab("/")
  tab.click("km")
  tab.add_file(
    "course.gpx",
    "application/gpx+xml",
    gpx_track(evenly_spaced(List.filled_by(181, i => 500 - 3 * (i - 90).abs()))).bytes,
  )
  tab.drop_files("Open a GPX file", ["course.gpx"])
  expect tab.value("Distance") == "20.015" and figures(tab).climb == "270 m"
  expect tab.count(css(".entries li")) == 3
}

test "a file that isn't GPX changes nothing" {
  tab = open_tab("/")
  tab.add_file("notes.gpx", "text/plain", "Pack socks.".bytes)
  tab.type(css("input[type=file]"), "notes.gpx")
  expect tab.is_visible("That file has no GPX track or route in it.") and tab.is_disabled("Undo")
}
