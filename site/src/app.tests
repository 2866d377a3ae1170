import test_tabs { BrowserTab, css, open_tab }
import ./steps { Figures, band_times, choose_example, enter, figures, notice }

with test_tabs

// The opening course is 13.109 miles long, and as hard as 13.387 flat ones.
test "the page opens on a worked example" {
  expect figures(open_tab("/")) == Figures {
    finish: "1:55:00",
    flat_pace: "8:31/mi",
    average: "8:42/mi",
    climb: "910 ft",
    at_water: "1:00",
  }
}

test "the example in README.md runs as it's shown" {
  tab = open_tab("/")
  choose_example(tab, "A flat course to draw on")
  tab.click("km")
  tab.click("10K")
  enter(tab, "Distance of point 2", "10")
  tab.click("Add a point")
  enter(tab, "Elevation of point 2", "250")
  enter(tab, "Goal time", "52:00")
  enter(tab, "Never faster than", "4:30")
  expect notice(tab) == "Within reach. Your fastest stretch is 4:33/km for 5–10 km."
  expect band_times(tab).join(" ") == "5:51 11:42 17:33 23:24 29:15 33:48 38:21 42:54 47:27 52:00"
  expect tab.is_enabled("Print wristband")
}

test "a goal in hours and minutes is written back in full" {
  tab = open_tab("/")
  enter(tab, "Goal time", "2:00")
  expect tab.value("Goal time") == "2:00:00"
  expect figures(tab) is Figures { finish: "2:00:00", flat_pace: "8:53/mi", average: "9:05/mi", .. }
}

test "a flat pace predicts the finish, and the goal is kept meanwhile" {
  tab = open_tab("/")
  tab.click("Predict my finish")
  enter(tab, "Pace on the flat", "8:00")
  expect tab.is_visible("Predicted finish")
  expect figures(tab) is Figures { finish: "1:48:06", flat_pace: "8:00/mi", .. }
  tab.click("Aim for a time")
  expect figures(tab).finish == "1:55:00"
}

fn below_the_top_bar(tab: BrowserTab) -> Text { tab.screen().lines()[2..].join("\n") }

test "switching units converts every figure, and back again" {
  tab = open_tab("/")
  in_miles = below_the_top_bar(tab)
  tab.click("km")
  expect figures(tab) == Figures {
    finish: "1:55:00",
    flat_pace: "5:17/km",
    average: "5:24/km",
    climb: "277 m",
    at_water: "1:00",
  }

  expect tab.value("Never faster than") == "4:30"
  tab.click("mi")
  expect below_the_top_bar(tab) == in_miles
}

test "a mistyped entry is explained, and changes nothing" {
  (field, reason) = each(
    ("Goal time", "Enter a time such as 1:55:00 or 24:30."),
    ("Distance", "Enter a distance from 0.1 to 248 miles."),
    ("Never faster than", "Enter a pace such as 8:30, from 1:37 to 96:33."),
  )
  tab = open_tab("/")
  before = (tab.value(field), figures(tab))
  enter(tab, field, "1:75")
  expect tab.is_visible(reason)
  expect (tab.value(field), figures(tab)) == before
}

test "an example or a standard distance fills the form" {
  tab = open_tab("/")
  choose_example(tab, "Harbor Hill 10K")
  expect tab.value("Distance") == "10" and tab.value("Goal time") == "50:00"
  tab.click("Marathon")
  expect tab.value("Distance") == "42.195"
}

test "nothing is cut off, from a phone to a laptop" {
  tab = open_tab("/")
  tab.resize(each(360, 800, 1280), 800)
  choose_example(tab, "High Pass 50K")
  tab.click("Pins")
  tab.click("Pin a section")
  expect not tab.overflows_horizontally(css("html, .panel, .input input, .band"))
  (table, panel) = (tab.bounding_box(css(".splits table")), tab.bounding_box(css(".splits")))
  expect table.x + table.width <= panel.x + panel.width
}

test "the page survives being used at random" {
  set_time_limit(120s)
  open_tab("/").run_random_steps(120)
}
