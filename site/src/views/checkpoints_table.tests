import test_tabs { BrowserTab, css }
import ../rules/checkpoints { Checkpoints }
import ../rules/fixtures { staged_valley, two_nights, with_checkpoints }
import ../rules/plan { Plan }
import ../rules/profile { Point, Profile }
import ../rules/units { kilometer, meter }
import ../steps { enter, open_plan }

with test_tabs

fn rows(tab: BrowserTab) -> List<Text> { tab.texts(css(".checkpoints tbody tr")) }

test "each checkpoint has its distance, its leg's hills and time, its arrival and its leaving" {
  expect rows(open_plan(staged_valley())) == [
    "Mill 1.5 −75 7:15 7:15 7:15",
    "Bridge 5 −25 17:25 24:40 25:10",
    "Gate 8.4 +20 17:40 42:50 42:50",
    "Finish 10 +80 9:22 52:12 52:12",
  ]
}

test "checkpoints change no split" {
  with_them = open_plan(staged_valley()).texts(css(".splits tr"))
  tab = open_plan(Plan { ..staged_valley(), checkpoints: Checkpoints() })
  expect tab.texts(css(".splits tr")) == with_them and tab.count(css(".checkpoints")) == 0
}

test "in miles the times are the same, and typing a stop's distance goes to the stop" {
  tab = open_plan(staged_valley())
  times = tab.texts(css(".leg, .arrival, .leaving"))
  tab.click("mi")
  expect tab.texts(css(".leg, .arrival, .leaving")) == times
  tab.click("Checkpoints")
  enter(tab, "Distance of checkpoint 2", "4")
  expect rows(tab)[1] == "Bridge 4 −82 25:06 32:21 32:21"
  enter(tab, "Distance of checkpoint 2", "3.11")
  expect rows(tab)[1] == "Bridge 3.11 −82 17:25 24:40 25:10"
}

test "there's no table on paper, without splits, or if no checkpoint counts" {
  tab = open_plan(staged_valley())
  expect tab.is_visible(css(".checkpoints"))
  tab.set_printing(true)
  expect not tab.is_visible(css(".checkpoints"))
  tab.set_printing(false)
  enter(tab, "Goal time", "0:00:30")
  expect tab.count(css(".checkpoints")) == 0
  tab.click("Predict my finish")
  enter(tab, "Distance", "1.5")
  expect rows(tab) == ["Mill 1.5 −75 7:15 7:15 7:15"]
  enter(tab, "Distance", "1.4")
  expect tab.count(css(".checkpoints")) == 0
}

test "with a start time, arrivals, leavings and cutoffs also show the time of day" {
  tab = open_plan(two_nights())
  tab.click("Checkpoints")
  enter(tab, "Cutoff at checkpoint 2", "13:00")
  expect tab.value("Cutoff at checkpoint 2") == "13:00:00" and tab.value("Start time") == "18:00"
  expect rows(tab) == [
    "Hut 30 6:00:00 6:00:00 00:00 +1 6:00:00 00:00 +1",
    "Lake 60 6:00:00 12:00:00 06:00 +1 12:30:00 06:30 +1 13:00:00 07:00 +1 +30:00",
    "Col 150.05 18:00:36 30:30:36 00:30 +2 30:30:36 00:30 +2",
    "Finish 160 1:59:24 32:30:00 02:30 +2 32:30:00 02:30 +2",
  ]

  enter(tab, "Start time", "0:00")
  expect tab.texts(css(".cutoff")) == ["13:00:00 13:00"]
  enter(tab, "Start time", "")
  expect tab.texts(css(".cutoff")) == ["13:00:00"]
  tab.click("Undo")
  expect tab.value("Start time") == "00:00"
}

test "long names, climbs and times aren't cut off, from a phone to a laptop" {
  set_time_limit(120s)
  var plan = Plan { ..two_nights(), unit: :mi, goal: 200 * 3600, band: :by_checkpoint }
  plan.profile =
    Profile(List.filled_by(17, i => Point { at: i * 10 * kilometer, height: i % 2 * 2000 * meter }))
  tab = open_plan(with_checkpoints(plan, 2, name: "W".repeat(24)))
  tab.click("Checkpoints")
  for width in [360, 600, 700, 1000, 1100, 1280] {
    tab.resize(width, 800)
    for part in ["html", ".panel", "[role=tablist]", ".input input", ".checkpoints :is(div, td)"] {
      expect (width, part, tab.overflows_horizontally(css(part))) == (width, part, false)
    }
  }
}
