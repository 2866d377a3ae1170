import test_tabs { BrowserTab, css }
import ../rules/checkpoints { Checkpoints }
import ../rules/fixtures { staged_valley }
import ../rules/plan { Plan }
import ../steps { enter, open_plan }

with test_tabs

fn rows(tab: BrowserTab) -> List<Text> { tab.texts(css(".checkpoints tbody tr")) }

test "each checkpoint has its distance, its leg's hills and time, its arrival and its leaving" {
  expect rows(open_plan(staged_valley())) == [
    "Mill 1.5 −75 7:15 7:15 7:15",
    "Bridge 5 −25 17:25 24:40 25:10",
    "Gate 8.4 +20 17:40 42:50 42:50",
    "Finish 10 +80 9:22 52:12 52:12",
  ]
}

test "checkpoints change no split" {
  with_them = open_plan(staged_valley()).texts(css(".splits tr"))
  tab = open_plan(Plan { ..staged_valley(), checkpoints: Checkpoints() })
  expect tab.texts(css(".splits tr")) == with_them and tab.count(css(".checkpoints")) == 0
}

test "in miles the times are the same, and typing a stop's distance goes to the stop" {
  tab = open_plan(staged_valley())
  times = tab.texts(css(".leg, .arrival, .leaving"))
  tab.click("mi")
  expect tab.texts(css(".leg, .arrival, .leaving")) == times
  tab.click("Checkpoints")
  enter(tab, "Distance of checkpoint 2", "4")
  expect rows(tab)[1] == "Bridge 4 −82 25:06 32:21 32:21"
  enter(tab, "Distance of checkpoint 2", "3.11")
  expect rows(tab)[1] == "Bridge 3.11 −82 17:25 24:40 25:10"
}

test "there's no table on paper, without splits, or if no checkpoint counts" {
  tab = open_plan(staged_valley())
  expect tab.is_visible(css(".checkpoints"))
  tab.set_printing(true)
  expect not tab.is_visible(css(".checkpoints"))
  tab.set_printing(false)
  enter(tab, "Goal time", "0:00:30")
  expect tab.count(css(".checkpoints")) == 0
  tab.click("Predict my finish")
  enter(tab, "Distance", "1.5")
  expect rows(tab) == ["Mill 1.5 −75 7:15 7:15 7:15"]
  enter(tab, "Distance", "1.4")
  expect tab.count(css(".checkpoints")) == 0
}
