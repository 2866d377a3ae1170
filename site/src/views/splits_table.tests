import test_tabs { css, open_tab }
import ../steps { enter }

with test_tabs

test "each mile has its hills, split, stop and clock" {
  tab = open_tab("/")
  expect tab.texts(css(".splits tbody tr")) == [
    "1 +20 8:37 8:37",
    "2 +20 8:38 17:15",
    "3 +160 9:23 26:38",
    "4 +80 −53 8:48 +0:20 35:46",
    "5 −107 8:13 43:59",
    "6 +30 8:40 52:39",
    "7 +245 9:52 +0:20 1:02:51",
    "8 +245 9:51 1:12:42",
    "9 −216 7:53 1:20:35",
    "10 −216 7:54 1:28:29",
    "11 +55 −108 8:30 +0:20 1:37:19",
    "12 +55 −62 8:38 1:45:57",
    "13 −124 8:09 1:54:06",
    "13.11 −14 0:54 at 8:09/mi 1:55:00",
  ]
  expect tab.texts(css(".total")) == ["1:54:00 running + 1:00 at water = 1:55:00"]
}

test "the longest race lists every kilometer" {
  tab = open_tab("/")
  tab.click("km")
  enter(tab, "Distance", "400")
  enter(tab, "Goal time", "399:59:59")
  expect tab.count(css(".splits .clock")) == 400
  expect tab.texts(css(".total")) == ["399:58:59 running + 1:00 at water = 399:59:59"]
}

test "an impossible goal has no splits" {
  tab = open_tab("/")
  enter(tab, "Goal time", each("0:00:30", "999:59:59"))
  expect tab.is_visible("No splits add up to this goal.")
  expect tab.count(css(".splits .clock")) == 0
}

test "a finish that's a step past a marker doesn't repeat its number" {
  tab = open_tab("/")
  enter(tab, "Distance", "6.214")
  tab.click("km")
  expect tab.texts(css(".splits .marker"))[9..] == ["10", "End"]
}

test "splits that break the limit say so" {
  tab = open_tab("/")
  expect not tab.is_visible(css(".over-limit"))
  enter(tab, "Goal time", "1:30")
  expect tab.is_visible(css(".over-limit"))
}
