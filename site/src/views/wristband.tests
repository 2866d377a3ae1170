import test_tabs { css, open_tab }
import ../steps { choose_example, enter }

with test_tabs

const pixels_per_mm = 96.0 / 25.4

test "the band has the clock at every marker, with its hills, stops and pins" {
  tab = open_tab("/")
  tab.click("Pins")
  tab.click("Pin a section")
  enter(tab, "Pace of pin 1", "11:00")
  expect tab.texts(css(".band .title")) == ["Ridge Road Half 1:55:00 by the mile"]
  expect tab.texts(css(".band li")) == [
    "1 8:25", "2 16:50", "3 ▲ 26:00", "4 34:55", "5 ▽ 42:55", "6 51:23", "7 ▲ 1:02:43",
    "8 ▲ 1:13:43", "9 ▽ 1:21:25", "10 ▽ 1:29:07", "11 ▽ 1:37:45", "12 1:46:10", "13 ▽ 1:54:08",
    "13.11 ▽ 1:55:00",
  ]
  expect tab.texts(css(".band li:has(.water) > :first-child")) == ["4", "7", "11"]
  expect tab.texts(css(".band li:has(.pin) > :first-child")) == ["7", "8"]
}

test "a long race runs on over columns and bands, with no marker lost" {
  tab = open_tab("/")
  choose_example(tab, "High Pass 50K")
  enter(tab, "Distance", "100")
  enter(tab, "Goal time", "14:00")
  expect tab.count(css(".band")) == 2 and tab.count(css(".band ol")) == 4
  expect tab.texts(css(".band li > :first-child")) == List.filled_by(100, i => "{i + 1}")
  expect tab.texts(css(".band .last")) == ["100 14:00:00"]
  tab.click("mi")
  tab.click("Half")
  expect tab.count(css(".band li")) == 14
}

test "a goal that's out of reach has no band to print" {
  tab = open_tab("/")
  expect tab.is_enabled("Print wristband")
  enter(tab, "Goal time", "1:30")
  expect tab.is_disabled("Print wristband") and tab.count(css(".band")) == 0
}

test "on paper there's just the band, long enough for a wrist" {
  tab = open_tab("/")
  choose_example(tab, each("Harbor Hill 10K", "Three Sisters Marathon"))
  tab.set_printing(true)
  expect not tab.is_visible(css("#chart, .race, .splits, .editors, h1"))
  band = tab.bounding_box(css(".band"))
  expect (band.height / pixels_per_mm).is_near(210.0, 0.5)
  expect 30.0 <= band.width / pixels_per_mm <= 33.0
}
