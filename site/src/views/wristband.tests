import test_tabs { BoundingBox, BrowserTab, css, open_tab }
import ../rules/checkpoints { Checkpoints }
import ../rules/examples { Example }
import ../rules/fixtures {
  late_valley, one_hill, per_km, pin_km, staged_valley, valley, with_checkpoints,
}
import ../rules/model { Model }
import ../rules/plan { BandKind, Plan, Stop }
import ../rules/profile { Point, Profile }
import ../rules/random_plans { random_plan }
import ../rules/units { kilometer, meter }
import ../steps { band_times, choose_example, enter, notice, open_plan, swap_plan }

with test_tabs

const pixels_per_mm = 96.0 / 25.4

test "the band has the clock at every marker, with its hills, stops and pins" {
  tab = open_tab("/")
  tab.click("Pins")
  tab.click("Pin a section")
  enter(tab, "Pace of pin 1", "11:00")
  expect tab.texts(css(".band .title")) == ["Ridge Road Half 1:55:00 by the mile"]
  expect tab.texts(css(".band li")) == [
    "1 8:25", "2 16:50", "3 ▲ 26:00", "4 34:55", "5 ▽ 42:55", "6 51:23", "7 ▲ 1:02:43",
    "8 ▲ 1:13:43", "9 ▽ 1:21:25", "10 ▽ 1:29:07", "11 ▽ 1:37:45", "12 1:46:10", "13 ▽ 1:54:08",
    "13.11 ▽ 1:55:00",
  ]
  expect tab.texts(css(".band li:has(.water) > :first-child")) == ["4", "7", "11"]
  expect tab.texts(css(".band li:has(.pin) > :first-child")) == ["7", "8"]
}

test "a stop of 0 seconds is marked, unless it's on the start or the finish line" {
  stops = [0, 4500, 7000, 10_000].map(at => Stop { at: at * meter, seconds: 0 })
  tab = open_plan(Plan { ..valley(50 * 60 + 48), limit: none, stops })
  expect tab.texts(css(".band li:has(.water) > :first-child")) == ["5", "7"]
  expect tab.texts(css(".splits tr:has(.stopped) .marker")) == ["5", "7"]
  expect tab.texts(css(".splits .stopped")) == ["+0:00", "+0:00"]
}

test "a long race runs on over columns and bands, with no marker lost" {
  tab = open_plan(Plan { ..Example.trail.plan(), checkpoints: Checkpoints() })
  enter(tab, "Distance", "100")
  enter(tab, "Goal time", "14:00")
  expect tab.count(css(".band")) == 2 and tab.count(css(".band ol")) == 4
  expect tab.texts(css(".band li > :first-child")) == List.filled_by(100, i => "{i + 1}")
  expect tab.texts(css(".band .last")) == ["100 14:00:00"]
  tab.click("mi")
  tab.click("Half")
  expect tab.count(css(".band li")) == 14
}

test "a goal that's out of reach has no band to print" {
  tab = open_tab("/")
  expect tab.is_enabled("Print wristband")
  enter(tab, "Goal time", "1:30")
  expect tab.is_disabled("Print wristband") and tab.count(css(".band")) == 0
}

// The notice, the print button, the band and the table all tell one story.
fn expect_a_band(tab: BrowserTab, is_in_reach: Bool) {
  headline = if tab.value("Never faster than") == "" { "No limit set." } else { "Within reach." }
  expect notice(tab).starts_with(headline) == is_in_reach
  expect tab.is_enabled("Print wristband") == is_in_reach
  expect (tab.count(css(".band")) > 0) == is_in_reach
  if not is_in_reach { return }

  times = band_times(tab)
  expect times == tab.texts(css(".splits .clock"))
  expect tab.texts(css(".band li > :first-child")) == tab.texts(css(".splits .marker"))
  expect tab.texts(css(".band .title b")).all(finish => finish == times.last())
}

fn pinned(to_km: Int, seconds: Int) -> Plan {
  var plan = one_hill()
  expect plan.pins.add(pin_km(0, to_km, seconds))
  plan
}

test "however a plan is out of reach, it has no band on the screen or on paper" {
  set_time_limit(120s)
  (plan, reason) = each(
    (Plan { ..one_hill(), limit: per_km(301) }, "Out of reach. It takes 4:33/km"),
    (Plan { ..one_hill(), limit: per_km(301), aim: :flat_pace }, "Over your limit. It takes"),
    (Plan { ..pinned(1, 239), limit: per_km(240) }, "Out of reach. You pinned 3:59/km"),
    (Plan { ..pinned(1, 239), limit: per_km(240), aim: :flat_pace }, "Over your limit. You pinned"),
    (Plan { ..one_hill(), goal: 26 }, "Out of reach. After any stops"),
    (Plan { ..pinned(5, 300), goal: 1375 }, "Out of reach. The whole course"),
    (Plan { ..pinned(5, 300), goal: 1377 }, "Too much time. The whole course"),
    (Plan { ..one_hill(), goal: 99_999 }, "Too much time. You couldn't"),
    (late_valley(), "Misses a cutoff."),
    (Plan { ..late_valley(), band: :by_checkpoint }, "Misses a cutoff."),
  )
  tab = open_plan(plan)
  expect notice(tab).starts_with(reason)
  expect_a_band(tab, false)

  // The browser's own Print command can't be turned off.
  tab.set_printing(true)
  expect tab.screen().lines()[1..] == ["There will be a wristband once the plan is within reach."]
}

test "the band keeps up with each change, and with undo" {
  tab = open_plan(Plan { ..one_hill(), limit: per_km(273), goal: 21 * 60 + 41 })
  expect_a_band(tab, true)
  enter(tab, "Goal time", "21:40")
  expect_a_band(tab, false)
  for (button, is_in_reach) in [
    ("Undo", true), ("Pin 1–2 km", false), (css(".notice button"), true), ("mi", true),
    ("Marathon", false), ("Predict my finish", true), ("Undo", false), ("Redo", true),
  ] {
    tab.click(button)
    expect_a_band(tab, is_in_reach)
  }
}

fn seconds_in(time: Str) -> Int {
  var seconds = 0
  for part in time.split(':') {
    seconds = seconds * 60 + (part.to_int() else panic("not a time"))
  }

  seconds
}

// Each plan replaces the last in one tab, so that anything left over from it would show.
test "on random plans, there's a band when the plain model says so, with the model's times" {
  set_time_limit(120s)
  tab = open_tab("/")
  for seed in 0..40 {
    plan = random_plan(u64(seed))
    swap_plan(tab, plan)
    plain = Model(plan)
    is_in_reach = plain.is_in_reach() else panic("none of these plans is a close call")
    expect_a_band(tab, is_in_reach)
    if not is_in_reach { continue }

    (times, markers) = (band_times(tab), model.markers(plan))
    expect times.size == markers.size
    for i, at in markers {
      expect plain.agrees_with(seconds_in(times[i]) - model.stopped(plan, 0, at), at)
    }
  }
}

test "on paper there's just the band, long enough for a wrist" {
  tab = open_tab("/")
  choose_example(tab, each("Harbor Hill 10K", "Three Sisters Marathon"))
  tab.set_printing(true)
  expect not tab.is_visible(css("#chart, .race, .splits, .editors, h1"))
  band = tab.bounding_box(css(".band"))
  expect (band.height / pixels_per_mm).is_near(210.0, 0.5)
  expect 30.0 <= band.width / pixels_per_mm <= 33.0
}

// What fits between the margins of both A4 and US Letter, in millimeters.
const sheet_width = 180.0

// Lays the page out for printing, as wide as it would be on paper.
fn on_paper(plan: Plan) -> BrowserTab {
  tab = open_plan(plan)
  tab.resize((sheet_width * pixels_per_mm).floor().to_int_clamped(), 940)
  tab.set_printing(true)
  tab
}

fn is_inside(inner: BoundingBox, outer: BoundingBox) -> Bool {
  outer.x <= inner.x
    and inner.x + inner.width <= outer.x + outer.width
    and outer.y <= inner.y
    and inner.y + inner.height <= outer.y + outer.height
}

fn expect_bands_to_cut_out(tab: BrowserTab, layout: [List<Int>], row_height: F64 = 5.4) {
  expect not tab.is_visible(css("#chart, .race, .splits, .editors, h1"))
  expect not tab.overflows_horizontally(css("html, .band, .band .title, .band li"))
  bands = tab.bounding_boxes(css(".band"))
  expect bands.size == layout.size
  for i, band in bands {
    expect (band.height / pixels_per_mm).is_near(210.0, 0.5)
    expect band.x >= 0.0 and (band.x + band.width) / pixels_per_mm <= sheet_width
    expect not bands[..i].any(other => other.overlaps(band))
    expect_columns(tab, ".band:nth-child({i + 1})", layout[i], row_height)
  }
}

// The columns stand side by side under the title. No row is cut off, or hidden under the tab when
// the band's ends are joined.
fn expect_columns(tab: BrowserTab, band: Str, sizes: [Int], row_height: F64) {
  paper = tab.bounding_box(css(band))
  (title, end) = (tab.bounding_box(css("{band} .title")), tab.bounding_box(css("{band} .tab")))
  expect end.height / pixels_per_mm >= 12.0

  var left = paper.x
  for i, size in sizes {
    column = "{band} ol:nth-child({i + 1})"
    (rows, times) = (tab.bounding_boxes(css("{column} li")), tab.bounding_boxes(css("{column} b")))
    expect rows.size == size

    var top = title.y + title.height
    for j, row in rows {
      expect is_inside(row, paper) and is_inside(times[j], row)
      expect row.x >= left and row.y.is_near(top, 0.1)
      expect (row.height / pixels_per_mm).is_near(row_height, 0.05)
      top = row.y + row.height
    }

    expect top <= end.y
    left = rows[0].x + rows[0].width
  }
}

test "a marathon in kilometers prints as one band of two columns" {
  tab = on_paper(Plan { ..Example.marathon.plan(), unit: :km })
  expect_bands_to_cut_out(tab, [[22, 21]])
  expect tab.texts(css(".band li:first-child > :first-child")) == ["1", "23"]
  expect tab.texts(css(".band .last")) == ["42.2 3:45:00"]
  expect 60.0 <= tab.bounding_box(css(".band")).width / pixels_per_mm <= 66.0
}

test "a race that just fills a column or a band prints whole, and so does one a step longer" {
  set_time_limit(120s)
  (meters, layout): (Int, List<List<Int>>) =
    each((27_000, [[27]]), (27_001, [[14, 14]]), (54_000, [[27, 27]]), (54_001, [[19, 19], [17]]))
  tab = on_paper(Plan { ..Example.trail.plan(), aim: :flat_pace, length: meters * meter })
  expect_bands_to_cut_out(tab, layout)
}

test "a race of 100 km prints as two bands side by side, each with its title" {
  tab = on_paper(Plan { ..Example.trail.plan(), length: 100 * kilometer, goal: 14 * 3600 })
  expect_bands_to_cut_out(tab, [[25, 25], [25, 25]])
  bands = tab.bounding_boxes(css(".band"))
  expect bands[0].y == bands[1].y and bands[0].x < bands[1].x
  expect tab.texts(css(".band .title"))
    == List.filled(2, Text("High Pass 50K 14:00:00 by the kilometer"))
}

fn slowest_race() -> Plan {
  var plan = Plan {
    ..pinned(400, 3600),
    name: "W".repeat(40),
    aim: :flat_pace,
    length: 399_990 * meter,
  }

  plan.profile =
    Profile([Point { at: 0, height: 0 }, Point { at: plan.length, height: 8000 * meter }])
  expect plan.space_stops(3999 * meter, 6 * 3600)
  plan
}

test "the longest race prints whole, with the longest name and times, and every sign on a row" {
  set_time_limit(120s)
  tab = on_paper(slowest_race())
  expect tab.texts(css(".band .last:has(.water):has(.pin)")) == ["399.99 ▲ 999:59:24"]
  expect_bands_to_cut_out(tab, List.filled_by(8, i => if i < 7 { [27, 27] } else { [22] }))
}

test "the band by checkpoint has each leaving time, and a drop where she stops" {
  tab = open_plan(staged_valley())
  tab.click("By checkpoint")
  expect tab.texts(css(".band .title")) == ["Ten K 52:12 by checkpoint"]
  expect tab.texts(css(".band li"))
    == ["Mill 7:15 1.5 km", "Bridge 25:10 5 km", "Gate 42:50 8.4 km", "Finish 52:12 10 km"]
  expect tab.texts(css(".band li:has(.water) .place")) == ["Bridge"]
  tab.click("Undo")
  expect_a_band(tab, true)
}

test "if no checkpoint counts, the band is by the kilometer" {
  tab = open_plan(Plan {
    ..staged_valley(),
    aim: :flat_pace,
    length: 1400 * meter,
    band: :by_checkpoint,
  })

  expect_a_band(tab, true)
  expect tab.is_visible("No checkpoint counts yet, so this is by the kilometer.")
}

test "the legend and the hint go by the band that she gets" {
  (by_marker, by_checkpoint) =
    ("▲ climb ▽ descent water pinned", "water Each time is when you leave.")
  (chosen, meters, legend, has_hint) = each(
    (BandKind.by_marker, 10_000, by_marker, false),
    (BandKind.by_marker, 1400, by_marker, false),
    (BandKind.by_checkpoint, 10_000, by_checkpoint, false),
    (BandKind.by_checkpoint, 1400, by_marker, true),
  )
  tab = open_plan(Plan { ..staged_valley(), aim: :flat_pace, length: meters * meter, band: chosen })
  expect tab.texts(css(".legend > span")).join(" ") == legend
  expect tab.is_visible("No checkpoint counts yet, so this is by the kilometer.") == has_hint
}

test "100 checkpoints print whole, no wider than the widest other band, with only names cut short" {
  set_time_limit(120s)
  plan = with_checkpoints(Plan { ..slowest_race(), start_time: 1439 }, 100, name: "W".repeat(24))
  tab = on_paper(plan)
  widest = tab.bounding_boxes(css(".band")).map(band => band.width).max() else panic("no band")
  swap_plan(tab, Plan { ..plan, band: :by_checkpoint })
  expect_bands_to_cut_out(
    tab,
    List.filled_by(9, i => if i < 8 { [12] } else { [5] }),
    row_height: 12.0,
  )
  expect tab.bounding_boxes(css(".band")).all(band => band.width <= widest)
  expect tab.overflows_horizontally(css(".band .place"))
  expect not tab.overflows_horizontally(css(".band li div, .band li b, .details span"))
  expect not tab.is_visible("By checkpoint")
}
