import test_tabs { BrowserTab, css, open_tab }
import ../rules/fixtures { pin_km, valley }
import ../rules/random_plans { random_plan }
import ../steps { drawn_paces, enter, middle_of, open_plan, swap_plan, tab_to_chart }

with test_tabs

fn axis_label(tab: BrowserTab, text: Str) -> (F64, F64) {
  middle_of(tab, css("#chart .axis", text: text))
}

test "each slope has its pace written beneath it" {
  expect drawn_paces(open_tab("/"))
    == ["8:37", "9:24", "8:12", "8:41", "9:52", "7:53", "9:07", "8:09"]
}

test "the summit, the paces and the stops line up with the axes" {
  tab = open_tab("/")
  (y_600, y_800) = (axis_label(tab, "600").1, axis_label(tab, "800").1)
  big_climb = tab.bounding_boxes(css("#chart polygon.uphill"))[3]
  expect big_climb.y.is_near(y_600 + (y_800 - y_600) * 160.0 / 200.0, 1.5)
  expect big_climb.x.is_near(axis_label(tab, "6").0, 1.0)
  expect (big_climb.x + big_climb.width).is_near(axis_label(tab, "8").0, 1.0)

  (y_9, y_10) = (axis_label(tab, "9:00").1, axis_label(tab, "10:00").1)
  bar = tab.bounding_boxes(css(".bar rect"))[4]
  expect bar.y.is_near(y_9 + (y_10 - y_9) * 52.0 / 60.0, 1.5)
  expect bar.x.is_near(big_climb.x, 0.5) and bar.width.is_near(big_climb.width, 0.5)
  expect middle_of(tab, css("line.limit")).1.is_near(y_9 - (y_10 - y_9) * 1.75, 1.5)

  drops = tab.bounding_boxes(css("#chart .drop")).map(box => box.x + box.width / 2.0)
  expect drops.size == 3 and drops[1].is_near(big_climb.x + big_climb.width / 4.0, 1.0)
}

test "only the stretches that break the limit are marked" {
  tab = open_tab("/")
  expect tab.count(css(".bar.too-fast")) == 0
  enter(tab, "Goal time", "1:40:00")
  expect tab.texts(css(".bar.too-fast text")) == ["7:08", "6:51", "7:05"]
  limit = middle_of(tab, css("line.limit")).1
  expect tab.bounding_boxes(css(".too-fast line")).count(box => box.y + box.height / 2.0 < limit)
    == 3
}

test "a held stretch is drawn at the limit, with marks that no free or pinned one has" {
  var plan = valley(51 * 60 + 52)
  expect plan.pins.add(pin_km(1, 2, 320))
  tab = open_plan(plan)
  expect drawn_paces(tab) == ["4:50", "5:20", "5:00", "5:51"]
  expect tab.texts(css(".bar:has(.stripes, .posts) text")) == ["4:50"]
  expect tab.has_text(css("figcaption"), "Stripes show where you hold back.")
  expect tab.count(css(".bar.too-fast")) == 0
  expect middle_of(tab, css(".held line")).1.is_near(middle_of(tab, css("line.limit")).1, 0.1)

  (stripes, bar) = (tab.bounding_box(css(".stripes")), tab.bounding_box(css(".held rect")))
  expect stripes.x.is_near(bar.x, 0.1) and stripes.width.is_near(bar.width, 0.1)
}

test "the readout says where she's held" {
  tab = open_plan(valley(51 * 60 + 22))
  tab_to_chart(tab)
  tab.press("pageup")
  expect tab.texts(css(".readout")) == ["1 km · 150 m · -5.0% · 4:50/km held · 4:50"]
  for _ in 0..4 { tab.press("pageup") }
  expect tab.texts(css(".readout")) == ["5 km · 100 m · 0.0% · 5:00/km · 24:40"]
}

test "an impossible goal draws the hills but no pace" {
  tab = open_tab("/")
  enter(tab, "Goal time", "0:00:30")
  expect drawn_paces(tab) == []
  expect tab.is_visible("No pace meets this goal.") and tab.is_visible(css(".ridge"))
}

test "the keys read out the grade, the pace and the clock between two markers" {
  tab = open_tab("/")
  tab_to_chart(tab)
  for _ in 0..3 { tab.press("pageup") }
  for _ in 0..5 { tab.press("right") }

  // That's 26:38 at mile 3, half a mile at 9:24, and a stop of 20 seconds.
  expect tab.texts(css(".readout")) == ["3.5 mi · 400 ft · -2.0% · 8:12/mi · 31:40"]
  tab.press("tab")
  expect tab.count(css(".readout")) == 0
}

// What's read out from one end of the course, until an arrow goes no further.
fn read_by_keys(tab: BrowserTab, end: Str, arrow: Str) -> List<Text> {
  tab_to_chart(tab)
  tab.press(end)
  var readouts = List<Text>()
  while tab.texts(css(".readout")).first() is some(readout) and readouts.last() != readout {
    readouts.push(readout)
    tab.press(arrow)
  }

  readouts
}

test "either arrow key reaches every readout that the pointer can" {
  set_time_limit(120s)
  tab = open_tab("/")
  enter(tab, "Distance", each("0.256", "3.14"))
  (forward, backward) = (read_by_keys(tab, "home", "right"), read_by_keys(tab, "end", "left"))

  box = tab.bounding_box(css("#chart"))
  var pointed = List<Text>()
  for i in 1..80 {
    tab.point_at(css("#chart"), box.width * F64(i) / 80.0, 10.0)
    readout = tab.texts(css(".readout"))[0]
    if not pointed.has(readout) { pointed.push(readout) }
  }

  expect forward == pointed and backward == pointed.reversed()
}

test "on random plans, no two labels overlap" {
  set_time_limit(120s)
  tab = open_tab("/")
  tab.resize(each(360, 1280), 800)
  for seed in 0..40 {
    swap_plan(tab, random_plan(u64(seed)))
    labels = tab.bounding_boxes(css("#chart text, .checkpoint-name"))
    for i, label in labels {
      expect (seed, labels[..i].count(other => other.overlaps(label))) == (seed, 0)
    }
  }
}
