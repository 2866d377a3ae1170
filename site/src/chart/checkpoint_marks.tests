import test_tabs { css }
import ../rules/fixtures { valley, valley_to_the_park, with_checkpoints }
import ../steps { middle_of, open_plan }

with test_tabs

test "each checkpoint that counts is marked at its distance, and named" {
  tab = open_plan(valley_to_the_park())
  expect tab.texts(css(".checkpoint-name")) == ["Mill", "Bridge", "Gate", "Park"]

  five = middle_of(tab, css(".marker-label", text: "5")).0
  lines = tab.bounding_boxes(css(".checkpoint-line"))
  expect lines.size == 4 and lines[1].x.is_near(five, 1.0)
  expect middle_of(tab, css(".checkpoint-name", text: "Bridge")).0.is_near(five, 1.0)
}

test "a crowded chart marks them all, and shows whole names that overlap no other label" {
  set_time_limit(120s)
  name = each("I", "Refuge de la Croix Bénie", "WWWWWWWWWWWWWWWWWWWW", "富士山こどもの国")
  tab = open_plan(with_checkpoints(valley(3600), 100, name: name))
  for width in [1280, 360] {
    tab.resize(width, 800)
    expect tab.count(css(".checkpoint-line")) == 100
    expect not tab.overflows_horizontally(css("html, .checkpoint-name"))

    names = tab.bounding_boxes(css(".checkpoint-name"))
    others = tab.bounding_boxes(css("#chart text"))
    chart = tab.bounding_box(css("#chart"))
    expect not names.is_empty()
    expect names.all(box => chart.x <= box.x and box.x + box.width <= chart.x + chart.width)
    for i, box in names {
      expect not (names[..i] + others).any(other => other.overlaps(box))
    }
  }
}
