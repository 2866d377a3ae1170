import test_tabs { BrowserTab, css, open_tab }
import ../rules/fixtures { flat_race, hills, one_hill, per_km, predicted_ten_k, ten_k }
import ../rules/plan { Plan }
import ../rules/profile { Profile }
import ../rules/units { kilometer }
import ../steps {
  choose_example, drawn_paces, enter, figures, middle_of, notice, open_plan, saved_plan,
  split_times,
}

with test_tabs

fn pin_the_big_climb() -> BrowserTab {
  tab = open_tab("/")
  tab.click("Pins")
  tab.click("Pin a section")
  enter(tab, "Pace of pin 1", "11:00")
  tab
}

test "a pinned climb keeps its pace, and the rest makes up for it" {
  tab = pin_the_big_climb()
  expect drawn_paces(tab) == ["8:25", "9:10", "8:00", "8:28", "11:00", "7:42", "8:54", "7:57"]
  expect split_times(tab).join(" ")
    == "8:25 8:25 9:10 8:35 8:00 8:28 11:00 11:00 7:42 7:42 8:18 8:25 7:58 0:52"
  expect tab.texts(css(".total")) == ["1:54:00 running + 1:00 at water = 1:55:00"]
  expect tab.has_text(css(".effect"), "flat pace from 8:31/mi to 8:19/mi")

  enter(tab, "Goal time", "2:03:17")
  expect split_times(tab)[6..8] == ["11:00", "11:00"]
}

test "a pin that's too slow or too fast puts the goal out of reach" {
  tab = pin_the_big_climb()
  enter(tab, "Pace of pin 1", "16:00")

  // The other 4,920 seconds go to 11.072 flat miles, and the descent costs 0.9263.
  expect notice(tab).starts_with("Out of reach. It takes 6:52/mi for 8–10.5 mi")
  enter(tab, "Pace of pin 1", "7:00")
  expect notice(tab).starts_with("Out of reach. You pinned 7:00/mi for 6–8 mi")
  tab.click("Remove pin 1")
  expect notice(tab).starts_with("Within reach.")
}

test "pinning the whole course fixes the finish" {
  tab = pin_the_big_climb()
  enter(tab, "Start of pin 1", "0")
  enter(tab, "End of pin 1", "13.1")
  expect notice(tab).ends_with("fixes the finish at 2:25:12.")
  tab.click("Aim for 2:25:12")
  expect notice(tab).starts_with("Within reach.") and tab.is_disabled("Pin a section")
}

test "a split's button pins or frees just that split" {
  tab = pin_the_big_climb()
  tab.click("Pin 6–7 mi")
  expect (tab.value("Start of pin 1"), tab.value("Pace of pin 1")) == ("7", "11:00")
  tab.click("Pin 7–8 mi")
  tab.click("Pin 2–3 mi")
  expect tab.count(css(".entries li")) == 1
  expect (tab.value("End of pin 1"), tab.value("Pace of pin 1")) == ("3", "9:54")
}

test "a pin can be moved on, but not turned round or laid over another" {
  tab = pin_the_big_climb()
  tab.click("Pin 0–1 mi")
  enter(tab, "Start of pin 2", "0.5")
  expect tab.is_visible("Pinned sections can't overlap.")
  enter(tab, "End of pin 2", "6")
  expect tab.is_visible("A section has to end after it starts.")
  enter(tab, "Start of pin 2", "10")
  expect tab.value("End of pin 2") == "12"
}

test "freeing a split in the middle of a pin leaves both sides pinned" {
  tab = pin_the_big_climb()
  enter(tab, "End of pin 1", "9")
  tab.click("Pin 7–8 mi")
  ends = ["Start of pin 1", "End of pin 1", "Start of pin 2", "End of pin 2", "Pace of pin 2"]
  expect ends.map(field => tab.value(field)) == ["6", "7", "8", "9", "11:00"]
}

test "the dotted line is the pace with no pins, from 7:53 to 9:52" {
  tab = pin_the_big_climb()
  bars = tab.bounding_boxes(css(".bar rect"))

  // The descent's bar is at 7:42, and the pinned climb's is 198 seconds slower.
  second = (bars[4].y - bars[5].y) / 198.0
  dotted = tab.bounding_box(css(".unpinned"))
  expect dotted.y.is_near(bars[5].y + 11.0 * second, 1.0)
  expect dotted.height.is_near(119.0 * second, 1.5)
}

test "in a prediction, a pin moves the finish" {
  tab = pin_the_big_climb()
  tab.click("Predict my finish")

  // At 8:30, that's 13.387 * 510 + 60 seconds without the pin, and 11.072 * 510 + 1,380 with it.
  expect tab.has_text(css(".effect"), "finish from 1:54:47 to 1:57:07")
  expect tab.texts(css(".band .title b, .band .last b")) == ["1:57:07", "1:57:07"]
}

test "in a road mile, a pin leaves some of the race to make up for it" {
  tab = open_tab("/")
  choose_example(tab, "A flat course to draw on")
  enter(tab, "Distance", "1")
  enter(tab, "Goal time", "6:00")
  tab.click("Pins")
  tab.click("Pin a section")
  expect notice(tab).starts_with("No limit set.")
  expect drawn_paces(tab) == ["6:30", "5:30"]
}

test "a new pin is a section, and not the few steps before a marker or the finish" {
  (slope, ends) = each(
    (hills([(990, 0), (4500, 150)]), ["0.99", "1.99"]),
    (hills([(0, 0), (4490, -200)]), ["0", "1"]),
  )
  tab = open_plan(Plan { ..one_hill(), profile: Profile(slope) })
  tab.click("Pins")
  tab.click("Pin a section")
  expect [tab.value("Start of pin 1"), tab.value("End of pin 1")] == ends
}

test "a climb that's slower than any pin can be isn't pinned to a faster pace" {
  wall = Profile(hills([(0, 0), (1000, 450)]))
  tab = open_plan(Plan { ..one_hill(), profile: wall, aim: :flat_pace, flat_pace: per_km(900) })
  tab.click("Pins")
  match each("drag", "Pin a section", "Pin 0–1 km") {
    "drag" => tab.drag(css(".rail:first-child"), css("figcaption"))
    button => tab.click(button)
  }

  expect drawn_paces(tab) == ["68:15", "15:00"]
}

test "a split's button says so if it can't pin that any slower" {
  wall = predicted_ten_k([(0, 0), (1000, 450)])
  plan = Plan { ..wall, length: 2 * kilometer, flat_pace: per_km(900) }
  tab = open_plan(plan)
  expect figures(tab).finish == "1:23:15"
  tab.click("Pin 0–1 km")
  expect tab.is_visible("That section is already as slow as a pin can be.")
  expect saved_plan(tab) == plan and tab.is_disabled("Undo")
}

test "with a fade, a new pin on a flat course is still a kilometer, and not a whole half" {
  tab = open_plan(flat_race(10, 3150, 10))
  tab.click("Pins")
  tab.click("Pin a section")
  expect [tab.value("Start of pin 1"), tab.value("End of pin 1")] == ["0", "1"]
}

// It climbs from 4 to 6 km, at 5:51 up to halfway and 7:01 after it. That averages 6:26.
fn open_a_climb_across_halfway() -> BrowserTab {
  open_plan(Plan { ..ten_k([(4000, 0), (6000, 100)], 3600), aim: :flat_pace, fade: 20 })
}

test "a slope that crosses halfway is pinned whole, at one pace" {
  tab = open_a_climb_across_halfway()
  expect drawn_paces(tab) == ["5:00", "5:51", "7:01", "6:00"]
  tab.click("Pins")
  tab.click("Pin a section")
  expect drawn_paces(tab) == ["5:00", "6:56", "6:00"]
  enter(tab, "Pace of pin 1", "4:00")
  expect notice(tab).starts_with("Over your limit. You pinned 4:00/km for 4–6 km")
}

test "dragging either part of that slope down slows both that part and the whole" {
  (rail, before) = each((2, "6:26"), (3, "7:01"))
  tab = open_a_climb_across_halfway()
  (box, (x, y)) = (tab.bounding_box(css("#chart")), middle_of(tab, css(".rail:nth-child({rail})")))
  tab.point_at(css("#chart"), x - box.x, y - box.y)
  tab.pointer_down()
  tab.point_at(css("#chart"), x - box.x, y - box.y + 5.0)
  tab.pointer_up()
  tab.click("Pins")
  expect [tab.value("Start of pin 1"), tab.value("End of pin 1")] == ["4", "6"]
  expect tab.value("Pace of pin 1") > before
}
