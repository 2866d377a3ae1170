// The Fade field, and what the summary, the chart, the tables and the bands show with a fade.
import test_tabs { css }
import ../rules/checkpoints { Checkpoint }
import ../rules/fixtures { fading_climb, flat_race, pin_km, valley }
import ../rules/plan { Plan }
import ../rules/units { kilometer }
import ../steps {
  Figures, band_times, drawn_paces, enter, figures, leaving_times, middle_of, notice, open_plan,
  saved_plan, split_times, tab_to_chart,
}

with test_tabs

test "a fade changes the splits, the flat pace and the band, and a blank takes it off" {
  tab = open_plan(flat_race(10, 3150, 0))
  enter(tab, "Fade", "10")
  expect split_times(tab).join(" ") == "5:00 5:00 5:00 5:00 5:00 5:30 5:30 5:30 5:30 5:30"
  expect figures(tab)
    is Figures { finish: "52:30", flat_pace: "5:00/km, then 5:30", average: "5:15/km", .. }
  expect band_times(tab)[4] == "25:00" and band_times(tab).last() == "52:30"

  enter(tab, "Fade", each("0", ""))
  expect tab.value("Fade") == "0" and figures(tab).flat_pace == "5:15/km"
  expect split_times(tab) == List.filled(10, Text("5:15"))
}

test "a fade that isn't a whole percent up to 50 is refused, and changes nothing" {
  tab = open_plan(flat_race(10, 3150, 10))
  enter(tab, "Fade", each("51", "-5", "2.5", "lots"))
  expect tab.is_visible("Enter a whole percent from 0 to 50.")
  expect tab.value("Fade") == "10" and figures(tab).flat_pace == "5:00/km, then 5:30"
  expect saved_plan(tab) == flat_race(10, 3150, 10) and tab.is_disabled("Undo")
}

test "a fade may have a percent sign, and can be undone" {
  tab = open_plan(flat_race(10, 3150, 10))
  enter(tab, "Fade", "50%")
  expect tab.value("Fade") == "50" and figures(tab).flat_pace == "4:12/km, then 6:18"
  tab.click("Undo")
  expect tab.value("Fade") == "10" and figures(tab).flat_pace == "5:00/km, then 5:30"
}

test "the flat pace is the first half's, whether it's worked out or given" {
  tab = open_plan(Plan { ..valley(50 * 60), limit: none, fade: 10 })
  expect figures(tab) is Figures { finish: "50:00", flat_pace: "4:41/km, then 5:09", .. }
  expect band_times(tab)[4] == "22:32"
  tab.click("Predict my finish")
  expect tab.value("Pace on the flat") == "5:00"
  expect figures(tab) is Figures { finish: "53:28", flat_pace: "5:00/km, then 5:30", .. }
}

test "there's no flat pace for either half if the whole course is pinned" {
  var plan = flat_race(10, 3000, 10)
  expect plan.pins.add(pin_km(0, 10, 300))
  expect figures(open_plan(plan))
    is Figures { finish: "50:00", flat_pace: "–", average: "5:00/km", .. }
}

test "the chart's pace steps at halfway, with no new point on the hills" {
  tab = open_plan(fading_climb())
  expect drawn_paces(tab) == ["5:51", "7:01"]
  halfway = middle_of(tab, css(".marker-label", text: "5")).0
  expect tab.bounding_boxes(css(".bar rect"))[1].x.is_near(halfway, 1.0)
  expect band_times(tab)[4] == "29:15" and figures(tab).finish == "1:04:21"
  expect tab.count(css(".entries li")) == 2 and tab.count(css(".knob.point")) == 2

  tab_to_chart(tab)
  for _ in 0..5 { tab.press("pageup") }
  expect tab.texts(css(".readout")) == ["5 km · 250 m · 5.0% · 7:01/km · 29:15"]
}

test "a marathon in miles fades from partway through mile 14" {
  tab = open_plan(Plan { ..flat_race(10, 4 * 3600, 5), unit: :mi, length: 42_195_000 })
  expect figures(tab).flat_pace == "8:56/mi, then 9:23"
  times = band_times(tab)
  expect [times[12], times[19]] == ["1:56:06", "3:01:41"] and times[25..] == ["3:57:57", "4:00:00"]
}

test "the cutoffs, the offer and the band by checkpoint follow the fade" {
  var plan = Plan { ..flat_race(100, 15 * 3600, 0), band: :by_checkpoint }
  expect plan.checkpoints.add(Checkpoint { name: "Ford", at: 40 * kilometer, cutoff: 330 * 60 })
  expect plan.checkpoints.add(Checkpoint { name: "Barn", at: 70 * kilometer })
  tab = open_plan(plan)
  expect notice(tab) == "Misses a cutoff. You leave Ford at 6:00:00, 30:00 after it closes."
  expect tab.is_visible("Aim for 13:45:01")

  enter(tab, "Fade", "10")
  expect notice(tab) == "Misses a cutoff. You leave Ford at 5:42:51, 12:51 after it closes."
  expect tab.is_visible("Aim for 14:26:16")

  enter(tab, "Fade", "25")
  expect notice(tab).ends_with("Your tightest cutoff is Ford, with 10:00 to spare.")
  expect band_times(tab) == ["5:20:00", "10:00:00", "15:00:00"]
  expect leaving_times(tab) == band_times(tab)
  expect tab.texts(css(".checkpoints .leg")) == ["5:20:00", "4:40:00", "5:00:00"]
}

test "the field and both flat paces fit, from a phone to a laptop" {
  set_time_limit(120s)
  tab = open_plan(Plan { ..flat_race(400, 400 * 3600, 50), unit: :mi })
  tab.resize(each(360, 1280), 800)
  expect figures(tab).flat_pace == "77:15/mi, then 115:52"
  expect not tab.overflows_horizontally(css("html, .panel, .input input, .summary, .summary dd"))
}
