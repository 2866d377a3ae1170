import test_tabs { css, open_tab }
import ../rules/examples { Example }
import ../rules/fixtures { ten_k, valley }
import ../rules/plan { Aim, Plan }
import ../rules/profile { Point }
import ../rules/units { mile }
import ../steps { Figures, band_times, enter, figures, notice, open_plan, split_times }

with test_tabs

test "a goal that breaks the limit is out of reach, and a reachable one is offered" {
  tab = open_tab("/")
  expect notice(tab) == "Within reach. Your fastest stretch is 7:53/mi for 8–10.5 mi."

  enter(tab, "Goal time", "1:40:00")
  expect notice(tab)
    == "Out of reach. It takes 6:51/mi for 8–10.5 mi, faster than your limit of 7:15/mi."

  // With its descents held, the course takes as long as 13.694 flat miles. So the limit allows
  // 435 * 13.694 + 60 = 6,016.9 seconds.
  tab.click("Aim for 1:40:17")
  expect notice(tab) == "Within reach. You hold back to your limit of 7:15/mi for 5.61 mi in all."
}

test "the notice says how far she holds back, and the table and the band have the held times" {
  tab = open_plan(Plan { ..valley(51 * 60 + 22), aim: each(Aim.goal_time, Aim.flat_pace) })
  expect notice(tab) == "Within reach. You hold back to your limit of 4:50/km for 2 km in all."
  expect figures(tab) is Figures { finish: "51:22", flat_pace: "5:00/km", .. }
  expect split_times(tab).join(" ") == "4:50 4:50 5:00 5:00 5:00 5:00 5:00 5:00 5:51 5:51"
  expect band_times(tab).join(" ") == "4:50 9:40 14:40 19:40 24:40 29:40 34:40 39:40 45:31 51:22"
}

test "the offer is the first goal that holding brings within reach" {
  tab = open_plan(valley(49 * 60 + 58))
  expect notice(tab).starts_with("Out of reach.") and tab.count(css(".band")) == 0
  expect split_times(tab)[0] == "4:29"
  tab.click("Aim for 49:59")
  times = band_times(tab)
  expect times[..2] == ["4:50", "9:40"] and times.last() == "49:59"
}

test "a few steps downhill don't put a goal out of reach" {
  (at, held) = each((mile / 100, "0.01 mi"), (mile / 250, "under 0.01 mi"))
  var plan = Plan { ..Example.half.plan(), goal: 108 * 60 }

  // From the start at 120 ft, this falls by 5 ft in each 0.01 mile.
  expect plan.profile.add(Point { at, height: 36_576 - 1524 * at / (mile / 100) })
  tab = open_plan(plan)
  expect notice(tab) == "Within reach. You hold back to your limit of 7:15/mi for {held} in all."
  times = band_times(tab)
  expect times[0] == "8:06" and times.last() == "1:48:00"
}

test "a pace that rounds to the limit, but breaks it, is a shade faster" {
  tab = open_plan(ten_k([(0, 500), (10_000, 0)], 48 * 60 + 19))
  expect notice(tab).ends_with("a shade faster than your limit of 4:50/km.")
  tab.click("Aim for 48:20")
  expect notice(tab) == "Within reach. Your fastest stretch is 4:50/km for 0–10 km."
}

test "with no limit, only an impossible goal is out of reach" {
  tab = open_tab("/")
  enter(tab, "Never faster than", "")
  enter(tab, "Goal time", "1:10:00")
  expect notice(tab).starts_with("No limit set.")
  enter(tab, "Goal time", "0:00:59")
  expect notice(tab).starts_with("Out of reach. After any stops")
  expect figures(tab) is Figures { finish: "0:59", flat_pace: "–", average: "–", .. }
}

test "with no limit, the notice says that nothing was checked, and there's still a band" {
  tab = open_plan(Plan {
    ..valley(50 * 60 + 48),
    limit: none,
    aim: each(Aim.goal_time, Aim.flat_pace),
  })

  expect notice(tab)
    == "No limit set. Your fastest stretch is 4:33/km for 0–2 km. Enter your limit to check this plan."
  expect tab.is_visible(css(".notice.no_limit"))
  expect tab.is_enabled("Print wristband") and tab.texts(css(".band .last b")) == ["50:48"]

  enter(tab, "Never faster than", "4:30")
  expect notice(tab) == "Within reach. Your fastest stretch is 4:33/km for 0–2 km."
  expect tab.is_visible(css(".notice.passed"))
}

test "a prediction that breaks the limit still gives its finish" {
  tab = open_tab("/")
  tab.click("Predict my finish")
  enter(tab, "Pace on the flat", "7:00")
  expect notice(tab).starts_with("Over your limit. It takes 6:29/mi")
  expect figures(tab).finish == "1:34:43"
}
