import test_tabs { css, open_tab }
import ../rules/fixtures { ten_k, valley }
import ../rules/plan { Aim, Plan }
import ../steps { enter, figures, notice, open_plan }

with test_tabs

test "a goal that breaks the limit is out of reach, and a reachable one is offered" {
  tab = open_tab("/")
  expect notice(tab) == "Within reach. Your fastest stretch is 7:53/mi for 8–10.5 mi."

  enter(tab, "Goal time", "1:40:00")
  expect notice(tab)
    == "Out of reach. It takes 6:51/mi for 8–10.5 mi, faster than your limit of 7:15/mi."

  // With its descents held, the course takes as long as 13.694 flat miles. So the limit allows
  // 435 * 13.694 + 60 = 6,016.9 seconds.
  tab.click("Aim for 1:40:17")
  expect notice(tab) == "Within reach. Your fastest stretch is 7:15/mi for 3.5–5 mi."
}

test "a pace that rounds to the limit, but breaks it, is a shade faster" {
  tab = open_plan(ten_k([(0, 500), (10, 0)], 48 * 60 + 19))
  expect notice(tab).ends_with("a shade faster than your limit of 4:50/km.")
  tab.click("Aim for 48:20")
  expect notice(tab) == "Within reach. Your fastest stretch is 4:50/km for 0–10 km."
}

test "with no limit, only an impossible goal is out of reach" {
  tab = open_tab("/")
  enter(tab, "Never faster than", "")
  enter(tab, "Goal time", "1:10:00")
  expect notice(tab).starts_with("No limit set.")
  enter(tab, "Goal time", "0:00:59")
  expect notice(tab).starts_with("Out of reach. After any stops")
  expect figures(tab)[..3] == ["0:59", "–", "–"]
}

test "with no limit, the notice says that nothing was checked, and there's still a band" {
  tab = open_plan(Plan {
    ..valley(50 * 60 + 48),
    limit: none,
    aim: each(Aim.goal_time, Aim.flat_pace),
  })

  expect notice(tab)
    == "No limit set. Your fastest stretch is 4:33/km for 0–2 km. Enter your limit to check this plan."
  expect tab.is_visible(css(".notice.unchecked"))
  expect tab.is_enabled("Print wristband") and tab.texts(css(".band .last b")) == ["50:48"]

  enter(tab, "Never faster than", "4:30")
  expect notice(tab) == "Within reach. Your fastest stretch is 4:33/km for 0–2 km."
  expect tab.is_visible(css(".notice.passed"))
}

test "a prediction that breaks the limit still gives its finish" {
  tab = open_tab("/")
  tab.click("Predict my finish")
  enter(tab, "Pace on the flat", "7:00")
  expect notice(tab).starts_with("Over your limit. It takes 6:29/mi")
  expect figures(tab)[0] == "1:34:43"
}
