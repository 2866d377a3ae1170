// What the notice, the tables and the band say about cutoffs.
import test_tabs { css, open_tab }
import ../rules/checkpoints { Checkpoint }
import ../rules/fixtures {
  flat_race, late_valley, pin_km, staged_valley, ten_k, valley_to_the_park, with_cutoffs,
}
import ../rules/plan { Aim, Plan }
import ../rules/random_plans { random_plan }
import ../rules/schedule { Schedule }
import ../rules/units { RaceLength, meter, mile }
import ../rules/verdict { Verdict, judge }
import ../steps { band_times, enter, leaving_times, notice, open_plan, swap_plan }

with test_tabs

const holding = "Within reach. You hold back to your limit of 4:50/km for 2 km in all."

test "the notice ends with the tightest cutoff, or the first of those that tie" {
  tab = open_plan(staged_valley())
  expect notice(tab) == holding
  tab.click("Checkpoints")
  enter(tab, "Cutoff at checkpoint 2", "26:00")
  enter(tab, "Cutoff at checkpoint 3", "43:40")
  expect tab.texts(css(".cutoff, .spare")) == ["26:00", "+0:50", "43:40", "+0:50"]
  expect notice(tab) == "{holding} Your tightest cutoff is Bridge, with 0:50 to spare."
  enter(tab, "Cutoff at checkpoint 3", "43:39")
  expect notice(tab) == "{holding} Your tightest cutoff is Gate, with 0:49 to spare."
  enter(tab, "Cutoff at checkpoint 2", "25:10")
  expect notice(tab) == "{holding} Your tightest cutoff is Bridge, with 0:00 to spare."
  expect tab.texts(css(".spare")) == ["+0:00", "+0:49"] and tab.count(css(".late")) == 0
}

test "a plan that misses a cutoff has both tables and no band, and the first missed is named" {
  tab = open_plan(Plan { ..late_valley(), aim: each(Aim.goal_time, Aim.flat_pace) })
  expect notice(tab) == "Misses a cutoff. You leave Bridge at 25:10, 0:10 after it closes."
  expect tab.texts(css(".late")) == ["−0:10", "−0:50"] and tab.count(css(".splits .clock")) == 10
  expect tab.is_disabled("Print wristband") and tab.count(css(".band")) == 0
  expect tab.count(css(".over-limit, .too-fast")) == 0
}

test "taking the offer of a sooner goal gives a band" {
  tab = open_plan(late_valley())
  tab.click("Aim for 51:07")
  expect tab.texts(css(".spare")) == ["+0:13", "+0:00"]
  expect tab.is_enabled("Print wristband") and tab.texts(css(".band .last b")) == ["51:07"]
}

test "a slow pin after the cutoffs gets her through them sooner" {
  var plan = late_valley()
  expect plan.pins.add(pin_km(9, 10, 420))
  tab = open_plan(plan)
  expect notice(tab).starts_with("Within reach.")
  expect leaving_times(tab)[1..] == ["24:41", "41:48", "52:12"]
}

test "a cutoff counts with no limit too" {
  tab = open_plan(with_cutoffs(Plan { ..staged_valley(), limit: none }, [("Bridge", "24:00")]))
  expect notice(tab) == "Misses a cutoff. You leave Bridge at 24:52, 0:52 after it closes."
  expect tab.is_visible(css(".notice.refused"))
  enter(tab, "Goal time", "50:23")
  expect notice(tab).starts_with("No limit set.")
  expect notice(tab).ends_with("this plan. Your tightest cutoff is Bridge, with 0:00 to spare.")
}

test "a cutoff at the finish counts, and those at the start or past the finish don't" {
  tab = open_plan(valley_to_the_park())
  expect tab.texts(css(".checkpoints .name")) == ["Mill", "Bridge", "Gate", "Park"]
  expect notice(tab)
    == "Misses a cutoff. You reach Park at 52:12, 0:12 after it closes. {past_the_finish("Far")}"
  tab.click("Checkpoints")
  expect tab.count(css(".entries .warning")) == 2
}

fn past_the_finish(name: Str) -> Text {
  "The cutoff at {name} is past the finish, and isn't checked."
}

test "a cutoff that a shorter race leaves past the finish is named" {
  var plan = Plan { ..flat_race(42, 6 * 3600 + 1800, 0), length: 42_200 * meter }
  expect plan.checkpoints.add(Checkpoint { name: "End", at: plan.length, cutoff: 6 * 3600 })
  tab = open_plan(plan)
  enter(tab, "Never faster than", "4:00")
  tab.click("Marathon")
  expect notice(tab)
    == "Within reach. Your fastest stretch is 9:15/km for 0–42.2 km. {past_the_finish("End")}"
  expect tab.texts(css(".band .last b")) == ["6:30:00"]
}

test "a cutoff past the finish is named both before and after she takes the offer" {
  var plan = ten_k([], 45 * 60)
  expect plan.checkpoints.add(Checkpoint { name: "Car", at: 12_000 * meter, cutoff: 3600 })
  tab = open_plan(plan)
  too_fast = "Out of reach. It takes 4:30/km for 0–10 km, faster than your limit of 4:50/km."
  expect notice(tab) == "{too_fast} {past_the_finish("Car")}"

  tab.click("Aim for 48:20")
  expect notice(tab)
    == "Within reach. Your fastest stretch is 4:50/km for 0–10 km. {past_the_finish("Car")}"
  expect band_times(tab).last() == "48:20"
}

test "a cutoff on the start line is ignored, and only its own row says so" {
  var plan = ten_k([], 50 * 60)
  expect plan.checkpoints.add(Checkpoint { name: "Line", at: 0, cutoff: 1 })
  tab = open_plan(plan)
  expect notice(tab) == "Within reach. Your fastest stretch is 5:00/km for 0–10 km."
  expect band_times(tab).last() == "50:00" and tab.count(css(".checkpoints")) == 0
  tab.click("Checkpoints")
  expect tab.texts(css(".entries .warning"))
    == ["Only checkpoints after the start, and up to the finish, count."]
}

test "the first cutoff past the finish is named, after the tightest of the others" {
  var plan = Plan { ..flat_race(50, 9 * 3600, 0), unit: :mi }
  expect plan.checkpoints.add(Checkpoint { name: "Car", at: 32 * mile, cutoff: 9 * 3600 + 1800 })
  expect plan.checkpoints.add(Checkpoint { name: "Line", at: 311 * mile / 10, cutoff: 8 * 3600 })
  expect plan.checkpoints.add(Checkpoint { name: "Mid", at: 15 * mile, cutoff: 5 * 3600 })
  tab = open_plan(plan)
  tightest = "Your tightest cutoff is Mid, with 39:17 to spare."
  expect notice(tab).ends_with("{tightest} {past_the_finish("Line")}")
  tab.click("Checkpoints")
  enter(tab, "Cutoff at checkpoint 2", "")
  expect notice(tab).ends_with("{tightest} {past_the_finish("Car")}")
  enter(tab, "Cutoff at checkpoint 3", "")
  expect notice(tab).ends_with(tightest)
}

test "on random plans, whatever the verdict, no cutoff past the finish goes unmentioned" {
  set_time_limit(120s)
  tab = open_tab("/")
  var kinds = Set<(Verdict, Bool)>()
  for seed in 0..1000 {
    // Shortening the race to a checkpoint, or to just short of one, strands those after it.
    var plan = random_plan(u64(seed))
    in_order = plan.checkpoints.all.sorted_by(one => one.at)
    last = in_order.get(in_order.size / 2) else continue
    plan.length = RaceLength.of(last.at - seed % 2) else continue
    stranded = in_order.first_where(one => one.at > plan.length and one.cutoff is not none)

    // Drawing is slow, so the later plans are only searched for the rarer verdicts.
    is_new_kind = kinds.add((judge(Schedule(plan)), stranded is none))
    if seed >= 30 and not is_new_kind { continue }

    swap_plan(tab, plan)
    match stranded {
      some(first) => expect notice(tab).ends_with(" {past_the_finish(first.name)}")
      none => expect not notice(tab).contains("past the finish")
    }
  }

  expect Verdict.all.all(verdict => kinds.has((verdict, false)))
}
