import test_tabs { BrowserTab, css, open_tab }
import ../rules/broken_plans { broken_plans, sound_plans }
import ../rules/fixtures { flat_race, largest, one_hill, two_nights, with_cutoffs }
import ../rules/random_plans { random_plan }
import ../steps { enter, figures, link_to, open_plan, open_saved, saved_plan }

with test_tabs

const refusal = "That link is damaged, so your own plan is still here."

fn link_to_a_two_hour_plan() -> Text {
  tab = open_tab("/", browser: "sender")
  enter(tab, "Goal time", "2:00:00")
  tab.click("Pin 2–3 mi")
  copy_a_link(tab)
}

fn copy_a_link(tab: BrowserTab) -> Text {
  tab.click("Copy a link")
  link = tab.copied() else panic("nothing was copied")
  expect link.starts_with("http")
  "/#{link.cut('#').1 else ""}"
}

test "a link opens the plan in another browser" {
  tab = open_tab(link_to_a_two_hour_plan())
  expect figures(tab).finish == "2:00:00" and tab.count(css(".bar.pinned")) == 1
  expect tab.address() == "/"
}

test "a link opens with the band that was chosen" {
  sender = open_plan(with_cutoffs(two_nights(), [("Lake", "13:00")]))
  sender.click("By checkpoint")
  tab = open_tab(copy_a_link(sender), browser: "crew")
  expect tab.count(css(".band")) == 1
  expect tab.texts(css(".band li")) == [
    "Hut 6:00:00 30 km 00:00 +1",
    "Lake 12:30:00 60 km cutoff 13:00:00 06:30 +1",
    "Col 30:30:36 150.05 km 00:30 +2",
    "Finish 32:30:00 160 km 02:30 +2",
  ]
}

// It has just the fields that a plan had before there were checkpoints.
const older_plan = `{"name":"Older","unit":"km","length":2000000,"aim":"goal_time","goal":620,`
  + `"flat_pace":7543800,"limit":7292340,"profile":{"points":[]},`
  + `"stops":[{"at":1000000,"seconds":20}],"pins":{"all":[]},`
  + `"curve":{"changes":[5,-6,-12,-9,0,17,46,85,130]}}`

test "a link or a save from before there were checkpoints still opens" {
  is_link = each(true, false)
  tab = if is_link { open_tab(link_to(older_plan)) } else { open_saved(older_plan) }
  expect tab.texts(css(".band li")) == ["1 5:20", "2 10:20"]
  expect tab.value("Fade") == "0"
}

test "a link opens with the fade" {
  tab = open_tab(copy_a_link(open_plan(flat_race(10, 3150, 10))), browser: "crew")
  expect tab.value("Fade") == "10" and figures(tab).flat_pace == "5:00/km, then 5:30"
}

test "a link from before there was a fade opens with none, and has the times that it had" {
  tab = open_plan(flat_race(10, 3150, 10))
  tab.visit(
    link_to(older_plan.replace(`"pins"`, `"checkpoints":{"all":[]},"band":"by_marker","pins"`))
  )
  tab.click("Open it")
  expect tab.value("Fade") == "0" and tab.texts(css(".band li")) == ["1 5:20", "2 10:20"]
}

test "a link asks before it replaces someone's own plan" {
  (answer, goal) = each(("Open it", "2:00:00"), ("Keep mine", "2:10:00"))
  tab = open_tab("/")
  enter(tab, "Goal time", "2:10:00")
  tab.visit(link_to_a_two_hour_plan())
  tab.click(answer)
  expect figures(tab).finish == goal
}

test "a link that's cut short changes nothing" {
  tab = open_tab(link_to_a_two_hour_plan().first_bytes(200))
  expect tab.is_visible(refusal)
  expect figures(tab).finish == "1:55:00"
}

test "a link to a plan that breaks a rule is refused, and changes nothing" {
  set_time_limit(5m)
  for (fault, text) in broken_plans() {
    tab = open_plan(one_hill())
    expect not tab.is_visible(refusal)
    tab.visit(link_to(text))
    expect (fault, tab.is_visible(refusal)) == (fault, true)
    expect figures(tab).finish == "23:20" and saved_plan(tab) == one_hill()
    expect tab.is_disabled("Undo") and tab.address() == "/"
    tab.close()
  }
}

test "a link to a plan that only just keeps the rules opens" {
  text = sound_plans()[each(0..5)]
  tab = open_tab(link_to(text))
  expect not tab.is_visible(refusal)
  expect tab.texts(css(".band .title")) == ["Sound 23:20 by the kilometer"]
  expect saved_plan(tab) == json.decode<Plan>(text)
}

test "a link that holds no plan at all is refused" {
  tab = open_tab(each("/#plan=", "/#plan=!!!", link_to([0xff]), link_to("null"), link_to("[]")))
  expect tab.is_visible(refusal) and figures(tab).finish == "1:55:00"
}

test "a link carries every part of a plan" {
  set_time_limit(120s)
  plan = each(largest(), random_plan(1), random_plan(2), random_plan(3))
  expect saved_plan(open_tab(copy_a_link(open_plan(plan)), browser: "friend")) == plan
}

test "any plan that a link may hold can be drawn" (plan: Plan) {
  set_time_limit(120s)
  tab = open_tab(link_to(json.encode(plan)))
  expect saved_plan(tab) == plan
  for editor in ["Water", "Checkpoints", "Pins", "Slope curve", "Hills"] { tab.click(editor) }
}
