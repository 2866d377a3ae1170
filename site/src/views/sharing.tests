import test_tabs { css, open_tab }
import ../steps { enter, figures }

with test_tabs

fn link_to_a_two_hour_plan() -> Text {
  tab = open_tab("/", browser: "sender")
  enter(tab, "Goal time", "2:00:00")
  tab.click("Pin 2–3 mi")
  tab.click("Copy a link")
  link = tab.copied() else panic("nothing was copied")
  expect link.starts_with("http")
  "/#{link.cut('#').1 else ""}"
}

test "a link opens the plan in another browser" {
  tab = open_tab(link_to_a_two_hour_plan())
  expect figures(tab)[0] == "2:00:00" and tab.count(css(".bar.pinned")) == 1
  expect tab.address() == "/"
}

test "a link asks before it replaces someone's own plan" {
  (answer, goal) = each(("Open it", "2:00:00"), ("Keep mine", "2:10:00"))
  tab = open_tab("/")
  enter(tab, "Goal time", "2:10:00")
  tab.visit(link_to_a_two_hour_plan())
  tab.click(answer)
  expect figures(tab)[0] == goal
}

test "a link that's cut short changes nothing" {
  tab = open_tab(link_to_a_two_hour_plan().first_bytes(200))
  expect tab.is_visible("That link is damaged, so your own plan is still here.")
  expect figures(tab)[0] == "1:55:00"
}
