import json
import test_tabs { open_tab }
import ../rules/random_plans { random_plan }
import ../steps { choose_example, enter, link_to, open_plan, saved_plan }

with test_tabs

test "a look at an example in another tab doesn't erase her plan" {
  tab = open_tab("/")
  enter(tab, "Goal time", "2:10:00")
  other = open_tab("/")
  choose_example(other, "High Pass 50K")
  other.close()
  expect tab.value("Goal time") == "2:10:00"
}

test "whatever brings another plan, hers stays saved unless she agrees to replace it" {
  set_time_limit(120s)
  (example, is_link) = (Example.all[each(0..Example.all.size)], each(false, true))
  own = random_plan(u64(Int(example)))
  tab = open_plan(own)
  for (answer, kept) in [("Keep mine", own), ("Open it", example.plan())] {
    if is_link {
      tab.visit(link_to(json.encode(example.plan())))
    } else {
      choose_example(tab, example.label)
    }

    expect saved_plan(tab) == own
    tab.click(answer)
    expect saved_plan(tab) == kept
  }

  tab.click("Undo")
  expect saved_plan(tab) == own
}
