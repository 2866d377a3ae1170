import test_tabs { open_tab }
import ../steps { choose_example, enter }

with test_tabs

test "a look at an example in another tab doesn't erase her plan" {
  tab = open_tab("/")
  enter(tab, "Goal time", "2:10:00")
  other = open_tab("/")
  choose_example(other, "High Pass 50K")
  other.close()
  expect tab.value("Goal time") == "2:10:00"
}
