import test_tabs { BrowserTab, css, open_tab }
import ../rules/fixtures { staged_valley }
import ../steps { enter, open_plan, saved_plan }

with test_tabs

fn edit_the_valley() -> BrowserTab {
  tab = open_plan(staged_valley())
  tab.click("Checkpoints")
  tab
}

test "a checkpoint is added, named, moved and removed, and each step can be undone" {
  tab = open_tab("/")
  tab.click("Checkpoints")
  tab.click("Add a checkpoint")
  enter(tab, "Name of checkpoint 1", " Old Mill ")
  enter(tab, "Distance of checkpoint 1", "13.1")
  tab.click("Remove checkpoint 1")
  expect tab.count(css(".entries li")) == 0
  for row in [("Old Mill", "13.11"), ("Old Mill", "6.6"), ("Checkpoint 1", "6.6")] {
    tab.click("Undo")
    expect (tab.value("Name of checkpoint 1"), tab.value("Distance of checkpoint 1")) == row
  }
}

test "a new checkpoint doesn't take another's name" {
  tab = edit_the_valley()
  enter(tab, "Name of checkpoint 1", "Checkpoint 4")
  tab.click("Add a checkpoint")
  expect tab.value("Name of checkpoint 2") == "Checkpoint 5"
}

test "an entry that's refused is explained, and changes nothing" {
  (field, text, reason) = each(
    ("Distance of checkpoint 3", "5", "There's already a checkpoint at that distance."),
    ("Distance of checkpoint 3", "5.004", "There's already a checkpoint at that distance."),
    ("Cutoff at checkpoint 3", "42:75", "Enter a time such as 1:55:00 or 24:30."),
    ("Start time", "24:00", "Enter a time of day from 00:00 to 23:59."),
    ("Name of checkpoint 3", " ", "Enter a name of 1 to 24 characters."),
    ("Name of checkpoint 3", "The gate at the very top!", "Enter a name of 1 to 24 characters."),
  )
  tab = edit_the_valley()
  before = tab.value(field)
  enter(tab, field, text)
  expect tab.is_visible(reason) and tab.value(field) == before
  expect saved_plan(tab) == staged_valley() and tab.is_disabled("Undo")
}

test "one at the start or past the finish is kept, with a warning" {
  tab = edit_the_valley()
  enter(tab, "Distance of checkpoint 1", "0")
  tab.click("5K")
  expect tab.count(css(".entries li")) == 3 and tab.count(css(".entries .warning")) == 2
  expect tab.count(css(".entries li:nth-child(2) .warning")) == 0
  tab.click("10K")
  expect tab.count(css(".entries .warning")) == 1
}

test "a checkpoint's entry outlasts a reload, even without Enter" {
  (field, text) = each(("Name of checkpoint 2", "Ford"), ("Distance of checkpoint 2", "4.25"))
  tab = edit_the_valley()
  tab.type(field, text)
  tab.reload()
  tab.click("Checkpoints")
  expect tab.value(field) == text
}

test "a cutoff is read like the goal of a race that ends there, and a blank one is none" {
  tab = edit_the_valley()
  for (field, understood) in [
    ("Cutoff at checkpoint 1", "7:14"),
    ("Cutoff at checkpoint 3", "7:14:00"),
  ] {
    enter(tab, field, "7:14")
    expect tab.value(field) == understood
    enter(tab, field, "")
    expect saved_plan(tab) == staged_valley()
  }

  enter(tab, "Distance of checkpoint 1", "0")
  enter(tab, "Cutoff at checkpoint 1", "0:01")
  expect tab.value("Cutoff at checkpoint 1") == "0:01"
}
