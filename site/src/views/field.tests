// What she types counts once it's finished, even if it's the text that was there.
import test_tabs { BrowserTab, css }
import ../rules/examples { Distance }
import ../rules/fixtures { flat_race, pin_km, staged_valley }
import ../rules/plan { Plan }
import ../rules/units { mile }
import ../steps { enter, notice, open_plan, saved_plan, swap_plan }

with test_tabs

const in_time = "Your tightest cutoff is Aid, with 2:31 to spare."
const too_late = "Misses a cutoff. You leave Aid at 59:31, 2:31 after it closes."

// Aid is 6 m before a stop of five minutes, and both show as 6.21 miles.
fn aid_just_before_a_stop() -> BrowserTab {
  tab = open_plan(Plan { ..flat_race(21, 2 * 3600, 0), unit: :mi, length: Distance.half.length })
  enter(tab, "Never faster than", "7:00")
  tab.click("Checkpoints")
  tab.click("Add a checkpoint")
  enter(tab, "Name of checkpoint 1", "Aid")
  enter(tab, "Distance of checkpoint 1", "6.21")
  enter(tab, "Cutoff at checkpoint 1", "57:00")
  tab.click("km")
  tab.click("Water")
  tab.click("Add a stop")
  enter(tab, "Distance of stop 1", "10")
  enter(tab, "Seconds at stop 1", "300")
  tab.click("mi")
  tab.click("Checkpoints")
  tab
}

test "typing a checkpoint's distance again puts it at the stop, and passing through doesn't" {
  tab = aid_just_before_a_stop()
  tab.press_in("Name of checkpoint 1", "tab")
  expect tab.is_focused("Distance of checkpoint 1")
  tab.press("tab")
  expect notice(tab).ends_with(in_time)

  tab.type("Distance of checkpoint 1", "")
  tab.type("Distance of checkpoint 1", "6.21")
  tab.press(each("enter", "tab"))
  expect notice(tab) == too_late and tab.count(css(".band")) == 0
  tab.click("Undo")
  expect notice(tab).ends_with(in_time) and tab.count(css(".band")) == 1
}

test "typing a checkpoint's distance again puts it at the finish" {
  tab = open_plan(flat_race(42, 6 * 3600 + 1800, 0))
  enter(tab, "Distance", "42.2")
  enter(tab, "Never faster than", "4:00")
  tab.click("Checkpoints")
  tab.click("Add a checkpoint")
  enter(tab, "Name of checkpoint 1", "End")
  enter(tab, "Distance of checkpoint 1", "42.2")
  enter(tab, "Cutoff at checkpoint 1", "6:00:00")
  tab.click("Marathon")
  expect notice(tab).starts_with("Within reach.")

  enter(tab, "Distance of checkpoint 1", "42.2")
  expect notice(tab) == "Misses a cutoff. You reach End at 6:30:00, 30:00 after it closes."
  expect tab.count(css(".band")) == 0
}

// It was made in kilometers, so in miles each of these fields shows a rounded value.
fn rounded_plan() -> Plan {
  var plan = Plan { ..staged_valley(), unit: :mi, aim: :flat_pace }
  expect plan.pins.add(pin_km(3, 4, 360))
  plan
}

const rounded_fields: List<(Text, Text)> = [
  ("Hills", "Distance"),
  ("Hills", "Pace on the flat"),
  ("Hills", "Never faster than"),
  ("Hills", "Distance of point 2"),
  ("Hills", "Elevation of point 2"),
  ("Water", "Distance of stop 1"),
  ("Checkpoints", "Distance of checkpoint 1"),
  ("Pins", "Start of pin 1"),
  ("Pins", "End of pin 1"),
  ("Pins", "Pace of pin 1"),
]

type Ending = enter | next_field | press_on_handle | reload

fn end_entry(tab: BrowserTab, ending: Ending) {
  match ending {
    :enter => tab.press("enter")
    :next_field => tab.press("tab")
    :press_on_handle => tab.click(css(".knob.pin-end"))
    :reload => tab.reload()
  }
}

fn plan_after_typing(
  tab: BrowserTab,
  editor: Str,
  field: Str,
  prefix: Str,
  ending: Ending,
) -> Plan? {
  swap_plan(tab, rounded_plan())
  tab.click(editor)
  tab.type(field, prefix + tab.value(field))
  end_entry(tab, ending)
  saved_plan(tab)
}

test "in any field, an entry does the same whether or not it's the text that was there" {
  set_time_limit(3m)
  (tab, ending) = (open_plan(rounded_plan()), each(Ending.all))
  for (editor, field) in rounded_fields {
    respelled = plan_after_typing(tab, editor, field, "0", :enter)
    expect respelled != rounded_plan()
    expect (field, plan_after_typing(tab, editor, field, "", ending)) == (field, respelled)
  }
}

test "passing through any field without typing changes nothing" {
  set_time_limit(3m)
  (tab, ending) = (open_plan(rounded_plan()), each(Ending.all))
  for (editor, field) in rounded_fields {
    tab.click(editor)
    tab.press_in(field, "left")
    end_entry(tab, ending)
    expect (field, saved_plan(tab)) == (field, rounded_plan())
  }
}

test "an entry counts once, and the rounded text that it leaves isn't another" {
  tab = open_plan(rounded_plan())
  tab.click("Checkpoints")
  enter(tab, "Distance of checkpoint 2", "4.125")
  end_entry(tab, each(Ending.all))
  expect saved_plan(tab)?.checkpoints.has_one_at(4125 * mile / 1000) == true
}

test "typing in one field doesn't count for the next" {
  tab = open_plan(rounded_plan())
  tab.type("Race name", "Valley")
  tab.press("tab")
  expect tab.is_focused("Distance")
  tab.press("tab")
  expect saved_plan(tab) == Plan { ..rounded_plan(), name: "Valley" }
}
