// What the page tests do and read again and again.
import codec
import json
import test_tabs { BrowserTab, css, open_blank_tab }
import ./rules/plan { Plan }

const storage_key = "plan"

// Opens the page with this text where the plan is saved.
pub fn open_saved(text: Str) -> BrowserTab {
  tab = open_blank_tab()
  tab.store(:local, storage_key, text)
  tab.visit("/")
  tab
}

pub fn open_plan(plan: Plan) -> BrowserTab { open_saved(json.encode(plan)) }

// The page hears this as a change from another tab. It's quicker than opening a new one.
pub fn swap_plan(tab: BrowserTab, plan: Plan) { tab.store(:local, storage_key, json.encode(plan)) }

pub fn link_to(plan: [u8]) -> Text { "/#plan={codec.base64_url(plan)}" }

pub fn saved_plan(tab: BrowserTab) -> Plan? {
  json.try_decode<Plan>(try tab.stored(:local, storage_key))
}

pub fn enter(tab: BrowserTab, field: Str, text: Str) {
  tab.type(field, text)
  tab.press("enter")
}

// What the summary shows. `finish` is the goal, or else the prediction.
pub data Figures { finish: Text, flat_pace: Text, average: Text, climb: Text, at_water: Text }

pub fn figures(tab: BrowserTab) -> Figures {
  shown = tab.texts(css(".summary dd"))
  [finish, flat_pace, average, climb, at_water] = shown else panic("the summary has five figures")
  Figures { finish, flat_pace, average, climb, at_water }
}

pub fn choose_example(tab: BrowserTab, name: Str) {
  tab.click("Examples")
  tab.click(name)
}

pub fn notice(tab: BrowserTab) -> Text { tab.texts(css(".notice p")).join("") }

// A time from each row of the splits' table, the checkpoints' table or the band.
pub fn split_times(tab: BrowserTab) -> List<Text> { tab.texts(css(".splits .running")) }
pub fn leaving_times(tab: BrowserTab) -> List<Text> { tab.texts(css(".checkpoints .leaving")) }
pub fn band_times(tab: BrowserTab) -> List<Text> { tab.texts(css(".band li b")) }

pub fn drawn_paces(tab: BrowserTab) -> List<Text> { tab.texts(css(".bar text")) }

pub fn middle_of(tab: BrowserTab, target: Str) -> (F64, F64) {
  box = tab.bounding_box(target)
  (box.x + box.width / 2.0, box.y + box.height / 2.0)
}

// Reaches the chart by the Tab key, from whatever comes just before it.
pub fn tab_to_chart(tab: BrowserTab) {
  tab.press_in("Chart", "shift+tab")
  expect not tab.is_focused("Chart")
  tab.press("tab")
  expect tab.is_focused("Chart")
}
