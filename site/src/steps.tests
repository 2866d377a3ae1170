// What the page tests do and read again and again.
import codec
import json
import test_tabs { BrowserTab, css, open_blank_tab }
import ./rules/plan { Plan }

pub fn open_plan(plan: Plan) -> BrowserTab {
  tab = open_blank_tab()
  tab.store(:local, "plan", json.encode(plan))
  tab.visit("/")
  tab
}

pub fn link_to(plan: [u8]) -> Text { "/#plan={codec.base64_url(plan)}" }

pub fn saved_plan(tab: BrowserTab) -> Plan? {
  json.try_decode<Plan>(try tab.stored(:local, "plan"))
}

pub fn enter(tab: BrowserTab, field: Str, text: Str) {
  tab.type(field, text)
  tab.press("enter")
}

pub fn figures(tab: BrowserTab) -> List<Text> { tab.texts(css(".summary dd")) }

pub fn choose_example(tab: BrowserTab, name: Str) {
  tab.click("Examples")
  tab.click(name)
}

pub fn notice(tab: BrowserTab) -> Text { tab.texts(css(".notice p")).join("") }

pub fn drawn_paces(tab: BrowserTab) -> List<Text> { tab.texts(css(".bar text")) }

pub fn middle_of(tab: BrowserTab, target: Str) -> (F64, F64) {
  box = tab.bounding_box(target)
  (box.x + box.width / 2.0, box.y + box.height / 2.0)
}
