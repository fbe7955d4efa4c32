// What the page tests of several files do to the page, and read back from it.
import json
import test_tabs { BrowserTab, css, open_tab }
import ./form { Form }

// Opens the example in a new tab, at a section of the form.
pub fn open_at(section: Str) -> BrowserTab {
  tab = open_tab("/")
  open_section(tab, section)
  tab
}

pub fn open_section(tab: BrowserTab, section: Str) { tab.click(css("[role=tab]", text: section)) }

// The page hears of this at once, as it would if another tab had saved the form.
pub fn store_form(tab: BrowserTab, form: Form) { tab.store(:local, "pool", json.encode(form)) }

// Each of the next five opens the section that it needs, and leaves that open.
pub fn choose_tariff(tab: BrowserTab, tariff: Str) {
  open_section(tab, "Prices")
  tab.click(tariff)
}

pub fn give_chlorinator(tab: BrowserTab, hours: Str) {
  open_section(tab, "Pool")
  tab.type("Equipment 1 hours a day", hours)
}

pub fn add_heat_pump(tab: BrowserTab, hours: Str) {
  open_section(tab, "Pool")
  tab.click("Add equipment")
  tab.type("Equipment 2 name", "Heat pump")
  tab.type("Equipment 2 minimum flow", "10")
  tab.type("Equipment 2 head loss", "1")
  tab.type("Equipment 2 hours a day", hours)
}

pub fn flip_timer_box(tab: BrowserTab) {
  open_section(tab, "Pump")
  tab.click("My timer can change speed")
}

pub fn flip_stops_box(tab: BrowserTab) {
  open_section(tab, "Pump")
  tab.click("Run through short stops")
}

// Returns the suggested speed, followed by the timer's runs.
pub fn suggestion(tab: BrowserTab) -> List<Text> { tab.texts(css("#speed, #runs li")) }

pub fn time_a_day(tab: BrowserTab) -> List<Text> { tab.texts(css(".dial .total")) }

// Returns the saving, today's bill and the suggestion's.
pub fn bills(tab: BrowserTab) -> List<Text> { tab.texts(css(".bills dt + dd")) }

pub fn suggested_bill(tab: BrowserTab) -> Text {
  [bill] = tab.texts(css("#bill-suggested dt + dd")) else panic("there should be one bill")
  bill
}

// Returns the saving's heading, its amount and any remark under that.
pub fn saving_lines(tab: BrowserTab) -> List<Text> { tab.texts(css("#saving > *")) }

pub fn checks(tab: BrowserTab) -> List<Text> { tab.texts(css(".checks .met")) }

pub fn cautions(tab: BrowserTab) -> List<Text> { tab.texts(css(".caution")) }

pub fn one_speed_note(tab: BrowserTab) -> List<Text> { tab.texts(css("#one-speed")) }

pub fn mistakes(tab: BrowserTab) -> List<Text> { tab.texts(css("#mistakes li")) }

// Returns the figures under "Try a speed".
pub fn readings(tab: BrowserTab) -> List<Text> { tab.texts(css(".readings dd")) }

pub fn marked_speeds(tab: BrowserTab) -> List<Text> {
  tab.texts(css("#speeds tr:has(.best) td:first-child"))
}
