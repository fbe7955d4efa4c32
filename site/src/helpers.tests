import test_tabs { BrowserTab, css }

pub fn open_section(tab: BrowserTab, section: Str) { tab.click(css("[role=tab]", text: section)) }

// Returns the suggested speed, followed by the timer's runs.
pub fn suggestion(tab: BrowserTab) -> List<Text> { tab.texts(css("#speed, #runs li")) }

pub fn mistakes(tab: BrowserTab) -> List<Text> { tab.texts(css("#mistakes li")) }

pub fn cautions(tab: BrowserTab) -> List<Text> { tab.texts(css(".caution")) }

// Opens the Pool section, and adds a heat pump to the example's chlorinator.
pub fn add_heat_pump(tab: BrowserTab, hours: Str) {
  open_section(tab, "Pool")
  tab.click("Add equipment")
  tab.type("Equipment 2 name", "Heat pump")
  tab.type("Equipment 2 minimum flow", "10")
  tab.type("Equipment 2 head loss", "1")
  tab.type("Equipment 2 hours a day", hours)
}

// Opens the Pump section, and ticks the box or clears it.
pub fn flip_timer_box(tab: BrowserTab) {
  open_section(tab, "Pump")
  tab.click("My timer can change speed")
}

pub fn flip_stops_box(tab: BrowserTab) {
  open_section(tab, "Pump")
  tab.click("Run through short stops")
}

// Returns the saving, today's bill and the suggestion's.
pub fn bills(tab: BrowserTab) -> List<Text> { tab.texts(css(".bills dt + dd")) }
