import test_tabs { BrowserTab, css }

pub fn open_section(tab: BrowserTab, section: Str) { tab.click(css("[role=tab]", text: section)) }

// Returns the suggested speed, followed by the timer's runs.
pub fn suggestion(tab: BrowserTab) -> List<Text> { tab.texts(css("#speed, #runs li")) }

pub fn mistakes(tab: BrowserTab) -> List<Text> { tab.texts(css("#mistakes li")) }

pub fn cautions(tab: BrowserTab) -> List<Text> { tab.texts(css(".caution")) }
