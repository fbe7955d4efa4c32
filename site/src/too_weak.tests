import test_tabs { BrowserTab, css, open_tab }
import ./helpers { open_section, suggestion }

with test_tabs

fn report(tab: BrowserTab) -> List<Text> { tab.texts(css("#too-weak > *")) }

// At full speed the farmhouse's pump gives 15.552 m³/h when it's clean, and 13.848 when it's dirty.
fn with_pool_field(label: Str, text: Str) -> BrowserTab {
  tab = open_tab("/")
  open_section(tab, "Pool")
  tab.type(label, text)
  tab
}

test "a pool that's too large gets no suggestion" {
  tab = with_pool_field("Volume", "400")
  expect suggestion(tab) == []
  expect report(tab) == [
    "This pump is too weak for the job",
    "At full speed all day and night, it moves 332.3 m³ through a dirty filter. The pool needs 400.0 m³.",
    "A clean filter wouldn't be enough. Check the units of your chart, or try wider pipes or a stronger pump.",
  ]
}

test "if the quiet hours are in the way, it says how many have to go" {
  tab = with_pool_field("Volume", "225")
  expect report(tab) == [
    "This pump is too weak for the hours that it's allowed",
    "Even at full speed, it takes 16 h 15 min to move 225.0 m³ through a dirty filter. Your quiet hours leave 15 h, so give up at least 2 of them.",
    "It would manage with a clean filter, so washing that more often may be enough.",
  ]

  tab.type("Volume", "207")
  expect report(tab) == [] and suggestion(tab) == ["2,850 rpm", "07:00–22:00"]
}

test "equipment that the pump can't feed gets no suggestion" {
  tab = with_pool_field("Equipment 1 head loss", "")
  tab.type("Equipment 1 minimum flow", "20")
  expect report(tab)[..2] == [
    "This pump is too weak for your equipment",
    "At full speed, it gives 14.1 m³/h through a dirty filter. Your equipment needs 20.0 m³/h.",
  ]
}

test "a pump isn't blamed for a chart that stops short" {
  tab = with_pool_field("Volume", "150")
  open_section(tab, "Pump")
  for _ in 0..3 { tab.click("Remove point 3") }
  expect report(tab).last()
    == "The flow runs off the end of your chart, so only that much is counted. Add a point with more flow."
}

test "a need is rounded up, so that a narrow miss doesn't look like enough" {
  // A whole day moves 332.352 m³.
  expect report(with_pool_field("Volume", "332.353"))[1]
    == "At full speed all day and night, it moves 332.3 m³ through a dirty filter. The pool needs 332.4 m³."

  tab = with_pool_field("Equipment 1 head loss", "")
  tab.type("Equipment 1 minimum flow", "14.199")
  expect report(tab)[1]
    == "At full speed, it gives 14.1 m³/h through a dirty filter. Your equipment needs 14.2 m³/h."
}

test "a day that's all quiet says how many hours to free, and doesn't blame the pump" {
  tab = with_pool_field("Volume", "48")
  for hour in 7..22 { tab.click("Quiet, {hour.zero_pad(2)}:00") }
  expect report(tab) == [
    "Every hour is a quiet hour",
    "Even at full speed, it takes 3 h 30 min to move 48.0 m³ through a dirty filter. Your quiet hours leave 0 h, so give up at least 4 of them.",
  ]

  for hour in 10..13 { tab.click("Quiet, {hour}:00") }
  expect suggestion(tab) == []
  tab.click("Quiet, 13:00")
  expect report(tab) == [] and suggestion(tab).size == 2
}
