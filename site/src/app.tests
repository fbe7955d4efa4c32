// The figures in the page tests were worked out apart from this code, with the same formulas.
import test_tabs { BrowserTab, css, open_blank_tab, open_tab, role }
import ./helpers {
  add_heat_pump, bills, flip_timer_box, open_at, open_section, saving_lines, suggested_bill,
  suggestion, time_a_day,
}

with test_tabs

test "the page opens on the farmhouse's speed, times and saving" {
  tab = open_tab("/")
  expect tab.texts(css("#speed")) == ["1,250 rpm"]
  expect tab.texts(css("#runs li")) == ["07:00–12:15", "14:00–18:00"]

  // It draws 129 W for 1 h at €0.09, 6 h at €0.14 and 2¼ h at €0.22. A weekend is all at €0.09.
  expect tab.texts(css("#bill-suggested dd")) == ["€4.86", "36 kWh in 30 days"]

  // Today it draws 949 W for 4 h at €0.22 and 4 h at €0.14.
  expect tab.texts(css("#bill-today dd")) == ["€35.14", "228 kWh in 30 days"]
  expect saving_lines(tab) == ["You save each month", "€30.28", "86% of the pump's bill"]
  expect tab.texts(css(".checks li")) == [
    "Even with a dirty filter it moves 48.0 m³ a day, and the pool needs 48.0 m³.",
    "The flow is at least 5.1 m³/h, and “Salt chlorinator” needs 5.0 m³/h.",
    "It's off in all of your quiet hours.",
  ]
}

test "a volume of 60 gives the answer that README.md shows" {
  tab = open_at("Pool")
  expect tab.value("Volume") == "48"
  tab.type("Volume", "60")
  expect suggestion(tab) == ["1,300 rpm", "07:00–18:00"]
  expect bills(tab) == ["€28.62", "€35.14", "€6.52"]
}

test "the dial has a pin out for each quarter of an hour that the pump runs" {
  tab = open_tab("/")
  expect time_a_day(tab) == ["9 h 15 min"]
  for quarter in 0..96 {
    pin = ".dial rect:nth-of-type({quarter + 1})"
    expect (tab.count(css("{pin}.set")) == 1) == (quarter is 28..=48 | 56..=71)
    expect (tab.count(css("{pin}.quiet")) == 1) == (quarter is 0..=27 | 88..=95)
  }

  // The pin for noon to a quarter past is just beyond the bottom.
  expect tab.attribute(css(".dial rect:nth-of-type(49)"), "transform") == "rotate(181.875)"
}

test "the dial tells two speeds apart, and has a key only then" {
  tab = open_tab("/")
  flip_timer_box(tab)
  add_heat_pump(tab, "3")
  expect time_a_day(tab) == ["6 h 30 min"]
  for quarter in 0..96 {
    pin = ".dial rect:nth-of-type({quarter + 1})"
    expect (tab.count(css("{pin}.set")) == 1) == (quarter is 28..=39 | 56..=69)
    expect (tab.count(css("{pin}.slow")) == 1) == (quarter is 56..=69)
  }

  expect tab.texts(css(".timer .sun")) == ["2,250 rpm"]
  expect tab.texts(css(".timer .striped")) == ["1,300 rpm"]
  flip_timer_box(tab)
  expect tab.count(css(".timer .legend, .dial .slow")) == 0
}

test "her figures are only erased once she agrees" {
  tab = open_tab("/")
  example_note = "This is an example. Type your own figures over it."
  expect tab.is_visible(example_note)
  tab.type("Full power", "750")
  expect not tab.is_visible(example_note)
  tab.click("Back to the example")
  tab.click("Cancel")
  expect tab.value("Full power") == "750"

  tab.click("Remove point 2")
  expect tab.is_visible("The point at 6 was removed.")
  open_section(tab, "Plumbing")
  tab.click("Remove pipe 1")
  expect tab.count("Undo") == 2
  tab.click("Back to the example")
  tab.click("Erase them")
  expect tab.is_visible(example_note) and not tab.is_visible("Undo")
}

test "saved text that can't be read gives the example" {
  tab = open_tab("/")
  tab.store(:local, "pool", `{"quiet_hours": [true]}`)
  tab.reload()
  expect suggestion(tab)[0] == "1,250 rpm"
}

const lost_notice = "Your saved figures couldn't be read, so these are the example's."

fn says_figures_are_lost(tab: BrowserTab) -> Bool { tab.texts(role(:alert)) == [lost_notice] }

test "she's told that her figures couldn't be read, until she changes something" {
  tab = open_tab("/")
  expect not says_figures_are_lost(tab)
  tab.store(:local, "pool", `{"volume":"70`)
  for _ in 0..2 {
    tab.reload()
    expect says_figures_are_lost(tab) and suggested_bill(tab) == "€4.86"
    expect tab.stored(:local, "pool") == `{"volume":"70`
  }

  open_section(tab, "Pool")
  tab.type("Volume", "60")
  expect not says_figures_are_lost(tab)
  tab.reload()
  open_section(tab, "Pool")
  expect tab.value("Volume") == "60" and not says_figures_are_lost(tab)
}

// This is written out, and not made from a Form, so that it stays as an earlier page saved it.
const saved_earlier: [u8] = embed "saved_form.json"

test "a form that's already saved opens with all of its figures" {
  text = saved_earlier.utf8_lossy().trim()
  tab = open_tab("/")
  tab.store(:local, "pool", text)
  tab.reload()
  expect tab.value("Full power") == "750" and suggestion(tab).first() == "1,450 rpm"
  expect not tab.is_checked("My timer can change speed")
  expect not tab.is_checked("Run through short stops") and not says_figures_are_lost(tab)

  // A change saves the whole form again, which shows whether anything was dropped.
  tab.type("Full power", "751")
  expect tab.stored(:local, "pool")
    == text
      .replace(`"750"`, `"751"`)
      .replace(`"head":"0.2"`, `"head":"0.2","hours":""`)
      .replace(
        `"motor":"stepped"`,
        `"motor":"stepped","can_change_speed":false,"runs_through_stops":false`,
      )
}

type Damage =
  | cut_short(Size)
  | without_start(Size)
  | wrong_type
  | lost_field
  | lost_hour
  | other_json

fn damaged(text: Str, damage: Damage) -> Text {
  match damage {
    :cut_short(size) => text[..size % text.size]
    :without_start(size) => text[1 + size % text.size..]
    :wrong_type => text.replace(`"750"`, "750")
    :lost_field => text.replace(`"turnovers":"1.2",`, "")
    :lost_hour => text.replace(`"0,100",`, "")
    :other_json => "null"
  }
}

type Timing = before_opening | on_the_example | on_her_figures | unheard

test "however and whenever her figures are damaged, the example never shows without the notice" (
  damage: Damage,
  moment: Timing,
) {
  set_time_limit(300s)
  hers = saved_earlier.utf8_lossy().trim()
  text = damaged(hers, damage)
  still_has_hers = moment is :on_her_figures | :unheard
  tab = open_blank_tab()
  if still_has_hers { tab.store(:local, "pool", hers) }
  if moment != :before_opening { tab.visit("/") }
  tab.store(:local, "pool", text, is_heard: moment != :unheard)
  if moment == :before_opening { tab.visit("/") }

  // Choosing the motor that's already chosen changes nothing.
  tab.click(
    css("[aria-pressed=true]", text: if still_has_hers { "Two or three" } else { "Variable speed" })
  )
  watts = if still_has_hers { "750" } else { "1100" }
  expect tab.value("Full power") == watts and says_figures_are_lost(tab) == not still_has_hers
  expect tab.stored(:local, "pool") == text

  tab.type("Slowest speed", "950")
  expect tab.value("Full power") == watts and not says_figures_are_lost(tab)
  expect tab.stored(:local, "pool") != text
}

test "every section fits a phone" {
  tab = open_tab("/")
  tab.resize(360, 740)
  if each(false, true) { flip_timer_box(tab) }
  for section in ["Pump", "Plumbing", "Pool", "Prices"] {
    open_section(tab, section)
    expect not tab.overflows_horizontally(css("html"))
  }
}

test "clicking and typing at random breaks nothing" {
  set_time_limit(120s)
  open_tab("/").run_random_steps(150)
}
