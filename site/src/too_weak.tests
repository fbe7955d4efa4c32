import test_tabs { BrowserTab, css, open_tab }
import ./example { farmhouse }
import ./form { DeviceEntry, Form, PipeEntry }
import ./helpers {
  add_heat_pump, flip_timer_box, give_chlorinator, open_at, open_section, store_form,
  suggested_bill, suggestion,
}
import ./plumbing { PipeSize }

with test_tabs

const try_pipes = "A clean filter wouldn't be enough. Check the units of your chart, or try wider pipes or a stronger pump."

const try_a_pump =
  "A clean filter wouldn't be enough. Check the units of your chart, or try a stronger pump."

fn report(tab: BrowserTab) -> List<Text> { tab.texts(css("#too-weak > *")) }

// At full speed the farmhouse's pump gives 15.552 m³/h when it's clean, and 13.848 when it's dirty.
test "a pool that's too large gets no suggestion" {
  tab = open_at("Pool")
  tab.type("Volume", "400")
  expect suggestion(tab) == []
  expect report(tab) == [
    "This pump is too weak for the job",
    "At full speed all day and night, it moves 332.3 m³ through a dirty filter. The pool needs 400.0 m³.",
    try_a_pump,
  ]
}

test "if the quiet hours are in the way, it says how many have to go" {
  tab = open_at("Pool")
  tab.type("Volume", "225")
  expect report(tab) == [
    "This pump is too weak for the hours that it's allowed",
    "Even at full speed, it takes 16 h 15 min to move 225.0 m³ through a dirty filter. Your quiet hours leave 15 h, so give up at least 2 of them.",
    "It would manage with a clean filter, so washing that more often may be enough.",
  ]

  tab.type("Volume", "207")
  expect report(tab) == [] and suggestion(tab) == ["2,850 rpm", "07:00–22:00"]
}

test "equipment that the pump can't feed gets no suggestion" {
  tab = open_at("Pool")
  tab.type("Equipment 1 head loss", "")
  tab.type("Equipment 1 minimum flow", "20")
  expect report(tab)[..2] == [
    "This pump is too weak for your equipment",
    "At full speed, it gives 14.1 m³/h through a dirty filter. Your equipment needs 20.0 m³/h.",
  ]
}

test "a pump isn't blamed for a chart that stops short" {
  tab = open_at("Pool")
  tab.type("Volume", "150")
  open_section(tab, "Pump")
  for _ in 0..3 { tab.click("Remove point 3") }
  expect report(tab).last()
    == "The flow runs off the end of your chart, so only that much is counted. Add a point with more flow."
}

test "a need is rounded up, so that a narrow miss doesn't look like enough" {
  // A whole day moves 332.352 m³.
  tab = open_at("Pool")
  tab.type("Volume", "332.353")
  expect report(tab)[1]
    == "At full speed all day and night, it moves 332.3 m³ through a dirty filter. The pool needs 332.4 m³."

  tab.type("Volume", "48")
  tab.type("Equipment 1 head loss", "")
  tab.type("Equipment 1 minimum flow", "14.199")
  expect report(tab)[1]
    == "At full speed, it gives 14.1 m³/h through a dirty filter. Your equipment needs 14.2 m³/h."
}

test "a day that's all quiet says how many hours to free, and doesn't blame the pump" {
  tab = open_tab("/")
  for hour in 7..22 { tab.click("Quiet, {hour.zero_pad(2)}:00") }
  expect report(tab) == [
    "Every hour is a quiet hour",
    "Even at full speed, it takes 3 h 30 min to move 48.0 m³ through a dirty filter. Your quiet hours leave 0 h, so give up at least 4 of them.",
  ]

  for hour in 10..13 { tab.click("Quiet, {hour}:00") }
  expect suggestion(tab) == []
  tab.click("Quiet, 13:00")
  expect report(tab) == [] and suggestion(tab).size == 2
}

test "a day that's all quiet gives both the water's time and the equipment's" {
  tab = open_tab("/")
  give_chlorinator(tab, "6")
  for hour in 7..22 { tab.click("Quiet, {hour.zero_pad(2)}:00") }
  expect report(tab) == [
    "Every hour is a quiet hour",
    "Even at full speed, it takes 3 h 30 min to move 48.0 m³ through a dirty filter. “Salt chlorinator” needs its flow for 6 h a day. Your quiet hours leave 0 h, so give up at least 6 of them.",
  ]
}

// Many makers print only the middle of the curve. This chart begins at 18 m³/h and 10.5 m.
test "a pump isn't blamed for a chart that starts late" {
  add_a_point = "The flow is below the first point of your chart, so only that point's pressure is counted. Add a point with less flow."
  tab = open_at("Pool")
  tab.type("Volume", "200")
  expect suggestion(tab) == ["2,800 rpm", "07:00–21:45"]
  open_section(tab, "Pump")
  for _ in 0..3 { tab.click("Remove point 1") }
  expect report(tab)[2..] == [add_a_point]

  open_section(tab, "Plumbing")
  tab.type("Outlet height", "11")
  expect report(tab)[1..] == [
    "Your chart goes no higher than 10.5 m, and the outlet is 11.0 m above the pool.",
    add_a_point,
  ]
}

// With the whole chart, a clean filter would manage this pool.
test "a clean filter isn't ruled out by a chart that stops before its flow" {
  tab = open_at("Pool")
  tab.type("Volume", "225")
  open_section(tab, "Pump")
  tab.click("Remove point 5")
  tab.type("Point 4 flow", "14.2")
  tab.type("Point 4 pressure", "13.35")
  expect report(tab)[2..] == [
    "The flow runs off the end of your chart, so only that much is counted. Add a point with more flow.",
  ]
}

test "wider pipes aren't named for an outlet that's out of reach" {
  tab = open_at("Plumbing")
  tab.type("Outlet height", "20")
  expect report(tab).last() == try_a_pump
}

// At 90 mm the dirty flow is 17,458 liters an hour, which moves 261.87 m³ in the 15 open hours.
test "wider pipes are named only up to the volume that they'd move" {
  (volume, advice) =
    each(("260", try_pipes), ("261.87", try_pipes), ("261.871", try_a_pump), ("270", try_a_pump))
  tab = open_at("Pool")
  tab.type("Volume", volume)
  expect report(tab).last() == advice
}

fn with_pipes(form: Form, sizes: [PipeSize]) -> Form {
  Form {
    ..form,
    pipes: List.filled_by(sizes.size, at => PipeEntry { ..form.pipes[at], size: sizes[at] }),
  }
}

test "whatever she's short of, wider pipes are named just when fitting them gets a suggestion" {
  set_time_limit(120s)
  sizes: [PipeSize; 2] = each([:mm32, :mm32], [:mm32, :mm90], [:mm90, :mm40])
  tab = open_tab("/")
  var answers = Set<Bool>()
  for volume in ["48", "250", "400"] {
    for lift in ["", "12", "20"] {
      for least_flow in ["5", "17", "20"] {
        devices: List<DeviceEntry> = [DeviceEntry { least_flow }]
        hers = with_pipes(Form { ..farmhouse(), motor: :stepped, volume, lift, devices }, sizes)
        store_form(tab, hers)
        if not tab.has_text(css(".verdict"), "A clean filter wouldn't be enough.") { continue }

        told = report(tab).last() else panic("there should be a report")
        store_form(tab, with_pipes(hers, [:mm90, :mm90]))
        did_help = not suggestion(tab).is_empty()
        expect told == if did_help { try_pipes } else { try_a_pump }
        answers.add(did_help)
      }
    }
  }

  expect answers.size == 2
}

test "equipment that needs more hours than are open is named, and the pump isn't blamed" {
  tab = open_tab("/")
  give_chlorinator(tab, "15")
  expect suggestion(tab) == ["1,250 rpm", "07:00–22:00"]
  expect suggested_bill(tab) == "€8.93"

  if each(false, true) { flip_timer_box(tab) }
  give_chlorinator(tab, "16")
  expect report(tab) == [
    "Your quiet hours leave too little time for your equipment",
    "“Salt chlorinator” needs its flow for 16 h a day. Your quiet hours leave 15 h, so give up at least 1 of them.",
  ]

  tab.type("Volume", "260")
  expect report(tab) == [
    "This pump is too weak for the hours that it's allowed",
    "Even at full speed, it takes 19 h to move 260.0 m³ through a dirty filter. “Salt chlorinator” needs its flow for 16 h a day. Your quiet hours leave 15 h, so give up at least 4 of them.",
  ]

  // The water's time is still its own when the equipment needs longer.
  give_chlorinator(tab, "21")
  expect report(tab)[1]
    == "Even at full speed, it takes 19 h to move 260.0 m³ through a dirty filter. “Salt chlorinator” needs its flow for 21 h a day. Your quiet hours leave 15 h, so give up at least 6 of them."

  give_chlorinator(tab, "15")
  expect report(tab).last() == try_pipes and not tab.has_text(css("#too-weak"), "chlorinator")
}

test "an earlier reason comes first, and each piece that's short of hours is still named" {
  tab = open_tab("/")
  give_chlorinator(tab, "16")
  add_heat_pump(tab, "24")
  tab.type("Volume", "400")
  expect report(tab)[0] == "This pump is too weak for the job"
  expect report(tab)[2..] == [
    "“Salt chlorinator” needs its flow for 16 h a day, which is more than your quiet hours leave.",
    "“Heat pump” needs its flow for 24 h a day, which is more than your quiet hours leave.",
  ]
}

test "a flow that full speed can't give makes the pump too weak, even for two hours" {
  tab = open_tab("/")
  if each(false, true) { flip_timer_box(tab) }
  add_heat_pump(tab, "2")
  tab.type("Equipment 2 minimum flow", "14")
  expect report(tab)[..2] == [
    "This pump is too weak for your equipment",
    "At full speed, it gives 13.4 m³/h through a dirty filter. Your equipment needs 14.0 m³/h.",
  ]
}
