// Makes the plain values that the tests of several rules start from.
import ./day { DailyQuarters }
import ./duty { Duty }
import ./plumbing { Device }
import ./setting { Setting }
import ./timer { Pins }
import ./water { Flow }

pub fn needing(least_flow: Flow, quarters: DailyQuarters? = none) -> Device {
  Device { name: "Heater", least_flow, head: 0.0, quarters }
}

// Each span is the first quarter of an hour that's set, and the one after its last.
pub fn pins_between(spans: [(Int, Int)]) -> Pins {
  List.filled_by(96, quarter => spans.any(((from, to)) => from <= quarter < to))
}

pub fn running(duty: Duty, spans: [(Int, Int)]) -> Setting {
  Setting { duty, pins: pins_between(spans) }
}

// This is for a test of what's paid, in which the flows don't vary.
pub fn drawing(watts: Int, speed: Int = 2000) -> Duty {
  Duty { speed, clean_flow: 9000, dirty_flow: 7000, watts }
}
