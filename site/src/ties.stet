// Settles which of several quarters of an hour with the same price the pump runs in. That never
// changes a bill, but a timer has only a few programs, so it should make for few runs.
import ./day { Day, Quarter, quarters_a_day }
import ./timer { Pins }

// What it would be like to start a new run in a quarter. It `adjoins_other_speed` if all of the run
// fits against one of the other speed's, so that the pump needn't stop between them. `room` is the
// stretch at its price that begins there, which is 0 in the middle of a stretch.
pub data Start { adjoins_other_speed: Bool, room: Int }

// Returns a Start for each quarter, for a speed that needs `wanted` of those that aren't `taken`.
pub fn starts_for(day: Day, taken: Pins, wanted: Size) -> List<Start> {
  List.filled_by(quarters_a_day, quarter => {
    (before, after) = (moved(quarter, -1), moved(quarter, 1))
    adjoins_other_speed = (taken[before] and room_from(day, taken, quarter, 1) >= wanted)
      or (taken[after] and room_from(day, taken, quarter, -1) >= wanted)
    is_mid_stretch = is_spare_at(day, taken, before, day.week_price(quarter))
    room = if is_mid_stretch { 0 } else { room_from(day, taken, quarter, 1) }
    Start { adjoins_other_speed, room }
  })
}

// Of the spare quarters that cost the same as the `earliest` of them, this returns the best one to
// add to `pins`. `used` has those pins, and the other speed's too.
pub fn settle(day: Day, used: Pins, pins: Pins, starts: [Start], earliest: Quarter) -> Quarter {
  claim result == earliest or is_spare_at(day, used, result, day.week_price(earliest))

  price = day.week_price(earliest)
  var best = earliest
  for quarter in earliest + 1..quarters_a_day {
    if is_spare_at(day, used, quarter, price) and beats(pins, starts, quarter, best) {
      best = quarter
    }
  }

  best
}

// This is the order of ties. A quarter that lengthens a run comes first, then one that adjoins the
// other speed, and then the one with most room. If they're still level, the earlier stays.
fn beats(pins: Pins, starts: [Start], later: Quarter, earlier: Quarter) -> Bool {
  if lengthens_run(pins, earlier) { return false }
  if lengthens_run(pins, later) { return true }

  if starts[earlier].adjoins_other_speed { return false }
  if starts[later].adjoins_other_speed { return true }

  starts[later].room > starts[earlier].room
}

fn lengthens_run(pins: Pins, quarter: Quarter) -> Bool {
  pins[moved(quarter, -1)] or pins[moved(quarter, 1)]
}

type Direction = Int where -1 <= it <= 1

// Counts the quarters from `start` that are free and have its price.
fn room_from(day: Day, taken: Pins, start: Quarter, direction: Direction) -> Int {
  price = day.week_price(start)
  var quarter = start
  for length in 0..quarters_a_day {
    if not is_spare_at(day, taken, quarter, price) { return length }
    quarter = moved(quarter, direction)
  }

  quarters_a_day
}

fn is_spare_at(day: Day, taken: Pins, quarter: Quarter, price: Int) -> Bool {
  not taken[quarter] and not day.is_quiet_at(quarter) and day.week_price(quarter) == price
}

fn moved(quarter: Quarter, direction: Direction) -> Quarter {
  (quarter + quarters_a_day + direction) % quarters_a_day
}
