import ./duty { Duty }

const fast_duty = Duty { speed: 2000, clean_flow: 9000, dirty_flow: 7000, watts: 400 }
const slow_duty = Duty { speed: 1000, clean_flow: 4000, dirty_flow: 3000, watts: 100 }

// A picture has a letter for each quarter of an hour from `start`: F for fast, s for slow and a dot
// for off. The pump is off for the rest of the day.
fn drawn(picture: Str, start: Int) -> Plan {
  letters = List.filled_by(96, quarter => picture.bytes.get((quarter + 96 - start) % 96) else '.')
  fast = Setting { duty: fast_duty, pins: letters.map(letter => letter == 'F') }
  if not picture.has('s') { return Plan { fast } }
  Plan { fast, slow: Setting { duty: slow_duty, pins: letters.map(letter => letter == 's') } }
}

fn quiet_in(hours: [Int]) -> Day {
  Day { prices: List.filled(24, 10), quiet: List.filled_by(24, hour => hours.has(hour)) }
}

// It's tried at every time of day, so each stop also ends at, crosses and begins at midnight.
fn turns_into(before: Str, after: Str) -> Bool {
  every start in 0..96 {
    run_through(drawn(before, start), quiet_in([])) == drawn(after, start)
  }
}

test "a stop of an hour or less is run through, and a longer one is left" {
  expect turns_into("F.F..F...F....F", "FFFFFFFFFFFFFFF")
  expect turns_into("F.....F....F......F", "F.....FFFFFF......F")
}

test "a stop gets the speed on either side of it, or the slower of the two" {
  expect turns_into("F..F..s..s....F", "FFFFssssssssssF")
  expect turns_into("sF..Fs.....Fs..sF", "sFFFFs.....FssssF")
}

test "a run that stops only for an hour goes on all day and night" {
  expect turns_into("F".repeat(92), "F".repeat(96))
  expect turns_into("F".repeat(91), "F".repeat(91))
  expect turns_into("s" + "F".repeat(91), "s" + "F".repeat(91) + "ssss")
}

test "a timer that never runs, or never stops, is left as it is" {
  expect turns_into("", "") and turns_into("Fs".repeat(48), "Fs".repeat(48))
}

test "a quiet hour between two runs is kept" {
  hour = each(0..24)
  start = (4 * hour + 95) % 96
  expect run_through(drawn("F....s....F", start), quiet_in([hour])) == drawn("F....sssssF", start)
}

type Pause = Int where 0 <= it <= 6
data Stint { is_fast: Bool, pause: Pause }
type Stints = List<Stint> where it.size <= 13

test "the timer never needs more programs, and a second pass finds nothing to add" (
  stints: Stints,
  start: Quarter,
) {
  picture = stints.map(stint => (if stint.is_fast { "F" } else { "s" }) + ".".repeat(stint.pause))
  plan = drawn(picture.join(""), start)
  longer = run_through(plan, quiet_in([]))
  expect longer.programs().size <= plan.programs().size
  expect run_through(longer, quiet_in([])) == longer
}
