// Finds the cheapest timer that does the job at two speeds.
//
// Once it's known how long each speed runs, the one that draws more power should have the cheapest
// quarters of an hour, and the other the next cheapest. So the search only has to count quarters,
// and the pins are set once, for the pair that wins.
import ./day { Day, quarters_an_hour }
import ./duty { Duty }
import ./plan { Plan }
import ./plumbing { Device }
import ./schedule
import ./setting { Job, Setting }
import ./timer { Pins }

// How many quarters of an hour are spent at each speed.
data Split { fast: Duty, slow: Duty, fast_time: Size, slow_time: Size }

// The duties are in order of speed. Of two plans that cost the same, this takes the lower fast
// speed, then the lower slow speed, and then the least time at the fast one.
pub fn cheapest_pair(job: Job, duties: [Duty]) -> Plan? {
  totals = schedule.lowest_totals(job.day)
  var found: Split? = none
  for fast in duties {
    for slow in duties {
      if slow.speed >= fast.speed { continue }
      split = cheapest_split(job, totals, fast, slow) else continue
      if found is some(rival) and rival.cost(totals) <= split.cost(totals) { continue }
      found = split
    }
  }

  found.map(split => split.place(job.day))
}

fn cheapest_split(job: Job, totals: [Int], fast: Duty, slow: Duty) -> Split? {
  if fast.sure_flow() == 0 or slow.sure_flow() == 0 { return none }

  least = try least_times(job.devices, fast, slow)
  var found: Split? = none
  for fast_time in least.fast..totals.size {
    // The slow speed runs just long enough for the rest of the water, and of the equipment's hours.
    water_left = job.liters * quarters_an_hour - fast.sure_flow() * fast_time
    slow_time = max(water_left.ceil_div(slow.sure_flow()), max(least.slow, least.both - fast_time))
    if fast_time + slow_time >= totals.size { continue }

    split = Split { fast, slow, fast_time, slow_time }
    if found is some(rival) and rival.cost(totals) <= split.cost(totals) { continue }
    found = split
  }

  found
}

// The quarters that the equipment needs at each speed, and at the two together.
data LeastTimes { fast: Size, slow: Size, both: Size }

// Returns none if a piece would be short of flow, however the time was split.
fn least_times(devices: [Device], fast: Duty, slow: Duty) -> LeastTimes? {
  var least = LeastTimes { fast: 1, slow: 1, both: 0 }
  for device in devices {
    match (fast.feeds(device), slow.feeds(device), device.quarters) {
      (true, true, needed) => least.both = max(least.both, needed else 0)
      (true, false, some(needed)) => least.fast = max(least.fast, needed)
      (false, true, some(needed)) => least.slow = max(least.slow, needed)
      else => return none
    }
  }

  least
}

// The faster speed nearly always draws more, but nothing here relies on that.
fn Split.fast_goes_first(self) -> Bool { @fast.watts >= @slow.watts }

// The lower power is paid for all of the time, and the rest for just the cheapest part of it.
fn Split.cost(self, totals: [Int]) -> Int {
  all = totals[@fast_time + @slow_time]
  if @fast_goes_first() {
    @slow.watts * all + (@fast.watts - @slow.watts) * totals[@fast_time]
  } else {
    @fast.watts * all + (@slow.watts - @fast.watts) * totals[@slow_time]
  }
}

fn Split.place(self, day: Day) -> Plan {
  if @fast_goes_first() {
    (fast, slow) = share_day(day, @fast_time, @slow_time)
    Plan { fast: Setting { duty: @fast, pins: fast }, slow: Setting { duty: @slow, pins: slow } }
  } else {
    (slow, fast) = share_day(day, @slow_time, @fast_time)
    Plan { fast: Setting { duty: @fast, pins: fast }, slow: Setting { duty: @slow, pins: slow } }
  }
}

// A split never has more time than is open.
fn share_day(day: Day, first_time: Size, second_time: Size) -> (Pins, Pins) {
  first = schedule.cheapest_pins(day, first_time) else never
  (first, schedule.cheapest_beside(day, first, second_time) else never)
}
