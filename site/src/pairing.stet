// Finds the cheapest timer that does the job at two speeds.
//
// Once it's known how long each speed runs, the one that draws more power should have the cheapest
// quarters of an hour, and the other the next cheapest. So the search only has to count quarters,
// and the pins are set once, for the pair that wins.
import ./day { DailyQuarters, Day, quarters_a_day, quarters_an_hour }
import ./duty { Duty }
import ./plan { Plan }
import ./plumbing { Device }
import ./price_totals { PriceTotal, are_lowest_totals, lowest_total, lowest_totals, price_total }
import ./schedule { keeps_quiet }
import ./schedule_proofs
import ./setting { Job, Setting }
import ./timer { Pins, are_apart, joined, quarters_on }

// How many quarters of an hour are spent at each speed.
data Split { fast: Duty, slow: Duty, fast_time: Size, slow_time: Size }

spec fn Split.feeds(self, device: Device) -> Bool {
  match device.quarters {
    some(needed) => needed
      <= (if @fast.feeds(device) { @fast_time } else { 0 })
        + (if @slow.feeds(device) { @slow_time } else { 0 })
    none => @fast.feeds(device) and @slow.feeds(device)
  }
}

spec fn Split.is_enough(self, job: Job) -> Bool {
  @fast_time > 0
    and @slow_time > 0
    and @fast.sure_flow() > 0
    and @slow.sure_flow() > 0
    and @fast.sure_flow() * @fast_time + @slow.sure_flow() * @slow_time >= 4 * job.liters
    and every device in job.devices { @feeds(device) }
}

spec fn split_of(fast: Setting, slow: Setting) -> Split {
  Split {
    fast: fast.duty,
    slow: slow.duty,
    fast_time: quarters_on(fast.pins),
    slow_time: quarters_on(slow.pins),
  }
}

// These are the rules that two of the `duties` have to keep between them.
pub spec fn pair_does_job(job: Job, duties: [Duty], plan: Plan) -> Bool {
  plan.slow is some(slow)
    and duties.has(plan.fast.duty)
    and duties.has(slow.duty)
    and slow.duty.speed < plan.fast.duty.speed
    and share_fairly(job.day, plan.fast.pins, slow.pins)
    and split_of(plan.fast, slow).is_enough(job)
}

spec fn share_fairly(day: Day, first: Pins, second: Pins) -> Bool {
  keeps_quiet(day, first) and keeps_quiet(day, second) and are_apart(first, second)
}

// The duties are in order of speed. Of two plans that cost the same, this takes the lower fast
// speed, then the lower slow speed, and then the least time at the fast one.
pub fn cheapest_pair(job: Job, duties: [Duty]) -> Plan? {
  claim if result is some(best) { pair_does_job(job, duties, best) }
  claim never panics
  claim terminates

  totals = lowest_totals(job.day)
  best = try best_split(job, totals, duties)
  best.place(job.day)
}

fn best_split(job: Job, totals: [PriceTotal], duties: [Duty]) -> Split? {
  require totals.size <= quarters_a_day + 1
  claim if result is some(best) {
    duties.has(best.fast)
      and duties.has(best.slow)
      and best.slow.speed < best.fast.speed
      and best.is_enough(job)
      and best.fits(totals)
  }

  claim every fast in duties {
    every slow in duties {
      if slow.speed < fast.speed and cheapest_split(job, totals, fast, slow) is some(other) {
        result is some(best) and best.cost(totals) <= other.cost(totals)
      }
    }
  }

  var found: Split? = none
  for fast in duties {
    for slow in duties {
      if slow.speed >= fast.speed { continue }
      split = cheapest_split(job, totals, fast, slow) else continue
      if found is some(rival) and rival.cost(totals) <= split.cost(totals) { continue }
      found = split
    }
  }

  found
}

fn cheapest_split(job: Job, totals: [PriceTotal], fast: Duty, slow: Duty) -> Split? {
  require totals.size <= quarters_a_day + 1
  claim if result is some(best) {
    best.fast == fast and best.slow == slow and best.is_enough(job) and best.fits(totals)
  }

  claim if fast.sure_flow() > 0
      and slow.sure_flow() > 0
      and least_times(job.devices, fast, slow) is some(least) {
    every fast_time in least.fast..totals.size {
      other = shortest_split(job, least, fast, slow, fast_time)
      if other.fits(totals) {
        result is some(best) and best.cost(totals) <= other.cost(totals)
      }
    }
  }

  claim never panics

  if fast.sure_flow() == 0 or slow.sure_flow() == 0 { return none }

  least = try least_times(job.devices, fast, slow)
  var found: Split? = none
  for fast_time in least.fast..totals.size {
    split = shortest_split(job, least, fast, slow, fast_time)
    if not split.fits(totals) { continue }
    if found is some(rival) and rival.cost(totals) <= split.cost(totals) { continue }
    found = split
  }

  found
}

// The slow speed runs just long enough for the rest of the water, and of the equipment's hours.
fn shortest_split(
  job: Job,
  least: LeastTimes,
  fast: Duty,
  slow: Duty,
  fast_time: DailyQuarters,
) -> Split {
  require slow.sure_flow() > 0

  water_left = job.liters * quarters_an_hour - fast.sure_flow() * fast_time
  slow_time = max(water_left.ceil_div(slow.sure_flow()), max(least.slow, least.both - fast_time))
  Split { fast, slow, fast_time, slow_time }
}

// The quarters that the equipment needs at each speed, and at the two together.
data LeastTimes { fast: DailyQuarters, slow: DailyQuarters, both: Size }

// Returns none if a piece would be short of flow, however the time was split.
fn least_times(devices: [Device], fast: Duty, slow: Duty) -> LeastTimes? {
  claim every split: Split {
    if split.fast == fast and split.slow == slow {
      (split.fast_time > 0
          and split.slow_time > 0
          and every device in devices { split.feeds(device) })
        == (result is some(least)
          and split.fast_time >= least.fast
          and split.slow_time >= least.slow
          and split.fast_time + split.slow_time >= least.both)
    }
  }

  var least = LeastTimes { fast: 1, slow: 1, both: 0 }
  for device in devices {
    match (fast.feeds(device), slow.feeds(device), device.quarters) {
      (true, true, needed) => least.both = max(least.both, needed else 0)
      (true, false, some(needed)) => least.fast = max(least.fast, needed)
      (false, true, some(needed)) => least.slow = max(least.slow, needed)
      else => return none
    }
  }

  least
}

// There's a total for each length of time that the quiet hours leave room for.
fn Split.fits(self, totals: [PriceTotal]) -> Bool { @fast_time + @slow_time < totals.size }

// The faster speed nearly always draws more, but nothing here relies on that.
fn Split.fast_goes_first(self) -> Bool { @fast.watts >= @slow.watts }

// The lower power is paid for all of the time, and the rest for just the cheapest part of it.
fn Split.cost(self, totals: [PriceTotal]) -> Int {
  require @fits(totals)

  all = totals[@fast_time + @slow_time]
  if @fast_goes_first() {
    @slow.watts * all + (@fast.watts - @slow.watts) * totals[@fast_time]
  } else {
    @fast.watts * all + (@slow.watts - @fast.watts) * totals[@slow_time]
  }
}

fn Split.place(self, day: Day) -> Plan {
  proved require @fast_time + @slow_time <= quarters_on(schedule.open_pins(day))
  claim result.slow is some(slow)
    and split_of(result.fast, slow) == self
    and share_fairly(day, result.fast.pins, slow.pins)
  claim result.weekly_cost(day) == @cost(lowest_totals(day))
  claim never panics

  if @fast_goes_first() {
    (fast, slow) = share_day(day, @fast_time, @slow_time)
    Plan { fast: Setting { duty: @fast, pins: fast }, slow: Setting { duty: @slow, pins: slow } }
  } else {
    (slow, fast) = share_day(day, @slow_time, @fast_time)
    Plan { fast: Setting { duty: @fast, pins: fast }, slow: Setting { duty: @slow, pins: slow } }
  }
}

fn share_day(day: Day, first_time: Size, second_time: Size) -> (Pins, Pins) {
  proved require first_time + second_time <= quarters_on(schedule.open_pins(day))
  claim quarters_on(result.0) == first_time and quarters_on(result.1) == second_time
  claim share_fairly(day, result.0, result.1)
  claim price_total(day, result.0) == lowest_total(day, first_time)
  claim price_total(day, result.0) + price_total(day, result.1)
    == lowest_total(day, first_time + second_time)
  claim never panics

  first = schedule.cheapest_pins(day, first_time) else never
  second = schedule.cheapest_beside(day, first, second_time) else never
  proof timer.counts_add(first, second, quarters_a_day)
  proof schedule_proofs.prices_add(day, first, second, quarters_a_day)
  proof schedule_proofs.total_is_lowest(day, joined(first, second))
  (first, second)
}

// If any timer does the job at two of these speeds, then ours does too, and costs no more.
pub proof fn no_pair_is_cheaper(job: Job, duties: [Duty], other: Plan) {
  require pair_does_job(job, duties, other)
  claim cheapest_pair(job, duties) is some(ours)
    and ours.weekly_cost(job.day) <= other.weekly_cost(job.day)

  if other.slow is some(slow) {
    totals = lowest_totals(job.day)
    theirs = split_of(other.fast, slow)
    if least_times(job.devices, theirs.fast, theirs.slow) is some(least) {
      shortest = shortest_split(job, least, theirs.fast, theirs.slow, theirs.fast_time)

      // The search tried their time at the fast speed, with no more than they have at the slow one.
      prove shortest.slow_time <= theirs.slow_time
      no_timer_undercuts(job.day, totals, shortest, other.fast, slow)

      // And what it kept for these two speeds costs no more than that split.
      prove cheapest_split(job, totals, theirs.fast, theirs.slow) is some(ours)
        and ours.cost(totals) <= shortest.cost(totals)
    }
  }
}

// No timer that runs each speed for at least as long as a split does can cost less than the split.
proof fn no_timer_undercuts(
  day: Day,
  totals: [PriceTotal],
  split: Split,
  fast: Setting,
  slow: Setting,
) {
  require are_lowest_totals(day, totals) and share_fairly(day, fast.pins, slow.pins)
  require split.fast == fast.duty and split.fast_time <= quarters_on(fast.pins)
  require split.slow == slow.duty and split.slow_time <= quarters_on(slow.pins)
  claim split.fits(totals) and split.cost(totals) <= fast.weekly_cost(day) + slow.weekly_cost(day)

  timer.counts_add(fast.pins, slow.pins, quarters_a_day)
  schedule_proofs.prices_add(day, fast.pins, slow.pins, quarters_a_day)
  schedule_proofs.no_total_is_lower(day, split.fast_time, fast.pins)
  schedule_proofs.no_total_is_lower(day, split.slow_time, slow.pins)
  schedule_proofs.no_total_is_lower(
    day,
    split.fast_time + split.slow_time,
    joined(fast.pins, slow.pins),
  )
}
