import ./builders { needing }

fn giving(speed: Int, flow: Int, watts: Int) -> Duty {
  Duty { speed, clean_flow: flow * 2, dirty_flow: flow, watts }
}

// Each hour is dearer than the one before, and only the morning is open.
const morning = Day {
  prices: List.filled_by(24, hour => 1000 + hour),
  quiet: List.filled_by(24, hour => hour >= 12),
}

const two_speeds = [giving(1000, 4000, 100), giving(2000, 10_000, 800)]

// Returns each run's speed, its first quarter and the one after its last.
fn programs(job: Job, duties: [Duty]) -> List<(Int, Int, Int)>? {
  (try cheapest_pair(job, duties)).programs()
    .map(it => (Int(it.speed), Int(it.run.start), it.run.stop))
}

test "the fast speed has the cheapest hours, for as long as the hungry equipment needs" {
  job = Job { liters: 30_000, devices: [needing(10_000, quarters: 8)], day: morning }
  expect programs(job, two_speeds) == [(2000, 0, 8), (1000, 8, 18)]

  // The fast quarters count for this piece too.
  devices = job.devices + [needing(4000, quarters: 30)]
  expect programs(Job { ..job, devices }, two_speeds) == [(2000, 0, 8), (1000, 8, 30)]
}

test "a piece with no hours needs its flow at both speeds, and both have to move water" {
  job = Job { liters: 30_000, devices: [needing(4001)], day: morning }
  expect programs(job, two_speeds) is none
  idle = [giving(1000, 0, 100), two_speeds[1]]
  expect programs(Job { ..job, devices: [] }, idle) is none
}

test "two speeds may just fill the open hours" {
  job = Job { liters: 118_500, devices: [], day: morning }
  expect programs(job, two_speeds) == [(2000, 0, 47), (1000, 47, 48)]
  expect programs(Job { ..job, liters: 118_501 }, two_speeds) is none
}

type Small = Int where 0 <= it <= 5
data PlainDuty { flow: Small, watts: Small }
data PlainDevice { flow: Small, quarters: Small }
type PlainDevices = List<PlainDevice> where it.size <= 3

// Tries every way to spend each open quarter: off, slow or fast. It returns the cost, the two
// speeds and the time at each, which is the order that ties are settled in.
fn plain_best(job: Job, duties: [Duty], open: [Int]) -> (Int, Int, Int, Int, Int)? {
  var found = List<(Int, Int, Int, Int, Int)>()
  for at, fast in duties {
    for slow in duties[..at] {
      if fast.dirty_flow == 0 or slow.dirty_flow == 0 { continue }
      for (choices, paid_fast, paid_slow) in ways_to_spend(open) {
        (fast_time, slow_time) = choices
        is_fed = job.devices.all(device => {
          fed = fast_time * Int(fast.dirty_flow >= device.least_flow)
            + slow_time * Int(slow.dirty_flow >= device.least_flow)
          fed >= (device.quarters else fast_time + slow_time)
        })

        moved = fast_time * fast.dirty_flow + slow_time * slow.dirty_flow
        if fast_time > 0 and slow_time > 0 and is_fed and moved >= 4 * job.liters {
          cost = fast.watts * paid_fast + slow.watts * paid_slow
          found.push((cost, fast.speed, slow.speed, fast_time, slow_time))
        }
      }
    }
  }

  found.min()
}

// Returns the time at each speed, and the prices that each pays.
fn ways_to_spend(prices: [Int]) -> Set<((Int, Int), Int, Int)> {
  var ways = Set<((Int, Int), Int, Int)>()
  ways.add(((0, 0), 0, 0))
  for price in prices {
    for ((fast, slow), paid_fast, paid_slow) in copy ways {
      ways.add(((fast + 1, slow), paid_fast + price, paid_slow))
      ways.add(((fast, slow + 1), paid_fast, paid_slow + price))
    }
  }

  ways
}

// The numbers are small so that ties are common, and a higher speed may move or draw less.
test "the pair is the first of the cheapest, out of every way to spend three open hours" (
  speeds: [PlainDuty; 4],
  equipment: PlainDevices,
  prices: [Small; 3],
  liters: Small,
) {
  duties = List.filled_by(4, at => giving(1000 + at, speeds[at].flow, speeds[at].watts + 1))
  job = Job {
    liters: liters + 1,
    devices: equipment.map(
      device => needing(device.flow + 1, quarters: day.DailyQuarters.of(2 * device.quarters))
    ),
    day: Day {
      prices: List.filled_by(24, hour => prices[hour % 3]),
      quiet: List.filled_by(24, hour => hour is not (0 | 13 | 23)),
    },
  }

  found = cheapest_pair(job, duties).map(best => {
    slow = best.slow else panic("there should be two speeds")
    expect every quarter in 0..96 {
      Int(best.fast.pins[quarter]) + Int(slow.pins[quarter]) + Int(job.day.quiet[quarter / 4]) <= 1
    }

    (
      best.weekly_cost(job.day),
      Int(best.fast.duty.speed),
      Int(slow.duty.speed),
      best.fast.running_time(),
      slow.running_time(),
    )
  })

  expect found == plain_best(job, duties, prices.flat_map(price => [7 * price; 4]))
}
