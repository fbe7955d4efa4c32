// The proofs take the two curves and the power as given. So this types generated pools into the
// form, and compares the advice with a plain model that shares no code or constant with the page.
import ./advice { Trial }
import ./duty { Duty }
import ./example { farmhouse }
import ./form { DeviceEntry, FlowUnit, PipeEntry, PointEntry, PressureUnit }
import ./plumbing { Fitting, PipeSize }
import ./tariff { Period, Tariff }

type Count = Int where 0 <= it <= 6
data PlainPipe { size: PipeSize, meters: u8, extra_lines: Count, fittings: [Count; 6] }
type TenthsOfHours = Int where 3 <= it <= 240
data PlainDevice { tenths_of_flow: Count, tenths_of_head: Count, tenths_of_hours: TenthsOfHours? }
type PlainPipes = List<PlainPipe> where it.size <= 5
type PlainDevices = List<PlainDevice> where it.size <= 3

data PlainPool {
  pipes: PlainPipes,
  devices: PlainDevices,
  can_change_speed: Bool,
  lift: Count,
  cubic_meters: u8,
  tariff: Tariff,
  flat_cents: u8,
  period_cents: [u8; 3],
  cents: [u8; 24],
  quiet: [Bool; 24],
  runs_today: [Bool; 24],
  flow_unit: FlowUnit,
  pressure_unit: PressureUnit,
}

// These are in m³/h and meters, at 3,000 rpm.
const chart = [(3.0, 18.0), (9.0, 15.0), (15.0, 9.0), (21.0, 2.0)]
const speeds = [600, 1700, 3000]

fn in_euros(cents: u8) -> Text { "{cents / 100},{(cents % 100).zero_pad(2)}" }

fn typed_in(pool: PlainPool) -> Form {
  flow_scale = if pool.flow_unit is :liters_a_minute { 1000.0 / 60.0 } else { 1.0 }
  pressure_scale = match pool.pressure_unit {
    :meters => 1.0
    :bar => 1.0 / 10.197
    :kilopascals => 100.0 / 10.197
  }

  Form {
    ..farmhouse(),
    volume: "{Int(pool.cubic_meters) + 1}",
    turnovers: "0,5",
    devices: pool.devices.map(device => DeviceEntry {
      least_flow: "1.{device.tenths_of_flow}",
      head: "0,{device.tenths_of_head}",
      hours: device.tenths_of_hours.map(tenths => "{tenths / 10},{tenths % 10}") else "",
    }),
    motor: :stepped,
    can_change_speed: pool.can_change_speed,
    low_speed: "600",
    middle_speed: "1700",
    top_speed: "3000",
    watts: "1200",
    flow_unit: pool.flow_unit,
    pressure_unit: pool.pressure_unit,
    points: chart.reversed().map(((flow, head)) => PointEntry {
      flow: "{flow * flow_scale}",
      pressure: "{head * pressure_scale}",
    }),
    pipes: pool.pipes.map(pipe => PipeEntry {
      size: pipe.size,
      meters: "{pipe.meters}.5",
      lines: "{pipe.extra_lines + 1}",
      fittings: Map.of(Fitting.all, fitting => (fitting, "{pipe.fittings[Int(fitting)]}")),
    }),
    lift: "0.{pool.lift}",
    filter_flow: "12",
    clean_loss: "0.2",
    dirty_loss: "0.5",
    tariff: pool.tariff,
    flat_price: in_euros(pool.flat_cents),
    period_prices: Map.of(Period.all, period => (period, in_euros(pool.period_cents[Int(period)]))),
    hourly_prices: pool.cents.map(in_euros),
    quiet_hours: pool.quiet.map(is_quiet => is_quiet),
    habit_hours: pool.runs_today.map(is_on => is_on),
  }
}

fn head_given(speed: Int, liters_an_hour: Int) -> F64 {
  ratio = F64(speed) / 3000.0
  flow = F64(liters_an_hour) / 1000.0 / ratio
  var head = chart[0].1
  for at in 1..chart.size {
    (left, right) = (chart[at - 1], chart[at])
    head -= (left.1 - right.1) * ((flow - left.0) / (right.0 - left.0)).clamp(0.0, 1.0)
  }

  head * ratio * ratio
}

fn pipe_head(pipe: PlainPipe, flow: F64) -> F64 {
  wall = [1.6, 1.9, 2.4, 3.0, 3.6, 4.3][Int(pipe.size)]
  bore = ([32.0, 40.0, 50.0, 63.0, 75.0, 90.0][Int(pipe.size)] - 2.0 * wall) / 1000.0
  velocity = flow / F64(pipe.extra_lines + 1) / 3600.0 / (0.7853981633974483 * bore * bore)
  reynolds = velocity * bore * 1e6
  turbulent = 0.25 / (1.5e-6 / bore / 3.7 + 5.74 / reynolds.pow(0.9)).log10().powi(2)
  factor = if reynolds < 2000.0 { 64.0 / reynolds } else { turbulent }
  var resistance = factor * (F64(pipe.meters) + 0.5) / bore
  for at, loss in [0.9, 0.4, 1.8, 0.2, 2.5, 2.0] { resistance += loss * F64(pipe.fittings[at]) }
  resistance * velocity * velocity / 19.6133
}

fn head_needed(pool: PlainPool, is_dirty: Bool, liters_an_hour: Int) -> F64 {
  flow = F64(liters_an_hour) / 1000.0
  var head = F64(pool.lift) / 10.0 + 0.2 * 10.197 * (flow / 12.0).powi(2)
  if is_dirty { head += 0.3 * 10.197 * flow / 12.0 }
  for pipe in pool.pipes { head += pipe_head(pipe, flow) }
  for device in pool.devices {
    least = 1.0 + F64(device.tenths_of_flow) / 10.0
    head += F64(device.tenths_of_head) / 10.0 * (flow / least).powi(2)
  }

  head
}

// The margin is only for the last bits of a float, since the two add up in different orders.
fn is_crossing(pool: PlainPool, speed: Int, is_dirty: Bool, flow: Int) -> Bool {
  (flow == 0 or head_given(speed, flow) > head_needed(pool, is_dirty, flow) - 1e-9)
    and head_given(speed, flow + 1) < head_needed(pool, is_dirty, flow + 1) + 1e-9
}

fn plain_watts(speed: Int, flow: F64) -> F64 {
  ratio = F64(speed) / 3000.0
  60.0 + 1140.0 * (0.6 + 0.4 * flow / (21_000.0 * ratio)) * ratio.powi(3)
}

// Adds up an hour's price from Monday to Sunday.
fn cents_in_week(pool: PlainPool, hour: Int) -> Int {
  weekday = "VVVVVVVVLLPPPPLLLLPPPPLL"
  weekend = "VVVVVVVVVVVVVVVVVVVVVVVV"
  [weekday, weekday, weekday, weekday, weekday, weekend, weekend].sum(periods => {
    Int(match (pool.tariff, periods[hour]) {
      (:flat, _) => pool.flat_cents
      (:hourly, _) => pool.cents[hour]
      (:periods, 'V') => pool.period_cents[0]
      (:periods, 'L') => pool.period_cents[1]
      (:periods, _) => pool.period_cents[2]
    })
  })
}

// `paid` has a week's cents for each quarter of an hour, and a month is 30/7 weeks.
fn cents_a_month(watts: Int, paid: Int) -> Int { (30 * watts * paid + 14_000) / 28_000 }

// Returns a week's cents for each open quarter of an hour, from the cheapest.
fn open_prices(pool: PlainPool) -> List<Int> {
  var open = List<Int>()
  for hour, is_quiet in pool.quiet {
    if not is_quiet { open.grow_by(4, cents_in_week(pool, hour)) }
  }

  open.sorted()
}

// Each stint is a flow, and the quarters of an hour that it lasts.
fn keeps_the_rules(pool: PlainPool, stints: [(Int, Int)]) -> Bool {
  stints.sum(((flow, quarters)) => flow * quarters) >= 4 * 500 * (Int(pool.cubic_meters) + 1)
    and pool.devices.all(device => {
      fed = stints.filter(((flow, _)) => flow >= 1000 + 100 * device.tenths_of_flow)
      match device.tenths_of_hours {
        some(tenths) => 15 * fed.sum(((_, quarters)) => quarters) >= 6 * tenths
        none => fed.size == stints.size
      }
    })
}

// Takes the cheapest quarters of an hour until the rules are kept, and returns a month's cents.
fn plain_bill(pool: PlainPool, trial: Trial) -> Int? {
  var paid = 0
  for at, cents in open_prices(pool) {
    paid += cents
    if keeps_the_rules(pool, [(trial.duty.dirty_flow, at + 1)]) {
      return cents_a_month(trial.duty.watts, paid)
    }
  }

  none
}

// Gives the first speed each number of the cheapest quarters, and the second as many as it then
// needs.
fn plain_bills_together(pool: PlainPool, first: Duty, second: Duty) -> List<Int> {
  if first.dirty_flow == 0 or second.dirty_flow == 0 { return [] }

  open = open_prices(pool)
  var bills = List<Int>()
  for change in 1..open.size {
    for end in change + 1..=open.size {
      if keeps_the_rules(pool, [(first.dirty_flow, change), (second.dirty_flow, end - change)]) {
        bills.push(
          cents_a_month(
            1,
            first.watts * open[..change].sum() + second.watts * open[change..end].sum(),
          )
        )
        break
      }
    }
  }

  bills
}

test "the flows, the power and the bills are those of a plain model" (pool: PlainPool) {
  set_time_limit(120s)
  :complete(survey, habit) = read_form(typed_in(pool)) else panic("the form was refused")
  advice = advise(survey)
  expect advice.trials.map(trial => Int(trial.duty.speed)) == speeds
  for trial in advice.trials {
    duty = trial.duty
    expect is_crossing(pool, duty.speed, false, duty.clean_flow)
    expect is_crossing(pool, duty.speed, true, duty.dirty_flow)
    expect F64(duty.watts)
      .is_near(plain_watts(duty.speed, F64(duty.clean_flow + duty.dirty_flow) / 2.0), 0.500001)
    if trial.outcome is :works(found) {
      expect saving.monthly_cents(Plan(found), survey.day) == plain_bill(pool, trial)
    }
  }

  if habit is some(today) {
    var paid = 0
    for hour, is_on in pool.runs_today {
      if is_on { paid += 4 * cents_in_week(pool, hour) }
    }

    expect saving.monthly_cents(Plan(today), survey.day) == cents_a_month(today.duty.watts, paid)
  }

  var bills = advice.trials.filter_map(trial => plain_bill(pool, trial))
  expect advice.best_alone.map(alone => saving.monthly_cents(Plan(alone), survey.day))
    == bills.min()
  for first in advice.trials {
    for second in advice.trials {
      if pool.can_change_speed and first != second {
        bills.extend(plain_bills_together(pool, first.duty, second.duty))
      }
    }
  }

  cheapest = bills.min()
  match advice.verdict {
    :suggest(best) => expect saving.monthly_cents(best, survey.day) == cheapest
    :too_weak(_) => expect cheapest is none
  }
}

// A timer's speed in each quarter of an hour, as it's listed on the page. It's 0 where it's off.
fn listed_speeds(plan: Plan) -> List<Int> {
  var listed = List.filled(96, 0)
  for program in plan.programs() {
    (start, stop) = (Int(program.run.start), Int(program.run.stop))
    for quarter in start..(if stop > start { stop } else { stop + 96 }) {
      listed[quarter % 96] = program.speed
    }
  }

  listed
}

// Walks from the end of each run to the start of the next, and fills in a short stop that isn't
// quiet.
fn plain_run_through(pool: PlainPool, timer: [Int]) -> List<Int> {
  var filled: List<Int> = timer
  for last in 0..96 {
    if timer[last] == 0 { continue }
    var stop = List<Int>(), next = (last + 1) % 96
    while timer[next] == 0 {
      stop.push(next)
      next = (next + 1) % 96
    }

    if 15 * stop.size > 60 or stop.any(quarter => pool.quiet[quarter / 4]) { continue }
    for quarter in stop { filled[quarter] = min(timer[last], timer[next]) }
  }

  filled
}

fn plain_cost(pool: PlainPool, trials: [Trial], timer: [Int]) -> Int {
  var cost = 0
  for quarter, speed in timer {
    trial = trials.first_where(tried => tried.duty.speed == speed) else continue
    cost += trial.duty.watts * cents_in_week(pool, quarter / 4)
  }

  cost
}

test "short stops are run through as a plain model would" (pool: PlainPool) {
  set_time_limit(120s)
  form = typed_in(pool)
  :complete(survey, habit) =
    read_form(Form { ..form, runs_through_stops: true }) else panic("the form was refused")
  :complete(survey_off, habit_off) = read_form(form) else panic("the form was refused")
  (on, off) = (advise(survey), advise(survey_off))
  expect on.trials == off.trials and habit == habit_off and off.extra_cents is none
  before = off.best().map(plan => listed_speeds(plan)) else {
    expect on == off
    return
  }

  alone = off.best_alone.map(setting => plain_run_through(pool, listed_speeds(Plan(setting))))
  expect on.best_alone.map(setting => listed_speeds(Plan(setting))) == alone

  var after = plain_run_through(pool, before)
  if alone is some(one)
      and plain_cost(pool, off.trials, one) <= plain_cost(pool, off.trials, after) {
    after = one
  }

  bill = cents_a_month(1, plain_cost(pool, off.trials, after))
  extra = bill - cents_a_month(1, plain_cost(pool, off.trials, before))
  expect on.best().map(plan => listed_speeds(plan)) == after
  expect on.best().map(plan => saving.monthly_cents(plan, survey.day)) == bill
  if after == before { expect on.extra_cents is none } else { expect on.extra_cents == extra }
}
