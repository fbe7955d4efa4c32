// A whole day's timer, at one speed or at two. Each method takes `fast`, and then `slow` if there
// is one.
import ./day { Day, Quarter, quarters_an_hour }
import ./duty { ChartGap }
import ./plumbing { Device }
import ./pump { Pump, Rpm }
import ./setting { Setting }
import ./timer { Run }

// If there's no `slow`, then `fast` is the only speed.
pub data Plan { fast: Setting, slow: Setting? = none }

pub fn Plan.new(only: Setting) -> Plan { Plan { fast: only } }

pub fn Plan.speeds(self) -> List<Rpm> {
  if @slow is some(slow) { [@fast.duty.speed, slow.duty.speed] } else { [@fast.duty.speed] }
}

pub fn Plan.uses(self, speed: Rpm) -> Bool {
  @fast.duty.speed == speed or @slow?.duty.speed == speed
}

pub fn Plan.is_slow_at(self, quarter: Quarter) -> Bool {
  @slow is some(slow) and slow.pins[quarter]
}

pub fn Plan.is_on_at(self, quarter: Quarter) -> Bool { @fast.pins[quarter] or @is_slow_at(quarter) }

pub fn Plan.speed_at(self, quarter: Quarter) -> Rpm? {
  if @fast.pins[quarter] { return @fast.duty.speed }
  if @is_slow_at(quarter) { @slow?.duty.speed } else { none }
}

pub fn Plan.running_time(self) -> Int { @fast.running_time() + (@slow?.running_time() else 0) }

pub fn Plan.watt_quarters(self) -> Int { @fast.watt_quarters() + (@slow?.watt_quarters() else 0) }

pub fn Plan.weekly_cost(self, day: Day) -> Int {
  @fast.weekly_cost(day) + (@slow?.weekly_cost(day) else 0)
}

// Returns the least that it moves in a day. The speeds are added up before that's rounded down.
pub fn Plan.daily_liters(self) -> Int {
  (@fast.flow_quarters() + (@slow?.flow_quarters() else 0)) / quarters_an_hour
}

pub fn Plan.quarters_feeding(self, device: Device) -> Int {
  @fast.quarters_feeding(device) + (@slow?.quarters_feeding(device) else 0)
}

// Returns the flow that can be counted on whenever the pump runs.
pub fn Plan.sure_flow(self) -> Int {
  if @slow is some(slow) {
    min(@fast.duty.sure_flow(), slow.duty.sure_flow())
  } else {
    @fast.duty.sure_flow()
  }
}

// Returns the most that goes through a clean filter.
pub fn Plan.peak_flow(self) -> Int { max(@fast.duty.clean_flow, @slow?.duty.clean_flow else 0) }

// An end of the chart that's too short for both speeds is listed once.
pub fn Plan.chart_gaps(self, pump: Pump) -> List<ChartGap> {
  gaps = @fast.duty.chart_gaps(pump) + (@slow?.duty.chart_gaps(pump) else [])
  ChartGap.all.filter(gap => gaps.has(gap))
}

pub data Program { run: Run, speed: Rpm }

// Returns what to give the timer, in order of starting. A change of speed starts a new run.
pub fn Plan.programs(self) -> List<Program> {
  claim every at in 1..result.size { result[at - 1].run.start <= result[at].run.start }

  // A quarter is in one run at a speed if its pin for that speed is set, and otherwise in none.
  claim every quarter in 0..96 {
    result.count(program => program.run.covers(quarter))
      == Int(@fast.pins[quarter]) + Int(@is_slow_at(quarter))
  }

  claim every program in result {
    every quarter in 0..96 {
      if program.run.covers(quarter) {
        (@fast.pins[quarter] and program.speed == @fast.duty.speed)
          or (@slow is some(slow) and slow.pins[quarter] and program.speed == slow.duty.speed)
      }
    }
  }

  var found = programs_for(@fast)
  if @slow is some(slow) { found.extend(programs_for(slow)) }
  found.sorted_by(program => program.run.start)
}

fn programs_for(setting: Setting) -> List<Program> {
  claim every quarter in 0..96 {
    result.count(program => program.run.covers(quarter)) == Int(setting.pins[quarter])
  }

  timer.runs(setting.pins).map(run => Program { run, speed: setting.duty.speed })
}
