// The answer: a speed, the times for the timer, and what that saves.
import icons { Icon }
import ./advice { Survey }
import ./dial { Dial }
import ./plan { Plan }
import ./pool { Report }
import ./saving { days_a_month, monthly_cents, monthly_saving, monthly_watt_hours }
import ./setting { Setting }
import ./words

// `best` is the plan in the report's verdict.
pub view Suggestion(report: Report, best: Plan) {
  survey = report.survey

  <section class="answer" aria-label="Suggested setting">
    <div class="water">
      <Orders best={best}/>
      <div class="timer"><Dial plan={best} day={survey.day}/></div>
    </div>
    <Bills survey={survey} best={best} habit={report.habit}/>
    <ul class="checks">
      <Checks survey={survey} best={best}/>
      <MissingPoints survey={survey} best={best} habit={report.habit}/>
      if report.advice.extra_cents is some(extra) { <ExtraCost cents={extra}/> }
      if best.slow is not none and report.advice.best_alone is some(alone) {
        <OneSpeed survey={survey} best={best} alone={alone}/>
      }
      if report.if_variable is some(better) {
        <Upgrade survey={survey} best={best} better={better}/>
      }
    </ul>
  </section>
}

view Orders(best: Plan) {
  has_two = best.slow is not none

  <div class="orders">
    <h2>
      "Run the pump at "
      <strong id="speed" class.two={has_two}>
        if best.slow is some(slow) {
          <Stint setting={best.fast}/>
          <small>" and "</small>
          <Stint setting={slow}/>
        } else {
          {words.rpm(best.fast.duty.speed)}
        }
      </strong>
    </h2>
    <p>"with the timer set to"</p>
    <ol id="runs">
      for program in best.programs() key program.run.start {
        <li class.slow={program.speed != best.fast.duty.speed}>
          {words.times(program.run)}
          if has_two { " " <small>"at {words.rpm(program.speed)}"</small> }
        </li>
      }
    </ol>
  </div>
}

view Stint(setting: Setting) {
  <span class="stint">
    "{words.rpm(setting.duty.speed)} "
    <small>"for {words.duration(setting.running_time())}"</small>
  </span>
}

view Bills(survey: Survey, best: Plan, habit: Setting?) {
  <dl class="bills">
    if habit is some(setting) {
      today = Plan(setting)
      saved = monthly_saving(today, best, survey.day)
      <div id="saving" class.gain={saved > 0}>
        <dt>
          if saved >= 0 { "You save each month" } else { "Extra cost each month" }
        </dt>
        <dd>{words.euros(saved.abs())}</dd>
        if saved > 0 {
          <dd>"{(saved * 100) / monthly_cents(today, survey.day)}% of the pump's bill"</dd>
        } else if saved < 0 and saving.faults(setting, survey.job()).is_empty() {
          // Nothing else can cost more than a setting that keeps every rule.
          <dd>"Today's setting costs less than running through short stops."</dd>
        } else if saved < 0 {
          <dd>"Today's setting falls short. See “Your day”."</dd>
        }
      </div>
      <div id="bill-today"><Bill title="As it runs today" plan={today} survey={survey}/></div>
    } else {
      <div id="saving" class="unknown">
        <dt>"Your saving"</dt>
        <dd>"Mark the hours that the pump runs today, under “Your day”."</dd>
      </div>
    }
    <div id="bill-suggested"><Bill title="With this setting" plan={best} survey={survey}/></div>
  </dl>
}

view Bill(title: Str, plan: Plan, survey: Survey) {
  <dt>{title}</dt>
  <dd>{words.euros(monthly_cents(plan, survey.day))}</dd>
  <dd>"{words.kilowatt_hours(monthly_watt_hours(plan))} in {days_a_month} days"</dd>
}

view Checks(survey: Survey, best: Plan) {
  moved = words.volume_beside(best.daily_liters(), survey.liters)
  always_on = survey.plumbing.devices.filter(device => device.quarters is none)

  <Check>
    "Even with a dirty filter it moves {moved} a day, and the pool needs {words.exact_volume(survey.liters)}."
  </Check>
  if always_on.max_by(device => device.least_flow) is some(device) {
    given = words.volume_beside(best.sure_flow(), device.least_flow)
    <Check>
      "The flow is at least {given}/h, and “{device.name}” needs {words.exact_volume(device.least_flow)}/h."
    </Check>
  }
  for at, device in survey.plumbing.devices key at {
    needed = device.quarters else continue
    <Check>
      "“{device.name}” gets its {words.exact_volume(device.least_flow)}/h for {words.duration(best.quarters_feeding(device))} a day, and needs {words.duration(needed)}."
    </Check>
  }
  <Check>
    if survey.day.quiet.has(true) {
      "It's off in all of your quiet hours."
    } else {
      "You have no quiet hours, so it may run at any time."
    }
  </Check>
  if best.peak_flow() > survey.plumbing.filter.rated_flow {
    <Caution>
      "When the filter is clean it gets {words.flow(words.rounded_up(best.peak_flow()))}, which is more than it's rated for."
    </Caution>
  }
}

// An end of the chart that's too short for both settings is asked for only once.
view MissingPoints(survey: Survey, best: Plan, habit: Setting?) {
  suggested = best.chart_gaps(survey.pump)
  todays = habit?.duty.chart_gaps(survey.pump) else []

  for gap in suggested key gap {
    <Caution>
      {words.missing_point(gap)}
      if todays.has(gap) { " This affects today's bill too." }
    </Caution>
  }
  for gap in todays if not suggested.has(gap) key gap {
    <Caution>
      {words.missing_point(gap, subject: "At today's speed, the flow")}
      " This affects today's bill."
    </Caution>
  }
}

view ExtraCost(cents: Int) {
  <li id="extra-cost">
    <Icon name={icons.timer}/>
    "Running through short stops costs {words.euros(cents)} a month more than stopping."
  </li>
}

view OneSpeed(survey: Survey, best: Plan, alone: Setting) {
  extra = monthly_saving(Plan(alone), best, survey.day)

  <li id="one-speed">
    <Icon name={icons.gauge}/>
    "The best single speed, {words.rpm(alone.duty.speed)}, would cost {words.euros(extra)} a month more."
  </li>
}

view Upgrade(survey: Survey, best: Plan, better: Plan) {
  further = monthly_saving(best, better, survey.day)
  speeds = better.speeds().map(speed => words.rpm(speed)).join(" and ")

  if further > 0 {
    <li class="tip">
      <Icon name={icons.lightbulb}/>
      "A variable-speed motor at {speeds} would cost {words.euros(further)} a month less than this."
    </li>
  }
}

view Check(children: view()) {
  <li class="met"><Icon name={icons.circle_check}/><span>children()</span></li>
}

view Caution(children: view()) {
  <li class="caution"><Icon name={icons.triangle_alert}/><span>children()</span></li>
}
