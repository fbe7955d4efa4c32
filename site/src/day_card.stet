// The day's prices with the suggested hours on them, and the hours that the owner marks herself.
import icons { Icon }
import ./day { Day, Hour, price_units_a_euro, quarters_an_hour }
import ./hour_picker { HourPicker }
import ./plan { Plan }
import ./pool
import ./saving { Fault }
import ./setting { Job, Setting }
import ./words

pub view DayCard() {
  <section aria-labelledby="day-title">
    <header class="titled">
      <h2 id="day-title">"Your day"</h2>
      <ul class="legend">
        if pool.charted?.advice.best() is some(best) and best.slow is some(slow) {
          <li class="sun">"Suggested at {words.rpm(best.fast.duty.speed)}"</li>
          <li class="striped">"Suggested at {words.rpm(slow.duty.speed)}"</li>
        } else {
          <li class="sun">"Suggested hours"</li>
        }
        <li class="spare">"Other hours"</li>
      </ul>
    </header>
    if pool.charted is some(report) {
      <div inert={pool.report is none}>
        <p class="scale">
          if report.survey.day.weekend_price is none {
            "Every bar is that hour's price, in cents for a kWh."
          } else {
            "Every bar is that hour's price on a weekday, in cents for a kWh. "
            "Saturday and Sunday are Valle all day, and make up two sevenths of a month's 30 days."
          }
        </p>
        <PriceBars day={report.survey.day} plan={report.advice.best()}/>
      </div>
    }
    <h3>
      <Icon name={icons.moon}/>"Quiet hours" <small>"Click or drag to keep the pump off."</small>
    </h3>
    <HourPicker
      class="quiet-hours"
      label="Quiet"
      hours={pool.entries.quiet_hours}
      on.mark={pool.change(saved => saved.quiet_hours = value.applied_to(saved.quiet_hours))}
    />
    <h3>
      <Icon name={icons.clock}/>
      "When it runs today"
      <small>"The saving is measured from this."</small>
    </h3>
    <HourPicker
      class="habit-hours"
      label="Runs today"
      hours={pool.entries.habit_hours}
      on.mark={pool.change(saved => saved.habit_hours = value.applied_to(saved.habit_hours))}
    />
    if pool.report is some(report) and report.habit is some(today) {
      job = report.survey.job()
      for fault in saving.faults(today, job) key fault {
        <p class="caution"><Icon name={icons.triangle_alert}/>{describe(fault, today, job)}</p>
      }
    }
  </section>
}

fn describe(fault: Fault, today: Setting, job: Job) -> Text {
  match fault {
    :too_little_water => "Today's setting moves only {words.volume(Plan(today).daily_liters())} a day with a dirty filter."
    :too_little_flow => "Today's setting gives your equipment only {words.flow(today.duty.sure_flow())} with a dirty filter."
    :too_few_hours(at, needed) => {
      device = job.devices[at]
      "Today's setting gives “{device.name}” its flow for {words.duration(today.quarters_feeding(device))} a day, and it needs {words.duration(needed)}."
    }
    :breaks_quiet => "Today's setting runs in your quiet hours."
  }
}

view PriceBars(day: Day, plan: read Plan?) {
  dearest = max(day.prices.max() else 0, 1)

  <div class="bars" role="img" aria-label="The price of each hour, with the suggested hours lit up">
    for hour, price in day.prices key hour {
      <div class="slot" class.quiet={day.quiet[hour]} data-hour={hour}>
        <span class="price">"{(price * 100 + price_units_a_euro / 2) / price_units_a_euro}"</span>
        <Bar hour={hour} percent={price * 100 / dearest} plan={plan}/>
      </div>
    }
  </div>
  <div class="axis" aria-hidden="true">
    for hour in 0..24 by 3 { <span>"{hour.zero_pad(2)}:00"</span> }
  </div>
}

view Bar(hour: Hour, percent: Int, plan: read Plan?) {
  <div class="bar" style.height="{percent}%">
    for quarter in hour * quarters_an_hour..(hour + 1) * quarters_an_hour {
      <span
        class.on={plan?.is_on_at(quarter) == true}
        class.striped={plan?.is_slow_at(quarter) == true}
      ></span>
    }
  </div>
}
