// Lets the owner try each speed, and see where the curves cross there.
import ./advice { Survey, Trial }
import ./curves { Curves }
import ./duty { Duty }
import ./plan { Plan }
import ./pool { Report }
import ./pump { Rpm }
import ./saving
import ./words

// While this is none, or isn't one of the motor's speeds, the chart follows the suggestion.
var tried_speed: Rpm? = none

pub fn show_speed(speed: Rpm) {
  @tried_speed = speed
  Window.scroll_to("explorer")
}

pub view Explorer(report: Report) {
  trials = report.advice.trials
  suggested = report.advice.best()?.fast.duty.speed
  position = trials.find_where(trial => @tried_speed == trial.duty.speed)
    else trials.find_where(trial => suggested == trial.duty.speed)
    else trials.size - 1
  duty = trials[position].duty

  <section id="explorer" aria-labelledby="explorer-title">
    <header class="titled">
      <h2 id="explorer-title">"Where the pump meets the pipes"</h2>
      <ul class="legend">
        <li class="pump">"Pump at {words.rpm(duty.speed)}"</li>
        <li class="clean">"Clean filter"</li>
        <li class="dirty">"Dirty filter"</li>
        if report.survey.plumbing.least_flow() > 0 { <li class="starved">"Below minimum flow"</li> }
      </ul>
    </header>
    <Curves survey={report.survey} duty={duty}/>
    if trials.size > 1 {
      <div class="throttle">
        <label for="throttle">"Try a speed"</label>
        <input
          id="throttle"
          type="range"
          min="0"
          max={trials.size - 1}
          aria-valuetext={words.rpm(duty.speed)}
          value={position}
          on.input={@tried_speed = trials.get(value)?.duty.speed}
        />
        <button
          class="small"
          disabled={suggested is none or suggested == duty.speed}
          on.click={@tried_speed = none}
        >
          "Back to the cheapest"
        </button>
      </div>
    }
    <Readings survey={report.survey} trial={trials[position]}/>
    if duty.dirty_flow > 0 { <Losses survey={report.survey} duty={duty}/> }
  </section>
}

view Readings(survey: Survey, trial: Trial) {
  <dl class="readings">
    <div><dt>"Speed"</dt><dd>{words.rpm(trial.duty.speed)}</dd></div>
    <div class="clean"><dt>"Clean"</dt><dd>{words.flow(trial.duty.clean_flow)}</dd></div>
    <div class="dirty"><dt>"Dirty"</dt><dd>{words.flow(trial.duty.dirty_flow)}</dd></div>
    <div><dt>"Power"</dt><dd>"{trial.duty.watts.with_commas()} W"</dd></div>
    <div>
      if trial.outcome is :works(setting) {
        <dt>"At {words.duration(setting.running_time())} a day"</dt>
        <dd>"{words.euros(saving.monthly_cents(Plan(setting), survey.day))} a month"</dd>
      } else {
        <dt>"Ruled out"</dt>
        <dd>{words.objection(trial.outcome)}</dd>
      }
    </div>
  </dl>
}

view Losses(survey: Survey, duty: Duty) {
  losses = survey.plumbing.losses(:dirty, duty.dirty_flow)
  parts = [
    ("Filter", losses.filter),
    ("Pipes", losses.pipes),
    ("Fittings", losses.fittings),
    ("Equipment", losses.devices),
    ("Height", losses.lift),
  ]

  <h3>"Where the pressure goes, with a dirty filter"</h3>
  <div class="shares" aria-hidden="true">
    for at, (_, head) in parts if head > 0.0 key at {
      <span class="loss-{at}" style.flex-grow={(head * 1000.0).round()}></span>
    }
  </div>
  <ul class="legend" id="losses">
    for at, (name, head) in parts if head > 0.0 key at {
      <li class="loss-{at}">"{name} {head.to_fixed(1)} m"</li>
    }
  </ul>
}
