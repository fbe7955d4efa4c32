// What's shown in place of a suggestion when no speed will do the job.
import icons { Icon }
import ./advice { Survey }
import ./day { quarters_a_day }
import ./duty { Duty }
import ./schedule
import ./setting { try_duty }
import ./timer
import ./words

// The reason is the one that rules out full speed, since that has the best chance.
pub view TooWeak(survey: Survey) {
  flat_out = survey.duty_at(survey.pump.top_speed)
  open_quarters = timer.quarters_on(schedule.open_pins(survey.day))

  <section class="notice" id="too-weak" aria-label="No setting">
    match try_duty(survey.job(), flat_out) {
      :too_long(quarters) if quarters <= quarters_a_day => {
        <Title>
          if open_quarters == 0 {
            "Every hour is a quiet hour"
          } else {
            "This pump is too weak for the hours that it's allowed"
          }
        </Title>
        <p>
          "Even at full speed, it takes {words.duration(quarters)} to move {words.volume(survey.liters)} through a dirty filter. "
          "Your quiet hours leave {words.duration(open_quarters)}, so give up at least {(quarters - open_quarters).ceil_div(4)} of them."
        </p>
      }
      :too_long(_) => {
        <Title>"This pump is too weak for the job"</Title>
        <p>
          "At full speed all day and night, it moves {words.volume(flat_out.sure_flow() * 24)} through a dirty filter. "
          "The pool needs {words.volume(words.rounded_up(survey.liters))}."
        </p>
      }
      :too_little_flow => {
        <Title>"This pump is too weak for your equipment"</Title>
        <p>
          "At full speed, it gives {words.flow(flat_out.sure_flow())} through a dirty filter. "
          "Your equipment needs {words.flow(words.rounded_up(survey.job().least_flow))}."
        </p>
      }
      :no_flow => {
        <Title>"This pump is too weak to move any water"</Title>
        <p>
          "It can't raise more than {survey.pump.chart[0].head.to_fixed(1)} m, and the outlet is {survey.plumbing.lift.to_fixed(1)} m above the pool."
        </p>
      }
      :works(_) => {}
    }
    if open_quarters > 0 { <p>{remedy(survey, flat_out)}</p> }
  </section>
}

view Title(children: view()) {
  <h2><Icon name={icons.triangle_alert}/>children()</h2>
}

fn remedy(survey: Survey, flat_out: Duty) -> Str {
  if flat_out.dirty_flow == survey.pump.chart_end(flat_out.speed) {
    "The flow runs off the end of your chart, so only that much is counted. Add a point with more flow."
  } else if try_duty(survey.job(), Duty { ..flat_out, dirty_flow: flat_out.clean_flow })
      is :works(_) {
    "It would manage with a clean filter, so washing that more often may be enough."
  } else {
    "A clean filter wouldn't be enough. Check the units of your chart, or try wider pipes or a stronger pump."
  }
}
