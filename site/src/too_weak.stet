// What's shown in place of a suggestion when no speed will do the job.
import icons { Icon }
import ./advice { Survey, advise }
import ./duty { Duty }
import ./plumbing { Device }
import ./setting { try_duty }
import ./shortfall { Shortfall, crowded_out }
import ./words

pub view TooWeak(survey: Survey, shortfall: Shortfall) {
  flat_out = survey.duty_at(survey.pump.top_speed)
  gaps = flat_out.chart_gaps(survey.pump)
  crowded = crowded_out(survey.job())

  <section class="notice" id="too-weak" aria-label="No setting">
    match shortfall {
      :too_few_hours(_, open_quarters, hours_to_give_up) => {
        quarters = survey.job().quarters_to_move(flat_out.sure_flow())
        <Title>
          if open_quarters == 0 {
            "Every hour is a quiet hour"
          } else if quarters > open_quarters {
            "This pump is too weak for the hours that it's allowed"
          } else {
            "Your quiet hours leave too little time for your equipment"
          }
        </Title>
        <p>
          if quarters > open_quarters {
            "Even at full speed, it takes {words.duration(quarters)} to move {words.exact_volume(survey.liters)} through a dirty filter. "
          }
          for at, device in crowded key at { "{hours_needed(device)}. " }
          "Your quiet hours leave {words.duration(open_quarters)}, so give up at least {hours_to_give_up} of them."
        </p>
      }
      :too_little_water(liters) => {
        <Title>"This pump is too weak for the job"</Title>
        <p>
          "At full speed all day and night, it moves {words.volume(liters)} through a dirty filter. "
          "The pool needs {words.volume(words.rounded_up(survey.liters))}."
        </p>
      }
      :too_little_flow(flow, needed) => {
        <Title>"This pump is too weak for your equipment"</Title>
        <p>
          "At full speed, it gives {words.flow(flow)} through a dirty filter. "
          "Your equipment needs {words.flow(words.rounded_up(needed))}."
        </p>
      }
      :no_flow => {
        <Title>"This pump is too weak to move any water"</Title>
        <p>
          if gaps.has(:before_start) { "Your chart goes no higher" } else { "It can't raise more" }
          " than {survey.pump.chart[0].head.to_fixed(1)} m, and the outlet is {survey.plumbing.lift.to_fixed(1)} m above the pool."
        </p>
      }
    }
    if shortfall is not :too_few_hours(..) {
      for at, device in crowded key at {
        <p>"{hours_needed(device)}, which is more than your quiet hours leave."</p>
      }
    }
    for gap in gaps key gap { <p>{words.missing_point(gap)}</p> }
    if gaps.is_empty() and crowded.is_empty() and survey.day.quiet.has(false) {
      <p>{remedy(survey, flat_out)}</p>
    }
  </section>
}

view Title(children: view()) {
  <h2><Icon name={icons.triangle_alert}/>children()</h2>
}

fn hours_needed(device: Device) -> Text {
  quarters = device.quarters else panic("only equipment with hours can be crowded out")
  "“{device.name}” needs its flow for {words.duration(quarters)} a day"
}

fn remedy(survey: Survey, flat_out: Duty) -> Text {
  if try_duty(survey.job(), Duty { ..flat_out, dirty_flow: flat_out.clean_flow }) is :works(_) {
    "It would manage with a clean filter, so washing that more often may be enough."
  } else {
    widened = Survey { ..survey, plumbing: survey.plumbing.with_widest_pipes() }
    pipes = if advise(widened).verdict is :suggest(_) { "wider pipes or " } else { "" }
    "A clean filter wouldn't be enough. Check the units of your chart, or try {pipes}a stronger pump."
  }
}
