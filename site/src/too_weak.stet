// What's shown in place of a suggestion when no speed will do the job.
import icons { Icon }
import ./advice { Survey }
import ./diagnosis { Diagnosis, Remedy, diagnose }
import ./shortfall { Shortfall }
import ./words

pub view TooWeak(survey: Survey, shortfall: Shortfall) {
  found = diagnose(survey)

  <section class="notice" id="too-weak" aria-label="No setting">
    <h2><Icon name={icons.triangle_alert}/>{title(shortfall)}</h2>
    for at, reason in reasons(survey, shortfall, found) key at { <p>{reason}</p> }
    for gap in found.gaps key gap { <p>{words.missing_point(gap)}</p> }
    if found.remedy is some(remedy) { <p>{what_to_try(remedy)}</p> }
  </section>
}

fn title(shortfall: Shortfall) -> Str {
  match shortfall {
    :no_flow => "This pump is too weak to move any water"
    :too_little_flow(..) => "This pump is too weak for your equipment"
    :too_little_water(_) => "This pump is too weak for the job"
    :too_many_quiet_hours(time) if time.open == 0 => "Every hour is a quiet hour"
    :too_many_quiet_hours(time) if time.is_short_for_water() =>
      "This pump is too weak for the hours that it's allowed"
    :too_many_quiet_hours(_) => "Your quiet hours leave too little time for your equipment"
  }
}

// Returns the paragraphs under the title. Equipment that's crowded out is always named. If the
// quiet hours are the shortfall, it shares one paragraph with them and with the pump.
fn reasons(survey: Survey, shortfall: Shortfall, found: Diagnosis) -> List<Text> {
  pump: List<Text> = if about_the_pump(survey, shortfall, found) is some(text) {
    [text]
  } else {
    []
  }

  needs = found.crowded_out.map(
    need => "“{need.name}” needs its flow for {words.duration(need.quarters)} a day"
  )

  if shortfall is :too_many_quiet_hours(time) {
    quiet = "Your quiet hours leave {words.duration(time.open)}, so give up at least {time.hours_to_give_up} of them."
    [(pump + needs.map(need => "{need}.") + [quiet]).join(" ")]
  } else {
    pump + needs.map(need => "{need}, which is more than your quiet hours leave.")
  }
}

// Returns none if only the equipment is short of time.
fn about_the_pump(survey: Survey, shortfall: Shortfall, found: Diagnosis) -> Text? {
  match shortfall {
    :no_flow => {
      limit = if found.gaps.has(:before_start) {
        "Your chart goes no higher"
      } else {
        "It can't raise more"
      }

      "{limit} than {survey.pump.chart[0].head.to_fixed(1)} m, and the outlet is {survey.plumbing.lift.to_fixed(1)} m above the pool."
    }
    :too_little_flow(flow, needed) => "At full speed, it gives {words.flow(flow)} through a dirty filter. Your equipment needs {words.flow(words.rounded_up(needed))}."
    :too_little_water(liters) => "At full speed all day and night, it moves {words.volume(liters)} through a dirty filter. The pool needs {words.volume(words.rounded_up(survey.liters))}."
    :too_many_quiet_hours(time) if time.is_short_for_water() => "Even at full speed, it takes {words.duration(time.for_water)} to move {words.exact_volume(survey.liters)} through a dirty filter."
    :too_many_quiet_hours(_) => none
  }
}

table what_to_try(remedy: Remedy) -> Str {
  :clean_filter  => "It would manage with a clean filter, so washing that more often may be enough."
  :wider_pipes   => "A clean filter wouldn't be enough. Check the units of your chart, or try wider pipes or a stronger pump."
  :stronger_pump => "A clean filter wouldn't be enough. Check the units of your chart, or try a stronger pump."
}
