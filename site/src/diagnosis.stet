// What else there is to tell the owner of a pump that's too weak, beside its shortfall.
import ./advice { Survey, advise }
import ./day { DailyQuarters }
import ./duty { ChartGap, Duty }
import ./schedule
import ./setting { Job, try_duty }
import ./timer

// A piece of equipment needs its flow for this long each day.
pub data Need { name: Text, quarters: DailyQuarters }

// Each of these is given only if those before it wouldn't be enough.
pub type Remedy = clean_filter | wider_pipes | stronger_pump

// `gaps` are the ends of the chart that full speed lies beyond.
pub data Diagnosis { gaps: List<ChartGap>, crowded_out: List<Need>, remedy: Remedy? }

pub fn diagnose(survey: Survey) -> Diagnosis {
  flat_out = survey.duty_at(survey.pump.top_speed)
  gaps = flat_out.chart_gaps(survey.pump)
  crowded = crowded_out(survey.job())

  // The pump may be stronger than a short chart shows, and no pump can make up for a lack of hours.
  is_pump_at_fault = gaps.is_empty() and crowded.is_empty() and survey.day.quiet.has(false)
  remedy = if is_pump_at_fault { some(remedy_for(survey, flat_out)) } else { none }
  Diagnosis { gaps, crowded_out: crowded, remedy }
}

// Returns the equipment that needs more hours than are open.
fn crowded_out(job: Job) -> List<Need> {
  open = timer.quarters_on(schedule.open_pins(job.day))
  job.devices.filter_map(device => {
    quarters = try device.quarters
    if quarters > open { some(Need { name: device.name, quarters }) } else { none }
  })
}

// Trying wider pipes takes a whole new search.
fn remedy_for(survey: Survey, flat_out: Duty) -> Remedy {
  always_clean = Duty { ..flat_out, dirty_flow: flat_out.clean_flow }
  if try_duty(survey.job(), always_clean) is :works(_) { return :clean_filter }

  widened = Survey { ..survey, plumbing: survey.plumbing.with_widest_pipes() }
  if advise(widened).verdict is :suggest(_) { :wider_pipes } else { :stronger_pump }
}
