// The page's state. Only the form is stored, in the browser, and all else is worked out from it.
import storage
import widgets/toasts
import ./advice { Advice, Survey, advise }
import ./example
import ./field { Field }
import ./form { Form }
import ./plan { Plan }
import ./problems { Problem }
import ./reading { read_form, speeds_between }
import ./rows { RowKind }
import ./setting { Setting }

// `if_variable` is the best that the same pump could do with a variable motor, if it hasn't one.
pub data Report { survey: Survey, advice: Advice, habit: Setting?, if_variable: Plan? }

const usual_slowest_speed = 1000

live store = storage.slot("pool", example.farmhouse())
live read = read_form(@entries)

pub live entries = @store.value
pub live is_example = @entries == example.farmhouse()

// A tab that's open when the saved text is damaged keeps the figures that it has.
pub live has_lost_figures = @store.is_unreadable and @is_example

pub live mistakes: List<Problem> = if @read is :incomplete(found) { found } else { [] }

// There's no report while the form has a mistake.
pub live report: Report? = match @read {
  :complete(survey, habit) => Report {
    survey,
    advice: advise(survey),
    habit,
    if_variable: if @entries.motor is :variable { none } else { best_if_variable(survey) },
  }
  :incomplete(_) => none
}

// The charts keep the last report, grayed out, so that the page doesn't collapse under someone who
// has cleared a field to type in it.
var last_report: Report? = none
pub live charted: Report? = if @report is not none { @report } else { @last_report }

task remember_report {
  restart on @report

  if @report is not none { @last_report = @report }
}

fn best_if_variable(survey: Survey) -> Plan? {
  speeds = speeds_between(min(usual_slowest_speed, survey.speeds[0]), survey.pump.top_speed)
  advise(Survey { ..survey, speeds }).best()
}

pub fn start_over() {
  // An Undo that's still on offer would put one of her rows into the example.
  remove_row.stop()
  @store.set(example.farmhouse())
}

pub fn change(make_change: pure fn(edit Form)) { @store.change(make_change) }

pub fn write(field: Field, text: Str) { change(saved => field.write(edit saved, text)) }

// The next row slides under the pointer, where a second click removes it too. So each has its Undo.
pub action remove_row(kind: RowKind, at: Size) {
  overlap if running

  removed = @store.change(saved => rows.take_out(edit saved, kind, at)) else return
  if await toasts.show_with_button("{removed.title()} was removed.", "Undo") {
    change(saved => rows.put_back(edit saved, removed, at))
  }
}
