// A table of every speed that was tried, with what it would cost or why it was ruled out.
import fields
import extra/data_table
import ./advice { Trial }
import ./explorer
import ./plan { Plan }
import ./pool { Report }
import ./pump { Rpm }
import ./saving
import ./setting { Setting }
import ./words

pub data SpeedRow {
  speed: Rpm,
  clean: Int,
  dirty: Int,
  watts: Int,
  quarters: Int?,
  cents: Int?,
  objection: Text,
}

pub SpeedRow is fields.Fields

fn row_for(trial: Trial, report: Report) -> SpeedRow {
  setting: read Setting? = if trial.outcome is :works(found) { some(found) } else { none }
  SpeedRow {
    speed: trial.duty.speed,
    clean: trial.duty.clean_flow,
    dirty: trial.duty.dirty_flow,
    watts: trial.duty.watts,
    quarters: setting.map(found => found.running_time()),
    cents: setting.map(found => saving.monthly_cents(Plan(found), report.survey.day)),
    objection: words.objection(trial.outcome),
  }
}

pub view SpeedTable(report: Report) {
  // One page has room for every speed that a motor can have.
  var query = data_table.Query { page_size: 200 }
  live rows = report.advice.trials.map(trial => row_for(trial, report))
  live dearest = max(@rows.filter_map(row => row.cents).max() else 0, 1)
  live has_two = report.advice.best()?.slow is not none
  live columns = [
    data_table.column("speed", "Speed"),
    data_table.column("clean", "Clean"),
    data_table.column("dirty", "Dirty"),
    data_table.column("watts", "Power"),
    data_table.column("quarters", "A day"),
    data_table.column("cents", "A month"),
  ]
  live table = data_table.table(
    @rows,
    row => "{row.speed}",
    @columns,
    @query,
    default_sort: "speed",
    on.query: @query = value,
  )

  <section id="speeds" aria-labelledby="speeds-title">
    <header class="titled">
      <h2 id="speeds-title">"Every speed"</h2>
      <span class="muted">
        if @has_two {
          "Each is priced alone. The two that are suggested together are marked."
        } else {
          "Each is given its own cheapest hours."
        }
      </span>
    </header>
    <data_table.Table table={@table} label="Every speed" cards={false} class="speeds pin-first">
      view cell(row, field) {
        match field {
          "speed" => <button class="link" on.click={explorer.show_speed(row.speed)}>
            {words.rpm(row.speed)}
          </button>
          "clean" => "{words.flow(row.clean)}"
          "dirty" => "{words.flow(row.dirty)}"
          "watts" => "{row.watts.with_commas()} W"
          "quarters" => if row.quarters is some(quarters) {
            {words.duration(quarters)}
          } else {
            "–"
          }
          else => <Cost
            row={row}
            dearest={@dearest}
            is_best={report.advice.best()?.uses(row.speed) else false}
            mark={if @has_two { "Suggested" } else { "Cheapest" }}
          />
        }
      }
    </data_table.Table>
  </section>
}

// The slower of two suggested speeds is marked even if it wouldn't do by itself.
view Cost(row: SpeedRow, dearest: Int, is_best: Bool, mark: Str) {
  if row.cents is some(cents) {
    <span class="cost" class.best={is_best}>
      <span class="track"><span style.width="{cents * 100 / dearest}%"></span></span>
      if is_best { <span class="sr-only">"{mark}: "</span> }
      <span class="amount">{words.euros(cents)}</span>
    </span>
  } else {
    <span class="muted" class.best={is_best}>
      if is_best { <span class="sr-only">"{mark}: "</span> }
      {row.objection}
    </span>
  }
}
