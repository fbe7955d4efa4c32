// The part of the form about the pump's motor and its chart.
import ./form { FlowUnit, Motor, PointEntry, PressureUnit }
import ./inputs { AddButton, Entry, Group, NumberBox, RemoveButton }
import ./pool

pub view PumpPanel() {
  <Group title="The motor" help="Its plate gives the speed, and the power that it draws as P1.">
    <div class="segmented" role="group" aria-label="Kind of motor">
      for motor in Motor.all {
        <button
          aria-pressed={pool.entries.motor == motor}
          on.click={pool.change(saved => saved.motor = motor)}
        >
          {motor.label}
        </button>
      }
    </div>
    <div class="pair">
      <Entry field={:top_speed}/>
      <Entry field={:watts}/>
      if pool.entries.motor is not :single {
        <Entry field={:low_speed}/>
        if pool.entries.motor is :stepped { <Entry field={:middle_speed} placeholder="None"/> }
        <Entry field={:habit_speed} placeholder="Full speed"/>
      }
    </div>
    if pool.entries.motor is not :single {
      <label>
        <input
          type="checkbox"
          checked={pool.entries.can_change_speed}
          on.change={pool.change(saved => saved.can_change_speed = checked)}
        />
        "My timer can change speed"
      </label>
    }
    <label>
      <input
        type="checkbox"
        checked={pool.entries.runs_through_stops}
        on.change={pool.change(saved => saved.runs_through_stops = checked)}
      />
      "Run through short stops"
    </label>
  </Group>
  <Group
    title="Its chart"
    help="Read a few points off the curve for full speed, from one end to the other."
  >
    <div class="points">
      <Units/>
      for row, _ in pool.entries.points key row { <PointRow row={row}/> }
    </div>
    <AddButton label="Add a point" on.add={add_point()}/>
  </Group>
}

view Units() {
  <span></span>
  <label>
    "Flow in"
    <select
      value={pool.entries.flow_unit}
      on.change={pool.change(saved => saved.flow_unit = value)}
    >
      for unit in FlowUnit.all { <option value={unit.name}>{unit.label}</option> }
    </select>
  </label>
  <label>
    "Pressure in"
    <select
      value={pool.entries.pressure_unit}
      on.change={pool.change(saved => saved.pressure_unit = value)}
    >
      for unit in PressureUnit.all { <option value={unit.name}>{unit.label}</option> }
    </select>
  </label>
  <span></span>
}

view PointRow(row: Size) {
  <span class="muted" aria-hidden="true">"{row + 1}"</span>
  <NumberBox field={:point_flow(row)} unit={pool.entries.flow_unit.label}/>
  <NumberBox field={:point_pressure(row)} unit={pool.entries.pressure_unit.label}/>
  <RemoveButton
    label="Remove point {row + 1}"
    is_allowed={pool.entries.points.size > 2}
    on.remove={pool.remove_row(:point, row)}
  />
}

fn add_point() {
  pool.change(saved => saved.points.push(PointEntry {}))
  Window.focus(inputs.id_of(:point_flow(pool.entries.points.size - 1)))
}
