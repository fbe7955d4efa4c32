// The part of the form about the pipes, their fittings and the filter.
import ./form { PipeEntry }
import ./inputs { AddButton, Entry, Group, RemoveButton }
import ./plumbing { Fitting, PipeSize }
import ./pool

pub view PlumbingPanel() {
  <Group
    title="The filter"
    help="Give the pressure that it loses at its rated flow. By the time that it's due for a backwash, that has usually risen by 0.4 to 0.6 bar."
  >
    <div class="trio">
      <Entry field={:filter_flow}/>
      <Entry field={:clean_loss}/>
      <Entry field={:dirty_loss}/>
    </div>
  </Group>
  <Group
    title="The pipes"
    help="Follow the water from the pool and back. For lines that run side by side, give the length and the fittings of one."
  >
    for row, pipe in pool.entries.pipes key row { <PipeCard row={row} pipe={pipe}/> }
    <AddButton label="Add a pipe" on.add={add_pipe()}/>
    <Entry
      field={:lift}
      placeholder="0"
      hint="Only for water that comes out above the pool, as from a fountain."
    />
  </Group>
}

view PipeCard(row: Size, pipe: PipeEntry) {
  <div class="item">
    <header>
      <input
        id="pipe-{row}"
        aria-label="Pipe {row + 1} name"
        placeholder="Pipe {row + 1}"
        value={pipe.name}
        on.input={rename_pipe(row, value)}
      />
      <RemoveButton
        label="Remove pipe {row + 1}"
        is_allowed={pool.entries.pipes.size > 1}
        on.remove={pool.remove_row(:pipe, row)}
      />
    </header>
    <div class="trio">
      <label>
        "Outer width"
        <select
          aria-label="Pipe {row + 1} outer width"
          value={pipe.size}
          on.change={resize_pipe(row, value)}
        >
          for size in PipeSize.all { <option value={size.name}>"{size.millimeters} mm"</option> }
        </select>
      </label>
      <Entry field={:pipe_length(row)} caption="Length"/>
      <Entry field={:pipe_lines(row)} caption="Lines"/>
      for fitting in Fitting.all {
        <Entry field={:fittings(row, fitting)} caption={fitting.label} placeholder="0"/>
      }
    </div>
  </div>
}

fn add_pipe() {
  pool.change(saved => saved.pipes.push(PipeEntry {}))
  Window.focus("pipe-{pool.entries.pipes.size - 1}")
}

fn rename_pipe(row: Size, name: Str) {
  pool.change(saved => {
    if edit saved.pipes.get(row) is some(pipe) { pipe.name = name }
  })
}

fn resize_pipe(row: Size, size: PipeSize) {
  pool.change(saved => {
    if edit saved.pipes.get(row) is some(pipe) { pipe.size = size }
  })
}
