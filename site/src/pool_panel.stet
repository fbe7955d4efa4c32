// The part of the form about the pool and its equipment.
import ./form { DeviceEntry }
import ./inputs { AddButton, Entry, Group, RemoveButton }
import ./pool

pub view PoolPanel() {
  <Group title="The water" help="The volume is the length times the width times the average depth.">
    <div class="pair">
      <Entry field={:volume}/>
      <Entry field={:turnovers} hint="Once is usual, or twice in high summer."/>
    </div>
  </Group>
  <Group
    title="Equipment"
    help="A heater or a chlorinator stops working below a minimum flow. Its manual gives that, and the head that it loses there. If it needs that flow for only some hours a day, or for at least so many, give those too."
  >
    for row, device in pool.entries.devices key row { <DeviceCard row={row} device={device}/> }
    <AddButton label="Add equipment" on.add={add_device()}/>
  </Group>
}

view DeviceCard(row: Size, device: DeviceEntry) {
  <div class="item">
    <header>
      <input
        id="device-{row}"
        aria-label="Equipment {row + 1} name"
        placeholder="Heat pump, chlorinator…"
        value={device.name}
        on.input={rename_device(row, value)}
      />
      <RemoveButton label="Remove equipment {row + 1}" on.remove={pool.remove_row(:device, row)}/>
    </header>
    <div class="pair">
      <Entry field={:device_flow(row)} caption="Minimum flow"/>
      <Entry field={:device_head(row)} caption="Head loss" placeholder="0"/>
    </div>
    <Entry field={:device_hours(row)} caption="Hours a day" placeholder="Whenever the pump runs"/>
  </div>
}

fn add_device() {
  pool.change(saved => saved.devices.push(DeviceEntry {}))
  Window.focus("device-{pool.entries.devices.size - 1}")
}

fn rename_device(row: Size, name: Str) {
  pool.change(saved => {
    if edit saved.devices.get(row) is some(device) { device.name = name }
  })
}
