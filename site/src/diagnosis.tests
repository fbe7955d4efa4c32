import ./builders { needing }
import ./day { Day }
import ./plumbing { Device }

test "a piece is crowded out only if it needs more time than is open" {
  devices = [
    Device { ..needing(1, quarters: 96), name: "Lamp" },
    needing(2),
    needing(3, quarters: 64),
    needing(4, quarters: 65),
  ]

  day = Day { prices: List.filled(24, 100_000), quiet: List.filled_by(24, hour => hour >= 16) }
  expect crowded_out(Job { liters: 60_000, devices, day })
    == [Need { name: "Lamp", quarters: 96 }, Need { name: "Heater", quarters: 65 }]
}
