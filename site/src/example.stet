// The pool that the page opens with: a farmhouse's, whose pump runs flat out all day.
import ./form { DeviceEntry, Form, PipeEntry, PointEntry }
import ./plumbing { Fitting }
import ./tariff { Period }

const chart = [("0", "18.5"), ("6", "17.5"), ("12", "15"), ("18", "10.5"), ("23", "5")]

// On a sunny day, the regulated price is lowest in the afternoon.
const sunny_day = "0.128 0.121 0.117 0.115 0.116 0.122 0.135 0.149 0.168 0.131 0.152 0.139 0.133 0.13 0.062 0.058 0.061 0.079 0.174 0.226 0.271 0.283 0.187 0.166"

pub fn farmhouse() -> Form {
  Form {
    volume: "48",
    turnovers: "1",
    devices: [DeviceEntry { name: "Salt chlorinator", least_flow: "5", head: "0.1" }],
    motor: :variable,
    top_speed: "2850",
    middle_speed: "",
    low_speed: "1000",
    watts: "1100",
    flow_unit: :cubic_meters_an_hour,
    pressure_unit: :meters,
    points: chart.map(((flow, pressure)) => PointEntry { flow, pressure }),
    pipes: [
      PipeEntry {
        name: "Skimmers to pump",
        meters: "14",
        lines: "2",
        fittings: fittings([(:elbow, "4"), (:valve, "1"), (:opening, "1")]),
      },
      PipeEntry {
        name: "Filter back to pool",
        meters: "22",
        fittings: fittings([
          (:elbow, "6"), (:bend, "2"), (:tee, "1"), (:valve, "2"), (:opening, "1"),
        ]),
      },
    ],
    lift: "",
    filter_flow: "15",
    clean_loss: "0.3",
    dirty_loss: "0.7",
    tariff: :periods,
    flat_price: "0.15",
    period_prices: Map.of(
      [(Period.cheap, "0.09"), (:middle, "0.14"), (:peak, "0.22")],
      ((period, price)) => (period, Text(price)),
    ),
    hourly_prices: sunny_day.words().list().map(price => Text(price)),
    quiet_hours: List.filled_by(24, hour => hour < 7 or hour >= 22),
    habit_speed: "",
    habit_hours: List.filled_by(24, hour => 10 <= hour < 18),
  }
}

fn fittings(counts: [(Fitting, Text)]) -> Map<Fitting, Text> { Map.of(counts, pair => pair) }
