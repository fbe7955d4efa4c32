// The part of the form about what electricity costs.
import icons { Icon }
import ./day { hours_a_day }
import ./inputs { Entry, Group, NumberBox }
import ./paste_dialog { PasteDialog }
import ./pool
import ./tariff { Period, Tariff }

pub view PricesPanel() {
  <Group
    title="Your tariff"
    help="Give the price of a kWh in euros, with its taxes, on an ordinary day."
  >
    <div class="segmented" role="group" aria-label="Kind of tariff">
      for tariff in Tariff.all {
        <button
          aria-pressed={pool.entries.tariff == tariff}
          on.click={pool.change(saved => saved.tariff = tariff)}
        >
          {tariff.label}
        </button>
      }
    </div>
    match pool.entries.tariff {
      :flat => <Entry field={:flat_price}/>
      :periods => {
        for period in Period.all {
          <Entry field={:period_price(period)} hint="Hours {period.hours}"/>
        }
      }
      :hourly => <HourlyPrices/>
    }
  </Group>
}

view HourlyPrices() {
  var is_pasting = false

  <div class="hourly">
    for hour in 0..hours_a_day {
      <label>"{hour.zero_pad(2)}:00" <NumberBox field={:hour_price(hour)}/></label>
    }
  </div>
  <button on.click={@is_pasting = true}>
    <Icon name={icons.clipboard_paste}/>"Paste a day's prices"
  </button>
  if @is_pasting { <PasteDialog on.close={@is_pasting = false}/> }
}
