# Pool Pump Speed

A calculator that finds the flow that a pool's plumbing really allows at each motor speed, and the
cheapest speed and hours to run the pump. It's a web page with no server, written in Stet. Stet's
pages are experimental, and this one has been tried only in Chromium.

    stet run --watch    # serves it at http://127.0.0.1:8080
    stet test           # checks the code and runs its tests
    stet prove          # proves its rules
    stet release        # writes the site to site/dist

## Using it

The page opens on an example. Type your own figures over it, under Pump, Plumbing, Pool and Prices,
with a comma or a point for decimals. Under "Your day", mark your quiet hours and the hours that the
pump runs now. The speed, the timer and the monthly saving follow as you type, and are there when you
come back. Below them you can try any speed on the pump's chart, and compare them all in a table.

## The rules that it keeps

These are **proved** for every pool, given the flows and the power that the page works out for it.
Most are stated in [promises.stet](site/src/promises.stet).

- The suggested speed is one of those that were tried. With a clean filter and with a dirty one, it
  moves the day's volume and meets the minimum flow of every piece of equipment.
- The timer's runs cover just the time that was counted. No two overlap, and none touches a quiet
  hour.
- There's no suggestion only if no speed that was tried, with any timer, would keep those rules.
  The page then reports that the pump is too weak.
- No other speed that was tried, with any timer in quarters of an hour, keeps them for less money.
- The saving is never negative, if today's setting keeps the rules and its speed was tried.
- Each flow is where the two curves cross, rounded down to a liter an hour, or else is zero or the
  end of the chart.

These are **only tested**:

- The curves themselves and the motor's power, against hand-worked cases and, for friction, a
  second formula. They haven't been compared with a real pool.
- Reading the form and pasted prices, converting units, and listing the speeds to try.
- Turning a cost into euros a month, and the reason that's given for a pump that's too weak.
- All that the page draws. Page tests read back its figures, its dial, its charts and its table.

## What it assumes

- The chart's points are joined by straight lines, and scaled by the affinity laws. The pump is never
  credited with more pressure than its first point, or more flow than its last.
- Pipes are metric PVC, with Darcy-Weisbach friction and handbook losses for fittings. A clean
  filter's loss goes with the square of the flow, and what dirt adds goes with the flow.
- Power is estimated from the motor's plate, and averaged between clean and dirty. A two-speed
  induction motor will draw more at its low speed than this says.
- The pump keeps to one speed. A variable motor is tried every 50 rpm, and at its slowest, its
  fastest and today's speed.
- A month is 30 days at the same prices, so cheap weekends aren't counted. A price can't be negative.
- The timer can have any number of runs. Among equal prices the page prefers to lengthen a run, but
  it never pays more to have fewer.
- A flow above the filter's rating gets a warning, and isn't ruled out.

## The code

It's all in site/src, with each file's tests beside it.

| Part | Files |
|-|-|
| Water | `water`, `pump`, `plumbing`, `duty` |
| Time and money | `day`, `timer`, `schedule`, `setting`, `advice`, `saving`, `promises` |
| The form | `form`, `field`, `problems`, `reading`, `tariff`, `price_list`, `example` |
| State | `pool` |
| Views | `app`, and the rest |

It uses Stet's look, icons, tabs, dialog, toasts and data table. It leaves the data table's grid for
the chart's points and the hourly prices, since a grid refuses a cell that isn't valid, and this form
keeps whatever is half typed. It leaves the range slider for quiet hours, since those can cross
midnight or come in several pieces. There's no part for charts, so they're drawn here.
