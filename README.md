# Pool Pump Speed

A pool's pump often runs faster than it needs to, and that wastes electricity. This page finds the
flow that your plumbing really allows at each motor speed, with a clean filter and with a dirty one.
It then gives you the cheapest speed, the times for your timer, and what you'd save each month.

It's written in Stet, and runs in the browser with no server. Stet's pages are experimental, and this
one has been tried only in Chromium.

## Getting a setting

Run this in the project's folder, and open http://127.0.0.1:8080.

    stet run

The page opens on an example, a farmhouse's pool whose pump runs at full speed from 10:00 to 18:00.
Now choose the Pool tab, and change Volume from 48 to 60. The answer follows as you type.

| The page says | On opening | With a volume of 60 |
|-|-|-|
| Run the pump at | 1,250 rpm | 1,300 rpm |
| with the timer set to | 07:00–12:15 and 14:00–18:00 | 07:00–18:00 |
| You save each month | €30.28 | €28.62 |
| As it runs today | €35.14 | €35.14 |
| With this setting | €4.86 | €6.52 |

For your own pool, type over the figures under Pump, Plumbing, Pool and Prices, with a comma or a
point for decimals. Under "Your day", mark your quiet hours and the hours that the pump runs today.
Further down, you can try any speed on the pump's chart, and compare them all in a table.

## What's proved, and what's only tested

These rules are **proved** for every pool, in [promises.stet](site/src/promises.stet) and beside the
code.

- With a clean filter and with a dirty one, the suggested setting moves the day's volume, and gives
  every piece of equipment its minimum flow.
- The timer's runs cover just the time that was counted, each at its own speed, in order of starting.
  No two overlap, and no part of one is in a quiet hour.
- The suggestion has one of the speeds that were tried, or two if your timer can change speed. No other
  such setting keeps these rules for less money over a month, unless you ask to
  [run through short stops](#short-stops).
- The search always ends in a suggestion, or in a reason why the pump is too weak. It's called too
  weak only if no such setting would keep the rules.
- The pool that's worked on has the volume, hours, prices and speeds of your form, and every piece of
  equipment's minimum flow, with none made up. [meaning.stet](site/src/meaning.stet) sets that out,
  starting from the number that's read from each box.

These are **only tested**.

- The pump's curve, the plumbing's curve and the motor's power are estimates, and the proofs rest on
  them. They, and the reading of the figures that they come from, are compared with hand-worked cases,
  a plain model of generated pools and, for friction, a second formula. They haven't been compared
  with a real pool, which may get another flow and another bill.
- The curves cross only once, speed never takes flow away, and dirt never adds it. The proof that no
  two speeds would do the job, or do it for less, takes that last point for granted.
- Tests alone cover turning what you type, paste, click or drag into figures, refusing a form, and
  passing it on to the search. That no box is used before it's found valid is checked on every call.
- No proof covers what's drawn, or which figure goes in which sentence, apart from the digits of a
  time of day and of a volume with one decimal. Page tests read back the figures, the dial, the charts
  and the table.

## The finer rules

A rule here is proved only where it's marked **Proved**.

### Flows and power

- The chart's points are joined by straight lines, and scaled by the affinity laws. The pump is never
  credited with more pressure than its first point, or more flow than its last.
- If a flow is beyond either end at a suggested speed, or at full speed when the pump is too weak, the
  page asks for another point. Beside a suggestion it does the same for today's speed, if today's
  hours are marked, and says that today's bill is affected. It asks once for each end, and never for
  the other speeds.
- Pipes are metric PVC, with Darcy-Weisbach friction and handbook losses for fittings. A clean
  filter's loss goes with the square of the flow, and what dirt adds goes with the flow.
- A flow above the filter's rating gets a warning, and isn't ruled out. With two speeds there's one
  warning, for the greater flow.
- Power is estimated from the motor's plate, which is taken to hold at the chart's last point, and is
  averaged between clean and dirty. So the bills depend on where the chart stops. A two-speed
  induction motor will draw more at its low speed than this says.
- **Proved:** Each flow is in whole liters an hour, and the pump can push it, unless it's zero. It
  can't push a liter more, unless that's past the end of the chart, which is the last point's flow in
  proportion to the speed, rounded down.

### Water and equipment

- The volume and each minimum flow are read to the nearest liter, and turnovers to six decimal places.
- **Proved:** The day's volume is your volume times your turnovers, rounded up to a liter. What the
  suggestion is said to move counts the lower of each speed's two flows, and is rounded down, but is
  never less than the pool needs.
- A piece of equipment may have "Hours a day", from 0.25 to 24. Its head loss applies at all times.
- **Proved:** Those hours are rounded up to a quarter. The piece gets its flow for that long, even if
  the volume needs less, and may go without otherwise. With no hours, it gets that flow whenever the
  pump runs.
- **Proved:** A piece is credited with just the time in which both flows meet its minimum. That time
  may be in several runs, and may count for other pieces too.

### Speeds and the timer

- **Proved:** The speeds that are tried are your motor's set speeds, or for a variable motor, every
  50 rpm in its range and both ends. They always include full speed and today's.
- The timer switches on the quarter hour, and can have any number of runs. It's the same all week, as
  are the quiet hours and today's hours. Runs that touch at one speed are listed as one, and a change
  of speed starts a new run.
- **Proved:** Two speeds are allowed just when you tick "My timer can change speed" and the motor
  isn't "One speed". Both move water, and together they cost less, before rounding, than the best
  single speed. So one speed wins a tie with two.
- With two speeds, the page gives each run's speed, the time at each, and how much more the best
  single speed would cost, which may round to €0.00.
- The cheapest month is chosen before rounding. Any other exact tie goes to the lower fast speed, then
  the lower slow speed, and then the least time at the fast one. Tests compare the choice of a pair
  with every way to spend three open hours.
- Among equal prices, each speed first lengthens one of its own runs. Failing that, it starts against
  the other speed's run if it all fits there, or else where it has most room.
- The table and "Try a speed" have every speed, each priced alone with its own cheapest hours, or with
  the reason why it's ruled out.
- If your motor isn't variable, a tip says what a variable one would save. It follows both tick boxes,
  but "One speed" hides the timer's box, which then counts as off.

### Short stops

The page pays more to have fewer runs only if you tick "Run through short stops".

- **Proved:** With that box ticked, whatever the motor, the setting is chosen as with it off. Then
  every stop of an hour or less is filled, across midnight too, at the slower of the speeds on either
  side. A quiet hour stays a stop, even if it's the only hour between two runs. No other time is
  added, moved or taken away.
- **Proved:** If the setting has two speeds, the best single speed has its stops filled too, and is
  suggested instead just when it then costs no more.
- **Proved:** There's an extra cost just when the box changes the suggestion. It's the difference from
  the bill with the box off, and is never negative, though it may round to €0.00.
- **Proved:** What's worked out for each speed alone stays the same.
- Filling stops never makes for more runs, and today's setting keeps its own stops.
- Another speed or other hours might have no short stops for less. If today's setting keeps every rule
  and costs less, the page puts the extra cost down to the short stops.

### Prices, bills and the saving

- A price is from 0 to 5 euros for a kWh, whether it's typed or pasted, and is read to six decimal places.
- **Proved:** Each hour has its price in the tariff that you chose. With three periods a weekend is
  Valle all day, and with the other tariffs it costs what a weekday does.
- **Proved:** A bill is the cost of 30 days, five sevenths of them weekdays, rounded once to the
  nearest cent. Holidays aren't counted. The saving is the difference between two bills.
- **Proved:** The saving is measured from today's one speed, in the hours that you marked. That setting
  is faulted just when it breaks a rule on water, equipment or quiet hours. If it breaks none, the
  suggestion costs no more, apart from any extra cost for short stops.
- Today's setting is faulted for each piece that gets too few hours, which are 0 h if its flow is too low.
- The kWh that are shown beside each bill are only tested.

### A pump that's too weak

- **Proved:** The reason is true of full speed, and so are the flow, the volume or the time that the
  pump is said to manage.
- **Proved:** Quiet hours are blamed only if the equipment has its flow. The number to give up is the
  fewest that's enough for both the volume and the equipment.
- If there's no flow at all, the outlet's height is blamed.
- Each piece that needs more hours than are open is named, whichever reason is given. No filter, pipes
  or pump is advised then, since none would be enough.
- Wider pipes are named as a remedy only if every pipe at 90 mm would get a suggestion.

### Pasting a day's prices

Under Prices, "Hour by hour" lets you paste all 24 prices at once. Blank lines, and lines with no
digit, are passed over. What's left has to be in one of two layouts.

- It may be **24 prices alone,** in a row, a column or several rows, with no words but their units.
  They're taken from midnight on, and **their order can't be checked.**
- It may be **24 lines that are written alike,** each with its hour and then one price, and no other
  figures. A date may come first. Words with no digits, such as "Valle", are passed over.

A paste that's accepted replaces your prices, and has no Undo. Anything else is refused, and changes
nothing. The refusal quotes the first line that doesn't fit, or gives the count if only that is
wrong. A plain column of 24 prices will always do. Tests generate tables, which have to be read
exactly if they're sound, and refused if they have a flaw or a negative price.

- **An hour** is written like `7`, `7.`, `7h`, `H07`, `07:00` or `07.00h`, or as the time in
  `2027-01-08T07:00:00.000+01:00`, whose zone is ignored. `07.00` alone is refused, since it may be a
  price. The hours go in order, from 0 to 23 or from 1 to 24.
- **A span** to the next hour may stand for it, like `07:00-08:00`, `07.00-08.00`, `7;8` or
  `De 7h a 8h`. Spans start from 0, and the last ends at 24 or 0.
- **A date** is written like `08/01/2027`, `08/01`, `2027-01-08`, `20270108`, `8 de enero de 2027` or
  `Jan 8`. A number beside a month's name is its day, and never the hour.
- **A price** may have € on either side, and /kWh after it. A dash before it is a minus sign, whatever
  spaces, separators, € or EUR come between, so it's refused. So is a price in brackets, or one with a
  dash last. The one figure after an hour is its price, whatever words are beside it, so
  `07:00 Period 3` with no price would be read as €3.
- **Separators** are spaces, tabs, semicolons, quotes and commas. A comma between two plain numbers
  is a decimal mark, unless a point is in the same word. So `15:00,0` is a free hour, but `15,0` is one
  number, and is refused.
- **Lines are alike** if their hours take one form, and so do any dates. Their words, separators,
  units and decimal marks may differ.

### Keeping your figures

- Your figures are kept in the browser, and are there when you come back.
- A point, a pipe or a piece of equipment that you remove can be put back for ten seconds, with Undo.
- If what was kept can't be read, a notice at the top says so, and that the figures are the example's.
  It stays until you change something, and what was saved is left alone until then. A tab that already
  has your figures keeps them, with no notice, and saves them again at your next change. Tests try
  this on generated damage.

### Limits of the display

- The chart shows one speed at a time, so it shades the flows below the hungriest piece's minimum,
  with hours or without.
- With two speeds, "Back to the cheapest" goes to the faster, which may not be the cheapest alone.
- High contrast hides the price bars and the keys' colors.
- The page fits a screen that's 360 px wide, but the Pump section doesn't fit 320 px.

## The code

    stet run --watch    # serves the page, and follows your edits
    stet test           # checks the code and runs its tests
    stet prove          # proves its rules
    stet release        # writes the site to site/dist

It's all in site/src. Start with `pool`, which reads the form and asks `advice` for a verdict.

| Part | Files |
|-|-|
| The flow at a speed | `water`, `pump`, `plumbing`, `duty` |
| The hours to run | `day`, `timer`, `schedule`, `ties`, `price_totals`, `schedule_proofs` |
| The suggestion and its bill | `setting`, `plan`, `pairing`, `stops`, `advice`, `saving` |
| A pump that's too weak | `shortfall`, `diagnosis` |
| The form | `form`, `rows`, `field`, `form_parts`, `problems`, `reading`, `tariff`, `example` |
| A paste | `price_words`, `pasted_date`, `hour_line`, `price_list` |
| What's promised | `promises`, `meaning` |
| The page's state | `pool` |
| Views and their wording | `app`, and the rest |

`promises`, `meaning`, the other spec functions and the tests' plain models repeat the code on purpose,
with their own plain numbers, so that one slip can't change both. Keep them apart from what they check.

Most tests are beside the file that they test. `schedule.tests` also covers `ties` and `price_totals`,
and `short_stops.tests` has the page tests for that tick box. Three files only hold what tests share:
`helpers.tests` works the page, `builders.tests` makes plain values, and `pastes.tests` writes pastes.

The page uses Stet's look, icons, tabs, dialog, toasts and data table. It leaves the data table's grid
for the chart's points and the hourly prices, since a grid refuses a cell that isn't valid, and this
form keeps whatever is half typed. It leaves the range slider for quiet hours, since those can cross
midnight or come in several pieces. There's no part for charts, so they're drawn here.
