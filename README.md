# Pool Pump Speed

A calculator that finds the flow that a pool's plumbing really allows at each motor speed, and the
cheapest speed and hours to run the pump. It's a web page with no server, written in Stet. Stet's
pages are experimental, and this one has been tried only in Chromium.

    stet run --watch    # serves it at http://127.0.0.1:8080
    stet test           # checks the code and runs its tests
    stet prove          # proves its rules
    stet release        # writes the site to site/dist

## Using it

The page opens on an example. Type your own figures over it, under Pump, Plumbing, Pool and Prices,
with a comma or a point for decimals. Under "Your day", mark your quiet hours and the hours that the
pump runs now. The speed, the timer and the monthly saving follow as you type, and are there when you
come back. Below them you can try any speed on the pump's chart, and compare them all in a table.

A piece of equipment may have "Hours a day", from 0.25 to 24, which are rounded up to a quarter of an
hour. It then needs its minimum flow for that long, in any number of pieces, and may go without
otherwise. With none, it needs that flow whenever the pump runs. The pump runs longer than the volume
needs if the hours call for it, and today's setting is faulted for each piece that gets too few.

Tick "My timer can change speed", and the suggestion may use any two of the speeds that are tried.
Both have to move water. The page then gives each run its speed, the time at each speed, and how much
more the best single speed would cost. The table and "Try a speed" still price each speed alone. The
tip about a variable motor follows the box, which is hidden and counts as off with "One speed".

Tick "Run through short stops", with any motor, and the setting is chosen as before, but the pump
then stays on wherever it would stop for an hour or less, across midnight too. It keeps the speed of
the runs on either side, or the slower of the two, and nothing is shortened or moved to make up for
it. **A quiet hour is never run through,** even if it's the only hour between two runs. If the setting
has two speeds, the best single speed is treated alike, and is suggested if it then costs no more.
Where the box changes the suggestion, the page says how much more that costs than with the box off.
The tip about a variable motor follows the box. The table, "Try a speed" and today's setting don't.

So with that box ticked, the suggestion may cost more than a setting of today's that keeps every
rule. The page then puts the extra cost down to the short stops, and doesn't fault today's setting.

A point, a pipe or a piece of equipment that you remove can be put back for ten seconds, with Undo.

If what the browser kept can't be read, a notice at the top says so, and that the figures are the
example's. It stays until you change something, and what was saved is left alone until then. A tab
that already has your figures keeps them, with no notice, and saves them again at your next change.

### Pasting a day's prices

Blank lines, and lines with no digit, are passed over. What's left has to be one of two layouts:

- **24 prices alone,** in a row, a column or several rows, with no words but their units. They're taken
  from midnight on, and **their order can't be checked.**
- **24 lines that are written alike,** each with its hour and then one price, and no other figures. A
  date may come first. Words with no digits, such as "Valle", are passed over.

Anything else is refused, and changes none of your prices. The refusal quotes the first line that
doesn't fit, or gives the count if only that is wrong. A plain column of 24 prices will always do.
A paste that's accepted replaces all 24 of your prices, and has no Undo.

- **An hour** is written like `7`, `7.`, `7h`, `H07`, `07:00` or `07.00h`, or as the time in
  `2027-01-08T07:00:00.000+01:00`, whose zone is ignored. `07.00` alone is refused, since it may be a
  price. The hours go in order, from 0 to 23 or from 1 to 24.
- **A span** to the next hour may stand for it, like `07:00-08:00`, `07.00-08.00`, `7;8` or
  `De 7h a 8h`. Spans start from 0, and the last ends at 24 or 0.
- **A date** is written like `08/01/2027`, `08/01`, `2027-01-08`, `20270108`, `8 de enero de 2027` or
  `Jan 8`. A number beside a month's name is its day, and never the hour.
- **A price** is from 0 to 5. It may have € on either side, and /kWh after it. A dash before it is a
  minus sign, whatever spaces, separators, € or EUR come between, so it's refused. So is a price in
  brackets, or one with a dash last. The one figure after an hour is its price, whatever words are
  beside it, so `07:00 Period 3` with no price would be read as €3.
- **Separators** are spaces, tabs, semicolons, quotes and commas. A comma between two plain numbers
  is a decimal mark, unless a point is in the same word. So `15:00,0` is a free hour, but `15,0` is one
  number, and is refused.
- **Lines are alike** if their hours take one form, and so do any dates. Their words, separators,
  units and decimal marks may differ.

## The rules that it keeps

These are **proved** for every pool. Most are stated in [promises.stet](site/src/promises.stet),
without the search's own helpers. They share two limits:

- They rest on the pump's curve, the plumbing's curve and the power that the page works out. Those are
  estimates, and are only tested, so a real pool may get another flow and another bill.
- Where a rule says that no two speeds would do the job, or do it for less, it takes for granted that
  dirt never adds flow. That's only tested too.

**The suggestion**

- With a clean filter and with a dirty one, it moves the day's volume and gives every piece of
  equipment its minimum flow: for its hours, or else whenever the pump runs.
- It has one of the speeds that were tried. It may have two if the timer can change speed, and then
  both move water.
- The timer's runs cover just the time that was counted, each at its own speed, in order of starting.
  No two overlap, and no part of one is in a quiet hour.
- With "Run through short stops" off, nothing else keeps those rules for less money over a month. That
  covers the speeds that were tried, any two of them if the timer can change speed, and any timer in
  quarters of an hour that's the same all week.
- Two speeds are suggested only if they cost less, before rounding, than the cheapest single speed
  that keeps the rules.

**With "Run through short stops" on**

- The setting is chosen as with the box off. Then every stop of an hour or less is filled, at the
  slower of the speeds on either side, unless it's a quiet hour. No other time is added, moved or
  taken away.
- If the setting has two speeds, the cheapest single speed has its stops filled too, and is suggested
  instead just when it then costs no more.
- The suggestion still keeps the rules on water, equipment and quiet hours. It isn't always the
  cheapest setting that has no short stops.
- There's an extra cost just when the box changes the suggestion. It's the difference from the bill
  with the box off, and is never negative.
- What's worked out for each speed alone stays the same.

**A pump that's too weak**

- The search always ends in a suggestion, or in a reason why the pump is too weak.
- It's called too weak only if no speed that was tried would keep the rules with any timer, and nor
  would any two if the timer can change speed.
- The reason is true of full speed, and so are the flow, the volume or the hours that go with it.
- Quiet hours are blamed only if the equipment has its flow. The number to give up is the fewest
  that's enough for both the volume and the equipment.

**The figures**

- Each flow is in whole liters an hour, and the pump can push it, unless it's zero. The pump can't
  push a liter more, unless that's past the end of the chart. The end is the last point's flow in
  proportion to the speed, rounded down.
- The suggestion's daily volume counts the lower of each speed's clean and dirty flows, and is rounded
  down. It's never less than the pool needs.
- A piece of equipment is credited with just the time in which both flows meet its minimum.
- A bill is the cost of 30 days, five sevenths of them weekdays, rounded once to the nearest cent.
  The saving is the difference between two bills.
- Today's setting is faulted just when it breaks a rule on water, equipment or quiet hours. If it
  breaks none, the suggestion costs no more, apart from the extra cost of running through short stops.

**Your form**

These are **proved** of every form that the page accepts, and are stated in
[meaning.stet](site/src/meaning.stet), without the reader's own helpers. They start from the number
that's read from each box, so they don't show that a pasted price went into the right box.

- The day's volume is your volume times your turnovers, rounded up to a liter.
- The minimum flow of every piece of equipment is counted, with any hours rounded up to a quarter, and
  none is made up.
- Two speeds are allowed just when the box is ticked and the motor isn't "One speed". Short stops
  are run through just when their box is ticked.
- The quiet hours are those that you marked, and each hour has its price in the tariff that you chose.
  With three periods a weekend is Valle all day. With the other tariffs it costs what a weekday does.
- The speeds that are tried are your motor's set speeds, or for a variable motor, every 50 rpm in
  its range, both ends and today's speed. They always include full speed and today's.
- The saving is measured from today's speed, in the hours that you marked.

**Only tested**

- The two curves and the motor's power, and reading the chart, the pipes, the filter and the head
  losses that they come from. They're compared with hand-worked cases, a plain model of generated
  pools and, for friction, a second formula. They haven't been compared with a real pool.
- That the curves cross only once, that dirt never adds flow, and that speed never takes it away.
- Turning what's typed or pasted into numbers, which hour a pasted price goes to, and which forms and
  pastes are refused. Generated tables have to be read exactly if they're sound, and refused if they
  have a flaw or a negative price. That no box is used before it's been found valid is checked on
  every call.
- Keeping the form in the browser, and handing it to the reader and its survey to the search. So is
  the notice when it can't be read, which is tried on generated damage.
- That the table and "Try a speed" have every speed, each with its own cheapest hours or the reason
  why it's ruled out.
- The kWh, the remedy for a pump that's too weak, the warnings, and what a variable motor would save.
  So are blaming the outlet's height when there's no flow, and naming the equipment that needs more
  hours than are open.
- Which of two settings wins an exact tie, apart from one speed over two, and which of several equal
  prices a run takes. The choice of a pair is compared with every way to spend three open hours.
- That runs which touch at one speed are listed as one, and that running through short stops never
  makes for more runs.
- Putting back a row that was removed, and turning clicks and drags into marked hours.
- All that the page draws, including which figure goes in which sentence. Page tests read back its
  figures, its dial, its charts and its table. The digits of a time of day, and of a volume with one
  decimal, are proved. Further decimals, and putting two times together as a run, are only tested.

## What it assumes

- The chart's points are joined by straight lines, and scaled by the affinity laws. The pump is never
  credited with more pressure than its first point, or more flow than its last. If a flow is beyond
  either end at a suggested speed, or at full speed when the pump is too weak, the page asks for
  another point. Beside a suggestion it does the same for today's speed, if today's hours are marked,
  and says that today's bill is affected. It asks once for each end, and never for the other speeds.
- Pipes are metric PVC, with Darcy-Weisbach friction and handbook losses for fittings. A clean
  filter's loss goes with the square of the flow, and what dirt adds goes with the flow.
- Power is estimated from the motor's plate, which is taken to hold at the chart's last point, and is
  averaged between clean and dirty. So the bills depend on where the chart stops. A two-speed
  induction motor will draw more at its low speed than this says.
- The pump keeps to one speed, or to two if the timer can change speed. Today's setting has one. A
  variable motor is tried every 50 rpm, and at its slowest, its fastest and today's speed.
- The cheapest month is chosen before rounding. An exact tie goes to one speed over two, then to the
  lower fast speed, the lower slow speed, and the least time at the fast one. So one speed may be said
  to cost €0.00 more.
- A quarter of an hour counts for every piece whose flow it meets. A piece's head loss always applies.
- If today's flow is too low for a piece with hours, it's faulted for giving that piece 0 h.
- The volume and each minimum flow are read to the nearest liter, and turnovers and prices to six
  decimal places.
- A month is 30 days. With three periods, five sevenths of them are weekdays and two sevenths are
  Valle all day. With the other tariffs they're all alike. Holidays aren't counted.
- The speeds, the timer, the quiet hours and today's hours are the same all week.
- A negative price is refused, whether it's typed or pasted.
- The timer can have any number of runs. Among equal prices the page prefers to lengthen a run, but
  it pays more to have fewer only if "Run through short stops" is ticked. A change of speed starts a
  new run, so a second speed lengthens its own runs first.
- Short stops are filled after the setting is chosen, so another speed or other hours might have no
  short stops for less. Filling one that adds less than a cent may be said to cost €0.00 more.
- Each piece that needs more hours than are open is named, whichever reason is given for having no
  setting. No filter, pipes or pump is advised then, since none would be enough.
- Wider pipes are named as a remedy only if every pipe at 90 mm would get a suggestion.
- A flow above the filter's rating gets a warning, and isn't ruled out. With two speeds there's one
  warning, for the greater flow.
- The chart shades the flows below the hungriest piece's minimum, with hours or without, since it
  shows one speed at a time.
- With two speeds, "Back to the cheapest" goes to the faster, which may not be the cheapest alone.
- High contrast hides the price bars and the keys' colors.
- The page fits a screen that's 360 px wide, but the Pump section doesn't fit 320 px.

## The code

It's all in site/src, with each file's tests beside it. The page's tests for "Run through short
stops" are in `short_stops.tests`.

| Part | Files |
|-|-|
| Water | `water`, `pump`, `plumbing`, `duty` |
| Time and money | `day`, `timer`, `schedule`, `setting`, `plan`, `pairing`, `stops`, `shortfall`, `advice`, `saving`, `promises` |
| The form | `form`, `rows`, `field`, `problems`, `reading`, `meaning`, `tariff`, `example` |
| A paste | `price_words`, `hour_line`, `price_list` |
| State | `pool` |
| Views | `app`, and the rest |

It uses Stet's look, icons, tabs, dialog, toasts and data table. It leaves the data table's grid for
the chart's points and the hourly prices, since a grid refuses a cell that isn't valid, and this form
keeps whatever is half typed. It leaves the range slider for quiet hours, since those can cross
midnight or come in several pieces. There's no part for charts, so they're drawn here.
