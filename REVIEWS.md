# Reviews

Bugs 1 to 6 below have since been fixed, and the pastes of question 1 are now refused or have their
order checked. The owner has left the other questions as built.

## 2027-01-09, of 41a0a4e

Three bugs, all in "Paste a day's prices". None was found in the flows, the search or the bills.

### What was tried

Everything was done on the built page, in Chromium.

- 900 generated pools, with "Run through short stops" off and on, were compared with a model written
  for this review. The verdict, the lowest cost, the filled stops, the bills, the kWh, the volume, the
  dial and the price bars all agreed. 314 pumps were too weak, and 162 suggestions had two speeds.
- About 50 pastes: in other orders and layouts, with headings, dates, gaps and signs, and twice over.
- The limits of the boxes, odd numbers and names, and 119 speeds with 50 pieces of equipment and 20
  pipes, which opens in 0.2 s.
- Undo of nine rows, Undo after another tab went back to the example, a reload, a saved form that's
  cut short, dragging over hours, sorting the table, a phone's width, and printing in dark mode.

### Bugs, worst first

Each starts from the example with "Hour by hour", and pastes that example's own 24 prices. Read
rightly, they give 07:00–08:00, 09:00–10:15 and 11:00–18:00 at €3.79, against today's €23.17.

**1. Hours that are written with a point go in backward.**

- Input: 24 lines, from `23.00h 0,166` down to `00.00h 0,128`. Lines such as `23.00-24.00 0,166` do
  the same, and so does a list with the cheapest hour first.
- Right answer: it's refused as out of order, as `23:00h 0,166` is. README.md says so of the hours
  that begin the lines, and each of these lines has a different hour on a 24-hour clock.
- What it did: it took them with no warning, and midnight got 0,166. It suggests 07:00–11:15,
  14:00–15:00 and 18:00–22:00, which include her three dearest hours. It says that costs €3.66 and
  saves €28.71. At her real prices it costs €6.39, and saves €16.78.

**2. A line that lacks its price is accepted, if there's another number to take its place.**

- Input: 24 lines, from `00:00 0,128` to `23:00 0,166`, of which the sixth is just `05:00`. After
  them comes the day's average, `Media 0,145`.
- Right answer: it's refused. README.md says that a paste is refused if a line lacks its price.
- What it did: it took them with no warning. Every price from 06:00 on went in an hour early, and
  23:00 got the average. It suggests 07:45–17:00, and leaves out the cheap hour at 17:00.
- Likewise, 24 lines from `3 de enero 00:00` to `3 de enero 23:00`, with no prices at all, replace
  all of her prices with €3. Today's bill becomes €683.28.

**3. A negative price becomes a positive one, if its sign is parted from its digits.**

- Input: 24 lines such as `00:00 €0.128`, with a tab after the hour, of which one is `13:00 -€0.150`.
  That's how a spreadsheet in English writes it. `−€0.15`, and an accounting format's `-    0,150 €`,
  do the same.
- Right answer: it's refused, as `-0.150` is. README.md says that a negative price is refused, whether
  it's typed or pasted.
- What it did: it took them with no warning, and 13:00 became 0.150. So an hour in which she's paid
  is billed as one of the dearer ones. The bills are €23.74 and €3.87.

### For the owner to decide

README.md names the first five as limits. Each was tried, and could cost a user something.

1. **Should more pastes have their order checked?** Each of these is taken with no warning, and puts
   prices in the wrong hours. Pasted backward, the first four give the timer of bug 1.
   - Each hour on a line of its own, with its price on the next.
   - A 12-hour clock, even with AM and PM.
   - A bare hour after a date, or `08/01/2027 23h`.
   - All the hours and prices in one row.
   - A ranking with the cheapest first, as in `1. 15:00 0,058`.
   - A list in which an hour repeats. The first 24 quarters of an hour are taken for a whole day.
   - The 23 hours of the day that the clocks go forward, followed by their average.
2. **Should "Run through short stops" look for a setting that has none?** With "Hour by hour", it
   gives 07:00–18:00 at €4.88. One run of 08:00–18:00 at the same speed keeps every rule, for €4.31.
3. **Should the page say why a quiet hour stays a stop?** With that box, "Hour by hour" and 15:00
   quiet, it gives 07:00–15:00 and 16:00–18:00. It says only that it's off in the quiet hours.
4. **Should it ask for a point when a short chart affects the other speeds?** Take "Hour by hour" and
   an outlet at 3 m, and remove the first two points. It suggests 2,550 rpm at €6.55, and asks for no
   point. The whole chart gives 1,950 rpm at €6.30.
5. **Should equipment's hours be kept together?** Take two speeds, and a heat pump that needs 3 hours
   as the only equipment. If 08:00, 12:00 and 16:00 are the cheapest hours, it gets three separate
   runs of an hour.
6. **Should "Back to the cheapest" have another name when there are two speeds?** It goes to the
   faster. With two speeds, "Hour by hour" and 60 m³, it leaves 1,300 rpm at €5.22, which is the
   cheapest speed alone, for 1,750 rpm at €5.89.

Two limits that the owner has already settled still hold. Without the chart's last point, the example
saves €32.83 and not €30.28, with no warning. With "One speed", the suggested flow is above the
filter's rating, with a warning.

## 2027-01-09, a second review, of 941fff6

Three more bugs in "Paste a day's prices", and none anywhere else. They're akin to bugs 1 and 2 above,
but a cure for just those inputs could miss them. No code has changed since that review, so its bugs
and questions are still open.

### What was tried

Everything was done on the built page, in Chromium, and aimed at what the review above left out.

- About 3,400 random clicks and edits. At 1,650 points along the way, the page was compared with a
  fresh load of the same form, and nothing was ever stale.
- 2,154 generated pools were compared with a model written for this review. They had every motor,
  unit and tariff, and neither box ticked. It agreed on each row of the table, the chart's crossings,
  where the pressure goes, today's faults, the warnings and the tip about a variable motor. It agreed
  on the remedies too, for the 1,297 pumps that were too weak.
- Free electricity, every hour quiet, an outlet at the pump's limit, and a chart with no pressure.
- Storage that's blocked or full, where the page still works and says that it couldn't save. Going
  back to the page, or waking its tab, after another tab changed the form. Neither lost anything.
- Typing in the middle of a number, Ctrl+Z, an accent key, the links to mistakes, the slider across a
  change of motor, and marking hours by touch and by keyboard. High contrast, and a width of 320 px.
- About 25 pastes: CSV, prices of zero, units, periods and other names for the hours.

### Bugs, worst first

Each starts from the example with "Hour by hour".

**4. A price written as `€0.09/kWh` is passed over, and another number on its line is taken.**

- Input: 24 lines, from `00:00 Period 3 €0.09/kWh` to `23:00 Period 2 €0.14/kWh`. They're a weekday of
  the example's three periods, with Punta as `Period 1 €0.22/kWh`. Unlike in bug 2, every line has its
  price. Putting the period after the price does the same.
- Right answer: 1,250 rpm for 07:00–12:15 and 14:00–18:00 at €5.51, against today's €41.00. That's
  what it gives when the same lines end like `0.09 €/kWh`. A refusal would do too.
- What it did: it took the periods' numbers as prices of €3, €2 and €1, with no warning, so the
  dearest hours became the cheapest. It suggests 1,450 rpm for 10:00–14:00 and 18:00–21:45, which is
  all Punta and would really cost €8.75. It says that saves €301.88 a month.
- Likewise, lines such as `3 Jan 00:00 €0.09/kWh` set every hour to €3.

**5. Two more ways of writing the hours go into the wrong boxes.**

- Input: the example's own 24 hourly prices, from `H24 0.166` down to `H01 0.128`. A list of those
  lines with the cheapest first is accepted too.
- Right answer: it's refused as out of order, as `24h 0.166` is. README.md says so of the hours that
  begin the lines, and each line has a different hour. In order, these lines are read rightly.
- What it did: it took them backward with no warning, and gave the timer of bug 1, at €3.66.
- Likewise, a list from `01:00-02:00 0.121` to `24:00-01:00 0.128` doesn't start at midnight, and
  should be refused. Every price went in an hour early, and it suggests 07:45–17:00, which leaves out
  the cheap hour at 17:00.

**6. In CSV, a price of `0` is lost.**

- Input: the example's hourly prices, as lines from `00:00,0.128` to `23:00,0.166`, but with `15:00,0`.
  That's how a spreadsheet saves a free hour.
- Right answer: 07:00–08:00, 09:00–10:15 and 11:00–18:00 at €3.57, against today's €21.52. That's what
  it gives for `15:00,0.0`, or with tabs for the commas. A price may be 0, and no line lacks one.
- What it did: it refused them with "That has 23 numbers, and a day needs 24 prices."
- If `Average,0.140` follows, they're accepted with no warning, and it goes on as in bug 2. The free
  hour is gone, and the later prices are an hour early. The bills are €4.17 and €26.48.

### For the owner to decide

7. **Should the dialog show each hour with the price that was read, before it replaces hers?** All six
   bugs are in reading a paste, and a paste that's accepted has no Undo.
8. **Should the page suit high contrast, and the narrowest phones?** In high contrast, the price bars
   and the keys' colors vanish, though the runs, the dial and the marked hours can be read. At 320 px,
   the Pump section sticks out by 28 px. At 360 px it fits.
