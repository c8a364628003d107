# Reviews

Bugs 1, 2 and 11 have since been mended. So have two of the findings for the owner: the types that lowering Floors lost, and the replanning from the first pour.

## 9 January 2027, at e35213a

**Tried:** about 60 odd logs in the import; two tabs, a full browser, Undo, and damaged copies; numbers in English and German; and a refused clipboard at a phone's width. In the built page in Chromium, 80 random towers in five zones matched a separate model on every status, and their strip lists matched the Schedule on each day that can be picked. With 200 floors and 140,000 readings, no step took over 2 s. Nothing broke a claim, and the strip list had no bug of its own.

### Bugs, worst first

In bugs 2, 3 and 5 it's 1 March 2027 at 09:00 UTC. Level 1 was poured on 28 February at 07:00, its molds need 90 °C·h, and the text is pasted into the empty site log.

**1. After a failed save, Undo erases another tab's records, and frees molds that a test had held.**

- Input: Level 1's molds need a test of 15 MPa, and have one of 17 from yesterday. Open the page in two tabs. In the first, import 200,000 readings, so that it warns that it couldn't save. In the second, record a test of 12 MPa, which is saved, and holds the molds. In the first, press Undo to take the import back.
- Right: the import goes, the 12 MPa test stays, and the molds are held, since a later low test withdraws a pass. Undo mustn't erase what another tab has recorded.
- Seen: the test is gone from both tabs, also after Redo or a reload. Both say "Free to remove now: Molds of Level 1", with no warning. Even before the Undo, the first tab didn't show the test, and its strip list said "Level 1 molds: free to strip".

**2. A note under the headings lends its unit, so Fahrenheit is logged as Celsius.**

    Time,Temp (deg F)
    Accuracy,±0.5 °C
    2027-02-28 07:00,50
    2027-02-28 08:00,50
    2027-02-28 09:00,50

- Right: nothing is added until a unit is chosen, and °F gives 20 °C·h and Held. README.md says that a row with "a figure with a unit" isn't part of the headings, and that a note never settles the unit. `,Alarm at 5 °C` in that row does work so.
- Seen: three readings of 50.0 °C from "Temp (deg F) ±0.5 °C", with the °F button disabled, and the molds are Free. The same with `Alarm,<5 °C`, `Alarm,Low (5 °C)` or `Range,-40..85 °C` in that row.

**3. A logger's running total is taken for the temperature.**

    Time,Temp,Maturity (h·°C)
    2027-02-28 07:00,4,88
    2027-02-28 08:00,4,92
    2027-02-28 09:00,4,96

- Right: the page asks for a column, as it does under `Maturity (°C·h)`, and Temp in °C gives 8 °C·h and Held. README.md says that a total isn't a unit of temperature.
- Seen: with no question, it reads the last column as 88 to 96 °C, and the molds are Free. The preview does name that column. The same under `Maturity (hr °C)`, `Maturity (°C·min)`, `Degree-hours above 0 °C` and `Maturity above 0 °C (°C·h)`. Under `Date;N°Capteur;Température`, it reads the sensor's number as °C.

**4. A form that was begun for one tower records into another.**

- Input: in tower East, open Record test for Level 1, and type 30 MPa. In a second tab, open a copy of tower West, whose Level 1 was poured yesterday and needs 15 MPa. In the first tab, press Record.
- Right: the form closes or refuses, since that result is for another slab. The forms for clauses and types do close when what they're about changes.
- Seen: the form stays open, still titled "Level 1: test". West gets the test, and its day-old molds are Free.

**5. An offset in the time's heading is dropped, and the times are taken as UTC.**

    Time (UTC offset +10:00),Temp (°C)
    2027-02-28 07:00,50
    2027-02-28 08:00,50
    2027-02-28 09:00,50

- Right: those times are before the pour, so 0 °C·h and Held, as under `Time (UTC+10:00)`. Or else, as README.md says of an offset that can't be read, the preview says so and the times are left out.
- Seen: the preview says that they're "in UTC, as their heading says", and the molds are Free. `Time (UTC: -5)`, `Time_UTC_-5` and `Time (-05:00 UTC)` are read as UTC too, and `Time (UTC+5h30)` as UTC+05:00.

**6. Undo stops short, so a replaced tower can't be brought back.**

- Input: with a tower of your own, use Start a tower, log 30 readings by hand, and press Undo until it's disabled.
- Right: the first tower is back. README.md says "Changes can be undone until the page is reloaded", and names no other limit.
- Seen: Undo stops after 30 steps, on the new tower, and the first is lost. After 29 readings it does come back. A save in another tab also ends Undo, with no notice.

### For the owner to decide

README.md names these limits. Each was tried, and can free molds too soon:

- **A lost cell, where there's a column of notes.** Under `Time,Temp (°C),RH (%),Note`, lines such as `08:00,90,ok` log the humidity as 90 °C. Nothing is counted as left out.
- **A second export with no headings.** Lines in °F that follow lines in °C are logged as °C.
- **The heading's unit overrules the lines.** Under `Time,Temp (°C),Unit`, the line `07:00,50,°F` is logged as 50 °C. So is a 50 below the note `Units: °F`.
- **The only °C column is taken, whatever it measures.** Under `Time,Temp,RH (% at 25°C)`, that's the humidity.
- **Two stray quotation marks hide the lines between them,** uncounted. A reading of -5 °C vanished so, and its two hours earned warmth from the readings on each side.
- **A zone such as `Time (Europe/Paris)` is ignored,** and the preview doesn't say so. Readings from before a pour can then count toward it.
- **Records from the future count once their time comes,** and the warning then goes. The owner has confirmed this one.

README.md doesn't name these, and an owner might want them or not:

- **An import replaces the readings that the log has for the same minutes,** and the preview doesn't say so. A file of 50 °C replaced one of 4 °C, and freed the molds. Within one file, the colder reading is kept.
- **Lowering Floors and raising it again loses the top floors' types.** With Transfer on Level 6, going to 5 floors and back made it Typical, and Level 2's props went from Held to Free. Nothing was listed first, as it is when a type is given.
- **The time since the last reading is left out of a projection, even when it's no gap.** With 10 °C at 07:00 and 19:00 each day, 12 hours allowed, and 600 °C·h needed from 28 February at 07:00, the list made on 1 March at 16:00 says "Nothing to strip." for 2 March. The molds were free that day at 19:00.
- **"Copied." turns into "The list has changed… Copy it again" within about a minute** if a line is waiting for warmth, since its projected time moves on a minute each minute. A real change then looks the same.
- **The day that molds come off counts as a whole day of setting up.** With 2 days to set up, molds that came off on 28 February at 18:00, after the shift, give a pour on 2 March.
- **The made-up tower's strip list doesn't say that it's made up.** It reads "Level 8 props: free to strip", like a real one.

## 9 January 2027, second review, at e30a9bc

**Tried,** in the built page in Chromium, where the first review hadn't looked:

- **These held up:** killing the browser just after a low test, going Back to a tab that had missed a save, changing the device's zone, downloading and reopening a copy, odd names, dates typed key by key, strengths in six locales, sorting and erasing readings, and dragging the cold spell off the chart. 12,000 mangled logs caused no panic. A file of 600,000 lines took under 5 s to read, and a copy with 500,000 readings opened.
- **These gave the findings below:** other ways to write a log's times and units, printing to PDF, changing the plan partway up, moving two pours, and the stated cost of the cold.

Nothing broke a claim. The numbers go on from the first review's, whose bugs haven't been mended. **Bug 4 is wider than it says:** an open "Import readings" form also goes into a tower that another tab has put in its place, and freed that tower's molds.

### Bugs, worst first

In bugs 7 to 11 it's 1 March 2027 at 09:00 UTC. Level 1 was poured on 28 February at 07:00, its molds need 90 °C·h, and the text is pasted into the empty site log.

**7. Under a heading in tenths of a degree, 5 °C is logged as 50 °C.**

    Time,Temp (0.1 °C)
    2027-02-28 07:00,50
    2027-02-28 08:00,50
    2027-02-28 09:00,50

- Right: 10 °C·h and Held, or else nothing is added. README.md says that the unit is the one in the column's heading, and this one isn't a degree.
- Seen: with no question, three readings of 50.0 °C, and the molds are Free. The preview does show that figure. The same under `Temp (tenths of °C)` and `Temp (°C x10)`.

**8. The end of an hour's span is read as an offset from UTC, so each hour earns double.**

    Date,Hour,Temp (°C)
    2027-02-28,07:00-08:00,25
    2027-02-28,08:00-09:00,25
    2027-02-28,09:00-10:00,25

- Right: Held, since three hours at 25 °C can't earn more than 75 °C·h. The lines may be left out and counted, as they are when written `07:00 - 08:00`.
- Seen: readings at 15:00, 17:00 and 19:00, nothing left out, no word of an offset, and the molds are Free. One such line could fairly be an offset. But `22:00-23:00` is taken for one too, and no zone is 23 hours from UTC.

**9. A row of units with "time" or "date" in it throws away the headings above it, and their zone.**

    Time (UTC+10:00),Temp
    Date and time,°C
    2027-02-28 07:00,50
    2027-02-28 08:00,50
    2027-02-28 09:00,50

- Right: those times are before the pour, so 0 °C·h and Held, as with `yyyy-mm-dd hh:mm,°C` in that row. README.md says that a row of units goes on with the headings, and that the zone in the time's heading is the zone of the times.
- Seen: the times are taken as the device's, the preview names no zone, and the molds are Free. The same with `datetime,°C`. A note does it too, and the unit is lost: under `Time,Temp (°F)`, the row `Last update,today` makes the page ask for a unit, accept °C, and read "the temperature from today".

**10. A time with `p. m.` is logged as the morning.**

    Date,Time,,Temp (°C)
    2027-02-28,7:00,p. m.,50
    2027-02-28,8:00,p. m.,50
    2027-02-28,9:00,p. m.,50

- Right: the lines are left out and counted, as README.md says of AM and PM, and as they are with `p.m.`. Spanish writes it with the space.
- Seen: readings from 7:00 AM to 9:00 AM, nothing left out, and the molds are Free.

**11. Lines above the first readable date are dropped without being counted.**

    Time,Temp (°C)
    28/02/2027 07:00,10
    28/02/2027 08:00,10
    2027-02-28 09:00,10
    2027-02-28 10:00,10

- Right: "Left out: 2 lines that couldn't be read", which the preview says when the lines in that format come last. README.md says that a line with no date in the usual column is left out and counted.
- Seen: "2 readings", and nothing left out. A file of 60,000 lines lost its first 59,900 that way. This frees nothing, but the warmth is lost with no warning in the preview.

**12. Print leaves things off the paper.**

- Input: print on A4, upright. First the Schedule of a tower with 40 floors, and then the made-up tower's Tower screen.
- Right: every floor, or a line that says that some are missing. And the whole timeline.
- Seen: the Schedule stops at Level 25, and the settings are printed over "1–25 of 40". The timeline is cut off in early April, with a scroll bar under it, so the releases of the top three floors' props aren't drawn.

### For the owner to decide

The first two can free molds too soon. In each, three readings of 50 °C from before the pour were logged as after it, and the molds were Free.

- **An offset in a column of its own is ignored,** as in `2027-02-28,07:00,+10:00,50` under `Date,Time,Offset,Temp (°C)`. The preview doesn't say so.
- **Of two columns of times, the first is taken.** Under `Uploaded,Measured,Temp (°C)`, that's the time of the upload. The page doesn't ask, or name the column.
- **Changing the cycle or the working week replans from the first pour, and not from the last.** With 20 floors poured five days apart, going to six days moved the next pour from 4 March to 24 March, "On plan". Going from a seven-day week to five moved it to 13 April.
- **"It would delay no molds and no pours" goes by whole days, and leaves out props.** It said that of a spell that moved a floor's molds from 7:00 AM to 9:24 PM, after the shift, and of one that moved its props by a week.
- **A pour that has been moved no longer follows the floor below,** even if Move was pressed with the date unchanged, and the Schedule doesn't mark it. Moving Level 2 to 19 March then left Level 3 planned for 10 March, though the form said that the floors above "move with it".
- **A saved tower that can't be read is replaced at the first change,** with no "This replaces…" in Start a tower. Its text stays in the browser's storage, but the page offers no way to download it. This was seen only by altering what was stored.
- **A refused datum, or hours between readings, gets "This isn't valid",** after the field's label and hint run together, with no word of what's allowed. The old value stays.
