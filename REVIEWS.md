# Reviews

## 9 January 2027, at e35213a

**Tried:** about 60 odd logs in the import; two tabs, a full browser, Undo, and damaged copies; numbers in English and German; and a refused clipboard at a phone's width. In the built page in Chromium, 80 random towers in five zones matched a separate model on every status, and their strip lists matched the Schedule on each day that can be picked. With 200 floors and 140,000 readings, no step took over 2 s. Nothing broke a claim, and the strip list had no bug of its own.

### Bugs, worst first

In bugs 2, 3 and 5 it's 1 March 2027 at 09:00 UTC. Level 1 was poured on 28 February at 07:00, its molds need 90 °C·h, and the text is pasted into the empty site log.

**1. After a failed save, Undo erases another tab's records, and frees molds that a test had held.**

- Input: Level 1's molds need a test of 15 MPa, and have one of 17 from yesterday. Open the page in two tabs. In the first, import 200,000 readings, so that it warns that it couldn't save. In the second, record a test of 12 MPa, which is saved, and holds the molds. In the first, press Undo to take the import back.
- Right: the import goes, the 12 MPa test stays, and the molds are held, since a later low test withdraws a pass. Undo mustn't erase what another tab has recorded.
- Seen: the test is gone from both tabs, also after Redo or a reload. Both say "Free to remove now: Molds of Level 1", with no warning. Even before the Undo, the first tab didn't show the test, and its strip list said "Level 1 molds: free to strip".

**2. A note under the headings lends its unit, so Fahrenheit is logged as Celsius.**

    Time,Temp (deg F)
    Accuracy,±0.5 °C
    2027-02-28 07:00,50
    2027-02-28 08:00,50
    2027-02-28 09:00,50

- Right: nothing is added until a unit is chosen, and °F gives 20 °C·h and Held. README.md says that a row with "a figure with a unit" isn't part of the headings, and that a note never settles the unit. `,Alarm at 5 °C` in that row does work so.
- Seen: three readings of 50.0 °C from "Temp (deg F) ±0.5 °C", with the °F button disabled, and the molds are Free. The same with `Alarm,<5 °C`, `Alarm,Low (5 °C)` or `Range,-40..85 °C` in that row.

**3. A logger's running total is taken for the temperature.**

    Time,Temp,Maturity (h·°C)
    2027-02-28 07:00,4,88
    2027-02-28 08:00,4,92
    2027-02-28 09:00,4,96

- Right: the page asks for a column, as it does under `Maturity (°C·h)`, and Temp in °C gives 8 °C·h and Held. README.md says that a total isn't a unit of temperature.
- Seen: with no question, it reads the last column as 88 to 96 °C, and the molds are Free. The preview does name that column. The same under `Maturity (hr °C)`, `Maturity (°C·min)`, `Degree-hours above 0 °C` and `Maturity above 0 °C (°C·h)`. Under `Date;N°Capteur;Température`, it reads the sensor's number as °C.

**4. A form that was begun for one tower records into another.**

- Input: in tower East, open Record test for Level 1, and type 30 MPa. In a second tab, open a copy of tower West, whose Level 1 was poured yesterday and needs 15 MPa. In the first tab, press Record.
- Right: the form closes or refuses, since that result is for another slab. The forms for clauses and types do close when what they're about changes.
- Seen: the form stays open, still titled "Level 1: test". West gets the test, and its day-old molds are Free.

**5. An offset in the time's heading is dropped, and the times are taken as UTC.**

    Time (UTC offset +10:00),Temp (°C)
    2027-02-28 07:00,50
    2027-02-28 08:00,50
    2027-02-28 09:00,50

- Right: those times are before the pour, so 0 °C·h and Held, as under `Time (UTC+10:00)`. Or else, as README.md says of an offset that can't be read, the preview says so and the times are left out.
- Seen: the preview says that they're "in UTC, as their heading says", and the molds are Free. `Time (UTC: -5)`, `Time_UTC_-5` and `Time (-05:00 UTC)` are read as UTC too, and `Time (UTC+5h30)` as UTC+05:00.

**6. Undo stops short, so a replaced tower can't be brought back.**

- Input: with a tower of your own, use Start a tower, log 30 readings by hand, and press Undo until it's disabled.
- Right: the first tower is back. README.md says "Changes can be undone until the page is reloaded", and names no other limit.
- Seen: Undo stops after 30 steps, on the new tower, and the first is lost. After 29 readings it does come back. A save in another tab also ends Undo, with no notice.

### For the owner to decide

README.md names these limits. Each was tried, and can free molds too soon:

- **A lost cell, where there's a column of notes.** Under `Time,Temp (°C),RH (%),Note`, lines such as `08:00,90,ok` log the humidity as 90 °C. Nothing is counted as left out.
- **A second export with no headings.** Lines in °F that follow lines in °C are logged as °C.
- **The heading's unit overrules the lines.** Under `Time,Temp (°C),Unit`, the line `07:00,50,°F` is logged as 50 °C. So is a 50 below the note `Units: °F`.
- **The only °C column is taken, whatever it measures.** Under `Time,Temp,RH (% at 25°C)`, that's the humidity.
- **Two stray quotation marks hide the lines between them,** uncounted. A reading of -5 °C vanished so, and its two hours earned warmth from the readings on each side.
- **A zone such as `Time (Europe/Paris)` is ignored,** and the preview doesn't say so. Readings from before a pour can then count toward it.
- **Records from the future count once their time comes,** and the warning then goes. The owner has confirmed this one.

README.md doesn't name these, and an owner might want them or not:

- **An import replaces the readings that the log has for the same minutes,** and the preview doesn't say so. A file of 50 °C replaced one of 4 °C, and freed the molds. Within one file, the colder reading is kept.
- **Lowering Floors and raising it again loses the top floors' types.** With Transfer on Level 6, going to 5 floors and back made it Typical, and Level 2's props went from Held to Free. Nothing was listed first, as it is when a type is given.
- **The time since the last reading is left out of a projection, even when it's no gap.** With 10 °C at 07:00 and 19:00 each day, 12 hours allowed, and 600 °C·h needed from 28 February at 07:00, the list made on 1 March at 16:00 says "Nothing to strip." for 2 March. The molds were free that day at 19:00.
- **"Copied." turns into "The list has changed… Copy it again" within about a minute** if a line is waiting for warmth, since its projected time moves on a minute each minute. A real change then looks the same.
- **The day that molds come off counts as a whole day of setting up.** With 2 days to set up, molds that came off on 28 February at 18:00, after the shift, give a pour on 2 March.
- **The made-up tower's strip list doesn't say that it's made up.** It reads "Level 8 props: free to strip", like a real one.
