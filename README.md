# Formwork Removal Rule Builder

This page is for the foreman of a concrete high-rise. You enter the engineer's conditions for removing molds and props, and record what happens on site. The page shows when each floor should be released, what holds it up, and how a cold week delays the floors above. It has no server, and keeps one tower in the browser.

It's a planning aid, and removal is still the engineer's call. Read its [limits](#limits) before you rely on it.

## The terms

- **Molds** hold a floor's wet concrete, and are then reused higher up. **Props** are the posts under a floor, which carry it and the newer floors above. To **strip** either is to remove it.
- A **clause** asks for an age, an amount of warmth or a test result. A **condition** is one clause, or several joined by "or", and any of them meets it.
- **Warmth** measures how far concrete has cured, in degree-hours (°C·h) above the **datum,** which is the temperature at which curing is taken to stop. A day at 10 °C above the datum earns 240 °C·h. It's counted from a **log** of temperature readings, which is the site's or a floor's own sensor's, and a long silence in that is a **gap.**
- A floor **can stand** once all its conditions for molds are met. Until then it needs the props beneath it.
- A **floor type** is a set of conditions that several floors share.
- The **cycle** is the number of working days between planned pours. **Setting up** is raising a floor's molds before its pour.
- The **records** are the pours, tests, removals and temperature readings. Molds or props are **Free** once the records meet their conditions, and **Held** until then. A **projected** date comes from the forecast and the plan, and frees nothing.

## Running it

The page is written in Stet, whose pages are experimental. You need Stet and Node 22.15 or later, and the tests need Chromium too.

    stet run --watch    # serves it at http://127.0.0.1:8080
    stet test
    stet prove

## Your first tower

A first visit shows a made-up tower. These steps replace it with your own, and work on any day.

1. Press **Start a tower,** name it `East Core`, and press **Start.** The Conditions screen opens.
2. Under "Molds may come off when", press **Add a condition,** enter `3` days, and press **Save.**
3. Add a second condition there. Choose **Warmth,** enter `1200`, and save it.
4. Under "Props may come out when", add a condition of `7` days.
5. Go to **Tower,** where Level 1 is selected. In its site diary, press **Pour** and then **Record,** which records a pour at the present time.

Level 1's row now says "Molds held by warmth", with a projected date five days from now. The forecast starts at 10 °C, so 1,200 °C·h takes five days, while the age takes only three. The floor's panel gives the time, and marks the clause that holds it up. It also shows that the props wait until Level 3 can stand, since each floor needs two floors of props beneath it.

6. Turn on **What if it turns cold?** A week at 1 °C puts the molds back by six or seven days. You can drag the spell along the timeline. Turn it off again.
7. Go to **Temperatures,** set "Any other day" to `20`, and press Enter. Back on Tower, the row says "Molds held by age", three days from now.

Those dates are only projections, and the molds stay held until logged readings show the warmth. On a real job, you import a logger's readings under **Temperatures,** and record each pour, test and removal under **Tower,** where **Strip list** writes a day's message for the crew. **Schedule** has the stock of molds, the cycle and the working week, and lets you move a pour.

## What is proved, and what is only tested

A proof covers every input, though it doesn't rule out a crash. These are the main things that are proved:

- Only the records can free molds or props. A forecast never does.
- A gap in the temperature log earns no warmth.
- Props are never free while a floor above needs them.
- What's named as holding a floor up is what decides its date.
- Projected pours never need more sets of molds than there are.
- Nothing can be recorded for the future.

[The rules in detail](#the-rules-in-detail) mark each one that's proved. Everything else is only tested, including three things that the proved rules depend on:

- **The page around the rules is only tested.** That's what a form passes to a rule, the present time, all that's drawn or worded, saving, Undo, and keeping two tabs in step. A rule is right about the records that it's given, and no proof says that none was lost on the way.
- **Just when a projected date falls is only tested.** That includes the warmth that a forecast gives, which days are worked, the days for setting up, and the reason given for a late pour.
- **Making sense of a log's text is only tested.** That's finding its columns, headings, units, numbers, times and zones, and which lines to leave out. If a note is taken for a heading, the proofs still hold and the readings are wrong. So check the preview.

## Limits

These are exceptions to the rules below.

### Limits that can show molds or props as free too soon

- A form for a record or an import stays open if another tab replaces the tower, and then goes into the new one.
- The made-up tower's strip list doesn't say that it's made up.
- If the device's clock is put back, records from the future are kept and only warned of. Once their time comes, they count and the warning goes.
- An import replaces the log's readings for the same minutes, even with warmer ones, and the preview doesn't say so.

The import goes by units and numbers, and **can't tell what was measured:**

- A file's only °C column is read even if it's the dew point or `RH (% at 25°C)`, and so is a lone column of humidity once it has a unit.
- A total that's headed `h·°C`, `hr °C`, `°C·min` or `Degree-hours above 0 °C` is taken for a temperature, and so is a column such as `N°Capteur`.
- A heading in tenths, such as `Temp (0.1 °C)` or `Temp (°C x10)`, is read as whole degrees.
- A heading's unit overrules one that's named on the lines, or in a note below it.
- A note that lines up with the readings, where no row has "time" or "date" over the time, is taken for the headings, and may then lend its unit.
- A row of units or a note with "time" or "date" in it displaces the headings above it, and their zone and unit.
- A second export with no headings isn't noticed, even if it's in the other unit.
- A slipped cell isn't noticed if there are no headings, if every line has lost one, or if a column of notes takes up the difference.
- A quotation mark that opens a cell on one line, and another that ends a cell on a later line, look like one quoted cell. The lines between are lost, and aren't counted. The exception is when the second is an inch mark: it follows a figure, on a line that has a date, in the same column or beyond.

The import **can misread a time:**

- A zone such as EST or Europe/Paris is ignored, and so is UTC in a title or a note, or an offset in a column of its own. The log is then shifted if the device is in another zone, and the preview doesn't say so.
- An offset written as `UTC offset +10:00`, `UTC: -5`, `UTC_-5` or `-05:00 UTC` is taken for UTC, and `UTC+5h30` loses its minutes.
- Of two columns of times, the first is taken unasked.
- A span such as `07:00-08:00` is read as a time with an offset.
- A time with `p. m.`, spaced, in a cell of its own is read as the morning.

### Limits that can lose work

Download a copy to be safe from these.

- The browser holds about 150,000 readings.
- A browser has no lock on its storage, so if two tabs save within a few milliseconds, one change may be lost.
- Undo can't bring back a replaced tower after 30 more changes, a reload or a save in another tab, and the page doesn't say when that happens.
- A saved tower that can't be read is replaced at the first change, without asking, and the page has no way to download it.
- A version of the page from before there were floor types can't open a tower that has them.

### Limits on dates, wording and printing

- A projection leaves out the time since the last reading, even when that's no gap. So a release can come sooner than projected, and be missing from that day's strip list.
- The day that molds come off counts as a whole day of setting up, even if they came off after the shift.
- The stated cost of a cold spell goes by whole days, and leaves out props. So it can say "It would delay no molds and no pours" of a spell that moves molds past the end of the shift, or props by a week.
- A pour that has been moved no longer follows the floor below, even if its date was left unchanged. The Schedule doesn't mark it, and the form for moving a lower pour still says that the floors above move with that one.
- If a line of the strip list is waiting for warmth, its projected time moves each minute. So "Copied." soon turns into a request to copy it again, which looks just like a real change.
- A refused datum, or number of hours between readings, gets only "This isn't valid", with no word of what's allowed. The old value stays.
- Print leaves things off. The Schedule prints just the 25 floors that are showing, with the settings over its count of rows, and on upright A4 the end of the timeline is cut off.
- The page works in °C and MPa, though a log can be imported from °F. It shows times in the device's zone, and follows its changes of the clocks for three years ahead.

## The rules in detail

A rule that starts with **Proved** is proved, in the files of site/src/rules that it names. Any other is only tested.

The brief was silent on many of these. The owner has confirmed when a floor can stand, the colder reading, the defaults, the withdrawn pass, setting up and records from the future. An engineer should check the rest.

### What's free, and what holds it up

- **Proved:** A floor's molds are free exactly when its records meet all its type's conditions for molds, whatever the forecast and the plan say. With no conditions, nothing is free (projection.stet, evidence.stet).
- **Proved:** Props are free exactly when their own conditions are met, their floor can stand, and so can every floor above that needs them, poured or not. No "or" gets round that. Nor are they projected to be free before all those floors can stand (projection.stet).
- **Proved:** The number of floors of props belongs to the floor that leans on them. A floor whose type says 4 needs the props under the 4 floors beneath it, even if the floors between need fewer (projection.stet). That a floor's panel lists just the floors above that need its props is only tested.
- **Proved:** What's named as holding molds or props is what decides their date. If it's a clause, they have that clause's date, no clause joined to it by "or" is quicker, and every other condition can be met by then. If it's a floor, it's their own or one that needs them, and they have the date on which it can stand. Nothing is held by a clause that's met already, or by a floor above that can stand (outlook.stet, projection.stet). Which is named in a tie is only tested.
- **Proved:** Adding, changing or removing a clause alters just that clause, and a condition goes only with its last clause (conditions.stet).
- **Proved:** A test that falls short withdraws any pass from the same time or earlier (evidence.stet).

### Warmth

- **Proved:** From the pour on, the time between two readings earns the colder one's degrees above the floor's datum. A silence of more than the allowed hours is a gap, and earns nothing. A floor with any reading of its own goes by its sensor alone, so the site log doesn't fill its gaps. No floor has more warmth than if it had always been at its log's warmest reading (warmth.stet, evidence.stet). The page's list of gaps is only tested.
- The datum starts at 0 °C, and the allowed hours at 2.
- **Proved:** The floors that are found for the warning of a quiet log are just the poured ones whose log is quiet, and that have an unmet condition, for molds or props, with a clause about warmth. It doesn't matter what holds the floor up, or whether its molds are off. A log is quiet once it has had no reading for longer than the allowed hours, counting from the pour if that's later. A reading from the future doesn't end the silence (quiet_log.stet).

### Records and removals

- **Proved:** No record can be entered for the future. A reading, pour, test or removal that could have happened is stored as it was given, and a reading replaces any for the same minute. Erasing a test takes out just that one (temperature_log.stet, diary.stet). So waiting, with no new record, meets no clause about warmth or a test (evidence.stet).
- **Proved:** "Free" means met and still in place. What's recorded as removed is "Out too soon" while its conditions are unmet. It's plain "Removed" exactly when the records, as they now stand, show that it was free at the minute that it came off. If it has become free only since, it's "Removed early" (status.stet, projection.stet).
- For that, warmth counts as met at the reading that brought it up to its target. The mark isn't saved, so it comes and goes as the records or the conditions are corrected. The form warns of an early time, and still records it.
- "Out too soon" has a red warning at the top of the page, which goes once it's "Removed early". The floor's panel and the Schedule then say by how long, and the floor's row keeps the mark when it's finished. Its bar in the timeline ends at the removal, where any other ends at the release.
- **Proved:** A pour's missing props are all found. They're just those that an unpoured floor needs, and that are recorded as out (missing_props.stet).
- That floor's panel and its row in the Schedule warn of them and name their levels, as does "Next pour" when it's next. That applies with a single type too, and the pour's date doesn't move.

### Planned and projected dates

- Each floor is planned one cycle of working days after the floor below, unless you've moved its pour.
- **Proved:** Changing the cycle or the working week never changes a poured floor's planned day, even if that's now a day off. Nor does it change any floor's records, or the day to which a pour was moved (job.stet).
- The next floor is then planned one cycle after the top poured floor's planned day, by the new settings, and the rest follow it. So with five days and a week of Monday to Friday, a Saturday is followed by the next Friday. With nothing poured, the whole plan is worked out again from the first pour, and a floor whose pour is erased goes by the present settings again.
- **Proved:** A projected release is later than now, and a projected pour is no earlier than now (projection.stet).
- **Proved:** Projected pours never need more sets of molds than there are. A floor has a set from when its setting up starts. A set that's still up isn't counted as back before now, or before it's free. A pour goes without a date only if the floor below has none, or no set has a date for coming back (projection.stet). This needs floors to be poured from the bottom up, and the diary, resizing the tower and opening a copy all keep them so (diary.stet, job.stet).
- Recorded pours aren't held to the stock, since the diary takes whatever has happened. The stock of props isn't limited.
- The crew works from 07:00 to 17:00, with no holidays. Setting up isn't recorded, and is assumed to start as soon as a set and the floor below allow, even if that's in the past. So an overdue pour is projected for the next working minute, and slips a day each day.
- A test's date is projected from the warmth at which the mix usually passes, and an overdue one is expected on the next working morning.
- **Proved:** Setting one day's forecast drops the days that have passed, and changes no other (weather.stet).

### Floor types

- A tower has 1 to 20 types, and every floor has exactly one. A type has a name, conditions for molds and for props, a datum, and the number of floors of props that it needs beneath it. All types share the allowed hours between readings, and the stock of molds. The made-up tower and a new one have just "Typical", and a new one has no conditions.
- A floor goes by its own type everywhere: in its warmth, status and dates, the cold spell and the warnings. A type with no conditions borrows none, and the page warns of it if a floor has it.
- **Proved:** Whether a floor can stand depends on its own type, and on no other (evidence.stet). So giving a type to a range of levels changes the status of no molds outside it (assignment.stet).
- **Proved:** Adding, renaming or deleting a type changes no floor's conditions or records. A new type is a copy, on no floors. A name is accepted just when it has 1 to 40 characters once it's trimmed, and differs from the others by more than capitals. A 21st type is refused, and a deletion is refused just when a floor has the type (floor_types.stet).
- The copy is of the type that's showing, and the two are then independent. Trimming and comparing names are left to Stet's `unicode`, so a combining accent counts as a character. A refused deletion names the type's floors. Each change to types is one step of Undo.
- **Proved:** When you give a type to one level or a range, poured or not, just those levels get it. A range is refused just when it's backward or leaves the tower. The changes that the form lists first are exactly those that accepting makes. The list is checked again each time that you accept, and it passes if the tower and the minute are the same. If it doesn't pass, nothing changes (assignment.stet).
- That list has every poured floor, in the range or not, whose molds or props would change between Held, Free, Removed, Removed early and Out too soon, and says from what to what. If none would, it says so. If it has gone out of date, because a minute has passed or another tab has saved, the form shows the new one.
- **Proved:** Floors that are added on top take the old top floor's type. Lowering Floors is refused just when a floor that would go is poured, or has a different type from the new top floor, and a refusal changes nothing. So lowering Floors and raising it again never changes a floor's type (job.stet).
- That refusal names the levels, so that you can give them the top floor's type first. Changing the lowest level only renumbers the floors.
- Conditions shows one type at a time, and says which levels have it. What a clause "decides", and the days at a steady temperature, go by that type. With more than one type, the Tower's rows, the panel and the Schedule name each floor's, and a temperature chart says whose datum each line is. The Tower's chart has the selected floor's datum, a sensor's has its own floor's, and the site log's has that of every type that a floor has.

### The strip list

The strip list says what's to be stripped on one day, in a message for a crew that never sees the page. It opens with the tower's name, its day, and when it was made.

    Quayside Tower: strip list for Tue Mar 2
    Made Mon Mar 1, 9:00 AM
    Level 8 props: free to strip
    Level 9 props: NOT FREE, wait for my OK. Projected Tue Mar 2, 7:05 PM
    Level 11 molds: NOT FREE, wait for my OK. Projected Tue Mar 2, 7:05 PM

- **Proved:** The list starts on the first working day after today. Any day from today to 7 days ahead is accepted, worked or not, and any other is refused (strip_list.stet).
- It starts there each time that it's opened, and a refused day has no list to copy. Days are those of the device's zone.
- **Proved:** It has the molds and props of poured floors that aren't recorded as removed, and are free already or projected for before the day ends. It has each once, and nothing else. The lowest level comes first, and molds come before props (strip_list.stet).
- Its dates are the Schedule's, without the cold spell. With no lines, it says "Nothing to strip."
- **Proved:** It marks as free just what the records have freed, whatever the forecast and the plan say. So it never marks props as free while a floor above needs them (strip_list.stet).
- Any other line says "NOT FREE, wait for my OK", with its projected time, even if it's only waiting for age. Once the page shows it as free, tell the crew or send a new list.
- While it's open, it keeps up with the records and the clock, and so does the time at which it was made. Its day stays put at midnight, and is refused once it has passed.
- Copy puts just what's shown on the clipboard, as plain text, one line to a line, and says that it did. If more than the time at which it was made then changes, it tells you to copy again. If the browser won't allow copying, it says so, and you can select the text by hand.
- Making or copying a list changes nothing in the tower, and isn't a step of Undo.

### Importing a log

You can import or paste readings for the site, or for one floor's sensor.

**The column** that's read as the temperature is found in this way, with no step to confirm it:

1. If the headings name a unit of temperature over exactly one column, it's that column, wherever it stands.
2. Otherwise, if only one column after the time has numbers, it's that one. But if the headings name units over other columns and none over this one, it doesn't stand in for them.
3. Otherwise the page offers the columns, and adds nothing until one is picked.

- **Proved:** No other column is taken unasked (log_file.stet). You can pick whenever more than one column has numbers, and then just that column is read (import_draft.stet).
- **Proved:** Each imported temperature is a number in that column, converted and rounded down to a tenth of a degree. The unit is the one in the column's heading, or else the one that you chose. With neither, nothing can be added (log_file.stet, import_draft.stet). A log gains no readings but those that it's given (temperature_log.stet).
- New text needs a new pick, and a new choice of unit. The preview names the column's heading if it has one, and otherwise its place among several.

**The units** that the page knows are written °C, ºC, ℃, (C) and Celsius, and likewise for Fahrenheit. A total such as °C·h isn't one, nor is a copyright's (c), nor (C) or (F) where there's also a (B). A title or a note doesn't settle the unit.

**The headings** come from a row that lines up with the readings. It has "time" or "date" over the time, or words over every column of numbers, and doesn't have "Time" or its zone over the numbers that follow the time. Numbers beyond its words don't count against it while no more than half the lines have any. The rows below it go on with the headings, as a row of units such as `,°F` does, unless they have a figure with a unit, as "Alarm at 5 °C" has.

**A cell with a digit in it** never gives a unit below the first row of headings, as in `Accuracy,±0.5 °C`. It gives none in the first row either, if a row above would do as well. A note with a digit can stop the reading, but can't start it again.

**A line is left out and counted** if:

- it has no readable temperature in that column, or its time has AM or PM, or is in the future.
- its date isn't written year first, as `02/28/27` isn't, or isn't in the usual column.
- the text has headings, and its time takes more or fewer cells than usual.
- it doesn't match its headings. The preview counts these lines by themselves.
- it's below new headings that neither repeat the column's heading nor single it out again in the same unit. Any row with words in two cells may be headings, so a note such as `Event,Battery,low` stops the reading too.
- it's below new headings with another zone than the first had. Headings with no zone differ from any that name one.
- the column's heading has no unit, and the other unit is named in the cell after the number, or in the last note between readings to name one.

**Proved:** A line is found not to match its headings exactly when it has a number beyond the last heading, or ends before a headed column that has numbers. An empty cell is still a cell (sheet.stet). A line that's marked as not matching is never read (log_file.stet). Finding which headings a line is under, and marking it, are only tested.

Of two readings in one minute, the colder is kept, and the other isn't counted. Any other line that gives no reading is counted, wherever it stands, if it has a time of day in one cell and a number in another. A time of day is written as in 07:00, 7h00 or 7 AM, or as 7.00 after a date. A title such as `Started,02/28/27 06:55` has no number, so it isn't counted above the headings.

**A quotation mark** inside an unquoted cell, as in `probe at 4" depth`, is plain text. A properly quoted cell may hold separators and line breaks. A cell that starts with a mark and doesn't close properly costs its own line, which is left out and counted if it has a date. Headings and notes keep their words.

**The zone** of a time is its own offset, if it has one. Otherwise, if the time's heading names UTC or GMT, alone or with an offset such as GMT-05:00, UTC+1 or UTC+0530, that's its zone, and the preview says so. If that offset can't be read, as in UTC+5.5 or Etc/GMT+5, the preview says that instead, and those times are left out. Any other time is the device's.

### Saving, Undo and copies

- The last 30 changes can be undone until the page is reloaded. If a change can't be saved, the page warns, and the browser asks before it's closed or reloaded.
- Tabs share the tower. No Undo, Redo or edit in one erases what another has saved, unless you choose to erase that record or to replace the tower. A save in another tab ends this tab's Undo and Redo.
- A tab with changes that it couldn't save is **out of date** once another tab has saved. It warns of that, makes no strip list, and refuses Undo, Redo and edits until it's reloaded. Its unsaved work can still be downloaded. You can also choose to replace the tower from there, and Undo then brings back the one that the other tab saved.
- The tower is saved with its types and its planned days, and a copy can be downloaded and opened elsewhere. A tower or a copy from before there were types opens with one, "Typical", and the same dates and statuses. One from before planned days were kept has the same dates too.
- **Proved:** A copy isn't opened if it has a record from the future, or pours, tests or removals in an order that the diary would have refused (job.stet). That a good copy does open is only tested.
- A copy isn't opened either if its types break the rules above, or a floor's type is missing. Those rules are checked at run time as a tower is loaded, and again at any change that isn't proved to keep them (tower.stet). The ranges and the order of readings are checked as it's loaded too.

## The code

- site/src/rules has the rules, with no vars or views. The import is best read in this order, in which no file needs a later one: cells, units, heading_zone, digit_rule, headings, sheet, log_file and import_draft.
- site/src/store.stet, board.stet, cold_spell.stet and site_clock.stet have the page's state, and copier.stet has the clipboard. The top of store.stet says when a tab may write, and site_clock.stet says which of the two kinds of today to use.
- site/src/views has the views, each beside its styles and tests.

The spec functions and slow_projection.tests repeat the code on purpose, so keep them apart from it. The tests are of these kinds:

- **The projected dates** are compared with that slow model, on generated towers that have up to three types, pours, kept days, readings, gaps, sensors, tests, removals and a change of the clocks (drawn_sites.tests). The same towers test the plan after each change of the cycle or the week, each day's strip list, why a pour is late, and that a cold spell never brings a date forward.
- **Page tests** cover saving, Undo, all that the page draws, and the example above (first_tower.tests). They compare what it shows with small towers that are worked out by hand, in site.tests and typed_site.tests, and share the steps in steps.tests. Two tabs are tested with generated runs of records, Undo, Redo, and saves that fail or are missed (store.tests). A browser's refusal to copy is tested with a stand-in.
- **The import** is tested on files that are written by hand and on generated ones, which are read by the helper in imports.tests.
- **Older towers** are tested on text in the old formats (job.tests, own_type.tests).

The page uses Stet's look, tabs, dialogs, menus, toasts, tooltips, uploads, icons, data_table and undo. It leaves out these parts:

- extra/sortable, since the order of conditions means nothing.
- extra/zoomable, since the chart's rows are buttons with text, and a tall tower is paged instead.
- widgets/range_slider, since a cold spell is moved as a whole and keeps its length, and a range of levels is typed.
- extra/code_view for the strip list, which is a message and not code, and has to say when its copy is out of date.
- toasts for the result of Copy, which has to stay beside the list.
- data_table on the Tower screen, whose rows are slices of one drawing.
