# Formwork Removal Rule Builder

A page for the foreman of a high-rise. It takes the engineer's conditions for removing molds and props, and shows which one holds up each floor, when each floor should be released, and how a cold week delays the floors above. It has no server, and keeps one tower in the browser.

It's written in Stet, whose pages are experimental. It's a planning aid, and removal is still the engineer's call.

    stet run --watch    # serves it at http://127.0.0.1:8080
    stet test           # needs Node 22.15 or later, and Chromium
    stet prove

## Using it

A first visit shows a made-up tower. **Start a tower** begins your own, with no conditions.

- **Conditions.** Pick a floor type, and add clauses about age, warmth and test results, for its molds and for its props. Every condition has to be met, and any clause joined by "or" meets its condition. Say how many floors of props it needs beneath it, and give it to some levels.
- **Temperatures.** Import or paste a logger's readings, for the site or for one floor's sensor, and enter a forecast.
- **Schedule.** Set the stock of molds, the cycle and the working week, and move a pour.
- **Tower.** Pick a floor to see its conditions, and to record its pour, tests and removals. Turn on **What if it turns cold?**, and drag the cold spell along the timeline. **Strip list** writes a day's message for the crew.

The last 30 changes can be undone until the page is reloaded, and the tower can be downloaded and opened elsewhere. A copy isn't opened if it has a record from the future, or pours, tests or removals in an order that the diary would have refused. The browser holds about 150,000 readings. If a change can't be saved, the page warns, and the browser asks before it's closed or reloaded.

## Two tabs

Tabs share the tower. No Undo, Redo or edit in one erases what another has saved, unless you choose to erase that record or to replace the tower. A save in another tab ends this tab's Undo and Redo.

A tab with changes that it couldn't save is **out of date** once another tab has saved. It warns of that, makes no strip list, and refuses Undo, Redo and edits until it's reloaded. Its unsaved work can still be downloaded. You can also choose to replace the tower from there, and Undo then brings back the one that the other tab saved.

**The limit** is that a browser has no lock on its storage, so if two tabs save within a few milliseconds, one change may be lost.

## The strip list

**Strip list,** on the Tower screen, writes what's to be stripped on one day, as a message for a crew that never sees the page.

    Quayside Tower: strip list for Tue Mar 2
    Made Mon Mar 1, 9:00 AM
    Level 8 props: free to strip
    Level 9 props: NOT FREE, wait for my OK. Projected Tue Mar 2, 7:05 PM
    Level 11 molds: NOT FREE, wait for my OK. Projected Tue Mar 2, 7:05 PM

- **The day** starts as the first working day after today, each time that the list is opened. You can pick any day from today to 7 days ahead, worked or not. Any other day is refused, with no list to copy. Days are those of the device's zone.
- **It opens with** the tower's name, the day that it's for, and the date and time at which it was made.
- **It has a line** for each poured floor's molds, and one for its props, if they're still in place and their date in the Schedule is on or before that day. Anything that's recorded as removed, or has no date, is left off. The what-if cold spell has no effect on it. The lowest level comes first, and molds come before props. With no lines, it says "Nothing to strip."
- **A line says "free to strip" only if the records have freed it already.** A date in the Schedule may be just a projection, which meets no condition. Such a line says "NOT FREE, wait for my OK", with its projected time, even if it's only waiting for age. Once the page shows it as free, tell the crew or send a new list.
- **While it's open,** it keeps up with the records and the clock, and so does the time at which it was made. Its day stays put at midnight, and is refused once it has passed.
- **Copy** puts just what's shown on the clipboard, as plain text, one line to a line, and says that it did. If more than the time at which it was made then changes, it tells you to copy again. If the browser won't allow copying, it says so, and you can select the text by hand.
- Making or copying a list changes nothing in the tower, and isn't a step of Undo.

## Floor types

A tower has 1 to 20 floor types. Each has a name, conditions for molds and for props, a datum, and the number of floors of props that it needs beneath it. The hours allowed between readings are one setting for the tower, and all types share the stock of molds.

- **A new type** starts as a copy of the one that's showing, on no floors, and the two are then independent.
- **A name** has 1 to 40 characters once it's trimmed, and has to differ from the others by more than capitals. Characters are Unicode's, so a combining accent counts as one. A type can be renamed.
- **A type can be deleted** if no floor has it. Otherwise the refusal names its floors.
- **Every floor has exactly one type.** Give a type to one level or a range, poured or not. A range that's backward or leaves the tower is refused. Floors that are added on top take the old top floor's type, and changing the lowest level only renumbers them.
- **Floors can't be lowered** if a floor that would go has a different type from the new top floor. The refusal names those levels, and changes nothing. Give them that type first. So lowering Floors and raising it again never changes a floor's type.
- **Before you accept,** the form lists every poured floor, in the range or not, whose molds or props would change between Held, Free, Removed, Removed early and Out too soon, and from what to what. If none would, it says so. If the list is out of date by the time that you accept, because a minute has passed or another tab has saved, nothing changes, and the form shows the new list.
- Each change to types is one step of Undo.

**A floor goes by its own type everywhere:** its warmth, what's free, what holds it up, projected dates, the cold spell, early removals and the quiet-log warning. A type with no conditions frees nothing, and borrows none. The page warns of that if a floor has the type.

**The number of floors of props belongs to the floor that leans on them.** A floor whose type says 4 needs the props under the 4 floors beneath it, from before its pour until it can stand by its own type, even if the floors between need fewer. A floor's panel lists just the floors above that need its props. If an unpoured floor needs props that are recorded as out, its panel and its row in the Schedule warn of that and name those levels, as does "Next pour" when it's next. That applies with a single type too, and the pour's date doesn't move.

**Conditions shows one type at a time,** and says which levels have it. What a clause "decides", and the days at a steady temperature, go by that type. With more than one type, the Tower's rows, the panel and the Schedule name each floor's type, and a temperature chart says whose datum each line is. The Tower's chart has the selected floor's datum, a sensor's has its own floor's, and the site log's has that of every type that a floor has.

**Types are saved,** and go into a downloaded copy. A tower or a copy from before there were types opens with one, "Typical", and the same dates and statuses. New towers and the made-up one start with just "Typical". A copy isn't opened if its types break the rules above, or a floor's type is missing. A version of the page from before there were types can't open a tower that has them.

## Planned days

Each floor is planned one cycle of working days after the floor below, unless you've moved its pour.

**Changing the cycle or the working week never changes a poured floor's planned day,** even if that's now a day off. The next floor is planned one cycle after the top poured floor's planned day, by the new settings, and the rest follow it. So with five days and a week of Monday to Friday, a Saturday is followed by the next Friday. A pour that you've moved stays moved. With nothing poured, the whole plan is worked out again from the first pour, and a floor whose pour is erased goes by the present settings again.

These days are saved, and go into a downloaded copy. A tower that was saved before they were kept opens with the same dates.

## Which column is the temperature

1. If the headings name a unit of temperature over exactly one column, it's that column, wherever it stands.
2. Otherwise, if only one column after the time has numbers, it's that one. But if the headings name units over other columns and none over this one, it doesn't stand in for them.
3. Otherwise the page offers the columns, and adds nothing until one is picked.

There's no step to confirm it. Whenever more than one column has numbers, you can pick another in place of the page's. New text needs a new pick. The preview names the column's heading if it has one, and otherwise its place among several.

The unit is the one in that column's heading. The buttons can't change it. If the heading has none, nothing is added until you choose one, whatever a title or a note says, and new text needs a new choice.

**Below the first row of headings, a cell with any digit in it never gives a unit,** as in `Accuracy,±0.5 °C`. A plain row of units, such as `,°F`, does. If it's in doubt which row is the first, because a row above would do as well, a cell with a digit gives none there either. A note with a digit can stop the reading, as below, but can't start it again.

A line is left out and counted if:

- it has no readable temperature in that column, or its time has AM or PM.
- it doesn't match the headings that it's under: it has a number beyond the last heading, or it ends before the last headed column that has numbers. An empty cell is still a cell. The preview counts these lines by themselves.
- its date isn't in the usual column, or the text has headings and its time takes more or fewer cells than usual.
- it's below new headings that neither repeat the column's heading nor single it out again in the same unit. Any row with words in two cells may be headings, so a note such as `Event,Battery,low` stops the reading too.
- it's below new headings with another zone than the first had. Headings with no zone differ from any that name one.
- the column's heading has no unit, and the other unit is named in the cell after the number, or in the last note between readings to name one.

Dates that aren't written year first, such as `02/28/27`, aren't guessed at. Of two readings in one minute the colder is kept, and the other isn't counted as left out. Any line that gives no reading is counted, wherever it stands, if it has a time of day in one cell and a number in another. A time of day is written as in 07:00, 7h00 or 7 AM, or as 7.00 after a date. A title such as `Started,02/28/27 06:55` has no number, so it isn't counted above the headings.

**The limit** is that the page goes by units and numbers, and can't tell what was measured. A file's only °C column is read even if it's the dew point, and so is a lone column of humidity once it has a unit. So check the preview. The only units that it knows are written °C, ºC, ℃, (C) and Celsius, and likewise for Fahrenheit. A total such as °C·h isn't one, nor is a copyright's (c), nor (C) or (F) where there's also a (B). A second export with no headings isn't noticed. A slipped cell isn't noticed either if there are no headings, if every line has lost one, or if a column of notes takes up the difference.

A row gives the columns their headings only if it lines up with the readings, by having "time" or "date" over the time, or words over every column of numbers, and not "Time" or its zone over the numbers that follow the time. Numbers beyond its words don't count against it while no more than half the lines have any. The rows below it go on with the headings, as a row of units does, unless they have a figure with a unit, as "Alarm at 5 °C" has. A note that lines up, where no row has "time" or "date" over the time, is taken for the headings, and may then lend its unit.

## Quotation marks

A quotation mark inside an unquoted cell, as in `probe at 4" depth`, is plain text. A cell that starts with one and doesn't close properly costs its own line, which is left out and counted if it has a date. Headings and notes keep their words.

A properly quoted cell may hold separators and line breaks. **The limit** is that a mark that opens a cell on one line, and another that ends a cell on a later line, look just like such a cell, so the lines between are part of it and aren't counted. The exception is when the second is an inch mark: it follows a figure, on a line that has a date, in the same column or beyond.

## Which zone the times are in

A time with an offset of its own goes by that. If the time's heading names UTC or GMT, alone or with an offset such as GMT-05:00, UTC+1 or UTC+0530, that's the zone of every other time, and the preview says so. If that offset can't be read, as in UTC+5.5 or Etc/GMT+5, the preview says that instead, and those times are left out.

**The limit** is that any other time is the device's. A zone such as EST or Europe/Paris is ignored, and so is UTC in a title or a note, so such a log is shifted if the device is in another zone.

## A quiet log

The page warns that no warmth is being logged for a poured floor whenever its log has gone quiet and any of its unmet conditions, for molds or props, has a clause about warmth. It doesn't matter which condition holds the floor up, or whether its molds are off already. A log is quiet once it has had no reading for longer than readings may be apart, counting from the pour if that's later. A reading from the future doesn't end the silence.

## Early removals

A removal was early if its recorded time is before the time at which its conditions were met, by the records as they stand. The same minute isn't early. For props, the conditions include their own floor and the floors above that needed them. Warmth counts as met at the reading that brought it up to its target.

While the conditions are unmet it's **Out too soon**, with a red warning at the top of the page. Once they're met, that warning goes and it's **Removed early**. The floor's panel and the Schedule say by how long, and the floor's row in the tower keeps the mark when it's finished. Its bar in the timeline ends at the removal, where any other ends at the release. The form warns of an early time, and still records it. The mark isn't saved, so it comes and goes as the records or the conditions are corrected.

## Other known limits

These are exceptions to the rules above. Each can show molds or props as free too soon, and REVIEWS.md has an example of each.

- A form for a record or an import stays open if another tab replaces the tower, and then goes into the new one.
- An import replaces the log's readings for the same minutes, even with warmer ones, and the preview doesn't say so.
- The made-up tower's strip list doesn't say that it's made up.
- A total that's headed `h·°C`, `°C·min` or `Degree-hours above 0 °C` is taken for a temperature, and so is a column such as `N°Capteur`.
- A heading in tenths, such as `Temp (0.1 °C)` or `Temp (°C x10)`, is read as whole degrees.
- A heading's unit overrules one that's named on the lines, or in a note below it.
- A row of units or a note with "time" or "date" in it displaces the headings above it, and their zone and unit.
- An offset written as `UTC offset +10:00`, `UTC: -5` or `-05:00 UTC` is taken for UTC, and `UTC+5h30` loses its minutes.
- An offset in a column of its own is ignored.
- Of two columns of times, the first is taken unasked.
- A span such as `07:00-08:00` is read as a time with an offset.
- A time with `p. m.`, spaced, in a cell of its own is read as the morning.

These can lose a tower, so download a copy first:

- Undo can't bring back a replaced tower after 30 more changes, a reload or a save in another tab.
- A saved tower that can't be read is replaced at the first change, and the page has no way to download it.

## The rules that it keeps

The numbered rules are proved, in site/src/rules. A proof covers every input, though it doesn't rule out a crash. Three things that the rules depend on are **only tested**:

- **The page around them.** That's what a form passes to a rule, the present time, all that's drawn or worded, saving, Undo, and keeping two tabs in step. A rule is right about the records that it's given, and no proof says that none was lost on the way.
- **Just when a projected date falls.** That includes the warmth that a forecast gives above each floor's datum, which days are worked, the days allowed for setting up, and the reason given for a late pour.
- **Making sense of a log's text.** That's splitting it into columns, recognizing headings, units and numbers, each reading's time and zone, and which lines are left out. If a note is taken for a heading, or a total for a temperature, rules 10 to 12 still hold, and the readings are wrong. So check the preview.

REVIEWS.md has the bugs that have been found in those parts.

1. **A forecast never meets a condition.** A floor's molds are free exactly when its records meet all its type's conditions for molds, whatever the forecast and the plan say. With no conditions entered, nothing is free (projection.stet, evidence.stet).
2. **Warmth is just what the right log shows, and gaps earn none.** From the pour on, the time between two readings earns the colder one's degrees above the floor's datum. A silence of more than the allowed hours earns nothing. A floor with any reading of its own goes by its sensor alone. No floor has more warmth than if it had always been at its log's warmest reading (warmth.stet, evidence.stet). The page's list of gaps is only tested.
3. **Props are never free while a floor above needs them.** They're free exactly when their own conditions are met, their floor can stand, and so can every floor above that needs them, poured or not. Nor are they projected to be free before all those floors can stand (projection.stet).
4. **"Free" means met and still in place.** Anything that's recorded as removed while its conditions aren't met is "Out too soon" (status.stet).
5. **An early removal never counts as in good order.** Molds or props are plain "Removed" exactly when the records, as they now stand, show that they were free at the minute that they came off. If they've become free only since, they're "Removed early" (projection.stet, status.stet). By how long is only tested.
6. **Nothing is projected for the past.** A projected release is later than now, and a projected pour is no earlier than now (projection.stet).
7. **What's named as holding molds or props is what decides their date.** If it's a clause, they have that clause's date, no clause joined to it by "or" is quicker, and every other condition can be met by then. If it's a floor, it's their own or one that needs them, and they have the date on which it can stand. Nothing is held by a clause that's met already, or by a floor above that can stand (outlook.stet, projection.stet). Which is named in a tie is only tested.
8. **Projected pours never need more sets of molds than there are.** A floor has a set from when its setting up starts. A set that's still up isn't counted as back before now, or before it's free. A pour goes without a date only if the floor below has none, or no set has a date for coming back (projection.stet). Recorded pours aren't held to the stock, since the diary takes whatever has happened. This rule needs floors to be poured from the bottom up, and the diary, resizing the tower and opening a copy all keep them so (diary.stet, job.stet).
9. **No record can be entered for the future.** A reading, pour, test or removal that could have happened is stored as it was given, and a reading replaces any for the same minute (temperature_log.stet, diary.stet). A copy isn't opened if it has a record from the future, or pours, tests or removals in an impossible order (job.stet). So waiting, with no new record, meets no clause about warmth or a test (evidence.stet). The exception is if the device's clock goes back, and then the page only warns. That a good copy does open is only tested.
10. **The import doesn't guess between columns.** It takes a column unasked only if that's the one column with a unit of temperature, or the one column of numbers after the time. It never takes one without a unit when another has one (log_file.stet). You can pick whenever more than one column has numbers, and then just that column is read (import_draft.stet).
11. **Imported temperatures come from that column, in its unit.** Each is a number in that column, converted and rounded down to a tenth of a degree. The unit is the one in the column's heading, or else the one that you chose. With neither, nothing can be added (log_file.stet, import_draft.stet). A log gains no readings but those that it's given (temperature_log.stet).
12. **A line that doesn't match its headings gives no reading.** A line is found not to match exactly when it has a number beyond the last heading, or ends before a headed column that has numbers (sheet.stet). A line that's marked as not matching is never read (log_file.stet). Finding which headings a line is under, and marking it, are only tested.
13. **Conditions are stored as they're entered.** Adding, changing or removing a clause alters just that clause, and a condition goes only with its last clause (conditions.stet).
14. **Every floor that's waiting for warmth on a quiet log is found for the warning.** Those are just the poured floors whose log is quiet, and that have an unmet condition with a clause about warmth (quiet_log.stet).
15. **Whether a floor can stand depends on its own type, and on no other** (evidence.stet). So giving a type to a range of levels changes the status of no molds outside it (assignment.stet).
16. **When you give a type to some levels, the changes that are listed are exactly those that accepting makes.** The list is checked again each time that you accept, and it passes if the tower and the minute are the same. If it doesn't, nothing changes. Just the levels in the range get the type, and a range is refused just when it's backward or leaves the tower (assignment.stet).
17. **Adding, renaming or deleting a type changes no floor's conditions or records.** A new type is a copy, on no floors. A name is refused just when it's too short, too long or taken. A 21st type is refused too, and a deletion is refused just when a floor has the type (floor_types.stet). Floors that are added take the old top floor's type (job.stet). Trimming and comparing names are left to Stet's `unicode`.
18. **A pour's missing props are all found.** They're just those that an unpoured floor needs, and that are recorded as out (missing_props.stet).
19. **The strip list has everything that's in place and due, once each, in order, and nothing else.** Those are the molds and props of poured floors that aren't recorded as removed, and are free already or projected for before the day ends. The list starts on the first working day after today, and a day is refused just when it's past or more than 7 days ahead (strip_list.stet). Finding today and the day's end in the device's zone, and leaving out the cold spell, are only tested.
20. **The strip list marks as free just what the records have freed,** whatever the forecast and the plan say. So it never marks props as free while a floor above needs them (strip_list.stet). That what's copied is what's shown, and that the tower and Undo are left alone, are only tested.
21. **Lowering Floors and raising it again never changes a floor's type.** Lowering it is refused just when a floor that would go is poured, or has a different type from the new top floor, and a refusal changes nothing (job.stet). Which levels the refusal names is only tested.
22. **Changing the cycle or the working week never changes a poured floor's planned day,** or any floor's records, or the day to which a pour was moved (job.stet). Which days the floors above then get is only tested.

Everything else is only tested. The ranges and the order of readings are checked at run time as a tower is loaded. So are the number of types, their names, and that every floor has one, which are checked again at any change that isn't proved to keep them (tower.stet).

- **The projected dates** are compared with a slow model (slow_projection.tests) on generated towers that have up to three types, pours, kept days, readings, gaps, sensors, tests, removals and a change of the clocks (drawn_sites.tests). The same towers test the plan after each change of the cycle or the week, each day's strip list, why a pour is late, and that a cold spell never brings a date forward.
- **Saving, Undo and all that the page draws** have page tests, which compare what it shows with two small towers that are worked out by hand, in site/src/site.tests and typed_site.tests. Two tabs are tested with generated runs of records, Undo, Redo, and saves that fail or are missed (store.tests). A browser's refusal to copy is tested with a stand-in.
- **The import** is tested on files that are written by hand, and on generated ones.
- **Opening a tower from before there were types or kept days** is tested on text in the old format (job.tests, own_type.tests).

## Where the brief was silent

The owner has confirmed when a floor can stand, the colder reading, the defaults, the withdrawn pass, setting up and records from the future. An engineer should check the rest before relying on the page.

- A floor *can stand* once its type's conditions for molds are met. It needs the props beneath it until then, and no "or" gets round that.
- Warmth is degree-hours above the type's datum, which starts at 0 °C. The time between two readings counts at the colder one. Readings more than 2 hours apart have a gap between them, unless you change that.
- A floor with readings of its own goes by those alone, and the site log doesn't fill its gaps.
- A test that falls short withdraws any pass from the same time or earlier. A test's date is projected from the warmth at which the mix usually passes, and an overdue one is expected on the next working morning.
- The crew works from 07:00 to 17:00, with no holidays. Molds that are free but not recorded as off are assumed to come back no sooner than now. The stock of props isn't limited.
- Setting up isn't recorded. It's assumed to start as soon as a set and the floor below allow, even if that's in the past. So an overdue pour is projected for the next working minute, and slips a day each day.
- Records from the future are only warned of. If the device's clock is put back, the page keeps them and warns until their time comes, and then they count.
- Units are °C and MPa, though a log can be imported from °F. A log's dates have to be written year first. Times are shown in the device's zone, whose changes of the clocks are followed for three years ahead.

## The code

- site/src/rules has the rules, with no vars or views.
- site/src/store.stet, board.stet, cold_spell.stet and site_clock.stet have the page's state, and copier.stet has the clipboard.
- site/src/views has the views, each beside its styles and tests.

The page uses Stet's look, tabs, dialogs, menus, toasts, tooltips, uploads, icons, data_table and undo. It leaves out these parts:

- extra/sortable, since the order of conditions means nothing.
- extra/zoomable, since the chart's rows are buttons with text, and a tall tower is paged instead.
- widgets/range_slider, since a cold spell is moved as a whole and keeps its length, and a range of levels is typed.
- extra/code_view for the strip list, which is a message and not code, and has to say when its copy is out of date.
- toasts for the result of Copy, which has to stay beside the list.
- data_table on the Tower screen, whose rows are slices of one drawing.
