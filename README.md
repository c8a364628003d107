# Formwork Removal Rule Builder

A page for the foreman of a high-rise. It takes the engineer's conditions for removing molds and props, and shows which one holds up each floor, when each floor should be released, and how a cold week delays the floors above. It has no server, and keeps one tower in the browser.

It's written in Stet, whose pages are experimental. It's a planning aid, and removal is still the engineer's call.

    stet run --watch    # serves it at http://127.0.0.1:8080
    stet test           # needs Node 22.15 or later, and Chromium
    stet prove

## Using it

A first visit shows a made-up tower. **Start a tower** begins your own, with no conditions.

- **Conditions.** Add clauses about age, warmth and test results, for molds and for props. Every condition has to be met, and any clause joined by "or" meets its condition. Say how many floors of props a new floor needs beneath it.
- **Temperatures.** Import or paste a logger's readings, for the site or for one floor's sensor, and enter a forecast.
- **Schedule.** Set the stock of molds, the cycle and the working week, and move a pour.
- **Tower.** Pick a floor to see its conditions, and to record its pour, tests and removals. Turn on **What if it turns cold?**, and drag the cold spell along the timeline.

Changes can be undone until the page is reloaded, and the tower can be downloaded and opened elsewhere.

## Which column is the temperature

1. If the headings name a unit of temperature over exactly one column, it's that column, wherever it stands.
2. Otherwise, if only one column after the time has numbers, it's that one. But if the headings name units over other columns and none over this one, it doesn't stand in for them.
3. Otherwise the page offers the columns, and adds nothing until one is picked. New text needs a new pick.

The unit is the one in that column's heading. If that has none, it's the one that you choose, or else the only one that the text names. Where there's more than one column of numbers, the preview says which it's reading. A line with no readable temperature in that column is left out and counted, as is one whose date isn't in the usual column, or that's below new headings which move the temperature or change its unit.

**The limit** is that the page goes by units and numbers, and can't tell what was measured. A file's only °C column is read even if it's the dew point, and so is a lone column of humidity once it has a unit. So check the preview. The only units that it knows are written °C, (C) and Celsius, or °F, (F) and Fahrenheit, and a total such as °C·h isn't one. A row counts as headings only if it lines up with the readings, by having "time" or "date" over the time, or words over every column of numbers, and not "Time" over the numbers that follow the time.

## Early removals

A removal was early if its recorded time is before the time at which its conditions were met, by the records as they stand. The same minute isn't early. For props, the conditions include their own floor and the floors above that needed them. Warmth counts as met at the reading that brought it up to its target.

While the conditions are unmet it's **Out too soon**, with a red warning at the top of the page. Once they're met, that warning goes and it's **Removed early**. The floor's panel and the Schedule say by how long, and the floor's row in the tower keeps the mark when it's finished. The form warns of an early time, and still records it. The mark isn't saved, so it comes and goes as the records or the conditions are corrected.

## The rules that it keeps

These are proved, in site/src/rules, for every input on which the code returns.

1. **A forecast never meets a condition.** A floor's molds are free exactly when its records meet all their conditions, whatever the forecast and the plan say. With no conditions entered, nothing is free (projection.stet, evidence.stet).
2. **Gaps earn no warmth.** If a log is silent for longer than the allowed hours, a floor has no more warmth at the end of that silence than at its start (warmth.stet). How much the logged time earns, and which log a floor goes by, are only tested.
3. **Props are never free while a floor above needs them.** They're free exactly when their own conditions are met, their floor can stand, and so can each floor within reach above it, including any that's yet to be poured. Nor is their projected date ever before the date on which one of those floors can stand (projection.stet).
4. **"Free" means met and still in place.** Anything that's recorded as removed while its conditions aren't met is "out too soon" (status.stet).
5. **An early removal is never in good order.** Molds or props are plain "Removed" exactly when, by the records as they stand, they were free at the minute that they came off. If they've become free only since, they're "Removed early" (projection.stet, status.stet). By how long, the form's warning and what each screen draws are only tested.
6. **No pour is projected without a set of molds.** When its setting up starts, the floors below hold fewer sets than there are, and a set that's still up isn't counted as back before it's free. That's proved of the two steps that decide it (projection.stet), and how they're joined up the tower is only tested.
7. **A reading, pour, test or removal that's entered can't be dated in the future** (temperature_log.stet, diary.stet). Refusing a whole file that has one is only tested.
8. **The import doesn't guess between columns.** It takes a column unasked only if that's the one column with a unit of temperature, or the one column of numbers after the time, and never one without a unit when another has one (log_file.stet). Finding the headings, their units and the numbers, reading just that column, and waiting for a pick are only tested, partly on generated files.

Everything else is only tested: the projected dates and the condition that's named as holding a floor, that a cold spell never brings a date forward, reading loggers' files, saving and Undo, and all that the page draws. The page tests compare what it shows with a small tower that's worked out by hand in site/src/site.tests.

## Where the brief was silent

The owner has confirmed when a floor can stand, the colder reading, the defaults and the withdrawn pass. An engineer should check the rest before relying on the page.

- A floor *can stand* once the conditions for its molds are met. It needs the props beneath it until then, and no "or" gets round that.
- Warmth is degree-hours above a datum, which starts at 0 °C. The time between two readings counts at the colder one. Readings more than 2 hours apart have a gap between them, unless you change that.
- A floor with readings of its own goes by those alone, and the site log doesn't fill its gaps.
- A test that falls short withdraws any pass from the same time or earlier. A test's date is projected from the warmth at which the mix usually passes, and an overdue one is expected on the next working morning.
- The crew works from 07:00 to 17:00, with no holidays. Molds that are free but not recorded as off are assumed to come back no sooner than now. The stock of props isn't limited.
- Units are °C and MPa, though a log can be imported from °F. A log's dates have to be written year first. Times are in the device's zone.

## The code

- site/src/rules has the rules, with no vars or views.
- site/src/store.stet, board.stet, cold_spell.stet and site_clock.stet have the page's state.
- site/src/views has the views, each beside its styles and tests.

The page uses Stet's look, tabs, dialogs, menus, toasts, tooltips, uploads, icons, data_table and undo. It leaves out these parts:

- extra/sortable, since the order of conditions means nothing.
- extra/zoomable, since the chart's rows are buttons with text, and a tall tower is paged instead.
- widgets/range_slider, since a cold spell is moved as a whole and keeps its length.
- data_table on the Tower screen, whose rows are slices of one drawing.
