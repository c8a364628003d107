import json
import test_tabs { BrowserTab, css, open_blank_tab, open_tab, wait }
import ../rules/calendar { Workweek }
import ../rules/conditions { Rules }
import ../rules/fixtures { each_of }
import ../rules/job { Job }
import ../rules/tower { Floor }
import ../site { at, small_job }
import ../steps { hold, open_job, show_floor, skip_ahead }
import ../typed_site { typed_job }

with test_tabs

const usual_items: List<Text> = ["Level 2 props: free to strip", "Level 4 molds: free to strip"]

fn open_list(job: Job, zone: Str = "UTC") -> BrowserTab {
  tab = open_job(job, zone: zone)
  tab.click("Strip list")
  tab
}

fn shown(tab: BrowserTab) -> List<Text> { tab.texts(css(".message > div")) }

fn items(tab: BrowserTab) -> List<Text> { shown(tab)[2..] }

fn items_on(tab: BrowserTab, date: Str) -> List<Text> {
  tab.type("Day", date)
  items(tab)
}

fn copied(tab: BrowserTab) -> Text? {
  tab.click("Copy")
  tab.copied()
}

fn notice(tab: BrowserTab) -> Text { tab.texts(css("dialog [role=status] p")).join(" / ") }

fn expect_refused(tab: BrowserTab, days: Str) {
  expect shown(tab) == [] and tab.texts(css(".problem")) == ["Pick a day from {days}."]
  expect tab.is_disabled("Copy")
}

test "the list opens on tomorrow, and names the tower, the day and when it was made" {
  tab = open_list(typed_job())
  expect tab.value("Day") == "2027-03-02"
  expect shown(tab)
    == ["Typed Tower: strip list for Tue Mar 2", "Made Mon Mar 1, 9:00 AM"] + usual_items
  for date in ["2027-03-01", "2027-03-04"] { expect items_on(tab, date) == usual_items }
  expect shown(tab)[0] == "Typed Tower: strip list for Thu Mar 4"

  tab.click("Close")
  tab.click("Strip list")
  expect tab.value("Day") == "2027-03-02"
}

test "the lowest level comes first, and molds come before props" {
  (first_level, levels) = each((1, [2, 3, 4]), (11, [12, 13, 14]))
  var job = Job { ..typed_job("Light", levels: [5, 6]), first_level }
  job.tower.floors[2].molds_off = none
  expect items(open_list(job)) == [
    "Level {levels[0]} props: free to strip",
    "Level {levels[1]} molds: free to strip",
    "Level {levels[1]} props: free to strip",
    "Level {levels[2]} molds: free to strip",
  ]
}

test "there's nothing to strip until the winter mix is due, and then it isn't called free" {
  tab = open_list(typed_job("Winter", levels: [4, 5, 6]))
  expect items(tab) == ["Nothing to strip."]
  expect items_on(tab, "2027-03-05") == ["Nothing to strip."]
  expect copied(tab)
    == "Typed Tower: strip list for Fri Mar 5\nMade Mon Mar 1, 9:00 AM\nNothing to strip."
  expect items_on(tab, "2027-03-06") == [
    "Level 2 props: NOT FREE, wait for my OK. Projected Sat Mar 6, 1:00 AM",
    "Level 4 molds: NOT FREE, wait for my OK. Projected Sat Mar 6, 1:00 AM",
  ]
  expect copied(tab) == shown(tab).join("\n")
}

// Level 5 is projected to be poured on March 2, and its molds to be free on March 5.
test "props that a floor has yet to lean on aren't called free, and that floor isn't listed" {
  expect items_on(open_list(typed_job()), "2027-03-05") == [
    "Level 2 props: free to strip",
    "Level 3 props: NOT FREE, wait for my OK. Projected Fri Mar 5, 7:00 AM",
    "Level 4 molds: free to strip",
  ]
}

test "the list follows what another tab records" {
  tab = open_list(typed_job())
  tab.click("Copy")
  other = open_tab("/")
  show_floor(other, 4)
  other.click("Record molds off")
  other.click("Record")
  expect items(tab) == ["Level 2 props: free to strip"]
  expect notice(tab) == "The list has changed since you copied it. Copy it again."
  expect copied(tab) == shown(tab).join("\n") and notice(tab) == "Copied."
}

test "what has no date is left off, and so is what's out too soon" {
  var job = typed_job()
  job.tower.types[0].rules.props = []
  tab = open_list(job)
  expect hold(tab, 1).starts_with("Props out too soon")
  expect items_on(tab, "2027-03-08") == ["Level 4 molds: free to strip"]
}

test "a day that's past, too far ahead or blank is refused" {
  tab = open_list(typed_job())
  for date in ["2027-02-28", "2027-03-09", "", "0001-01-01", "9999-12-31"] {
    tab.type("Day", date)
    expect_refused(tab, "Mon Mar 1 to Mon Mar 8")
    expect items_on(tab, "2027-03-02") == usual_items and tab.count(css(".problem")) == 0
  }
}

test "on a Friday the list opens on the next working day, and a day off can be picked" {
  (workweek, first_day) = each((Workweek.five, "Mon Mar 8"), (Workweek.six, "Sat Mar 6"))
  var job = typed_job()
  job.plan.workweek = workweek
  tab = open_job(job)
  skip_ahead(tab, 102h)
  tab.click("Strip list")
  expect shown(tab)
    == ["Typed Tower: strip list for {first_day}", "Made Fri Mar 5, 3:00 PM"] + usual_items
  expect items_on(tab, "2027-03-07") == usual_items
}

test "today is the device's" {
  tab = open_job(typed_job(), zone: "Australia/Brisbane")
  skip_ahead(tab, 6h)
  tab.click("Strip list")
  expect shown(tab)
    == ["Typed Tower: strip list for Wed Mar 3", "Made Tue Mar 2, 1:00 AM"] + usual_items
  tab.type("Day", "2027-03-01")
  expect_refused(tab, "Tue Mar 2 to Tue Mar 9")
}

// Level 3's molds are projected for 19:00 UTC on March 3, and Level 2's props wait for them.
test "the day that something is due is the device's" {
  tab = open_list(small_job(), zone: "Australia/Brisbane")
  expect items_on(tab, "2027-03-03") == ["Level 1 props: free to strip"]
  expect items_on(tab, "2027-03-04") == [
    "Level 1 props: free to strip",
    "Level 2 props: NOT FREE, wait for my OK. Projected Thu Mar 4, 5:00 AM",
    "Level 3 molds: NOT FREE, wait for my OK. Projected Thu Mar 4, 5:00 AM",
  ]
}

// Santiago's clocks go back from midnight to 23:00 at 03:00 UTC on April 4. Level 4 turns 908 hours
// old just then.
test "the hour that's repeated before midnight belongs to the day that the Schedule gives it" {
  var job = typed_job()
  job.tower.types[0].rules.molds = each_of([:age(908)])
  job.tower.types[0].rules.props = []
  tab = open_job(job, zone: "America/Santiago")
  skip_ahead(tab, 32 * 24h)
  tab.click("Strip list")
  expect items_on(tab, "2027-04-03")
    == ["Level 4 molds: NOT FREE, wait for my OK. Projected Sat Apr 3, 11:00 PM"]
}

// It's 03:30 UTC on April 4, and Santiago's clocks show 23:30 on April 3 for the second time.
test "in the repeated hour, the list's today is still Saturday, and the forecast's is Sunday" {
  tab = open_job(typed_job(), zone: "America/Santiago")
  skip_ahead(tab, 33 * 24h + 18h + 30m)
  tab.click("Temperatures")
  expect tab.texts(css(".days label"))[0] == "Sun Apr 4"

  tab.click("Tower")
  tab.click("Strip list")
  expect shown(tab)[..2] == ["Typed Tower: strip list for Sun Apr 4", "Made Sat Apr 3, 11:30 PM"]
  tab.type("Day", "2027-04-02")
  expect_refused(tab, "Sat Apr 3 to Sat Apr 10")
}

// Level 4's molds are projected for the first minute of March 4, or the minute before it.
test "what's projected for midnight isn't due the day before" {
  (zone, minutes_ahead) =
    each(("Pacific/Kiritimati", 840), ("Asia/Kathmandu", 345), ("Pacific/Pago_Pago", -660))
  is_just_before = each(false, true)
  var job = typed_job()
  job.tower.types[0].rules = Rules { molds: each_of([:age(7 * 24)]) }
  job.tower.floors[3].poured = at(-4, 0) - minutes_ahead - if is_just_before { 1 } else { 0 }
  expect items_on(open_list(job, zone: zone), "2027-03-03")
    == if is_just_before {
      ["Level 4 molds: NOT FREE, wait for my OK. Projected Wed Mar 3, 11:59 PM"]
    } else {
      ["Nothing to strip."]
    }
}

test "the cold spell has no effect on the list" {
  tab = open_job(small_job())
  tab.click("What if it turns cold?")
  expect not hold(tab, 3).contains("Mar 3")
  tab.click("Strip list")
  expect items_on(tab, "2027-03-03") == [
    "Level 1 props: free to strip",
    "Level 2 props: NOT FREE, wait for my OK. Projected Wed Mar 3, 7:00 PM",
    "Level 3 molds: NOT FREE, wait for my OK. Projected Wed Mar 3, 7:00 PM",
  ]
}

// Level 4 turns 99 hours old at 10:00.
test "an open list keeps up with the clock, until its day has passed" {
  var job = typed_job("Light", levels: [4])
  job.tower.types[3].rules.molds = each_of([:age(99)])
  tab = open_list(job)
  expect items(tab)[1] == "Level 4 molds: NOT FREE, wait for my OK. Projected Mon Mar 1, 10:00 AM"
  wait(1h + 20s)
  expect shown(tab)[1..] == ["Made Mon Mar 1, 10:00 AM"] + usual_items

  skip_ahead(tab, 24h)
  expect shown(tab)[..2] == ["Typed Tower: strip list for Tue Mar 2", "Made Tue Mar 2, 10:00 AM"]
  skip_ahead(tab, 14h)
  expect_refused(tab, "Wed Mar 3 to Wed Mar 10")
}

// The page last looked at the clock at 23:59:50, and won't again for another five seconds.
test "a list that's opened just after midnight starts from the new day" {
  tab = open_job(typed_job())
  skip_ahead(tab, 15h - 10s)
  tab.reload()
  wait(15s)
  tab.click("Strip list")
  expect shown(tab)[..2] == ["Typed Tower: strip list for Wed Mar 3", "Made Tue Mar 2, 12:00 AM"]
}

test "Copy gives what's shown, and changes nothing in the tower" {
  tab = open_job(typed_job())
  saved = tab.stored(:unsent, "job")
  tab.click("Strip list")
  expect notice(tab) == "" and tab.copied() is none
  expect copied(tab) == """
    Typed Tower: strip list for Tue Mar 2
    Made Mon Mar 1, 9:00 AM
    Level 2 props: free to strip
    Level 4 molds: free to strip
    """
  expect tab.copied() == shown(tab).join("\n") and notice(tab) == "Copied."
  tab.click("Close")
  expect tab.is_disabled("Undo") and tab.stored(:unsent, "job") == saved
}

test "a copy is out of date for another day, and not for another minute" {
  tab = open_list(typed_job())
  tab.click("Copy")
  wait(80s)
  expect shown(tab)[1] == "Made Mon Mar 1, 9:01 AM" and notice(tab) == "Copied."
  tab.type("Day", "2027-03-03")
  expect notice(tab) == "The list has changed since you copied it. Copy it again."
}

test "a line break in the tower's name doesn't start a line" {
  tab = open_list(Job { ..typed_job(), name: " East\r\nLevel 3 props  " })
  expect shown(tab)[0] == "East Level 3 props: strip list for Tue Mar 2"
  expect copied(tab) == shown(tab).join("\n")
}

type LockedClipboard {}

LockedClipboard is Copier {
  fn write(self, _text: Str) -> Copier.write { :refused }
}

test "if the browser won't copy, the page says so" with Copier = LockedClipboard {} {
  tab = open_list(typed_job())
  expect copied(tab) is none and items(tab) == usual_items
  expect notice(tab) == "This browser wouldn't copy the list. Select the text, and copy it by hand."
}

test "a long list with a long name fits a phone, and can be copied there" {
  var job = Job { ..typed_job(), name: "W".repeat(200) }
  job.tower.floors = List.filled_by(30, i => Floor { type_index: 0, poured: at(-19, 7) + i })
  tab = open_blank_tab()
  tab.add_touch_screen()
  tab.resize(360, 640)
  tab.visit("/")
  tab.store(:unsent, "job", json.encode(job))
  tab.tap("Strip list")

  // Copy scrolls to where that button was, so a tap at once would be ignored as a double press.
  wait(1s)
  tab.tap("Copy")
  expect items(tab).size == 60 and tab.copied() == shown(tab).join("\n")
  expect not tab.overflows_horizontally(css(".message"))
  for target in [css("dialog"), css("dialog [role=status] p")] {
    box = tab.bounding_box(target)
    expect box.x >= 0.0
      and box.x + box.width <= 360.0
      and box.y >= 0.0
      and box.y + box.height <= 640.0
  }
}
