import test_tabs { css }
import ../rules/job { Job }
import ../site { small_job }
import ../steps { open_job, panel }
import ../typed_site { show_type, typed_job }

with test_tabs

test "with several types, the rows, the panel and the Schedule name each floor's" {
  tab = open_job(typed_job("Winter", levels: [3, 5]))
  names: List<Text> = ["Typical", "Typical", "Winter", "Typical", "Winter", "Typical"]
  expect tab.texts(css(".story .type-name")) == names.reversed()
  expect panel(tab, 3, ".type-name") == ["Winter"] and panel(tab, 4, ".type-name") == ["Typical"]
  tab.click("Schedule")
  expect tab.texts(css("tbody .type-name")) == names
}

test "with one type, no floor names it" {
  tab = open_job(small_job())
  for screen in ["Tower", "Conditions", "Schedule"] {
    tab.click(screen)
    expect tab.count(css(".type-name")) == 0
  }
}

// Level 3 has the name, and three lines of its own, since its molds came off early.
fn with_name(name: Str) -> Job {
  var job = typed_job("Winter", levels: [3, 4])
  job.tower.types[1].name = name
  job
}

test "on a phone, the longest name is whole, on the screen and inside its row" {
  set_time_limit(2m)
  tab = open_job(with_name(each("W".repeat(40), "Winter mix with accelerator, revision 12")))
  tab.resize(360, 740)
  for (screen, row) in [
    ("Tower", ".story[data-level='3']"),
    ("Tower", "#floor header"),
    ("Conditions", ".story[data-level='3']"),
    ("Schedule", "tbody tr:nth-child(3)"),
  ] {
    tab.click(screen)
    (around, name) = (tab.bounding_box(css(row)), tab.bounding_box(css("{row} .type-name")))
    expect 0.0 <= name.x and name.x + name.width <= 360.0
    expect around.y <= name.y and name.y + name.height <= around.y + around.height
    expect not tab.overflows_horizontally(css("{row} .type-name"))
    expect not tab.overflows_horizontally(css("html"))
  }
}

test "on a phone, the longest name fits in a refusal, a warning and a form" {
  name = "W".repeat(40)
  var job = with_name(name)
  job.tower.types[1].rules.props = []
  tab = open_job(job)
  tab.resize(360, 740)
  show_type(tab, name)
  tab.click("Delete {name}")
  tab.click("Give to levels")
  for part in ["html", ".toast", ".notice.warning", "dialog"] {
    expect not tab.overflows_horizontally(css(part))
  }
}
