import test_tabs { css, open_tab }
import ./site { small_job }
import ./steps { open_job }
import ./typed_site { typed_job }

with test_tabs

test "every screen fits a phone" {
  tab = open_tab("/")
  tab.resize(360, 740)
  for each_screen in Screen.all {
    tab.click(each_screen.label)
    expect not tab.overflows_horizontally(css("html"))
  }
}

test "no run of clicks and typing breaks a screen" {
  set_time_limit(5m)
  tab = open_job(small_job())
  tab.click(Screen.all[each(0..4)].label)
  tab.run_random_steps(60)
}

test "no run of clicks and typing breaks a tower with several types" {
  set_time_limit(5m)
  tab = open_job(typed_job("Transfer", levels: [5]))
  tab.click("Conditions")
  tab.run_random_steps(60)
}
