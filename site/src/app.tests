import test_tabs { css, open_tab }
import ./design { Example }

with test_tabs

test "every example fits a phone" {
  tab = open_tab("/")
  tab.resize(360, 740)
  for example in Example.all {
    tab.click("Examples")
    tab.click(example.label)
    expect not tab.overflows_horizontally(css("html"))
  }
}

test "the page survives random use" {
  set_time_limit(120s)
  tab = open_tab("/")
  tab.set_frame_rate(4)
  tab.run_random_steps(120)
}
