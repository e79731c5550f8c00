import test_tabs { css, open_tab }
import ./design { Example }

with test_tabs

test "every example fits a phone" {
  tab = open_tab("/")
  tab.resize(360, 740)
  for example in Example.all {
    tab.click("Examples")
    tab.click(example.label)
    expect not tab.overflows_horizontally(css("html"))
  }
}

test "the page survives random use" {
  set_time_limit(120s)
  tab = open_tab("/")
  tab.set_frame_rate(4)
  tab.run_random_steps(120)
}

test "whatever is being dragged, Escape leaves the design as it was" {
  set_time_limit(120s)
  tab = open_tab("/")
  tab.resize(1400, 900)
  shown = tab.texts(css(".shaper, .trip dd"))
  boxes = tab.bounding_boxes(css(".shaper :is([role=slider], [type=range])"))
  expect boxes.size == 9

  panel = tab.bounding_box(css(".shaper"))
  for box in boxes {
    (x, y) = (box.x + box.width / 2.0 - panel.x, box.y + box.height / 2.0 - panel.y)
    tab.point_at(css(".shaper"), x, y)
    tab.pointer_down()
    tab.point_at(css(".shaper"), x + 20.0, y + 8.0)
    expect tab.texts(css(".shaper, .trip dd")) != shown
    tab.press("escape")
    tab.point_at(css(".shaper"), x + 30.0, y + 9.0)
    tab.pointer_up()
    expect tab.texts(css(".shaper, .trip dd")) == shown and tab.is_disabled("Undo")
  }
}
