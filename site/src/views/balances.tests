import test_tabs { css }
import ../pages { open_day, small_day }
import ../rules/fixtures { room }

with test_tabs

test "each designer's minutes are shown, and the totals match" {
  tab = open_day(small_day())
  expect tab.texts(css(".balances .name")) == ["Ann", "Bo", "Cy"]
  expect tab.texts(css(".given")) == ["45 given", "75 given", "120 given"]
  expect tab.texts(css(".received")) == ["225 received", "90 received", "0 received"]
  expect tab.texts(css(".net")) == ["−180 min", "−15 min", "+120 min"]
  expect tab.texts(css(".totals dd")) == ["75", "315 received = 315 given"]
}

test "the bars share one scale" {
  tab = open_day(small_day())
  widths = tab.bounding_boxes(css(".balances li:not(:last-child) .bar")).map(box => box.width)
  expect widths.map(width => (225.0 * width / widths[0]).round()) == [225.0, 45.0, 90.0, 75.0]
}

test "the sessions that can't fill are counted and named" {
  tab = open_day(small_day())
  expect tab.texts(css(".trouble h2")) == ["1 of 3 sessions can't fill"]
  expect tab.texts(css(".problem strong")) == ["Comet at 15:00"]
}

test "a day with no sessions has nothing to balance" {
  tab = open_day(room(3))
  expect tab.texts(css(".totals dd")) == ["0", "0 received = 0 given"]
  expect tab.is_visible("No sessions yet")
}
