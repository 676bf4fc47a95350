import json
import test_tabs { BrowserTab, css, wait }
import ./pages { open_day, point, small_day, times }
import ./rules/fixtures { at }

with test_tabs

fn holding_comet_at_quarter_past_one() -> BrowserTab {
  tab = open_day(small_day())
  point(tab, 2, at(15, minute: 20))
  tab.pointer_down()
  point(tab, 0, at(13, minute: 38))
  tab
}

test "the seats and balances follow a drag, and its drop is one step" {
  tab = holding_comet_at_quarter_past_one()
  expect tab.is_visible("Every table fills") and tab.is_disabled("Undo")
  expect tab.texts(css(".shift")) == ["up 75", "up 75", "down 225"]
  tab.pointer_up()
  expect tab.is_visible("Comet at 13:15, Table 0") and tab.count(css("dialog")) == 0
  tab.click("Undo")
  expect tab.is_visible("Comet at 15:00, Table 2") and tab.is_disabled("Undo")
  tab.click("Azure at 10:00, Table 0")
  expect tab.count(css("dialog")) == 1
}

test "while a session is held, the board marks where it would fill" {
  tab = holding_comet_at_quarter_past_one()
  wait(1s)

  // Comet needs everyone, so it has to follow Bramble and end before Di leaves.
  expect tab.texts(css(".opening:not(.costly)")).sorted()
    == ["12:45", "13:00", "13:15"].flat_map(time => List.filled(3, "{time} fills"))
  expect tab.texts(css(".opening.costly")).has("12:30 fills, but another won't")
  mark = tab.bounding_boxes(css(".opening", text: "13:00 fills"))[0]
  expect (mark.y - tab.bounding_box(css("#surface")).y).round() == 3.0 * 104.0
  tab.pointer_up()
  expect tab.count(css(".opening")) == 0
}

test "Escape puts a dragged session back" {
  tab = holding_comet_at_quarter_past_one()
  tab.press("escape")
  tab.pointer_up()
  expect times(tab)[2] == "15:00–16:15" and tab.is_disabled("Undo")
}

test "a drag ends if another tab removes its session" {
  tab = holding_comet_at_quarter_past_one()
  tab.store(:local, "day", json.encode(Day("Emptied")))
  tab.pointer_up()
  expect tab.texts(css("h1")) == ["Emptied"] and times(tab) == [] and tab.count(css("dialog")) == 0
}

test "a session's bottom edge changes its length" {
  tab = open_day(small_day())
  point(tab, 1, at(12, minute: 43))
  tab.pointer_down()
  point(tab, 2, at(10))
  expect times(tab)[1] == "12:00–12:15"
  point(tab, 2, at(13, minute: 30))
  tab.pointer_up()
  expect times(tab)[1] == "12:00–13:30" and tab.is_visible("Bramble at 12:00, Table 1")
}

test "drawing on a table, even upward, offers a session there" {
  tab = open_day(small_day())
  point(tab, 1, at(14, minute: 30))
  tab.pointer_down()
  point(tab, 1, at(13))
  tab.pointer_up()
  expect tab.texts(css(".outcome p")) == ["Ann runs it 13:00–14:30, and nobody needs teaching."]
  tab.click("Add session")
  expect tab.is_visible("Azure at 13:00, Table 1")
}

test "a finger lifts a session by resting on it, and an interruption puts it back" {
  tab = open_day(small_day())
  tab.finger_down("Bramble at 12:00, Table 1", 20.0, 20.0)
  wait(1s)
  tab.finger_move(css("#surface"), 30.0, 332.0)
  expect times(tab)[1] == "13:00–13:45"
  tab.cancel_touch()
  expect times(tab)[1] == "12:00–12:45"
}

test "a drag at the edge of a phone scrolls on to the tables that were out of sight" {
  tab = open_day(small_day())
  tab.resize(390, 900)
  tab.point_at("Azure at 10:00, Table 0", 40.0, 40.0)
  tab.pointer_down()
  tab.point_at(css("#surface"), 315.0, 42.0)
  wait(2s)
  tab.pointer_up()
  expect tab.is_visible("Azure at 10:00, Table 2")
}
