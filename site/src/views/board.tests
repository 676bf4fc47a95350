import random
import test_tabs { BrowserTab, css, open_tab, wait }
import ../pages { open_day, small_day, times }
import ../rules/day { Table, TableId }
import ../rules/fixtures { at, book, room }

with test_tabs

test "each card has its times, its teaching, and its players or why it has none" {
  tab = open_day(small_day())
  expect tab.texts(css(".session-card .when"))
    == ["10:00–11:15 · teach 15", "12:00–12:45", "15:00–16:15 · teach 15"]
  expect tab.texts(css(".session-card .designer")) == ["Ann", "Bo", "Cy"]
  expect tab.texts(css(".needs")) == ["Anyone, 3–4", "Knows the game, 2", "First impressions, 3"]
  expect tab.texts(css(".session-card .token"))
    == ["Bo (new)", "Cy (new)", "Di (new)", "1 spare", "Ann", "Cy"]
  expect tab.texts(css(".why")) == ["Can't fill. Needs 3 newcomers, and has only 2."]
}

test "a card is drawn on its table, at its time" {
  tab = open_day(small_day())
  surface = tab.bounding_box(css("#surface"))
  card = tab.bounding_box(css(".placed", showing: "Bramble"))
  expect ((card.y - surface.y).round(), card.height.round()) == (208.0, 78.0)
  expect (card.x - surface.x - surface.width / 3.0).abs() < 1.0
}

test "the hatching covers a card's teaching time" {
  tab = open_day(small_day())
  card = tab.bounding_boxes(css(".session-card"))[0]
  band = tab.bounding_boxes(css(".teaching-band"))[0]
  expect (75.0 * band.height / card.height).round() == 15.0
}

test "moving a session fills its table, and shows what that does to each balance" {
  tab = open_day(small_day())
  tab.focus("Comet at 15:00, Table 2")
  for _ in 0..6 { tab.press("up") }
  expect tab.count(css(".unfilled")) == 1 and tab.count(css(".shift")) == 0

  // At 13:15 it ends just as Di leaves.
  tab.press("up")
  expect times(tab)[2] == "13:15–14:30" and tab.is_visible("Every table fills")
  expect tab.texts(css(".net")) == ["−105 min", "+60 min", "−105 min"]
  expect tab.texts(css(".shift")) == ["up 75", "up 75", "down 225"]
}

test "keys stop at the board's edges, and a session keeps the focus from table to table" {
  tab = open_day(small_day())
  tab.focus("Azure at 10:00, Table 0")
  for key in ["up", "left"] { tab.press(key) }
  expect tab.is_disabled("Undo")
  for key in ["right", "right", "right", "shift+down"] { tab.press(key) }
  expect tab.is_focused("Azure at 10:00, Table 2") and times(tab)[0] == "10:00–11:30"
}

// Whether the only card has the focus, and is all in the window and clear of the ruler, once it has
// come to rest. It may be out by a pixel, since a page scrolls by whole ones.
fn is_card_in_view(tab: BrowserTab, window_height: Int) -> Bool {
  wait(500ms)
  [card, ruler, board] = [".cover", ".ruler", ".board"].map(it => tab.bounding_box(css(it)))
    else panic("there are three")
  tab.is_focused(css(".cover"))
    and card.y >= -1.0
    and card.y + card.height <= F64(window_height) + 1.0
    and card.x >= ruler.x + ruler.width - 1.0
    and card.x + card.width <= board.x + board.width + 1.0
}

test "the view follows a card that the keys move down and up" {
  set_time_limit(2m)
  var day = room(6, games: 1)
  book(edit day, 0, at(10), (1, 3))
  tab = open_day(day)
  tab.resize(1400, 600)
  tab.focus("Azure at 10:00, Table 0")
  for _ in 0..24 { tab.press("down") }
  expect times(tab) == ["16:00–17:15"] and is_card_in_view(tab, 600)
  for _ in 0..24 { tab.press("up") }
  expect times(tab) == ["10:00–11:15"] and is_card_in_view(tab, 600)
}

test "whichever way the keys take a card, and in any window, it's in view after each run of them" {
  set_time_limit(5m)
  (width, height) = each((390, 700), (1000, 500))
  var rng = random.new(u64(width)), day = room(6, games: 1)
  for table in 1..6 {
    day.put_table(Table { id: TableId(table), name: "Table {table}" })
  }

  book(edit day, 0, at(10), (1, 3))
  tab = open_day(day)
  tab.resize(width, height)
  tab.focus(css(".cover"))
  for key in [
    "right", "down", "shift+down", "left", "down", "right", "up", "shift+up", "left", "up",
  ] {
    for _ in 0..if key is "up" | "down" { rng.between(10, 14) } else { rng.between(3, 5) } {
      tab.press(key)
    }

    expect is_card_in_view(tab, height)
  }
}

test "a session says what is in its way" {
  tab = open_day(small_day())
  tab.focus("Bramble at 12:00, Table 1")
  for _ in 0..4 { tab.press("up") }
  expect tab.texts(css(".problem p"))[0] == "Bo is needed at Azure, 10:00–11:15."
  tab.press("left")
  expect tab.texts(css(".problem p"))[0] == "The table is taken by Azure, 10:00–11:15."
}

test "a move can be undone and redone, and outlasts a reload" {
  tab = open_day(small_day())
  tab.press_in("Bramble at 12:00, Table 1", "down")
  tab.press("ctrl+z")
  expect times(tab)[1] == "12:00–12:45"
  tab.click("Redo")
  tab.reload()
  expect times(tab)[1] == "12:15–13:00"
}

test "two tabs keep each other's moves, and neither can undo the other's" {
  first = open_day(small_day())
  second = open_tab("/")
  first.press_in("Bramble at 12:00, Table 1", "down")
  second.press_in("Azure at 10:00, Table 0", "down")
  expect times(first) == ["10:15–11:30", "12:15–13:00", "15:00–16:15"]
  expect times(second) == times(first) and first.is_disabled("Undo")
}
