import test_tabs { css }
import ../pages { open_day, small_day }

with test_tabs

test "each card has its times, its teaching, and its players or why it has none" {
  tab = open_day(small_day())
  expect tab.texts(css(".session-card .when"))
    == ["10:00–11:15 · 15 min teach", "12:00–12:45", "15:00–16:15 · 15 min teach"]
  expect tab.texts(css(".session-card .designer")) == ["Ann", "Bo", "Cy"]
  expect tab.texts(css(".needs")) == ["Anyone, 3–4", "Knows the game, 2", "First impressions, 3"]
  expect tab.texts(css(".session-card .token"))
    == ["Bo (new)", "Cy (new)", "Di (new)", "1 spare", "Ann", "Cy"]
  expect tab.texts(css(".why")) == ["Can't fill. Needs 3 newcomers, and has only 2."]
}

test "a card is drawn on its table, at its time" {
  tab = open_day(small_day())
  surface = tab.bounding_box(css("#surface"))
  card = tab.bounding_box(css(".placed", showing: "Bramble"))
  expect ((card.y - surface.y).round(), card.height.round()) == (208.0, 78.0)
  expect (card.x - surface.x - surface.width / 3.0).abs() < 1.0
}
