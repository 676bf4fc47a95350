import test_tabs { css }
import ../pages { open_day, small_day, times }

with test_tabs

test "the dialog previews a change, which counts only once it's saved" {
  tab = open_day(small_day())
  tab.click("Comet at 15:00, Table 2")
  expect tab.texts(css(".outcome > *")) == ["Can't fill", "Needs 3 newcomers, and has only 2."]
  tab.type("Fewest players", "2")
  expect tab.texts(css(".outcome > *"))
    == ["Fills with 2 players", "Cy runs it 15:00–16:15, with 15 min to teach it."]
  tab.click("Cancel")
  expect tab.count(css(".unfilled")) == 1 and tab.is_disabled("Undo")

  tab.click("Comet at 15:00, Table 2")
  expect tab.value("Fewest players") == "3"
  tab.type("Fewest players", "2")
  tab.click("Save")
  expect tab.texts(css(".net")) == ["−105 min", "+60 min", "−30 min"]
}

test "the ends of the player range never cross" {
  tab = open_day(small_day())
  tab.click("Azure at 10:00, Table 0")
  tab.type("Fewest players", "6")
  expect tab.value("Most players") == "6"
  tab.type("Most players", "2")
  expect tab.value("Fewest players") == "2"
}

test "the morning's players aren't new in the afternoon, and need no teaching" {
  tab = open_day(small_day())
  tab.click("New session")
  tab.type("Game", "Azure")
  tab.type("Table", "Table 1")
  tab.type("Starts", "13:00")
  tab.type("Playing time", "1 h 30 min")
  tab.click("First impressions")
  expect tab.texts(css(".outcome .danger")) == ["Azure at 10:00 would no longer fill."]
  tab.click("Anyone")
  tab.click("Add session")
  expect times(tab)[3] == "13:00–14:30" and tab.is_visible("Azure at 13:00, Table 1")
}

test "the dialog warns of a table that the change would empty" {
  tab = open_day(small_day())
  tab.click("Comet at 15:00, Table 2")
  tab.type("Starts", "12:00")
  expect tab.texts(css(".outcome .danger")) == ["Bramble at 12:00 would no longer fill."]
}

test "a removed session comes back with Undo" {
  tab = open_day(small_day())
  tab.click("Azure at 10:00, Table 0")
  tab.click("Remove")
  expect tab.texts(css(".title")) == ["Bramble", "Comet"]
  tab.click("Undo")
  expect tab.texts(css(".title")) == ["Azure", "Bramble", "Comet"]
}

test "a new session starts out at the first time where it fills and spoils nothing" {
  tab = open_day(small_day())
  tab.click("New session")
  tab.click("Add session")
  expect times(tab)[3] == "12:45–13:45"
}

test "the dialog tells of a table that the change would fill" {
  tab = open_day(small_day())
  tab.focus("Bramble at 12:00, Table 1")
  for _ in 0..4 { tab.press("up") }
  tab.click("Azure at 10:00, Table 0")
  tab.type("Playing time", "45 min")
  expect tab.texts(css(".outcome .success")) == ["Bramble at 11:00 would now fill."]
}
