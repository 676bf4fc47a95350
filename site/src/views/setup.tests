import test_tabs { css }
import ../pages { open_day, small_day, times }
import ../rules/day { Day }

with test_tabs

test "a day can be built from nothing" {
  tab = open_day(Day("Empty"))
  expect tab.is_disabled("New session") and tab.is_disabled("Add a game")
  tab.click("Add people")
  tab.type("Names", "Ann, Bo, Cy")
  tab.click("Add them")
  tab.click("Add a game")
  tab.type("Name", "Azure")
  tab.click("Add game")
  tab.click("Add a table")
  tab.click("Add table")
  tab.click("New session")
  tab.click("Add session")
  expect times(tab) == ["10:00–11:15"]
  expect tab.texts(css(".totals dd")) == ["150", "150 received = 150 given"]
}

test "a table can be renamed, and is removed with its sessions only if the host agrees" {
  tab = open_day(small_day())
  tab.click("Edit Table 1")
  tab.type("Name", "Porch")
  tab.click("Remove")
  tab.press("escape")
  tab.click("Save")
  expect tab.is_visible("Bramble at 12:00, Porch")
  tab.click("Edit Porch")
  tab.click("Remove")
  tab.click("Remove anyway")
  expect tab.texts(css(".title")) == ["Azure", "Comet"]
}
