import test_tabs { css, open_tab, role }
import ../pages { add_person, choose, drop_file, has_total, open_day, open_editor, open_file }
import ../pages { plan_next_meeting, save_to_file, saved_day, small_day, start_empty_day, times }
import ../rules/day { PersonId }
import ../rules/fixtures { at, book, next_meeting, room }

with test_tabs

test "at the next meeting, nobody is new to a game that they played at this one" {
  tab = open_day(small_day())
  plan_next_meeting(tab)
  expect times(tab) == []
  tab.click(role(:tab, "Games"))
  expect tab.texts(css("header + .crowd h3")) == [3, 2, 0].map(count => "Played it before: {count}")
}

test "whoever ran a game isn't new to it at the next meeting, when a co-designer brings it" {
  tab = open_day(small_day())
  plan_next_meeting(tab)
  open_editor(tab, "Games", "Azure")
  tab.type("Designer", "Bo")
  tab.click("Save")
  expect tab.texts(css(".crowd h3"))[..3]
    == ["Played it before: 3", "Learning it today: 0", "Still new after today: 0"]
}

test "carried minutes can be cleared, even if all came out even, or their owners were removed" {
  var day = room(3)
  for game in [0, 1] { book(edit day, game, at(10 + 2 * game), (1, 1)) }
  day = next_meeting(day)
  if each(false, true) {
    for person in [0, 1] { day.remove_person(PersonId(person)) }
  }

  tab = open_day(day)
  expect has_total(tab, 150)
  choose(tab, "Clear carried minutes")
  expect has_total(tab, 0)
  tab.click("Undo")
  expect saved_day(tab) == day and tab.is_disabled("Undo")
  tab.click("Redo")
  tab.click("Day")
  expect tab.is_disabled("Clear carried minutes")
}

test "a saved file brings the day back, and any other file changes nothing" {
  tab = open_day(small_day())
  file = save_to_file(tab)
  start_empty_day(tab)
  open_file(tab, `{"title":"A recipe"}`.bytes)
  expect tab.is_visible("That isn't a day that this page saved.")
  drop_file(tab, file)
  expect times(tab) == ["10:00–11:15", "12:00–12:45", "15:00–16:15"]
}

test "the day can be renamed, but not to nothing" {
  tab = open_day(small_day())
  choose(tab, "Rename…")
  tab.type("Name", " ")
  expect tab.is_disabled("Save")
  tab.type("Name", "March meetup")
  tab.click("Save")
  expect tab.texts(css("h1")) == ["March meetup"]
}

test "a dialog closes if another tab replaces the day" {
  first = open_day(small_day())
  first.click("Comet at 15:00, Table 2")
  second = open_tab("/")
  start_empty_day(second)
  expect first.is_visible("Another tab changed this day, so your edit was closed.")
  expect first.is_visible("Set up your day")
}

test "planning the next meeting doesn't lose someone whom another tab has just added" {
  first = open_day(small_day())
  choose(first, "Plan the next meeting…")
  second = open_tab("/")
  add_person(second, "Zed")
  expect first.count(css("dialog")) == 0
  expect first.is_visible("Another tab changed this day, so your edit was closed.")
  expect second.is_visible("Edit Zed")
}

test "a saved day that can't be read is reported" {
  tab = open_day(small_day())
  tab.store(:local, "day", "damaged")
  tab.reload()
  expect tab.has_text(css(".alert"), "couldn't be read")
}
