import test_tabs { css, role }
import ../pages { add_person, lock_switch, open_day, small_day }
import ../rules/fixtures { at, book, room }

with test_tabs

test "someone who's left out loses their seat, until that's pressed again" {
  tab = open_day(small_day())
  tab.click("Azure at 10:00, Table 0")
  tab.click("Leave out Cy")
  expect tab.texts(css(".note")) == ["Free", "Left out", "Free"]
    and not tab.is_disabled(lock_switch)
  tab.click("Leave out Cy")
  expect tab.texts(css(".note")) == List.filled(3, "Seated, new to it")
}

test "someone who's asked for gets the only seat" {
  tab = open_day(small_day())
  tab.click("Azure at 10:00, Table 0")
  tab.type("Most players", "1")
  expect tab.texts(css(".note")) == ["Seated, new to it", "Free", "Free"]
  tab.click("Ask for Di")
  tab.click("Save")
  expect tab.texts(css(".session-card .token")) == ["Di (new)", "Ann", "Cy"]
}

test "a session that's short while people are free says where its designer is playing" {
  var day = room(5, games: 2)
  book(edit day, 1, at(10), (4, 4))
  book(edit day, 0, at(15), (2, 2))
  book(edit day, 1, at(15, minute: 30), (2, 2))
  reason = "Needs 2 players, and has only 1. Bo is playing Azure, 15:00–16:15."
  tab = open_day(day)
  expect tab.texts(css(".why")) == ["Can't fill. {reason}"]
    and tab.has_text(css(".problem"), reason)
  tab.click("Bramble at 15:30, Table 1")
  expect tab.texts(css(".outcome p")) == [reason]
  expect tab.texts(css(".note")).count(note => note == "Free") == 2
}

test "Undo can't take a person away while a dialog is asking for them" {
  tab = open_day(small_day())
  add_person(tab, "Zed")
  tab.click(role(:tab, "Tables"))
  tab.click("Comet at 15:00, Table 2")
  tab.click("Ask for Zed")
  tab.press("ctrl+z")
  tab.click("Save")
  expect tab.texts(css(".session-card .token")).last() == "Zed (new)"
}
