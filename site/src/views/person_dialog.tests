import test_tabs { css, role }
import ../pages { away_switch, has_total, locked_day, open_day, open_editor, plan_next_meeting }
import ../pages { saved_day, switch_away, times }
import ../rules/fixtures { at, book, room, set_known_by }

with test_tabs

test "someone who misses a meeting still knows their games at the next" {
  var day = room(4, games: 1)
  set_known_by(edit day, 0, [1])
  book(edit day, 0, at(10), (1, 3))
  tab = open_day(day)
  switch_away(tab, "Bo")
  expect has_total(tab, 150) and times(tab) == ["10:00–11:15"]
  expect tab.texts(css(".session-card .token")) == ["Cy (new)", "Di (new)", "1 spare"]
  expect tab.is_visible("2 of 3 seats taken, in 1 session. Everyone has a table.")
  tab.click(role(:tab, "Handouts"))
  expect tab.texts(css("article h2")) == ["Ann", "Cy", "Di"]

  plan_next_meeting(tab)
  open_editor(tab, "People", "Bo")
  expect tab.is_checked(away_switch)
  tab.click(away_switch)
  tab.click("Save")

  tab.click(role(:tab, "Tables"))
  tab.click("New session")
  tab.type("Starts", "10:00")
  tab.type("Most players", "1")
  tab.click("First impressions")
  expect tab.texts(css(".outcome p")) == ["Needs 1 newcomer, and has none."]
  tab.type("Fewest players", "3")
  tab.click("Knows the game")
  tab.click("Add session")
  expect tab.texts(css(".session-card .token")) == ["Bo", "Cy", "Di"] and has_total(tab, 150 + 180)
  tab.click(role(:tab, "People"))
  expect tab.texts(css("tbody tr > :nth-child(5)")) == ["180 min", "0 min", "0 min", "0 min"]
}

test "a designer who's away runs nothing, and has their sessions and locks again once they're back" {
  tab = open_day(locked_day())
  switch_away(tab, "Ann")
  expect tab.has_text(css("body"), "Azure at 10:00 is locked, and would lose Bo, Cy and Di.")
  tab.click("Save anyway")
  expect tab.texts(css("tbody tr > :nth-child(2)"))
    == ["Away"] + List<Text>.filled(5, "10:00–18:00")
  expect tab.count(css(".stay")) == 5
  expect has_total(tab, 0) and tab.texts(css(".why")) == List.filled(2, "Can't fill. Ann is away.")

  tab.reload()
  switch_away(tab, "Ann")
  expect tab.count(css("dialog")) == 0 and has_total(tab, 375) and saved_day(tab) == locked_day()
  expect tab.texts(css(".session-card:has([aria-label='Seats locked']) .token"))
    == ["Bo (new)", "Cy (new)", "Di (new)"]
}
