import test_tabs { css, role }
import ../pages { open_day, saved_day, small_day }
import ../rules/fixtures { at, handed_out_day, room, set_away, set_hours }

with test_tabs

test "a handout says where to be, when, and in what part" {
  tab = open_day(small_day())
  tab.click(role(:tab, "Handouts"))
  expect tab.texts(css("article h2")) == ["Ann", "Bo", "Cy", "Di"]
  expect tab.texts(css("article:first-child .stop > *")) == [
    "10:00–11:15",
    "Azure",
    "Table 0 · you run it",
    "12:00–12:45",
    "Bramble",
    "Table 1 · you know it",
  ]
  expect tab.texts(css("article:last-child .stop .hint")) == ["Table 0 · new to you"]
}

test "Handouts says so if everyone is away" {
  var day = room(1, games: 1)
  set_away(edit day, 0)
  tab = open_day(day)
  tab.click(role(:tab, "Handouts"))
  expect tab.is_visible("Everyone is away.") and tab.count(css("article")) == 0
}

test "the copied schedule has just the sessions that go ahead" {
  tab = open_day(small_day())
  tab.click(role(:tab, "Handouts"))
  tab.click("Copy as text")
  expect tab.copied() == """
    Test day

    10:00–11:15 Azure (Table 0)
    Ann runs it for Bo, Cy, Di.

    12:00–12:45 Bramble (Table 1)
    Bo runs it for Ann, Cy.
    """
}

test "handing out and taking back are each one step of Undo" {
  tab = open_day(small_day())
  tab.click(role(:tab, "Handouts"))
  expect not tab.is_visible("Take back") and not tab.is_visible("Only changed cards")
  tab.click("Mark as handed out")
  handed_out = saved_day(tab)
  tab.click("Take back")
  expect handed_out.handouts is not none and saved_day(tab) == small_day()
  tab.click("Undo")
  expect saved_day(tab) == handed_out
  tab.click("Undo")
  expect saved_day(tab) == small_day() and tab.is_disabled("Undo")
}

test "the switch shows just the changed cards, and counts for nothing once they're taken back" {
  var day = handed_out_day()
  set_hours(edit day, 3, at(10), at(13, minute: 30))
  tab = open_day(day)
  tab.click(role(:tab, "Handouts"))
  expect tab.texts(css("article:has(.badge) h2")) == ["Di", "Ed"] and tab.count(css("article")) == 6
  expect tab.texts(css(".badge")) == ["Changed", "Changed"]
  tab.click("Only changed cards")
  expect tab.texts(css("article h2")) == ["Di", "Ed"]
  tab.click("Mark as handed out")
  expect tab.count(css("article")) == 0 and tab.is_visible("Every card is up to date.")
  tab.click("Take back")
  expect tab.count(css("article")) == 6 and tab.count(css(".badge")) == 0
}
