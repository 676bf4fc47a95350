import test_tabs { css, role }
import ../pages { open_day, small_day }
import ../rules/fixtures { room, set_away }

with test_tabs

test "a handout says where to be, when, and in what part" {
  tab = open_day(small_day())
  tab.click(role(:tab, "Handouts"))
  expect tab.texts(css("article h2")) == ["Ann", "Bo", "Cy", "Di"]
  expect tab.texts(css("article:first-child .stop > *")) == [
    "10:00–11:15",
    "Azure",
    "Table 0 · you run it",
    "12:00–12:45",
    "Bramble",
    "Table 1 · you know it",
  ]
  expect tab.texts(css("article:last-child .stop .hint")) == ["Table 0 · new to you"]
}

test "if everyone is away, it says so" {
  var day = room(1, games: 1)
  set_away(edit day, 0)
  tab = open_day(day)
  tab.click(role(:tab, "Handouts"))
  expect tab.is_visible("Everyone is away.") and tab.count(css("article")) == 0
}

test "the copied schedule has just the sessions that go ahead" {
  tab = open_day(small_day())
  tab.click(role(:tab, "Handouts"))
  tab.click("Copy as text")
  expect tab.copied() == """
    Test day

    10:00–11:15 Azure (Table 0)
    Ann runs it for Bo, Cy, Di.

    12:00–12:45 Bramble (Table 1)
    Bo runs it for Ann, Cy.
    """
}
