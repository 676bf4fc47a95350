import test_tabs { css, role }
import ../pages { open_day, point, small_day, told }
import ../rules/day { GameId, Person, PersonId, Session, Table, TableId }
import ../rules/fixtures { at, hand_out, handed_out_day }

with test_tabs

test "there's a list only while cards are out" {
  expect told(open_day(small_day())) == []
  expect told(open_day(hand_out(small_day()))) == ["Every card is up to date."]
}

test "the list follows a drag, and goes back with it" {
  tab = open_day(hand_out(small_day()))
  point(tab, 1, at(12, minute: 20))
  tab.pointer_down()
  point(tab, 2, at(13, minute: 20))
  expect tab.texts(css(".tell :is(h2, h3)")) == ["Tell 3 people", "Ann", "Bo", "Cy"]
  expect tab.texts(css(".tell p"))[..2] == [
    "No longer 12:00–12:45, Bramble, Table 1, you know it",
    "Now 13:00–13:45, Bramble, Table 2, you know it",
  ]
  tab.press("escape")
  expect tab.texts(css(".tell h2")) == ["Every card is up to date."]
}

test "the list is still there once the last game is gone, and the board with it" {
  var day = handed_out_day()
  for game in 0..2 { day.remove_game(GameId(game)) }
  expect told(open_day(day))[..4] == [
    "Tell 5 people",
    "Ann",
    "No longer 10:00–11:15, Azure, Left, you run it",
    "No longer 14:00–15:00, Azure, Left, you run it",
  ]
}

test "the list and the changed cards fit a phone, even with long names" {
  var day = handed_out_day()
  day.put_person(Person { ..day.person(PersonId(2)), name: "Cy".repeat(30) })
  day.put_table(Table { id: TableId(0), name: "Left".repeat(15) })
  day.remove_table(TableId(1))
  day = day.with_sessions([Session { ..day.sessions_in_order()[1], start: at(15) }])
  tab = open_day(day)
  tab.resize(360, 800)
  expect told(tab)[0] == "Tell 4 people"
  expect not tab.overflows_horizontally(css("html"))
    and not tab.overflows_horizontally(css(".tell"))
  tab.click(role(:tab, "Handouts"))
  expect tab.count(css(".badge")) == 4 and not tab.overflows_horizontally(css("html"))
}
