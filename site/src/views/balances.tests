import test_tabs { css }
import ../pages { open_day, small_day }
import ../rules/day { Day, GameId, Person, PersonId }
import ../rules/fixtures { at, book, first_meeting, next_meeting, owing, room }

with test_tabs

test "each designer's minutes are shown, and the totals match" {
  tab = open_day(small_day())
  expect tab.texts(css(".balances .name")) == ["Ann", "Bo", "Cy"]
  expect tab.texts(css(".given")) == ["45 given", "75 given", "120 given"]
  expect tab.texts(css(".received")) == ["225 received", "90 received", "0 received"]
  expect tab.texts(css(".net")) == ["−180 min", "−15 min", "+120 min"]
  expect tab.texts(css(".totals dd")) == ["75", "315 received = 315 given"]
}

test "the bars share one scale" {
  tab = open_day(small_day())
  widths = tab.bounding_boxes(css(".balances li:not(:last-child) .bar")).map(box => box.width)
  expect widths.map(width => (225.0 * width / widths[0]).round()) == [225.0, 45.0, 90.0, 75.0]
}

test "the sessions that can't fill are counted and named" {
  tab = open_day(small_day())
  expect tab.texts(css(".trouble h2")) == ["1 of 3 sessions can't fill"]
  expect tab.texts(css(".problem strong")) == ["Comet at 15:00"]
}

test "a day with no sessions has nothing to balance" {
  tab = open_day(room(3))
  expect tab.texts(css(".totals dd")) == ["0", "0 received = 0 given"]
  expect tab.is_visible("No sessions yet")
}

// After the first meeting, Ann runs Azure for an hour, for Bo, Cy and Di.
fn second_meeting() -> Day {
  var day = next_meeting(first_meeting())
  book(edit day, 0, at(10), (3, 3))
  day
}

test "each figure is the carried minutes plus today's, and so is each bar" {
  tab = open_day(second_meeting())
  expect tab.texts(css(".given")) == ["75 given", "105 given", "180 given"]
  expect tab.texts(css(".received")) == ["315 received", "225 received", "0 received"]
  expect tab.texts(css(".net")) == ["−240 min", "−120 min", "+180 min"]
  expect tab.texts(css(".carried"))
    == ["−60 carried over", "−180 carried over", "+120 carried over"]
  expect tab.texts(css(".totals :is(dt, dd)"))
    == ["Given by players with no game", "180", "In all", "540 received = 540 given"]
  widths = tab.bounding_boxes(css(".balances li:not(:last-child) .bar")).map(box => box.width)
  expect widths.map(width => (21.0 * width / widths[0]).round()) == [21.0, 5.0, 15.0, 7.0]
}

test "a designer who came out even isn't said to have carried anything over" {
  var day = room(3)
  for game in [0, 1] { book(edit day, game, at(10 + 2 * game), (1, 1)) }
  tab = open_day(next_meeting(day))
  expect tab.texts(css(".given")) == ["75 given", "75 given", "0 given"]
  expect tab.count(css(".carried")) == 0
}

test "the lines still add up once a designer has no game, or has been removed" {
  var day = next_meeting(first_meeting())
  day.remove_game(GameId(0))
  day.remove_person(PersonId(1))
  tab = open_day(day)
  expect tab.texts(css(".balances .side")) == ["0 received", "120 given"]
  expect tab.texts(css(".totals :is(dt, dd)")).chunks(2).map(it => it.join(": ")) == [
    "Given by players with no game: 195",
    "Received by players with no game: 135",
    "Given by people since removed: 45",
    "Received by people since removed: 225",
    "In all: 360 received = 360 given",
  ]
}

test "on a phone, what's carried over has one whole line, even under a long name" {
  var day = second_meeting()
  day.put_person(Person { ..day.person(PersonId(0)), name: "Annabel ".repeat(8) })
  tab = open_day(day)
  tab.resize(320, 700)
  (name, line) = (tab.bounding_boxes(css(".who"))[0], tab.bounding_boxes(css(".carried"))[0])
  expect line.y >= name.y + name.height and 16.0 <= line.height < 24.0
  expect not tab.overflows_horizontally(css("html"))
}

test "after many meetings, a bar's figure still has one line, inside the panel" {
  tab = open_day(owing(room(3), [(0, 123_456)], to: 1))
  tab.resize(360, 700)
  panel = tab.bounding_box(css(".panel:has(.balances)"))
  expect tab.bounding_boxes(css(".bar + span")).all(box => {
    box.height < 16.0 and panel.x < box.x and box.x + box.width < panel.x + panel.width
  })
}
