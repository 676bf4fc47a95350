import json
import ./day { GameId, TableId }
import ./fixtures { hand_out, handed_out_day, people, requested_day, set_away, set_hours }
import ./next_day
import ./plan { Plan }

fn words(lines: [Line]) -> List<Text> {
  lines.map(it => "{it.span.label()} {it.title}, {it.table_name}, {it.part.label}")
}

test "everyone who isn't away is handed a card, even an empty one" {
  var day = requested_day()
  set_away(edit day, 4)
  day = hand_out(day)
  expect day.handouts?.cards.keys() == people([0, 1, 2, 3, 5])
  expect words(day.card_held_by(PersonId(2))) == [
    "10:00–11:15 Azure, Left, new to you",
    "12:00–13:15 Bramble, Right, new to you",
    "14:00–15:00 Azure, Left, you know it",
  ]
  expect hand_out(fixtures.room(3)).handouts?.cards.values() == [[], [], []]
}

test "the cards are saved with the day, but an older day and the next meeting have none" {
  day = handed_out_day()
  expect json.try_decode<Day>(json.encode(day)) == day
  older = json.encode(requested_day())
  expect not older.contains("handouts") and json.decode<Day>(older).handouts is none
  expect next_day.after(Plan.of(day).schedule).handouts is none
}

test "a saved day is refused if a stranger holds one of its cards" {
  saved = json.encode(handed_out_day())
  expect json.try_decode<Day>(saved.replace(`"cards":[[0,`, `"cards":[[99,`)) is none
}

test "the id of something that's gone isn't given out again while it's on a card" {
  var day = handed_out_day()
  last = day.sessions_in_order()[2].id
  day.remove_session(last)
  expect day.unused_id() == Int(last) + 1
  day.take_back()
  expect day.unused_id() == Int(last)
}

test "someone who takes a removed person's id doesn't get their card" {
  var day = handed_out_day()
  day.remove_person(PersonId(4))
  set_hours(edit day, 4, 600, 1080)
  expect day.handouts?.cards.keys() == people([0, 1, 2, 3, 5])
}
