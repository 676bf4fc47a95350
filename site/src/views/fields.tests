import random
import test_tabs { BrowserTab, css, role }
import ../pages { has_total, locked_day, open_day, saved_day }
import ../rules/day { Audience }
import ../rules/fixtures { at, book, club }
import ../rules/plan { Plan }

with test_tabs

const forgotten = "If it has been played, that will be forgotten."
const all_three = "Azure at 10:00 is locked, and would lose Bo, Cy and Di. {forgotten}"

fn open_editor(tab: BrowserTab, view: Str, name: Str) {
  tab.click(role(:tab, view))
  tab.click("Edit {name}")
}

test "removing someone who has played at a locked session asks first, and is one step" {
  tab = open_day(locked_day())
  open_editor(tab, "People", "Di")
  tab.click("Remove")
  expect tab.is_visible(
    "{all_three} Instead, you could set a leaving time for Di, or mark them away."
  )
  tab.click(css("dialog:not(:has(input)) button", text: "Cancel"))
  tab.click("Cancel")
  expect tab.is_visible("Edit Di") and has_total(tab, 375) and saved_day(tab) == locked_day()
  expect tab.is_disabled("Undo")

  open_editor(tab, "People", "Di")
  tab.click("Remove")
  tab.click("Remove anyway")
  expect has_total(tab, 150) and tab.texts(css(".problem strong")) == ["Azure at 10:00"]
  tab.click("Undo")
  expect has_total(tab, 375) and tab.is_disabled("Undo")
}

// Six people have two sessions of each of three games. Most of those that go ahead are locked, so a
// locked one may need a lesson that isn't. They're added latest first.
fn partly_locked_day(edit rng: random.Rng) -> Day {
  var day = club(edit rng, 6, 3)
  for number in reverse 0..6 {
    (start, fewest) = (at(10) + 75 * number, rng.between(1, 3))
    audience = if number < 3 { Audience.anyone } else { Audience.all[rng.below(3)] }
    book(edit day, number % 3, start, (fewest, 3), audience: audience)
  }

  for sitting in Plan.of(day).schedule.sittings {
    if rng.below(4) == 0 { continue }
    var session = copy sitting.session
    session.lock(sitting.players)
    day.put_session(session)
  }

  day
}

type Change =
  | arrive_late
  | leave_early
  | go_away
  | remove_person
  | add_person
  | teach_longer
  | pass_game_on
  | add_past_player
  | remove_game
  | rename_table
  | remove_table

// Makes the change in its dialog, as far as pressing the button that would save it.
fn attempt(tab: BrowserTab, day: Day, change: Change, edit rng: random.Rng) {
  (name, game) = (day.people.values()[rng.below(6)].name, day.games.values()[rng.below(3)])
  match change {
    :arrive_late | :leave_early | :go_away | :remove_person => open_editor(tab, "People", name)
    :teach_longer | :pass_game_on | :add_past_player | :remove_game =>
      open_editor(tab, "Games", game.title)
    :rename_table | :remove_table => open_editor(tab, "Tables", "Table {rng.below(3)}")
    :add_person => {
      tab.click(role(:tab, "People"))
      tab.click("Add people")
    }
  }

  match change {
    :remove_person | :remove_game | :remove_table => return tab.click("Remove")
    :arrive_late => tab.type("Arrives", "13:15")
    :leave_early => tab.type("Leaves", "13:15")
    :go_away => tab.click("Away this meeting")
    :add_person => tab.type("Names", "Zed")
    :teach_longer => tab.type("Time to teach", "1 h")
    :pass_game_on => tab.type("Designer", name)
    :rename_table => tab.type("Name", "Porch")
    :add_past_player => {
      tab.type("Played it before today", day.people.values()[3 + rng.below(3)].name)
      tab.click(css("[role=listbox] [role=option]"))
    }
  }

  tab.click(css(".form-buttons .primary"))
}

// Goes through the day's sessions and people, and says who had a locked seat that they now lack.
fn sentences_for_lost_seats(before: Day, after: Day) -> List<Text> {
  (was, now) = (Plan.of(before).schedule, Plan.of(after).schedule)
  before.sessions.values()
    .sorted_by(it => it.start)
    .filter(it => it.is_locked)
    .filter_map(session => {
      names = before.people.values()
        .filter(it => was.sitting(session.id) is some(sitting) and sitting.players.has(it.id))
        .filter(it => not (now.sitting(session.id) is some(sitting) and sitting.players.has(it.id)))
        .map(it => it.name)
      listed = match names {
        [] => return none
        [only] => "{only}"
        [a, b] => "{a} and {b}"
        else => "{names[0]}, {names[1]} and {names[2]}"
      }

      some(
        "{before.game(session.game).title} at {clock.time_label(session.start)} is locked, and would lose {listed}"
      )
    })
}

test "no change to a person, a game or a table costs a locked seat that the host wasn't told of" {
  set_time_limit(5m)
  var rng = random.new(u64(each(0..4)))
  day = partly_locked_day(edit rng)
  tab = open_day(day)
  for change in Change.all {
    attempt(tab, day, change, edit rng)
    var question = ""
    if tab.count(css("dialog")) > 0 {
      expect saved_day(tab) == day
      question = tab.texts(css("dialog:not(:has(input)) p")).join("")
      tab.click(if tab.is_visible("Save anyway") { "Save anyway" } else { "Remove anyway" })
    }

    told =
      question.split('.').list().map(it => "{it.trim()}").filter(it => it.contains("is locked"))
    expect told == sentences_for_lost_seats(day, saved_day(tab)) and tab.count(css("dialog")) == 0
    if saved_day(tab) != day { tab.click("Undo") }
    expect saved_day(tab) == day and tab.is_disabled("Undo")
  }
}
