import random
import test_tabs { BrowserTab, css }
import ../pages { away_switch, click_all, has_total, locked_day, open_day, open_editor, saved_day }
import ../pages { set_leaving_time }
import ../rules/day { Audience }
import ../rules/drawn_days { club }
import ../rules/fixtures { at, book, people, set_hours }
import ../rules/plan { Plan }

with test_tabs

const forgotten = "If it has been played, that will be forgotten."
const all_three = "Azure at 10:00 is locked, and would lose Bo, Cy and Di. {forgotten}"

fn question(tab: BrowserTab) -> Text { tab.texts(css("dialog:not(:has(input)) p")).join("") }

test "removing someone who has played at a locked session asks first, and is one step" {
  tab = open_day(locked_day())
  open_editor(tab, "People", "Di")
  tab.click("Remove")
  expect question(tab)
    == "{all_three} Instead, you could set a leaving time for Di, or mark them away."
  tab.click(css("dialog:not(:has(input)) button", text: "Cancel"))
  tab.click("Cancel")
  expect tab.is_visible("Edit Di") and has_total(tab, 375) and saved_day(tab) == locked_day()
  expect tab.is_disabled("Undo")

  open_editor(tab, "People", "Di")
  tab.click("Remove")
  tab.click("Remove anyway")
  expect has_total(tab, 150) and tab.texts(css(".problem strong")) == ["Azure at 10:00"]
  tab.click("Undo")
  expect has_total(tab, 375) and tab.is_disabled("Undo")
}

test "an earlier leaving time is asked about only if it's before the locked session ends" {
  tab = open_day(locked_day())
  set_leaving_time(tab, "Di", "12:00")
  expect tab.count(css("dialog")) == 0 and has_total(tab, 375)
  set_leaving_time(tab, "Di", "11:00")
  expect question(tab) == all_three

  // The dialog is still there, with what was typed.
  tab.press("escape")
  tab.click("Save")
  tab.click("Save anyway")
  expect has_total(tab, 150)
}

test "if the others can go ahead, only the one who leaves is named" {
  tab = open_day(locked_day(fewest: 2))
  set_leaving_time(tab, "Di", "11:00")
  expect question(tab) == "Azure at 10:00 is locked, and would lose Di. {forgotten}"
  tab.click("Save anyway")
  expect has_total(tab, 300)
}

fn open_with_di_leaving_just_after() -> BrowserTab {
  var day = locked_day()
  set_hours(edit day, 3, at(10), at(11, minute: 15))
  open_day(day)
}

test "a longer teaching time is asked about, if a locked player can't stay for it" {
  tab = open_with_di_leaving_just_after()
  open_editor(tab, "Games", "Azure")
  tab.type("Time to teach", "30 min")
  tab.click("Save")
  expect question(tab) == all_three
  tab.click("Save anyway")
  expect has_total(tab, 180)
}

test "a table's sessions and its locked seats are in one question" {
  tab = open_with_di_leaving_just_after()
  open_editor(tab, "Tables", "Table 0")
  tab.click("Remove")
  expect question(tab) == "This also removes 2 sessions. {all_three}"
  tab.click("Remove anyway")
  expect tab.count(css("dialog")) == 0 and saved_day(tab).tables.is_empty()
}

test "a later lock that needs the lost lesson is named too" {
  var day = locked_day()
  var later = copy day.session(book(edit day, 0, at(12), (1, 1), audience: :experienced))
  later.lock(people([1]))
  tab = open_day(day.with_sessions([later]))
  set_leaving_time(tab, "Di", "11:00")
  expect question(tab)
    == "Azure at 10:00 is locked, and would lose Bo, Cy and Di. Azure at 12:00 is locked, and would lose Bo. If they have been played, that will be forgotten."
}

test "nothing is asked about a seat that isn't locked, or when a session itself is changed" {
  tab = open_day(locked_day())
  open_editor(tab, "People", "Ed")
  tab.click("Remove")
  expect tab.count(css("dialog")) == 0 and has_total(tab, 225)
  tab.click("Azure at 10:00, Table 0")
  tab.type("Fewest players", "4")
  tab.click("Save")
  expect tab.count(css("dialog")) == 0 and has_total(tab, 150)
}

// Six people have two sessions of each of three games. Most of those that go ahead are locked, so a
// locked one may need a lesson that isn't. They're added latest first.
fn partly_locked_day(edit rng: random.Rng) -> Day {
  var day = club(edit rng, 6, 3)
  for number in reverse 0..6 {
    (start, fewest) = (at(10) + 75 * number, rng.between(1, 3))
    audience = if number < 3 { Audience.anyone } else { Audience.all[rng.below(3)] }
    book(edit day, number % 3, start, (fewest, 3), audience: audience)
  }

  for sitting in Plan.of(day).schedule.sittings {
    if rng.below(4) == 0 { continue }
    var session = copy sitting.session
    session.lock(sitting.players)
    day.put_session(session)
  }

  day
}

type Change =
  | arrive_late
  | leave_early
  | go_away
  | remove_person
  | add_person
  | teach_longer
  | pass_game_on
  | add_past_player
  | remove_game
  | rename_table
  | remove_table

// Makes the change in its dialog, as far as pressing the button that would save it.
fn attempt(tab: BrowserTab, day: Day, change: Change, edit rng: random.Rng) {
  (name, game) = (day.people.values()[rng.below(6)].name, day.games.values()[rng.below(3)])
  match change {
    :arrive_late | :leave_early | :go_away | :remove_person => open_editor(tab, "People", name)
    :teach_longer | :pass_game_on | :add_past_player | :remove_game =>
      open_editor(tab, "Games", game.title)
    :rename_table | :remove_table => open_editor(tab, "Tables", "Table {rng.below(3)}")
    :add_person => click_all(tab, "People", ["Add people"])
  }

  match change {
    :remove_person | :remove_game | :remove_table => return tab.click("Remove")
    :arrive_late => tab.type("Arrives", "13:15")
    :leave_early => tab.type("Leaves", "13:15")
    :go_away => tab.click(away_switch)
    :add_person => tab.type("Names", "Zed")
    :teach_longer => tab.type("Time to teach", "1 h")
    :pass_game_on => tab.type("Designer", name)
    :rename_table => tab.type("Name", "Porch")
    :add_past_player => {
      fresh = day.people.values().filter(it => not game.was_known_by(it.id))
      tab.type("Played it before today", fresh[rng.below(fresh.size)].name)
      tab.click(css("[role=listbox] [role=option]"))
    }
  }

  tab.click(css(".form-buttons .primary"))
}

// Goes through the day's sessions and people, and says who had a locked seat that they now lack.
fn sentences_for_lost_seats(before: Day, after: Day) -> List<Text> {
  (was, now) = (Plan.of(before).schedule, Plan.of(after).schedule)
  before.sessions.values()
    .sorted_by(it => it.start)
    .filter(it => it.is_locked)
    .filter_map(session => {
      names = before.people.values()
        .filter(it => was.sitting(session.id) is some(sitting) and sitting.players.has(it.id))
        .filter(it => not (now.sitting(session.id) is some(sitting) and sitting.players.has(it.id)))
        .map(it => it.name)
      listed = match names {
        [] => return none
        [only] => "{only}"
        [a, b] => "{a} and {b}"
        else => "{names[0]}, {names[1]} and {names[2]}"
      }

      some(
        "{before.game(session.game).title} at {clock.time_label(session.start)} is locked, and would lose {listed}"
      )
    })
}

test "no change to a person, a game or a table costs a locked seat that the host wasn't told of" {
  set_time_limit(5m)
  var rng = random.new(u64(each(0..4)))
  day = partly_locked_day(edit rng)
  tab = open_day(day)
  for change in Change.all {
    attempt(tab, day, change, edit rng)
    asked = question(tab)
    if tab.count(css("dialog")) > 0 {
      expect saved_day(tab) == day
      tab.click(if tab.is_visible("Save anyway") { "Save anyway" } else { "Remove anyway" })
    }

    told = asked.split('.').list().map(it => "{it.trim()}").filter(it => it.contains("is locked"))
    expect told == sentences_for_lost_seats(day, saved_day(tab)) and tab.count(css("dialog")) == 0
    if saved_day(tab) != day { tab.click("Undo") }
    expect saved_day(tab) == day and tab.is_disabled("Undo")
  }
}
