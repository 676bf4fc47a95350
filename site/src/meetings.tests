// What the host does at the meeting after the first, from end to end.
import test_tabs { BrowserTab, css, role }
import ./pages { add_person, balances, carried, choose, click_all, hand_out_cards, has_total }
import ./pages { load_sample, open_day, open_editor, open_file, plan_next_meeting, save_to_file }
import ./pages { seats, set_leaving_time, start_empty_day, switch_away, times, told }
import ./rules/fixtures { first_meeting }

with test_tabs

const from_the_first: List<Text> = ["−60", "−180", "+120"]

fn open_second_meeting() -> BrowserTab {
  tab = open_day(first_meeting())
  expect has_first_figures(tab)
  plan_next_meeting(tab)
  tab
}

fn has_totals(tab: BrowserTab, from_guests: Int, in_all: Int) -> Bool {
  has_total(tab, in_all) and tab.texts(css(".totals dd"))[0] == "{from_guests}"
}

fn has_first_figures(tab: BrowserTab) -> Bool {
  has_totals(tab, 120, 360)
    and balances(tab) == from_the_first
    and tab.texts(css(".given")) == ["75 given", "45 given", "120 given"]
    and tab.texts(css(".received")) == ["135 received", "225 received", "0 received"]
}

fn expect_all_carried_over(tab: BrowserTab) {
  expect has_first_figures(tab) and carried(tab) == from_the_first
  expect times(tab) == [] and tab.count(css(".shift")) == 0
  tab.click(role(:tab, "People"))
  expect tab.texts(css("tbody tr > :nth-child(n + 4)")) == List<Text>.filled(8, "0 min")
}

fn can_clear(tab: BrowserTab) -> Bool {
  tab.click("Day")
  is_disabled = tab.is_disabled("Clear carried minutes")
  tab.press("escape")
  not is_disabled
}

fn add_session(tab: BrowserTab, game: Str, players: Str) {
  click_all(tab, "Tables", ["New session"])
  tab.type("Game", game)
  tab.type("Starts", "10:00")
  for field in ["Fewest players", "Most players"] { tab.type(field, players) }
  tab.click("Add session")
}

// Di is away, and Comet is at 10:00 for one player.
fn open_with_comet() -> BrowserTab {
  tab = open_second_meeting()
  switch_away(tab, "Di")
  add_session(tab, "Comet", "1")
  tab
}

test "the next meeting starts with the same figures, which last through a reload and a file" {
  set_time_limit(2m)
  tab = open_second_meeting()
  expect_all_carried_over(tab)
  tab.reload()
  expect_all_carried_over(tab)

  file = save_to_file(tab)
  start_empty_day(tab)
  expect not can_clear(tab)
  open_file(tab, file)
  expect has_first_figures(tab) and carried(tab) == from_the_first
  tab.reload()
  expect_all_carried_over(tab)
}

test "Undo brings back the first meeting, and the sample has nothing carried over" {
  tab = open_second_meeting()
  tab.click("Undo")
  expect times(tab).size == 2 and has_first_figures(tab)
  expect not tab.screen().contains("carried over") and not can_clear(tab)
  tab.click("Redo")
  expect tab.screen().contains("carried over") and can_clear(tab)
  expect_all_carried_over(tab)
  load_sample(tab)
  expect not tab.screen().contains("carried over") and has_total(tab, 2070)
}

test "today's minutes go on top, and are carried over in their turn" {
  tab = open_second_meeting()
  add_session(tab, "Azure", "3")
  expect seats(tab) == ["Bo Cy Di"] and times(tab) == ["10:00–11:00"]
  expect tab.texts(css(".shift")) == ["down 180", "up 60", "up 60"]
  expect balances(tab) == ["−240", "−120", "+180"] and carried(tab) == from_the_first
  expect has_totals(tab, 180, 540)
  for _ in 0..2 {
    plan_next_meeting(tab)
    expect balances(tab) == ["−240", "−120", "+180"] and carried(tab) == balances(tab)
    expect has_totals(tab, 180, 540)
  }
}

test "the seat goes to the one who owes the most, until the carried minutes are cleared" {
  tab = open_with_comet()
  expect seats(tab) == ["Bo"] and balances(tab) == ["−60", "−105", "+45"]
  expect has_totals(tab, 120, 435)
  choose(tab, "Clear carried minutes")
  expect seats(tab) == ["Ann"] and balances(tab) == ["+75", "0", "−75"] and has_total(tab, 75)
  tab.click("Undo")
  expect seats(tab) == ["Bo"] and has_total(tab, 435)
}

test "a request comes before what's owed, and so does a leaving time" {
  tab = open_with_comet()
  if each(true, false) {
    click_all(tab, "Tables", ["Comet at 10:00, Table 0", "Ask for Ann", "Save"])
  } else {
    set_leaving_time(tab, "Bo", "11:00")
  }

  expect seats(tab) == ["Ann"] and balances(tab)[..2] == ["+15", "−180"] and has_total(tab, 435)
}

test "a handed-out seat stays when the carried minutes are cleared" {
  tab = open_with_comet()
  hand_out_cards(tab)
  choose(tab, "Clear carried minutes")
  expect seats(tab) == ["Bo"] and told(tab) == ["Every card is up to date."]
  expect balances(tab)[..2] == ["0", "+75"] and has_total(tab, 75)
}

test "a debt doesn't take someone who had no card from a first-impression test" {
  tab = open_second_meeting()
  set_leaving_time(tab, "Ann", "12:00")
  switch_away(tab, "Bo")
  click_all(tab, "Tables", ["New session", "First impressions"])
  for (field, value) in [
    ("Game", "Comet"), ("Starts", "14:00"), ("Fewest players", "1"), ("Most players", "2"),
  ] {
    tab.type(field, value)
  }

  tab.click("Add session")
  hand_out_cards(tab)
  switch_away(tab, "Bo")
  add_session(tab, "Comet", "1")
  expect seats(tab) == ["Bo Di", "Ann"] and has_total(tab, 585)
}

fn add_game(tab: BrowserTab, title: Str, designer: Str) {
  click_all(tab, "Games", ["New game"])
  tab.type("Name", title)
  tab.type("Designer", designer)
  tab.click("Add game")
}

test "carried minutes stay with a person who gets a game or a new name, and a new one has none" {
  tab = open_second_meeting()
  with_di: List<Text> = from_the_first + ["+120"]
  add_game(tab, "Dune", "Di")
  expect balances(tab) == with_di and carried(tab) == with_di and has_totals(tab, 0, 360)

  add_person(tab, "Ed")
  add_game(tab, "Ember", "Ed")
  expect balances(tab) == with_di + ["0"] and carried(tab) == with_di and has_total(tab, 360)

  open_editor(tab, "People", "Bo")
  tab.type("Name", "Boris")
  tab.type("Arrives", "11:00")
  tab.click("Save")
  expect carried(tab) == with_di and has_total(tab, 360)
  expect tab.texts(css(".balances li:has(.carried) .name")) == ["Ann", "Boris", "Cy", "Di"]
}
