// What the host does once the cards are out, from end to end.
import test_tabs { BrowserTab, css, role }
import ./pages { add_person, click_all, hand_out_cards, has_total, names_told, open_day, open_file }
import ./pages { plan_next_meeting, save_to_file, saved_day, seats, set_leaving_time }
import ./pages { start_empty_day, switch_away, switch_lock, told }
import ./rules/day { Day, Seats }
import ./rules/fixtures { at, book, handed_out_day, one_table, requested_day, set_hours }

with test_tabs

const up_to_date: List<Text> = ["Every card is up to date."]
const as_handed_out: List<Text> = ["Cy Di Ed", "Cy Di", "Cy Di"]
const morning = "Azure at 10:00, Left"
const noon = "Bramble at 12:00, Right"
const afternoon = "Azure at 14:00, Left"

fn set_field(tab: BrowserTab, target: Str, field: Str, value: Str) {
  click_all(tab, "Tables", [target])
  tab.type(field, value)
  tab.click("Save")
}

fn is_as_handed_out(tab: BrowserTab) -> Bool {
  seats(tab) == as_handed_out and has_total(tab, 495) and told(tab) == up_to_date
}

test "the seats last through a reload and a file, until the cards are taken back" {
  set_time_limit(2m)
  tab = open_day(requested_day())
  hand_out_cards(tab)
  click_all(tab, "Tables", [morning, "Ask for Cy", "Ask for Di", "Ask for Ed", "Save"])
  for session in [noon, afternoon] {
    click_all(tab, "Tables", [session, "Ask for Cy", "Ask for Di", "Save"])
  }

  expect saved_day(tab) == handed_out_day() and is_as_handed_out(tab)
  tab.reload()
  expect is_as_handed_out(tab)

  file = save_to_file(tab)
  start_empty_day(tab)
  open_file(tab, file)
  expect is_as_handed_out(tab)

  click_all(tab, "Handouts", ["Take back"])
  expect told(tab) == [] and seats(tab)[0].contains("Bo") and seats(tab)[1].contains("Ann")
  tab.click("Undo")
  expect is_as_handed_out(tab)
  plan_next_meeting(tab)
  expect told(tab) == []
}

test "someone who's away leaves a spare seat, and has it again when they're back" {
  tab = open_day(handed_out_day())
  switch_away(tab, "Ed")
  expect seats(tab) == ["Cy Di", "Cy Di", "Cy Di"] and has_total(tab, 420)
  expect told(tab) == up_to_date
  switch_away(tab, "Ed")
  expect is_as_handed_out(tab)
}

test "a stand-in is told, has their card printed, and keeps the seat once that's handed out" {
  tab = open_day(handed_out_day())
  set_leaving_time(tab, "Di", "13:30")
  expect seats(tab) == ["Cy Di Ed", "Cy Di", "Cy Ed"] and has_total(tab, 495)
  line = "14:00–15:00, Azure, Left, you know it"
  expect told(tab) == ["Tell 2 people", "Di", "No longer {line}", "Ed", "Now {line}"]

  tab.click(role(:tab, "Handouts"))
  expect tab.texts(css("article:has(.badge) h2")) == ["Di", "Ed"]
  tab.click("Only changed cards")
  tab.set_printing(true)
  expect tab.texts(css("article h2")) == ["Di", "Ed"] and not tab.is_visible("Mark as handed out")
  tab.set_printing(false)

  tab.click("Mark as handed out")
  set_leaving_time(tab, "Di", "18:00")
  expect seats(tab) == ["Cy Di Ed", "Cy Di", "Cy Ed"] and told(tab) == up_to_date
}

test "a handed-out seat goes to someone who has to learn the game for a later session" {
  tab = open_day(handed_out_day())
  for name in ["Di", "Ed"] { set_leaving_time(tab, name, "13:30") }
  expect seats(tab) is ["Bo Cy Di" | "Bo Cy Ed", "Cy Di", "Bo Cy"]
  expect has_total(tab, 495)
}

test "a handed-out seat that's locked doesn't go to someone who has to learn the game" {
  tab = open_day(handed_out_day())
  switch_lock(tab, morning)
  expect is_as_handed_out(tab)
  for name in ["Di", "Ed"] { set_leaving_time(tab, name, "13:30") }
  expect seats(tab) == ["Cy Di Ed", "Cy Di"] and has_total(tab, 375)
  expect tab.texts(css(".why")) == ["Can't fill. Needs 2 experienced players, and has only 1."]
  expect names_told(tab) == ["Ann", "Cy", "Di"]
}

test "the seats follow a session that's moved, and a game that's removed is still named" {
  tab = open_day(handed_out_day())
  parts: List<(Text, Text)> = [("Bo", "you run it"), ("Cy", "new to you"), ("Di", "new to you")]
  (gone, now) = ("No longer 12:00–13:15, Bramble, Right", "Now 12:30–13:45, Bramble, Right")
  set_field(tab, noon, "Starts", "12:30")
  expect seats(tab) == as_handed_out and told(tab)[0] == "Tell 3 people"
  expect told(tab)[1..] == parts.flat_map(it => ["{it.0}", "{gone}, {it.1}", "{now}, {it.1}"])

  set_field(tab, "Bramble at 12:30, Right", "Starts", "12:00")
  set_field(tab, "Edit Left", "Name", "Porch")
  expect is_as_handed_out(tab)

  click_all(tab, "Games", ["Edit Bramble", "Remove", "Remove anyway"])
  expect has_total(tab, 345)
  expect told(tab)[1..] == parts.flat_map(it => ["{it.0}", "{gone}, {it.1}"])
}

test "a new first-impression test takes handed-out seats, but empties no handed-out session" {
  tab = open_day(handed_out_day())
  tab.click("New session")
  for (field, value) in [
    ("Game", "Bramble"), ("Table", "Right"), ("Starts", "10:00"), ("Most players", "2"),
  ] {
    tab.type(field, value)
  }

  tab.click("First impressions")
  tab.click("Add session")
  expect seats(tab) == ["Cy Di", "Cy Di", "Cy Di", "Ed Flo"] and has_total(tab, 570)
  expect names_told(tab) == ["Bo", "Ed", "Flo"]
  set_field(tab, "Bramble at 10:00, Right", "Fewest players", "3")
  expect is_as_handed_out(tab) and tab.texts(css(".problem strong")) == ["Bramble at 10:00"]
}

test "someone who's added takes spare seats, once that changes no other card" {
  tab = open_day(handed_out_day())
  click_all(tab, "Tables", [afternoon, "Anyone"])
  tab.type("Most players", "3")
  tab.click("Save")
  add_person(tab, "Gus")
  expect is_as_handed_out(tab)
  switch_away(tab, "Ed")
  expect seats(tab) == ["Cy Di Gus", "Cy Di", "Cy Di Gus"] and has_total(tab, 555)
  expect told(tab)[0] == "Tell 1 person" and names_told(tab) == ["Gus"]
}

test "someone who's asked for takes a handed-out seat, until the request is cleared" {
  tab = open_day(handed_out_day())
  click_all(tab, "Tables", [noon, "Ask for Ann", "Save"])
  expect (seats(tab), names_told(tab)) is (["Cy Di Ed", "Ann Cy", "Cy Di"], ["Ann", "Di"])
    | (["Cy Di Ed", "Ann Di", "Cy Di"], ["Ann", "Cy"])
  expect has_total(tab, 495)
  click_all(tab, "Tables", [noon, "Ask for Ann", "Save"])
  expect is_as_handed_out(tab)
}

// Cy leaves at 14:00, and Azure is at 10:00.
fn day_for_a_guest(range: (Seats, Seats)) -> Day {
  var day = one_table(3, 1)
  set_hours(edit day, 2, at(10), at(14))
  book(edit day, 0, at(10), range)
  day
}

// Zed is the last to be added, so Yan gets Zed's id.
fn open_with_yan_for_zed(day: Day) -> BrowserTab {
  tab = open_day(day)
  add_person(tab, "Zed")
  hand_out_cards(tab)
  click_all(tab, "People", ["Edit Zed", "Remove"])
  add_person(tab, "Yan")
  tab
}

test "a guest who replaces another, with the same hours, stands in" {
  var day = day_for_a_guest((2, 2))
  for hour in [12, 14] { book(edit day, 0, at(hour), (2, 2), audience: :experienced) }
  tab = open_with_yan_for_zed(day)
  for _ in 0..2 {
    expect seats(tab) == ["Bo Yan", "Bo Yan", "Bo Yan"]
    expect names_told(tab) == ["Yan"] and has_total(tab, 390)
    tab.reload()
  }
}

test "a guest who replaces another, with the same hours, takes a spare seat" {
  tab = open_with_yan_for_zed(day_for_a_guest((1, 3)))
  expect seats(tab) == ["Bo Cy Yan"] and names_told(tab) == ["Yan"] and has_total(tab, 225)
}
