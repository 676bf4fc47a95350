// What the page tests share: days to open, the host's steps, and ways to read the page back.
import json
import test_tabs { BrowserTab, css, open_blank_tab, role }
import ./rules/day { Day, Seats }
import ./rules/fixtures { at, book, people, room, set_hours, set_known_by }

pub const lock_switch = "Lock it, and all sessions that start before it ends"
pub const away_switch = "Away this meeting"

// This day has only one possible seating, so its figures can be worked out by hand.
// - Ann's Azure runs 10:00–11:15 for Bo, Cy and Di, who all have to be taught.
// - Bo's Bramble runs 12:00–12:45 for Ann and Cy, who know it.
// - Cy's Comet needs three newcomers at 15:00, but Di has left at 14:30.
pub fn small_day() -> Day {
  var day = room(4)
  set_hours(edit day, 3, at(10), at(14, minute: 30))
  set_known_by(edit day, 1, [0, 2])
  book(edit day, 0, at(10), (3, 4))
  book(edit day, 1, at(12), (2, 2), audience: :experienced, play_minutes: 45)
  book(edit day, 2, at(15), (3, 3), audience: :newcomers)
  day
}

// Ann's Azure is the only game, and there's one table.
// - At 10:00 there's a session for exactly 3, which is locked with Bo, Cy and Di.
// - At 14:00 there's one for exactly 2 newcomers, who are Ed and Flo.
pub fn locked_day(fewest: Seats = 3) -> Day {
  var day = room(6, games: 1)
  var morning = copy day.session(book(edit day, 0, at(10), (fewest, 3)))
  morning.lock(people([1, 2, 3]))
  book(edit day, 0, at(14), (2, 2), audience: :newcomers)
  day.with_sessions([morning])
}

pub fn open_day(day: Day) -> BrowserTab {
  tab = open_blank_tab()
  tab.resize(1400, 1100)
  tab.store(:local, "day", json.encode(day))
  tab.visit("/")
  tab
}

// Points at the middle of one of the small day's three tables, where an hour is 104 pixels.
pub fn point(tab: BrowserTab, column: Int, time: Int) {
  width = tab.bounding_box(css("#surface")).width / 3.0
  tab.point_at(css("#surface"), (F64(column) + 0.5) * width, F64(time - at(10)) * 104.0 / 60.0)
}

pub fn click_all(tab: BrowserTab, view: Str, targets: [Text]) {
  tab.click(role(:tab, view))
  for target in targets { tab.click(target) }
}

pub fn open_editor(tab: BrowserTab, view: Str, name: Str) { click_all(tab, view, ["Edit {name}"]) }

pub fn add_person(tab: BrowserTab, name: Str) {
  click_all(tab, "People", ["Add people"])
  tab.type("Names", name)
  tab.click("Add them")
}

pub fn set_leaving_time(tab: BrowserTab, name: Str, time: Str) {
  open_editor(tab, "People", name)
  tab.type("Leaves", time)
  tab.click("Save")
}

pub fn switch_away(tab: BrowserTab, name: Str) {
  click_all(tab, "People", ["Edit {name}", away_switch, "Save"])
}

pub fn switch_lock(tab: BrowserTab, session: Str) {
  click_all(tab, "Tables", [session, lock_switch, "Save"])
}

pub fn hand_out_cards(tab: BrowserTab) { click_all(tab, "Handouts", ["Mark as handed out"]) }

// Chooses an item of the Day menu.
pub fn choose(tab: BrowserTab, item: Str) {
  tab.click("Day")
  tab.click(item)
}

pub fn plan_next_meeting(tab: BrowserTab) { replace_day(tab, "Plan the next meeting…") }

pub fn start_empty_day(tab: BrowserTab) { replace_day(tab, "Start an empty day…") }

pub fn load_sample(tab: BrowserTab) { replace_day(tab, "Load the sample…") }

fn replace_day(tab: BrowserTab, item: Str) {
  choose(tab, item)
  tab.click("Replace it")
}

// Returns what the file holds.
pub fn save_to_file(tab: BrowserTab) -> List<u8> {
  choose(tab, "Save to a file")
  tab.downloads()[0].body
}

pub fn open_file(tab: BrowserTab, contents: [u8]) {
  choose(tab, "Open a file…")
  drop_file(tab, contents)
}

pub fn drop_file(tab: BrowserTab, contents: [u8]) {
  tab.add_file("day.json", "application/json", contents)
  tab.drop_files(css(".drop-zone"), ["day.json"])
}

// Returns each card's start and end, in the order that the sessions were added.
pub fn times(tab: BrowserTab) -> List<Text> {
  tab.texts(css(".session-card .when")).map(line => "{line.cut(' ').0}")
}

pub fn saved_day(tab: BrowserTab) -> Day {
  json.try_decode<Day>(tab.stored(:local, "day") else "") else panic("a day is saved")
}

// Whether the Tables tab shows that these minutes are given, and as many received.
pub fn has_total(tab: BrowserTab, minutes: Int) -> Bool {
  tab.click(role(:tab, "Tables"))
  written = minutes.with_commas()
  tab.texts(css(".totals dd")).last() == "{written} received = {written} given"
}

// Returns the heading of the list of who to tell, and then each name and line in it.
pub fn told(tab: BrowserTab) -> List<Text> {
  tab.click(role(:tab, "Tables"))
  tab.texts(css(".tell :is(h2, h3, p)"))
}

pub fn names_told(tab: BrowserTab) -> List<Text> {
  tab.click(role(:tab, "Tables"))
  tab.texts(css(".tell h3"))
}

// Returns the players of each session that goes ahead, in the order that those were added.
pub fn seats(tab: BrowserTab) -> List<Text> {
  tab.click(role(:tab, "Tables"))
  tab.texts(css(".session-card .tokens"))
    .map(it => it.replace(" (new)", "").replace(" 1 spare", ""))
}

// Returns what the card of each session that can't fill says, in the order that those were added.
pub fn reasons(tab: BrowserTab) -> List<Text> {
  tab.click(role(:tab, "Tables"))
  tab.texts(css(".why")).map(it => it.replace("Can't fill. ", ""))
}

pub fn lock_count(tab: BrowserTab) -> Int {
  tab.click(role(:tab, "Tables"))
  tab.count(css("[aria-label='Seats locked']"))
}

// Returns each designer's balance, as it's written.
pub fn balances(tab: BrowserTab) -> List<Text> {
  tab.click(role(:tab, "Tables"))
  tab.texts(css(".net")).map(it => it.replace(" min", ""))
}

pub fn carried(tab: BrowserTab) -> List<Text> {
  tab.click(role(:tab, "Tables"))
  tab.texts(css(".carried")).map(it => it.replace(" carried over", ""))
}

// Returns the marks beside the balances, each as in "Ann up 75".
pub fn marks(tab: BrowserTab) -> List<Text> {
  tab.click(role(:tab, "Tables"))
  tab.texts(css(".who:has(.shift) :is(.name, .shift)")).chunks(2).map(it => it.join(" "))
}
