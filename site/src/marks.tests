// When balances are marked "up" and "down".
import json
import test_tabs { BrowserTab, css, role }
import ./pages { add_person, click_all, has_total, open_day }
import ./rules/day { Day }
import ./rules/fixtures { empty_morning }

with test_tabs

fn marks(tab: BrowserTab) -> List<Text> {
  tab.click(role(:tab, "Tables"))
  tab.texts(css(".who:has(.shift) :is(.name, .shift)")).chunks(2).map(it => it.join(" "))
}

fn load_sample(tab: BrowserTab) {
  click_all(tab, "Tables", ["Day", "Load the sample…", "Replace it"])
}

fn open_file(tab: BrowserTab, day: Day) {
  tab.add_file("day.json", "application/json", json.encode(day).bytes)
  click_all(tab, "Tables", ["Day", "Open a file…"])
  tab.drop_files(css(".drop-zone"), ["day.json"])
}

test "nobody is marked against another day's people, and the next change marks as usual" {
  tab = open_day(empty_morning())
  load_sample(tab)
  expect marks(tab) == [] and has_total(tab, 2070)
  for (step, total) in [("Undo", 150), ("Redo", 2070)] {
    tab.click(step)
    expect marks(tab) == [] and has_total(tab, total)
  }

  open_file(tab, empty_morning())
  expect marks(tab) == [] and has_total(tab, 150)
  add_person(tab, "Di")
  expect marks(tab) == ["Ann down 225", "Bo up 75"]
}
