import test_tabs { BrowserTab, css, role }
import ../pages { open_day, small_day, times }

with test_tabs

fn open_games() -> BrowserTab {
  tab = open_day(small_day())
  tab.click(role(:tab, "Games"))
  tab
}

test "each game counts who knew it, who learns it and who's left" {
  tab = open_games()
  counts = tab.texts(css(".crowd h3")).map(line => "{line.cut(':').1 else ""}")

  // Comet's session can't fill, so it teaches nobody.
  expect counts.join("") == " 0 3 0 2 0 1 0 0 3"
  expect tab.texts(css("article:nth-child(2) .token")) == ["Ann", "Cy", "Di (new)"]
}

test "a game's teaching time and past players change its sessions" {
  tab = open_games()
  tab.click("Edit Azure")
  tab.type("Time to teach", "30 min")
  tab.type("Played it before today", "cy")
  tab.click(css("[role=listbox] [role=option]"))
  tab.click("Save")
  tab.click(role(:tab, "Tables"))
  expect times(tab)[0] == "10:00–11:30"
  expect tab.texts(css(".session-card .token"))[..3] == ["Bo (new)", "Cy", "Di (new)"]
}

test "adding a past player doesn't make the page forget that the designer has played it" {
  tab = open_games()
  tab.click("Edit Bramble")
  tab.type("Designer", "Ann")
  tab.type("Played it before today", "di")
  tab.click(css("[role=listbox] [role=option]"))
  tab.type("Designer", "Bo")
  tab.click("Save")
  expect tab.texts(css("article:nth-child(2) .token")) == ["Ann", "Cy", "Di"]
  expect tab.texts(css("header + .crowd h3"))[1] == "Played it before: 3"
}

test "a new game needs a name of its own, and makes its designer one of those with a balance" {
  tab = open_games()
  tab.click("New game")
  tab.type("Name", "comet ")
  tab.click("Add game")
  expect tab.is_visible("“comet” is already in use.")
  tab.type("Name", "Dune Buggy")
  tab.click("Add game")
  tab.click(role(:tab, "Tables"))
  expect tab.texts(css(".balances .name")) == ["Ann", "Bo", "Cy", "Di"]
}

test "a game's sessions are removed with it" {
  tab = open_games()
  tab.click("Edit Bramble")
  tab.click("Remove")
  tab.click("Remove anyway")
  tab.click(role(:tab, "Tables"))
  expect tab.texts(css(".title")) == ["Azure", "Comet"]
}
