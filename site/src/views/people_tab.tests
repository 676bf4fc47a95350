import test_tabs { BrowserTab, css, role }
import ../pages { open_day, small_day }

with test_tabs

fn open_people() -> BrowserTab {
  tab = open_day(small_day())
  tab.click(role(:tab, "People"))
  tab
}

fn cells(tab: BrowserTab, position: Int) -> List<Text> {
  tab.texts(css("tbody tr > :nth-child({position})"))
}

test "each person has their hours, their games and their minutes" {
  tab = open_people()
  expect cells(tab, 2) == ["10:00–18:00", "10:00–18:00", "10:00–18:00", "10:00–14:30"]
  expect cells(tab, 4) == ["45 min", "75 min", "120 min", "75 min"]
  expect cells(tab, 5) == ["225 min", "90 min", "0 min", "0 min"]
  expect tab.texts(css(".running")) == ["Azure", "Bramble"] and tab.count(css(".stop")) == 7

  line = tab.bounding_boxes(css(".timeline"))[1]
  block = tab.bounding_boxes(css(".running"))[1]
  minutes = [block.x - line.x, block.width].map(pixels => (480.0 * pixels / line.width).round())
  expect minutes == [120.0, 45.0]
}

test "someone who stays longer fills the late table" {
  tab = open_people()
  tab.click("Edit Di")
  tab.type("Leaves", "16:15")
  tab.click("Save")
  expect cells(tab, 5) == ["225 min", "90 min", "225 min", "0 min"]
}

test "a list of names is added at once, after its mistakes are mended" {
  tab = open_people()
  tab.click("Add people")
  tab.click("Add them")
  expect tab.is_visible("Enter a name.")
  tab.type("Names", "Ed, bo")
  tab.click("Add them")
  expect tab.is_visible("“bo” is already in use.")
  tab.type("Names", "Ed, Flo")
  tab.type("Arrives", "18:00")
  tab.click("Add them")
  expect tab.is_visible("The leaving time has to be after the arrival.")
  tab.type("Arrives", "12:00")
  tab.click("Add them")
  expect cells(tab, 1) == ["Ann", "Bo", "Cy", "Di", "Ed", "Flo"]
    and cells(tab, 2)[5] == "12:00–18:00"
}

test "removing a designer asks first, since their game goes too" {
  tab = open_people()
  tab.click("Edit Ann")
  tab.click("Remove")
  expect tab.is_visible("This also removes 1 game.")
  tab.click("Remove anyway")
  expect cells(tab, 1) == ["Bo", "Cy", "Di"] and cells(tab, 4) == ["0 min", "0 min", "0 min"]
}
