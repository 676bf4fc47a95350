import test_tabs { BrowserTab, css, role }
import ../pages { has_total, locked_day, open_day, saved_day }

with test_tabs

const forgotten = "If it has been played, that will be forgotten."
const all_three = "Azure at 10:00 is locked, and would lose Bo, Cy and Di. {forgotten}"

fn open_editor(tab: BrowserTab, view: Str, name: Str) {
  tab.click(role(:tab, view))
  tab.click("Edit {name}")
}

test "removing someone who has played at a locked session asks first, and is one step" {
  tab = open_day(locked_day())
  open_editor(tab, "People", "Di")
  tab.click("Remove")
  expect tab.is_visible(
    "{all_three} Instead, you could set a leaving time for Di, or mark them away."
  )
  tab.click(css("dialog:not(:has(input)) button", text: "Cancel"))
  tab.click("Cancel")
  expect tab.is_visible("Edit Di") and has_total(tab, 375) and saved_day(tab) == locked_day()
  expect tab.is_disabled("Undo")

  open_editor(tab, "People", "Di")
  tab.click("Remove")
  tab.click("Remove anyway")
  expect has_total(tab, 150) and tab.texts(css(".problem strong")) == ["Azure at 10:00"]
  tab.click("Undo")
  expect has_total(tab, 375) and tab.is_disabled("Undo")
}
