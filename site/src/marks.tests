// When balances are marked "up" and "down".
import json
import random
import test_tabs { BrowserTab, css }
import ./pages { add_person, balances, choose, has_total, load_sample, marks, open_day, open_file }
import ./pages { plan_next_meeting, saved_day, small_day, start_empty_day, times }
import ./rules/day { Day }
import ./rules/fixtures { empty_morning }

with test_tabs

fn load(tab: BrowserTab, day: Day) { open_file(tab, json.encode(day).bytes) }

test "nobody is marked against another day's people, and the next change marks as usual" {
  tab = open_day(empty_morning())
  load_sample(tab)
  expect marks(tab) == [] and has_total(tab, 2070)
  for (step, total) in [("Undo", 150), ("Redo", 2070)] {
    tab.click(step)
    expect marks(tab) == [] and has_total(tab, total)
  }

  load(tab, empty_morning())
  expect marks(tab) == [] and has_total(tab, 150)
  add_person(tab, "Di")
  expect marks(tab) == ["Ann down 225", "Bo up 75"]
}

test "loading the day that's already open clears the marks, and isn't a step of Undo" {
  tab = open_day(empty_morning())
  add_person(tab, "Di")
  load(tab, saved_day(tab))
  expect marks(tab) == []
  tab.click("Undo")
  expect marks(tab) == ["Ann up 225", "Bo down 75"]
}

test "the next meeting marks nobody, while clearing the carried minutes and undoing that both do" {
  tab = open_day(empty_morning())
  plan_next_meeting(tab)
  expect balances(tab) == ["+75", "−150"] and marks(tab) == []
  choose(tab, "Clear carried minutes")
  expect balances(tab) == ["0", "0"] and marks(tab) == ["Ann down 75", "Bo up 150"]
  tab.click("Undo")
  expect marks(tab) == ["Ann up 75", "Bo down 150"]
  tab.click("Undo")
  expect times(tab) == ["10:00–11:15", "14:00–15:15"] and marks(tab) == [] and has_total(tab, 150)
}

type Step = add_guest | next_meeting | sample | file | same_file | empty_day | undo | redo

fn minutes_by_name(tab: BrowserTab) -> Map<Text, Int> {
  minutes = balances(tab).map(figure => {
    figure.replace("−", "-").replace(",", "").to_int() else panic("a balance is a number")
  })

  names = tab.texts(css(".who .name"))
  Map.of_pairs(List.filled_by(names.size, row => (names[row], minutes[row])))
}

fn moves_between(before: Map<Text, Int>, after: Map<Text, Int>) -> List<Text> {
  after.keys().filter(name => after[name] != before[name]).map(name => {
    shift = after[name] - before[name]
    "{name} {if shift > 0 { "up" } else { "down" }} {shift.abs()}"
  })
}

test "after any steps, the marks are what the last one did, unless it went to another day" {
  set_time_limit(5m)
  var rng = random.new(u64(each(0..4)))
  tab = open_day(empty_morning())

  // These say, of each step that can be undone or redone, whether it went to another day.
  var done = List<Bool>(), undone = List<Bool>()
  for number in 0..20 {
    step = rng.choice(Step.all[..] + [Step.add_guest, :undo, :undo, :redo]) else return
    (day, before) = (saved_day(tab), minutes_by_name(tab))
    var is_another_day = step is :sample | :file | :same_file | :empty_day
    match step {
      :add_guest => add_person(tab, "Guest {number}")
      :next_meeting => plan_next_meeting(tab)
      :sample => load_sample(tab)
      :file => load(tab, if number % 2 == 0 { empty_morning() } else { small_day() })
      :same_file => load(tab, day)
      :empty_day => start_empty_day(tab)
      :undo => {
        is_another_day = done.pop() else continue
        undone.push(is_another_day)
        tab.click("Undo")
      }
      :redo => {
        is_another_day = undone.pop() else continue
        done.push(is_another_day)
        tab.click("Redo")
      }
    }

    if step is not :undo | :redo and saved_day(tab) != day {
      done.push(is_another_day)
      undone.clear()
    }

    expect marks(tab)
      == if is_another_day { [] } else { moves_between(before, minutes_by_name(tab)) }
  }
}
