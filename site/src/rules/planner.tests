import ./checks { can_be_locked, has_an_implausible_reason, is_accepted, missed_a_seating }
import ./checks { missed_a_wish }
import ./drawn_days { Headcount, convention, crowded_day, cut_to_a_seating, odd_day, seeds }
import ./drawn_days { teaching_day, usual_day, with_a_few_wishes, with_a_past, with_absences }
import ./drawn_days { with_wishes }
import ./fixtures { at, book, people, players, room, set_hours, set_known_by }
import ./plan { Plan }

test "the morning's seat goes to the one who can stay for the experienced table" {
  var day = room(5)
  for person in [1, 2, 3] { set_hours(edit day, person, at(10), at(12)) }
  lesson = book(edit day, 0, at(10), (1, 1))
  deep = book(edit day, 0, at(14), (1, 1), audience: :experienced)
  plan = Plan.of(day)
  expect players(plan, lesson) == people([4]) and players(plan, deep) == people([4])
}

test "a designer and a scarce player are taken from a table that can replace them" {
  var day = room(5)
  set_known_by(edit day, 1, [2])
  first = book(edit day, 0, at(10), (2, 2))
  second = book(edit day, 1, at(10, minute: 30), (1, 1), audience: :experienced)
  plan = Plan.of(day)
  expect players(plan, first) == people([3, 4]) and players(plan, second) == people([2])
}

// The rest try the planner on many days, against the proved Schedule and trying every seating.
type SessionCount = Int where 0 <= it <= 12

test "every proposal keeps the rules" (seed: u64, headcount: Headcount, sessions: SessionCount) {
  for plain in [crowded_day(seed, headcount, sessions), odd_day(seed, headcount, sessions)] {
    expect is_accepted(plain) and is_accepted(with_wishes(plain, seed))
    expect is_accepted(with_absences(with_wishes(plain, seed), seed))
  }
}

test "on 3,000 small, crowded days, what can't fill couldn't have under any seating" {
  set_time_limit(5m)
  expect seeds(3000).filter(seed => missed_a_seating(crowded_day(seed, 6, 5))) == []
}

test "no seating is missed on crowded days where a table has to change several players at once" {
  expect not missed_a_seating(crowded_day(each(5672, 9283, 9563), 6, 5))
}

test "on 10,000 small teaching days, what can't fill couldn't have under any seating" {
  set_time_limit(5m)
  expect seeds(10000).filter(seed => missed_a_seating(teaching_day(seed))) == []
}

test "no seating is missed once the host has asked for people, left some out or locked them in" {
  set_time_limit(5m)
  expect seeds(10000).filter(it => missed_a_seating(with_a_few_wishes(teaching_day(it), it))) == []
}

test "no seating is missed on 2,000 small days with odd times, with or without wishes" {
  set_time_limit(5m)
  expect seeds(2000).filter(it => missed_a_seating(odd_day(it, 6, 5))) == []
  expect seeds(2000).filter(it => missed_a_seating(with_a_few_wishes(odd_day(it, 6, 5), it))) == []
}

test "no seating or request is missed on 2,000 small days when someone is away" {
  set_time_limit(5m)
  for seed in seeds(1000) {
    for plain in [with_a_few_wishes(teaching_day(seed), seed), odd_day(seed, 6, 5)] {
      day = with_absences(plain, seed)
      expect is_accepted(day) and not missed_a_seating(day) and not missed_a_wish(day)
    }
  }
}

test "no seating is missed on a small day from any seed" (seed: u64) {
  set_time_limit(5m)
  for day in [teaching_day(seed), crowded_day(seed, 6, 5), odd_day(seed, 6, 5)] {
    expect not missed_a_seating(day) and not missed_a_seating(with_wishes(day, seed))
  }
}

test "with minutes carried over, a small day still misses no seating and no request" {
  set_time_limit(5m)
  for seed in seeds(1000) {
    for plain in [teaching_day(seed), crowded_day(seed, 6, 5), odd_day(seed, 6, 5)] {
      day = with_a_past(with_a_few_wishes(plain, seed), seed)
      expect is_accepted(day) and not missed_a_seating(day) and not missed_a_wish(day)
      expect not has_an_implausible_reason(day) and can_be_locked(day)
    }
  }
}

test "on the odd days, sessions go ahead at each limit of the times that a day may have" {
  sittings = seeds(2000).flat_map(seed => Plan.of(odd_day(seed, 6, 5)).schedule.sittings)
  expect [1, 60].all(minutes => sittings.any(it => it.teach_minutes() == minutes))
  expect [15, 480].all(minutes => sittings.any(it => it.session.play_minutes == minutes))
  expect sittings.any(it => it.span.start == 0) and sittings.any(it => it.span.end == at(24))
}

test "on 6,000 small days, nobody who's asked for is passed over if they could be seated" {
  set_time_limit(5m)
  expect seeds(2000).filter(it => missed_a_wish(with_wishes(crowded_day(it, 6, 5), it))) == []
  expect seeds(2000).filter(it => missed_a_wish(with_wishes(teaching_day(it), it))) == []
  expect seeds(2000).filter(it => missed_a_wish(with_wishes(odd_day(it, 6, 5), it))) == []
}

test "on 500 usual days where every session could go ahead, every one does" {
  set_time_limit(5m)
  expect seeds(500).filter(it => Plan.of(cut_to_a_seating(usual_day(it), it)).unfilled() != [])
    == []
}

test "a convention's proposal keeps the rules too, and fills most tables" {
  expect is_accepted(convention()) and Plan.of(convention()).shortfalls.size < 30
}

test "a table that's refilled by way of a lesson isn't refilled again" {
  plain = crowded_day(49895, 14, 16)
  expect is_accepted(plain) and is_accepted(with_wishes(plain, 49895))
}
