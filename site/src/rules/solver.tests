import random

const fact_count = 7

data PlainRule { needed: Int, facts: List<Fact> }

fn are_kept(rules: [PlainRule], holds: [Bool]) -> Bool {
  rules.all(rule => rule.facts.count(fact => holds[fact]) >= rule.needed)
}

fn some_facts(edit rng: random.Rng, count: Int) -> List<Fact> {
  List.filled_by(count, _ => rng.below(2 * fact_count))
}

fn every_answer() -> List<List<Bool>> {
  List.filled_by(1 << fact_count, bits => {
    List.filled_by(2 * fact_count, fact => (bits >> (fact / 2)) & 1 == fact % 2)
  })
}

test "as rules are added, a search finds an answer just when trying them all does" (seed: u64) {
  answers = every_answer()
  var rng = random.new(seed), solver = Solver(), rules = List<PlainRule>()
  for _ in 0..fact_count { _ = solver.add_fact(rng.below(2) == 0) }
  for _ in 0..16 {
    facts = some_facts(edit rng, rng.between(1, 7))
    needed = rng.between(1, facts.size.ceil_div(2))
    if facts is [only] { solver.always(only) } else { solver.at_least(needed, copy facts) }
    rules.push(PlainRule { needed, facts })

    wanted = some_facts(edit rng, rng.below(3))
    asked = copy rules + [PlainRule { needed: wanted.size, facts: copy wanted }]
    before = copy solver.holds
    if solver.solve(wanted, none) {
      expect answers.has(solver.holds) and are_kept(asked, solver.holds)
    } else {
      expect solver.holds == before and not answers.any(holds => are_kept(asked, holds))
    }
  }
}

test "a search stops when its steps run out, and leaves the guess as it was" {
  var solver = Solver()
  facts = List.filled_by(20, _ => solver.add_fact(false))
  solver.at_least(10, facts)
  expect not solver.solve([], 50) and facts.count(fact => solver.holds[fact]) == 0
  expect solver.solve([], 500) and facts.count(fact => solver.holds[fact]) == 10
}

test "a fact that always holds outlasts a search that fails" {
  var solver = Solver()
  fact = solver.add_fact(false)
  solver.always(fact)
  expect not solver.solve([opposite(fact)], none)
  expect solver.solve([], none) and solver.holds[fact]
}

test "an aim binds only a search that wants it, while its fallback binds them all" {
  var solver = Solver()
  facts = List.filled_by(4, _ => solver.add_fact(false))
  solver.at_most(3, facts)
  (has_three, has_four) = (solver.aim_for(3, facts, 1), solver.aim_for(4, facts, 0))
  expect not solver.solve([has_four], none) and not solver.solve(facts.map(opposite), none)
  expect solver.solve(facts[1..].map(opposite), none)
  expect solver.solve([has_three], none) and facts.count(fact => solver.holds[fact]) == 3
}

test "maximize makes the most of each goal, at no cost to the earlier ones" (seed: u64) {
  var rng = random.new(seed), solver = Solver(), rules = List<PlainRule>()
  for _ in 0..fact_count { _ = solver.add_fact(rng.below(2) == 0) }
  for _ in 0..6 {
    facts = some_facts(edit rng, rng.between(2, 5))
    needed = rng.between(1, facts.size / 2)
    solver.at_least(needed, copy facts)
    rules.push(PlainRule { needed, facts })
  }

  if not solver.solve([], none) { return }
  for _ in 0..3 {
    goal = some_facts(edit rng, rng.between(0, 6))
    counts =
      every_answer().filter(it => are_kept(rules, it)).map(it => goal.count(fact => it[fact]))
    solver.maximize(goal, none)
    rules.push(PlainRule { needed: counts.max() else panic("there's an answer"), facts: goal })
    expect are_kept(rules, solver.holds)
  }
}

test "maximize gives up one fact for two, but with no steps it keeps what it had" {
  var solver = Solver()
  facts = [true, false, false].map(guess => solver.add_fact(guess))
  for other in facts[1..] { solver.not_all([facts[0], other]) }
  var hurried = copy solver
  hurried.maximize(facts, 0)
  solver.maximize(facts, none)
  expect facts.map(it => solver.holds[it]) == [false, true, true]
  expect facts.count(it => hurried.holds[it]) >= 1 and hurried.solve([], 1)
}
