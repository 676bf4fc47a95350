// Decides which facts hold, so as to keep rules of the form "at least so many of these". It starts
// from a guess and works only on the rules that are broken, so most of a good guess stays. Given
// enough steps, it finds an answer whenever there is one.

// Facts are numbered in pairs, each beside its opposite.
pub type Fact = Size

pub fn opposite(fact: Fact) -> Fact {
  if fact % 2 == 0 { fact + 1 } else { fact - 1 }
}

const steps_before_starting_over = 1000

type Rule {
  facts: List<Fact>,
  surplus: Int,  // How many more of its facts hold than it needs. Below zero, it's broken.
  slack: Int,    // How many more of its facts can be ruled out. Below zero, it's a dead end.
  dead_ends: Int = 0,
}

type Outcome = found | impossible | out_of_steps

pub type Solver {
  // The latest answer, or the guess if there's been none.
  pub readonly holds: List<Bool> = [],
  rules: List<Rule> = [],
  rules_with: List<List<Size>> = [],
  broken: Set<Size> = Set(),
  // A fact that's decided holds until that's undone, while any other may still be changed.
  is_decided: List<Bool> = [],
  decisions: List<Fact> = [],
  is_contradictory: Bool = false,
  // A step is a look at one rule or fact. Unlike a clock, it gives every device the same answer.
  steps: Int = 0,
}

pub fn Solver.new() -> Solver { Solver {} }

pub fn Solver.add_fact(edit self, guess: Bool) -> Fact {
  for holds in [guess, not guess] {
    @holds.push(holds)
    @is_decided.push(false)
    @rules_with.push([])
  }

  @holds.size - 2
}

pub fn Solver.always(edit self, fact: Fact) {
  if not @decide([fact]) { @is_contradictory = true }
}

// A fact counts as many times as it's listed.
pub fn Solver.at_least(edit self, needed: Int, take facts: List<Fact>) {
  surplus = facts.count(fact => @holds[fact]) - needed
  possible = facts.filter(fact => not @is_ruled_out(fact))
  if surplus < 0 { @broken.add(@rules.size) }
  for fact in facts { @rules_with[fact].push(@rules.size) }
  @rules.push(Rule { facts, surplus, slack: possible.size - needed })
  if possible.size == needed {
    for fact in possible { @always(fact) }
  }
}

pub fn Solver.at_most(edit self, allowed: Int, facts: [Fact]) {
  @at_least(facts.size - allowed, facts.map(opposite))
}

pub fn Solver.not_all(edit self, facts: [Fact]) { @at_most(facts.size - 1, facts) }

// Returns a new fact. While it holds, `wanted` of these have to, and otherwise only `fallback`. A
// rule can't be taken back, so this is how a search asks for more than there may be.
pub fn Solver.aim_for(edit self, wanted: Int, facts: [Fact], fallback: Int) -> Fact {
  // The excuse is listed often enough to make up the difference by itself.
  is_excused = @add_fact(true)
  @at_least(wanted, facts + List.filled(wanted - fallback, is_excused))
  opposite(is_excused)
}

// Looks for an answer in which the wanted facts hold. Returns false, with `holds` as it was, if
// there's none or the steps run out.
pub fn Solver.solve(edit self, wanted: [Fact], step_limit: Int?) -> Bool {
  if @is_contradictory { return false }
  (before, start) = (copy @holds, @decisions.size)
  is_solved = @decide(wanted) and @search_afresh(step_limit) is :found
  @undo_to(start)
  if is_solved { return true }
  for fact, held in before {
    if held { @make_hold(fact) }
  }

  false
}

// Goes from an answer to one in which as many of the facts hold as can, and from then on allows
// none with fewer. If the steps run out, it settles for the most that it has found.
pub fn Solver.maximize(edit self, facts: [Fact], step_limit: Int?) {
  possible = facts.filter(fact => not @is_ruled_out(fact))
  loop {
    // With all the others held there's little to search, so these are seldom cut short.
    for fact in possible {
      if not @holds[fact] {
        _ = @solve(possible.filter(it => @holds[it]) + [fact], step_limit)
      }
    }

    held = possible.count(fact => @holds[fact])
    has_more = @aim_for(held + 1, possible, held)
    if not @solve([has_more], step_limit) { return @always(opposite(has_more)) }
  }
}

// A search can get lost after a bad first choice. So it starts over, with more steps each time, and
// then begins with the rules that gave it trouble.
fn Solver.search_afresh(edit self, step_limit: Int?) -> Outcome {
  last_step = step_limit.map(limit => @steps + limit) else Int.max_value()
  var outcome = Outcome.out_of_steps, patience = steps_before_starting_over
  while outcome is :out_of_steps and @steps < last_step {
    outcome = @search(min(@steps + patience, last_step))
    patience += patience / 2
  }

  outcome
}

// Tries a fact that would help a broken rule, and then its opposite, so no answer is passed over.
fn Solver.search(edit self, last_step: Int) -> Outcome {
  tightest = @broken.keys().min_by(at => @rules[at].leeway()) else return :found
  if @steps >= last_step { return :out_of_steps }
  @steps += @broken.size + @rules[tightest].facts.size
  helpful = @rules[tightest].facts.filter(it => not @holds[it] and not @is_ruled_out(it))
  fact = helpful.min_by(it => @harm(it)) else return :impossible
  start = @decisions.size
  for choice in [fact, opposite(fact)] {
    outcome = if @decide([choice]) { @search(last_step) } else { :impossible }
    @undo_to(start)
    if outcome is not :impossible { return outcome }
  }

  :impossible
}

fn Rule.leeway(self) -> F64 { F64(@slack + 1) / F64(@dead_ends + 1) }

// Returns how many rules would suffer if the fact held, less how many it would help to mend.
fn Solver.harm(self, fact: Fact) -> Int {
  @rules_with[opposite(fact)].count(at => @rules[at].surplus <= 0)
    - @rules_with[fact].count(at => @rules[at].surplus < 0)
}

fn Solver.is_ruled_out(self, fact: Fact) -> Bool { @is_decided[opposite(fact)] }

// Decides each fact in turn, and all that follows from it. Returns false at a dead end.
fn Solver.decide(edit self, facts: [Fact]) -> Bool {
  var pending = facts.reversed(), is_possible = true
  while is_possible and pending.pop() is some(fact) {
    if @is_ruled_out(fact) { return false }
    if @is_decided[fact] { continue }
    @is_decided[fact] = true
    @decisions.push(fact)
    @make_hold(fact)
    for at in @rules_with[opposite(fact)] {
      @steps += 1
      @rules[at].slack -= 1
      if @rules[at].slack == 0 {
        pending.extend(@rules[at].facts.filter(it => not @is_ruled_out(it)))
      } else if @rules[at].slack < 0 {
        @rules[at].dead_ends += 1
        is_possible = false
      }
    }
  }

  is_possible
}

// The facts go on holding, as a guess, so that a rule that was mended needn't be mended again.
fn Solver.undo_to(edit self, size: Size) {
  while @decisions.size > size and @decisions.pop() is some(fact) {
    @is_decided[fact] = false
    for at in @rules_with[opposite(fact)] { @rules[at].slack += 1 }
  }
}

fn Solver.make_hold(edit self, fact: Fact) {
  if @holds[fact] { return }
  @holds[fact] = true
  @holds[opposite(fact)] = false
  for at in @rules_with[fact] {
    @rules[at].surplus += 1
    if @rules[at].surplus == 0 { @broken.swap_remove(at) }
  }

  for at in @rules_with[opposite(fact)] {
    @rules[at].surplus -= 1
    if @rules[at].surplus == -1 { @broken.add(at) }
  }
}
