// These tests make up their obstructions, so that they can tangle the bends in any way.
import random { Rng }
import ./stroke { Obstruction }

// A setup is obstructed if the bends from `first` on are as `made` says.
data Rule { setup: Setup, first: Size, made: List<Bool> }

fn apply(rules: [Rule], made: [Bool], setup: Setup) -> Obstruction? {
  rule = try rules.first_where(rule => {
    rule.setup == setup and made[rule.first..rule.first + rule.made.size] == rule.made
  })

  Obstruction {
    severity: :collision,
    cause: :rests_on_arc,
    phase: :bending,
    degrees: 0.0,
    first_bend: rule.first,
    last_bend: rule.first + rule.made.size - 1,
  }
}

const work_per_check = 100_000

fn counted(found: Obstruction?) -> Finding { work.Counted { found, work: work_per_check } }

fn search_with(bend_count: Size, rules: [Rule]) -> Outcome {
  var budget = Budget(Int.max_value())
  directions = List.filled(bend_count, Direction.up)
  search(directions, edit budget, (made, setup) => counted(apply(rules, made, setup)))
}

fn either_way(bend: Size, first: Size, made: [Bool]) -> List<Rule> {
  End.all.map(back => Rule { setup: Setup { bend, back }, first, made })
}

fn random_rules(bend_count: Size, seed: u64) -> List<Rule> {
  var rng = random.new(seed), rules = List<Rule>()
  for _ in 0..rng.below(bend_count * 12) {
    bend = rng.below(bend_count)
    first = max(0, bend - rng.below(4))
    last = min(bend_count - 1, bend + rng.below(4))
    made = List.filled_by(last - first + 1, at => first + at != bend and rng.below(2) == 0)
    if rng.below(2) == 0 { rules.append(either_way(bend, first, made)) }
    rules.push(Rule { setup: Setup { bend, back: End.all[rng.below(2)] }, first, made })
  }

  rules
}

// Tries every order and orientation.
fn can_finish(rules: [Rule], made: [Bool]) -> Bool {
  for bend, is_made in made {
    if is_made or End.all.all(back => apply(rules, made, Setup { bend, back }) is not none) {
      continue
    }

    var after = copy made
    after[bend] = true
    if can_finish(rules, after) { return true }
  }

  not made.has(false)
}

fn expect_right(outcome: Outcome, bend_count: Size, rules: [Rule]) {
  var made = List.filled(bend_count, false)
  match outcome {
    :refuted(evidence) => expect not can_finish(rules, made) and evidence.is_complete(bend_count)
    :found(steps) => {
      for step in steps {
        expect not made[step.bend] and apply(rules, made, step) is none
        made[step.bend] = true
      }

      expect not made.has(false)
    }
  }
}

test "finds an order exactly when trying them all does" (seed: u64) {
  bend_count = each(1, 3, 6)
  rules = random_rules(bend_count, seed)
  expect_right(search_with(bend_count, rules), bend_count, rules)
}

// So few bends would otherwise be settled in the first turn.
test "each course alone finds an order just if there is one, though its turns are cut short" (
  seed: u64,
) {
  bend_count = each(1, 3, 6)
  rules = random_rules(bend_count, seed)
  directions = List.filled(bend_count, Direction.up)
  var state = Search { course: each(Course.all), directions, most_dead_ends: 1 }
  var budget = Budget(Int.max_value())
  loop {
    outcome = state.take_turn(
      edit budget,
      (made, setup) => counted(apply(rules, made, setup)),
    ) catch TurnIsOver { .. } {
      continue
    }

    expect_right(outcome, bend_count, rules)
    return
  }
}

test "a part with no bends needs no steps" { expect search_with(0, []) == :found([]) }

test "two bends that block each other are found among sixty" {
  first = each(0, 30, 58)
  rules = either_way(first, first, [false, true]) + either_way(first + 1, first, [true, false])
  :refuted(evidence) = search_with(60, rules) else panic("there's no order")
  expect evidence.dead_ends[evidence.start].pattern == Pattern { first, made: [false, false] }
}

test "sixty bends that only work backward are found" {
  var rules = List<Rule>()
  for bend in 1..60 { rules.append(either_way(bend, bend - 1, [true, false])) }
  expect search_with(60, rules)
    == :found(List.filled_by(60, at => Setup { bend: 59 - at, back: :a }))
}

test "bends that keep the same face up go together" {
  var budget = Budget(Int.max_value())
  :found(steps) = search([:up, :down, :up, :down], edit budget, (_, _) => counted(none))
    else panic("nothing is in the way")
  expect steps.map(step => step.bend) == [0, 2, 1, 3]
}

// Once just `done` of a run's bends are made, only `way_through` can be the next of them. That
// depends on the whole run, as it does when a curved part reaches the machine.
data Bottleneck { first: Size, size: Size, done: Size, way_through: Size? }

fn Bottleneck.obstruction(self, made: [Bool], setup: Setup) -> Obstruction? {
  run = made[@first..@first + @size]
  if setup.bend < @first or setup.bend >= @first + @size or setup.bend == @way_through {
    return none
  }

  if run.count(is_made => is_made) != @done { return none }
  apply([Rule { setup, first: @first, made: run }], made, setup)
}

// Searches a part of forty bends, and checks how much work that takes and what comes of it.
fn Bottleneck.expect_prompt_answer(self, edit rng: Rng, limit: Int) {
  var checks = 0, budget = Budget(limit)
  directions = List.filled_by(40, _ => Direction.all[rng.below(2)])
  outcome = search(directions, edit budget, (made, setup) => {
    if checks * work_per_check > limit { panic("the search went on past its limit") }
    checks += 1
    if checks > 20_000 { panic("the search made over 20,000 checks") }
    counted(@obstruction(made, setup))
  })

  match outcome {
    :refuted(evidence) => expect @way_through is none and evidence.is_complete(40)
    :found(steps) => {
      in_run = steps.filter(step => @first <= step.bend < @first + @size)
      expect steps.size == 40 and @way_through == in_run[@done].bend
    }
  }
}

// There are over a million ways to have some of the run's bends made.
test "the work stays small when only the first few steps go wrong, or the last few" (seed: u64) {
  set_time_limit(120s)
  var rng = random.new(seed)
  size = 20 + rng.below(11)
  first = rng.below(41 - size)
  done = each(0, 1, size - 2, size - 1)
  way_through = each(none, some(first + rng.below(size)))
  Bottleneck { first, size, done, way_through }.expect_prompt_answer(edit rng, Int.max_value())
}

test "the work is bounded whichever step goes wrong" (seed: u64) {
  set_time_limit(120s)
  var rng = random.new(seed)
  size = 1 + rng.below(40)
  first = rng.below(41 - size)
  way_through = each(none, some(first + rng.below(size)))
  bottleneck = Bottleneck { first, size, done: rng.below(size), way_through }
  limit = rng.below(20_000) * work_per_check
  bottleneck.expect_prompt_answer(edit rng, limit) catch work.RanOut { .. } {}
}

test "what's remembered is bounded too, even if the checks take no work" {
  bottleneck = Bottleneck { first: 0, size: 40, done: 20, way_through: none }
  directions = List.filled(40, Direction.up)
  var state = Search { course: each(Course.all), directions, most_dead_ends: Int.max_value() }
  var budget = Budget(1_000_000 * work.per_byte)
  expect state.take_turn(edit budget, (made, setup) => {
    work.Counted { found: bottleneck.obstruction(made, setup), work: 0 }
  }) fails work.RanOut {}

  expect state.bans.size + state.dead_ends.size < 4000
}
