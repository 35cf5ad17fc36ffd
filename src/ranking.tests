// These tests make up what each step needs, so that any order can be the best.
import random
import ./gauge { Setting }
import ./preferences { rank }

// Each stroke's answer is drawn from its own seed. The shares are how often each thing happens.
data Puzzle { directions: List<Direction>, seed: u64, blocked: F64, scribed: F64, stopped: F64 }

fn Puzzle.new(bend_count: Size, seed: u64) -> Puzzle {
  var rng = random.new(seed)
  directions = List.filled_by(bend_count, _ => Direction.all[rng.below(2)])
  shares = List.filled_by(3, _ => [0.0, 0.3, 0.7][rng.below(3)])
  Puzzle { directions, seed, blocked: shares[0], scribed: shares[1], stopped: shares[2] }
}

// Going from the last bend to the first with end B in always clears.
fn Puzzle.step(self, made: [Bool], setup: Setup) -> Step? {
  var key = @seed ^ u64(2 * setup.bend + Int(setup.back))
  for is_made in made {
    key = key *% 1_000_003 +% if is_made { 1 } else { 0 }
  }

  var rng = random.new(key)
  is_known = setup.back is :b and made == List.filled_by(made.size, bend => bend > setup.bend)
  if rng.chance(@blocked) and not is_known { return none }
  setting: Setting? = if rng.chance(@scribed) {
    none
  } else {
    Setting { position: 50.0, height: 0.2, back_off: 1 }
  }

  Step { setup, has_stop: rng.chance(@stopped), setting }
}

// Returns none if the setups don't clear.
fn Puzzle.steps(self, setups: [Setup]) -> List<Step>? {
  var made = List.filled(@directions.size, false), steps = List<Step>()
  for setup in setups {
    if made[setup.bend] { return none }
    steps.push(try @step(made, setup))
    made[setup.bend] = true
  }

  steps
}

fn Puzzle.known(self) -> List<Step> {
  count = @directions.size
  @steps(List.filled_by(count, at => Setup { bend: count - 1 - at, back: :b }))
    else panic("it clears")
}

const work_per_check = 100_000

fn Puzzle.solve(self, limit: Int = Int.max_value()) -> Ranked {
  var checks = 0
  best_order(@directions, @known(), limit, (made, setup) => {
    if checks * work_per_check > limit { panic("the search went on past its limit") }
    checks += 1
    Counted { found: @step(made, setup), work: work_per_check }
  })
}

// Expects an order that makes every bend, and clears.
fn Puzzle.steps_of(self, ranked: Ranked) -> List<Step> {
  expect ranked.setups.size == @directions.size
  @steps(ranked.setups) else panic("the order doesn't clear")
}

// Tries every order and orientation that starts with these setups.
fn Puzzle.best_from(self, start: [Setup]) -> List<Step>? {
  steps = try @steps(start)
  if steps.size == @directions.size { return steps }
  var orders = List<List<Step>>()
  for bend in 0..@directions.size {
    for back in End.all {
      if @best_from(start + [Setup { bend, back }]) is some(order) { orders.push(order) }
    }
  }

  orders.min_by(order => rank(@directions, order))
}

test "the order is the best of them all" (seed: u64) {
  set_time_limit(120s)
  puzzle = Puzzle(each(0, 1, 2, 3, 5), seed)
  ranked = puzzle.solve()
  expect ranked.is_best and puzzle.steps_of(ranked) == puzzle.best_from([])
}

test "a higher limit never gives a worse order, and only the best is called so" (seed: u64) {
  set_time_limit(120s)
  puzzle = Puzzle(6, seed)
  best = puzzle.solve()
  var limit = 1, earlier = puzzle.known()
  expect puzzle.solve(0) == Ranked { setups: earlier.map(step => step.setup), is_best: false }
  loop {
    ranked = puzzle.solve(limit)
    steps = puzzle.steps_of(ranked)
    expect rank(puzzle.directions, steps) <= rank(puzzle.directions, earlier)
    if ranked.is_best {
      expect ranked == best
      return
    }

    earlier = steps
    limit *= 2
  }
}

test "forty bends are settled quickly if nothing stands in the way" {
  puzzle = Puzzle { ..Puzzle(40, 1), blocked: 0.0, scribed: 0.0, stopped: 0.0 }
  ranked = puzzle.solve(1000 * work_per_check)
  first_face_first = List
    .filled_by(40, bend => bend)
    .sorted_by(bend => puzzle.directions[bend] != puzzle.directions[0])
  expect ranked.is_best
  expect ranked.setups == first_face_first.map(bend => Setup { bend, back: :a })
}

test "forty tangled bends get a much better order by the limit" {
  set_time_limit(120s)
  puzzle = Puzzle { ..Puzzle(40, 1), blocked: 0.3, scribed: 0.7, stopped: 0.3 }
  ranked = puzzle.solve(5000 * work_per_check)
  expect not ranked.is_best
  expect 4 * rank(puzzle.directions, puzzle.steps_of(ranked)).0
    < rank(puzzle.directions, puzzle.known()).0
}
