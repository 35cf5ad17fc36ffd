// These tests make up what each step needs, so that any order can be the best.
import random
import ./preferences { rank }

// Each stroke's answer is drawn from its own seed. The shares are how often each thing happens.
data Puzzle { directions: List<Direction>, seed: u64, blocked: F64, scribed: F64, stopped: F64 }

fn Puzzle.new(bend_count: Size, seed: u64) -> Puzzle {
  var rng = random.new(seed)
  directions = List.filled_by(bend_count, _ => Direction.all[rng.below(2)])
  shares = List.filled_by(3, _ => [0.0, 0.3, 0.7][rng.below(3)])
  Puzzle { directions, seed, blocked: shares[0], scribed: shares[1], stopped: shares[2] }
}

// Going from the last bend to the first with end B in always clears.
fn Puzzle.needs(self, made: [Bool], setup: Setup) -> Needs? {
  var key = @seed ^ u64(2 * setup.bend + Int(setup.back))
  for is_made in made {
    key = key *% 1_000_003 +% if is_made { 1 } else { 0 }
  }

  var rng = random.new(key)
  is_known = setup.back is :b and made == List.filled_by(made.size, bend => bend > setup.bend)
  if rng.chance(@blocked) and not is_known { return none }
  Needs { is_scribed: rng.chance(@scribed), has_stop: rng.chance(@stopped) }
}

// Returns none if the setups don't clear.
fn Puzzle.steps(self, setups: [Setup]) -> List<Step>? {
  var made = List.filled(@directions.size, false), steps = List<Step>()
  for setup in setups {
    if made[setup.bend] { return none }
    steps.push(Step { setup, needs: try @needs(made, setup) })
    made[setup.bend] = true
  }

  steps
}

fn Puzzle.known(self) -> List<Step> {
  count = @directions.size
  @steps(List.filled_by(count, at => Setup { bend: count - 1 - at, back: :b }))
    else panic("it clears")
}

const work_per_check = 100_000

fn Puzzle.solve(self, limit: Int = Int.max_value()) -> Ranked {
  var checks = 0
  best_order(@directions, @known(), limit, (made, setup) => {
    if checks * work_per_check > limit { panic("the search went on past its limit") }
    checks += 1
    Counted { found: @needs(made, setup), work: work_per_check }
  })
}

// Tries every order and orientation that starts with these setups.
fn Puzzle.best_from(self, start: [Setup]) -> List<Step>? {
  steps = try @steps(start)
  if steps.size == @directions.size { return steps }
  var orders = List<List<Step>>()
  for bend in 0..@directions.size {
    for back in End.all {
      if @best_from(start + [Setup { bend, back }]) is some(order) { orders.push(order) }
    }
  }

  orders.min_by(order => rank(@directions, order))
}

test "the order is the best of them all" (seed: u64) {
  set_time_limit(120s)
  puzzle = Puzzle(each(0, 1, 2, 3, 5), seed)
  ranked = puzzle.solve()
  expect ranked.is_best and ranked.steps == puzzle.best_from([])
}

test "a higher limit never gives a worse order, and only the best is called so" (seed: u64) {
  set_time_limit(120s)
  puzzle = Puzzle(6, seed)
  best = puzzle.solve()
  var limit = 1, earlier = puzzle.known()
  expect puzzle.solve(0) == Ranked { steps: earlier, is_best: false }
  loop {
    Ranked { steps, is_best } = puzzle.solve(limit)
    expect steps.size == 6 and puzzle.steps(steps.map(step => step.setup)) == steps
    expect rank(puzzle.directions, steps) <= rank(puzzle.directions, earlier)
    if is_best {
      expect steps == best.steps
      return
    }

    earlier = steps
    limit *= 2
  }
}

test "forty bends are settled quickly if nothing stands in the way" {
  puzzle = Puzzle { ..Puzzle(40, 1), blocked: 0.0, scribed: 0.0, stopped: 0.0 }
  ranked = puzzle.solve(1000 * work_per_check)
  first_face_first = List
    .filled_by(40, bend => bend)
    .sorted_by(bend => puzzle.directions[bend] != puzzle.directions[0])
  expect ranked.is_best
  expect ranked.steps.map(step => step.setup)
    == first_face_first.map(bend => Setup { bend, back: :a })
}

test "forty tangled bends get a much better order by the limit" {
  set_time_limit(120s)
  puzzle = Puzzle { ..Puzzle(40, 1), blocked: 0.3, scribed: 0.7, stopped: 0.3 }
  ranked = puzzle.solve(5000 * work_per_check)
  expect not ranked.is_best and puzzle.steps(ranked.steps.map(step => step.setup)) == ranked.steps
  expect 4 * rank(puzzle.directions, ranked.steps).0 < rank(puzzle.directions, puzzle.known()).0
}
