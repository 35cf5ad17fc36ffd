// Improves on an order that's known to clear. What a step needs depends only on the bends that are
// made before it, so of all the ways to reach one state of the sheet, just the best is kept.
//
// A pass builds orders a step at a time, and keeps a limited number of states after each. Passes
// get wider until one leaves nothing out, and then its order is the best of all.
import ./order { Step }
import ./part { Direction, End }
import ./stroke { Setup }
import ./work { Budget, Counted }

// `is_best` is false if the search reached its limit first.
pub data Ranked { setups: List<Setup>, is_best: Bool }

// `check` turns a setup into a step, given the bends that are made, or finds none if it's
// obstructed.
pub fn best_order(
  directions: [Direction],
  known: [Step],
  limit: Int,
  check: fn([Bool], Setup) -> Counted<Step>,
) -> Ranked {
  var best = Draft.empty(directions.size)
  for step in known { best.push(step.setup, Needs.of(step), directions) }

  var ranking = Ranking { directions, best, budget: Budget(limit) }, width = 0
  loop {
    is_best = ranking.pass(width, check) catch work.RanOut { .. } {
      return Ranked { setups: ranking.best.setups, is_best: false }
    }

    if is_best { return Ranked { setups: ranking.best.setups, is_best } }
    width = 2 * width + 1
  }
}

// What a step asks of the operator. It's all that counts here, and far smaller than a step.
data Needs { is_scribed: Bool = false, has_stop: Bool = false }

fn Needs.of(step: Step) -> Needs {
  Needs { is_scribed: step.setting is none, has_stop: step.has_stop }
}

// Lower is better, and the first field that differs decides.
data Score { scribed: Int = 0, stops: Int = 0, turns: Int = 0 }

Score is Ordered

fn Score.with_needs(self, needs: Needs) -> Score {
  Score {
    scribed: @scribed + if needs.is_scribed { 1 } else { 0 },
    stops: @stops + if needs.has_stop { 1 } else { 0 },
    turns: @turns,
  }
}

fn Score.with_turn(self, is_turned: Bool) -> Score {
  if is_turned { Score { ..self, turns: @turns + 1 } } else { self }
}

// Some or all of an order's setups.
data Draft { setups: List<Setup>, made: List<Bool>, score: Score }

fn Draft.empty(bend_count: Size) -> Draft {
  Draft { setups: [], made: List.filled(bend_count, false), score: Score {} }
}

fn Draft.push(edit self, setup: Setup, needs: Needs, directions: [Direction]) {
  @score = @score.with_needs(needs).with_turn(@turns_for(setup, directions))
  @made[setup.bend] = true
  @setups.push(setup)
}

fn Draft.turns_for(self, next: Setup, directions: [Direction]) -> Bool {
  last = @setups.last() else return false
  last.back != next.back or directions[last.bend] != directions[next.bend]
}

// At the first step where tied orders differ, the lower bend wins, and then end A.
fn tie_key(setup: Setup) -> Int {
  2 * setup.bend + if setup.back is :a { 0 } else { 1 }
}

fn Draft.tie_keys(self) -> List<Int> { @setups.map(tie_key) }

// One more step for the order at position `from` in a layer. No order that starts like that scores
// less than `bound`, which only counts what the step needs once that's been checked.
data Move { bound: Score, from: Size, setup: Setup, needs: Needs? = none }

// A layer is sorted by its tie keys, so `from` settles ties as the earlier steps would.
fn comes_first(one: Move, other: Move) -> Bool {
  (one.bound, one.from, tie_key(one.setup)) < (other.bound, other.from, tie_key(other.setup))
}

// Roughly the memory that's kept for a stroke that's been checked, apart from its list of bends.
const checked_bytes = 200

type Ranking {
  directions: [Direction],
  best: Draft,
  budget: Budget,
  checked: Map<(List<Bool>, Setup), Needs?> = Map(),
}

// Returns true if nothing was left out for lack of width.
fn Ranking.pass(edit self, width: Int, check: fn([Bool], Setup) -> Counted<Step>) -> Bool {
  var layer: List<Draft> = [Draft.empty(@directions.size)], is_whole = true
  var rival = Draft.empty(@directions.size)
  for setup in copy @best.setups {
    rival.push(setup, Needs {}, @directions)  // The rival's own score is never read.
    layer = @next_layer(layer, rival, width, edit is_whole, check)
  }

  @best = layer.min_by(order => order.score) else panic("the best order's states are always kept")
  is_whole
}

// Extends a layer's orders by a step, taking the most promising first. `rival` is as much of the
// best order so far. Its sheet is kept whatever the width, so a pass always reaches the end.
fn Ranking.next_layer(
  edit self,
  layer: [Draft],
  rival: Draft,
  width: Int,
  edit is_whole: Bool,
  check: fn([Bool], Setup) -> Counted<Step>,
) -> List<Draft> {
  var moves = Heap.of(@moves(layer), comes_first)
  var reached = Map<(List<Bool>, Direction, End), Draft>()
  while moves.pop(comes_first) is some(move) {
    Move { bound, from, setup, .. } = move
    order = layer[from]

    // If this can't match the best order, nor can the moves that are left.
    if bound > @best.score { break }
    if bound == @best.score and order.tie_keys() + [tie_key(setup)] > rival.tie_keys() { break }

    var made = copy order.made
    made[setup.bend] = true
    state = (made, @directions[setup.bend], setup.back)
    if reached.has(state) { continue }
    if reached.size >= width and state.0 != rival.made {
      is_whole = false
    } else if move.needs is some(needs) {
      reached.get_or_insert(state, order).push(setup, needs, @directions)
    } else if @needs(order.made, setup, check) is some(needs) {
      moves.push(Move { bound: bound.with_needs(needs), from, setup, needs }, comes_first)
    }
  }

  reached.values().sorted_by(order => order.tie_keys())
}

fn Ranking.moves(edit self, layer: [Draft]) -> List<Move> {
  var moves = List<Move>()
  for from, order in layer {
    var faces_left = Set<Direction>()
    for bend, is_made in order.made {
      if not is_made { faces_left.add(@directions[bend]) }
    }

    for bend, is_made in order.made {
      if is_made { continue }
      for back in End.all {
        @budget.spend(work.per_move + order.made.size)
        setup = Setup { bend, back }

        // If both faces are still to be up, the sheet has to be turned over later.
        score = order.score.with_turn(order.turns_for(setup, @directions))
        moves.push(Move { bound: score.with_turn(faces_left.size > 1), from, setup })
      }
    }
  }

  moves
}

fn Ranking.needs(
  edit self,
  made: [Bool],
  setup: Setup,
  check: fn([Bool], Setup) -> Counted<Step>,
) -> Needs? {
  key = (copy made, setup)
  if @checked.get(key) is some(known) { return known }
  answer = check(made, setup)
  @budget.spend(answer.work + (checked_bytes + made.size) * work.per_byte)
  needs = answer.found.map(step => Needs.of(step))
  @checked[key] = needs
  needs
}
