// Reaches a verdict on a job. The search proposes one, and it's checked before it's given.
part proofs/planner

import ./gauge { Setting }
import ./job { Job }
import ./machine { BackGauge }
import ./motion { Rise }
import ./ranking { Needs, Step }
import ./refutation { Refutation }
import ./search
import ./stroke { Finding, Obstruction, Setup }
import ./work { Budget, Counted }

pub data CloseCall { setup: Setup, obstruction: Obstruction }

pub data Gauging {
  settings: List<Setting?>,  // One for each step, or none if it's scribed.
  is_best: Bool,             // This is false if the search for a better order reached its limit.
}

pub type Verdict =
  // `stops` has the positions of the steps that end with a stop, in order.
  | sequence(List<Setup>, stops: List<Size>, gauging: Gauging?)
  | impossible(Refutation)
  // No sequence is sure to clear, and one hits nothing real. These are that one's close calls.
  | too_close(List<CloseCall>)
  // There's a sequence without the margin, but none is sure to keep it. These are the steps at
  // which one comes too near.
  | margin_not_kept(List<CloseCall>)
  // The search reached its limit.
  | undecided

pub fn plan(job: Job) -> Verdict {
  claim if result is :sequence(steps, _, _) { is_order(steps, job.part.bends.size) }

  // Each step clears as the operator is told to make it, and has a stop just if it needs one.
  claim if result is :sequence(steps, stops, _) {
    every at in 0..steps.size {
      if stops.has(at) {
        obstruction_at(job, steps, at, :short) is none
          and obstruction_at(job, steps, at, :full) is not none
      } else {
        obstruction_at(job, steps, at, :full) is none
      }
    }
  }

  // With a gauge, each step has the setting for the sheet as the steps before it leave it.
  claim if result is :sequence(steps, _, gauging) and job.machine.back_gauge is some(back_gauge) {
    gauging is some(gauged) and gauged.settings.size == steps.size and every at in 0..steps.size {
      identical(gauged.settings[at], setting_at(job, back_gauge, steps, at))
    }
  }

  // The lemmas about what a gauge or a margin can cost follow from this.
  claim propose(job, work_limit(job.part.bends.size)) returns _
  claim identical(result, propose(job, work_limit(job.part.bends.size)))

  // Coming too near the frame never rules a part out. `impossible_means_every_order_collides` says
  // what follows from this.
  claim if result is :impossible(evidence) {
    evidence.is_complete(job.part.bends.size) and every ban in evidence.bans {
      ban.obstruction.severity is :collision and ban.is_real(job.without_margin())
    }
  }

  verdict = propose(job, work_limit(job.part.bends.size))
  is_sound = match verdict {
    :sequence(steps, stops, _) =>
      makes_each_bend_once(steps, job.part.bends.size) and is_clear(job, steps, stops)
    :impossible(evidence) => {
      bare = job.without_margin()
      evidence.is_complete(job.part.bends.size) and evidence.bans.all(ban => ban.is_real(bare))
    }
    :too_close(calls) | :margin_not_kept(calls) => not calls.is_empty()
    :undecided => true
  }

  if not is_sound { panic("the search's answer failed its check") }
  verdict
}

// Checking just one order takes work that grows with the cube of the bends. The second term leaves
// room to do that several times, and hardly matters below a hundred bends.
fn work_limit(bend_count: Size) -> Int {
  (15e9 + 500.0 * F64(bend_count).powi(3)).to_int_clamped(0, Int.max_value())
}

// With a gauge, the search for the best order gets this much more.
const ranking_limit = 10_000_000_000

// The job is planned without its margin first. So only real collisions rule a part out, and an
// order that keeps the margin anyway is never lost to the limit.
fn propose(job: Job, limit: Int) -> Verdict {
  var budgets = Budgets { full: Budget(limit), short: Budget(limit) }
  bare = propose_bare(job.without_gauge().without_margin(), edit budgets)
  plain = add_margin(job.without_gauge(), bare, edit budgets)
  if plain is :undecided { return gauged_without_margin(job, bare) }
  add_gauge(job, plain, ranking_limit)
}

// The searches with stops have a budget of their own, in case those without run out.
data Budgets { full: Budget, short: Budget }

// A sequence without stops is best. Any other verdict has to allow a stop at every step.
fn propose_bare(job: Job, edit budgets: Budgets) -> Verdict {
  without_stops = propose_with(job, :full, edit budgets.full) catch work.RanOut { .. } {
    :undecided
  }

  if without_stops is :sequence(_, _, _) { return without_stops }

  // If no stop would avoid any of these collisions, another search would only find them again.
  if without_stops is :impossible(evidence) and evidence.bans.all(ban => ban.is_real(job)) {
    return without_stops
  }

  propose_with(job, :short, edit budgets.short) catch work.RanOut { .. } { :undecided }
}

// Only collisions can rule a part out, so the first search lets close calls through. If its
// sequence has any, a second search looks for one that has none.
fn propose_with(job: Job, rise: Rise, edit budget: Budget) -> Verdict {
  directions = job.part.bends.map(bend => bend.direction)
  lenient =
    search.search(directions, edit budget, (made, setup) => collision(job, made, setup, rise))
  var steps = match take lenient {
    :refuted(evidence) => return :impossible(evidence)
    :found(found) => found
  }

  calls = close_calls(job, steps, rise)
  if not calls.is_empty() {
    steps = clear_order(job, rise, edit budget) else return :too_close(calls)
  }

  :sequence(steps, if rise is :short { needed_stops(job, steps) } else { [] }, none)
}

// Looks for an order in which every stroke clears, and finds none only if there is none.
fn clear_order(job: Job, rise: Rise, edit budget: Budget) -> List<Setup>? {
  directions = job.part.bends.map(bend => bend.direction)
  strict =
    search.search(directions, edit budget, (made, setup) => stroke.examine(job, made, setup, rise))
  match take strict {
    :refuted(_) => none
    :found(steps) => steps
  }
}

// Takes the verdict that the job gets without its margin, and what's left of the budgets.
fn add_margin(job: Job, take bare: Verdict, edit budgets: Budgets) -> Verdict {
  claim if job.machine.margin > 0.0 and (old bare) is :sequence(steps, _, _) {
    result is not :impossible(_) | :too_close(_)
      and if can_follow(job, steps) { result is :sequence(_, _, _) }
  } else {
    identical(result, old bare)
  }

  if job.machine.margin == 0.0 { return bare }
  :sequence(steps, bare_stops, _) = bare else return bare
  stops = needed_stops(job, steps)

  // If the job needs stops even without its margin, there's no use looking for an order with none.
  if bare_stops.is_empty() and not stops.is_empty() {
    found = clear_order(job, :full, edit budgets.full) catch work.RanOut { .. } { none }
    if found is some(other) { return :sequence(other, [], none) }
  }

  calls = stops.filter_map(at => {
    CloseCall { setup: steps[at], obstruction: try obstruction_at(job, steps, at, :short) }
  })

  if calls.is_empty() { return :sequence(steps, stops, none) }
  found = clear_order(job, :short, edit budgets.short) catch work.RanOut { .. } {
    return :undecided
  }

  other = found else return :margin_not_kept(calls)
  :sequence(other, needed_stops(job, other), none)
}

// Takes the verdict that the job gets without its gauge. A step can always be scribed, so the gauge
// has no say in whether there's an order.
fn add_gauge(job: Job, take plain: Verdict, limit: Int) -> Verdict {
  back_gauge = job.machine.back_gauge else return plain
  :sequence(steps, stops, _) = plain else return plain
  known = List.filled_by(steps.size, at => {
    is_scribed = setting_at(job, back_gauge, steps, at) is none
    Step { setup: steps[at], needs: Needs { is_scribed, has_stop: stops.has(at) } }
  })

  directions = job.part.bends.map(bend => bend.direction)
  ranked = ranking.best_order(
    directions,
    known,
    limit,
    (made, setup) => needs(job, back_gauge, made, setup),
  )
  best = ranked.steps.map(step => step.setup)
  gauging = Gauging { settings: settings(job, back_gauge, best), is_best: ranked.is_best }
  :sequence(best, needed_stops(job, best), gauging)
}

// The search for the margin may give up though the order that the gauge picks without the margin
// keeps it. Takes the verdict that the job gets with neither, and offers that order if it can.
fn gauged_without_margin(job: Job, take bare: Verdict) -> Verdict {
  back_gauge = job.machine.back_gauge else return :undecided
  :sequence(steps, bare_stops, gauging) =
    add_gauge(job.without_margin(), bare, ranking_limit) else return :undecided
  stops = needed_stops(job, steps)
  if stops.any(at => obstruction_at(job, steps, at, :short) is not none) { return :undecided }

  // A margin makes no order better, so the best one stays so unless the margin gives it a stop.
  is_best = gauging?.is_best == true and stops == bare_stops
  :sequence(steps, stops, Gauging { settings: settings(job, back_gauge, steps), is_best })
}

// Finds none for a stroke that doesn't clear, even with a stop.
fn needs(job: Job, back_gauge: BackGauge, made: [Bool], setup: Setup) -> Counted<Needs> {
  full = stroke.examine(job, made, setup, :full)
  var spent = full.work
  if full.found is some(obstruction) {
    // A stop only changes the ram's way back up.
    is_sure = obstruction.severity is :collision or obstruction.cause is :shallow_bend(_)
    if obstruction.phase is not :retreat and is_sure { return Counted { found: none, work: spent } }

    short = stroke.examine(job, made, setup, :short)
    spent += short.work
    if short.found is not none { return Counted { found: none, work: spent } }
  }

  gauged = gauge.setting(job, back_gauge, made, setup)
  found = Needs { is_scribed: gauged.found is none, has_stop: full.found is not none }
  Counted { found, work: spent + gauged.work }
}

// Whether each step clears, with a stop or without.
spec fn can_follow(job: Job, steps: [Setup]) -> Bool {
  every at in 0..steps.size {
    obstruction_at(job, steps, at, :full) is none or obstruction_at(job, steps, at, :short) is none
  }
}

fn settings(job: Job, back_gauge: BackGauge, steps: [Setup]) -> List<Setting?> {
  List.filled_by(steps.size, at => setting_at(job, back_gauge, steps, at))
}

fn setting_at(job: Job, back_gauge: BackGauge, steps: [Setup], at: Size) -> Setting? {
  gauge.setting(job, back_gauge, made_before(steps, at, job.part.bends.size), steps[at]).found
}

fn collision(job: Job, made: [Bool], setup: Setup, rise: Rise) -> Finding {
  var finding = stroke.examine(job, made, setup, rise)
  if finding.found?.severity == :too_close { finding.found = none }
  finding
}

fn close_calls(job: Job, steps: [Setup], rise: Rise) -> List<CloseCall> {
  var calls = List<CloseCall>()
  for at, setup in steps {
    if obstruction_at(job, steps, at, rise) is some(obstruction) {
      calls.push(CloseCall { setup, obstruction })
    }
  }

  calls
}

fn needed_stops(job: Job, steps: [Setup]) -> List<Size> {
  claim every at in result {
    at < steps.size and obstruction_at(job, steps, at, :full) is not none
  }

  var stops = List<Size>()
  for at in 0..steps.size {
    if obstruction_at(job, steps, at, :full) is not none { stops.push(at) }
  }

  stops
}

// Checks one step of a sequence, with the bends of the steps before it made.
fn obstruction_at(job: Job, steps: [Setup], at: Size, rise: Rise) -> Obstruction? {
  stroke.obstruction(job, made_before(steps, at, job.part.bends.size), steps[at], rise)
}

fn made_before(steps: [Setup], at: Size, bend_count: Size) -> List<Bool> {
  require at <= steps.size

  claim result.size == bend_count and is_state_before(result, steps, at)

  List.filled_by(bend_count, bend => steps[..at].any(step => step.bend == bend))
}

spec fn is_state_before(made: [Bool], steps: [Setup], at: Size) -> Bool {
  at <= steps.size and every bend in 0..made.size {
    made[bend] == any earlier in 0..at { steps[earlier].bend == bend }
  }
}

// Whether the steps clear with these stops, and wouldn't without any one of them.
fn is_clear(job: Job, steps: [Setup], stops: [Size]) -> Bool {
  claim if result {
    every at in 0..steps.size {
      stops.has(at) == (obstruction_at(job, steps, at, :full) is not none)
        and if stops.has(at) { obstruction_at(job, steps, at, :short) is none }
    }
  }

  for at in 0..steps.size {
    needs_stop = obstruction_at(job, steps, at, :full) is not none
    if stops.has(at) != needs_stop { return false }
    if needs_stop and obstruction_at(job, steps, at, :short) is not none { return false }
  }

  true
}

// Whether the steps make each of a part's bends exactly once, and nothing else.
spec fn is_order(steps: [Setup], bend_count: Size) -> Bool {
  (every step in steps { step.bend < bend_count })
    and every bend in 0..bend_count { steps.count(step => step.bend == bend) == 1 }
}

fn makes_each_bend_once(steps: [Setup], bend_count: Size) -> Bool {
  for bend in 0..bend_count {
    if steps.count(step => step.bend == bend) != 1 { return false }
  }

  steps.all(step => step.bend < bend_count)
}
