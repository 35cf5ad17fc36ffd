// Reaches a verdict on a job. The search proposes one, and it's checked before it's given.
part proofs/planner

import ./gauge
import ./job { Job }
import ./machine { BackGauge }
import ./motion { Rise }
import ./order { CloseCall, Order, Step, can_follow, close_calls, is_order, is_state_before }
import ./order { makes_each_bend_once, obstruction_at, setting_at }
import ./ranking
import ./refutation { Refutation }
import ./search
import ./stroke { Finding, Obstruction, Setup }
import ./work { Budget, Counted }

pub type Verdict =
  | sequence(Order)
  | impossible(Refutation)
  // No sequence is sure to clear, and one hits nothing real. These are that one's close calls.
  | too_close(List<CloseCall>)
  // There's a sequence without the margin, but none is sure to keep it. These are the steps at
  // which one comes too near.
  | margin_not_kept(List<CloseCall>)
  // The search reached its limit.
  | undecided

pub fn plan(job: Job) -> Verdict {
  claim if result is :sequence(order) { is_order(order.setups(), job.part.bends.size) }

  // Each step clears as the operator is told to make it, and has a stop just if it needs one.
  claim if result is :sequence(order) {
    every at, step in order.steps {
      if step.has_stop {
        obstruction_at(job, order.setups(), at, :short) is none
          and obstruction_at(job, order.setups(), at, :full) is not none
      } else {
        obstruction_at(job, order.setups(), at, :full) is none
      }
    }
  }

  // With a gauge, each step has the setting for the sheet as the steps before it leave it.
  claim if result is :sequence(order) and job.machine.back_gauge is some(back_gauge) {
    order.is_gauged and every at, step in order.steps {
      identical(step.setting, setting_at(job, back_gauge, order.setups(), at))
    }
  }

  // The lemmas about what a gauge or a margin can cost follow from this.
  claim propose(job, work_limit(job.part.bends.size)) returns _
  claim identical(result, propose(job, work_limit(job.part.bends.size)))

  // Coming too near the frame never rules a part out. `impossible_means_every_order_collides` says
  // what follows from this.
  claim if result is :impossible(evidence) {
    evidence.is_complete(job.part.bends.size) and every ban in evidence.bans {
      ban.obstruction.severity is :collision and ban.is_real(job.without_margin())
    }
  }

  verdict = propose(job, work_limit(job.part.bends.size))
  is_sound = match verdict {
    :sequence(order) =>
      makes_each_bend_once(order.setups(), job.part.bends.size) and order.is_clear(job)
    :impossible(evidence) => {
      bare = job.without_margin()
      evidence.is_complete(job.part.bends.size) and evidence.bans.all(ban => ban.is_real(bare))
    }
    :too_close(calls) | :margin_not_kept(calls) => not calls.is_empty()
    :undecided => true
  }

  if not is_sound { panic("the search's answer failed its check") }
  verdict
}

// Checking just one order takes work that grows with the cube of the bends. The second term leaves
// room to do that several times, and hardly matters below a hundred bends.
fn work_limit(bend_count: Size) -> Int {
  (15e9 + 500.0 * F64(bend_count).powi(3)).to_int_clamped(0, Int.max_value())
}

// With a gauge, the search for the best order gets this much more.
const ranking_limit = 10_000_000_000

// The job is planned without its margin first. So only real collisions rule a part out, and an
// order that keeps the margin anyway is never lost to the limit.
fn propose(job: Job, limit: Int) -> Verdict {
  var budgets = Budgets { full: Budget(limit), short: Budget(limit) }
  bare = propose_bare(job.without_gauge().without_margin(), edit budgets)
  plain = add_margin(job.without_gauge(), bare, edit budgets)
  if plain is :undecided { return gauged_without_margin(job, bare) }
  add_gauge(job, plain, ranking_limit)
}

// The searches with stops have a budget of their own, in case those without run out.
data Budgets { full: Budget, short: Budget }

// A sequence without stops is best. Any other verdict has to allow a stop at every step.
fn propose_bare(job: Job, edit budgets: Budgets) -> Verdict {
  without_stops = propose_with(job, :full, edit budgets.full) catch work.RanOut { .. } {
    :undecided
  }

  if without_stops is :sequence(_) { return without_stops }

  // If no stop would avoid any of these collisions, another search would only find them again.
  if without_stops is :impossible(evidence) and evidence.bans.all(ban => ban.is_real(job)) {
    return without_stops
  }

  propose_with(job, :short, edit budgets.short) catch work.RanOut { .. } { :undecided }
}

// Only collisions can rule a part out, so the first search lets close calls through. If its
// sequence has any, a second search looks for one that has none.
fn propose_with(job: Job, rise: Rise, edit budget: Budget) -> Verdict {
  directions = job.part.bends.map(bend => bend.direction)
  lenient =
    search.search(directions, edit budget, (made, setup) => collision(job, made, setup, rise))
  var setups = match take lenient {
    :refuted(evidence) => return :impossible(evidence)
    :found(found) => found
  }

  calls = close_calls(job, setups, rise)
  if not calls.is_empty() {
    setups = clear_order(job, rise, edit budget) else return :too_close(calls)
  }

  match rise {
    :full => :sequence(Order.without_stops(setups))
    :short => :sequence(Order.with_needed_stops(job, setups))
  }
}

// Looks for an order in which every stroke clears, and finds none only if there is none.
fn clear_order(job: Job, rise: Rise, edit budget: Budget) -> List<Setup>? {
  directions = job.part.bends.map(bend => bend.direction)
  strict =
    search.search(directions, edit budget, (made, setup) => stroke.examine(job, made, setup, rise))
  match take strict {
    :refuted(_) => none
    :found(setups) => setups
  }
}

// Takes the verdict that the job gets without its margin, and what's left of the budgets.
fn add_margin(job: Job, take bare: Verdict, edit budgets: Budgets) -> Verdict {
  claim if job.machine.margin > 0.0 and (old bare) is :sequence(first) {
    result is not :impossible(_) | :too_close(_)
      and if can_follow(job, first.setups()) { result is :sequence(_) }
  } else {
    identical(result, old bare)
  }

  if job.machine.margin == 0.0 { return bare }
  :sequence(first) = bare else return bare
  same = Order.with_needed_stops(job, first.setups())

  // If the job needs stops even without its margin, there's no use looking for an order with none.
  if first.stops().is_empty() and not same.stops().is_empty() {
    found = clear_order(job, :full, edit budgets.full) catch work.RanOut { .. } { none }
    if found is some(other) { return :sequence(Order.without_stops(other)) }
  }

  calls = same.failed_stops(job)
  if calls.is_empty() { return :sequence(same) }
  found = clear_order(job, :short, edit budgets.short) catch work.RanOut { .. } {
    return :undecided
  }

  other = found else return :margin_not_kept(calls)
  :sequence(Order.with_needed_stops(job, other))
}

// Takes the verdict that the job gets without its gauge. A step can always be scribed, so the gauge
// has no say in whether there's an order.
fn add_gauge(job: Job, take plain: Verdict, limit: Int) -> Verdict {
  back_gauge = job.machine.back_gauge else return plain
  :sequence(known) = plain else return plain
  ranked = ranking.best_order(
    job.part.bends.map(bend => bend.direction),
    known.with_settings(job, back_gauge).steps,
    limit,
    (made, setup) => needs(job, back_gauge, made, setup),
  )

  best = Order { ..Order.with_needed_stops(job, ranked.setups), is_cut_short: not ranked.is_best }
  :sequence(best.with_settings(job, back_gauge))
}

// The search for the margin may give up though the order that the gauge picks without the margin
// keeps it. Takes the verdict that the job gets with neither, and offers that order if it can.
fn gauged_without_margin(job: Job, take bare: Verdict) -> Verdict {
  back_gauge = job.machine.back_gauge else return :undecided
  :sequence(best) = add_gauge(job.without_margin(), bare, ranking_limit) else return :undecided
  var same = Order.with_needed_stops(job, best.setups())
  if not same.failed_stops(job).is_empty() { return :undecided }

  // A margin makes no order better, so the best one stays so unless the margin gives it a stop.
  same.is_cut_short = best.is_cut_short or same.stops() != best.stops()
  :sequence(same.with_settings(job, back_gauge))
}

// Finds none for a stroke that doesn't clear, even with a stop.
fn needs(job: Job, back_gauge: BackGauge, made: [Bool], setup: Setup) -> Counted<Step> {
  full = stroke.examine(job, made, setup, :full)
  var spent = full.work
  if full.found is some(obstruction) {
    // A stop only changes the ram's way back up.
    is_sure = obstruction.severity is :collision or obstruction.cause is :shallow_bend(_)
    if obstruction.phase is not :retreat and is_sure { return Counted { found: none, work: spent } }

    short = stroke.examine(job, made, setup, :short)
    spent += short.work
    if short.found is not none { return Counted { found: none, work: spent } }
  }

  gauged = gauge.setting(job, back_gauge, made, setup)
  found = Step { setup, has_stop: full.found is not none, setting: gauged.found }
  Counted { found, work: spent + gauged.work }
}

fn collision(job: Job, made: [Bool], setup: Setup, rise: Rise) -> Finding {
  var finding = stroke.examine(job, made, setup, rise)
  if finding.found?.severity == :too_close { finding.found = none }
  finding
}
