// Reaches a verdict on a job. The stages propose one, and it's checked before it's given.
part planner/first_order, planner/margin, planner/gauging, planner/limits, proofs/planner

import ./gauge
import ./job { Job }
import ./machine { BackGauge }
import ./motion { Rise }
import ./order {
  ObstructedStep, Order, Step, can_follow, is_order, is_state_before, makes_each_bend_once,
  obstructed_steps, obstruction_at, setting_at,
}
import ./ranking
import ./refutation { Refutation }
import ./search
import ./stroke { Finding, Obstruction, Setup }
import ./work { Budget, Counted }

pub type Verdict =
  | sequence(Order)
  | impossible(Refutation)
  // No sequence is sure to clear, and one hits nothing real. These are that one's close calls.
  | too_close(List<ObstructedStep>)
  // There's a sequence without the margin, but none is sure to keep it. These are the steps at
  // which one comes too near.
  | margin_not_kept(List<ObstructedStep>)
  // The search reached its limit.
  | undecided

pub fn plan(job: Job) -> Verdict {
  claim if result is :sequence(order) { is_order(order.setups(), job.part.bends.size) }

  // Each step clears as the operator is told to make it, and has a stop just if it needs one.
  claim if result is :sequence(order) {
    every at, step in order.steps {
      if step.has_stop {
        obstruction_at(job, order.setups(), at, :short) is none
          and obstruction_at(job, order.setups(), at, :full) is not none
      } else {
        obstruction_at(job, order.setups(), at, :full) is none
      }
    }
  }

  // With a gauge, each step has the setting for the sheet as the steps before it leave it.
  claim if result is :sequence(order) and job.machine.back_gauge is some(back_gauge) {
    order.is_gauged and every at, step in order.steps {
      identical(step.setting, setting_at(job, back_gauge, order.setups(), at))
    }
  }

  // The lemmas about what a gauge or a margin can cost follow from this.
  claim propose(job, work_limit(job.part.bends.size)) returns _
  claim identical(result, propose(job, work_limit(job.part.bends.size)))

  // Coming too near the frame never rules a part out. `impossible_means_every_order_collides` says
  // what follows from this.
  claim if result is :impossible(evidence) {
    evidence.is_complete(job.part.bends.size) and every ban in evidence.bans {
      ban.obstruction.severity is :collision and ban.is_real(job.without_margin())
    }
  }

  verdict = propose(job, work_limit(job.part.bends.size))
  is_sound = match verdict {
    :sequence(order) =>
      makes_each_bend_once(order.setups(), job.part.bends.size) and order.is_clear(job)
    :impossible(evidence) => {
      without_margin = job.without_margin()
      evidence.is_complete(job.part.bends.size)
        and evidence.bans.all(ban => ban.is_real(without_margin))
    }
    :too_close(steps) | :margin_not_kept(steps) => not steps.is_empty()
    :undecided => true
  }

  if not is_sound { panic("the search's answer failed its check") }
  verdict
}

// Each stage takes on more of the job, and starts from an order that an earlier one found. So only
// real collisions rule a part out, a gauge never costs a part, and an order that keeps the margin
// anyway is never lost to the limit.
fn propose(job: Job, limit: Int) -> Verdict {
  var budgets = Budgets(limit)

  // 1. Find an order that clears the machine.
  first_verdict = find_first_order(job.without_gauge().without_margin(), edit budgets)
  :sequence(first) = first_verdict else return first_verdict

  // 2. Keep the margin.
  margin_verdict = keep_margin(job.without_gauge(), first, edit budgets)

  // 3. Choose the best order for the gauge. If stage 2 gave up, this may yet find one.
  back_gauge = job.machine.back_gauge else return margin_verdict
  best = match margin_verdict {
    :sequence(known) => best_for_gauge(job, back_gauge, known, ranking_limit)
    :undecided => best_ignoring_margin(job, back_gauge, first, ranking_limit) else return :undecided
    else => return margin_verdict
  }

  // 4. Set the gauge for each step.
  :sequence(best.with_settings(job, back_gauge))
}
