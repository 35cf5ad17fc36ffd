// Why a gauge never costs a part, when a margin can, and why a part that's called impossible has a
// collision in every order and orientation, even with no margin and a stop at every step.
part of planner

import ../refutation { Ban }

pub proof fn gauge_never_costs_a_part(job: Job) {
  require plan(job) returns _, plan(job.without_gauge()) returns _

  claim if plan(job.without_gauge()) is :sequence(_, _, _) {
    plan(job) is :sequence(_, _, _)
  } else if plan(job.without_gauge()) is :undecided and job.machine.margin > 0.0 {
    plan(job) is :sequence(_, _, _) | :undecided
  } else {
    identical(plan(job), plan(job.without_gauge()))
  }
}

// With a gauge or without, an order that keeps the margin anyway is never lost to the limit. With
// `gauge_never_costs_a_part`, this also covers the order that a gauged job gets without its gauge.
pub proof fn margin_only_costs_orders_that_break_it(job: Job) {
  require plan(job) returns _, plan(job.without_margin()) returns _

  claim if plan(job.without_margin()) is :sequence(steps, _, _) {
    plan(job) is not :impossible(_)
      and if can_follow(job, steps) {
        plan(job) is not :undecided
          and if job.machine.back_gauge is none { plan(job) is :sequence(_, _, _) }
      }
  } else {
    identical(plan(job), plan(job.without_margin()))
  }
}

// "No order is sure to clear" is never said of a job that has one without its margin, and the
// margin is never blamed for a job that has none.
pub proof fn too_close_is_never_about_the_margin(job: Job) {
  require plan(job) returns _, plan(job.without_margin()) returns _

  claim (plan(job) is :too_close(_)) == (plan(job.without_margin()) is :too_close(_))
  claim if plan(job) is :margin_not_kept(_) { plan(job.without_margin()) is :sequence(_, _, _) }
}

pub proof fn impossible_means_every_order_collides(job: Job, steps: [Setup]) {
  spec bare = job.without_margin()

  require plan(job) is :impossible(_), is_order(steps, job.part.bends.size)
  require every at in 0..steps.size { obstruction_at(bare, steps, at, :short) returns _ }

  claim any at in 0..steps.size {
    obstruction_at(bare, steps, at, :short)?.severity == :collision
  }

  if plan(job) is :impossible(evidence) and every at in 0..steps.size {
    obstruction_at(bare, steps, at, :short)?.severity != :collision
  } {
    flat = List.filled(job.part.bends.size, false)
    refutation.no_order_gets_through(evidence, flat, steps)
    passes_every_ban(bare, evidence.bans, steps, 0, flat)
  }
}

// A ban that's real can't apply to a step that has no collision.
proof fn passes_every_ban(job: Job, bans: [Ban], steps: [Setup], from: Size, made: List<Bool>) {
  require made.size == job.part.bends.size, is_state_before(made, steps, from)
  require is_order(steps, job.part.bends.size), from <= steps.size
  require every ban in bans { ban.is_real(job) }
  require every at in 0..steps.size { obstruction_at(job, steps, at, :short) returns _ }
  require every at in 0..steps.size {
    obstruction_at(job, steps, at, :short)?.severity != :collision
  }

  decreases steps.size - from

  claim refutation.gets_through(bans, made, steps[from..])

  if from < steps.size {
    step = steps[from]
    prove obstruction_at(job, steps, from, :short) returns _
    prove every ban in bans { not (ban.setup == step and refutation.fits(made, ban.when)) } by {
      refutation.ban_holds(job, ban, made)
    }

    is_first_time(steps, from, step.bend)
    passes_every_ban(job, bans, steps, from + 1, made.with_item_at(step.bend, true))
  }
}

proof fn is_first_time(steps: [Setup], at: Size, bend: Int) {
  require at < steps.size, steps[at].bend == bend, steps.count(step => step.bend == bend) == 1

  claim every earlier in 0..at { steps[earlier].bend != bend }
}
