// Why a gauge never costs a part, when a margin can, and why a part that's called impossible has a
// collision in every order and orientation, even with no margin and a stop at every step.
part of planner

import ../refutation { Ban }

pub proof fn gauge_never_costs_a_part(job: Job) {
  require plan(job) returns _, plan(job.without_gauge()) returns _

  claim if plan(job.without_gauge()) is :sequence(_) {
    plan(job) is :sequence(_)
  } else if plan(job.without_gauge()) is :undecided and job.machine.margin > 0.0 {
    plan(job) is :sequence(_) | :undecided
  } else {
    identical(plan(job), plan(job.without_gauge()))
  }
}

// With a gauge or without, an order that keeps the margin anyway is never lost to the limit. With
// `gauge_never_costs_a_part`, this also covers the order that a gauged job gets without its gauge.
pub proof fn margin_only_costs_orders_that_break_it(job: Job) {
  require plan(job) returns _, plan(job.without_margin()) returns _

  claim if plan(job.without_margin()) is :sequence(order) {
    plan(job) is not :impossible(_)
      and if can_follow(job, order.setups()) {
        plan(job) is not :undecided
          and if job.machine.back_gauge is none { plan(job) is :sequence(_) }
      }
  } else {
    identical(plan(job), plan(job.without_margin()))
  }
}

// "No order is sure to clear" is never said of a job that has one without its margin, and the
// margin is never blamed for a job that has none.
pub proof fn too_close_is_never_about_the_margin(job: Job) {
  require plan(job) returns _, plan(job.without_margin()) returns _

  claim (plan(job) is :too_close(_)) == (plan(job.without_margin()) is :too_close(_))
  claim if plan(job) is :margin_not_kept(_) { plan(job.without_margin()) is :sequence(_) }
}

pub proof fn impossible_means_every_order_collides(job: Job, setups: [Setup]) {
  spec without_margin = job.without_margin()

  require plan(job) is :impossible(_), is_order(setups, job.part.bends.size)
  require every at in 0..setups.size {
    obstruction_at(without_margin, setups, at, :short) returns _
  }

  claim any at in 0..setups.size {
    obstruction_at(without_margin, setups, at, :short)?.severity == :collision
  }

  if plan(job) is :impossible(evidence) and every at in 0..setups.size {
    obstruction_at(without_margin, setups, at, :short)?.severity != :collision
  } {
    flat = List.filled(job.part.bends.size, false)
    refutation.no_order_gets_through(evidence, flat, setups)
    passes_every_ban(without_margin, evidence.bans, setups, 0, flat)
  }
}

// A ban that's real can't apply to a step that has no collision.
proof fn passes_every_ban(job: Job, bans: [Ban], setups: [Setup], from: Size, made: List<Bool>) {
  require made.size == job.part.bends.size, is_state_before(made, setups, from)
  require is_order(setups, job.part.bends.size), from <= setups.size
  require every ban in bans { ban.is_real(job) }
  require every at in 0..setups.size { obstruction_at(job, setups, at, :short) returns _ }
  require every at in 0..setups.size {
    obstruction_at(job, setups, at, :short)?.severity != :collision
  }

  decreases setups.size - from

  claim refutation.gets_through(bans, made, setups[from..])

  if from < setups.size {
    setup = setups[from]
    prove obstruction_at(job, setups, from, :short) returns _
    prove every ban in bans { not (ban.setup == setup and refutation.fits(made, ban.when)) } by {
      refutation.ban_holds(job, ban, made)
    }

    is_first_time(setups, from, setup.bend)
    passes_every_ban(job, bans, setups, from + 1, made.with_item_at(setup.bend, true))
  }
}

proof fn is_first_time(setups: [Setup], at: Size, bend: Int) {
  require at < setups.size, setups[at].bend == bend, setups.count(setup => setup.bend == bend) == 1

  claim every earlier in 0..at { setups[earlier].bend != bend }
}
