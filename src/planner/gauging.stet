// The third stage: of the orders that clear, chooses the one that suits the gauge best.
part of planner

// A step can always be scribed, so the `known` order will do if no better one is found.
fn best_for_gauge(job: Job, back_gauge: BackGauge, known: Order, limit: Int) -> Order {
  ranked = ranking.best_order(
    job.part.bends.map(bend => bend.direction),
    known.with_settings(job, back_gauge).steps,
    limit,
    (made, setup) => gauged_step(job, back_gauge, made, setup),
  )

  Order { ..Order.with_needed_stops(job, ranked.setups), is_cut_short: not ranked.is_best }
}

// Chooses as if the job had no margin, and returns that order only if it keeps the margin anyway.
// `first` needn't keep it.
fn best_ignoring_margin(job: Job, back_gauge: BackGauge, first: Order, limit: Int) -> Order? {
  claim if can_follow(
    job,
    best_for_gauge(job.without_margin(), back_gauge, first, limit).setups(),
  ) {
    result is not none
  }

  best = best_for_gauge(job.without_margin(), back_gauge, first, limit)
  retried = Order.with_needed_stops(job, best.setups())
  if not retried.failed_stops(job).is_empty() { return none }

  // A margin makes no order better, so the best one stays so unless the margin gives it a stop.
  Order { ..retried, is_cut_short: best.is_cut_short or retried.stops() != best.stops() }
}

// Finds none for a stroke that doesn't clear, even with a stop.
fn gauged_step(job: Job, back_gauge: BackGauge, made: [Bool], setup: Setup) -> Counted<Step> {
  full = stroke.examine(job, made, setup, :full)
  var spent = full.work
  if full.found is some(obstruction) {
    if not might_clear_with_stop(obstruction) { return Counted { found: none, work: spent } }
    short = stroke.examine(job, made, setup, :short)
    spent += short.work
    if short.found is not none { return Counted { found: none, work: spent } }
  }

  gauged = gauge.setting(job, back_gauge, made, setup)
  found = Step { setup, has_stop: full.found is not none, setting: gauged.found }
  Counted { found, work: spent + gauged.work }
}

// Whether it's worth the work to check a stroke again with a stop, which only changes the ram's way
// back up. A collision before then stays, but a graze is so slight that a sweep with less travel
// may pass it. A shallow bend in the groove is a close call that's no graze: the leg really is
// short, however far the ram rises.
fn might_clear_with_stop(obstruction: Obstruction) -> Bool {
  is_graze = obstruction.severity is :too_close and obstruction.cause is not :shallow_bend(_)
  obstruction.phase is :retreat or is_graze
}
