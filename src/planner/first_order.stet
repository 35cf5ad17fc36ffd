// The first stage: finds an order for a job that has no margin and no gauge, or why there's none.
part of planner

// A sequence without stops is best. Any other verdict has to allow a stop at every step.
fn find_first_order(job: Job, edit budgets: Budgets) -> Verdict {
  without_stops = search_with_rise(job, :full, edit budgets.full) catch work.RanOut { .. } {
    :undecided
  }

  if without_stops is :sequence(_) { return without_stops }

  // If no stop would avoid any of these collisions, another search would only find them again.
  if without_stops is :impossible(evidence) and evidence.bans.all(ban => ban.is_real(job)) {
    return without_stops
  }

  search_with_rise(job, :short, edit budgets.short) catch work.RanOut { .. } { :undecided }
}

// Only collisions can rule a part out, so the first search lets close calls through. If its
// sequence has any, a second search looks for one that has none.
fn search_with_rise(job: Job, rise: Rise, edit budget: Budget) -> Verdict {
  directions = job.part.bends.map(bend => bend.direction)
  lenient =
    search.search(directions, edit budget, (made, setup) => collision(job, made, setup, rise))
  var setups = match take lenient {
    :refuted(evidence) => return :impossible(evidence)
    :found(found) => found
  }

  close_calls = obstructed_steps(job, setups, rise)
  if not close_calls.is_empty() {
    setups = clear_order(job, rise, edit budget) else return :too_close(close_calls)
  }

  match rise {
    :full => :sequence(Order.without_stops(setups))
    :short => :sequence(Order.with_needed_stops(job, setups))
  }
}

// Looks for an order in which every stroke clears, and finds none only if there is none.
fn clear_order(job: Job, rise: Rise, edit budget: Budget) -> List<Setup>? {
  directions = job.part.bends.map(bend => bend.direction)
  strict =
    search.search(directions, edit budget, (made, setup) => stroke.examine(job, made, setup, rise))
  match take strict {
    :refuted(_) => none
    :found(setups) => setups
  }
}

fn collision(job: Job, made: [Bool], setup: Setup, rise: Rise) -> Finding {
  var finding = stroke.examine(job, made, setup, rise)
  if finding.found?.severity == :too_close { finding.found = none }
  finding
}
