// The second stage: keeps the sheet the operator's margin away from the frame.
part of planner

// `first` is the order that the job gets without its margin. The searches get what's left of the
// budgets.
fn keep_margin(job: Job, first: Order, edit budgets: Budgets) -> Verdict {
  claim if job.machine.margin > 0.0 {
    result is not :impossible(_) | :too_close(_)
      and if can_follow(job, first.setups()) { result is :sequence(_) }
  } else {
    identical(result, :sequence(first))
  }

  if job.machine.margin == 0.0 { return :sequence(first) }
  retried = Order.with_needed_stops(job, first.setups())

  // If the job needs stops even without its margin, there's no use looking for an order with none.
  if first.stops().is_empty() and not retried.stops().is_empty() {
    found = clear_order(job, :full, edit budgets.full) catch work.RanOut { .. } { none }
    if found is some(setups) { return :sequence(Order.without_stops(setups)) }
  }

  too_near = retried.failed_stops(job)
  if too_near.is_empty() { return :sequence(retried) }
  found = clear_order(job, :short, edit budgets.short) catch work.RanOut { .. } {
    return :undecided
  }

  setups = found else return :margin_not_kept(too_near)
  :sequence(Order.with_needed_stops(job, setups))
}
