// What a margin does to a verdict, and what it mustn't cost when work is short.
import random
import ../fixtures { block, folded, press }
import ../machine { Drawing, Machine }
import ../shop { WorkOrder, work_order }
import ../units { Length }

test "a margin changes many verdicts in each way, and each is what trying every order gives" {
  set_time_limit(120s)
  var rng = random.new(1), changes = Map<Text, Int>()
  for _ in 0..1000 {
    job = work_order(edit rng, [:hooked, :flanged], 1, 4).with_margin(edit rng).job()
    (without_margin, kept) = (plan(job.without_margin()), expect_as_if_all_were_tried(job))
    if kept == without_margin { continue }
    :sequence(first) = without_margin else panic("only an order changes")
    changes.increment(match kept {
      :sequence(order) if order.setups() == first.setups() => "another stop"
      :sequence(order) if order.stops().is_empty() => "another order"
      :sequence(_) => "another order with stops"
      :margin_not_kept(_) => "no order"
      else => panic("a margin never rules a part out")
    })
  }

  expect changes.size == 4 and changes.all((_, count) => count >= 3)
}

test "any margin that a file allows gets a verdict" (seed: u64, margin: Length) {
  set_time_limit(120s)
  var rng = random.new(seed)
  WorkOrder { part, brake } = shop.in_style(edit rng, :flanged, 2)
  _ = expect_as_if_all_were_tried(Job { part, machine: Machine(Drawing { ..brake, margin }) })
}

// Near the frame, a stroke takes more work to check with a margin than without.
test "an order that keeps the margin anyway is offered at any limit that finds it" (seed: u64) {
  set_time_limit(120s)
  var rng = random.new(seed)
  job = work_order(edit rng, [:hooked, :flanged], 1, 4).with_margin(edit rng).job()
  without_margin = job.without_margin()
  if plan(without_margin) is not :sequence(_) { return }
  for limit in [least_limit(without_margin), work_limit(job.part.bends.size)] {
    :sequence(order) = propose(without_margin, limit) else panic("there's an order")
    if order.is_clear(job) { expect propose(job, limit) == :sequence(order) }
  }
}

fn finds_clear_order(job: Job, limit: Int) -> Bool {
  var budget = Budget(limit)
  (clear_order(job, :full, edit budget) catch _ { none }) is not none
}

test "the search for a margin only gets the work that's left, and is undecided if that runs out" {
  machine = press(frame: [block("wall", 110.0, -50.0, 120.0, 300.0)], margin: 10.0)
  job = Job { part: folded([100.0, 30.0], [90.0]), machine }
  expect plan(job) == :sequence(Order.without_stops([Setup { bend: 0, back: :b }]))

  // Each search alone fits into this limit, but the two together don't.
  var limit = least_limit(job.without_margin())
  while not finds_clear_order(job, limit) { limit += limit / 100 }
  var budgets = Budgets { full: Budget(limit), short: Budget(0) }
  expect find_first_order(job.without_margin(), edit budgets) is :sequence(first)
    and keep_margin(job, first, edit budgets) is :undecided

  // The search with stops still has its own budget.
  expect propose(job, limit) == plan(job)
}
