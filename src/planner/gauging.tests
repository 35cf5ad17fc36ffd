// The order that's chosen for a gauge.
import random { Rng }
import ../fixtures { block, folded, straight_punch, vee_die }
import ../gauge { Setting }
import ../machine { Drawing, FrameDrawing, Machine }
import ../part { End }
import ../preferences { rank }
import ../shop { work_order }
import ../units { Length }

// Tries every order and orientation that starts with these steps, and remembers nothing.
fn best_gauged(job: Job, back_gauge: BackGauge, start: [Step]) -> List<Step>? {
  made = List.filled_by(job.part.bends.size, bend => start.any(step => step.setup.bend == bend))
  if not made.has(false) { return copy start }
  var orders = List<List<Step>>()
  for bend, is_made in made {
    for back in End.all {
      setup = Setup { bend, back }
      if is_made or Rise.all.all(rise => stroke.obstruction(job, made, setup, rise) is not none) {
        continue
      }

      setting = gauge.setting(job, back_gauge, made, setup).found
      has_stop = stroke.obstruction(job, made, setup, :full) is not none
      step = Step { setup, has_stop, setting }
      if best_gauged(job, back_gauge, start + [step]) is some(order) { orders.push(order) }
    }
  }

  orders.min_by(order => rank(job.part.bends.map(bend => bend.direction), order))
}

// Returns the steps that are offered, if any.
fn expect_best_with_gauge(edit rng: Rng, margin: Length = 0.0) -> List<Step> {
  var drawn = work_order(edit rng, [:varied, :hooked, :flanged], 1, 4)
  drawn.brake.margin = margin
  job = drawn.with_gauge(edit rng).job()
  back_gauge = job.machine.back_gauge else panic("it was just given one")
  (ungauged, gauged) = (plan(drawn.job()), plan(job))
  if ungauged is not :sequence(_) {
    expect gauged == ungauged
    return []
  }

  :sequence(order) = gauged else panic("the gauge cost the part")
  expect order.is_gauged and not order.is_cut_short
  expect order.steps == best_gauged(job, back_gauge, [])
  order.steps
}

test "with a gauge, the order is the best that trying them all gives" (seed: u64) {
  set_time_limit(120s)
  var rng = random.new(seed)
  _ = expect_best_with_gauge(edit rng)
}

test "with a gauge and a margin, the order is the best of those that keep the margin" (seed: u64) {
  set_time_limit(120s)
  var rng = random.new(seed)
  margin = shop.margin(edit rng)
  _ = expect_best_with_gauge(edit rng, margin)
}

// Otherwise the tests above could pass without trying much.
test "the best gauged orders include many with stops, and many with scribed steps" {
  set_time_limit(120s)
  var rng = random.new(1)
  orders = List.filled_by(400, _ => expect_best_with_gauge(edit rng))
  expect orders.count(steps => steps.any(step => step.has_stop)) >= 10
  expect orders.count(steps => steps.any(step => step.setting is none)) >= 30
}

test "with no work to spare for the gauge, the order that's in hand gets its settings" {
  back_gauge = BackGauge { nearest: 10.0, farthest: 60.0, finger: 10.0, heights: [0.2] }
  brake = Drawing { open_height: 10.0, punch: straight_punch, die: vee_die, frame: [], back_gauge }
  job = Job { part: folded([10.0, 80.0, 25.0], [90.0, 90.0]), machine: Machine(brake) }
  setting = Setting { position: 12.36, height: 0.2, back_off: 1 }
  steps: List<Step> = [
    Step { setup: Setup { bend: 0, back: :a }, setting },
    Step { setup: Setup { bend: 1, back: :a }, setting: none },
  ]

  best = best_for_gauge(job, back_gauge, order_for(job.without_gauge()), 0)
  expect best.with_settings(job, back_gauge) == Order { steps, is_gauged: true, is_cut_short: true }
}

// Returns whether it takes the gauge to get an order, at the least limit that finds one with no
// margin.
fn expect_gauged_order_is_not_lost(job: Job) -> Bool {
  if plan(job.without_margin()) is not :sequence(_) { return false }
  limit = least_limit(job.without_margin())
  :sequence(first) = propose(job.without_margin(), limit) else panic("there's an order")
  (ungauged, gauged) = (propose(job.without_gauge(), limit), propose(job, limit))
  if Order.with_needed_stops(job, first.setups()).is_clear(job) { expect gauged is :sequence(_) }

  :sequence(order) = gauged else {
    expect gauged == ungauged
    return false
  }

  expect order.is_gauged and ungauged is :sequence(_) | :undecided
  expect makes_each_bend_once(order.setups(), job.part.bends.size) and order.is_clear(job)
  if not order.is_cut_short { expect gauged == plan(job) }
  ungauged is :undecided
}

test "a gauge's order that keeps the margin anyway isn't lost to the limit" (seed: u64) {
  set_time_limit(120s)
  var rng = random.new(seed)
  job = work_order(edit rng, [:flanged], 2, 4).with_gauge(edit rng).with_margin(edit rng).job()
  _ = expect_gauged_order_is_not_lost(job)
}

// Otherwise the test above could pass without trying much.
test "at the least limit, many jobs with a margin only get an order through their gauge" {
  set_time_limit(120s)
  var rng = random.new(1)
  jobs = List.filled_by(
    1000,
    _ => work_order(edit rng, [:flanged], 2, 4).with_gauge(edit rng).with_margin(edit rng).job(),
  )
  expect jobs.count(expect_gauged_order_is_not_lost) >= 10
}

test "an order that's chosen without the margin isn't called the best if that adds a stop" {
  (margin, stops): (Length, List<Size>) = each((0.5, []), (3.0, [1]))
  back_gauge = BackGauge { nearest: 10.0, farthest: 500.0, finger: 10.0, heights: [0.2] }
  frame = [FrameDrawing { ..block("clamp", -8.0, 25.0, 8.0, 35.0), on_ram: true }]
  brake = Drawing {
    open_height: 100.0,
    punch: straight_punch,
    die: vee_die,
    frame,
    back_gauge,
    margin,
  }

  job = Job { part: folded([30.0, 42.0, 30.0], [90.0, 90.0]), machine: Machine(brake) }
  first = order_for(job.without_gauge().without_margin())
  expect best_ignoring_margin(job, back_gauge, first, ranking_limit) is some(order)
    and order.stops() == stops
    and order.is_cut_short == not stops.is_empty()
}
