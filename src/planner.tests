import random { Rng }
import ./fixtures { block, deep_gooseneck, folded, press, straight_punch, vee_die }
import ./gauge { Setting }
import ./machine { Drawing, FrameDrawing, Machine, Outline }
import ./part { Bend, End, KFactor, Part, Thickness }
import ./preferences { rank }
import ./shop { WorkOrder, work_order }
import ./units { Length }

fn order_for(job: Job) -> Order {
  :sequence(order) = plan(job) else panic("there's an order")
  order
}

// Whether an order has no stops, and nothing of a gauge's.
fn is_plain(order: Order) -> Bool { order == Order.without_stops(order.setups()) }

test "the sheet is turned so that its long end misses a wall behind the die" {
  machine = press(frame: [block("wall", 60.0, -50.0, 70.0, 300.0)])
  (straights, back) = each(([200.0, 30.0], End.b), ([30.0, 200.0], End.a))
  expect plan(Job { part: folded(straights, [90.0]), machine })
    == :sequence(Order.without_stops([Setup { bend: 0, back }]))
}

test "a return flap is bent before its wall" {
  part = folded([90.0, 60.0, 10.0], [90.0, 90.0])
  expect plan(Job { part, machine: press() }) is :sequence(order)
    and is_plain(order)
    and order.steps.map(step => step.setup.bend) == [1, 0]
}

test "a deep, narrow channel is impossible" {
  expect plan(Job { part: folded([60.0, 20.0, 60.0], [90.0, 90.0]), machine: press() })
    is :impossible(_)
}

// Whichever bend is last closes it on the punch.
test "a tube of thirty bends is ruled out without trying every order" {
  set_time_limit(60s)
  tube = folded(List.filled(31, 9.0), List.filled(30, 11.6))
  expect plan(Job { part: tube, machine: press() }) is :impossible(_)
}

test "a close call is avoided if it can be, and otherwise isn't called impossible" {
  part = folded([100.0, 30.0], [90.0])
  behind = block("arm", 50.0, -10.0, 90.0, 0.0)
  expect plan(Job { part, machine: press(frame: [behind]) })
    == :sequence(Order.without_stops([Setup { bend: 0, back: :b }]))

  ahead = block("arm", -90.0, -10.0, -50.0, 0.0)
  expect plan(Job { part, machine: press(frame: [behind, ahead]) }) is :too_close([_])
}

test "a support that's level with the die is a graze, and clears if it's drawn 0.1 mm low" {
  part = folded([100.0, 100.0], [90.0])
  expect plan(Job { part, machine: press(frame: [block("table", -300.0, -20.0, -60.0, 0.0)]) })
    is :too_close(_)
  expect plan(Job { part, machine: press(frame: [block("table", -300.0, -20.0, -60.0, -0.1)]) })
    is :sequence(_)
}

test "a long bump-bent curve is a close call without trying every order" {
  set_time_limit(60s)
  curve = folded([50.0] + List.filled(39, 5.0) + [50.0], List.filled(40, 1.0))
  expect plan(Job { part: curve, machine: press() }) is :too_close(calls)
    and calls.all(call => call.obstruction.cause is :shallow_bend(_))
}

test "the final check rejects a sequence that skips, repeats or collides" {
  (first, second) = (Setup { bend: 0, back: :a }, Setup { bend: 1, back: :a })
  expect not makes_each_bend_once([first], 2) and not makes_each_bend_once([first, first], 2)
  expect not makes_each_bend_once([first, second], 1)

  job = Job { part: folded([90.0, 60.0, 10.0], [90.0, 90.0]), machine: press() }
  expect Order.without_stops([second, first]).is_clear(job)
  expect not Order.without_stops([first, second]).is_clear(job)
}

// Its sides close in over a ledge on the ram, whichever end is in.
const shallow_channel: Part = folded([20.0, 30.0, 20.0], [90.0, 90.0])

fn ledge(reach: F64) -> FrameDrawing {
  FrameDrawing { ..block("ledge", -reach, 30.0, reach, 31.0), on_ram: true }
}

test "a step has a stop if a part on the ram would hit or graze the sheet on its way up" {
  (overlap, stops): (F64, List<Size>) = each((-0.03, []), (0.0, [1]), (0.03, [1]))

  // The side's inner corner ends 36 mm along one leg's underside and 24 mm above it.
  machine = press(frame: [ledge(12.0 / 2.0.sqrt() + overlap)])
  expect plan(Job { part: shallow_channel, machine }) is :sequence(order)
    and order.stops() == stops
    and not order.is_gauged
}

test "a close call leaves out what a stop would avoid" {
  reach = each(12.0 / 2.0.sqrt(), 10.0)
  arms = [block("arm", -30.0, -9.0, -20.0, 0.0), block("arm", 20.0, -9.0, 30.0, 0.0)]
  machine = press(frame: arms + [ledge(reach)])
  expect plan(Job { part: shallow_channel, machine }) is :too_close(calls)
    and calls.all(call => call.obstruction.cause is :meets(_, :frame("arm")))
}

// Two bends in turn, with end A in.
fn with_stops_at(stops: [Size]) -> Order {
  Order {
    steps: List.filled_by(2, bend => Step {
      setup: Setup { bend, back: :a },
      has_stop: stops.has(bend),
    }),
  }
}

test "the final check rejects a stop that's missing, isn't needed or doesn't help" {
  job = Job { part: shallow_channel, machine: press(frame: [ledge(10.0)]) }
  expect with_stops_at([1]).is_clear(job)
  expect not with_stops_at([]).is_clear(job) and not with_stops_at([0, 1]).is_clear(job)
  expect not with_stops_at([1]).is_clear(Job { ..job, machine: press(frame: [ledge(20.0)]) })
}

// Tries every order and orientation, and remembers nothing.
fn can_finish(job: Job, made: [Bool], rise: Rise, allows_close_calls: Bool) -> Bool {
  for bend, is_made in made {
    if is_made { continue }
    can_make = End.all.any(back => {
      found = stroke.obstruction(job, made, Setup { bend, back }, rise) else return true
      allows_close_calls and found.severity is :too_close
    })

    var after = copy made
    after[bend] = true
    if can_make and can_finish(job, after, rise, allows_close_calls) { return true }
  }

  not made.has(false)
}

test "the verdict is the one that trying every order gives" (seed: u64) {
  set_time_limit(120s)
  var rng = random.new(seed)
  _ = expect_as_if_all_were_tried(work_order(edit rng, [:cramped], 1, 4).job())
}

test "the same goes for parts that hook over the ram, many of which need a stop" {
  set_time_limit(120s)
  var rng = random.new(1), with_stops = 0
  for _ in 0..200 {
    job = work_order(edit rng, [:hooked], 2, 4).job()
    if expect_as_if_all_were_tried(job) is :sequence(order) and not order.stops().is_empty() {
      with_stops += 1
    }
  }

  expect with_stops >= 20
}

test "the same goes for parts whose bends are close together and shallow" (seed: u64) {
  set_time_limit(120s)
  var rng = random.new(seed)
  _ = expect_as_if_all_were_tried(work_order(edit rng, [:bumped], 2, 4).job())
}

test "the same goes with a margin, which changes many verdicts in each way" {
  set_time_limit(120s)
  var rng = random.new(1), changes = Map<Text, Int>()
  for _ in 0..1000 {
    job = work_order(edit rng, [:hooked, :flanged], 1, 4).with_margin(edit rng).job()
    (bare, kept) = (plan(job.without_margin()), expect_as_if_all_were_tried(job))
    if kept == bare { continue }
    :sequence(first) = bare else panic("only an order changes")
    changes.increment(match kept {
      :sequence(order) if order.setups() == first.setups() => "another stop"
      :sequence(order) if order.stops().is_empty() => "another order"
      :sequence(_) => "another order with stops"
      :margin_not_kept(_) => "no order"
      else => panic("a margin never rules a part out")
    })
  }

  expect changes.size == 4 and changes.all((_, count) => count >= 3)
}

// Returns the verdict.
fn expect_as_if_all_were_tried(job: Job) -> Verdict {
  flat = List.filled(job.part.bends.size, false)
  (verdict, bare) = (plan(job), job.without_margin())
  match verdict {
    :sequence(order) if is_plain(order) => expect can_finish(job, flat, :full, false)
    :sequence(_) =>
      expect can_finish(job, flat, :short, false) and not can_finish(job, flat, :full, false)
    :impossible(_) => expect Rise.all.all(rise => not can_finish(bare, flat, rise, true))
    :too_close(_) => {
      expect can_finish(bare, flat, :short, true)
      expect Rise.all.all(rise => not can_finish(bare, flat, rise, false))
      expect Rise.all.all(rise => not can_finish(job, flat, rise, false))
    }
    :margin_not_kept(_) => {
      expect can_finish(bare, flat, :short, false)
      expect Rise.all.all(rise => not can_finish(job, flat, rise, false))
    }
    :undecided => panic("a few bends are far within the limit")
  }

  verdict
}

// One rise's search, with a budget to itself.
fn propose_alone(job: Job, rise: Rise, limit: Int) -> Verdict {
  var budget = Budget(limit)
  search_with_rise(job, rise, edit budget) catch _ { :undecided }
}

// Raises the limit from next to nothing until no search reaches it. Returns whether some limit gave
// an order even though the search without stops ran out.
fn expect_right_at_any_limit(job: Job) -> Bool {
  unlimited = plan(job)
  var limit = 100, was_rescued = false
  expect propose(job, limit) is :undecided
  loop {
    limit += limit / 5
    without_stops = propose_alone(job, :full, limit)
    with_stops = propose_alone(job, :short, limit)
    match propose(job, limit) {
      :sequence(order) => {
        expect makes_each_bend_once(order.setups(), job.part.bends.size) and order.is_clear(job)
        if without_stops is :undecided { was_rescued = true }
      }
      :impossible(_) => expect unlimited is :impossible(_)
      :too_close(_) => expect unlimited is :too_close(_)
      :margin_not_kept(_) => panic("these jobs have no margin")
      :undecided => expect with_stops is :undecided and without_stops is not :sequence(_)
    }

    if without_stops is not :undecided and with_stops is not :undecided { return was_rescued }
  }
}

test "wherever the search gives up, that's never taken for another verdict" (seed: u64) {
  set_time_limit(120s)
  var rng = random.new(seed)
  (style, fewest): (shop.Style, Size) = if rng.chance(0.5) { (:cramped, 1) } else { (:hooked, 2) }
  _ = expect_right_at_any_limit(work_order(edit rng, [style], fewest, 4).job())
}

test "running out while looking for a way around a graze isn't too close to call" {
  machine = press(frame: [block("arm", 50.0, -10.0, 90.0, 0.0)])
  _ = expect_right_at_any_limit(Job { part: folded([100.0, 30.0], [90.0]), machine })
}

test "running out without stops doesn't cost an order with them" {
  expect expect_right_at_any_limit(Job {
    part: shallow_channel,
    machine: press(frame: [ledge(10.0)]),
  })
}

// The least limit, to within a tenth, at which the job gets an order.
fn least_limit(job: Job) -> Int {
  var limit = 100
  while propose(job, limit) is not :sequence(_) { limit += limit / 10 }
  limit
}

// Near the frame, a stroke takes more work to check with a margin than without.
test "an order that keeps the margin anyway is offered at any limit that finds it" (seed: u64) {
  set_time_limit(120s)
  var rng = random.new(seed)
  job = work_order(edit rng, [:hooked, :flanged], 1, 4).with_margin(edit rng).job()
  bare = job.without_margin()
  if plan(bare) is not :sequence(_) { return }
  for limit in [least_limit(bare), work_limit(job.part.bends.size)] {
    :sequence(order) = propose(bare, limit) else panic("there's an order")
    if order.is_clear(job) { expect propose(job, limit) == :sequence(order) }
  }
}

// Returns whether it takes the gauge to get an order, at the least limit that finds one with no
// margin.
fn expect_gauged_order_is_not_lost(job: Job) -> Bool {
  if plan(job.without_margin()) is not :sequence(_) { return false }
  limit = least_limit(job.without_margin())
  :sequence(first) = propose(job.without_margin(), limit) else panic("there's an order")
  (plain, gauged) = (propose(job.without_gauge(), limit), propose(job, limit))
  if Order.with_needed_stops(job, first.setups()).is_clear(job) { expect gauged is :sequence(_) }

  :sequence(order) = gauged else {
    expect gauged == plain
    return false
  }

  expect order.is_gauged and plain is :sequence(_) | :undecided
  expect makes_each_bend_once(order.setups(), job.part.bends.size) and order.is_clear(job)
  if not order.is_cut_short { expect gauged == plan(job) }
  plain is :undecided
}

test "the same goes for the order that a gauge picks" (seed: u64) {
  set_time_limit(120s)
  var rng = random.new(seed)
  job = work_order(edit rng, [:flanged], 2, 4).with_gauge(edit rng).with_margin(edit rng).job()
  _ = expect_gauged_order_is_not_lost(job)
}

// Otherwise the test above could pass without trying much.
test "many of those jobs are undecided without their gauge" {
  set_time_limit(120s)
  var rng = random.new(1)
  jobs = List.filled_by(
    1000,
    _ => work_order(edit rng, [:flanged], 2, 4).with_gauge(edit rng).with_margin(edit rng).job(),
  )
  expect jobs.count(expect_gauged_order_is_not_lost) >= 10
}

test "such an order isn't called the best if the margin gives it a stop" {
  (margin, stops): (Length, List<Size>) = each((0.5, []), (3.0, [1]))
  back_gauge = BackGauge { nearest: 10.0, farthest: 500.0, finger: 10.0, heights: [0.2] }
  frame = [FrameDrawing { ..block("clamp", -8.0, 25.0, 8.0, 35.0), on_ram: true }]
  brake = Drawing {
    open_height: 100.0,
    punch: straight_punch,
    die: vee_die,
    frame,
    back_gauge,
    margin,
  }

  job = Job { part: folded([30.0, 42.0, 30.0], [90.0, 90.0]), machine: Machine(brake) }
  first = order_for(job.without_gauge().without_margin())
  expect best_ignoring_margin(job, back_gauge, first, ranking_limit) is some(order)
    and order.stops() == stops
    and order.is_cut_short == not stops.is_empty()
}

fn finds_clear_order(job: Job, limit: Int) -> Bool {
  var budget = Budget(limit)
  (clear_order(job, :full, edit budget) catch _ { none }) is not none
}

test "the search for a margin only gets the work that's left, and is undecided if that runs out" {
  machine = press(frame: [block("wall", 110.0, -50.0, 120.0, 300.0)], margin: 10.0)
  job = Job { part: folded([100.0, 30.0], [90.0]), machine }
  expect plan(job) == :sequence(Order.without_stops([Setup { bend: 0, back: :b }]))

  // Each search alone fits into this limit, but the two together don't.
  var limit = least_limit(job.without_margin())
  while not finds_clear_order(job, limit) { limit += limit / 100 }
  var budgets = Budgets { full: Budget(limit), short: Budget(0) }
  expect find_first_order(job.without_margin(), edit budgets) is :sequence(first)
    and keep_margin(job, first, edit budgets) is :undecided

  // The search with stops still has its own budget.
  expect propose(job, limit) == plan(job)
}

test "the limit leaves room to check a corrugation's order four times, however long it is" {
  count = each(500, 2000)
  angles = List.filled_by(count, bend => if bend % 2 == 0 { 45.0 } else { -45.0 })
  job = Job { part: folded(List.filled(count + 1, 40.0), angles), machine: press() }

  // The middle stroke has the most pairs to check.
  setup = Setup { bend: count / 2, back: :a }
  finding = stroke.examine(job, List.filled_by(count, bend => bend < setup.bend), setup, :full)
  expect finding.found is none and 4 * count * finding.work < work_limit(count)
}

// Tries every order and orientation that starts with these steps, and remembers nothing.
fn best_gauged(job: Job, back_gauge: BackGauge, start: [Step]) -> List<Step>? {
  made = List.filled_by(job.part.bends.size, bend => start.any(step => step.setup.bend == bend))
  if not made.has(false) { return copy start }
  var orders = List<List<Step>>()
  for bend, is_made in made {
    for back in End.all {
      setup = Setup { bend, back }
      if is_made or Rise.all.all(rise => stroke.obstruction(job, made, setup, rise) is not none) {
        continue
      }

      setting = gauge.setting(job, back_gauge, made, setup).found
      has_stop = stroke.obstruction(job, made, setup, :full) is not none
      step = Step { setup, has_stop, setting }
      if best_gauged(job, back_gauge, start + [step]) is some(order) { orders.push(order) }
    }
  }

  orders.min_by(order => rank(job.part.bends.map(bend => bend.direction), order))
}

// Returns the steps that are offered, if any.
fn expect_best_with_gauge(edit rng: Rng, margin: Length = 0.0) -> List<Step> {
  var drawn = work_order(edit rng, [:varied, :hooked, :flanged], 1, 4)
  drawn.brake.margin = margin
  job = drawn.with_gauge(edit rng).job()
  back_gauge = job.machine.back_gauge else panic("it was just given one")
  (plain, gauged) = (plan(drawn.job()), plan(job))
  if plain is not :sequence(_) {
    expect gauged == plain
    return []
  }

  :sequence(order) = gauged else panic("the gauge cost the part")
  expect order.is_gauged and not order.is_cut_short
  expect order.steps == best_gauged(job, back_gauge, [])
  order.steps
}

test "with a gauge, the order is the best that trying them all gives" (seed: u64) {
  set_time_limit(120s)
  var rng = random.new(seed)
  _ = expect_best_with_gauge(edit rng)
}

test "the same goes among the orders that keep a margin" (seed: u64) {
  set_time_limit(120s)
  var rng = random.new(seed)
  margin = shop.margin(edit rng)
  _ = expect_best_with_gauge(edit rng, margin)
}

// Otherwise the tests above could pass without trying much.
test "those orders include many with stops, and many with scribed steps" {
  set_time_limit(120s)
  var rng = random.new(1)
  orders = List.filled_by(400, _ => expect_best_with_gauge(edit rng))
  expect orders.count(steps => steps.any(step => step.has_stop)) >= 10
  expect orders.count(steps => steps.any(step => step.setting is none)) >= 30
}

test "with no work to spare for the gauge, the order that's in hand gets its settings" {
  back_gauge = BackGauge { nearest: 10.0, farthest: 60.0, finger: 10.0, heights: [0.2] }
  brake = Drawing { open_height: 10.0, punch: straight_punch, die: vee_die, frame: [], back_gauge }
  job = Job { part: folded([10.0, 80.0, 25.0], [90.0, 90.0]), machine: Machine(brake) }
  setting = Setting { position: 12.36, height: 0.2, back_off: 1 }
  steps: List<Step> = [
    Step { setup: Setup { bend: 0, back: :a }, setting },
    Step { setup: Setup { bend: 1, back: :a }, setting: none },
  ]

  best = best_for_gauge(job, back_gauge, order_for(job.without_gauge()), 0)
  expect best.with_settings(job, back_gauge) == Order { steps, is_gauged: true, is_cut_short: true }
}

type FewBends = List<(Bend, Length)> where it.size <= 3

test "any margin that a file allows gets a verdict" (seed: u64, margin: Length) {
  set_time_limit(120s)
  var rng = random.new(seed)
  WorkOrder { part, brake } = shop.in_style(edit rng, :flanged, 2)
  _ = expect_as_if_all_were_tried(Job { part, machine: Machine(Drawing { ..brake, margin }) })
}

test "any numbers that a file allows get a verdict" (
  thickness: Thickness,
  k_factor: KFactor,
  first: Length,
  rest: FewBends,
  back_gauge: BackGauge?,
) {
  set_time_limit(120s)
  straights = [first] + rest.map(((_, straight)) => straight)
  part = Part { thickness, k_factor, straights, bends: rest.map(((bend, _)) => bend) }
  drawing = Drawing {
    open_height: thickness,
    punch: straight_punch,
    die: vee_die,
    frame: [],
    back_gauge,
  }

  expect plan(Job { part, machine: Machine(drawing) }) is :sequence(_)
    | :impossible(_)
    | :too_close([_, ..])
}

test "a gooseneck punch makes a channel that a straight one can't" {
  part = folded([40.0, 30.0, 40.0], [90.0, 90.0])
  expect plan(Job { part, machine: press() }) is :impossible(_)

  // The first side has to be in front, where it swings into the punch's throat.
  expect plan(Job { part, machine: press(deep_gooseneck) }) is :sequence(order)
    and is_plain(order)
    and order.setups() is [_, last]
    and last == Setup { bend: 1, back: :b }
}
