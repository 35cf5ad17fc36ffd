// The verdicts on jobs that have no margin and no gauge.
import random
import ../fixtures { block, deep_gooseneck, folded, ledge, press, shallow_channel }
import ../part { End }
import ../shop { work_order }

test "the sheet is turned so that its long end misses a wall behind the die" {
  machine = press(frame: [block("wall", 60.0, -50.0, 70.0, 300.0)])
  (straights, back) = each(([200.0, 30.0], End.b), ([30.0, 200.0], End.a))
  expect plan(Job { part: folded(straights, [90.0]), machine })
    == :sequence(Order.without_stops([Setup { bend: 0, back }]))
}

test "a return flap is bent before its wall" {
  part = folded([90.0, 60.0, 10.0], [90.0, 90.0])
  expect plan(Job { part, machine: press() }) is :sequence(order)
    and is_plain(order)
    and order.steps.map(step => step.setup.bend) == [1, 0]
}

test "a deep, narrow channel is impossible" {
  expect plan(Job { part: folded([60.0, 20.0, 60.0], [90.0, 90.0]), machine: press() })
    is :impossible(_)
}

test "a gooseneck punch makes a channel that a straight one can't" {
  part = folded([40.0, 30.0, 40.0], [90.0, 90.0])
  expect plan(Job { part, machine: press() }) is :impossible(_)

  // The first side has to be in front, where it swings into the punch's throat.
  expect plan(Job { part, machine: press(deep_gooseneck) }) is :sequence(order)
    and is_plain(order)
    and order.setups() is [_, last]
    and last == Setup { bend: 1, back: :b }
}

// Whichever bend is last closes it on the punch.
test "a tube of thirty bends is ruled out without trying every order" {
  set_time_limit(60s)
  tube = folded(List.filled(31, 9.0), List.filled(30, 11.6))
  expect plan(Job { part: tube, machine: press() }) is :impossible(_)
}

test "a close call is avoided if it can be, and otherwise isn't called impossible" {
  part = folded([100.0, 30.0], [90.0])
  behind = block("arm", 50.0, -10.0, 90.0, 0.0)
  expect plan(Job { part, machine: press(frame: [behind]) })
    == :sequence(Order.without_stops([Setup { bend: 0, back: :b }]))

  ahead = block("arm", -90.0, -10.0, -50.0, 0.0)
  expect plan(Job { part, machine: press(frame: [behind, ahead]) }) is :too_close([_])
}

test "a support that's level with the die is a graze, and clears if it's drawn 0.1 mm low" {
  part = folded([100.0, 100.0], [90.0])
  expect plan(Job { part, machine: press(frame: [block("table", -300.0, -20.0, -60.0, 0.0)]) })
    is :too_close(_)
  expect plan(Job { part, machine: press(frame: [block("table", -300.0, -20.0, -60.0, -0.1)]) })
    is :sequence(_)
}

test "a long bump-bent curve is a close call without trying every order" {
  set_time_limit(60s)
  curve = folded([50.0] + List.filled(39, 5.0) + [50.0], List.filled(40, 1.0))
  expect plan(Job { part: curve, machine: press() }) is :too_close(calls)
    and calls.all(call => call.obstruction.cause is :shallow_bend(_))
}

test "a step has a stop if a part on the ram would hit or graze the sheet on its way up" {
  (overlap, stops): (F64, List<Size>) = each((-0.03, []), (0.0, [1]), (0.03, [1]))

  // The side's inner corner ends 36 mm along one leg's underside and 24 mm above it.
  machine = press(frame: [ledge(12.0 / 2.0.sqrt() + overlap)])
  expect plan(Job { part: shallow_channel, machine }) is :sequence(order)
    and order.stops() == stops
    and not order.is_gauged
}

test "a close call leaves out what a stop would avoid" {
  reach = each(12.0 / 2.0.sqrt(), 10.0)
  arms = [block("arm", -30.0, -9.0, -20.0, 0.0), block("arm", 20.0, -9.0, 30.0, 0.0)]
  machine = press(frame: arms + [ledge(reach)])
  expect plan(Job { part: shallow_channel, machine }) is :too_close(calls)
    and calls.all(call => call.obstruction.cause is :meets(_, :frame("arm")))
}

test "in a cramped machine, the verdict is the one that trying every order gives" (seed: u64) {
  set_time_limit(120s)
  var rng = random.new(seed)
  _ = expect_as_if_all_were_tried(work_order(edit rng, [:cramped], 1, 4).job())
}

test "hooked parts get the verdict that trying every order gives, and many need a stop" {
  set_time_limit(120s)
  var rng = random.new(1), with_stops = 0
  for _ in 0..200 {
    job = work_order(edit rng, [:hooked], 2, 4).job()
    if expect_as_if_all_were_tried(job) is :sequence(order) and not order.stops().is_empty() {
      with_stops += 1
    }
  }

  expect with_stops >= 20
}

test "parts with close, shallow bends get the verdict that trying every order gives" (seed: u64) {
  set_time_limit(120s)
  var rng = random.new(seed)
  _ = expect_as_if_all_were_tried(work_order(edit rng, [:bumped], 2, 4).job())
}
