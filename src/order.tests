import ./fixtures { folded, ledge, press, shallow_channel }

test "the final check rejects a sequence that skips, repeats or collides" {
  (first, second) = (Setup { bend: 0, back: :a }, Setup { bend: 1, back: :a })
  expect not makes_each_bend_once([first], 2) and not makes_each_bend_once([first, first], 2)
  expect not makes_each_bend_once([first, second], 1)

  job = Job { part: folded([90.0, 60.0, 10.0], [90.0, 90.0]), machine: press() }
  expect Order.without_stops([second, first]).is_clear(job)
  expect not Order.without_stops([first, second]).is_clear(job)
}

// Two bends in turn, with end A in.
fn with_stops_at(stops: [Size]) -> Order {
  Order {
    steps: List.filled_by(2, bend => Step {
      setup: Setup { bend, back: :a },
      has_stop: stops.has(bend),
    }),
  }
}

test "the final check rejects a stop that's missing, isn't needed or doesn't help" {
  job = Job { part: shallow_channel, machine: press(frame: [ledge(10.0)]) }
  expect with_stops_at([1]).is_clear(job)
  expect not with_stops_at([]).is_clear(job) and not with_stops_at([0, 1]).is_clear(job)
  expect not with_stops_at([1]).is_clear(Job { ..job, machine: press(frame: [ledge(20.0)]) })
}
