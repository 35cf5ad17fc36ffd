// What happens when the search for a first order runs out of work.
import random
import ../fixtures { block, folded, ledge, press, shallow_channel }
import ../shop { work_order }

// One rise's search, with a budget to itself.
fn propose_alone(job: Job, rise: Rise, limit: Int) -> Verdict {
  var budget = Budget(limit)
  search_with_rise(job, rise, edit budget) catch _ { :undecided }
}

// Raises the limit from next to nothing until no search reaches it. Returns whether some limit gave
// an order even though the search without stops ran out.
fn expect_right_at_any_limit(job: Job) -> Bool {
  unlimited = plan(job)
  var limit = 100, was_rescued = false
  expect propose(job, limit) is :undecided
  loop {
    limit += limit / 5
    without_stops = propose_alone(job, :full, limit)
    with_stops = propose_alone(job, :short, limit)
    match propose(job, limit) {
      :sequence(order) => {
        expect makes_each_bend_once(order.setups(), job.part.bends.size) and order.is_clear(job)
        if without_stops is :undecided { was_rescued = true }
      }
      :impossible(_) => expect unlimited is :impossible(_)
      :too_close(_) => expect unlimited is :too_close(_)
      :margin_not_kept(_) => panic("these jobs have no margin")
      :undecided => expect with_stops is :undecided and without_stops is not :sequence(_)
    }

    if without_stops is not :undecided and with_stops is not :undecided { return was_rescued }
  }
}

test "wherever the search gives up, that's never taken for another verdict" (seed: u64) {
  set_time_limit(120s)
  var rng = random.new(seed)
  (style, fewest): (shop.Style, Size) = if rng.chance(0.5) { (:cramped, 1) } else { (:hooked, 2) }
  _ = expect_right_at_any_limit(work_order(edit rng, [style], fewest, 4).job())
}

test "running out while looking for a way around a graze isn't too close to call" {
  machine = press(frame: [block("arm", 50.0, -10.0, 90.0, 0.0)])
  _ = expect_right_at_any_limit(Job { part: folded([100.0, 30.0], [90.0]), machine })
}

test "running out without stops doesn't cost an order with them" {
  expect expect_right_at_any_limit(Job {
    part: shallow_channel,
    machine: press(frame: [ledge(10.0)]),
  })
}

test "the limit leaves room to check a corrugation's order four times, however long it is" {
  count = each(500, 2000)
  angles = List.filled_by(count, bend => if bend % 2 == 0 { 45.0 } else { -45.0 })
  job = Job { part: folded(List.filled(count + 1, 40.0), angles), machine: press() }

  // The middle stroke has the most pairs to check.
  setup = Setup { bend: count / 2, back: :a }
  finding = stroke.examine(job, List.filled_by(count, bend => bend < setup.bend), setup, :full)
  expect finding.found is none and 4 * count * finding.work < work_limit(count)
}
