// What the tests of the planner's stages share. Each stage's own tests are beside it, in planner/.
import ./fixtures { straight_punch, vee_die }
import ./machine { Drawing, Machine }
import ./part { Bend, End, KFactor, Part, Thickness }
import ./units { Length }

fn order_for(job: Job) -> Order {
  :sequence(order) = plan(job) else panic("there's an order")
  order
}

// Whether an order has no stops, and nothing of a gauge's.
fn is_plain(order: Order) -> Bool { order == Order.without_stops(order.setups()) }

// Tries every order and orientation, and remembers nothing.
fn can_finish(job: Job, made: [Bool], rise: Rise, allows_close_calls: Bool) -> Bool {
  for bend, is_made in made {
    if is_made { continue }
    can_make = End.all.any(back => {
      found = stroke.obstruction(job, made, Setup { bend, back }, rise) else return true
      allows_close_calls and found.severity is :too_close
    })

    var after = copy made
    after[bend] = true
    if can_make and can_finish(job, after, rise, allows_close_calls) { return true }
  }

  not made.has(false)
}

// Returns the verdict.
fn expect_as_if_all_were_tried(job: Job) -> Verdict {
  flat = List.filled(job.part.bends.size, false)
  (verdict, without_margin) = (plan(job), job.without_margin())
  match verdict {
    :sequence(order) if is_plain(order) => expect can_finish(job, flat, :full, false)
    :sequence(_) =>
      expect can_finish(job, flat, :short, false) and not can_finish(job, flat, :full, false)
    :impossible(_) => expect Rise.all.all(rise => not can_finish(without_margin, flat, rise, true))
    :too_close(_) => {
      expect can_finish(without_margin, flat, :short, true)
      expect Rise.all.all(rise => not can_finish(without_margin, flat, rise, false))
      expect Rise.all.all(rise => not can_finish(job, flat, rise, false))
    }
    :margin_not_kept(_) => {
      expect can_finish(without_margin, flat, :short, false)
      expect Rise.all.all(rise => not can_finish(job, flat, rise, false))
    }
    :undecided => panic("a few bends are far within the limit")
  }

  verdict
}

// The least limit, to within a tenth, at which the job gets an order.
fn least_limit(job: Job) -> Int {
  var limit = 100
  while propose(job, limit) is not :sequence(_) { limit += limit / 10 }
  limit
}

type FewBends = List<(Bend, Length)> where it.size <= 3

test "any numbers that a file allows get a verdict" (
  thickness: Thickness,
  k_factor: KFactor,
  first: Length,
  rest: FewBends,
  back_gauge: BackGauge?,
) {
  set_time_limit(120s)
  straights = [first] + rest.map(((_, straight)) => straight)
  part = Part { thickness, k_factor, straights, bends: rest.map(((bend, _)) => bend) }
  drawing = Drawing {
    open_height: thickness,
    punch: straight_punch,
    die: vee_die,
    frame: [],
    back_gauge,
  }

  expect plan(Job { part, machine: Machine(drawing) }) is :sequence(_)
    | :impossible(_)
    | :too_close([_, ..])
}
