// How much work the stages may do.
part of planner

// Checking just one order takes work that grows with the cube of the bends. The second term leaves
// room to do that several times, and hardly matters below a hundred bends.
fn work_limit(bend_count: Size) -> Int {
  (15e9 + 500.0 * F64(bend_count).powi(3)).to_int_clamped(0, Int.max_value())
}

// With a gauge, the search for the best order gets this much more.
const ranking_limit = 10_000_000_000

// The first two stages share these. The searches with stops have a budget of their own, in case
// those without run out.
data Budgets { full: Budget, short: Budget }

fn Budgets.new(limit: Int) -> Budgets { Budgets { full: Budget(limit), short: Budget(limit) } }
