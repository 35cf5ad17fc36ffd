// Work is counted and never timed, so a job takes the same amount on any computer. One stroke can
// take thousands of times as long to check as another, so it isn't enough to count the strokes.

// What a check found, if anything, and the work that it took.
pub data Counted<T> { found: T?, work: Int }

// At these rates, a unit of work is roughly a nanosecond.
pub const per_check = 10    // Starting one of a stroke's checks, even if it has nothing to sweep.
pub const per_reading = 20  // Looking at one moment of a sweep.
pub const per_edge = 3      // Measuring from a point to an edge.
pub const per_angle = 30    // Working out a point or a pose from an angle.
pub const per_height = 400  // Rounding one of the gauge's heights, and its position.
pub const per_lookup = 30   // Looking for a pattern in one of the search's tables.
pub const per_move = 400    // Ranking one way to go on with an order.

// A sweep against the gauge's finger takes longer than its few edges account for.
pub const finger_sweep_factor = 2

// The search also pays for what it remembers, so that a limit on its work limits its memory.
pub const per_byte = 25

pub type Budget { left: Int }

pub data RanOut {}

pub fn Budget.new(limit: Int) -> Budget { Budget { left: limit } }

pub fn Budget.spend(edit self, work: Int) {
  if work > @left { fail RanOut {} }
  @left -= work
}
