// What the gauge needs of a stroke: the sheet's motion, without the machine.
part of stroke

// A sheet in its stroke, ready to be swept against shapes that stand still.
pub type Swing { stroke: Stroke, shape: Sheet }

// The sheet moves in the same way however far the ram rises.
pub fn Swing.new(job: Job, made: [Bool], setup: Setup) -> Swing {
  Swing { stroke: Stroke(job, setup, :full), shape: Sheet(job.part, made, setup) }
}

pub fn Swing.setup_work(self) -> Int { @stroke.setup_work() + @shape.drawing_work() }

// Finds a moment at which some of the sheet hits or grazes the shape, if there is one.
pub fn Swing.approach(self, fixed: Polygon) -> Counted<Approach> {
  // No section is left out.
  claim every rank in 0..@shape.rank_count() {
    if result.found is none and @shape.body(rank) is some(body) {
      @stroke.approach(body, fixed, false).found is none
    }
  }

  var spent = 0
  for rank in 0..@shape.rank_count() {
    body = @shape.body(rank) else continue
    swept = @stroke.approach(body, fixed, false)
    spent += work.per_check + swept.work
    if swept.found is not none { return Counted { found: swept.found, work: spent } }
  }

  Counted { found: none, work: spent }
}
