import random
import ../shop

test "each section has one rank, which leads back to it" (seed: u64) {
  var rng = random.new(seed), sections = Set<Section>()
  trial = shop.trial(edit rng)
  job = trial.job()
  stroke = Stroke(job, trial.setup, trial.rise())
  shape = Sheet(job.part, trial.made, trial.setup)
  for rank in 0..shape.rank_count() {
    section = stroke.section(shape.body(rank) else continue)
    expect rank_of(section, trial.setup) == rank
    sections.add(section)
  }

  expect sections.size == job.part.straights.size + job.part.bends.size
}

// Whatever is far from the circle is passed without a closer look.
test "each body stays inside its bounding circle" (seed: u64) {
  var rng = random.new(seed)
  trial = shop.trial(edit rng)
  job = trial.job()
  stroke = Stroke(job, trial.setup, trial.rise())
  shape = Sheet(job.part, trial.made, trial.setup)
  pose = stroke.pose(shop.between(edit rng, 0.0, motion.duration))
  for rank in 0..shape.rank_count() {
    body = shape.body(rank) else continue
    Circle { center, radius } = stroke.bounds(body, pose)
    core = stroke.core(body, pose, point(0.0, 0.0))
    expect core.corners.all(corner => (corner - center).length() <= radius + 1e-9)
  }
}
