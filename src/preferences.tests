// Ranks whole orders for a machine with a gauge. It shares nothing with the search's own scores.
import ./order { Step }
import ./part { Direction }

// Lower is better: the scribed steps, the stops, the turns, and then each step's bend and end.
pub fn rank(directions: [Direction], steps: [Step]) -> (Int, Int, Int, List<(Int, Bool)>) {
  poses = steps.map(step => (directions[step.setup.bend], step.setup.back))
  (
    steps.count(step => step.setting is none),
    steps.count(step => step.has_stop),
    max(0, poses.chunks_by(pose => pose).size - 1),
    steps.map(step => (Int(step.setup.bend), step.setup.back is :b)),
  )
}
