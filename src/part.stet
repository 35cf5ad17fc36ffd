// A part's cross section, and the flat blank that it's folded from.
import json { Json }
import ./units { Length }

pub type Thickness = F64 where 0.05 <= it <= units.max_length, "must be from 0.05 to 100000 mm"

// How far the layer that doesn't stretch is from the inside of a bend, as a share of the thickness.
pub type KFactor = F64 where 0.0 <= it <= 1.0, "must be from 0 to 1"

// How many degrees a bend turns away from flat.
pub type Angle = F64 where 0.0 < it <= 179.0, "must be over 0 and at most 179 degrees"

// `up` folds toward the sheet's top face, and `down` toward its bottom face.
pub type Direction = up | down

pub type End = a | b

pub fn End.other(self) -> End {
  if self is :a { :b } else { :a }
}

pub data Bend { angle: Angle, radius: Length, direction: Direction }

// The cross section runs from end A to end B. Bend i lies between straights i and i + 1.
pub data Part {
  thickness: Thickness,
  k_factor: KFactor,
  straights: List<Length>,
  bends: List<Bend>,
} where straights.size == bends.size + 1, "needs exactly one more straight than bends"

pub Part is Json

// The radius of the layer that doesn't stretch.
pub fn Part.neutral_radius(self, bend: Bend) -> F64 { bend.radius + @k_factor * @thickness }

// The length of flat sheet that a bend uses up.
pub fn Part.allowance(self, bend: Bend) -> F64 { bend.angle.to_radians() * @neutral_radius(bend) }

pub data Blank {
  length: F64,
  bend_lines: List<F64>,  // How far the middle of each bend is from end A.
}

pub fn Part.blank(self) -> Blank {
  // Every bend gets a line.
  claim result.bend_lines.size == @bends.size

  var length: F64 = @straights[0], bend_lines = List<F64>()
  for index, bend in @bends {
    allowance = @allowance(bend)
    bend_lines.push(length + allowance / 2.0)
    length += allowance + @straights[index + 1]
  }

  Blank { length, bend_lines }
}
