// A part's cross section, and the flat blank that it's folded from.
import json { Json }
import ./units { Length }

pub type Thickness = F64 where 0.05 <= it <= units.max_length, "must be from 0.05 to 100000 mm"

// How far the layer that doesn't stretch is from the inside of a bend, as a share of the thickness.
pub type KFactor = F64 where 0.0 <= it <= 1.0, "must be from 0 to 1"

// How many degrees a bend turns away from flat.
pub type Angle = F64 where 0.0 < it <= 179.0, "must be over 0 and at most 179 degrees"

// `up` folds toward the sheet's top face, and `down` toward its bottom face.
pub type Direction = up | down

pub type End = a | b

pub fn End.other(self) -> End {
  if self is :a { :b } else { :a }
}

pub data Bend { angle: Angle, radius: Length, direction: Direction }

// The cross section runs from end A to end B. Bend i lies between straights i and i + 1.
pub data Part {
  thickness: Thickness,
  k_factor: KFactor,
  straights: List<Length>,
  bends: List<Bend>,
} where straights.size == bends.size + 1, "needs exactly one more straight than bends"

pub Part is Json

// The radius of the layer that doesn't stretch.
pub fn Part.neutral_radius(self, bend: Bend) -> F64 { bend.radius + @k_factor * @thickness }

// The length of flat sheet that a bend uses up.
pub fn Part.allowance(self, bend: Bend) -> F64 {
  claim (result - @arc_length(bend)).abs() <= 1e-8
  claim 0.0 <= result <= 1e6

  bend.angle.to_radians() * @neutral_radius(bend)
}

// A bend's share of a full circle, along the layer that doesn't stretch.
spec fn Part.arc_length(self, bend: Bend) -> F64 {
  bend.angle / 360.0 * 6.283185307179586 * (bend.radius + @k_factor * @thickness)
}

// How far the end of a straight is from end A of the blank.
spec fn Part.length_through(self, straight: Int) -> F64 {
  require 0 <= straight < @straights.size

  if straight == 0 { return @straights[0] }
  @length_through(straight - 1) + (@allowance(@bends[straight - 1]) + @straights[straight])
}

pub data Blank {
  length: F64,
  bend_lines: List<F64>,  // How far the middle of each bend is from end A.
}

pub fn Part.blank(self) -> Blank {
  // The blank has every straight and every bend's allowance.
  claim identical(result.length, @length_through(@bends.size))

  // Every bend gets a line, in the middle of its allowance.
  claim result.bend_lines.size == @bends.size
  claim every index, line in result.bend_lines {
    identical(line, @length_through(index) + @allowance(@bends[index]) / 2.0)
  }

  // No line is off the sheet, or before the one that it should follow.
  claim every line in result.bend_lines { 0.0 <= line <= result.length }
  claim every index in 1..@bends.size { result.bend_lines[index - 1] <= result.bend_lines[index] }

  var length: F64 = @straights[0], bend_lines = List<F64>()
  for index, bend in @bends {
    // Each earlier bend has its line, and `length` reaches the start of this one.
    invariant bend_lines.size == index and identical(length, @length_through(index))
    invariant length >= 0.0 and every line in bend_lines { 0.0 <= line <= length }
    invariant every at in 1..index { bend_lines[at - 1] <= bend_lines[at] }

    allowance = @allowance(bend)
    proof line_is_between(length, allowance, @straights[index + 1])
    bend_lines.push(length + allowance / 2.0)
    length += allowance + @straights[index + 1]
  }

  Blank { length, bend_lines }
}

// Rounding can't move a bend's line past the end of the straight before it, or the one after it.
proof fn line_is_between(start: F64, allowance: F64, straight: Length) {
  require start >= 0.0, 0.0 <= allowance <= 1e6

  claim start <= start + allowance / 2.0
  claim start + allowance / 2.0 <= start + (allowance + straight)

  prove allowance / 2.0 <= allowance
}
