// Lengths are in millimeters, and angles in a job file are in degrees.

// No number in a file may be larger than this, which is 100 m. It keeps the rounding of floats far
// below the tolerance of the clearance check.
pub const max_length = 100_000.0

pub type Length = F64 where 0.0 <= it <= max_length, "must be from 0 to 100000 mm"

pub type Coordinate = F64 where -max_length <= it <= max_length, "must be from -100000 to 100000 mm"
