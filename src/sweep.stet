// Checks a whole motion, and not just samples of it. Two shapes can't close a gap without moving
// that far, so a span of time is clear if the gaps at its ends add up to more than the travel
// between them. Any other span is halved and checked again.

// Gaps are measured from the sheet's core, which is the sheet with this much taken off each face
// and each end. If even the core touches something, the collision is real, and not a matter of
// rounding.
pub const skin = 0.01

// How far a chord that stands in for an arc may stray from it.
pub const max_sag = 0.4 * skin

// The most by which a measured gap may exceed the true one. That's the skin and the sag along an
// arc, and slightly more, √2 skins, at a corner of the sheet's end.
pub const max_error = 1.42 * skin

// The gap that a clear motion keeps. It's over the error, to leave room for rounding.
const margin = 1.5 * skin

pub data Reading {
  gap: F64,
  // This never falls as time goes on, and the true gap changes no faster than it does.
  odometer: F64,
}

// `too_close` is for a gap that's too small to tell from a collision.
pub type Severity = too_close | collision

pub data Approach { severity: Severity, time: F64 }

data Sample { time: F64, reading: Reading }

// Returns the first collision between times 0 and `end`, or else the first moment that's too
// close, or else none, which means that the true gap stays above zero throughout.
pub fn first_approach(end: F64, measure: fn(F64) -> Reading) -> Approach? {
  var from = Sample { time: 0.0, reading: measure(0.0) }
  var ahead: List<Sample> = [Sample { time: end, reading: measure(end) }]
  var close_call: Approach? = none
  loop {
    if from.reading.gap == 0.0 { return Approach { severity: :collision, time: from.time } }
    to = ahead.last() else return close_call
    travel = to.reading.odometer - from.reading.odometer
    if not is_clear(from.reading.gap, to.reading.gap, travel) {
      if travel > skin {
        time = (from.time + to.time) / 2.0
        ahead.push(Sample { time, reading: measure(time) })
        continue
      }

      if close_call is none {
        close_call = Approach { severity: :too_close, time: from.time }
      }
    }

    from = ahead.pop() else panic("`to` is still there")
  }
}

fn is_clear(first_gap: F64, last_gap: F64, travel: F64) -> Bool {
  min(first_gap, last_gap) > margin and first_gap + last_gap - travel > 2.0 * margin
}
