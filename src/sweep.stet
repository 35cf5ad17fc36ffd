// Checks a whole motion, and not just samples of it. Two shapes can't close a gap without moving
// that far, so a span of time is clear if the gaps at its ends add up to more than the travel
// between them. Any other span is halved and checked again.
import ./work { Counted }

// Gaps are measured from the sheet's core, which is the sheet with this much taken off each face
// and each end. If even the core touches something, the collision is real, and not a matter of
// rounding.
pub const skin = 0.01

// How far a chord that stands in for an arc may stray from it.
pub const max_sag = 0.4 * skin

// The most by which a measured gap may exceed the true one. That's the skin and the sag along an
// arc, and slightly more, √2 skins, at a corner of the sheet's end.
pub const max_error = 1.42 * skin

// The gap that a clear motion keeps. It's over the error, to leave room for rounding.
const least_gap = 1.5 * skin

pub data Reading {
  gap: F64,
  // This never falls as time goes on, and the true gap changes no faster than it does.
  odometer: F64,
  work: Int = 0,  // What it took to measure this.
}

// `too_close` is for a gap that's too small to tell from a collision.
pub type Severity = too_close | collision

pub data Approach { severity: Severity, time: F64 }

data Sample { time: F64, reading: Reading }

// Finds the first collision between times 0 and `end`, or else the first moment that's too
// close, or else none, which means that the true gap stays above zero throughout.
pub fn first_approach(end: F64, measure: fn(F64) -> Reading) -> Counted<Approach> {
  require end > 0.0

  // No moment of a clear motion is skipped. `stays_apart` says what that means for the true gap.
  claim if result.found is none {
    every moment: F64 {
      if 0.0 <= moment <= end { is_covered(moment, end, measure) }
    }
  }

  // A collision is a reading with no gap at all.
  claim if result.found is some(found) and found.severity is :collision {
    measure(found.time).gap == 0.0
  }

  claim if result.found is some(found) { 0.0 <= found.time <= end }

  // A near miss is clear.
  claim if is_roomy(end, measure) { result.found is none }

  var from = Sample { time: 0.0, reading: measure(0.0) }
  last = Sample { time: end, reading: measure(end) }
  var spent = from.reading.work + last.reading.work

  // Most sweeps are settled by their two ends, and needn't make a list.
  if is_clear(from.reading, last.reading) { return Counted { found: none, work: spent } }

  var ahead: List<Sample> = [last]
  var close_call: Approach? = none
  loop {
    invariant 0.0 <= from.time <= end and identical(from.reading, measure(from.time))
    invariant every sample in ahead {
      0.0 <= sample.time <= end and identical(sample.reading, measure(sample.time))
    }

    invariant if ahead.is_empty() { from.time == end } else { ahead[0].time == end }

    // What's held back for the end is never a collision, and lies within the motion.
    invariant if close_call is some(call) {
      call.severity is :too_close and 0.0 <= call.time <= end
    }

    // With room to spare, a span is cleared before it's short enough to be a close call.
    invariant if is_roomy(end, measure) { close_call is none }
    invariant if close_call is none and from.time > 0.0 {
      every moment: F64 {
        if 0.0 <= moment <= from.time { is_covered(moment, end, measure) }
      }
    }

    if from.reading.gap == 0.0 {
      return Counted { found: Approach { severity: :collision, time: from.time }, work: spent }
    }

    to = ahead.last() else return Counted { found: close_call, work: spent }
    if not is_clear(from.reading, to.reading) {
      proof is_close_or_long(from.reading, to.reading)
      if to.reading.odometer - from.reading.odometer > skin {
        time = (from.time + to.time) / 2.0
        if not (from.time < time < to.time) { panic("an odometer never jumps") }
        reading = measure(time)
        spent += reading.work
        ahead.push(Sample { time, reading })
        continue
      }

      if close_call is none {
        close_call = Approach { severity: :too_close, time: from.time }
      }
    }

    // A span that's passed without a close call is itself what covers its moments.
    prove if close_call is none {
      every moment: F64 {
        if from.time <= moment <= to.time { is_covered(moment, end, measure) }
      }
    }

    from = ahead.pop() else panic("`to` is still there")
  }
}

fn is_clear(early: Reading, late: Reading) -> Bool {
  claim if result { gaps_exceed_travel(early, late) }

  travel = late.odometer - early.odometer
  min(early.gap, late.gap) > least_gap and early.gap + late.gap - travel > 2.0 * least_gap
}

// Whether a moment lies in a span of the motion that's clear.
spec fn is_covered(moment: F64, end: F64, measure: fn(F64) -> Reading) -> Bool {
  any early: F64, late: F64 {
    0.0 <= early <= moment <= late <= end and gaps_exceed_travel(measure(early), measure(late))
  }
}

// Whether the gaps at a span's ends add up to more than its travel, with room for their errors.
spec fn gaps_exceed_travel(early: Reading, late: Reading) -> Bool {
  opaque
  early.gap + late.gap - (late.odometer - early.odometer) > 0.03
}

// Whether the gap is over 0.02 mm throughout.
spec fn is_roomy(end: F64, measure: fn(F64) -> Reading) -> Bool {
  every moment: F64 {
    if 0.0 <= moment <= end { is_wide(measure(moment)) }
  }
}

spec fn is_wide(reading: Reading) -> Bool {
  opaque
  reading.gap >= 0.0201 and is_in_range(reading)
}

proof fn is_close_or_long(early: Reading, late: Reading) {
  require not is_clear(early, late)
  claim if is_wide(early) and is_wide(late) { late.odometer - early.odometer > skin }
}

// Up to 1000 km, rounding is far smaller than `least_gap`.
spec fn is_in_range(reading: Reading) -> Bool {
  0.0 <= reading.gap <= 1e9 and reading.odometer.abs() <= 1e9
}

// At any moment of a clear span, the true gap is above zero. This takes the readings at the span's
// ends to be as good as `max_error` and `Reading` promise.
pub proof fn stays_apart(early: Reading, late: Reading, odometer: F64, true_gap: F64) {
  require is_in_range(early), is_in_range(late), gaps_exceed_travel(early, late)
  require early.odometer <= odometer <= late.odometer
  require true_gap >= early.gap - max_error - (odometer - early.odometer)
  require true_gap >= late.gap - max_error - (late.odometer - odometer)

  claim true_gap > 0.0
}
