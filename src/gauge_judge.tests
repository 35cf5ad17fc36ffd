// Holds a gauge's setting against the plain model, with the tolerances in NOTES.md.
import math { pi }
import random
import ./fixtures { block }
import ./gauge { Setting }
import ./judge { Trial }
import ./machine { BackGauge }
import ./model { Shape }
import ./shop

// A gap this wide has to count as clear.
const sure_gap = 0.021

// The model's chords may be off by their sag, both across and up.
const error = 2.0 * model.sag

// `found` has to work, and no height that's listed before it may.
pub fn expect_right(trial: Trial, back_gauge: BackGauge, found: Setting?) {
  for height in back_gauge.heights {
    finger = Finger { trial, bottom: height, top: height + back_gauge.finger }
    if found is some(setting) and setting.height.is_near(height, 0.005 + 1e-9) {
      finger.expect_works(back_gauge, setting)
      printed = Finger { trial, bottom: setting.height, top: setting.height + back_gauge.finger }
      printed.expect_works(back_gauge, setting)
      return
    }

    expect not finger.surely_works(back_gauge)
  }

  expect found is none
}

data Finger { trial: read Trial, bottom: F64, top: F64 }

fn Finger.expect_works(self, back_gauge: BackGauge, setting: Setting) {
  Setting { position, back_off, .. } = setting
  backed_off = position + F64(back_off)
  expect back_off >= 1
    and back_gauge.nearest <= position
    and backed_off <= back_gauge.farthest + 1e-9

  // Pushed against the face, the sheet has its bend's line at the punch's center.
  (least, most) = (@reach(0.0, -error), @reach(0.0, error))
  expect least - error - 0.005 <= position <= most + error + 0.015
  expect @reach(0.0, error - 0.5) >= least - 0.01 - error

  expect @tool_gap(position, backed_off) > 0.0
  expect not @is_reached(backed_off, 0.0)
  expect back_off == 1 or @is_reached(backed_off - 1.0, sure_gap + 0.005)
}

// Whether it works with room to spare, even if its height is rounded.
fn Finger.surely_works(self, back_gauge: BackGauge) -> Bool {
  is_round = @bottom == @bottom.round_to(2)
  blur = error + if is_round { 0.0 } else { 0.005 }
  position = @reach(0.0, blur)
  if not position.is_finite() or @reach(0.0, -0.5 - blur) < position - 0.01 + error { return false }

  var least = 1.0
  while @is_reached(position + least, 0.0) { least += 1.0 }
  var most = least
  while @is_reached(position + most, sure_gap + blur) { most += 1.0 }
  back_gauge.nearest <= position - 0.006
    and position + 0.006 + most <= back_gauge.farthest
    and @tool_gap(position, position + least) > sure_gap + blur
}

// The greatest x of any sheet between the underside and the top, with both moved out by `extra`.
fn Finger.reach(self, degrees: F64, extra: F64) -> F64 {
  @trial.lay(degrees).reach(@bottom - extra, @top + extra)
}

// Whether the sheet comes within `gap` of the finger at any moment of the bend, to within `error`.
fn Finger.is_reached(self, face: F64, gap: F64) -> Bool {
  // No point is this far from where its leg turns, since the shop's radii are small.
  lever = @trial.lay(@trial.angle()).strip(:straight(@trial.made.size)).to + 40.0
  var spans: List<(F64, F64)> = [(0.0, @trial.angle())]
  while spans.pop() is some((from, to)) {
    middle = (from + to) / 2.0
    lay = @trial.lay(middle)
    if lay.reach(@bottom - gap, @top + gap) >= face - gap { return true }
    travel = lever * (to - middle) * pi / 360.0
    room = gap + travel
    if travel > error and lay.reach(@bottom - room, @top + room) >= face - room {
      spans.extend([(from, middle), (middle, to)])
    }
  }

  false
}

// How near the die and the ram come, with the face at `position` until the bend starts.
fn Finger.tool_gap(self, position: F64, backed_off: F64) -> F64 {
  var ram_only = Trial { ..@trial, has_stop: false }
  ram_only.brake.frame.retain(part => part.on_ram)
  var least = F64.infinity()
  for (face, degrees) in [(position, 0.0), (backed_off, ram_only.angle())] {
    bar = Shape.raised(block("finger", face, @bottom, 5000.0, @top).outline, 0.0)
    for tool in ram_only.tools(ram_only.lay(degrees), :retreat) {
      least = min(least, bar.gap(tool.shape))
    }
  }

  least
}

// Judges the setting for a stroke that clears, and returns it.
fn judged_setting(edit rng: random.Rng) -> Setting? {
  loop {
    var trial = shop.trial(edit rng)
    if rng.chance(0.5) {
      flanged = shop.in_style(edit rng, :flanged, trial.made.size)
      (trial.part, trial.brake) = (flanged.part, flanged.brake)
    }

    if trial.obstruction() is not none { continue }
    back_gauge = shop.back_gauge(edit rng)
    found = gauge.setting(trial.job(), back_gauge, trial.made, trial.setup).found
    expect_right(trial, back_gauge, found)
    return found
  }
}

test "a setting works in the model, and no height that's passed over does" (seed: u64) {
  set_time_limit(120s)
  var rng = random.new(seed)
  for _ in 0..5 { _ = judged_setting(edit rng) }
}

// Otherwise the test above could pass without trying much.
test "the shop's strokes are scribed, gauged at many heights, and backed off by many amounts" {
  set_time_limit(120s)
  var rng = random.new(1)
  settings = List.filled_by(1500, _ => judged_setting(edit rng)).filter_map(found => found)
  expect 300 <= settings.size <= 1200
  expect settings.count(setting => setting.height > 5.0) >= 10
  expect Set.of(settings.map(setting => setting.back_off)).size >= 10
}
