// Follows whole reports in the plain model, as an operator would: from the printed words alone.
import json
import random { Rng }
import ./gauge { Setting }
import ./gauge_judge
import ./job { Job }
import ./judge { Trial }
import ./machine { Drawing }
import ./model
import ./order { ObstructedStep }
import ./part { End, Thickness }
import ./planner { Verdict }
import ./refutation { Ban }
import ./report
import ./shop { WorkOrder, work_order }
import ./stroke { Setup }
import ./units { Length }

// Checks the verdict on this job's file, and returns it.
fn WorkOrder.expect_sound(self, edit rng: Rng) -> Verdict {
  file = "\{\"part\": {json.encode(@part)}, \"machine\": {json.encode(@brake)}}"
  given = job.parse(file)
  verdict = planner.plan(given)
  @expect_blank(report.blank(given.part))
  expect_true_heading(given, report.verdict(given.part, verdict))
  match verdict {
    :sequence(_) => @follow(report.verdict(given.part, verdict))
    :impossible(evidence) => for ban in evidence.bans_in_use() { @expect_real(ban, edit rng) }
    :too_close(calls) => for ObstructedStep { obstruction, .. } in calls {
      expect obstruction.severity is :too_close
    }
    :margin_not_kept(steps) => for ObstructedStep { obstruction, .. } in steps {
      expect obstruction.cause is :meets(_, :margin(_))
    }
    :undecided => panic("a few bends are far within the limit")
  }

  verdict
}

// A job with no order blames its margin just if taking that away gives it one.
fn expect_true_heading(given: Job, printed: Str) {
  if printed.starts_with("Bending order:") { return }
  without_margin = report.verdict(given.part, planner.plan(given.without_margin()))
  if without_margin.starts_with("Bending order:") {
    expect printed.lines()[0]
      == "Margin not kept: there's an order without the margin, but none is sure to keep it."
  } else {
    expect printed == without_margin and not printed.starts_with("Margin not kept:")
  }
}

// The words of each row of the table that follows a title.
fn rows(printed: Str) -> List<List<Str>> { printed.lines()[3..].map(line => line.words().list()) }

fn is_rounded(word: Str, exact: F64) -> Bool {
  word.to_float() is some(number) and number.is_near(exact, 0.005 + 1e-9)
}

fn WorkOrder.expect_blank(self, printed: Str) {
  unbent = List.filled(@part.bends.size, false)
  flat = model.lay(@part, unbent, Setup { bend: 0, back: :a }, 0.0, @brake.die)
  expect printed.words().list() is ["Flat", "length:", length, "mm", ..]
    and is_rounded(length, flat.strip(:straight(unbent.size)).to)

  expect rows(printed).size == unbent.size
  for index, row in rows(printed) {
    strip = flat.strip(:bend(index))
    expect row is [_, _, _, allowance, "mm", line, "mm"]
      and is_rounded(allowance, strip.to - strip.from)
      and is_rounded(line, (strip.from + strip.to) / 2.0)
  }
}

fn printed_setting(words: [Str]) -> Setting? {
  if words is ["scribe", "-", "-"] { return none }
  [position, "mm", height, "mm", back_off, "mm"] = words else panic("a setting has three lengths")
  Setting {
    position: position.to_float() else panic("a position is a number"),
    height: height.to_float() else panic("a height is a number"),
    back_off: back_off.to_int() else panic("a back-off is a whole number"),
  }
}

// The ram mustn't go higher than the model takes it, or stop 0.01 mm short of that.
fn expect_right_rise(trial: Trial, line: Str) {
  (_, some(rest)) = line.cut_text(": raise the ram only ") else panic("a stop has a rise")
  (number, unit) = rest.cut(' ')
  rise = number.to_float() else panic("a rise is a number")
  expect number == rise.to_fixed(2) and unit == "mm, then slide the part off sideways."

  lay = trial.lay(trial.angle())
  expect lay.tip_height + rise <= trial.highest_tip(lay, :retreat)
  expect rise > trial.part.thickness - 0.01 + 1e-9
}

fn WorkOrder.follow(self, printed: Str) {
  var made = List.filled(@part.bends.size, false), stops = List<Text>()
  for index, row in rows(printed).first_items(made.size) {
    [_, number, face, end, ..] = row else panic("a step has at least four words")
    bend = (number.to_int() else panic("a bend has a number")) - 1
    back = End.from_name(end.lower_ascii()) else panic("an end is A or B")
    expect not made[bend]
    expect (face, @part.bends[bend].direction) is ("top", :up) | ("bottom", :down)

    stop = printed.lines().first_where(line => line.starts_with("Step {index + 1}: "))
    has_stop = stop is not none
    trial = Trial { part: @part, brake: @brake, made, setup: Setup { bend, back }, has_stop }
    trial.expect_no_overlap(0.0)
    if @brake.back_gauge is some(back_gauge) {
      gauge_judge.expect_right(trial, back_gauge, printed_setting(row[4..]))
    } else {
      expect row.size == 4
    }

    if stop is some(line) {
      expect Trial { ..trial, has_stop: false }.expect_agreement() is not none
      expect_right_rise(trial, line)
      stops.push(line)
    }

    // A stroke's check leaves out the pairs on one side of its bend, and trusts the earlier strokes
    // for those. This looks at every pair.
    lay = trial.lay(trial.angle())
    expect judge.self_overlap(lay, lay.strips.size, 0, 0.0) == none
    made[bend] = true
  }

  expect not made.has(false)
  below_table = printed.lines()[3 + made.size..].join("\n")
  expect below_table == stops.map(stop => "\n{stop}").join("")
}

// It has to be in the way even with a stop and no margin. The bends outside the ban's pattern are
// made or not at random.
fn WorkOrder.expect_real(self, ban: Ban, edit rng: Rng) {
  made = List.filled_by(@part.bends.size, bend => {
    ban.when.made.get(bend - ban.when.first) else rng.chance(0.5)
  })

  expect ban.obstruction.severity is :collision
  brake = Drawing { ..@brake, margin: 0.0 }
  Trial { part: @part, brake, made, setup: ban.setup, has_stop: true }.expect_real(ban.obstruction)
}

test "a printed plan makes the part, and what's said to be in the way is there" (seed: u64) {
  set_time_limit(120s)
  var rng = random.new(seed)
  _ = work_order(edit rng, [:varied], 1, 5).expect_sound(edit rng)
}

test "a report holds in the model for parts that hook over the punch or the ram" (seed: u64) {
  set_time_limit(120s)
  var rng = random.new(seed)
  _ = work_order(edit rng, [:hooked], 2, 4).expect_sound(edit rng)
}

test "printed stops hold in the model for sheet of any thickness, under any open height" {
  set_time_limit(120s)
  var rng = random.new(1), with_stops = 0
  for _ in 0..200 {
    var order = work_order(edit rng, [:hooked], 2, 4)
    order.part.thickness = Thickness(shop.between(edit rng, 0.05, 4.0))
    if rng.chance(0.3) {
      order.brake.open_height = Length(order.part.thickness + rng.float())
    }

    if order.expect_sound(edit rng) is :sequence(offered) and not offered.stops().is_empty() {
      with_stops += 1
    }
  }

  expect with_stops >= 10
}

test "a report holds in the model for parts with close, shallow bends" (seed: u64) {
  set_time_limit(120s)
  var rng = random.new(seed)
  _ = work_order(edit rng, [:bumped], 2, 5).expect_sound(edit rng)
}

const styles_and_sizes: List<(shop.Style, Size, Size)> = [
  (:flanged, 1, 5),
  (:varied, 1, 5),
  (:hooked, 2, 4),
]

test "a report holds in the model with the gauge set as it's printed" (seed: u64) {
  set_time_limit(120s)
  var rng = random.new(seed)
  (style, fewest, most) = each(styles_and_sizes)
  _ = work_order(edit rng, [style], fewest, most).with_gauge(edit rng).expect_sound(edit rng)
}

test "a report holds in the model with a margin, with or without a gauge" (seed: u64) {
  set_time_limit(120s)
  var rng = random.new(seed)
  (style, fewest, most) = each(styles_and_sizes)
  var order = work_order(edit rng, [style], fewest, most).with_margin(edit rng)
  if rng.chance(0.5) { order = order.with_gauge(edit rng) }
  _ = order.expect_sound(edit rng)
}

// Otherwise the tests above could pass without trying much.
test "the shop's jobs include long plans, and parts that are in their own way" {
  set_time_limit(120s)
  var rng = random.new(1), long_plans = 0, tangles = 0
  for _ in 0..400 {
    match work_order(edit rng, [:varied], 1, 5).expect_sound(edit rng) {
      :sequence(order) => if order.steps.size >= 3 { long_plans += 1 }
      :impossible(evidence) => if evidence.bans_in_use()
          .any(ban => ban.obstruction.cause is :meets(_, :sheet(_))) {
        tangles += 1
      }
      :too_close(_) | :margin_not_kept(_) | :undecided => {}
    }
  }

  expect long_plans >= 20 and tangles >= 10
}

test "the shop's jobs include many that only their margin stops" {
  set_time_limit(120s)
  var rng = random.new(1), stopped = 0
  for _ in 0..200 {
    given = work_order(edit rng, [:flanged], 1, 3).with_margin(edit rng).job()
    printed = report.verdict(given.part, planner.plan(given))
    expect_true_heading(given, printed)
    if printed.starts_with("Margin not kept:") { stopped += 1 }
  }

  expect stopped >= 5
}
