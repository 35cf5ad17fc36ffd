import ./fixtures { block, folded, press }
import ./job { Job }
import ./machine { Machine }
import ./order { Step }
import ./part { Thickness }
import ./stroke { Setup }

fn verdict_on(part: Part, machine: Machine = press()) -> Text {
  verdict(part, planner.plan(Job { part, machine }))
}

test "a flat sheet has only a length" {
  expect blank(folded([12.5], [])) == "Flat length: 12.50 mm\n"
  expect verdict_on(folded([12.5], [])) == "There's nothing to bend.\n"
}

test "only the bend that can't be made is blamed" {
  expect verdict_on(folded([30.0, 90.0, 90.0, 3.0], [45.0, 45.0, 90.0])) == """
    Impossible: bend 3 can't be made, in any order or orientation.
    In the way: the width of the die's groove.

    - Bend 3, either end in: the leg toward end B is too short to reach the die's shoulder before the bend starts.

    """
}

test "each orientation has its own line if it meets something else" {
  frame = [block("wall", 60.0, -50.0, 70.0, 300.0), block("guard\n", -90.0, 20.0, -50.0, 25.0)]
  expect verdict_on(folded([100.0, 30.0], [90.0]), press(frame: frame)) == """
    Impossible: bend 1 can't be made, in any order or orientation.
    In the way: the frame (wall) and the frame (guard�).

    - Bend 1, end A in: straight 1 hits the frame (wall) before the bend starts.
    - Bend 1, end B in: straight 1 hits the frame (guard�) at about 25° of bend.

    """
}

test "a close call names what's grazed" {
  machine = press(frame: [block("arm", 20.0, -9.0, 90.0, 0.0)])
  expect verdict_on(folded([30.0, 30.0], [90.0]), machine) == """
    Too close to call: no order is sure to clear, and one comes down to this.

    - Bend 1, end A in: straight 1 grazes the frame (arm) before the bend starts.

    """
}

test "a margin that's missed names the frame part, and says if it's only grazed" {
  (margin, verb) = each((3.0, "grazes"), (3.1, "enters"))
  machine = press(frame: [block("arm", 20.0, -9.0, 90.0, -3.0)], margin: margin)
  expect verdict_on(folded([30.0, 30.0], [90.0]), machine) == """
    Margin not kept: there's an order without the margin, but none is sure to keep it.

    - Bend 1, end A in: straight 1 {verb} the margin around the frame (arm) before the bend starts.

    """
}

test "the circumstances name the bends that are made and those that aren't" {
  pattern = Pattern { first: 1, made: [true, true, false, false, true] }
  expect circumstances(pattern, 3) == " after 2, 3 and 6 but before 5"
  expect circumstances(Pattern { first: 0, made: [false, false] }, 0) == " before 2"
}

test "an order that may not be the best says so, after its stops" {
  step = Step { setup: Setup { bend: 0, back: :b }, has_stop: true }
  reached: Verdict = :sequence(Order { steps: [step], is_gauged: true, is_cut_short: true })
  expect verdict(folded([30.0, 30.0], [90.0]), reached) == """
    Bending order:

    Step  Bend  Face up  End into the machine   Gauge  Height  Back off
       1     1  top      B                     scribe       -         -

    Step 1: raise the ram only 2.00 mm, then slide the part off sideways.

    The search reached its limit, so a better order may exist.

    """
}

fn stop_in(thickness: F64) -> Text {
  stop_lines(Part { ..folded([30.0, 30.0], [90.0]), thickness: Thickness(thickness) }, [0])[0]
}

type Hundredths = Int where 5 <= it < 10_000_000

test "a stop's rise is the most hundredths that fit in the thickness" (drawn: Hundredths) {
  for hundredths in [drawn, 5 + drawn % 1000] {
    given = "{hundredths / 100}.{(hundredths % 100).zero_pad(2)}"
    for more_digits in ["", "00001", "49", "5", "99999"] {
      thickness = "{given}{more_digits}".to_float() else panic("that's a number")
      expect stop_in(thickness).contains(" only {given} mm")
    }
  }
}
