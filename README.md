# bendseq

Works out the flat length of a sheet metal part, and finds a bending order that keeps it clear of a
press brake's punch, die and frame. If there's no such order, it says what's in the way. If the
machine has a back gauge, it sets that for every step.

    stet build
    tmp/main examples/bracket.json

```
Flat length: 226.59 mm

Bend  Angle  Direction  Allowance  Line from end A
   1    90°  down         4.52 mm         22.26 mm
   2    60°  up           3.02 mm         66.03 mm
   3    90°  up           4.52 mm        159.80 mm
   4    90°  up           4.52 mm        214.33 mm

Bending order:

Step  Bend  Face up  End into the machine
   1     1  bottom   A
   2     2  top      A
   3     4  top      B
   4     3  top      B
```

"End into the machine" names the end of the blank whose side of the bend goes behind the punch.

A step may end with a **stop**, where the ram only rises by the sheet's thickness, and never past its
open height. The printed rise is rounded down to 0.01 mm. For `tmp/main examples/gooseneck.json`, this
follows the table:

```
Step 2: raise the ram only 2.00 mm, then slide the part off sideways.
```

A step has a stop just when its full rise would hit or graze the sheet, by the punch or by anything
else on the ram, or wouldn't keep the margin. Without a gauge, an order with no stops is preferred,
but one with stops needn't have the fewest. "Impossible" and "Too close to call" are judged with
stops allowed.

For `tmp/main examples/deep-channel.json`, the output ends like this:

```
Impossible: bends 1 and 2 can't both be made, in any order or orientation.
In the way: the punch.

- Bend 1 after 2, either end in: straight 3 hits the punch at about 49° of bend.
- Bend 2 after 1, either end in: straight 1 hits the punch at about 49° of bend.
```

| Exit code | Meaning |
|-|-|
| 0 | Here's an order that clears, with any stops that it needs. |
| 1 | Every order and orientation is ruled out, even with stops. |
| 2 | The file or the command line has a mistake, or the output couldn't be written. |
| 3 | Too close to call: an order has no collision, but grazes something or has a shallow bend inside the die's groove, and none is sure to clear. Or margin not kept: there's an order without the margin, but none is sure to keep it. |
| 4 | Undecided: the search reached its limit. The part may still be possible. |

## The job file
It's JSON, in millimeters and degrees, and every field but `margin` and `back_gauge` is required.
This is examples/channel.json:

```json
{
  "part": {
    "thickness": 2,
    "k_factor": 0.44,
    "straights": [25, 80, 25],
    "bends": [
      {"angle": 90, "radius": 2, "direction": "up"},
      {"angle": 90, "radius": 2, "direction": "up"}
    ]
  },
  "machine": {
    "open_height": 10,
    "punch": [[0, 0], [5, 10], [5, 120], [-5, 120], [-5, 10]],
    "die": [[-15, 0], [-8, 0], [0, -12], [8, 0], [15, 0], [15, -60], [-15, -60]],
    "frame": [
      {"name": "ram", "on_ram": true, "outline": [[-30, 120], [30, 120], [30, 400], [-30, 400]]},
      {"name": "bed", "on_ram": false, "outline": [[-50, -60], [50, -60], [50, -400], [-50, -400]]}
    ]
  }
}
```

**The part** runs from end A to end B, and its straights and bends are numbered from 1 that way.
- `straights` are the flat stretches between the bends' arcs, and **not outside dimensions**. There's
  one more of them than there are bends.
- `angle` is how far a bend turns from flat, up to 179. `radius` is its inside radius. `up` folds
  toward the sheet's top face, and `down` toward its bottom face.
- `k_factor` places the layer that doesn't stretch, from 0 at a bend's inside to 1 at its outside. A
  bend uses up angle × (radius + k_factor × thickness), with the angle in radians.

**The machine** is drawn from the side, with x toward its back and y upward. Each outline lists the
`[x, y]` corners of a solid shape, in either direction.
- The `die` has its top at y = 0, and a groove that's symmetric about x = 0.
- The `punch` is drawn lowered, with its tip as a corner at `[0, 0]`. Give a round or flat nose a
  lowest corner in its middle. The nose has to fit within each bend's inside radius, so for a radius
  of 2 mm, a flat has to be under 0.4 mm wide.
- A `frame` part that's `on_ram` moves with the punch, and is drawn lowered with it. The others
  stand still.
- `open_height` is how far the punch's tip is above the die when the ram is up.

## The margin
A frame is measured with a tape, and long flanges sag. To leave room for that, `machine` may have a
margin, from 0 to 100000 mm. It's 0 if it's left out.

    "margin": 3

The sheet then stays at least that far from every `frame` part, fixed or on the ram, throughout each
stroke. That's the shortest straight line, in any direction and at corners too. More than about
0.02 mm beyond the margin is always enough. It doesn't apply to the punch, the die, the gauge's finger
or the sheet itself.

The usual preferences choose among the orders that keep the margin, and a step gets a stop if only
the full rise would come too near. A margin never makes a part impossible. If there's an order, but
none that keeps the margin, the exit code is 3, and you're told where one order comes too near:

```
Margin not kept: there's an order without the margin, but none is sure to keep it.

- Bend 1, end A in: bend 1 enters the margin around the frame (bed) at about 45° of bend.
```

A job that gets no order without its margin gets the same report with it.

## The back gauge
`machine` may have a gauge, with all four of these fields:

    "back_gauge": {"nearest": 10, "farthest": 500, "finger": 10, "heights": [0.2, -12, 15]}

Its finger is a level bar that's `finger` thick, at least 2 mm, and runs backward without end. Its
upright front face travels from x = `nearest` to `farthest`, and its underside is at y = one of the
`heights`. For `tmp/main examples/gauged.json`, the order is:

```
Step  Bend  Face up  End into the machine     Gauge     Height  Back off
   1     1  top      A                     27.26 mm    0.20 mm      1 mm
   2     2  bottom   A                     46.26 mm  -12.00 mm      9 mm
```

- **Gauge** is how far behind the punch's center to set the finger's face. Push the sheet against it.
- **Height** is where to set the finger's underside, measured up from the die's top. In step 2 the
  first flange hangs down, so the finger goes below the die's top to meet it.
- **Back off** is how far the finger moves straight back, once the punch touches the sheet and before
  bending starts. It stays there for the rest of the stroke. It's the least whole number of
  millimeters, at least 1, that clears the sheet, here as the hanging flange swings out.

A step uses the first listed height at which:
1. some sheet is within 0.01 mm of the face, at least 0.5 mm from the finger's top and underside,
2. the finger clears the die, the punch and all that's on the ram, throughout the stroke, and
3. the position is at least `nearest`, and with the back-off added is at most `farthest`.

The finger passes between fixed frame parts. If no height works, the step's row ends in
`scribe  -  -`: take the finger away, and sight a marked line. The exit code is still 0.

Of all the orders that clear, with stops allowed, you get the one with the fewest scribed steps, then
the fewest stops, and then the fewest turns. A step is one turn if its face up, its end into the
machine or both differ from the previous step's. At the first step where tied orders differ, the
lower bend wins, and then end A. A job that has no order gets the same report as without its gauge.
But one with a margin that's undecided without its gauge may get an order with it.

## What's checked in a stroke
The sheet lies on the die, and the punch comes down from its open height. The sheet wraps around the
tip at the bend's radius, while its legs rise equally and slide over the groove's shoulders. Then
the punch goes back up, to its open height or to a stop. The check bounds how far each piece can
move between the moments that it looks at, so even a thin obstacle in mid-swing is found. NOTES.md
has the tolerances.

Each leg has to be flat out to the die's shoulder, and a stroke with a shorter leg is never offered.
But a short leg only rules a stroke out if it would still be too short with its **shallow bends**
counted as flat. Shallow means 10° or less, and folding the same way as the bend that's being made.
Otherwise the stroke is a close call, unless some other collision rules it out. So a bump-bent curve
may get exit code 3, with lines like this:

```
- Bend 2, end A in: the leg toward end A has a shallow bend inside the die's groove.
```

A support that's level with the die counts as a graze, since the sheet lies on it. If there's no
margin, you can draw it 0.1 mm low.

Apart from the gauge's finger, the machine isn't checked against itself, so a clamp on the ram that
comes down onto a fixed frame part still gets an order. Sliding the sheet in and out sideways isn't
checked either, even at a stop.

## The search's limit
For most parts, finding an order takes a fraction of a second, even with forty bends. But the worst
case grows exponentially. It's met by a long, curved part whose middle bends reach the frame
whichever end goes in. So the search gives up at a limit, and the output then ends like this:

```
Undecided: the search reached its limit. The part may still be possible.
```

The limit is **15,000,000,000 + 500 × bends³ units of work** for an order without stops, and as much
again with stops allowed. Work is counted and never timed, so the same file always gets the same
answer. It counts what's measured in each stroke and what the search remembers, at the rates in
src/work.stet, where a unit is roughly a nanosecond.

With up to forty bends, giving up took 9 to 46 s and under 150 MB in our trials, some with outlines
of thousands of corners. The cube leaves room for long, plain parts, such as a corrugation of 500
bends. The limit never cuts short the check of one stroke, or the final check of an answer.

A margin adds nothing to the limit. The job is first planned without it, and that order stands if it
keeps the margin. Otherwise the search goes on with the work that's left.

With a gauge, the search for the best order starts from that one, and gets **10,000,000,000 units**
more. In our trials, ten bends took about 0.2 s, or 1 s with outlines of hundreds of corners. From
about sixteen bends on, it often reaches that limit, which added 5 to 12 s, or about 20 s with 2,000
heights. It then offers the best order that it found, with every setting, exits with 0, and ends with:

```
The search reached its limit, so a better order may exist.
```

If the search for an order that keeps the margin gives up, the gauge's units go to finding the order
that the job gets with its gauge and no margin. That one is offered if it keeps the margin. If the
margin gives it another stop, the output ends with the same line.

## What's proved and what's tested
The proofs are about runs that finish, and they all share three gaps:
- They cover the logic, but not the geometry. The *clearance check* is the program's test of one
  stroke, and it's only tested that the gaps which it measures are the real ones.
- They don't say that a part which can be made gets an order. It's only tested that the search finds
  one, that it only offers stops or says "too close to call" or "margin not kept" when it has to, and
  that it gives up at its limit and no sooner. Its verdicts are compared with trying every order.
- They start from the job as it was read. It's only tested that the file is read correctly, margin
  included, and that its mistakes are refused.

"Checked on every run" means that the program tests its own answer before printing it. If that test
ever failed, it would stop with an error, and print no report.

**The blank** (src/part.stet)
- Proved: each allowance is within 0.00000001 mm of the formula above. The flat length is the sum of
  every straight and allowance, added in floating point. Each bend's line is in the middle of its
  allowance, and the lines are in order and on the sheet.

**An offered order** (src/planner.stet, src/stroke.stet, src/sweep.stet)
- Checked on every run, and proved never to be skipped: the order makes each bend exactly once, and
  each stroke passes the clearance check, with just the earlier steps' bends made. A step with a stop
  passes with the short rise, and doesn't with the full one. Every other step passes with the full rise.
- Proved: a stroke only passes if every one of its checks does, and a close call in one never hides a
  collision in another. The check of a *section*, which is one straight or one bend, takes in every
  part of the frame.
- Proved, for gaps and travels under 1000 km: a *sweep*, which follows one gap through a stroke, skips
  no moment. If it passes, the true gap stays above zero, provided that gaps are measured to 0.0142 mm
  and travel isn't understated. It only reports a collision where it measures no gap, and always
  passes if it measures at least 0.0201 mm throughout.
- Proved: a leg passes just if it passes the sweep against the die's shoulder at its real length. If a
  shallow bend ends it, it only rules a stroke out if that sweep also fails it with its shallow bends
  flat. Finding the shallow bends, and those two lengths, is only tested.
- Only tested: the sheet's shape and motion and how far the ram rises, and so those gaps and
  travels. That a stroke's checks run from its start to its finish, and cover its seating on the
  die, both legs, every section and every pair of sections. And that it's safe to pass some things
  without a sweep: the tools' faces where they form the bend, and pairs of sections that can't move
  into each other.

**The margin** (src/stroke.stet, src/planner.stet, src/proofs/planner.stet)
- Proved: in the check of an offered order, each sweep against a frame part is given your margin.
  That the sweep then keeps the sheet that far away is only tested.
- Proved: a margin never makes a part impossible. A job that gets no order without its margin gets the
  same verdict with it. One that does get an order without it is never "too close to call", and no
  other is told "margin not kept".
- Proved: take the order that the job gets with no margin and no gauge. If that passes the clearance
  check with your margin, with stops allowed, you get an order, even if the search reaches its limit.
- Proved: if the order that the job gets with its gauge and no margin passes that check, the job is
  never undecided. That you then get an order, and aren't told that none keeps the margin, is only
  tested.
- Only tested: that the usual preferences choose among the orders that keep the margin.

**The back gauge** (src/gauge.stet, src/ranking.stet, src/planner.stet)
- Proved: a job that gets an order without its gauge gets one with it. Any other gets the same verdict,
  except that an undecided job with a margin may get an order. The order is checked like any other,
  and each step's setting is worked out with just the earlier steps' bends made.
- Proved: a setting's position is at least `nearest`. Its back-off is at least 1 mm, and takes the
  finger no more than 0.0000001 mm past `farthest`. With that back-off, every section of the sheet
  passes a sweep against the finger. If it's 2 mm or more, a millimeter less doesn't pass.
- Proved: a step uses the first listed height that the program accepts. That it accepts every height
  that works, and so only scribes a step when it has to, is only tested.
- Only tested: the position itself, and so that the bend's line is within 0.02 mm of the punch's
  center. That the printed height is the one that was checked. That the sheet meets the finger's face,
  the finger's shape, and that it clears the die and the ram. And that the order is the best, unless
  the output says otherwise, which is compared with trying every order on up to five bends.

**An impossible part** (src/refutation.stet, src/proofs/)
- Checked on every run, and proved never to be skipped: the collisions that the search met rule out
  every order between them, and the clearance check finds each one again, with a stop and no margin.
- Proved: once that's checked, every order, in any orientations, has a stroke in which the clearance
  check finds a collision, even with a stop and no margin.
- Only tested: that what the check calls a collision is a real one, that a full rise wouldn't avoid
  it, and the report's words, including which bends it blames.

**What's printed** (src/report.stet, src/main.stet)
- Proved: the command prints one report for the job that it read, and none for a file that it refuses.
  The report has the blank's measurements.
- Proved: a printed order is the one that was checked. Each step has its bend, its end, the face up
  that the bend folds toward and, with a gauge, its setting or "scribe". Each stop has a line, which
  gives a rise that's no more than the sheet's thickness, and less than 0.0101 mm under it. It's only
  tested that this rise is whole hundredths, so that printing doesn't round it up, and that the stroke
  was checked that far.
- Proved: once the report is written, the exit code is 0 just for an order, 1 just for an impossible
  part, and 4 just for an undecided one.
- Only tested: the tables' headings and layout, and all the words of a verdict that isn't an order.

**How the geometry is tested.** src/model.tests is a plain model of the sheet that shares no geometry
with the program. It judges generated strokes with nine dies, six punches, open heights up to
200 mm and angles up to 179°, with and without a stop.
- A collision has to overlap by 0.005 mm in the model, at the section and moment reported. A leg that
  slips or a radius that's too large has to miss by as much.
- A clear stroke has to be clear for all of the ram's way down and up, and at 15 moments of the bend.
  Wires are put in its path at other moments, and its dimensions are changed until it just collides.
- A short leg that rules a stroke out has to be too short with its shallow bends left flat as well.
- Legs are shortened and radii enlarged until they're refused, in grooves of random shapes.
- Printed orders are followed in the model, with just the stops that they give. No two sections may
  overlap after any step.
- Strokes and printed orders are judged with margins too. Wires are put a margin away from the sheet
  in any direction, and the margin is enlarged until the stroke just fails.
- A gauge that's set as printed has to meet the sheet at the right place, and clear the sheet and the
  tools for the whole stroke. No smaller back-off or earlier height may work with room to spare.
- src/stroke_exemptions.tests has cases worked by hand, at the edge of what's passed without a sweep.
