# bendseq

bendseq plans a sheet metal part for a press brake. You describe the part and the machine in a file,
and it prints the flat length to cut and an order in which to make the bends. If every order runs
into something, it tells you what's in the way.

A press brake folds sheet by pushing a blade, the **punch**, into the groove of a block, the **die**.
The **ram** is the beam that carries the punch down and back up, and one such trip is a **stroke**.
The sheet on both sides of the bend swings upward during a stroke, so if you fold in the wrong order,
an earlier flap can hit the machine. bendseq works on a side view, and ignores springback.

## Run a job
A job is a JSON file. This one is examples/channel.json, a channel with two square bends:

```json
{
  "part": {
    "thickness": 2,
    "k_factor": 0.44,
    "straights": [25, 80, 25],
    "bends": [
      {"angle": 90, "radius": 2, "direction": "up"},
      {"angle": 90, "radius": 2, "direction": "up"}
    ]
  },
  "machine": {
    "open_height": 10,
    "punch": [[0, 0], [5, 10], [5, 120], [-5, 120], [-5, 10]],
    "die": [[-15, 0], [-8, 0], [0, -12], [8, 0], [15, 0], [15, -60], [-15, -60]],
    "frame": [
      {"name": "ram", "on_ram": true, "outline": [[-30, 120], [30, 120], [30, 400], [-30, 400]]},
      {"name": "bed", "on_ram": false, "outline": [[-50, -60], [50, -60], [50, -400], [-50, -400]]}
    ]
  }
}
```

Build the program and run it from the project's folder:

    stet build
    tmp/main examples/channel.json

```
Flat length: 139.05 mm

Bend  Angle  Direction  Allowance  Line from end A
   1    90°  up           4.52 mm         27.26 mm
   2    90°  up           4.52 mm        111.79 mm

Bending order:

Step  Bend  Face up  End into the machine
   1     1  top      A
   2     2  top      A
```

Cut the sheet to the flat length, and mark each bend's line, measuring from the end that you call A.
For each step, lay the sheet with the given face up and the given end behind the punch.

## Write a job
Lengths are in millimeters, and angles in degrees. Every field above is required.

**The part** runs from end A to end B, and its straights and bends are numbered from 1 that way.
- The `straights` are the flat stretches between the bends' arcs, and **not outside dimensions**.
  There's one more of them than there are bends.
- A bend's `angle` is how far it turns from flat, up to 179, and its `radius` is the inside one. It
  folds `up` toward the sheet's top face, or `down` toward its bottom face.
- The `k_factor` places the layer that doesn't stretch, from 0 at a bend's inside to 1 at its outside.
  A bend's allowance, which is the sheet that it uses up, is angle × (radius + k_factor × thickness),
  with the angle in radians.

**The machine** is drawn from the side, with x toward its back and y upward. Each outline lists the
`[x, y]` corners of a solid shape, in either direction.
- The `die` has its top at y = 0, and a groove that's symmetric about x = 0.
- The `punch` is drawn lowered, with its tip as a corner at `[0, 0]`. Give a round or flat nose a
  lowest corner in its middle. The nose has to fit within each bend's inside radius, so for a radius
  of 2 mm, a flat has to be under 0.4 mm wide.
- The `frame` lists everything else that the sheet could hit. A part that's `on_ram` moves with the
  punch, and is drawn lowered with it. The others stand still.
- The `open_height` is how far the punch's tip is above the die when the ram is up.

### A margin
To leave room for rough measurements and sagging flanges, add a field such as `"margin": 3` to
`machine`. It may be from 0 to 100000 mm, and is 0 if it's left out.

The sheet then stays that far from every `frame` part, fixed or on the ram, by the shortest straight
line. More than about 0.02 mm beyond the margin is always enough, and exactly the margin isn't. It
doesn't apply to the punch, the die, the gauge's finger or the sheet itself. Of the orders that keep it,
one is chosen in the usual way. A job that gets no order without its margin gets the same report with
it.

### A back gauge
A back gauge is a finger behind the die that you push the sheet against, to put the bend's line under
the punch. If your machine has one, add all four of its fields to `machine`:

    "back_gauge": {"nearest": 10, "farthest": 500, "finger": 10, "heights": [0.2, -12, 15]}

The finger is a level bar that's `finger` thick, at least 2 mm, and runs backward without end. Its
upright face travels from x = `nearest` to `farthest`, and its underside is at one of the `heights`.
For examples/gauged.json, the order is:

```
Step  Bend  Face up  End into the machine     Gauge     Height  Back off
   1     1  top      A                     27.26 mm    0.20 mm      1 mm
   2     2  bottom   A                     46.26 mm  -12.00 mm      9 mm
```

- **Gauge** is how far behind the punch's center to set the finger's face.
- **Height** is where to set its underside, measured up from the die's top.
- **Back off** is how far the finger moves straight back once the punch touches the sheet, and it
  stays there for the rest of the stroke. It's the least whole number of millimeters, at least 1,
  that clears the sheet.

A step uses the first listed height at which:
1. some sheet is within 0.01 mm of the face, at least 0.5 mm from the finger's top and underside,
2. the finger clears the die, the punch and all that's on the ram, throughout the stroke, and
3. the position is at least `nearest`, and with the back-off added is at most `farthest`.

If no height works, the step's row ends in `scribe  -  -`. Take the finger away for that step, and
sight a marked line.

You get the order with the fewest scribed steps, then the fewest stops, and then the fewest turns. A
step is one turn if its face up, its end or both differ from the previous step's. At the first step
where tied orders differ, the lower bend wins, and then end A.

## Read the answer
| Exit code | Answer | Meaning |
|-|-|-|
| 0 | Bending order | The order clears, with any stops that it gives. |
| 1 | Impossible | Every order and orientation is ruled out, even with stops. |
| 2 | An error message | The file or the command line has a mistake, or the output couldn't be written. |
| 3 | Too close to call | No order is sure to clear, even with stops. One has no collision, but grazes something or has a shallow bend inside the die's groove. |
| 3 | Margin not kept | There's an order without the margin, but none is sure to keep it. |
| 4 | Undecided | The search reached its limit. The part may still be possible. |

For codes 1 and 3, the report says what happens, and when. For examples/deep-channel.json, it ends:

```
Impossible: bends 1 and 2 can't both be made, in any order or orientation.
In the way: the punch.

- Bend 1 after 2, either end in: straight 3 hits the punch at about 49° of bend.
- Bend 2 after 1, either end in: straight 1 hits the punch at about 49° of bend.
```

### Stops
A step ends with a **stop** just when the ram's full rise would hit or graze the sheet, or wouldn't
keep the margin. The ram then only rises by the sheet's thickness, and never past its open height. The
printed rise is rounded down to 0.01 mm. For examples/gooseneck.json, this follows the order:

```
Step 2: raise the ram only 2.00 mm, then slide the part off sideways.
```

Without a gauge, an order with no stops is preferred, but one with stops needn't have the fewest.

### Short legs and shallow bends
A bend's **legs** are the flat sheet on each side of it. Each has to reach the groove's edge, the
die's **shoulder**, and a stroke with a shorter leg is never offered. But that only rules the stroke
out if the leg would still be too short with its **shallow bends** counted as flat. Those are of 10°
or less, and fold the same way as the bend that's being made. So a curve that's made of many close,
shallow bends may be too close to call.

### The search's limit
Most parts take a fraction of a second, even with forty bends. But a long, curved part that reaches
the frame can have too many orders to try, so the search gives up at a limit. With up to forty bends,
that took 9 to 46 s and under 150 MB in our trials. Work is counted and never timed, at the rates in
src/work.stet, so the same file always gets the same answer.

- The search gets 15,000,000,000 + 500 × bends³ units of work without stops, and as much again with
  them. The limit never cuts short the check of one stroke, or the final check of an answer.
- A margin adds nothing to that. The job is first planned without it, and that order stands if it
  keeps the margin. Otherwise the search goes on with the work that's left.
- With a gauge, the search for the best order gets 10,000,000,000 units more. From about sixteen
  bends on it often uses them all, which added 5 to 20 s. You then get the best order that it found,
  and the report ends with "The search reached its limit, so a better order may exist."
- If the search for the margin gives up, the gauge's units go to finding the order that the job gets
  with no margin. That one is offered if it keeps the margin, and the report ends with the same line
  if the margin gives it another stop.

### What isn't checked
- The machine isn't checked against itself, apart from the gauge's finger. A clamp on the ram that
  comes down onto a fixed frame part still gets an order.
- The finger is taken to pass between fixed frame parts, so see that yours has room to.
- The sheet is taken to slide in and out sideways, and that isn't checked, even at a stop.

A support that's level with the die counts as a graze, since the sheet lies on it. If there's no
margin, you can draw it 0.1 mm low.

## What's proved and what's only tested
**The flat length is proved. That the sheet clears your machine is only tested.** The program has a
*clearance check*, which follows one stroke from start to finish, and it's proved that no order is
offered without passing it. It isn't proved that a stroke which passes really clears, or that a
collision which it finds is real. Both are tested on many generated parts and machines, against a
separate, simple model of the sheet.

"Proved" means that it holds for every job, in any run that finishes. "Checked on every run" means
that the program is proved to test its own answer, and would stop with an error rather than print one
that fails. All of it starts from the job as it was read. It's only tested that your file is read
correctly, and that its mistakes are refused.

| You're told | What you can count on | What's only tested |
|-|-|-|
| The flat length | It's proved to be the sum of every straight and allowance, with each bend's line in the middle of its allowance. | It's only tested that your numbers are read correctly. |
| An order | It's checked on every run that each bend is made once, that each step passes the clearance check, and that a step has a stop just if it needs one to pass. It's proved that this is the order that's printed, with the right face up. | It's only tested that the sheet really clears, and that a part which can be made gets an order. |
| An order with a margin | It's proved that the check is given your margin for every frame part, and that a margin never makes a part impossible. | It's only tested that the sheet really stays that far away, and that the order is still chosen in the usual way. |
| A gauge setting | It's proved to stay within the gauge's travel, and that a job which gets an order without its gauge gets one with it. | It's only tested that the setting puts the bend's line within 0.02 mm of the punch's center, that the finger really clears, that a step is only scribed when it has to be, and that the order is the best. |
| Impossible | It's checked on every run that every order, with either end in, has a stroke in which the clearance check finds a collision, even with a stop and no margin. | It's only tested that those collisions are real, that a full rise wouldn't avoid them, and that the report blames the right things. |
| Any other answer | It's proved that "too close to call" is never about the margin, and that "margin not kept" is only said of a job that has an order without it. | It's only tested that these answers, and stops, are only given when they have to be, and that the search gives up at its limit and no sooner. |

### The finer points
These are for a programmer. `stet prove --list-claims` lists the claims themselves.
- **The blank.** Each allowance is proved to be within 0.00000001 mm of the formula, and the lines to
  be in order and on the sheet. The sum is taken in floating point.
- **The clearance check** is made of smaller checks. It's proved that a stroke only passes if they all
  do, that a close call never hides a collision, and that the check of a straight or a bend takes in
  every frame part. It's only tested that the checks cover the whole sheet and the whole stroke, and
  that what they skip is safe to skip.
- **A sweep** follows one gap through a stroke. For gaps and travels under 1000 km, it's proved to skip
  no moment, to find a collision only where it measures no gap, and to pass if it always measures at
  least 0.0201 mm. If it passes, the true gap stays above zero, provided that gaps are measured to
  0.0142 mm and travel isn't understated. Those two conditions are only tested.
- **A leg** is proved to pass just if its sweep against the shoulder does. If a shallow bend ends it,
  it only rules a stroke out if that sweep also fails it with its shallow bends flat. Finding those
  bends, and the two lengths, is only tested.
- **The margin.** It's proved that a job with no order without its margin gets the same verdict with
  it, and that you get an order if the one with no margin and no gauge passes the check with your
  margin. If it's the order with the gauge that passes, the job is proved never to be undecided, but
  it's only tested that you then get an order.
- **The gauge.** It's proved that a job with no order without its gauge gets the same verdict with it,
  except that an undecided job with a margin may get an order. Each setting is worked out with just
  the earlier bends made, at the first height that the program accepts. Its back-off is at least 1 mm,
  ends no more than 0.0000001 mm past `farthest`, and passes a sweep against the sheet, which a
  millimeter less doesn't unless it's 1 mm. That the printed height is the checked one is only tested.
- **The output.** It's proved that a job gets one report and a refused file none, with each step's
  setting, and that exit codes 0, 1 and 4 match a report that was written. Each stop has a line, whose
  rise is at most the thickness and less than 0.0101 mm under it. It's only tested that printing
  doesn't round that up, and that the stroke was checked that far. The tables' layout and the words
  of any answer but an order are only tested too.

The model, src/model.tests, shares no geometry with the program. It judges generated strokes with nine
dies and six punches, and follows printed orders with their stops and gauge settings. It looks at all
of the ram's way down and up, and at 15 moments of each bend. Other tests put wires in the sheet's
path, change a dimension until a stroke just collides, and compare verdicts on small parts with
trying every order.

## Work on the code
Run `stet test` as you edit. A change has to pass `stet prove --thorough`, and then
`stet test --thorough --scripts`. NOTES.md has the rules that must always hold, and the tolerances.

- src/planner.stet reaches a verdict in stages, which are in src/planner/. They use src/search.stet
  and src/ranking.stet to choose an order, and src/order.stet and src/refutation.stet check the answer.
- src/stroke.stet is the clearance check, and its smaller checks are in src/stroke/.
- src/job.stet reads the file, src/gauge.stet sets the gauge, and src/report.stet has the words.
- Tests take their tools from src/fixtures.tests, and draw jobs from src/shop.tests. The scripts in
  test/ run large jobs through the built program.
