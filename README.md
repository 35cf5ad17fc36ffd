# bendseq

Works out the flat length of a sheet metal part, and finds a bending order that keeps it clear of a
press brake's punch, die and frame. If there's no such order, it says what's in the way.

    stet build
    tmp/main examples/bracket.json

```
Flat length: 226.59 mm

Bend  Angle  Direction  Allowance  Line from end A
   1    90°  down         4.52 mm         22.26 mm
   2    60°  up           3.02 mm         66.03 mm
   3    90°  up           4.52 mm        159.80 mm
   4    90°  up           4.52 mm        214.33 mm

Bending order:

Step  Bend  Face up  End into the machine
   1     1  bottom   A
   2     2  top      A
   3     4  top      B
   4     3  top      B
```

"End into the machine" names the end of the blank whose side of the bend goes behind the punch.
For `tmp/main examples/deep-channel.json`, the output ends like this:

```
Impossible: bends 1 and 2 can't both be made, in any order or orientation.
In the way: the punch.

- Bend 1 after 2, either end in: straight 3 hits the punch at about 49° of bend.
- Bend 2 after 1, either end in: straight 1 hits the punch at about 49° of bend.
```

| Exit code | Meaning |
|-|-|
| 0 | Here's an order that clears. |
| 1 | Every order and orientation is ruled out. |
| 2 | The file or the command line has a mistake, or the output couldn't be written. |
| 3 | Too close to call: an order has no collision, but grazes something, and none is sure to clear. |

## The job file
It's JSON, in millimeters and degrees, and every field is required. This is examples/channel.json:

```json
{
  "part": {
    "thickness": 2,
    "k_factor": 0.44,
    "straights": [25, 80, 25],
    "bends": [
      {"angle": 90, "radius": 2, "direction": "up"},
      {"angle": 90, "radius": 2, "direction": "up"}
    ]
  },
  "machine": {
    "open_height": 10,
    "punch": [[0, 0], [5, 10], [5, 120], [-5, 120], [-5, 10]],
    "die": [[-15, 0], [-8, 0], [0, -12], [8, 0], [15, 0], [15, -60], [-15, -60]],
    "frame": [
      {"name": "ram", "on_ram": true, "outline": [[-30, 120], [30, 120], [30, 400], [-30, 400]]},
      {"name": "bed", "on_ram": false, "outline": [[-50, -60], [50, -60], [50, -400], [-50, -400]]}
    ]
  }
}
```

**The part** runs from end A to end B, and its straights and bends are numbered from 1 that way.
- `straights` are the flat stretches between the bends' arcs, and **not outside dimensions**. There's
  one more of them than there are bends.
- `angle` is how far a bend turns from flat, up to 179. `radius` is its inside radius. `up` folds
  toward the sheet's top face, and `down` toward its bottom face.
- `k_factor` places the layer that doesn't stretch, from 0 at a bend's inside to 1 at its outside. A
  bend uses up angle × (radius + k_factor × thickness), with the angle in radians.

**The machine** is drawn from the side, with x toward its back and y upward. Each outline lists the
`[x, y]` corners of a solid shape, in either direction.
- The `die` has its top at y = 0, and a groove that's symmetric about x = 0.
- The `punch` is drawn lowered, with its tip as a corner at `[0, 0]`. Give a round or flat nose a
  lowest corner in its middle.
- A `frame` part that's `on_ram` moves with the punch, and is drawn lowered with it. The others
  stand still.
- `open_height` is how far the punch's tip is above the die when the ram is up.

## What's checked in a stroke
The sheet lies on the die, and the punch comes down from its open height. The sheet wraps around the
tip at the bend's radius, while its legs rise equally and slide over the groove's shoulders. Then
the punch goes back up. The check bounds how far each piece can move between the moments that it
looks at, so even a thin obstacle in mid-swing is found. NOTES.md has the tolerances.

Parts with a dozen bends take a fraction of a second. The worst case grows exponentially: the
slowest of 25 random parts with twenty shallow bends took half a minute and 250 MB.

## What's proved and what's tested
**Proved:** evidence that passes the check for "impossible" leaves no order of the bends, in any
orientations, that avoids all the obstructions that it lists.

**Checked on every run,** and proved never to be skipped: an offered order makes each bend exactly
once, and each of its strokes passes the clearance check. A part is only called impossible with
evidence that passes the check above, and that lists no close calls.

**Only tested:**
- The clearance check itself, including that a listed obstruction is real, and doesn't depend on
  bends that it leaves out. It's tested on cases worked by hand, and against a separate, plain model
  of the sheet on generated parts. The sheet meeting itself has only a case by hand.
- That the search reaches a verdict, which is compared with trying every order.
- The flat length, the reading of the file, and the printed words, including which face is up.
