# Reviews

## 2027-01-07, after the margin was added
**No bug found.**

### What was tried
- 3,000 random jobs of up to five bends, with varied dies, punches, frames, margins and gauges,
  against a model written for this review, which tries every order. It judged the flat length, the
  verdict, each stroke's clearance and margin, the stops, the gauge's settings and the best order.
  The model samples a stroke's moments, and doesn't judge gaps within about 0.06 mm of a limit.
- 1,000 jobs of 6 to 22 bends, each also reversed and flipped, and without its margin. Offered orders
  were followed in the model. Five were undecided, all with 20 bends or more, in under 25 s. One of
  those was found impossible when it was listed from its other end. Reversing changed no other verdict.
- Margins that are -0, tiny, huge, repeated, misspelled or not numbers. Extreme angles, radii and open
  heights. Control characters in a frame part's name.
- Files that are empty, cut short, doubled, deeply nested, in other encodings, linked or piped. The
  program's own output as its input, and a full disk.
- A frame part of 20,000 corners, a die of 4,000, 500 frame parts, and 200 bends with a gauge and a
  margin. None took over 10 s.

### Known gaps, for the owner to decide
README.md or NOTES.md allows the first four. The jobs are examples/channel.json with these changes.

1. **An offered order can crash the machine into itself, even with a margin.** Take straights of 25
   and 25, one 90° bend and a margin of 3. Add a clamp on the ram from [60, 0] to [80, 120], and a fixed
   post from [60, -60] to [80, 5]. It gets an order, with no warning, though the clamp hits the post.
2. **The finger can be sent through a fixed frame part.** Take straights of 100 and 600, one 90° bend,
   the gauge of examples/gauged.json and a wall from [110, -400] to [160, 60]. The finger is set at
   102.26 mm and runs back through the wall. That's only safe if the real part has an opening there.
3. **"Too close to call" is also said when it isn't close.** With a margin of 100000, the channel gets
   those words and exit code 3, as a graze of 0.01 mm does. Only the lines below tell them apart. This
   is NOTES.md's first open question.
4. **The limit doesn't cover one stroke's check.** One bend took 12 s, with an open height of 300 and
   two guards of 2,000 corners on the ram, which slide past the sheet's ends at exactly the margin.
   With 0.03 mm to spare it took 1 s.
5. **A stop's printed rise can be up to 0.005 mm more than was checked.** examples/gooseneck.json with
   a thickness of 1.127 says "raise the ram only 1.13 mm". No collision was seen to come of it.

NOTES.md's second open question is a margin that costs a part whose gauged order keeps it. That
didn't happen in about 220 panels of 24 to 32 bends, with the margin 1 to 2 mm under that order's gap.

## 2027-01-07, a second look
**One bug found.** The jobs are examples/channel.json with the changes given.

### The bug: a margin costs a gauged part whose order keeps it with room to spare
This is NOTES.md's second open question, which the first review couldn't make happen.

**Input.** A curved panel with a lip, in a machine with a throat:
- 25 straights: 10, then 23 of 40, then 1500.
- 24 bends of radius 2: one of 90° down, then 23 of 3° up.
- One more frame part, a fixed rectangle from [750, -400] to [800, 2000].
- A gauge with `nearest` 10, `farthest` 1000, `finger` 50, and the 15 heights 1, 41, 81 … 561.
- `"margin": 10`.

**Right answer.** An order. Without the margin, the job gets one in 0.03 s: bends 2 to 24 and then 1,
all with end A in, with no stops and nothing scribed. In this review's model, that order stays 14.49 mm
from the frame. TICKET.md says that this must hold: "A margin that today's order keeps with room to
spare never costs me the part."

**What it did.** "Undecided: the search reached its limit", with exit code 4, after about 20 s. The same
part listed from its other end gets an order at once, with the margin.

NOTES.md's rule 9 and README.md both leave this case out, but the ticket doesn't. The job is also
undecided with its margin and no gauge, so rule 7 bears on it. It takes a long part: panels like this
one got their orders with 16 and 20 bends, and didn't with 24 and 28.

### What else was tried
- 2,000 random jobs in round numbers, so that things touch exactly, against a new model. They had
  round and gooseneck punches, and rounded, square and double grooves. Offered orders were followed,
  with their stops and gauge settings. Mirroring the machine changed no verdict.
- The gaps under 0.06 mm that the first review didn't judge. 690 jobs were given a margin 0.022 mm
  under their order's least gap, and then 0.002 mm over it. In 390, a straight was changed until the
  job only just got an order, and then until it was only just impossible.
- The words of impossible reports. About 3,400 collisions were found again in the model, with the
  section, the obstacle, the end and the moment that were printed.
- 30,000 jobs scaled from 0.1 to 100 times, or with extreme angles, radii and straights. None
  panicked, and none took over 4 s.
- Coordinates of -0, and fields that are repeated, misplaced or of the wrong type within the part
  and the frame. Odd command lines.
- Time and memory with a gauge. Forty bends took under 10 s, with tools of up to 1,000 corners or
  with 20 mm plate. Ten bends reached the gauge's limit with those tools, but not with 200 corners.
  500 bends with a gauge and a margin took 54 s, and 1,000 with neither took 266 s. None took 40 MB.

### More known gaps, for the owner to decide
NOTES.md allows both.

1. **A curve that's made of close, shallow bends is called "Impossible".** Take straights of 50, 5 and
   50, and two bends of 1° up. The leg is said to be "too short to reach the die's shoulder", though
   50 mm more sheet passes about 0.05 mm above that shoulder.
2. **A support that's level with the die leaves a sheet that lies on it with no order.** Take straights
   of 100 and 100, one 90° bend, and a fixed table from [-300, -20] to [-60, 0]. It's "Too close to
   call". Leaving the table out gets an order, but then nothing checks a flange that hangs into it.
