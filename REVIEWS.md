# Reviews

## 2027-01-07, after the margin was added
**No bug found.**

### What was tried
- 3,000 random jobs of up to five bends, with varied dies, punches, frames, margins and gauges,
  against a model written for this review, which tries every order. It judged the flat length, the
  verdict, each stroke's clearance and margin, the stops, the gauge's settings and the best order.
  The model samples a stroke's moments, and doesn't judge gaps within about 0.06 mm of a limit.
- 1,000 jobs of 6 to 22 bends, each also reversed and flipped, and without its margin. Offered orders
  were followed in the model. Five were undecided, all with 20 bends or more, in under 25 s. One of
  those was found impossible when it was listed from its other end. Reversing changed no other verdict.
- Margins that are -0, tiny, huge, repeated, misspelled or not numbers. Extreme angles, radii and open
  heights. Control characters in a frame part's name.
- Files that are empty, cut short, doubled, deeply nested, in other encodings, linked or piped. The
  program's own output as its input, and a full disk.
- A frame part of 20,000 corners, a die of 4,000, 500 frame parts, and 200 bends with a gauge and a
  margin. None took over 10 s.

### Known gaps, for the owner to decide
README.md or NOTES.md allows the first four. The jobs are examples/channel.json with these changes.

1. **An offered order can crash the machine into itself, even with a margin.** Take straights of 25
   and 25, one 90° bend and a margin of 3. Add a clamp on the ram from [60, 0] to [80, 120], and a fixed
   post from [60, -60] to [80, 5]. It gets an order, with no warning, though the clamp hits the post.
2. **The finger can be sent through a fixed frame part.** Take straights of 100 and 600, one 90° bend,
   the gauge of examples/gauged.json and a wall from [110, -400] to [160, 60]. The finger is set at
   102.26 mm and runs back through the wall. That's only safe if the real part has an opening there.
3. **"Too close to call" is also said when it isn't close.** With a margin of 100000, the channel gets
   those words and exit code 3, as a graze of 0.01 mm does. Only the lines below tell them apart. This
   is NOTES.md's first open question.
4. **The limit doesn't cover one stroke's check.** One bend took 12 s, with an open height of 300 and
   two guards of 2,000 corners on the ram, which slide past the sheet's ends at exactly the margin.
   With 0.03 mm to spare it took 1 s.
5. **A stop's printed rise can be up to 0.005 mm more than was checked.** examples/gooseneck.json with
   a thickness of 1.127 says "raise the ram only 1.13 mm". No collision was seen to come of it.

NOTES.md's second open question is a margin that costs a part whose gauged order keeps it. That
didn't happen in about 220 panels of 24 to 32 bends, with the margin 1 to 2 mm under that order's gap.
