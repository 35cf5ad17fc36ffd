# Notes

## Rules that must always hold
1. The blank is the right length: every straight, plus each bend's arc along the layer that doesn't
   stretch.
2. An offered order makes every bend exactly once, with the face up that folds it the right way, and
   has no stroke with a short leg.
3. If I follow an offered order, stopping the ram only where it tells me to, the sheet never hits the
   machine or itself, or comes nearer to the frame than my margin, at any moment of any stroke. It only
   touches the punch and the die where they form the bend. A stop never tells me to raise the ram
   farther than was checked.
4. A part is called impossible only if every order and orientation runs into something real, even
   with stops, and I'm told what's in the way. A near miss never counts as a collision, a stroke is
   never ruled out just because a shallow bend shortens its leg, and a search that gives up never rules
   a part out.
5. A file with a mistake in it is refused with the reason, and never gets a plan.
6. If I set the gauge as printed and push the sheet against it, the bend's line is within 0.02 mm of
   the punch's center. With the printed back-off, neither the sheet nor the tools ever hit the finger.
7. A gauge never costs me a part. A job that gets an order without its gauge gets one with it. One
   that has a margin and is undecided without its gauge may get an order with it. Any other job gets
   the same report as without it.
8. If the order that I get with no margin, with or without a gauge, keeps my margin with room to
   spare, that margin never costs me the part.

## Other rules
### The job file
- Lengths and coordinates go up to 100 m, and a sheet is at least 0.05 mm thick, so that the
  tolerances mean something.
- An unknown field is refused, and so is a `back_gauge` or a `margin` of `null`.
- An outline may not cross or touch itself, so a frame with a window in it is drawn as two parts.

### A stroke
- Each bend is made in one stroke, with the one punch and die. There are no hems.
- The sheet lies still on the die while the ram comes down, and while it goes back up. In between, it
  wraps around the punch's tip at the bend's radius, while its legs rise equally and slide over the
  shoulders.
- A gap of more than about 0.02 mm always counts as clear, and an overlap of more than about that as
  a collision. Anything between may be a graze, which is neither clear nor ruled out. Between two
  flaps, those figures double. The sheet's ends have the same tolerance, unless the last straight is
  under 0.01 mm long.
- The intended contact is the bend and its two flat legs against the punch and the die, where an
  overlap of about 0.01 mm is let through. Sheet that's in line with a leg may also lie on the die's
  top or against the punch's flank. Touching a frame part is never intended, even if it's named
  "back gauge".
- The shoulder that a leg has to reach is the groove's top edge at the start, and farther in as the
  leg rolls down a rounded one. A bend that isn't made yet counts as flat. So to get an order,
  neighboring bends, however shallow, have to be about half the groove's width apart.
- A bend can't be made if its arc would come to rest on the die before its angle is reached. The
  arc may pass the die's shoulder by 0.01 mm.

### The gauge
- The finger is checked against the ram where the finger really is at each moment: at its position
  until the punch touches the sheet, and backed off from then on. The back-off isn't made larger to
  clear the ram.
- A height is printed to 0.01 mm, but may be listed more finely, as 3.175 is. It has to work both as
  listed and as printed.
- Sheet that's exactly level with the finger's top or underside counts as between them.

### The search
- Without a gauge, the search prefers to leave the same face up and the same end in, but doesn't
  promise the fewest turns. If the search without stops gives up, an order with stops may be offered
  though one without them exists.
- If the search for a gauge's best order reaches its limit, the order is still no worse, in scribed
  steps, then stops, then turns, than the one that the job gets without its gauge.
- If the only order that's found has a close call, and the search for a clear one gives up, the part
  is undecided, and not too close to call.

### The report
- A stroke is reported for a collision first, then for a shallow bend inside the groove, and then for
  a graze.
- If a leg is too short even with its shallow bends flat, the report gives the moment at which the leg
  as it's really bent misses the shoulder.
- An impossible part's report names everything that its argument ran into, and details the twelve
  simplest obstructions. The part may have other problems too.
