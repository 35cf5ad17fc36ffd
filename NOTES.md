# Notes

## Open questions
- **Does a stroke include the punch's way down and its way back up?** We assume so, since that's
  the safer reading. The sheet lies still on the die for both. A part that has to be tilted off a
  rising punch is refused, unless the file's `open_height` is lowered to where the operator would
  take it off.
- **What if the sheet only grazes the machine?** That's neither clear nor ruled out, so there's a
  third answer, "too close to call".
- **Are the lengths outside dimensions?** We assume not. They're the straight stretches between
  the bends' arcs, and the file calls them `straights` so that nobody mixes the two up.

## Rules that must always hold
1. The blank is the right length: every straight, plus each bend's arc along the layer that doesn't
   stretch.
2. An offered sequence makes every bend exactly once, with the face up that folds it the right way.
3. In an offered sequence the sheet never hits the machine or itself, at any moment of any stroke.
   It only touches the punch and the die where they form the bend.
4. A part is called impossible only if every order and orientation runs into something real, and
   I'm told what's in the way. A near miss never counts as a collision.
5. A file with a mistake in it is refused with the reason, and never gets a plan.
