# Notes

## Open questions
- **What is the tail angle?** SPEC.md speaks of tail angles and the tail's travel, and of no
  elevator. So the whole tail pitches, as an all-moving tail or a shimmed one does.
- **What makes a balance point safe?** SPEC.md doesn't say. Here it needs a static margin of 5% to
  20% of the wing's mean chord, which a design may change, and a tail that can hold a landing
  approach at about 1.2 times the stall speed.
- **Does an unstable glider get trim settings?** It has angles at which the forces cancel, but it
  won't stay at them. So it gets none, and the report trims it with its nose weight in place.

## Rules that must always hold
1. A glider that balances behind its neutral point is always labeled unstable.
2. I'm never given a trim setting that stalls part of the wing or the tail, or that my tail can't
   reach.
3. A trim setting holds a steady glide: the air carries the weight, and the nose stays where it is.
4. The left and right halves of a surface have exactly as many elements as each other.
5. Every point of the safe balance range is ahead of the neutral point.
6. If I add the nose weight that I'm told to, my glider balances in the safe range.
7. The lift and the neutral point agree with published lifting-surface results.
