# Notes

## Open questions
None.

## Rules that must always hold
1. A glider that balances behind its neutral point is always labeled unstable.
2. I'm never given a trim setting that stalls part of the wing or the tail, or that my tail can't
   reach.
3. A trim setting holds a steady glide: the air carries the weight, and the nose stays where it is.
4. The left and right halves of a surface have exactly as many elements as each other.
5. Every point of the safe balance range is ahead of the neutral point.
6. If I make the change of nose weight that I'm told to, my glider balances in the safe range. If the
   place is ahead of the range, and taking out some of what's there would do that, I'm told how much.
7. The lift and the neutral point agree with published lifting-surface results.
8. I'm never told to take out more than my design lists at the place for nose weight.
9. A canard whose stall begins on the wing is always warned.
10. A hands-off speed is only given for a stable, steady glide in which nothing is stalled. Setting the
    stabilizer to the printed angle gives me such a glide, within 1% of my cruise speed on the report's
    lattice.
11. I'm never given an elevator angle or a throw that stalls part of the wing or the tail, or that my
    elevator can't reach.
12. A design with no elevator is trimmed by its whole tail, and its report has no throws, hands-off glide
    or cruise.
13. When I'm given a count of pieces, they weigh exactly what the line says.
14. The second table is the one that I'd get by making that change to my masses and running the design
    again.
15. A design with no `nose_weight_piece` gets its nose weight in grams, with no count of pieces.
16. Any tail angle, elevator angle, throw or shim that I'm given flies its speed, with nothing stalled.
17. No report is for fewer than 8 strips on a half span.
18. Surfaces that only touch are never refused as overlapping.

## Other rules
- A glider that balances exactly on its neutral point is unstable. The neutral point is rounded
  forward to 0.1 mm, the safe range inward to 0.1 mm, and the stall speed up to 0.01 m/s.
- A balance point is printed to 0.1 mm, or to 0.001 mm where that would put it on the neutral point
  or on an end of the safe range.
- A design's own lattice is kept only if each surface has 8 strips or more, and it agrees with the fine
  one. Its neutral point has to be within 0.5% of the mean chord, and less than the smallest margin
  behind. At the smallest and the largest margin, its trims have to be within 0.02 in CL and 0.01 in Cm,
  and its stall within 2% in CL, though the fine one may stall sooner in the last 1% of a half span. The
  masses and the speeds play no part.
- The landing approach is flown at 1/1.44 of the CL at which the glider stalls with its smallest margin.
  So a glider that can't fly there gets no safe range, even if it flies further forward.
- The advised nose weight reaches the middle of the safe range, or just its edge if no weight reaches
  the middle. It's rounded up to 0.1 g, or to 0.01 g for a glider under 100 g and 0.001 g under 10 g.
- If that would add more than the glider weighs as built, the least is advised, however large it is.
- What can come out is the sum of the masses at exactly `nose_weight_x`. If that's less than the advice
  would be, but reaches the safe range, all of it is advised, unrounded, and the least is no more than it.
- If it doesn't reach the range, the report gives that sum, the least that would have to come out, and
  the distance from the exact balance point to the range's forward end, rounded up to 0.1 mm. There are
  then no second trims, and the chart is of the glider as built.
- With a `nose_weight_piece`, it's the weight that those rules advise that's rounded, as README.md says.
  So the pieces may weigh more than the glider does. The line that says no whole number of them will do
  only stands under a change of weight, and not where too little can come out.
- The least is never in pieces. It's rounded up as usual, so the pieces can weigh up to 0.1 g less.
- No nose weight is given if `nose_weight_x` isn't ahead of both the balance point and the safe range's
  aft end, or if no whole number of milligrams lands in the range. The report says which.
- A glider with no safe range gets no nose weight, and is told why it has no range.
- A setting's angles have two decimal places, or as many more as make the tail's angle fly its speed, and
  keep the two together within the tail's travel, 45° for the body and the lift limits. The body angle has
  as many as the angle beside it. A listed speed is never rounded.
- A speed that can't be set finely enough has no setting, so it isn't charted.
- A speed that a vertical dive wouldn't reach gets no trim setting.
- The stall speed ignores the limits on the angles, and the report says if it breaks one. A stall
  that begins beyond 60% of the wing's half span is called a tip stall.
- Every strip counts toward the lift limits. A stall whose unrounded place is beyond 99% of its own
  surface's half span, wing or tail, is said to be rough there. That changes no label, range or setting.
- A canard's warning is the last line under each stall on its wing. It changes no label, range or setting.
- The chart of lift is for the glider with its nose weight in place, at the listed speed with the best
  glide ratio. There's none for a glider that stays unstable, or that's stalled at every speed.
- A throw comes from the printed angle. It has one decimal place, or as many more as make it fly its speed,
  and keep the angle that it sets within every limit at the printed body angle. A V-tail's elevator angle
  and throw are measured square to its own panel.
- The hands-off speed is rounded up to 0.01 m/s, and its sink rate is that of the unrounded glide. A glide
  whose CL isn't positive is said to dive, whatever limits it also breaks.
- The stabilizer's angle for a cruise has two decimal places, or as many more as give a hands-off glide
  within 1% of that speed.
- A cruise that needs the stabilizer beyond 45° gets the all-moving tail's reason, "tail out of travel".
- The shim is from `stabilizer_angle` to the printed angle. It has one decimal place, or as many more as
  make it fly the cruise speed. It's left out only if it rounds to 0.0 and the stabilizer as built flies
  that speed. The rest of the report keeps the stabilizer as built.
- An `elevator`, a `cruise_speed` or a `nose_weight_piece` that's `null` counts as left out.
- A design is refused if its wing and tail overlap as seen from above, or it has an unknown field. An
  overlap is measured along x, and one of up to 0.0005 mm counts as touching.
- So is one with a number far outside any model's, such as a length over 100 m or a total mass over a
  tonne. The message gives the range. So is a shape for which the fine lattice has no solution.
