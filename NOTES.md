# Notes

## Rules that must always hold
1. A glider that balances behind its neutral point is always labeled unstable.
2. Any tail angle, elevator angle, throw or shim that I'm given holds a steady glide at its speed: the air
   carries the weight, and the nose stays where it is. It never stalls part of the wing or the tail, and
   my tail or my elevator can reach it.
3. A hands-off speed is only given for a stable, steady glide in which nothing is stalled. Setting the
   stabilizer to the printed angle gives me such a glide, within 1% of my cruise speed on the report's
   lattice.
4. Every point of the safe balance range is ahead of the neutral point.
5. If I make the change of nose weight that I'm told to, my glider balances in the safe range, and the
   second table is the one that I'd get by running the design again.
6. I'm never told to take out more than my design lists at the place for nose weight. If that place is
   ahead of the range, and taking out some of what's there would reach the range, I'm told how much.
7. When I'm given a count of pieces, they weigh exactly what the line says.
8. A canard whose stall begins on the wing is always warned.
9. The left and right halves of a surface have exactly as many elements as each other, and never fewer
   than 8 strips.
10. The lift and the neutral point agree with published lifting-surface results.
11. Surfaces that only touch are never refused as overlapping.

## Other rules
### The design
- An `elevator`, a `cruise_speed` or a `nose_weight_piece` that's `null` counts as left out.
- A design is refused if it has an unknown field, or a shape for which the fine lattice has no solution.
- So is one with a number far outside any model's, such as a length over 100 m or a total mass over a
  tonne. The message gives the range.
- An overlap of the wing and the tail is measured along x, and one of up to 0.0005 mm counts as touching.

### The lattice
- To agree with the fine lattice, a design's own has to put the neutral point within 0.5% of the mean
  chord, and less than the smallest margin behind. At the smallest and the largest margin, its trims have
  to be within 0.02 in CL and 0.01 in Cm, and its stall within 2% in CL, though the fine one may stall
  sooner in the last 1% of a half span. The masses and the speeds play no part.

### Balance
- The safe range is rounded inward to 0.1 mm.
- A balance point is printed to 0.1 mm, or to 0.001 mm where that would put it on the neutral point
  or on an end of the safe range.
- The landing approach is flown at 1/1.44 of the CL at which the glider stalls with its smallest margin.
  So a glider that can't fly there gets no safe range, even if it flies further forward.
- A glider with no safe range is told why it has none.

### Nose weight
- The advised nose weight reaches the middle of the safe range, or just its edge if no weight reaches
  the middle. It's rounded up to 0.1 g, or to 0.01 g for a glider under 100 g and 0.001 g under 10 g.
- If that would add more than the glider weighs as built, the least is advised, however large it is.
- If less can come out than the advice would be, but that reaches the safe range, all of it is advised,
  unrounded, and the least is no more than it.
- If it doesn't reach the range, the report gives what can come out, the least that would have to, and
  the distance from the exact balance point to the range's forward end, rounded up to 0.1 mm. There are
  then no second trims, and the chart is of the glider as built.
- Rounding to pieces comes after those rules, so the pieces may weigh more than the glider does. The least
  is rounded up as usual, so the pieces can weigh up to 0.1 g less than it.
- The line that says no whole number of pieces will do only stands under a change of weight, and not
  where too little can come out.
- No nose weight is given if `nose_weight_x` isn't ahead of both the balance point and the safe range's
  aft end, or if no whole number of milligrams lands in the range. The report says which.

### Settings
- A setting's angles have two decimal places, or as many more as make the tail's angle fly its speed, and
  keep the two together within the tail's travel, 45° for the body and the lift limits. The body angle has
  as many as the angle beside it. A listed speed is never rounded.
- A speed that a vertical dive wouldn't reach gets no trim setting.
- A throw comes from the printed angle. It has one decimal place, or as many more as make it fly its speed,
  and keep the angle that it sets within every limit at the printed body angle. A V-tail's elevator angle
  and throw are measured square to its own panel.
- The hands-off speed is rounded up to 0.01 m/s, and its sink rate is that of the unrounded glide. A glide
  whose CL isn't positive is said to dive, whatever limits it also breaks.
- The stabilizer's angle for a cruise has two decimal places, or as many more as rule 3 needs. A cruise
  that needs it beyond 45° gets the all-moving tail's reason, "tail out of travel".
- The shim is from `stabilizer_angle` to the printed angle. It has one decimal place, or as many more as
  make it fly the cruise speed. It's left out only if it rounds to 0.0 and the stabilizer as built flies
  that speed.

### Stalls and the chart
- The stall speed is rounded up to 0.01 m/s. It ignores the limits on the angles, and the report says if
  it breaks one.
- A stall that begins beyond 60% of the wing's half span is called a tip stall. It's a stall's unrounded
  place that decides whether it's in the last 1% of its half span.
- A canard's warning is the last line under each stall on its wing. No warning changes a label, a range or
  a setting.
- The chart of lift is for the glider with its nose weight in place, at the speed with the best glide ratio
  of those that get a setting. There's none for a glider that stays unstable, or that's stalled at every
  speed.
