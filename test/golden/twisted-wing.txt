Trainer with a twisted wing

      Span mm  Area dm²  Mean chord mm  Aspect ratio  Elements left + right
Wing     1979     40.56          208.6           9.7                96 + 96
Tail      540      5.94          111.2           4.9                96 + 96

Neutral point: x = 373.1 mm
Safe balance range: none, since at the smallest margin, part of the wing or the tail is stalled at every speed

As built: 700 g, balancing at x = 347.0 mm, static margin 12.5%
NOT SAFE: it's stable, but has no safe range to balance in.

Speed m/s  Body °  Tail °  CL  Sink m/s  Glide ratio
     7.00       -       -   -         -            -  no trim: wing past its cl_max
    10.00       -       -   -         -            -  no trim: wing past its cl_min
    14.00       -       -   -         -            -  no trim: wing past its cl_min

Part of the wing or the tail is stalled at every speed.

Nose weight: none helps without a safe range.
