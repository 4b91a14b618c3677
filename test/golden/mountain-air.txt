V-tail in mountain air

      Span mm  Area dm²  Mean chord mm  Aspect ratio  Elements left + right
Wing     1499     23.99          163.3           9.4                96 + 96
Tail      377      3.58           96.4           4.0                60 + 60

Neutral point: x = 350.7 mm
Safe balance range: x = 327.9 to 337.6 mm, static margin 14.0% to 8.0%

As built: 700 g, balancing at x = 346.1 mm, static margin 2.8%
TAIL-HEAVY: it's stable, but balances behind its safe range.

Speed m/s  Body °  Tail °  CL  Sink m/s  Glide ratio
     4.00       -       -   -         -            -  no trim: wing past its cl_max
    5.125       -       -   -         -            -  no trim: wing past its cl_max

Stall begins at 7.93 m/s on the wing, 253 mm from the root (34% of the half span).

Nose weight: add 30.6 g at x = 25 mm. The least that reaches the safe range is 19.2 g.

With that change: 730.6 g, balancing at x = 332.7 mm, static margin 11.0%
SAFE: it balances within its safe range.

Speed m/s  Body °  Tail °  CL  Sink m/s  Glide ratio
     4.00       -       -   -         -            -  no trim: wing past its cl_max
    5.125       -       -   -         -            -  no trim: wing past its cl_max

Stall begins at 8.20 m/s on the wing, 253 mm from the root (34% of the half span).
The tail's travel doesn't reach the angle that holds that speed.

Lift along the span as the stall begins, since none of those speeds trims
Bars show how much of the section's limit (|) is used: # in this glide, + at the stall.

Wing mm  Chord mm  Lift N/m     cl  Stall cl
   36.8     196.1     5.992  1.011     1.011  ############################# |
  110.0     188.3     5.886  1.034     1.034  ##############################|
  182.2     180.6     5.713  1.047     1.047  ##############################|
  252.7     173.0     5.493  1.050     1.050  ##############################| stalls first
  320.7     165.8     5.241  1.046     1.046  ##############################|
  385.6     158.9     4.964  1.034     1.034  ##############################|
  446.8     152.3     4.668  1.014     1.014  ############################# |
  503.7     146.3     4.354  0.985     0.985  ############################  |
  555.7     140.7     4.018  0.944     0.944  ###########################   |
  602.4     135.7     3.653  0.890     0.890  #########################     |
  643.3     131.4     3.249  0.818     0.818  #######################       |
  678.0     127.7     2.792  0.723     0.723  #####################         |
  706.2     124.7     2.271  0.603     0.603  #################             |
  727.5     122.4     1.684  0.455     0.455  #############                 |
  741.9     120.9     1.037  0.284     0.284  ########                      |
  749.1     120.1     0.351  0.097     0.097  ###                           |

Tail mm  Chord mm  Lift N/m     cl  Stall cl
   18.0     111.9     0.464  0.137     0.137  ######                        |
   53.7     105.7     0.469  0.147     0.147  #######                       |
   88.0      99.7     0.471  0.156     0.156  #######                       |
  120.2      94.1     0.461  0.162     0.162  #######                       |
  149.4      89.0     0.438  0.163     0.163  ########                      |
  174.9      84.6     0.398  0.156     0.156  #######                       |
  196.1      80.9     0.340  0.139     0.139  ######                        |
  212.5      78.0     0.262  0.111     0.111  #####                         |
  223.6      76.1     0.165  0.072     0.072  ###                           |
  229.3      75.1     0.057  0.025     0.025  #                             |
