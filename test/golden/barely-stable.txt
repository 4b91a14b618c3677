Barely stable trainer

      Span mm  Area dm²  Mean chord mm  Aspect ratio  Elements left + right
Wing     1979     40.56          208.6           9.7                96 + 96
Tail      540      5.94          111.2           4.9                96 + 96

Neutral point: x = 373.1 mm
Safe balance range: x = 331.4 to 362.6 mm, static margin 20.0% to 5.0%

As built: 660 g, balancing at x = 372.8 mm, static margin 0.1%
TAIL-HEAVY: it's stable, but balances behind its safe range.

Speed m/s  Body °  Elevator °  Throw mm     CL  Sink m/s  Glide ratio
     7.00    1.61       -0.01   -0.0057  0.531      0.41         17.0
    10.00  -1.306       0.016      0.01  0.259      0.93         10.8

Hands-off glide: 7.53 m/s, sinking 0.47 m/s.
To cruise at 10.00 m/s, set the stabilizer at 2.3303°, by raising its leading edge about 0.023 mm.

Stall begins at 4.84 m/s on the wing, 49 mm from the root (5% of the half span).

Nose weight: add 54.6 g at x = 35 mm. The least that reaches the safe range is 20.6 g.

With that change: 714.6 g, balancing at x = 347.0 mm, static margin 12.5%
SAFE: it balances within its safe range.

Speed m/s  Body °  Elevator °  Throw mm     CL  Sink m/s  Glide ratio
     7.00    2.32       -3.36      -1.9  0.575      0.40         17.6
    10.00   -0.96       -1.63      -0.9  0.281      0.87         11.5

Hands-off glide: 35.06 m/s, sinking 33.70 m/s.
To cruise at 10.00 m/s, set the stabilizer at 1.29°, by raising its trailing edge about 2.3 mm.

Stall begins at 5.12 m/s on the wing, 49 mm from the root (5% of the half span).

Lift along the span at 7.00 m/s, the best glide of those speeds
Bars show how much of the section's limit (|) is used: # in this glide, + at the stall.

Wing mm  Chord mm  Lift N/m     cl  Stall cl
   48.5     229.1     4.336  0.631     1.150  ################++++++++++++++| stalls first
  145.1     227.4     4.302  0.631     1.150  ################++++++++++++++|
  240.3     225.6     4.245  0.627     1.144  ################++++++++++++++|
  333.2     223.9     4.162  0.619     1.130  ################+++++++++++++ |
  423.0     222.3     4.049  0.607     1.109  ################+++++++++++++ |
  508.8     220.7     3.895  0.588     1.076  ###############+++++++++++++  |
  590.6     212.8     3.665  0.574     1.054  ###############++++++++++++   |
  667.3     199.1     3.381  0.566     1.046  ###############++++++++++++   |
  737.6     186.7     3.071  0.548     1.022  ##############+++++++++++++   |
  800.6     175.4     2.743  0.521     0.979  ##############++++++++++++    |
  855.8     165.6     2.398  0.482     0.915  #############+++++++++++      |
  902.7     157.3     2.031  0.430     0.823  ###########++++++++++         |
  940.8     150.5     1.634  0.362     0.697  #########+++++++++            |
  969.6     145.4     1.203  0.276     0.534  #######+++++++                |
  989.0     142.0     0.738  0.173     0.337  #####++++                     |
  998.8     140.2     0.249  0.059     0.115  ##+                           |

Tail mm  Chord mm  Lift N/m     cl  Stall cl
   13.2     128.0     0.092  0.024     0.168  #++++++                       |
   39.6     124.1     0.091  0.024     0.172  #++++++                       |
   65.6     120.3     0.089  0.025     0.174  #++++++                       |
   91.0     116.5     0.087  0.025     0.175  #+++++++                      |
  115.4     112.9     0.085  0.025     0.175  #+++++++                      |
  138.8     109.4     0.081  0.025     0.173  #++++++                       |
  160.8     106.2     0.076  0.024     0.168  #++++++                       |
  181.3     103.1     0.071  0.023     0.162  #++++++                       |
  200.1     100.4     0.065  0.022     0.154  #++++++                       |
  216.9      97.9     0.058  0.020     0.142  #+++++                        |
  231.6      95.7     0.051  0.018     0.127  #++++                         |
  244.1      93.8     0.042  0.015     0.110  #++++                         |
  254.2      92.3     0.033  0.012     0.089  #+++                          |
  261.9      91.2     0.024  0.009     0.066  +++                           |
  267.1      90.4     0.015  0.005     0.040  ++                            |
  269.7      90.0     0.005  0.002     0.014  +                             |
