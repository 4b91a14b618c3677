Trainer with tight margins

      Span mm  Area dm²  Mean chord mm  Aspect ratio  Elements left + right
Wing     1979     40.56          208.6           9.7                96 + 96
Tail      540      5.94          111.2           4.9                96 + 96

Neutral point: x = 373.1 mm
Safe balance range: x = 362.6 to 362.6 mm, static margin 5.0% to 5.0%

As built: 660 g, balancing at x = 368.3 mm, static margin 2.3%
TAIL-HEAVY: it's stable, but balances behind its safe range.

Speed m/s  Body °  Tail °     CL  Sink m/s  Glide ratio
     6.00    3.73    1.84  0.723      0.33         18.4
     8.00    0.30    2.06  0.406      0.54         14.9

Stall begins at 4.86 m/s on the wing, 49 mm from the root (5% of the half span).

Nose weight: none at x = 35 mm lands in the safe range, in steps of 0.001 g up to a tonne in all.

Lift along the span at 6.00 m/s, the best glide of those speeds
Bars show how much of the section's limit (|) is used: # in this glide, + at the stall.

Wing mm  Chord mm  Lift N/m     cl  Stall cl
   48.5     229.1     3.856  0.763     1.150  ####################++++++++++| stalls first
  145.1     227.4     3.826  0.763     1.150  ####################++++++++++|
  240.3     225.6     3.775  0.759     1.144  ####################++++++++++|
  333.2     223.9     3.702  0.750     1.130  ####################+++++++++ |
  423.0     222.3     3.602  0.735     1.108  ###################++++++++++ |
  508.8     220.7     3.466  0.712     1.075  ###################+++++++++  |
  590.6     212.8     3.265  0.696     1.053  ##################+++++++++   |
  667.3     199.1     3.020  0.688     1.045  ##################+++++++++   |
  737.6     186.7     2.751  0.668     1.021  #################++++++++++   |
  800.6     175.4     2.466  0.637     0.978  #################+++++++++    |
  855.8     165.6     2.163  0.592     0.914  ###############+++++++++      |
  902.7     157.3     1.837  0.530     0.822  ##############+++++++         |
  940.8     150.5     1.483  0.447     0.696  ############++++++            |
  969.6     145.4     1.094  0.341     0.534  #########+++++                |
  989.0     142.0     0.672  0.215     0.337  ######+++                     |
  998.8     140.2     0.227  0.073     0.115  ##+                           |

Tail mm  Chord mm  Lift N/m     cl  Stall cl
   13.2     128.0     0.592  0.210     0.396  #########++++++++             |
   39.6     124.1     0.586  0.214     0.404  #########++++++++             |
   65.6     120.3     0.576  0.217     0.410  #########+++++++++            |
   91.0     116.5     0.561  0.218     0.413  #########+++++++++            |
  115.4     112.9     0.543  0.218     0.412  #########+++++++++            |
  138.8     109.4     0.519  0.215     0.406  #########++++++++             |
  160.8     106.2     0.492  0.210     0.397  #########++++++++             |
  181.3     103.1     0.460  0.202     0.382  #########+++++++              |
  200.1     100.4     0.424  0.192     0.362  ########++++++++              |
  216.9      97.9     0.383  0.177     0.335  ########++++++                |
  231.6      95.7     0.336  0.159     0.301  #######++++++                 |
  244.1      93.8     0.284  0.137     0.260  ######+++++                   |
  254.2      92.3     0.227  0.112     0.211  #####++++                     |
  261.9      91.2     0.166  0.082     0.156  ####+++                       |
  267.1      90.4     0.101  0.051     0.096  ##++                          |
  269.7      90.0     0.034  0.017     0.032  #                             |
