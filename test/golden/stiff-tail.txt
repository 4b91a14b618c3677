Trainer with a stiff tail

      Span mm  Area dm²  Mean chord mm  Aspect ratio  Elements left + right
Wing     1979     40.56          208.6           9.7                96 + 96
Tail      540      5.94          111.2           4.9                96 + 96

Neutral point: x = 373.1 mm
Safe balance range: none, since a landing approach can't be trimmed: tail out of travel

As built: 660 g, balancing at x = 368.3 mm, static margin 2.3%
NOT SAFE: it's stable, but has no safe range to balance in.

Speed m/s  Body °  Tail °     CL  Sink m/s  Glide ratio
     5.50       -       -      -         -            -  no trim: tail out of travel
     7.00       -       -      -         -            -  no trim: tail out of travel
    10.00   -1.29    2.16  0.259      0.93         10.8
    20.00   -3.43    2.30  0.061      6.80          2.8

Stall begins at 4.86 m/s on the wing, 49 mm from the root (5% of the half span).
The tail's travel doesn't reach the angle that holds that speed.

Nose weight: none helps without a safe range.

Lift along the span at 10.00 m/s, the best glide of those speeds
Bars show how much of the section's limit (|) is used: # in this glide, + at the stall.

Wing mm  Chord mm  Lift N/m     cl  Stall cl
   48.5     229.1     4.146  0.295     1.150  ########++++++++++++++++++++++| stalls first
  145.1     227.4     4.113  0.295     1.150  ########++++++++++++++++++++++|
  240.3     225.6     4.054  0.293     1.144  ########++++++++++++++++++++++|
  333.2     223.9     3.970  0.289     1.130  ########+++++++++++++++++++++ |
  423.0     222.3     3.853  0.283     1.108  #######++++++++++++++++++++++ |
  508.8     220.7     3.691  0.273     1.075  #######+++++++++++++++++++++  |
  590.6     212.8     3.443  0.264     1.053  #######++++++++++++++++++++   |
  667.3     199.1     3.122  0.256     1.045  #######++++++++++++++++++++   |
  737.6     186.7     2.774  0.243     1.021  ######+++++++++++++++++++++   |
  800.6     175.4     2.417  0.225     0.978  ######++++++++++++++++++++    |
  855.8     165.6     2.059  0.203     0.914  #####+++++++++++++++++++      |
  902.7     157.3     1.700  0.176     0.822  #####++++++++++++++++         |
  940.8     150.5     1.337  0.145     0.696  ####++++++++++++++            |
  969.6     145.4     0.966  0.108     0.534  ###+++++++++++                |
  989.0     142.0     0.585  0.067     0.337  ##+++++++                     |
  998.8     140.2     0.196  0.023     0.115  #++                           |

Tail mm  Chord mm  Lift N/m      cl  Stall cl
   13.2     128.0    -0.123  -0.016     0.396  #++++++++++++++++             |
   39.6     124.1    -0.122  -0.016     0.404  #++++++++++++++++             |
   65.6     120.3    -0.120  -0.016     0.410  #+++++++++++++++++            |
   91.0     116.5    -0.116  -0.016     0.413  #+++++++++++++++++            |
  115.4     112.9    -0.112  -0.016     0.412  #+++++++++++++++++            |
  138.8     109.4    -0.108  -0.016     0.406  #++++++++++++++++             |
  160.8     106.2    -0.103  -0.016     0.397  #++++++++++++++++             |
  181.3     103.1    -0.097  -0.015     0.382  #+++++++++++++++              |
  200.1     100.4    -0.089  -0.015     0.362  #+++++++++++++++              |
  216.9      97.9    -0.081  -0.014     0.335  #+++++++++++++                |
  231.6      95.7    -0.072  -0.012     0.301  #++++++++++++                 |
  244.1      93.8    -0.062  -0.011     0.260  +++++++++++                   |
  254.2      92.3    -0.050  -0.009     0.211  +++++++++                     |
  261.9      91.2    -0.037  -0.007     0.156  +++++++                       |
  267.1      90.4    -0.023  -0.004     0.096  ++++                          |
  269.7      90.0    -0.008  -0.001     0.032  +                             |
