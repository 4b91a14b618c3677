Trainer with a locked elevator

      Span mm  Area dm²  Mean chord mm  Aspect ratio  Elements left + right
Wing     1979     40.56          208.6           9.7                96 + 96
Tail      540      5.94          111.2           4.9                96 + 96

Neutral point: x = 373.1 mm
Safe balance range: none, since its limits are less than 0.1 mm apart

As built: 700 g, balancing at x = 347.0 mm, static margin 12.5%
NOT SAFE: it's stable, but has no safe range to balance in.

Speed m/s  Body °  Elevator °  Throw mm  CL  Sink m/s  Glide ratio
     6.00       -           -         -   -         -            -  no trim: elevator out of travel
     8.00       -           -         -   -         -            -  no trim: elevator out of travel

Hands-off glide: 6.66 m/s, sinking 0.37 m/s.

Stall begins at 5.07 m/s on the wing, 145 mm from the root (15% of the half span).
The elevator's travel doesn't reach the angle that holds that speed.

Nose weight: none helps without a safe range.

Lift along the span as the stall begins, since none of those speeds trims
Bars show how much of the section's limit (|) is used: # in this glide, + at the stall.

Wing mm  Chord mm  Lift N/m     cl  Stall cl
   48.5     229.1     4.146  1.150     1.150  ##############################|
  145.1     227.4     4.115  1.150     1.150  ##############################| stalls first
  240.3     225.6     4.061  1.144     1.144  ##############################|
  333.2     223.9     3.984  1.130     1.130  ############################# |
  423.0     222.3     3.879  1.109     1.109  ############################# |
  508.8     220.7     3.737  1.076     1.076  ############################  |
  590.6     212.8     3.528  1.054     1.054  ###########################   |
  667.3     199.1     3.277  1.046     1.046  ###########################   |
  737.6     186.7     3.001  1.022     1.022  ###########################   |
  800.6     175.4     2.704  0.979     0.979  ##########################    |
  855.8     165.6     2.385  0.915     0.915  ########################      |
  902.7     157.3     2.037  0.823     0.823  #####################         |
  940.8     150.5     1.651  0.697     0.697  ##################            |
  969.6     145.4     1.223  0.534     0.534  ##############                |
  989.0     142.0     0.753  0.337     0.337  #########                     |
  998.8     140.2     0.255  0.115     0.115  ###                           |

Tail mm  Chord mm  Lift N/m     cl  Stall cl
   13.2     128.0     0.325  0.162     0.162  #######                       |
   39.6     124.1     0.322  0.165     0.165  #######                       |
   65.6     120.3     0.316  0.167     0.167  #######                       |
   91.0     116.5     0.309  0.168     0.168  #######                       |
  115.4     112.9     0.299  0.168     0.168  #######                       |
  138.8     109.4     0.285  0.166     0.166  #######                       |
  160.8     106.2     0.270  0.162     0.162  #######                       |
  181.3     103.1     0.253  0.156     0.156  #######                       |
  200.1     100.4     0.233  0.148     0.148  ######                        |
  216.9      97.9     0.210  0.136     0.136  ######                        |
  231.6      95.7     0.184  0.122     0.122  #####                         |
  244.1      93.8     0.155  0.105     0.105  #####                         |
  254.2      92.3     0.124  0.085     0.085  ####                          |
  261.9      91.2     0.090  0.063     0.063  ###                           |
  267.1      90.4     0.055  0.039     0.039  ##                            |
  269.7      90.0     0.018  0.013     0.013  #                             |
