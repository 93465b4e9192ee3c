Shifting bottleneck report. Times are minutes:seconds.
One more arm should help most at Weld.

== All products and shifts ==
Main bottleneck: Weld.
For 10:00 of its time as the bottleneck, it was down or being changed over.
Scheduled 110:00, of which 0:00 had no bottleneck.
For 3:00, at least one station was unlogged and couldn't be compared.

Station  Rank  Bottleneck  Share   Sole  Shifting  Runner-up
Weld        1       80:00  72.7%  66:00     14:00       0:00
Pack        2       28:00  25.5%  28:00      0:00       6:00
Load        3        2:00   1.8%   2:00      0:00       8:00

Station  Working  Waiting  Blocked  Down  Changeover  Unlogged  |   Lost  Held up
Load       56:00     0:00    51:00  0:00        0:00      3:00  |  51:00    51:00
Weld       80:00     2:00    18:00  6:00        4:00      0:00  |  30:00    20:00
Pack       61:30    48:30     0:00  0:00        0:00      0:00  |  48:30    48:30

== Product Hinge, all shifts ==
Main bottleneck: Weld.
For 6:00 of its time as the bottleneck, it was down or being changed over.
Scheduled 70:00, of which 0:00 had no bottleneck.

Station  Rank  Bottleneck  Share   Sole  Shifting  Runner-up
Weld        1       68:00  97.1%  60:00      8:00       0:00
Load        2        2:00   2.9%   2:00      0:00       8:00
Pack        -        0:00   0.0%   0:00      0:00       0:00

Station  Working  Waiting  Blocked  Down  Changeover  Unlogged  |   Lost  Held up
Load       38:00     0:00    32:00  0:00        0:00      0:00  |  32:00    32:00
Weld       62:00     2:00     0:00  6:00        0:00      0:00  |   8:00     2:00
Pack       27:30    42:30     0:00  0:00        0:00      0:00  |  42:30    42:30

== Product Bracket, all shifts ==
Main bottleneck: Pack.
Scheduled 40:00, of which 0:00 had no bottleneck.
For 3:00, at least one station was unlogged and couldn't be compared.

Station  Rank  Bottleneck  Share   Sole  Shifting  Runner-up
Pack        1       28:00  70.0%  28:00      0:00       6:00
Weld        2       12:00  30.0%   6:00      6:00       0:00
Load        -        0:00   0.0%   0:00      0:00       0:00

Station  Working  Waiting  Blocked  Down  Changeover  Unlogged  |   Lost  Held up
Load       18:00     0:00    19:00  0:00        0:00      3:00  |  19:00    19:00
Weld       18:00     0:00    18:00  0:00        4:00      0:00  |  22:00    18:00
Pack       34:00     6:00     0:00  0:00        0:00      0:00  |   6:00     6:00

== All products, shift Day ==
Main bottleneck: Weld.
For 6:00 of its time as the bottleneck, it was down or being changed over.
Scheduled 50:00, of which 0:00 had no bottleneck.

Station  Rank  Bottleneck  Share   Sole  Shifting  Runner-up
Weld        1       48:00  96.0%  40:00      8:00       0:00
Load        2        2:00   4.0%   2:00      0:00       8:00
Pack        -        0:00   0.0%   0:00      0:00       0:00

Station  Working  Waiting  Blocked  Down  Changeover  Unlogged  |   Lost  Held up
Load       28:00     0:00    22:00  0:00        0:00      0:00  |  22:00    22:00
Weld       42:00     2:00     0:00  6:00        0:00      0:00  |   8:00     2:00
Pack       17:30    32:30     0:00  0:00        0:00      0:00  |  32:30    32:30

== All products, shift Evening ==
Main bottleneck: Weld.
For 4:00 of its time as the bottleneck, it was down or being changed over.
Scheduled 60:00, of which 0:00 had no bottleneck.
For 3:00, at least one station was unlogged and couldn't be compared.

Station  Rank  Bottleneck  Share   Sole  Shifting  Runner-up
Weld        1       32:00  53.3%  26:00      6:00       0:00
Pack        2       28:00  46.7%  28:00      0:00       6:00
Load        -        0:00   0.0%   0:00      0:00       0:00

Station  Working  Waiting  Blocked  Down  Changeover  Unlogged  |   Lost  Held up
Load       28:00     0:00    29:00  0:00        0:00      3:00  |  29:00    29:00
Weld       38:00     0:00    18:00  0:00        4:00      0:00  |  22:00    18:00
Pack       44:00    16:00     0:00  0:00        0:00      0:00  |  16:00    16:00

== Product Hinge, shift Day ==
Main bottleneck: Weld.
For 6:00 of its time as the bottleneck, it was down or being changed over.
Scheduled 50:00, of which 0:00 had no bottleneck.

Station  Rank  Bottleneck  Share   Sole  Shifting  Runner-up
Weld        1       48:00  96.0%  40:00      8:00       0:00
Load        2        2:00   4.0%   2:00      0:00       8:00
Pack        -        0:00   0.0%   0:00      0:00       0:00

Station  Working  Waiting  Blocked  Down  Changeover  Unlogged  |   Lost  Held up
Load       28:00     0:00    22:00  0:00        0:00      0:00  |  22:00    22:00
Weld       42:00     2:00     0:00  6:00        0:00      0:00  |   8:00     2:00
Pack       17:30    32:30     0:00  0:00        0:00      0:00  |  32:30    32:30

== Product Hinge, shift Evening ==
Main bottleneck: Weld.
Scheduled 20:00, of which 0:00 had no bottleneck.

Station  Rank  Bottleneck   Share   Sole  Shifting  Runner-up
Weld        1       20:00  100.0%  20:00      0:00       0:00
Load        -        0:00    0.0%   0:00      0:00       0:00
Pack        -        0:00    0.0%   0:00      0:00       0:00

Station  Working  Waiting  Blocked  Down  Changeover  Unlogged  |   Lost  Held up
Load       10:00     0:00    10:00  0:00        0:00      0:00  |  10:00    10:00
Weld       20:00     0:00     0:00  0:00        0:00      0:00  |   0:00     0:00
Pack       10:00    10:00     0:00  0:00        0:00      0:00  |  10:00    10:00

== Product Bracket, shift Evening ==
Main bottleneck: Pack.
Scheduled 40:00, of which 0:00 had no bottleneck.
For 3:00, at least one station was unlogged and couldn't be compared.

Station  Rank  Bottleneck  Share   Sole  Shifting  Runner-up
Pack        1       28:00  70.0%  28:00      0:00       6:00
Weld        2       12:00  30.0%   6:00      6:00       0:00
Load        -        0:00   0.0%   0:00      0:00       0:00

Station  Working  Waiting  Blocked  Down  Changeover  Unlogged  |   Lost  Held up
Load       18:00     0:00    19:00  0:00        0:00      3:00  |  19:00    19:00
Weld       18:00     0:00    18:00  0:00        4:00      0:00  |  22:00    18:00
Pack       34:00     6:00     0:00  0:00        0:00      0:00  |   6:00     6:00
