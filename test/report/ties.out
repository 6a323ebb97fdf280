An order of 2 panels, with 6 units of work on each.
Tried 24 lineups. That's every order of the crew.

     lineup, first to last        time  per hour
 1*  Dawood,Bilal,Asha,Chandra  2m 00s    60.000  ████████████████
 2   Bilal,Dawood,Asha,Chandra  2m 00s    60.000  ████████████████
 3   Dawood,Asha,Bilal,Chandra  2m 00s    60.000  ████████████████
 4   Dawood,Bilal,Chandra,Asha  2m 00s    60.000  ████████████████
 5   Bilal,Asha,Dawood,Chandra  2m 00s    60.000  ████████████████
 6   Bilal,Dawood,Chandra,Asha  2m 00s    60.000  ████████████████
 7   Asha,Dawood,Bilal,Chandra  2m 00s    60.000  ████████████████
 8   Dawood,Chandra,Bilal,Asha  2m 00s    60.000  ████████████████
 9   Asha,Bilal,Dawood,Chandra  2m 00s    60.000  ████████████████
10   Bilal,Chandra,Dawood,Asha  2m 00s    60.000  ████████████████
11   Chandra,Dawood,Bilal,Asha  2m 00s    60.000  ████████████████
12   Chandra,Bilal,Dawood,Asha  2m 00s    60.000  ████████████████
13   Dawood,Asha,Chandra,Bilal  4m 00s    30.000  ████████
14   Asha,Dawood,Chandra,Bilal  4m 00s    30.000  ████████
15   Dawood,Chandra,Asha,Bilal  4m 00s    30.000  ████████
16   Asha,Chandra,Dawood,Bilal  4m 00s    30.000  ████████
17   Chandra,Dawood,Asha,Bilal  4m 00s    30.000  ████████
18   Chandra,Asha,Dawood,Bilal  4m 00s    30.000  ████████
19   Bilal,Asha,Chandra,Dawood  6m 00s    20.000  █████▎
20   Asha,Bilal,Chandra,Dawood  6m 00s    20.000  █████▎
21   Bilal,Chandra,Asha,Dawood  6m 00s    20.000  █████▎
22   Asha,Chandra,Bilal,Dawood  6m 00s    20.000  █████▎
23   Chandra,Bilal,Asha,Dawood  6m 00s    20.000  █████▎
24   Chandra,Asha,Bilal,Dawood  6m 00s    20.000  █████▎
* slowest first

Recommended: Dawood,Bilal,Asha,Chandra, at 60.000 panels an hour.
It ties with 11 other lineups.
That's 200.0% more than the worst in the ranking.

Each row is a panel, and each band on it is one painter's work, marked with
their initial. [==] is a step that can't be interrupted.

RECOMMENDED: Dawood,Bilal,Asha,Chandra
The order is too short to judge the handovers.

       |lacquering
panel  [==========================================================]  interval
    1  C███████████████████████████████████████████████████████████    1m 00s
    2  C███████████████████████████████████████████████████████████    1m 00s

Output over the order, 1 panel to a bar (█ is 60.000 an hour):
██

   painter  of the work  painting  walking  waiting  hands over at
░  Dawood          0.0%      0.0%     0.0%   100.0%  unit 0
▒  Bilal           0.0%      0.0%     0.0%   100.0%  unit 0
▓  Asha            0.0%      0.0%     0.0%   100.0%  unit 0
█  Chandra       100.0%    100.0%     0.0%     0.0%  the end

RANKED LAST: Chandra,Asha,Bilal,Dawood
The order is too short to judge the handovers.

       |lacquering
panel  [==========================================================]  interval
    1  D███████████████████████████████████████████████████████████    3m 00s
    2  D███████████████████████████████████████████████████████████    3m 00s

Output over the order, 1 panel to a bar (█ is 20.000 an hour):
██

   painter  of the work  painting  walking  waiting  hands over at
░  Chandra         0.0%      0.0%     0.0%   100.0%  unit 0
▒  Asha            0.0%      0.0%     0.0%   100.0%  unit 0
▓  Bilal           0.0%      0.0%     0.0%   100.0%  unit 0
█  Dawood        100.0%    100.0%     0.0%     0.0%  the end
