An order of 200 panels, with 60 units of work on each.
Tried 720 lineups. That isn't every order of the crew.
A larger --tries may find a better one.

      lineup, first to last                        time  per hour
  1   P2,P6,P5,P4,P8,P3,A1,A2,A3,A4,P1,P7   17h 30m 55s    11.419  ████████████████
  2   P2,P6,P5,P4,P8,P3,A4,A2,A3,A1,P1,P7   17h 30m 55s    11.419  ████████████████
   …
115*  P2,P4,P6,P8,P1,P3,P5,A1,A2,A3,A4,P7   18h 26m 36s    10.844  ███████████████▏
   …
720   P2,A1,A2,A3,A4,P4,P6,P7,P1,P3,P5,P8  122h 51m 12s     1.628  ██▎
* slowest first

Recommended: P2,P6,P5,P4,P8,P3,A1,A2,A3,A4,P1,P7, at 11.419 panels an hour.
It ties with 2 other lineups.
That's 601.4% more than the worst in the ranking.

Each row is a panel, and each band on it is one painter's work, marked with
their initial. [==] is a step that can't be interrupted.

RECOMMENDED: P2,P6,P5,P4,P8,P3,A1,A2,A3,A4,P1,P7
The handovers settle: in the second half of the order, each stays within 4 units.
From panel 15 on, they repeat every 4 panels.

       |priming|outlining    |coloring                 |lacquering
panel  [==][==]········································[==][==][==]  interval
    1  P▒▒▒▒▒▒▒▒▒▒▒▒▒▒▒▒▒▒▒▒▒P█████████████████████████████████████   34m 48s
    2  P░░░░░░░░░░░░░░P▒▒▒▒▒▒P▓▓▓▓▓▓▓▓▓P███████████████████████████   12m 36s
    …
  200  P▒▒▒P▓▓▓P███P░░P▒▒▒▒▒▒A██████A░░░░░░░░A▒▒▒▒▒▒▒P▓▓▓▓▓P███████    6m 28s

Output over the order, 4 panels to a bar (█ is 14.343 an hour):
▂█▇▇▇▇▇▇▇▇▇▇▇▇▇▇▇▇▇▇▇▇▇▇▇▇▇▇▇▇▇▇▇▇▇▇▇▇▇▇▇▇▇▇▇▇▇▇▇▇

   painter  of the work  painting  walking  waiting  hands over at
░  P2              0.1%      1.3%     0.0%    98.7%  unit 0
▒  P6              6.5%     92.8%     1.2%     6.0%  unit 4
▓  P5              8.3%     59.7%     1.6%    38.8%  units 8 to 10
█  P4              5.0%     83.1%     0.9%    16.0%  unit 12
░  P8              7.5%     90.1%     1.4%     8.5%  units 15 to 18
▒  P3              9.3%     88.7%     1.7%     9.6%  unit 22
▓  A1              0.1%      0.9%     0.0%    99.1%  unit 22
█  A2             13.1%     74.7%     2.5%    22.8%  units 28 to 32
░  A3             14.8%     84.3%     2.8%    12.9%  units 38 to 40
▒  A4             13.5%     76.8%     2.5%    20.6%  units 46 to 48
▓  P1              8.0%     94.3%     1.5%     4.2%  unit 52
█  P7             13.9%     68.7%     2.6%    28.7%  the end

RANKED LAST: P2,A1,A2,A3,A4,P4,P6,P7,P1,P3,P5,P8
The handovers settle: in the second half of the order, none of them moves.
From panel 4 on, they are the same for every panel.

       |priming|outlining    |coloring                 |lacquering
panel  [==][==]········································[==][==][==]    interval
    1  P░░░░░░░░░░░░░░░░░░░░░P█████████████████████████████████████  1h 16m 12s
    2  P░░░░░░░░░░░░░░░░░░░░░P▓▓▓▓▓P███████████████████████████████     34m 10s
    …
  200  P░░░░░░░░░░░░░░░░░░░░░P▓▓▓P█████████████████████████████████     36m 40s

Output over the order, 4 panels to a bar (█ is 1.637 an hour):
▆█████████████████████████████████████████████████

   painter  of the work  painting  walking  waiting  hands over at
░  P2             36.7%     98.5%     1.0%     0.5%  unit 22
▒  A1              0.0%      0.0%     0.0%   100.0%  unit 22
▓  A2              0.0%      0.0%     0.0%   100.0%  unit 22
█  A3              0.0%      0.0%     0.0%   100.0%  unit 22
░  A4              0.0%      0.0%     0.0%   100.0%  unit 22
▒  P4              0.0%      0.0%     0.0%   100.0%  unit 22
▓  P6              0.0%      0.0%     0.0%   100.0%  unit 22
█  P7              0.0%      0.0%     0.0%   100.0%  unit 22
░  P1              0.0%      0.0%     0.0%   100.0%  unit 22
▒  P3              0.0%      0.0%     0.0%   100.0%  unit 22
▓  P5              6.6%      6.8%     0.2%    93.0%  unit 26
█  P8             56.7%     96.9%     1.5%     1.6%  the end
