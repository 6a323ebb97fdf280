An order of 4 panels, with 10 units of work on each.
Tried 2 lineups. That isn't every order of the crew.

    lineup, first to last    time  per hour
1   Asha,Chandra           3m 18s    72.727  ████████████████
2   Asha,Bilal,Chandra     3m 28s    69.231  ███████████████▏

Recommended: Asha,Chandra, at 72.727 panels an hour.
That's 5.1% more than the worst in the ranking.

Each row is a panel, and each band on it is one painter's work, marked with
their initial. [==] is a step that can't be interrupted.

RECOMMENDED: Asha,Chandra
The order is too short to judge the handovers.

       |priming                |coloring               |lacquering
panel  [==========][==========]························[==========]  interval
    1  C▒▒▒▒▒▒▒▒▒▒▒▒▒▒▒▒▒▒▒▒▒▒▒▒▒▒▒▒▒▒▒▒▒▒▒▒▒▒▒▒▒▒▒▒▒▒▒▒▒▒▒▒▒▒▒▒▒▒▒    1m 00s
    2  A░░░░░░░░░░░░░░░░░░░░░░░░░░░░░░░░░░░C▒▒▒▒▒▒▒▒▒▒▒▒▒▒▒▒▒▒▒▒▒▒▒    0m 36s
    3  A░░░░░░░░░░░░░░░░░░░░░░░C▒▒▒▒▒▒▒▒▒▒▒▒▒▒▒▒▒▒▒▒▒▒▒▒▒▒▒▒▒▒▒▒▒▒▒    0m 58s
    4  A░░░░░░░░░░░░░░░░░░░░░░░C▒▒▒▒▒▒▒▒▒▒▒▒▒▒▒▒▒▒▒▒▒▒▒▒▒▒▒▒▒▒▒▒▒▒▒    0m 44s

Output over the order, 1 panel to a bar (█ is 100.000 an hour):
▅█▅▇

   painter  of the work  painting  walking  waiting  hands over at
░  Asha           35.0%     70.7%     5.1%    24.2%  unit 4
▒  Chandra        65.0%     78.8%     8.1%    13.1%  the end

RANKED LAST: Asha,Bilal,Chandra
The order is too short to judge the handovers.

       |priming                |coloring               |lacquering
panel  [==========][==========]························[==========]  interval
    1  A░░░░░░░░░░░░░░░░░░░░░░░C▓▓▓▓▓▓▓▓▓▓▓▓▓▓▓▓▓▓▓▓▓▓▓▓▓▓▓▓▓▓▓▓▓▓▓    1m 16s
    2  A░░░░░░░░░░░░░░░░░░░░░░░C▓▓▓▓▓▓▓▓▓▓▓▓▓▓▓▓▓▓▓▓▓▓▓▓▓▓▓▓▓▓▓▓▓▓▓    0m 44s
    3  A░░░░░░░░░░░░░░░░░░░░░░░C▓▓▓▓▓▓▓▓▓▓▓▓▓▓▓▓▓▓▓▓▓▓▓▓▓▓▓▓▓▓▓▓▓▓▓    0m 44s
    4  A░░░░░░░░░░░░░░░░░░░░░░░C▓▓▓▓▓▓▓▓▓▓▓▓▓▓▓▓▓▓▓▓▓▓▓▓▓▓▓▓▓▓▓▓▓▓▓    0m 44s

Output over the order, 1 panel to a bar (█ is 81.818 an hour):
▅███

   painter  of the work  painting  walking  waiting  hands over at
░  Asha           40.0%     76.9%     5.8%    17.3%  unit 4
▒  Bilal           0.0%      0.0%     0.0%   100.0%  unit 4
▓  Chandra        60.0%     69.2%     8.7%    22.1%  the end
