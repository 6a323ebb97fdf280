An order of 200 panels, with 60 units of work on each.
Tried 120 lineups. That's every order of the crew.

      lineup, first to last                  time  per hour
  1   Chandra,Bilal,Esha,Asha,Dawood  36h 01m 38s     5.551  ████████████████
  2   Asha,Bilal,Esha,Chandra,Dawood  36h 05m 01s     5.543  ███████████████▉
   …
 35*  Dawood,Bilal,Asha,Esha,Chandra  45h 25m 03s     4.404  ████████████▋
   …
120   Esha,Chandra,Asha,Dawood,Bilal  56h 00m 55s     3.570  ██████████▎
* slowest first

Recommended: Chandra,Bilal,Esha,Asha,Dawood, at 5.551 panels an hour.
That's 55.5% more than the worst in the ranking.

Each row is a panel, and each band on it is one painter's work, marked with
their initial. [==] is a step that can't be interrupted.

RECOMMENDED: Chandra,Bilal,Esha,Asha,Dawood
The handovers settle: in the second half of the order, each stays within 2 units.
From panel 30 on, they repeat every 2 panels.

       |priming  |outlining      |coloring             |lacquering
panel  [========]······································[====][====]    interval
    1  D░░░░░░░░░░░░░░░░░░░░░░░░░░░░░░░░░░░░░░░░░░░░░░░░░░░░░░░░░░░  1h 15m 20s
    2  A█████████████████████████████████████████████████████D░░░░░      5m 00s
    …
  200  C░░░░░░░░░B▒▒▒▒▒▒▒▒▒▒▒▒▒E▓▓▓▓▓▓▓▓▓▓▓A███████D░░░░░░░░░░░░░░░     11m 35s

Output over the order, 4 panels to a bar (█ is 5.866 an hour):
▄▅▆███████████████████████████████████████████████

   painter  of the work  painting  walking  waiting  hands over at
░  Chandra        16.3%     90.4%     3.0%     6.5%  unit 10
▒  Bilal          24.4%     81.9%     4.5%    13.6%  units 24 to 26
▓  Esha           17.7%     90.2%     3.2%     6.6%  units 35 to 36
█  Asha           16.3%     90.8%     2.9%     6.2%  units 44 to 46
░  Dawood         25.3%     87.5%     4.6%     7.9%  the end

RANKED LAST: Esha,Chandra,Asha,Dawood,Bilal
The handovers swing: in the second half of the order, one moves by 41 units.

       |priming  |outlining      |coloring             |lacquering
panel  [========]······································[====][====]    interval
    1  B░░░░░░░░░░░░░░░░░░░░░░░░░░░░░░░░░░░░░░░░░░░░░░░░░░░░░░░░░░░  1h 06m 20s
    2  D███████████████████████████████████B░░░░░░░░░░░░░░░░░░░░░░░     33m 20s
    …
  200  E░░░░░░░░░C▒▒▒A▓▓▓▓▓D█████████████████████████████████B░░░░░      9m 12s

Output over the order, 4 panels to a bar (█ is 6.316 an hour):
▃▄▄█▄▄▄█▄▄▄█▄▄▄█▄▄▄█▄▄▄█▄▄▄█▄▄▄█▄▄▄█▄▄▄█▄▄▄█▄▄▄█▄▄

   painter  of the work  painting  walking  waiting  hands over at
░  Esha           28.5%     93.4%     3.4%     3.2%  units 10 to 47
▒  Chandra        19.6%     58.3%     2.3%    39.4%  units 13 to 54
▓  Asha           17.8%     75.4%     2.1%    22.5%  units 19 to 54
█  Dawood         14.4%     64.0%     1.7%    34.3%  units 25 to 54
░  Bilal          19.6%     96.3%     2.3%     1.4%  the end
