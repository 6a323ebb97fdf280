An order of 200 panels, with 60 units of work on each.
Tried 5 lineups. That's every order of the crew that's workable.

    lineup, first to last             time  per hour
1   Bilal,Asha,Chandra,Dawood  52h 17m 32s     3.825  ████████████████
2   Bilal,Chandra,Dawood,Asha  53h 10m 32s     3.761  ███████████████▋
3   Bilal,Chandra,Asha,Dawood  58h 59m 32s     3.390  ██████████████▏
4   Asha,Bilal,Chandra,Dawood  80h 58m 48s     2.470  ██████████▎
5   Chandra,Bilal,Asha,Dawood  88h 48m 28s     2.252  █████████▍

Recommended: Bilal,Asha,Chandra,Dawood, at 3.825 panels an hour.
That's 69.8% more than the worst in the ranking.

Each row is a panel, and each band on it is one painter's work, marked with
their initial. [==] is a step that can't be interrupted.

RECOMMENDED: Bilal,Asha,Chandra,Dawood
The handovers swing: in the second half of the order, one moves by 22 units.
From panel 4 on, they repeat every 3 panels.

       |priming|outlining    |coloring                 |lacquering
panel  [==][==]········································[==][==][==]  interval
    1  C▓▓▓▓▓▓▓▓▓▓▓▓▓▓▓▓▓▓▓▓▓D█████████████████████████████████████   52m 24s
    2  A▒▒▒▒▒▒▒▒▒▒▒▒C▓▓▓▓▓▓▓▓▓▓▓▓▓▓▓▓▓▓▓▓▓▓▓▓▓▓▓▓▓▓▓▓▓▓D███████████    8m 12s
    3  B░░░░░░░A▒▒▒▒▒▒▒▒▒▒▒▒▒▒▒▒▒▒▒▒▒▒▒▒▒▒▒▒▒▒▒▒▒▒▒▒▒▒CD███████████    8m 12s
    4  B░░░░░░░A▒▒▒▒▒▒▒▒C▓▓▓▓▓▓▓▓▓▓▓▓D█████████████████████████████   30m 27s
    …
  199  B░░░░░░░A▒▒▒▒▒▒▒▒C▓▓▓▓▓▓▓▓▓▓▓▓D█████████████████████████████   30m 09s
  200  B░░░░░░░A▒▒▒▒C▓▓▓▓▓▓▓▓▓▓▓▓▓▓▓▓▓▓▓▓▓▓▓▓▓▓▓▓▓▓▓▓▓▓D███████████    8m 12s

Output over the order, 4 panels to a bar (█ is 4.378 an hour):
▄██▆██▆██▆██▆██▆██▆██▆██▆██▆██▆██▆██▆██▆██▆██▆██▆█

   painter  of the work  painting  walking  waiting  hands over at
░  Bilal          11.0%     63.3%     0.7%    36.0%  units 4 to 8
▒  Asha           24.9%     85.8%     1.6%    12.6%  units 13 to 35
▓  Chandra        33.9%     77.9%     2.1%    20.0%  units 30 to 48
█  Dawood         30.1%     97.4%     1.9%     0.7%  the end

RANKED LAST: Chandra,Bilal,Asha,Dawood
The handovers swing: in the second half of the order, one moves by 30 units.
From panel 3 on, they repeat every 2 panels.

       |priming|outlining    |coloring                 |lacquering
panel  [==][==]········································[==][==][==]  interval
    1  A▓▓▓▓▓▓▓▓▓▓▓▓▓▓▓▓▓▓▓▓▓D█████████████████████████████████████   59m 00s
    2  B▒▒▒▒▒▒▒A▓▓▓▓▓▓▓▓▓▓▓▓▓▓▓▓▓▓▓▓▓▓▓▓▓▓▓▓▓▓▓▓▓▓▓▓▓▓▓▓▓▓▓D███████    5m 58s
    3  C░░░░░░░A▓▓▓▓▓▓▓▓▓▓▓▓▓D█████████████████████████████████████   47m 12s
    4  C░░░░░░░A▓▓▓▓▓▓▓▓▓▓▓▓▓▓▓▓▓▓▓▓▓▓▓▓▓▓▓▓▓▓▓▓▓▓▓▓▓▓▓▓▓▓▓D███████    5m 58s
    …
  199  C░░░░░░░A▓▓▓▓▓▓▓▓▓▓▓▓▓D█████████████████████████████████████   47m 12s
  200  C░░░░░░░A▓▓▓▓▓▓▓▓▓▓▓▓▓▓▓▓▓▓▓▓▓▓▓▓▓▓▓▓▓▓▓▓▓▓▓▓▓▓▓▓▓▓▓D███████    5m 58s

Output over the order, 4 panels to a bar (█ is 2.257 an hour):
▇█████████████████████████████████████████████████

   painter  of the work  painting  walking  waiting  hands over at
░  Chandra        13.2%     17.8%     0.5%    81.7%  unit 8
▒  Bilal           0.1%      0.2%     0.0%    99.8%  unit 8
▓  Asha           48.4%     98.1%     1.8%     0.1%  units 22 to 52
█  Dawood         38.3%     83.6%     1.4%    15.0%  the end
