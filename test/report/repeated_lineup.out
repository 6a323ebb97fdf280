An order of 61 panels, with 60 units of work on each.
Tried 2 lineups. That isn't every order of the crew.

    lineup, first to last         time  per hour
1   Bilal,Asha,Chandra     18h 43m 48s     3.257  ████████████████
2   Chandra,Asha,Bilal     27h 26m 00s     2.224  ██████████▉

Recommended: Bilal,Asha,Chandra, at 3.257 panels an hour.
That's 46.5% more than the worst in the ranking.

Each row is a panel, and each band on it is one painter's work, marked with
their initial. [==] is a step that can't be interrupted.

RECOMMENDED: Bilal,Asha,Chandra
The handovers settle: in the second half of the order, each stays within 2 units.
From panel 9 on, they repeat every 2 panels.

       |priming|outlining    |coloring                 |lacquering
panel  [==][==]········································[==][==][==]  interval
    1  C▓▓▓▓▓▓▓▓▓▓▓▓▓▓▓▓▓▓▓▓▓▓▓▓▓▓▓▓▓▓▓▓▓▓▓▓▓▓▓▓▓▓▓▓▓▓▓▓▓▓▓▓▓▓▓▓▓▓▓   36m 00s
    2  A▒▒▒▒▒▒▒▒▒▒▒▒▒▒▒▒▒▒▒▒▒▒▒▒▒▒▒▒▒▒▒▒▒▒▒▒▒C▓▓▓▓▓▓▓▓▓▓▓▓▓▓▓▓▓▓▓▓▓   13m 48s
    3  B░░░░░░░░░░░░░░░░░░░░A▒▒▒▒▒▒▒▒▒▒▒▒▒▒C▓▓▓▓▓▓▓▓▓▓▓▓▓▓▓▓▓▓▓▓▓▓▓   15m 36s
    …
   61  B░░░░░░░░░░░░A▒▒▒▒▒▒▒▒▒▒▒▒▒▒▒▒▒C▓▓▓▓▓▓▓▓▓▓▓▓▓▓▓▓▓▓▓▓▓▓▓▓▓▓▓▓   17m 53s

Output over the order, 2 panels to a bar (█ is 3.445 an hour):
▆▇█████████████████████████████

   painter  of the work  painting  walking  waiting  hands over at
░  Bilal          19.5%     95.4%     1.0%     3.5%  units 11 to 13
▒  Asha           31.5%     92.3%     1.7%     6.0%  unit 31
▓  Chandra        49.0%     95.7%     2.6%     1.8%  the end

RANKED LAST: Chandra,Asha,Bilal
The handovers swing: in the second half of the order, one moves by 46 units.
From panel 3 on, they repeat every 3 panels.

       |priming|outlining    |coloring                 |lacquering
panel  [==][==]········································[==][==][==]    interval
    1  B▓▓▓▓▓▓▓▓▓▓▓▓▓▓▓▓▓▓▓▓▓▓▓▓▓▓▓▓▓▓▓▓▓▓▓▓▓▓▓▓▓▓▓▓▓▓▓▓▓▓▓▓▓▓▓▓▓▓▓  1h 30m 00s
    2  A▒▒▒▒▒▒▒▒▒▒▒▒▒▒▒▒▒▒▒▒▒▒▒▒▒▒▒▒▒▒▒▒▒▒▒▒▒▒▒▒▒▒▒▒▒▒▒▒▒▒▒▒▒▒▒B▓▓▓      6m 04s
    3  C░░░░░░░░░░░░░░░░░░░░░░░░░░░░░░░░░░░░░░░░░░░░░░░░░░░░░░░B▓▓▓      6m 04s
    …
   61  C░░░░░░░░░A▒▒▒▒▒▒B▓▓▓▓▓▓▓▓▓▓▓▓▓▓▓▓▓▓▓▓▓▓▓▓▓▓▓▓▓▓▓▓▓▓▓▓▓▓▓▓▓▓  1h 05m 40s

Output over the order, 2 panels to a bar (█ is 9.890 an hour):
▁▁█▁▁█▁▁█▁▁█▁▁█▁▁█▁▁█▁▁█▁▁█▁▁█▁

   painter  of the work  painting  walking  waiting  hands over at
░  Chandra        41.8%     55.7%     1.5%    42.7%  units 10 to 56
▒  Asha           28.7%     57.5%     1.0%    41.5%  units 17 to 56
▓  Bilal          29.5%     98.4%     1.0%     0.5%  the end
