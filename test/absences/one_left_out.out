An order of 200 panels, with 60 units of work on each.
Tried 1 lineup. That isn't every order of the crew.
The ranking also has 1 shorter lineup.

    lineup, first to last             time  per hour
1   Dawood,Chandra,Asha        58h 35m 41s     3.413  ████████████████
2   Dawood,Chandra,Asha,Bilal  72h 24m 15s     2.762  ████████████▉

Recommended: Dawood,Chandra,Asha, at 3.413 panels an hour.
It leaves out Bilal.
That's 23.6% more than the worst in the ranking.

If one painter is off from Dawood,Chandra,Asha,Bilal, and the others keep their order:
without         time  per hour  output kept
Dawood   87h 10m 52s     2.294        83.1%
Chandra  98h 59m 16s     2.020        73.1%
Asha     92h 41m 58s     2.158        78.1%
Bilal    58h 35m 41s     3.413       123.6%

If one painter is off from Dawood,Chandra,Asha, and the others keep their order:
without          time  per hour  output kept
Dawood    87h 45m 04s     2.279        66.8%
Chandra  105h 41m 16s     1.892        55.4%
Asha      83h 15m 32s     2.402        70.4%

Each row is a panel, and each band on it is one painter's work, marked with
their initial. [==] is a step that can't be interrupted.

RECOMMENDED: Dawood,Chandra,Asha
The handovers settle: in the second half of the order, each stays within 1 unit.
From panel 21 on, they repeat every 3 panels.

       |priming|outlining    |coloring                 |lacquering
panel  [==][==]········································[==][==][==]  interval
    1  A▓▓▓▓▓▓▓▓▓▓▓▓▓▓▓▓▓▓▓▓▓▓▓▓▓▓▓▓▓▓▓▓▓▓▓▓▓▓▓▓▓▓▓▓▓▓▓▓▓▓▓▓▓▓▓▓▓▓▓   54m 00s
    2  C▒▒▒▒▒▒▒▒▒▒▒▒▒▒▒▒▒▒▒▒▒▒▒▒▒▒▒▒▒▒▒▒▒▒▒▒▒▒▒▒▒▒▒▒▒▒▒▒▒▒▒▒▒▒▒A▓▓▓    3m 40s
    …
  200  D░░░░░░░░░░░░░░C▒▒▒▒▒▒▒▒▒▒▒▒▒▒▒▒▒▒▒▒▒▒▒▒▒A▓▓▓▓▓▓▓▓▓▓▓▓▓▓▓▓▓▓   17m 56s

Output over the order, 4 panels to a bar (█ is 4.176 an hour):
▄█▆▆▇▇▇▇▇▇▇▇▇▇▇▇▇▇▇▇▇▇▇▇▇▇▇▇▇▇▇▇▇▇▇▇▇▇▇▇▇▇▇▇▇▇▇▇▇▇

   painter  of the work  painting  walking  waiting  hands over at
░  Dawood         23.8%     97.6%     1.3%     1.1%  units 14 to 15
▒  Chandra        44.8%     91.8%     2.5%     5.7%  units 41 to 42
▓  Asha           31.4%     96.4%     1.8%     1.9%  the end

RANKED LAST: Dawood,Chandra,Asha,Bilal
The handovers swing: in the second half of the order, one moves by 52 units.
From panel 4 on, they repeat every 4 panels.

       |priming|outlining    |coloring                 |lacquering
panel  [==][==]········································[==][==][==]    interval
    1  B███████████████████████████████████████████████████████████  1h 30m 00s
    2  A▓▓▓▓▓▓▓▓▓▓▓▓▓▓▓▓▓▓▓▓▓▓▓▓▓▓▓▓▓▓▓▓▓▓▓▓▓▓▓▓▓▓▓▓▓▓▓▓▓▓▓▓▓▓▓B███      6m 04s
    …
  200  D░░░░░░░░░░░░░░░░░░░░░░░░░░░░░░░░░░░░░░░░░░░░░░░░░░░░░░░B███      6m 04s

Output over the order, 4 panels to a bar (█ is 2.776 an hour):
▆█████████████████████████████████████████████████

   painter  of the work  painting  walking  waiting  hands over at
░  Dawood         28.2%     93.6%     1.3%     5.1%  units 4 to 56
▒  Chandra        26.6%     44.1%     1.2%    54.7%  units 9 to 56
▓  Asha           21.3%     52.9%     1.0%    46.1%  units 15 to 56
█  Bilal          23.9%     98.9%     1.1%     0.0%  the end
