An order of 20 panels, with 60 units of work on each.
Tried 5 lineups. That's every order of the crew that's workable.

    lineup, first to last            time  per hour
1   Bilal,Asha,Chandra,Dawood  5h 40m 32s     3.524  ████████████████
2   Bilal,Chandra,Dawood,Asha  5h 47m 52s     3.450  ███████████████▋
3   Bilal,Chandra,Asha,Dawood  6h 19m 32s     3.162  ██████████████▎
4   Asha,Bilal,Chandra,Dawood  8h 16m 48s     2.415  ██████████▉
5   Chandra,Bilal,Asha,Dawood  9h 03m 28s     2.208  ██████████

Recommended: Bilal,Asha,Chandra,Dawood, at 3.524 panels an hour.
That's 59.6% more than the worst in the ranking.

Each row is a panel, and each band on it is one painter's work, marked with
their initial. [==] is a step that can't be interrupted.

RECOMMENDED: Bilal,Asha,Chandra,Dawood
The handovers swing: in the second half of the order, one moves by 22 units.
From panel 4 on, they repeat every 3 panels.

       |priming|outlining    |coloring                 |lacquering
panel  [==][==]········································[==][==][==]  interval
    1  C▓▓▓▓▓▓▓▓▓▓▓▓▓▓▓▓▓▓▓▓▓D█████████████████████████████████████   52m 24s
    2  A▒▒▒▒▒▒▒▒▒▒▒▒C▓▓▓▓▓▓▓▓▓▓▓▓▓▓▓▓▓▓▓▓▓▓▓▓▓▓▓▓▓▓▓▓▓▓D███████████    8m 12s
    …
   20  B░░░░░░░A▒▒▒▒C▓▓▓▓▓▓▓▓▓▓▓▓▓▓▓▓▓▓▓▓▓▓▓▓▓▓▓▓▓▓▓▓▓▓D███████████    8m 12s

Output over the order, 1 panel to a bar (█ is 7.317 an hour):
▁██▂██▂██▂██▂██▂██▂█

   painter  of the work  painting  walking  waiting  hands over at
░  Bilal          10.3%     54.6%     0.6%    44.8%  units 4 to 8
▒  Asha           24.3%     76.9%     1.4%    21.7%  units 13 to 35
▓  Chandra        34.3%     72.4%     1.8%    25.8%  units 30 to 48
█  Dawood         31.2%     94.2%     1.6%     4.2%  the end

RANKED LAST: Chandra,Bilal,Asha,Dawood
The handovers swing: in the second half of the order, one moves by 30 units.
From panel 3 on, they repeat every 2 panels.

       |priming|outlining    |coloring                 |lacquering
panel  [==][==]········································[==][==][==]  interval
    1  A▓▓▓▓▓▓▓▓▓▓▓▓▓▓▓▓▓▓▓▓▓D█████████████████████████████████████   59m 00s
    2  B▒▒▒▒▒▒▒A▓▓▓▓▓▓▓▓▓▓▓▓▓▓▓▓▓▓▓▓▓▓▓▓▓▓▓▓▓▓▓▓▓▓▓▓▓▓▓▓▓▓▓D███████    5m 58s
    …
   20  C░░░░░░░A▓▓▓▓▓▓▓▓▓▓▓▓▓▓▓▓▓▓▓▓▓▓▓▓▓▓▓▓▓▓▓▓▓▓▓▓▓▓▓▓▓▓▓D███████    5m 58s

Output over the order, 1 panel to a bar (█ is 10.056 an hour):
▁█▁█▁█▁█▁█▁█▁█▁█▁█▁█

   painter  of the work  painting  walking  waiting  hands over at
░  Chandra        12.0%     15.9%     0.4%    83.7%  unit 8
▒  Bilal           0.7%      2.2%     0.0%    97.8%  unit 8
▓  Asha           49.0%     97.4%     1.6%     1.0%  units 22 to 52
█  Dawood         38.3%     81.9%     1.3%    16.8%  the end
