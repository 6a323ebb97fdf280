An order of 20 panels, with 60 units of work on each.
Tried 2 lineups. That isn't every order of the crew.

    lineup, first to last        time  per hour
1   Bilal,Asha,Chandra     6h 17m 55s     3.175  ████████████████
2   Chandra,Asha,Bilal     9h 22m 52s     2.132  ██████████▋

Recommended: Bilal,Asha,Chandra, at 3.175 panels an hour.
That's 48.9% more than the worst in the ranking.

If one painter is off, and the others keep their order:
without         time  per hour  output kept
Bilal     7h 36m 34s     2.628        82.8%
Asha      9h 10m 33s     2.180        68.6%
Chandra  11h 48m 24s     1.694        53.3%

Each row is a panel, and each band on it is one painter's work, marked with
their initial. [==] is a step that can't be interrupted.

RECOMMENDED: Bilal,Asha,Chandra
The handovers settle: in the second half of the order, each stays within 2 units.
From panel 9 on, they repeat every 2 panels.

       |priming|outlining    |coloring                 |lacquering
panel  [==][==]········································[==][==][==]  interval
    1  C▓▓▓▓▓▓▓▓▓▓▓▓▓▓▓▓▓▓▓▓▓▓▓▓▓▓▓▓▓▓▓▓▓▓▓▓▓▓▓▓▓▓▓▓▓▓▓▓▓▓▓▓▓▓▓▓▓▓▓   36m 00s
    2  A▒▒▒▒▒▒▒▒▒▒▒▒▒▒▒▒▒▒▒▒▒▒▒▒▒▒▒▒▒▒▒▒▒▒▒▒▒C▓▓▓▓▓▓▓▓▓▓▓▓▓▓▓▓▓▓▓▓▓   13m 48s
    …
   20  B░░░░░░░░░░A▒▒▒▒▒▒▒▒▒▒▒▒▒▒▒▒▒▒▒C▓▓▓▓▓▓▓▓▓▓▓▓▓▓▓▓▓▓▓▓▓▓▓▓▓▓▓▓   18m 31s

Output over the order, 1 panel to a bar (█ is 4.348 an hour):
▃█▇▅▆▆▆▆▆▆▆▆▆▆▆▆▆▆▆▆

   painter  of the work  painting  walking  waiting  hands over at
░  Bilal          18.5%     88.1%     0.9%    11.0%  units 11 to 13
▒  Asha           31.3%     89.3%     1.5%     9.2%  unit 31
▓  Chandra        50.3%     95.7%     2.4%     1.9%  the end

RANKED LAST: Chandra,Asha,Bilal
The handovers swing: in the second half of the order, one moves by 46 units.
From panel 3 on, they repeat every 3 panels.

       |priming|outlining    |coloring                 |lacquering
panel  [==][==]········································[==][==][==]    interval
    1  B▓▓▓▓▓▓▓▓▓▓▓▓▓▓▓▓▓▓▓▓▓▓▓▓▓▓▓▓▓▓▓▓▓▓▓▓▓▓▓▓▓▓▓▓▓▓▓▓▓▓▓▓▓▓▓▓▓▓▓  1h 30m 00s
    2  A▒▒▒▒▒▒▒▒▒▒▒▒▒▒▒▒▒▒▒▒▒▒▒▒▒▒▒▒▒▒▒▒▒▒▒▒▒▒▒▒▒▒▒▒▒▒▒▒▒▒▒▒▒▒▒B▓▓▓      6m 04s
    …
   20  C░░░░░░░░░░A▒▒▒▒▒▒▒▒▒▒▒▒▒▒▒▒▒▒▒▒▒▒▒▒▒▒▒▒▒▒▒▒▒▒▒▒▒▒▒▒▒▒▒▒B▓▓▓      6m 04s

Output over the order, 1 panel to a bar (█ is 9.890 an hour):
▁██▁██▁██▁██▁██▁██▁█

   painter  of the work  painting  walking  waiting  hands over at
░  Chandra        38.5%     49.2%     1.3%    49.4%  units 10 to 56
▒  Asha           30.7%     58.8%     0.9%    40.2%  units 17 to 56
▓  Bilal          30.8%     98.6%     0.9%     0.5%  the end
