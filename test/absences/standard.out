An order of 200 panels, with 60 units of work on each.
Tried 24 lineups. That's every order of the crew.

     lineup, first to last             time  per hour
 1*  Bilal,Dawood,Asha,Chandra  49h 11m 36s     4.066  ████████████████
 2   Asha,Bilal,Dawood,Chandra  49h 35m 56s     4.032  ███████████████▊
 3   Bilal,Asha,Dawood,Chandra  49h 37m 41s     4.030  ███████████████▊
  …
24   Dawood,Chandra,Asha,Bilal  72h 24m 15s     2.762  ██████████▊
* slowest first

Recommended: Bilal,Dawood,Asha,Chandra, at 4.066 panels an hour.
That's 47.2% more than the worst in the ranking.

If one painter is off, and the others keep their order:
without         time  per hour  output kept
Bilal    58h 20m 29s     3.428        84.3%
Dawood   60h 53m 55s     3.284        80.8%
Asha     65h 57m 47s     3.032        74.6%
Chandra  79h 34m 13s     2.514        61.8%

Each row is a panel, and each band on it is one painter's work, marked with
their initial. [==] is a step that can't be interrupted.

RECOMMENDED: Bilal,Dawood,Asha,Chandra
The handovers settle: in the second half of the order, each stays within 1 unit.
From panel 10 on, they repeat every 3 panels.

       |priming|outlining    |coloring                 |lacquering
panel  [==][==]········································[==][==][==]  interval
    1  C███████████████████████████████████████████████████████████   36m 00s
    2  A▓▓▓▓▓▓▓▓▓▓▓▓▓▓▓▓▓▓▓▓▓▓▓▓▓▓▓▓▓▓▓▓▓▓▓▓▓C█████████████████████   13m 48s
    …
  200  B░░░░░░░░D▒▒▒▒▒▒▒▒▒▒▒A▓▓▓▓▓▓▓▓▓▓▓▓▓▓▓C██████████████████████   14m 52s

Output over the order, 4 panels to a bar (█ is 4.121 an hour):
▆█████████████████████████████████████████████████

   painter  of the work  painting  walking  waiting  hands over at
░  Bilal          15.9%     97.1%     1.1%     1.8%  units 9 to 10
▒  Dawood         19.3%     94.3%     1.3%     4.4%  units 21 to 22
▓  Asha           26.1%     95.6%     1.7%     2.7%  unit 37
█  Chandra        38.6%     94.2%     2.6%     3.2%  the end

RANKED LAST: Dawood,Chandra,Asha,Bilal
The handovers swing: in the second half of the order, one moves by 52 units.
From panel 4 on, they repeat every 4 panels.

       |priming|outlining    |coloring                 |lacquering
panel  [==][==]········································[==][==][==]    interval
    1  B███████████████████████████████████████████████████████████  1h 30m 00s
    2  A▓▓▓▓▓▓▓▓▓▓▓▓▓▓▓▓▓▓▓▓▓▓▓▓▓▓▓▓▓▓▓▓▓▓▓▓▓▓▓▓▓▓▓▓▓▓▓▓▓▓▓▓▓▓▓B███      6m 04s
    …
  200  D░░░░░░░░░░░░░░░░░░░░░░░░░░░░░░░░░░░░░░░░░░░░░░░░░░░░░░░B███      6m 04s

Output over the order, 4 panels to a bar (█ is 2.776 an hour):
▆█████████████████████████████████████████████████

   painter  of the work  painting  walking  waiting  hands over at
░  Dawood         28.2%     93.6%     1.3%     5.1%  units 4 to 56
▒  Chandra        26.6%     44.1%     1.2%    54.7%  units 9 to 56
▓  Asha           21.3%     52.9%     1.0%    46.1%  units 15 to 56
█  Bilal          23.9%     98.9%     1.1%     0.0%  the end
