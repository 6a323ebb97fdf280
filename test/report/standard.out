An order of 200 panels, with 60 units of work on each.
Tried 24 lineups. That's every order of the crew.

     lineup, first to last             time  per hour
 1*  Bilal,Dawood,Asha,Chandra  49h 11m 36s     4.066  ████████████████
 2   Asha,Bilal,Dawood,Chandra  49h 35m 56s     4.032  ███████████████▊
 3   Bilal,Asha,Dawood,Chandra  49h 37m 41s     4.030  ███████████████▊
 4   Asha,Dawood,Bilal,Chandra  49h 50m 58s     4.012  ███████████████▊
 5   Dawood,Bilal,Asha,Chandra  49h 58m 08s     4.002  ███████████████▊
 6   Dawood,Asha,Bilal,Chandra  50h 06m 20s     3.992  ███████████████▋
 7   Bilal,Asha,Chandra,Dawood  53h 05m 24s     3.767  ██████████████▊
 8   Bilal,Dawood,Chandra,Asha  53h 19m 42s     3.750  ██████████████▊
  …
24   Dawood,Chandra,Asha,Bilal  72h 24m 15s     2.762  ██████████▊
* slowest first

Recommended: Bilal,Dawood,Asha,Chandra, at 4.066 panels an hour.
That's 47.2% more than the worst in the ranking.

Each row is a panel, and each band on it is one painter's work, marked with
their initial. [==] is a step that can't be interrupted.

RECOMMENDED: Bilal,Dawood,Asha,Chandra
The handovers settle: in the second half of the order, each stays within 1 unit.
From panel 10 on, they repeat every 3 panels.

       |priming|outlining    |coloring                 |lacquering
panel  [==][==]········································[==][==][==]  interval
    1  C███████████████████████████████████████████████████████████   36m 00s
    2  A▓▓▓▓▓▓▓▓▓▓▓▓▓▓▓▓▓▓▓▓▓▓▓▓▓▓▓▓▓▓▓▓▓▓▓▓▓C█████████████████████   13m 48s
    3  D▒▒▒▒▒▒▒▒▒▒▒▒▒▒▒▒▒▒▒▒▒▒▒▒▒A▓▓▓▓▓▓▓▓▓▓▓▓▓▓C██████████████████   12m 18s
    4  B░░░░░░░░░░░░░░░░░D▒▒▒▒▒▒▒▒▒▒A▓▓▓▓▓▓▓▓▓▓▓▓C█████████████████   11m 24s
    5  B░░░░░░░░D▒▒▒▒▒▒▒▒▒A▓▓▓▓▓▓▓▓▓▓▓C████████████████████████████   18m 18s
    6  B░░░░░░░░D▒▒▒▒▒▒▒A▓▓▓▓▓▓▓▓▓▓▓▓▓▓▓▓▓▓▓C██████████████████████   14m 51s
    7  B░░░░░░░D▒▒▒▒▒▒▒▒▒▒▒▒▒A▓▓▓▓▓▓▓▓▓▓▓▓▓▓C██████████████████████   14m 51s
    8  B░░░░░░░░░░░D▒▒▒▒▒▒▒▒▒▒A▓▓▓▓▓▓▓▓▓▓▓▓▓▓C█████████████████████   13m 56s
    …
  197  B░░░░░░░░D▒▒▒▒▒▒▒▒▒▒▒A▓▓▓▓▓▓▓▓▓▓▓▓▓▓▓C██████████████████████   14m 52s
  198  B░░░░░░░░░D▒▒▒▒▒▒▒▒▒▒▒A▓▓▓▓▓▓▓▓▓▓▓▓▓▓C██████████████████████   14m 15s
  199  B░░░░░░░░░D▒▒▒▒▒▒▒▒▒▒A▓▓▓▓▓▓▓▓▓▓▓▓▓▓▓C██████████████████████   14m 52s
  200  B░░░░░░░░D▒▒▒▒▒▒▒▒▒▒▒A▓▓▓▓▓▓▓▓▓▓▓▓▓▓▓C██████████████████████   14m 52s

Output over the order, 4 panels to a bar (█ is 4.121 an hour):
▆█████████████████████████████████████████████████

   painter  of the work  painting  walking  waiting  hands over at
░  Bilal          15.9%     97.1%     1.1%     1.8%  units 9 to 10
▒  Dawood         19.3%     94.3%     1.3%     4.4%  units 21 to 22
▓  Asha           26.1%     95.6%     1.7%     2.7%  unit 37
█  Chandra        38.6%     94.2%     2.6%     3.2%  the end

RANKED LAST: Dawood,Chandra,Asha,Bilal
The handovers swing: in the second half of the order, one moves by 52 units.
From panel 4 on, they repeat every 4 panels.

       |priming|outlining    |coloring                 |lacquering
panel  [==][==]········································[==][==][==]    interval
    1  B███████████████████████████████████████████████████████████  1h 30m 00s
    2  A▓▓▓▓▓▓▓▓▓▓▓▓▓▓▓▓▓▓▓▓▓▓▓▓▓▓▓▓▓▓▓▓▓▓▓▓▓▓▓▓▓▓▓▓▓▓▓▓▓▓▓▓▓▓▓B███      6m 04s
    3  C▒▒▒▒▒▒▒▒▒▒▒▒▒▒▒▒▒▒▒▒▒▒▒▒▒▒▒▒▒▒▒▒▒▒▒▒▒▒▒▒▒▒▒▒▒▒▒▒▒▒▒▒▒▒▒B███      6m 04s
    4  D░░░░░░░░░░░░░░░░░░░░░░░░░░░░░░░░░░░░░░░░░░░░░░░░░░░░░░░B███      6m 04s
    5  D░░░C▒▒▒▒A▓▓▓▓▓B████████████████████████████████████████████  1h 08m 15s
    6  D░░░C▒▒▒▒▒▒A▓▓▓▓▓▓▓▓▓▓▓▓▓▓▓▓▓▓▓▓▓▓▓▓▓▓▓▓▓▓▓▓▓▓▓▓▓▓▓▓▓▓▓▓B███      6m 04s
    7  D░░░C▒▒▒▒▒▒▒▒▒▒▒▒▒▒▒▒▒▒▒▒▒▒▒▒▒▒▒▒▒▒▒▒▒▒▒▒▒▒▒▒▒▒▒▒▒▒▒▒▒▒▒B███      6m 04s
    8  D░░░░░░░░░░░░░░░░░░░░░░░░░░░░░░░░░░░░░░░░░░░░░░░░░░░░░░░B███      6m 04s
    …
  197  D░░░C▒▒▒▒A▓▓▓▓▓B████████████████████████████████████████████  1h 08m 15s
  198  D░░░C▒▒▒▒▒▒A▓▓▓▓▓▓▓▓▓▓▓▓▓▓▓▓▓▓▓▓▓▓▓▓▓▓▓▓▓▓▓▓▓▓▓▓▓▓▓▓▓▓▓▓B███      6m 04s
  199  D░░░C▒▒▒▒▒▒▒▒▒▒▒▒▒▒▒▒▒▒▒▒▒▒▒▒▒▒▒▒▒▒▒▒▒▒▒▒▒▒▒▒▒▒▒▒▒▒▒▒▒▒▒B███      6m 04s
  200  D░░░░░░░░░░░░░░░░░░░░░░░░░░░░░░░░░░░░░░░░░░░░░░░░░░░░░░░B███      6m 04s

Output over the order, 4 panels to a bar (█ is 2.776 an hour):
▆█████████████████████████████████████████████████

   painter  of the work  painting  walking  waiting  hands over at
░  Dawood         28.2%     93.6%     1.3%     5.1%  units 4 to 56
▒  Chandra        26.6%     44.1%     1.2%    54.7%  units 9 to 56
▓  Asha           21.3%     52.9%     1.0%    46.1%  units 15 to 56
█  Bilal          23.9%     98.9%     1.1%     0.0%  the end
