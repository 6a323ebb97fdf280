An order of 20 panels, with 60 units of work on each.
Tried 1 lineup. That isn't every order of the crew.
A larger --tries may find a better one.

    lineup, first to last            time  per hour
1*  Bilal,Dawood,Asha,Chandra  5h 12m 36s     3.839  ████████████████
* slowest first

Recommended: Bilal,Dawood,Asha,Chandra, at 3.839 panels an hour.

If one painter is off, and the others keep their order:
without        time  per hour  output kept
Bilal    6h 01m 29s     3.320        86.5%
Dawood   6h 17m 55s     3.175        82.7%
Asha     6h 48m 47s     2.936        76.5%
Chandra  8h 17m 13s     2.413        62.9%

Each row is a panel, and each band on it is one painter's work, marked with
their initial. [==] is a step that can't be interrupted.

RECOMMENDED: Bilal,Dawood,Asha,Chandra
The handovers settle: in the second half of the order, each stays within 1 unit.
From panel 10 on, they repeat every 3 panels.

       |priming|outlining    |coloring                 |lacquering
panel  [==][==]········································[==][==][==]  interval
    1  C███████████████████████████████████████████████████████████   36m 00s
    2  A▓▓▓▓▓▓▓▓▓▓▓▓▓▓▓▓▓▓▓▓▓▓▓▓▓▓▓▓▓▓▓▓▓▓▓▓▓C█████████████████████   13m 48s
    …
   20  B░░░░░░░░D▒▒▒▒▒▒▒▒▒▒▒A▓▓▓▓▓▓▓▓▓▓▓▓▓▓▓C██████████████████████   14m 52s

Output over the order, 1 panel to a bar (█ is 5.263 an hour):
▃▇▇█▅▆▆▇▆▆▆▆▆▆▆▆▆▆▆▆

   painter  of the work  painting  walking  waiting  hands over at
░  Bilal          14.3%     82.1%     0.9%    17.1%  units 9 to 10
▒  Dawood         18.3%     84.5%     1.1%    14.5%  units 21 to 22
▓  Asha           26.3%     90.7%     1.5%     7.8%  unit 37
█  Chandra        41.2%     94.8%     2.3%     2.9%  the end
