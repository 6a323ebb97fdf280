An order of 8 panels, with 15 units of work on each.
Tried 2 lineups. That's every order of the crew.

    lineup, first to last     time  per hour
1   Asha,Bilal             32m 04s    14.969  ████████████████
2*  Bilal,Asha             38m 20s    12.522  █████████████▍
* slowest first

Recommended: Asha,Bilal, at 14.969 panels an hour.
That's 19.5% more than the worst in the ranking.

Each row is a panel, and each band on it is one painter's work, marked with
their initial. [==] is a step that can't be interrupted.

RECOMMENDED: Asha,Bilal
The handovers settle: in the second half of the order, each stays within 1 unit.
From panel 3 on, they repeat every 2 panels.

       |priming                |coloring
panel  [==========][==========]····································  interval
    1  B▒▒▒▒▒▒▒▒▒▒▒▒▒▒▒▒▒▒▒▒▒▒▒▒▒▒▒▒▒▒▒▒▒▒▒▒▒▒▒▒▒▒▒▒▒▒▒▒▒▒▒▒▒▒▒▒▒▒▒    8m 00s
    …

Output over the order, 1 panel to a bar (█ is 27.692 an hour):
▂█▄▅▅▅▅▅

   painter  of the work  painting  walking  waiting  hands over at
░  Asha           40.8%     76.4%     4.4%    19.2%  units 6 to 7
▒  Bilal          59.2%     83.2%     5.8%    11.0%  the end

RANKED LAST: Bilal,Asha
The handovers swing: in the second half of the order, one moves by 7 units.
From panel 2 on, they repeat every 2 panels.

       |priming                |coloring
panel  [==========][==========]····································  interval
    1  A▒▒▒▒▒▒▒▒▒▒▒▒▒▒▒▒▒▒▒▒▒▒▒▒▒▒▒▒▒▒▒▒▒▒▒▒▒▒▒▒▒▒▒▒▒▒▒▒▒▒▒▒▒▒▒▒▒▒▒    7m 30s
    …

Output over the order, 1 panel to a bar (█ is 21.176 an hour):
▃█▄█▄█▄█

   painter  of the work  painting  walking  waiting  hands over at
░  Bilal          40.8%     85.7%     3.4%    11.0%  units 3 to 10
▒  Asha           59.2%     92.6%     4.9%     2.5%  the end
