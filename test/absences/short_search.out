An order of 10 panels, with 2 units of work on each.
Tried 1 lineup. That isn't every order of the crew.
A larger --tries may find a better one.
The ranking also has 1 shorter lineup.

    lineup, first to last        time  per hour
1   Asha                      13m 20s    45.000  ████████████████
2*  Bilal,Asha             1h 01m 20s     9.783  ███▍
* slowest first

Recommended: Asha, at 45.000 panels an hour.
It leaves out Bilal.
That's 360.0% more than the worst in the ranking.

If one painter is off from Bilal,Asha, and the others keep their order:
without        time  per hour  output kept
Bilal       13m 20s    45.000       460.0%
Asha     2h 13m 20s     4.500        46.0%

If one painter is off from Asha, and the others keep their order:
without          time  per hour  output kept
Asha     not workable

Each row is a panel, and each band on it is one painter's work, marked with
their initial. [==] is a step that can't be interrupted.

RECOMMENDED: Asha
With one painter, there are no handovers.

       |priming                      |coloring
panel  ····························································  interval
    1  A░░░░░░░░░░░░░░░░░░░░░░░░░░░░░░░░░░░░░░░░░░░░░░░░░░░░░░░░░░░    1m 20s
    2  A░░░░░░░░░░░░░░░░░░░░░░░░░░░░░░░░░░░░░░░░░░░░░░░░░░░░░░░░░░░    1m 20s
    …
   10  A░░░░░░░░░░░░░░░░░░░░░░░░░░░░░░░░░░░░░░░░░░░░░░░░░░░░░░░░░░░    1m 20s

Output over the order, 1 panel to a bar (█ is 45.000 an hour):
██████████

   painter  of the work  painting  walking  waiting  hands over at
░  Asha          100.0%    100.0%     0.0%     0.0%  the end

RANKED LAST: Bilal,Asha
The handovers settle: in the second half of the order, none of them moves.
From panel 2 on, they are the same for every panel.

       |priming                      |coloring
panel  ····························································  interval
    1  A▒▒▒▒▒▒▒▒▒▒▒▒▒▒▒▒▒▒▒▒▒▒▒▒▒▒▒▒▒▒▒▒▒▒▒▒▒▒▒▒▒▒▒▒▒▒▒▒▒▒▒▒▒▒▒▒▒▒▒    1m 20s
    2  B░░░░░░░░░░░░░░░░░░░░░░░░░░░░░A▒▒▒▒▒▒▒▒▒▒▒▒▒▒▒▒▒▒▒▒▒▒▒▒▒▒▒▒▒    6m 40s
    …
   10  B░░░░░░░░░░░░░░░░░░░░░░░░░░░░░A▒▒▒▒▒▒▒▒▒▒▒▒▒▒▒▒▒▒▒▒▒▒▒▒▒▒▒▒▒    6m 40s

Output over the order, 1 panel to a bar (█ is 45.000 an hour):
█▂▂▂▂▂▂▂▂▂

   painter  of the work  painting  walking  waiting  hands over at
░  Bilal          45.0%     97.8%     0.0%     2.2%  unit 1
▒  Asha           55.0%     12.0%     0.0%    88.0%  the end
