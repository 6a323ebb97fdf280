An order of 3 panels, with 6 units of work on each.
Tried 1 lineup. That's every order of the crew that's workable.

    lineup, first to last    time  per hour
1   Imran,Asha             2m 28s    72.973  ████████████████

Recommended: Imran,Asha, at 72.973 panels an hour.

Each row is a panel, and each band on it is one painter's work, marked with
their initial. [==] is a step that can't be interrupted.

RECOMMENDED: Imran,Asha
The order is too short to judge the handovers.

       |priming            |coloring
panel  ····························································  interval
    1  A▒▒▒▒▒▒▒▒▒▒▒▒▒▒▒▒▒▒▒▒▒▒▒▒▒▒▒▒▒▒▒▒▒▒▒▒▒▒▒▒▒▒▒▒▒▒▒▒▒▒▒▒▒▒▒▒▒▒▒    1m 00s
    2  I░░░░░░░░░░░░░░░░░░░A▒▒▒▒▒▒▒▒▒▒▒▒▒▒▒▒▒▒▒▒▒▒▒▒▒▒▒▒▒▒▒▒▒▒▒▒▒▒▒    0m 44s
    3  I░░░░░░░░░░░░░░░░░░░A▒▒▒▒▒▒▒▒▒▒▒▒▒▒▒▒▒▒▒▒▒▒▒▒▒▒▒▒▒▒▒▒▒▒▒▒▒▒▒    0m 44s

Output over the order, 1 panel to a bar (█ is 81.818 an hour):
▆██

   painter  of the work  painting  walking  waiting  hands over at
░  Imran          22.2%     13.5%     1.4%    85.1%  unit 2
▒  Asha           77.8%     94.6%     5.4%     0.0%  the end
