An order of 1 panel, with 2,500,015 units of work on each.
Tried 1 lineup. That isn't every order of the crew.

    lineup, first to last            time    per hour
1   Chandra                25000h 09m 00s  0.00004000  ████████████████

Recommended: Chandra, at 0.00004000 panels an hour.

Each row is a panel, and each band on it is one painter's work, marked with
their initial. [==] is a step that can't be interrupted.
Too short to show: priming (in steps of 4), outlining, lacquering (in steps of 4).

RECOMMENDED: Chandra
With one painter, there are no handovers.

       |coloring
panel  ····························································        interval
    1  C░░░░░░░░░░░░░░░░░░░░░░░░░░░░░░░░░░░░░░░░░░░░░░░░░░░░░░░░░░░  25000h 09m 00s

Output over the order, 1 panel to a bar (█ is 0.00004000 an hour):
█

   painter  of the work  painting  walking  waiting  hands over at
░  Chandra       100.0%    100.0%     0.0%     0.0%  the end
