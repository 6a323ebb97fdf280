An order of 2 panels, with 6 units of work on each.
Tried 1 lineup. That's every order of the crew.

    lineup, first to last    time  per hour
1*  Asha                   2m 06s    57.143  ████████████████
* slowest first

Recommended: Asha, at 57.143 panels an hour.

If one painter is off, and the others keep their order:
without          time  per hour  output kept
Asha     not workable

Each row is a panel, and each band on it is one painter's work, marked with
their initial. [==] is a step that can't be interrupted.

RECOMMENDED: Asha
With one painter, there are no handovers.

       |coloring
panel  ····························································  interval
    1  A░░░░░░░░░░░░░░░░░░░░░░░░░░░░░░░░░░░░░░░░░░░░░░░░░░░░░░░░░░░    1m 00s
    2  A░░░░░░░░░░░░░░░░░░░░░░░░░░░░░░░░░░░░░░░░░░░░░░░░░░░░░░░░░░░    1m 06s

Output over the order, 1 panel to a bar (█ is 60.000 an hour):
█▇

   painter  of the work  painting  walking  waiting  hands over at
░  Asha          100.0%     95.2%     4.8%     0.0%  the end
