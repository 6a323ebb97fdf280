An order of 3 panels, with 8 units of work on each.
Tried 1 lineup. That's every order of the crew that's workable.

    lineup, first to last    time  per hour
1   Imran,Omar,Lata        1m 10s   154.286  ████████████████

Recommended: Imran,Omar,Lata, at 154.286 panels an hour.

If one painter is off, and the others keep their order:
without          time  per hour  output kept
Imran    not workable
Omar     not workable
Lata     not workable

Each row is a panel, and each band on it is one painter's work, marked with
their initial. [==] is a step that can't be interrupted.

RECOMMENDED: Imran,Omar,Lata
The order is too short to judge the handovers.

       |priming       |coloring                     |lacquering
panel  ····························································  interval
    1  I░░░░░░░░░░░░░░O▒▒▒▒▒▒▒▒▒▒▒▒▒▒▒▒▒▒▒▒▒▒▒▒▒▒▒▒▒L▓▓▓▓▓▓▓▓▓▓▓▓▓▓    0m 38s
    2  I░░░░░░░░░░░░░░O▒▒▒▒▒▒▒▒▒▒▒▒▒▒▒▒▒▒▒▒▒▒▒▒▒▒▒▒▒L▓▓▓▓▓▓▓▓▓▓▓▓▓▓    0m 16s
    3  I░░░░░░░░░░░░░░O▒▒▒▒▒▒▒▒▒▒▒▒▒▒▒▒▒▒▒▒▒▒▒▒▒▒▒▒▒L▓▓▓▓▓▓▓▓▓▓▓▓▓▓    0m 16s

Output over the order, 1 panel to a bar (█ is 225.000 an hour):
▃██

   painter  of the work  painting  walking  waiting  hands over at
░  Imran          25.0%     42.9%     0.0%    57.1%  unit 2
▒  Omar           50.0%     68.6%     0.0%    31.4%  unit 6
▓  Lata           25.0%     51.4%     0.0%    48.6%  the end
