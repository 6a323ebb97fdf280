An order of 6 panels, with 18 units of work on each.
Tried 1 lineup. That's every order of the crew that's workable.

    lineup, first to last                                  time  per hour
1   Asha,Bilal,Chandra,Dawood,Esha,Farid,Gul,Hina,Imran  7m 12s    50.000  ████████████████

Recommended: Asha,Bilal,Chandra,Dawood,Esha,Farid,Gul,Hina,Imran, at 50.000 panels an hour.

Each row is a panel, and each band on it is one painter's work, marked with
their initial. [==] is a step that can't be interrupted.

RECOMMENDED: Asha,Bilal,Chandra,Dawood,Esha,Farid,Gul,Hina,Imran
The handovers settle: in the second half of the order, none of them moves.
From panel 1 on, they are the same for every panel.

       |sandin|filli|primin|sketch|outli|colori|letter|shadi|lacque
panel  ····························································  interval
    1  A░░░░░░B▒▒▒▒▒C▓▓▓▓▓▓D██████E░░░░░F▒▒▒▒▒▒G▓▓▓▓▓▓H█████I░░░░░░    4m 12s
    2  A░░░░░░B▒▒▒▒▒C▓▓▓▓▓▓D██████E░░░░░F▒▒▒▒▒▒G▓▓▓▓▓▓H█████I░░░░░░    0m 36s
    …
    6  A░░░░░░B▒▒▒▒▒C▓▓▓▓▓▓D██████E░░░░░F▒▒▒▒▒▒G▓▓▓▓▓▓H█████I░░░░░░    0m 36s

Output over the order, 1 panel to a bar (█ is 100.000 an hour):
▁█████

   painter  of the work  painting  walking  waiting  hands over at
░  Asha           11.1%     27.8%     0.0%    72.2%  unit 2
▒  Bilal          11.1%     30.6%     0.0%    69.4%  unit 4
▓  Chandra        11.1%     33.3%     0.0%    66.7%  unit 6
█  Dawood         11.1%     36.1%     0.0%    63.9%  unit 8
░  Esha           11.1%     38.9%     0.0%    61.1%  unit 10
▒  Farid          11.1%     41.7%     0.0%    58.3%  unit 12
▓  Gul            11.1%     44.4%     0.0%    55.6%  unit 14
█  Hina           11.1%     47.2%     0.0%    52.8%  unit 16
░  Imran          11.1%     50.0%     0.0%    50.0%  the end
