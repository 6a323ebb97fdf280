An order of 200 panels, with 2,634 units of work on each.
Tried 1 lineup. That isn't every order of the crew.

    lineup, first to last               time  per hour
1*  Bilal,Dawood,Asha,Chandra  2105h 49m 00s   0.09498  ████████████████
* slowest first

Recommended: Bilal,Dawood,Asha,Chandra, at 0.09498 panels an hour.

Each row is a panel, and each band on it is one painter's work, marked with
their initial. [==] is a step that can't be interrupted.
Too short to show: priming (in steps of 4), lacquering (in steps of 4).

RECOMMENDED: Bilal,Dawood,Asha,Chandra
The handovers settle: in the second half of the order, each stays within 1 unit.
From panel 28 on, they repeat every 3 panels.

       ||coloring
panel  ····························································     interval
    1  C███████████████████████████████████████████████████████████  26h 20m 24s
    2  A▓▓▓▓▓▓▓▓▓▓▓▓▓▓▓▓▓▓▓▓▓▓▓▓▓▓▓▓▓▓▓▓▓▓▓▓▓▓▓C███████████████████   8h 53m 24s
    …
  200  B░░░░░░░░D▒▒▒▒▒▒▒▒▒▒▒A▓▓▓▓▓▓▓▓▓▓▓▓▓▓▓C██████████████████████  10h 28m 12s

Output over the order, 4 panels to a bar (█ is 0.09549 an hour):
▇█████████████████████████████████████████████████

   painter  of the work  painting  walking  waiting  hands over at
░  Bilal          15.6%     97.5%     1.1%     1.5%  units 414 to 415
▒  Dawood         19.5%     97.6%     1.3%     1.0%  units 930 to 931
▓  Asha           26.0%     97.7%     1.8%     0.6%  units 1615 to 1616
█  Chandra        38.9%     97.3%     2.7%     0.1%  the end
