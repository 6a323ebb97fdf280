An order of 20 panels, with 60 units of work on each.
Tried 6 lineups. That's every order of the crew that's workable.
The ranking also has 2 shorter lineups.

    lineup, first to last           time  per hour
1   Chandra,Asha              8h 51m 04s     2.260  ████████████████
2   Chandra,Omar,Asha        10h 02m 00s     1.993  ██████████████
3   Imran,Chandra,Omar,Asha  13h 20m 48s     1.499  ██████████▌
 …
8   Imran,Asha,Omar,Chandra  20h 08m 36s    0.9929  ███████

Recommended: Chandra,Asha, at 2.260 panels an hour.
It leaves out Imran, Omar.
That's 127.6% more than the worst in the ranking.

If one painter is off from Imran,Chandra,Omar,Asha, and the others keep their order:
without          time  per hour  output kept
Imran     10h 02m 00s     1.993       133.0%
Chandra  not workable
Omar      13h 16m 44s     1.506       100.5%
Asha      19h 48m 08s     1.010        67.4%

If one painter is off from Chandra,Asha, and the others keep their order:
without         time  per hour  output kept
Chandra  18h 19m 00s     1.092        48.3%
Asha     12h 19m 00s     1.624        71.9%

Each row is a panel, and each band on it is one painter's work, marked with
their initial. [==] is a step that can't be interrupted.

RECOMMENDED: Chandra,Asha
The handovers swing: in the second half of the order, one moves by 48 units.
From panel 2 on, they repeat every 2 panels.

       |priming|outlining    |coloring                 |lacquering
panel  [==][==]········································[==][==][==]  interval
    1  A▒▒▒▒▒▒▒▒▒▒▒▒▒▒▒▒▒▒▒▒▒▒▒▒▒▒▒▒▒▒▒▒▒▒▒▒▒▒▒▒▒▒▒▒▒▒▒▒▒▒▒▒▒▒▒▒▒▒▒   54m 00s
    2  C░░░░░░░░░░░░░░░░░░░░░░░░░░░░░░░░░░░░░░░░░░░░░░░░░░░░░░░A▒▒▒    3m 40s
    …
   20  C░░░░░░░░░░░░░░░░░░░░░░░░░░░░░░░░░░░░░░░░░░░░░░░░░░░░░░░A▒▒▒    3m 40s

Output over the order, 1 panel to a bar (█ is 16.364 an hour):
▁█▁█▁█▁█▁█▁█▁█▁█▁█▁█

   painter  of the work  painting  walking  waiting  hands over at
░  Chandra        52.7%     71.4%     1.8%    26.8%  units 8 to 56
▒  Asha           47.3%     96.3%     1.6%     2.1%  the end

RANKED LAST: Imran,Asha,Omar,Chandra
The handovers settle: in the second half of the order, each stays within 4 units.
From panel 2 on, they repeat every 2 panels.

       |priming|outlining    |coloring                 |lacquering
panel  [==][==]········································[==][==][==]    interval
    1  A▒▒▒▒▒▒▒▒▒▒▒▒▒▒▒▒▒▒▒▒▒▒▒▒▒▒▒▒▒▒▒▒▒▒▒▒▒▒▒▒▒▒▒▒▒▒▒C███████████     50m 24s
    2  I░░░░░░░A▒▒▒▒▒▒▒▒▒▒▒▒▒▒▒▒▒▒▒▒▒▒▒▒▒▒▒▒▒▒▒▒▒▒▒▒▒▒▒C███████████  1h 16m 24s
    …
   20  I░░░░░░░A▒▒▒▒▒▒▒▒▒▒▒▒▒▒▒▒▒▒▒▒▒▒▒▒▒▒▒▒▒▒▒▒▒▒▒▒▒▒▒C███████████  1h 16m 28s

Output over the order, 1 panel to a bar (█ is 1.372 an hour):
▇▅█▅█▅█▅█▅█▅█▅█▅█▅█▅

   painter  of the work  painting  walking  waiting  hands over at
░  Imran           9.7%     96.0%     0.1%     3.9%  units 4 to 8
▒  Asha           70.3%     62.8%     1.1%    36.1%  unit 48
▓  Omar            0.0%      0.0%     0.0%   100.0%  unit 48
█  Chandra        20.0%     11.9%     0.3%    87.8%  the end
