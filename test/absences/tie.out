An order of 4 panels, with 8 units of work on each.
Tried 2 lineups. That's every order of the crew that's workable.

    lineup, first to last    time  per hour
1*  Imran,Omar,Lata        4m 20s    55.385  ████████████████
2   Omar,Imran,Lata        4m 20s    55.385  ████████████████
* slowest first

Recommended: Imran,Omar,Lata, at 55.385 panels an hour.
It ties with 1 other lineup.

If one painter is off, and the others keep their order:
without          time  per hour  output kept
Imran          4m 20s    55.385       100.0%
Omar           4m 20s    55.385       100.0%
Lata     not workable

Each row is a panel, and each band on it is one painter's work, marked with
their initial. [==] is a step that can't be interrupted.

RECOMMENDED: Imran,Omar,Lata
The order is too short to judge the handovers.

       |priming       |lacquering
panel  ···············[===========================================]  interval
    1  O▒▒▒▒▒▒▒▒▒▒▒▒▒▒L▓▓▓▓▓▓▓▓▓▓▓▓▓▓▓▓▓▓▓▓▓▓▓▓▓▓▓▓▓▓▓▓▓▓▓▓▓▓▓▓▓▓▓▓    1m 20s
    2  I░░░░░░O▒▒▒▒▒▒▒L▓▓▓▓▓▓▓▓▓▓▓▓▓▓▓▓▓▓▓▓▓▓▓▓▓▓▓▓▓▓▓▓▓▓▓▓▓▓▓▓▓▓▓▓    1m 00s
    3  I░░░░░░░░░░░░░░L▓▓▓▓▓▓▓▓▓▓▓▓▓▓▓▓▓▓▓▓▓▓▓▓▓▓▓▓▓▓▓▓▓▓▓▓▓▓▓▓▓▓▓▓    1m 00s
    4  I░░░░░░░░░░░░░░L▓▓▓▓▓▓▓▓▓▓▓▓▓▓▓▓▓▓▓▓▓▓▓▓▓▓▓▓▓▓▓▓▓▓▓▓▓▓▓▓▓▓▓▓    1m 00s

Output over the order, 1 panel to a bar (█ is 60.000 an hour):
▆███

   painter  of the work  painting  walking  waiting  hands over at
░  Imran          15.6%     19.2%     0.0%    80.8%  unit 2
▒  Omar            9.4%     11.5%     0.0%    88.5%  unit 2
▓  Lata           75.0%     92.3%     0.0%     7.7%  the end

RANKED LAST: Omar,Imran,Lata
The order is too short to judge the handovers.

       |priming       |lacquering
panel  ···············[===========================================]  interval
    1  I▒▒▒▒▒▒▒▒▒▒▒▒▒▒L▓▓▓▓▓▓▓▓▓▓▓▓▓▓▓▓▓▓▓▓▓▓▓▓▓▓▓▓▓▓▓▓▓▓▓▓▓▓▓▓▓▓▓▓    1m 20s
    2  O░░░░░░I▒▒▒▒▒▒▒L▓▓▓▓▓▓▓▓▓▓▓▓▓▓▓▓▓▓▓▓▓▓▓▓▓▓▓▓▓▓▓▓▓▓▓▓▓▓▓▓▓▓▓▓    1m 00s
    3  O░░░░░░░░░░░░░░L▓▓▓▓▓▓▓▓▓▓▓▓▓▓▓▓▓▓▓▓▓▓▓▓▓▓▓▓▓▓▓▓▓▓▓▓▓▓▓▓▓▓▓▓    1m 00s
    4  O░░░░░░░░░░░░░░L▓▓▓▓▓▓▓▓▓▓▓▓▓▓▓▓▓▓▓▓▓▓▓▓▓▓▓▓▓▓▓▓▓▓▓▓▓▓▓▓▓▓▓▓    1m 00s

Output over the order, 1 panel to a bar (█ is 60.000 an hour):
▆███

   painter  of the work  painting  walking  waiting  hands over at
░  Omar           15.6%     19.2%     0.0%    80.8%  unit 2
▒  Imran           9.4%     11.5%     0.0%    88.5%  unit 2
▓  Lata           75.0%     92.3%     0.0%     7.7%  the end
