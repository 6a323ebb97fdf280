# paintline
Simulates a truck painting yard that works as a bucket brigade. Nobody is assigned a stage. Whoever
finishes a panel walks back and takes over from the painter behind, who does the same in turn, and
the first painter starts a new panel. paintline tries lineups of the crew, recommends the one with
the highest output, and charts where the panels change hands.

    stet build
    tmp/main                            # every lineup of the standard yard
    tmp/main yards/specialists.txt      # a yard where slowest first isn't best
    tmp/main --lineup Chandra,Asha,Dawood,Bilal --lineup Bilal,Dawood,Asha --panels 50 --rows 24

`--help` lists the options. The report ranks the lineups, and then shows the best and the worst up
close. Each row here is a panel, each band is one painter's work, and `[==]` is a step that can't be
interrupted:

    RECOMMENDED: Bilal,Dawood,Asha,Chandra
    The handovers settle: in the second half of the order, each stays within 1 unit.
    From panel 10 on, they repeat every 3 panels.

           |priming|outlining    |coloring                 |lacquering
    panel  [==][==]········································[==][==][==]  interval
        1  C███████████████████████████████████████████████████████████   36m 00s
        2  A▓▓▓▓▓▓▓▓▓▓▓▓▓▓▓▓▓▓▓▓▓▓▓▓▓▓▓▓▓▓▓▓▓▓▓▓▓C█████████████████████   13m 48s
        3  D▒▒▒▒▒▒▒▒▒▒▒▒▒▒▒▒▒▒▒▒▒▒▒▒▒A▓▓▓▓▓▓▓▓▓▓▓▓▓▓C██████████████████   12m 18s
        4  B░░░░░░░░░░░░░░░░░D▒▒▒▒▒▒▒▒▒▒A▓▓▓▓▓▓▓▓▓▓▓▓C█████████████████   11m 24s
        5  B░░░░░░░░D▒▒▒▒▒▒▒▒▒A▓▓▓▓▓▓▓▓▓▓▓C████████████████████████████   18m 18s
        6  B░░░░░░░░D▒▒▒▒▒▒▒A▓▓▓▓▓▓▓▓▓▓▓▓▓▓▓▓▓▓▓C██████████████████████   14m 51s
        7  B░░░░░░░D▒▒▒▒▒▒▒▒▒▒▒▒▒A▓▓▓▓▓▓▓▓▓▓▓▓▓▓C██████████████████████   14m 51s
        8  B░░░░░░░░░░░D▒▒▒▒▒▒▒▒▒▒A▓▓▓▓▓▓▓▓▓▓▓▓▓▓C█████████████████████   13m 56s
        …
      197  B░░░░░░░░D▒▒▒▒▒▒▒▒▒▒▒A▓▓▓▓▓▓▓▓▓▓▓▓▓▓▓C██████████████████████   14m 52s
      198  B░░░░░░░░░D▒▒▒▒▒▒▒▒▒▒▒A▓▓▓▓▓▓▓▓▓▓▓▓▓▓C██████████████████████   14m 15s
      199  B░░░░░░░░░D▒▒▒▒▒▒▒▒▒▒A▓▓▓▓▓▓▓▓▓▓▓▓▓▓▓C██████████████████████   14m 52s
      200  B░░░░░░░░D▒▒▒▒▒▒▒▒▒▒▒A▓▓▓▓▓▓▓▓▓▓▓▓▓▓▓C██████████████████████   14m 52s

## Describing a yard
    stage priming 8 in steps of 4   # 8 units of work, in two steps that can't be interrupted
    stage coloring 26               # can change hands after any unit
    painter Asha 54                 # seconds for a unit of work
    painter Bilal 90 40             # or a number for each stage
    walk 1                          # seconds to walk back past a unit (0 if it's left out)

The exit code is 1 for a mistake in the yard, and 2 for a wrong option or a file that can't be read.

## How it works
Each painter is a thread, and keeps their own simulated time. A handover is one exchange between two
neighbors: the one ahead says when they left each step and turned back, and the one behind works out
where they meet, and answers with the panel. There's no shared clock, and no lock that the whole
line uses. A thread works in many lineups at once, so that it seldom has to sleep.

On four cores a handshake takes about 200 ns. The standard yard's 24 lineups paint 2 million panels
each in 25 s, and 720 lineups of 256 painters paint 200 each in 4 s.

| File in src/ | What it has |
|-|-|
| yard.stet | Stages and painters, and how they're read |
| stint.stet | The rules of the line, for one painter and one panel |
| handshake.stet, shift.stet, brigade.stet | The links between neighbors, a painter's day, and the threads |
| lineups.stet, ranking.stet | Which lineups are tried, and which is best |
| comparison.stet, chart.stet, balance.stet, format.stet | The report |

## What's proved
For each stint, which is one painter's work on one panel, given their step times and what the
painter ahead told them:
- It starts just where the panel was left, and does each step once, in order. The last painter's
  stint finishes the panel.
- Each step gets its whole time, and the panel only changes hands between steps.
- The painter never gets past the one ahead, enters a step before they have finished it, or
  passes them as they walk back.
- The painter never waits or stops unless the one ahead is in the way.

And among the measured times, no lineup's is shorter than the recommended one's. None is left out of
the ranking or given another's time. Every lineup paints the same order, so that's the highest output.

## What's only tested
- That the stints join up into a whole order in which no work is missed or repeated, and no step ever
  holds two panels. Turning a yard into step times is only tested too.
- That the threads pass the right messages, never jam, and give the same result however they're
  scheduled. They're compared on generated yards with a plain model that has one clock.
- Reading a yard, choosing the lineups, measuring them and drawing the report.

Every run also checks that a link never holds two messages, and that a charted lineup takes the same
time when it's run again.
