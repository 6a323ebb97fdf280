# paintline
paintline helps a truck painting yard decide in what order its painters should stand on the line.

The yard works as a bucket brigade, in which nobody is assigned a stage. Whoever finishes a panel walks
back and takes over from the painter behind, who does the same in turn, and the first painter starts a
new panel. The order in which the painters stand is called a lineup. paintline simulates an order of panels
for each lineup that it tries, recommends the one with the highest output, and charts where the panels
change hands.

## An example
Run `stet build` in this folder, which writes the program to tmp/main. If you don't name a yard, it uses
the standard one, yards/standard.txt, which has four stages and four painters. This command tries every
lineup of them, lists the best three, and charts six panels:

    $ tmp/main --top 3 --rows 6
    An order of 200 panels, with 60 units of work on each.
    Tried 24 lineups. That's every order of the crew.

         lineup, first to last             time  per hour
     1*  Bilal,Dawood,Asha,Chandra  49h 11m 36s     4.066  ████████████████
     2   Asha,Bilal,Dawood,Chandra  49h 35m 56s     4.032  ███████████████▊
     3   Bilal,Asha,Dawood,Chandra  49h 37m 41s     4.030  ███████████████▊
      …
    24   Dawood,Chandra,Asha,Bilal  72h 24m 15s     2.762  ██████████▊
    * slowest first

    Recommended: Bilal,Dawood,Asha,Chandra, at 4.066 panels an hour.
    That's 47.2% more than the worst in the ranking.

    Each row is a panel, and each band on it is one painter's work, marked with
    their initial. [==] is a step that can't be interrupted.

    RECOMMENDED: Bilal,Dawood,Asha,Chandra
    The handovers settle: in the second half of the order, each stays within 1 unit.
    From panel 10 on, they repeat every 3 panels.

           |priming|outlining    |coloring                 |lacquering
    panel  [==][==]········································[==][==][==]  interval
        1  C███████████████████████████████████████████████████████████   36m 00s
        2  A▓▓▓▓▓▓▓▓▓▓▓▓▓▓▓▓▓▓▓▓▓▓▓▓▓▓▓▓▓▓▓▓▓▓▓▓▓C█████████████████████   13m 48s
        3  D▒▒▒▒▒▒▒▒▒▒▒▒▒▒▒▒▒▒▒▒▒▒▒▒▒A▓▓▓▓▓▓▓▓▓▓▓▓▓▓C██████████████████   12m 18s
        4  B░░░░░░░░░░░░░░░░░D▒▒▒▒▒▒▒▒▒▒A▓▓▓▓▓▓▓▓▓▓▓▓C█████████████████   11m 24s
        …
      199  B░░░░░░░░░D▒▒▒▒▒▒▒▒▒▒A▓▓▓▓▓▓▓▓▓▓▓▓▓▓▓C██████████████████████   14m 52s
      200  B░░░░░░░░D▒▒▒▒▒▒▒▒▒▒▒A▓▓▓▓▓▓▓▓▓▓▓▓▓▓▓C██████████████████████   14m 52s

    Output over the order, 4 panels to a bar (█ is 4.121 an hour):
    ▆█████████████████████████████████████████████████

       painter  of the work  painting  walking  waiting  hands over at
    ░  Bilal          15.9%     97.1%     1.1%     1.8%  units 9 to 10
    ▒  Dawood         19.3%     94.3%     1.3%     4.4%  units 21 to 22
    ▓  Asha           26.1%     95.6%     1.7%     2.7%  unit 37
    █  Chandra        38.6%     94.2%     2.6%     3.2%  the end

    RANKED LAST: Dawood,Chandra,Asha,Bilal
    The handovers swing: in the second half of the order, one moves by 52 units.
    From panel 4 on, they repeat every 4 panels.

           |priming|outlining    |coloring                 |lacquering
    panel  [==][==]········································[==][==][==]    interval
        1  B███████████████████████████████████████████████████████████  1h 30m 00s
        2  A▓▓▓▓▓▓▓▓▓▓▓▓▓▓▓▓▓▓▓▓▓▓▓▓▓▓▓▓▓▓▓▓▓▓▓▓▓▓▓▓▓▓▓▓▓▓▓▓▓▓▓▓▓▓▓B███      6m 04s
        3  C▒▒▒▒▒▒▒▒▒▒▒▒▒▒▒▒▒▒▒▒▒▒▒▒▒▒▒▒▒▒▒▒▒▒▒▒▒▒▒▒▒▒▒▒▒▒▒▒▒▒▒▒▒▒▒B███      6m 04s
        4  D░░░░░░░░░░░░░░░░░░░░░░░░░░░░░░░░░░░░░░░░░░░░░░░░░░░░░░░B███      6m 04s
        …
      199  D░░░C▒▒▒▒▒▒▒▒▒▒▒▒▒▒▒▒▒▒▒▒▒▒▒▒▒▒▒▒▒▒▒▒▒▒▒▒▒▒▒▒▒▒▒▒▒▒▒▒▒▒▒B███      6m 04s
      200  D░░░░░░░░░░░░░░░░░░░░░░░░░░░░░░░░░░░░░░░░░░░░░░░░░░░░░░░B███      6m 04s

    Output over the order, 4 panels to a bar (█ is 2.776 an hour):
    ▆█████████████████████████████████████████████████

       painter  of the work  painting  walking  waiting  hands over at
    ░  Dawood         28.2%     93.6%     1.3%     5.1%  units 4 to 56
    ▒  Chandra        26.6%     44.1%     1.2%    54.7%  units 9 to 56
    ▓  Asha           21.3%     52.9%     1.0%    46.1%  units 15 to 56
    █  Bilal          23.9%     98.9%     1.1%     0.0%  the end

### How to read it
**The recommendation** is the line that starts with "Recommended". Here Bilal should start the panels and
Chandra should finish them, with Dawood and then Asha between.

**The ranking** above it lists the best lineups and the worst. "Time" is how long the whole order takes,
from an empty line to the last delivery, and "per hour" is the panels delivered in an hour over that
time. So the best lineup can depend on the size of the order. The star marks the lineup that goes from the
slowest painter to the quickest, which is often the best.

**The close-ups** show the recommended lineup, and then the one that's ranked last.
- In the chart, each row is a panel, which moves through the stages from left to right. A letter shows
  where a painter took it, and "interval" is the time since the delivery before. `[==]` is a step that can't
  be interrupted, and each `·` is work that can change hands after any unit.
- If the letters fall into columns, as in the first chart, the handovers have settled, and the line has
  balanced itself. In the second chart they swing, because the others keep catching up with Bilal.
- The row of bars shows the output from the start of the order to its end.
- The last table gives each painter's share of the work, how they spent their time, and where they
  hand panels over, in units of work from the start of the line.

If a stage is too short to get one of the chart's 60 columns, a line after the key says so, as in
`Too short to show: priming (in steps of 4), outlining.`

## Other runs
`tmp/main --help` lists all the options. These are the common ones:

| Command | What it does |
|-|-|
| `tmp/main yards/specialists.txt` | It reads the yard from a file. In this one, slowest first isn't best. |
| `tmp/main --panels 50` | It paints an order of 50 panels, in place of 200. |
| `tmp/main --lineup Chandra,Asha,Dawood,Bilal --lineup Bilal,Dawood,Asha` | It compares just these lineups. |
| `tmp/main --absences` | It also shows what it costs when each painter is off. |

The exit code is 1 for a mistake in the yard, a run that's too large or a crew with no workable
order. It's 2 for a wrong option, an unworkable `--lineup` or a file that can't be read.

## Describing a yard
A yard is a text file that lists the stages, in order, and the painters. It has these kinds of line:

    stage priming 8 in steps of 4   # 8 units of work, in two steps that can't be interrupted
    stage coloring 26               # can change hands after any unit
    painter Asha 54                 # seconds for a unit of work
    painter Bilal 90 40             # or a number for each stage
    painter Imran 60 -              # with - for a stage that they aren't trained for
    walk 1                          # seconds to walk back past a unit (0 if it's left out)

## Apprentices
A painter's stages have to follow one another. They hold a panel at the end of their last stage until
the one ahead comes for it, and walk back no further than the start of their first. This is the crew
of yards/apprentices.txt, for priming, outlining, coloring and lacquering:

    painter Asha    54
    painter Bilal   90  -  -  -
    painter Chandra 36 36 36  -
    painter Dawood   -  - 72 40

Only workable lineups are tried. The first painter has to be trained for the first stage, and the
last for the last. No stage may lie between one painter's stages and the next one's, and nobody's
stages may all come before those of anyone behind them. That leaves five of this crew's 24 orders,
as `tmp/main yards/apprentices.txt` shows:

    Tried 5 lineups. That's every order of the crew that's workable.

        lineup, first to last             time  per hour
    1   Bilal,Asha,Chandra,Dawood  52h 17m 32s     3.825  ████████████████
    2   Bilal,Chandra,Dawood,Asha  53h 10m 32s     3.761  ███████████████▋
    3   Bilal,Chandra,Asha,Dawood  58h 59m 32s     3.390  ██████████████▏
    4   Asha,Bilal,Chandra,Dawood  80h 58m 48s     2.470  ██████████▎
    5   Chandra,Bilal,Asha,Dawood  88h 48m 28s     2.252  █████████▍

## When a painter is off
`--absences` also tries the recommended lineup without each of its painters, on the whole order, and
doesn't use up `--tries`. `tmp/main yards/apprentices.txt --absences` adds this to the report:

    If one painter is off, and the others keep their order:
    without          time  per hour  output kept
    Bilal     63h 31m 12s     3.149        82.3%
    Asha      80h 58m 48s     2.470        64.6%
    Chandra   88h 48m 28s     2.252        58.9%
    Dawood   not workable

A table has a row for each painter, from first to last, whatever `--top` is.

A slow painter can hold the others up, so the line is sometimes quicker without them. Then the quickest
shorter lineup joins the ranking and is recommended, even with `--lineup`. If several tie, it's the first
in the table. Its own absences are tried in the same way, until none is quicker. "Tried" doesn't count
those that join, and "The ranking also has" does, after any advice on `--tries`. The other shorter lineups
are left out of the ranking, its ties and "the worst in the ranking".

The report then says who is left out, and has two tables: one for the lineup that would be recommended
without `--absences`, and one for the lineup that is. "Output kept" is a share of the output of the table's
own lineup, so it can pass 100%. This is from `tmp/main --lineup Dawood,Chandra,Asha,Bilal --absences`:

    Recommended: Dawood,Chandra,Asha, at 3.413 panels an hour.
    It leaves out Bilal.
    That's 23.6% more than the worst in the ranking.

    If one painter is off from Dawood,Chandra,Asha,Bilal, and the others keep their order:
    without         time  per hour  output kept
    Dawood   87h 10m 52s     2.294        83.1%
    Chandra  98h 59m 16s     2.020        73.1%
    Asha     92h 41m 58s     2.158        78.1%
    Bilal    58h 35m 41s     3.413       123.6%

    If one painter is off from Dawood,Chandra,Asha, and the others keep their order:
    …

## Large crews
If the crew has more orders than `--tries`, which is 720 by default, paintline searches. It keeps varying
the best lineups that it has measured, as NOTES.md describes. That may miss the best order.

slow/search.sh draws crews of eight on the standard yard's stages, with paces from 25 to 110, and
compares the default run's output with the best of all 40,320 orders. It found this, for 20
crews of each kind:

| Crew | Paces | Below the best, on average | At worst | Found the best |
|-|-|-|-|-|
| No apprentices | one for each painter | 0.19% | 1.68% | 12 of 20 |
| | one for each stage | 0.27% | 2.39% | 16 of 20 |
| Apprentices | one for each painter | 0.09% | 1.74% | 19 of 20 |
| | one for each stage | 0.31% | 5.52% | 17 of 20 |

In the crews with apprentices, each painter had a chance of 3 in 8 of getting a drawn run of stages.

A larger crew falls further short, above all with apprentices. On the same stages, give painter `i`,
from 1, the pace `25 + 37 * i % 86`. These are panels an hour, and the best order may be better still:

| Crew | By default | `--tries 6000` | Short by at least |
|-|-|-|-|
| 12 | 10.929 | 11.021 | 0.8% |
| 20 | 14.263 | 15.519 | 8% |
| 40 | 19.277 | 20.815 | 7% |
| 60 | 21.080 | 23.397 | 9% |
| 8, and four apprentices with `- - 30 -` | 11.419 | 12.958 | 11% |
| 40, and one with `- 110 110 110` | 18.731 | 24.399 | 23% |
| 40, and two with `- 110 110 110` | 18.692 | 26.270 | 28% |

So give two such crews more tries before you compare them. Whenever a search leaves a workable order
untried, the report says "A larger --tries may find a better one."

## How large a run can be
A yard may have at most 256 painters, which is the most threads that the runtime starts. A run is refused
at once if it breaks any of these limits, which count all the yard's painters, whatever `--lineup` says:
1. At the slowest paces, the order has to take less than 2^63 seconds.
2. Painters times steps may be at most 10,000,000. A stage without `in steps of` has a step for each unit.
3. Painters times `--panels` may be at most 10,000,000.

So a crew of four may have 2,500,000 steps and as many panels, and a crew of 256 may have 39,062. The
limits are checked in that order, before any fault in `--lineup` and before finding that no order is
workable.

Each painter who's in a lineup needs about 16 bytes for each step of the line, and in a charted
lineup, about 64 for each panel. Runs at the limit on steps took 220 to 490 MB, and at the limit on
panels up to 640 MB. `--rows` has no limit, and a million rows that are printed take about 500 MB more.
If the system refuses memory to a run that's within the limits, it ends with exit code 102. A system that
grants more than it has, as Linux does, may kill the run instead.

A crew also needs about two open files for each painter. After `ulimit -n 256`, 125 painters run, and 126
end with exit code 102. Raise that limit for a larger crew: `ulimit -n 1024` is enough for 256.

## What's proved
The rules in this section are proved for every input, and not just for those that a test tries. The
proofs don't rule out a panic or running out of memory. They start from the yard as it was read, and
stop short of the printed report.

**The rules of the line** are proved of a rehearsal. That runs the painters' real code without
threads, one action at a time, in any order. For any yard, workable lineup and number of panels:
- Nobody paints a stage that they aren't trained for, or has a panel outside their stages.
- Every panel gets each unit of work exactly once and in order, at the pace of whoever paints it.
- A step is done in one go, and a panel only changes hands between steps.
- Nobody overtakes, whether they're painting, waiting or walking. A step only starts on a panel once it
  has ended on the panel before.
- A painter who has a panel keeps painting, unless the one ahead is in the way or their own last stage
  has ended. They hand it over as soon as it's between steps and the one ahead has walked back to it.
- The line never jams, and the order gets finished. No message between neighbors is lost or taken twice.
- The result is the same whichever painter acts first, and each painter's timesheet says what they did.

It isn't proved that the threads behave as a rehearsal does. That's tested, and rests on the runtime's
locks. What's proved is that a thread sets its painter up in the same way, that messages are passed
unaltered, and that an action sends or takes at most one.

**Only neighbors shake hands.** A painter's thread only exchanges messages with the painters on either
side of them in a lineup. It has no clock, and shares nothing else but a place to hand in its
timesheet and the means to wake a thread.

**The recommendation**
- Every lineup that's tried is workable, has nobody in two places, and paints the whole order.
- The ranking has just the lineups that were given with `--lineup`, or without it, at most `--tries`
  orders of the whole crew. Only `--absences` can add to it.
- A lineup is ranked by the time at which its own last painter finished.
- No lineup that was measured, in a search or for an absence, has a higher output than the recommended
  one. An order that wasn't tried may be better.

**Size.** No thread is started for a run that's over the limit on steps or on panels. A run that's within
both, and fits on the clock, goes on to choose its lineups.

**Absences**
- They're only tried with `--absences`.
- There's a table for the lineup that would be recommended without them, and a second just if another
  is recommended in the end, for that one. Each has a row for each of its painters, from first to last.
- A row has a time if the others, in the same order, are workable, and otherwise it has none. The time is
  the one that was measured for them, on the same yard and number of panels.
- The ranking loses nothing, and only gains lineups that were measured to be quicker than the one that
  was first recommended. "Tried" is worked out from the ranking as it was before.

## What's checked on every run
- Every painter in a lineup hands in a timesheet, only after their last panel, and it isn't mixed up
  with another. The proof of the recommendation relies on this.
- Two neighbors in a lineup never have more than one message waiting between them.
- A charted lineup takes the same time when it's run again.

## What's only tested
- That a sleeping thread is woken when it has mail, and gets on with all of its lineups. The threads
  are compared with the rehearsal and with a plain model that has one clock, on small generated
  yards and under simulated schedules. Scripts run 256 painters and a line of 5 million steps.
- That an order which is accepted never overflows the clock.
- The message and exit code for a run that's too large, and which limit is checked first.
- Reading a yard and the names in `--lineup`, that a workable lineup is accepted, and the reason that's
  given for an unworkable one.
- That a workable order is found if there is one, that none is missed when all are to be tried, and
  their sequence. These are compared with going through every order, for crews of up to six.
- That the report says every workable order was tried exactly when it was. What's proved is that an
  order which is found to be left over is workable, and isn't among those that it was compared with.
- That a search uses its tries, ranks every order that it tries, tries none twice, opens with slowest
  first and its reverse, and goes the same way on every run.
- That a search gets near the best, for a small crew. A larger one can fall well short, as "Large
  crews" shows.
- That the time printed for an absence is the one that a separate run with `--lineup` prints, and
  which shorter lineup is recommended if several are quicker.
- Working out the figures, charts and verdicts of the report, who is left out and which stages are too
  short to show, spelling lineups as names, and printing it.

## How long it takes
Most of the time goes on handshakes, and there's one for each pair of neighbors, panel and lineup.
What one costs depends on whether the painters have cores to themselves, since a painter who isn't
running holds up both neighbors. These are from a virtual machine with four AMD EPYC cores:

| Run | Cores | Time |
|-|-|-|
| The standard yard's 24 lineups, `--panels 100000` | four, idle | about 2 s |
| | one, idle | about 4 s |
| | four, each busy with another program | 7 to 12 s |
| The same, `--panels 2000000` | four, idle | usually about 40 s, and at best 18 s |
| A search of 720 lineups of 8 painters | four, idle | about 0.5 s |
| A search of 720 lineups of 256 painters, on 2,050 steps | four, idle | about 8 s |
| `--absences` for a lineup of those 256 painters | four, idle | about 1 s more |

Absences are tried again each time that a shorter lineup is recommended. With 256 painters given
fastest first, that happened 56 times on one yard, and took 46 s. On another it happened 255 times,
which is the most that it can, and took 2 minutes.

A virtual machine's host matters too. Runs were up to eight times slower while it took the cores
away, which `top` shows as steal. None of this changes the report.

## How it works
Each painter is a thread, and keeps their own simulated time. A handover is one exchange between two
neighbors: the one ahead says when they left each step and turned back, and the one behind works out
where they meet, and answers with the panel. There's no shared clock, and no lock that the whole
line uses. A thread works in many lineups at once, so that it seldom has to sleep.

| File in src/ | What it has |
|-|-|
| main.stet | The options, the refusals, and the steps of a run |
| plan.stet, findings.stet, report.stet | Those steps: choosing lineups, measuring them, and laying out the report |
| yard.stet | Stages and painters, and how they're read |
| lineup.stet, spelling.stet, workable.stet | What a lineup is, how it's written as names, and whether it can work |
| slowness.stet, crew_orders.stet | Who is slowest, and the orders in which the whole crew can stand |
| search.stet, ranking.stet | Which lineups are tried in a large crew, and which is best |
| absences.stet | The recommended lineup without each of its painters |
| route.stet | The stages as a row of steps, at one painter's pace |
| stint.stet | The rules of the line, for one painter and one panel |
| handshake.stet, shift.stet, brigade.stet | The links between neighbors, a painter's day, and the threads |
| comparison.stet, chart.stet, balance.stet, format.stet | The parts of the report |
| order.stet, rehearsal.stet, seating.stet, proofs/ | The rules of a whole order, and their proofs. The command runs none of this |
| model.tests | A slow, plain model of the line, which the tests compare the program with |
| samples.tests, report_reader.tests | The yards that the tests share, and their helpers for reading a report |

`stet prove --thorough` proves the claims, and `stet test --thorough --scripts` runs the tests and the
scripts in test/.
