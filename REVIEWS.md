# Reviews

## 2027-01-09, at 9377e07
**No bug was found.**

### For the owner to decide
NOTES.md or README.md names each of these gaps, so none counts as a bug. The worst comes first.

1. **`--absences` can answer for a different lineup, and doesn't say so.** Run
   `--lineup Dawood,Chandra,Asha,Bilal --absences`. The line is quicker without Bilal, so the report
   recommends `Dawood,Chandra,Asha`, and the table is for those three. Its "without Dawood" row means
   without Dawood *and* Bilal, under the heading "If one painter is off". The four who were asked about
   get no table, and no sentence says that Bilal was dropped. It happens without `--lineup` too: on the
   standard stages with `Asha 54`, `Chandra 36` and `Imran 600 - - -`, the option changes the
   recommendation from `Imran,Asha,Chandra` to `Asha,Chandra`. That report opens "Tried 5 lineups.
   That's every order of the crew that's workable", though the crew has four. Should the report say who
   was left out, or keep the table of the lineup that was first recommended?
2. **A search of a large crew can fall well short.** README.md's figures, about 0.3% below the best on
   average, are for eight painters. Give painter `i`, from 1, the pace `25 + 37 * i % 86` in the standard
   yard. With 20 painters, the default run recommends 14.263 panels an hour, and `--tries 10000` finds
   15.572, so it's at least 8% short. With 60, it's 21.080 against 23.990, or 12% short. The report only
   says "That isn't every order of the crew", which it also says when a search has tried every workable
   order. Should it say when more `--tries` could help?
3. **"The worst that was tried" leaves out the absences.** With just `--absences`, the report says
   "That's 47.2% more than the worst that was tried", meaning 2.762 panels an hour. The table right
   below it has a lineup that made 2.514.
4. **Repeated absences are slow for the largest crews, even without `--lineup`.** With 256 stages of 3
   units, and 256 painters who are each trained for their own stage and the next, at paces drawn from 5
   to 50, a default run took 3 s. With `--absences` it dropped 38 painters, and took 54 s with nothing
   printed until the end.
5. **A mistyped number of units can use up the machine's memory.** The standard yard with
   `stage coloring 26000000` and `--panels 5` took 2 GB. With 10^13 units, the run ends at once with exit
   code 102. Sizes in between, which the system may grant and then kill, weren't tried.

### What was tried
- 3,000 random yards of up to five painters, with apprentices, ties and slow walks, against a separate
  simulation with one clock. They covered every order, searches and `--lineup`, all with `--absences`.
  The lineups tried, times, recommendation, absences, shares, handover points, intervals and whether
  handovers settle all agreed. On 100 crews of seven or eight, the count of lineups agreed with going
  through every order.
- 600 orders that only just fit on the clock, and the largest `--tries`, `--top` and `--rows`.
- 256 and 257 painters, 100,000 stages, 100,000 charted panels, and all 362,880 orders of nine painters.
- One search, 120 times on one, two and four busy cores, and a run that was stopped and continued. The
  reports were the same each time, and nothing jammed.
- Yards with CR LF, bad UTF-8, no-break spaces, and names in other scripts or with dashes. A yard cut
  short at every byte, one written twice over, one read through a link or a pipe, and the report given
  as a yard. Empty names and control characters in `--lineup`, and a full disk for the output.

## 2027-01-09, at 12763c5
**No bug was found.** This review looked where the one above didn't. Its five gaps still stand.

### For the owner to decide
The worst comes first.

1. **With apprentices, a search falls shorter than gap 2 above says, and in smaller crews.** Take that
   gap's painters, and add these. The figures are panels an hour. Should a larger crew get more tries by
   default, or a warning in the report?

   | Crew | By default | `--tries 6000` | Short by at least |
   |-|-|-|-|
   | 8, and four with `- - 30 -` | 11.419 | 12.958 | 11% |
   | 40, and one with `- 110 110 110` | 18.731 | 24.399 | 23% |
   | 40, and two with `- 110 110 110` | 18.692 | 26.270 | 28% |

   The 40 alone get 19.277 by default, so the reports suggest that taking on an apprentice lowers the
   output. With `--absences`, the second crew still only gets 19.108.
2. **A large crew needs two open files for each painter, and no page says so.** After `ulimit -n 256`,
   126 painters run, but 127 or more end with exit code 102 and "stopped: Memory: the event loop's file
   descriptor couldn't be created". NOTES.md allows 256 painters, and only gives that code for a lack of
   memory. All 256 run with a limit of 1,024.
3. **A chart can leave out whole stages, and every uninterruptible step.** NOTES.md only warns that a
   very short stint may not show. On the standard yard with `stage coloring 2600`, the heading is
   `||coloring` and there's no `[==]`, so the line looks as if it could change hands anywhere.

### What was tried
- 2,000 random yards of up to six painters, against a new simulation written from NOTES.md. This time
  it checked the report as drawn: every band and interval, which columns are marked as uninterruptible,
  the bars of output over the order, the cycles that are named, the rows for `--top` and `--rows`, the
  star and the ties. Each reason given for an unworkable `--lineup` was true. All agreed.
- The same yards against a build of 2797346, from before `--absences`, with every order, with `--tries`
  and with `--lineup`. All 6,000 runs had the same output and exit code. The 15 cases in examples.jsonl
  and ticket.jsonl pass.
- 200 shuffled crews of 9 to 256 with apprentices, each built from a workable order. The search always
  found one, tried none twice, and tried them all where there were fewer than 720. Also searches of
  just one fewer than every order, for eight and nine painters. For crews of 7 and 12, more `--tries`
  never gave a worse recommendation.
- 46,598 characters as the first of a painter's and a stage's name, in bands of one and two columns,
  and names with joiners. Nothing panicked. Names such as `walk`, `-` and `30` work, and the message for
  an unworkable lineup of 256 long names isn't cut short.
- Signals during a run, a pipe that stalls for 70 s on the way in or out, closed standard input and
  error, and a small stack. Options that are repeated, joined or misspelled, and odd paths for the yard.
