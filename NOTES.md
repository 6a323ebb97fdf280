# Notes

## Open questions about the spec
None.

## Rules that must always hold
1. Every panel gets each unit of work exactly once, and in order.
2. No painter ever overtakes another.
3. Nobody takes over a panel, or pauses, in the middle of an uninterruptible step.
4. No lineup that was measured, in any round of a search or for `--absences`, has a higher output than
   the recommended one.
5. The same yard and options give the same report, however the threads are scheduled, and the line
   never jams.
6. A painter only ever shakes hands with the two painters beside them. There's no shared clock.
7. Nobody ever paints a unit of a stage that they aren't trained for.
8. Every lineup that's tried is workable. That means that its first painter is trained for the first
   stage and its last for the last, no stage lies after a painter's last stage and before the next
   painter's first, and nobody's stages all come before those of anyone behind them.
9. Each row in a table of absences is just what `--lineup` gives for that table's lineup without that
   one painter, with the same yard and `--panels`. It says `not workable` if the others aren't a
   workable lineup, or nobody is left.
10. Without `--lineup`, the report says that every workable order was tried exactly when it was, even
    if that took a search's last try. It only adds "that's workable" if unworkable orders are left,
    and never with `--lineup`.
11. A run is refused with exit code 1, before anything is measured, if the yard's painters times its
    steps, or times `--panels`, is above 10,000,000. All its painters count, whatever `--lineup` says.

## Other rules that a user would notice
- Time is in whole seconds. A single unit of work is never split, so a takeover waits for its end.
- The day starts with an empty line, and each painter at the start of their first stage, or beside the
  painter behind if that's further on. Getting there takes no time, and doesn't count as walking.
  Only the order's panels are started, and all of them are finished.
- Nobody helps in or shares a step that's being painted, so whoever walks back to one waits at its
  end. Two who turn back together walk side by side.
- A painter doesn't start a step once the one ahead has entered it on the way back. If both get to
  it in the same second, the one who's coming back goes first.
- "Slowest" means the most seconds per unit, over all the units that the painter is trained for.
  Equals keep the yard's order.
- If the crew has at most `--tries` orders, workable or not, every workable one is tried. Those that
  are the fewest swaps of neighbors from slowest first come first.
- If it has more, a search tries `--tries` workable orders, or all of them if there are fewer.
  - It opens with slowest first and its reverse, where they're workable, and then an order that's
    workable if any is: each place goes to whoever can take it and whose training ends soonest.
  - It goes on in rounds of 48 lineups, or one for each painter, or an eighth of all so far,
    whichever is most. Each is one of the 16 best so far, with one painter moved or two swapped. These
    are drawn from a fixed seed.
  - While the draws give orders that are unworkable or already tried, it draws on more than 16. If
    they still don't fill the round, other workable orders do.
- Of lineups that tie, the first that was tried is recommended.
- `--lineup` may leave painters out. A lineup that's given twice is tried once. The message for an
  unworkable one gives the lineup and one fault, though it may have more.
- A painter needs at least one number, and a line with a `-` needs an entry for every stage. A yard
  is refused if nobody is trained for a stage, even with `--lineup`.
- Besides the `--top` best, the ranking always shows the last lineup, and slowest first if it was tried.
- Handovers "settle" if, in the second half of the order, none moves by more than a tenth of the
  line. A cycle of up to 12 panels is named, if it covers that half and is seen three times. An
  order of fewer than 6 panels isn't judged.
- "Hands over at" is for the second half of the order, and the other shares are for all of it.
- A painter's "waiting" includes holding a panel at the end of their last stage, standing at the start
  of their first, and the time between their last panel and the end of the order.
- A chart's column shows the step that's under its middle, so on a long line a very short stint may
  not show. "Too short to show" gives the size of a stage's steps if that's more than one unit. It
  doesn't name a stage that gets even one column, though the chart may have no room for its name.
- A band starts with its painter's initial, or with `|` if that isn't a letter or a digit, or is too
  wide for the band. There are four shades, so in a larger crew they repeat.
- Every bar of the output chart covers the same number of panels, so the last may overlap the one
  before.
- A name is one word, with no comma or control character. `#` starts a comment. Names are compared
  byte for byte, so the two ways to encode José are two painters.
