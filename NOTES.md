# Notes

## Open questions about the spec
SPEC.md is a short brief, so these were decided here.
- **What is "output"?** Panels per hour over a whole order, from an empty line to the last delivery.
  Leaving out the start would favor lineups that settle slowly, and needs an arbitrary cut. The
  order's size can change the answer: the specialists' yard has a different best lineup for 10, 50
  and 200 panels.
- **What if the painter behind is in an uninterruptible step?** The one who walked back waits at the
  end of that step. The brief only rules out taking over, so they might have been allowed to help.
- **Can two painters share a step?** Not while one of them is painting it. A step has room for one
  panel, so a long uninterruptible step can hold up the whole line. Two who turn back together walk
  side by side.
- **Are names that look alike the same name?** No, they're compared byte for byte. So the two ways to
  encode José are two painters, and `--lineup` needs the yard's. They could be normalized instead.
- **Should a run that's too large for memory be refused?** It isn't, since the brief sets no limit on
  a yard or an order. The alternative is a fixed limit on painters times steps, and times panels.

## Rules that must always hold
1. Every panel gets each unit of work exactly once, and in order.
2. No painter ever overtakes another.
3. Nobody takes over a panel, or pauses, in the middle of an uninterruptible step.
4. No lineup that was tried has a higher measured output than the recommended one.
5. The same yard gives the same report, however the threads are scheduled, and the line never jams.
6. A painter only ever shakes hands with the two painters beside them. There's no shared clock.

## Other rules that a user would notice
- Time is in whole seconds. A single unit of work is never split, so a takeover waits for its end.
- The day starts with everybody at the start of an empty line, so the last painter does all of the
  first panel. Only the order's panels are started, and all of them are finished.
- A painter doesn't start a step once the one ahead has entered it on the way back. If both get to
  it in the same second, the one who's coming back goes first.
- "Slowest" means the longest time for a whole panel alone. Equals keep the yard's order.
- If the crew has more orders than `--tries`, it tries slowest first, the orders that are the fewest
  swaps of neighbors from that, and fastest first.
- Of lineups that tie, the first that was tried is recommended.
- `--lineup` may leave painters out. A lineup that's given twice is tried once.
- Besides the `--top` best, the ranking always shows the last lineup, and slowest first if it was tried.
- Handovers "settle" if, in the second half of the order, none moves by more than a tenth of the
  line. A cycle of up to 12 panels is named, if it covers that half and is seen three times. An
  order of fewer than 6 panels isn't judged.
- "Hands over at" is for the second half of the order, and the other shares are for all of it.
- A painter's "waiting" includes the time between their last panel and the end of the order.
- A chart is 60 columns wide, so on a longer line a very short stint may not show.
- A band starts with its painter's initial, or with `|` if that isn't a letter or a digit, or is too
  wide for the band. There are four shades, so in a larger crew they repeat.
- Every bar of the output chart covers the same number of panels, so the last may overlap the one
  before.
- A name is one word, with no comma or control character. `#` starts a comment.
- There can be at most 256 painters, which is the most threads that the runtime starts.
- An order is refused if, at the slowest paces, it could take 2^63 seconds.
- If the system refuses memory, the run ends with exit code 102. A system that grants more than it
  has, as Linux does, may kill the run instead.
