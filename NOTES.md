# Notes

## Open questions about the spec
SPEC.md is a short brief, so these were decided here.
- **What is "output"?** Panels per hour over a whole order, from an empty line to the last delivery.
  Leaving out the start would favor lineups that settle slowly, and needs an arbitrary cut.
- **What if the painter behind is in an uninterruptible step?** The one who walked back waits at the
  end of that step. The brief only rules out taking over, so they might have been allowed to help.
- **Can two painters share a step?** No. A step has room for one panel, so a long uninterruptible
  step can hold up the whole line.

## Rules that must always hold
1. Every panel gets each unit of work exactly once, and in order.
2. No painter ever overtakes another.
3. Nobody takes over a panel, or pauses, in the middle of an uninterruptible step.
4. No lineup that was tried has a higher measured output than the recommended one.
5. The same yard gives the same report, however the threads are scheduled, and the line never jams.
6. A painter only ever shakes hands with the two painters beside them. There's no shared clock.
