# Notes

## Open questions about the spec
The spec is a short brief, so these are decisions that the owner may want to change.
- **Where is the fixed journal, and how is it written?** The report tries two, at the disk's edge and
  in its middle. Each has as many sectors as the scattered one, and also takes whichever of them is
  reachable soonest, so only the placement differs.
- **What if idle time ends before the sweep does?** The sweep stops before a write that would run
  over, and the next one carries what's left.
- **What if the spares run out before there's any idle time?** The commit sweeps first, and that
  counts as part of its time.

## Rules that must always hold
1. A commit that was reported is never lost, wherever the power fails.
2. A commit is there whole or not at all.
3. Each journal write takes the free spare that the head can reach soonest.
4. A spare is reused only when recovery no longer needs it.
5. A stale sector from an earlier commit is never replayed over a newer page.
6. A damaged sector is never passed off as part of the catalog.
