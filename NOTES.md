# Notes

## Open questions about the spec
- **Are two stops still "next to each other" once their alley is reversed?** Taken as no. Neighbors
  have a direction, since "just after the blue stairs" is then on the other side of the stairs.
- **Does a move or a reversal rely on the neighbors inside its stretch?** Taken as yes, as well as
  those at its ends. Otherwise it could carry off stops that its author never saw.
- **Can a stop be removed?** The spec speaks of "live" stops but lists no removal. There is one.
- **What does "in the background" mean?** Taken as between a script's lines, a stretch at a time and
  outside any transaction. There is no second thread, so a script always prints the same.

## Rules that must always hold
1. Every live stop appears exactly once in each snapshot, even after a kill.
2. Relabeling never changes the walking order, and never aborts a transaction.
3. An edit commits only if the neighbors that it relied on are still next to each other.
4. A commit is refused only over a real conflict, and the refusal names the stops.
5. A commit is saved whole or not at all, and one that was reported survives a kill or a power cut.
6. A snapshot never changes, and nobody else sees an edit before it's committed.
