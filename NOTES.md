# Notes

## Open questions about the spec
- **How close is "close enough"?** The spec gives no number. It's 50% here: the symptoms that two
  incidents share weigh at least as much as those on which they differ.
- **Do another service's incidents count?** They do here, since symptoms are relative to each
  service's own health. The report always names the service that a repair was made on.
- **What is a service?** Here it's one process and all its descendants, which are its helpers.

## Rules that must always hold
1. A reading that couldn't be taken, now or back then, counts as neither a match nor a mismatch.
2. Process numbers and start dates never affect similarity.
3. If no past case is close enough, I'm told that the incident is new, and am offered no repair. If
   one is close enough, I'm never told that it's new.
4. The tool never runs a repair. It starts no program, signals no process and only reads /proc.
5. A rare symptom never counts for less than a common one, and the most similar case comes first.
6. The next reading is the one that best tells the close matches apart, and none is taken twice.
7. A colleague's repair notes are never lost, even in a crash or when two of us write at once.
