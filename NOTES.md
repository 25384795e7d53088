# Notes

## Rules that must always hold
1. A reading that couldn't be taken, now or back then, counts as neither a match nor a mismatch.
   It counts neither for nor against a part or a mix.
2. Process numbers and start dates never affect similarity.
3. If no past case is close enough by itself, I'm told that the incident is new, and am shown no
   repair notes. If one is close enough, I'm never told that it's new.
4. The tool never runs a repair. It starts no program, signals no process and only reads /proc.
5. A rare symptom never counts for less than a common one, and the most similar case comes first.
6. The next reading is the one that best tells the close matches apart, and none is taken twice.
7. A colleague's repair notes are never lost, even in a crash or when two of us write at once.
8. A check never skips a reading that looks for a symptom of any labeled incident.
9. Watching longer never hides a steady crash loop or a steady leak whose rate is clear of its
   margin. Each of the two kinds of restart has its own rate. Nor do helpers that come and go hide
   such a leak in a process that lasts through the watch.
10. A fault is named as a part of a mix only for a symptom that I have now, that it had, and that no
    earlier part had.
11. Pruning never removes or changes a healthy recording, or an incident that had a symptom.
12. A prune is saved whole or not at all, and a pruned number is never given out again.
13. Every command refuses a damaged casebook, such as one that lacks "last_number" or "entries", and
    never writes over it.
14. A thread or helper that merely wakes or ends never makes a measure unread. A helper that ends
    while it's being read counts as gone, and a process whose first thread has ended is read through
    its oldest one. Rule 1 outranks this rule, so there are two exceptions:
    - Without root, the reads and writes are unread if a zombie that was there as that reading began
      is collected during it. Its totals are denied, and Linux adds them to its parent's, so any
      figure could be far too high.
    - A process whose first thread has ended is unread if 100 of its threads in a row end before
      they can be read.

## Other rules
These are the ones that neither SPEC.md nor README.md gives. README.md has all the limits.

### Comparing
- A check needs a healthy recording under exactly the same service name.
- An incident keeps its symptoms as they were judged then. Later healthy recordings don't alter
  them.
- A symptom's rarity is its share of the labeled incidents in which it was read, after adding one
  that has it and one that doesn't. So one that has seldom been read counts as fairly common.
- Equally similar cases are ordered by the weight that they share, then the same service first, then
  the latest first. If a differently named fault ties with the best, the report says so, unless that
  fault is in the mix.
- The report always names the service that a repair was made on.
- An incident with no symptoms is new. A new incident's nearest case is shown without its notes.

### The next reading
- With a close match, readings that would separate the matches come first, then those in which a
  match had a symptom. Then come those in which any labeled incident had one, to rule those out,
  starting with the one that best tells all the labeled incidents apart. No others are taken, and
  the choice starts afresh after each.
- A reading that's taken to rule out incidents names those that had a symptom in it, lowest number
  first, or counts them if there are more than five.

### Mixes
- The parts of a mix are found in one pass down the ranking of all the labeled incidents. The first
  is a part if it's close enough. Otherwise, and for each later one, there are three conditions: no
  earlier part has its fault's name, ignoring capitals; it had a symptom that's present now and that
  no earlier part had; and those symptoms, which it then explains, weigh at least twice as much as
  all of its symptoms that are known to be absent now.
- Together, the parts have each symptom that any of them had, and lack those that all are known to
  lack. The rest are unread.
- A part's "(or ...)" is the first incident ranked after it whose fault isn't in the mix, and which
  in its place would have met the three conditions and explained exactly the same symptoms.
- The parts and the top close matches are described in ranking order, each once. "Close matches not
  shown" counts the rest.

### The casebook
- Labeling again renames the fault and adds the notes.
- Each `--repair` of one `label` is a line of its notes. Control characters other than tabs and line
  breaks are shown as U+FFFD.
- A forgotten number is never given out again.
- `prune` doesn't mention the incidents that it keeps. With no casebook yet, it doesn't start one.
- Dates are in UTC.

### Readings
- If the main process ends during the overview, that's an error and nothing is saved. If it ends
  later, the remaining readings are unread.
- If one living process of the service can't be read, the whole measure is unread, and not a partial
  total.
- Restarts are counted about every 0.45s, plus the time that a sample takes, whatever `--for` is.
  The overview's other measures come from 12 samples that are spread over the watch.
- Several restarts of a helper between two counts are one. A helper that's noticed though it started
  and ended between two counts shows as "helpers end as they start", and not as "helpers keep
  starting".
- Growth is the fastest steady rise of three: in the main process, in the total of the processes
  that last through the watch, and in the service's total if helpers pile up. They pile up if their
  number rises steadily, or if that total does while new ones keep coming and staying.
- The margin for growth is multiplied by 5s over the `--for`, which counts as at least 5s and at
  most 60s. When `healthy` warns of former symptoms, it goes by its own `--for`.
- "Running out of descriptors" shows once over half of the room that was left when healthy is used.
  A descriptor whose number is at or above the limit uses no room.
- A descriptor is a file if its process lists its mount, and otherwise counts as a pipe or a socket.
- A service holds a lock if one of its descriptors does, whoever took it. Shared locks that /proc
  describes in the same words count as one.
- A thread that has only just woken or gone to sleep isn't waiting for anything. The waits are
  unread if a sleeping thread is denied, or if some sleep and Linux names none of their waits for a
  second.
- Only root can read a zombie's I/O totals. For anyone else, that reading waits about half a second
  for a new zombie to be collected, and then leaves it out.
