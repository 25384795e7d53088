# Have We Seen This Before

`seen` watches a troubled Linux service through /proc for a few seconds, turns what it sees into
symptoms, and compares them with incidents that colleagues have solved. If several are close, it
takes whichever further reading best tells them apart. It shows their repair notes, or says that the
incident is new. It never runs a repair.

## Try it
Build it with `stet release -o out/seen`, and put out/ on your PATH. Run it as root or as the
service's user, and set SEEN_BOOK to a folder that everyone on the shift can write.

    export SEEN_BOOK=$(mktemp -d)
    sleep 600 & pid=$!
    seen healthy nap $pid       # while it's well
    kill -STOP $pid
    seen check nap $pid         # "This incident is new", saved as #2
    seen label 2 "left paused" --repair "A debugger was left attached. Send it SIGCONT."
    seen check nap $pid
    kill -KILL $pid

The second check prints, among other lines:

    Symptoms of nap:
      stopped main process  1  (healthy: 0)

    Seen before: #2 left paused

    #2 left paused (nap, 2027-01-09): 100% similar
      Both have:    stopped main process
      Repair notes of 2027-01-09:
        A debugger was left attached. Send it SIGCONT.

`seen list`, `seen show N` and `seen forget N` look after the casebook, and `seen check --help` has
the options. `check` exits with 0 if the incident was seen before, 1 if it's new, 2 on an error, and
3 if it printed its report but couldn't save the incident.

- Make several healthy recordings, at quiet and at busy times. Their range is what counts as normal.
- If you doubt a match, run `check --full` before you repair anything. It saves every reading, which
  lets later checks tell this incident from the one that it resembles.

## How it decides
| Reading | Looks for |
|-|-|
| overview, always taken | rising or many descriptors, memory and threads; spinning or stuck threads; CPU use; stopped, dead, missing, extra or restarting helpers, and those that end as they start |
| file locks | locks that are held or waited for |
| waits | threads that wait for each other, for a full pipe or for a helper |
| memory maps | too many of them, and code whose file was deleted or replaced |
| open files | whether the descriptors are files, or pipes and sockets |
| sockets | many, lost, unanswered, unaccepted or half-closed connections, and queued data |
| reads and writes | heavy I/O, or writing that has stopped |

A symptom is a value that's outside the healthy range by a margin (see the table in
src/symptoms.stet). It weighs from 100, if nearly every labeled incident has it, to 1,000, if nearly
none does. Similarity is the weight of the symptoms that both incidents have, as a share of those
that either has, counting only what was read in both. 50% is close enough.

## What's proved
- A symptom that's unread in either incident adds nothing to their score, for or against, whatever
  the other one says about it. A symptom is unread exactly when its measure is missing now or from
  every healthy recording.
- A value that a healthy recording had is never a symptom.
- A rarer symptom never weighs less than a commoner one. The ranking has every incident that it was
  given, the most similar first.
- A check finds no match exactly when none of the incidents that it was given is close enough, and
  then it has no reading left untried.
- Among close matches, no untaken reading scores higher for telling them apart than the one that's
  picked, and picking doesn't stop while one could tell them apart. That the score is the weight of
  their differences is only tested.
- Adding, labeling or forgetting an entry changes no other entry, and labeling keeps the earlier
  notes. This is about the casebook in memory.

The compiler checks that the program can't start or signal another. At run time it's limited to
reading /proc and editing the casebook's folder.

## What's only tested
- Reading /proc, turning samples into measures, and leaving a measure out when it can't be read.
  The tests use made-up processes, and real ones with real leaks, spins, locks and stopped helpers.
- That process numbers and dates change nothing. The comparison is never given them, and generated
  tests renumber and redate a service and expect the same measures and the same report.
- Gathering the labeled incidents, taking no reading twice, and the report, including that a new
  incident is offered no repair notes.
- That saved notes survive a kill, a power cut, a failing disk and two colleagues writing at once.
- Size: with 10,000 incidents, and a service of 300 helpers and 15,000 descriptors,
  `check --for 1s` took under 5 seconds.
