# Have We Seen This Before

`seen` is for staff who face a troubled Linux service, and want to know whether a colleague has
already solved the same fault. It watches the service through /proc for a few seconds, turns what it
sees into symptoms, and compares them with past incidents. It then shows the repair notes of those
that are close, or says that the incident is new. It never runs a repair.

A *service* is one process and all its descendants, which are its *helpers*. The *casebook* is the
file that holds the healthy recordings, the incidents and their notes.

## Try it
Build it, and put it on your PATH:

    stet release -o out/seen
    export PATH="$PWD/out:$PATH"

This example takes under a minute. It records a `sleep` as a healthy service, pauses it, and says
what the repair was. The second check then recognizes the fault.

    export SEEN_BOOK=$(mktemp -d)
    sleep 600 & pid=$!
    seen healthy nap $pid       # This is saved as #1.
    kill -STOP $pid
    seen check nap $pid         # "This incident is new", and it's saved as #2.
    seen label 2 "left paused" --repair "A debugger was left attached. Send it SIGCONT."
    seen check nap $pid
    kill -KILL $pid

The second check prints this, with the day's date:

    Took the overview.
      Not needed: file locks; waits; memory maps; open files; sockets; reads and writes. (--full takes them all.)

    Symptoms of nap:
      stopped main process  1  (healthy: 0)

    Seen before: #2 left paused

    #2 left paused (nap, 2027-01-09): 100% similar
      Both have:    stopped main process
      Repair notes of 2027-01-09:
        A debugger was left attached. Send it SIGCONT.

    Saved as #3. Once it's solved: seen label 3 FAULT --repair NOTES

## Using it on a shift
| Command | What it does |
|-|-|
| `seen healthy SERVICE PID` | It records a service while it's well. |
| `seen check SERVICE PID` | It records a troubled service, and looks for past cases. |
| `seen label N FAULT --repair NOTES` | It names an incident's fault, and says what repaired it. |
| `seen list`, `seen show N` | They print the casebook, or one entry of it. |
| `seen forget N` | It removes one entry, with any notes. |
| `seen prune` | It removes the checks that found nothing. |

`seen check --help` lists the options. `check` exits with 0 if the incident was seen before, 1 if
it's new, 2 on an error, and 3 if it printed its report but couldn't save the incident.

Run `seen` as root or as the service's user. Set SEEN_BOOK to a folder that everyone on the shift
can write, and that isn't sticky as /tmp is. A new casebook.json takes such a folder's permissions.
If you share the folder later, share that file too.

## How it decides
A check starts with the overview. If several past incidents are close, it takes whichever further
reading best tells them apart, and then those that could rule out the rest. If none is close, it
tries every reading before it calls the incident new.

| Reading | Looks for |
|-|-|
| overview, always taken | rising or many descriptors, memory and threads; spinning or stuck threads; CPU use; stopped, dead, missing, extra or restarting helpers, and those that end as they start |
| file locks | locks that are held or waited for |
| waits | threads that wait for each other, for a full pipe or for a helper |
| memory maps | too many of them, and code whose file was deleted or replaced |
| open files | whether the descriptors are files, or pipes and sockets |
| sockets | many, lost, unanswered, unaccepted or half-closed connections, and queued data |
| reads and writes | heavy I/O, or writing that has stopped |

A symptom is a value that's outside the range of the service's healthy recordings by a margin, which
the table in src/symptoms.stet gives. It weighs from 100, if nearly every labeled incident has it,
to 1,000, if nearly none does. Similarity is the weight of the symptoms that both incidents have, as
a share of those that either has. An incident is close enough at 50%.

A symptom is *unread* if it couldn't be measured or wasn't looked for, and it then counts neither
for nor against a match. Only labeled incidents are compared with. Those of other services count
too, since each service's symptoms are relative to its own health.

## Several faults at once
If two or more known faults are close enough when they're taken together, that's a mix. `check`, and
`show` of an unlabeled incident, list its parts after the verdict:

    These faults together are 75% similar:
      #2 spin (relay): one spinning thread, high CPU use
      #4 cache leak (relay): rising memory (or #3 queue leak)
      Unexplained: stopped helpers

The best match is the first part, if it's close enough. Going down the ranking, another fault is a
part if it had symptoms that are still unexplained, and they weigh at least twice as much as its
symptoms that are absent now. Each part is listed with what it explains, and "(or ...)" names
another fault that would explain just the same. NOTES.md has the exact rules.

- **A part is weaker evidence than a close match.** It may rest on one symptom that has some other
  cause today, so look at its own similarity and differences before you follow its notes.
- With a close match, every part is described with its notes, even if it isn't close by itself or is
  beyond `--top`. With none, the incident is still new, `check` exits with 1, and no notes are
  printed. `seen show N` gives a part's notes.
- An unexplained symptom counts against the mix only if it was read in every part. So a mix can be
  100% similar and still leave something unexplained.

## Clearing out checks that found nothing
Every `check` is saved, even one that only shows that a repair has worked. `seen prune` removes the
incidents for which `show` prints "none in what was read", whether or not every reading was taken.
`seen prune --service NAME` does so only for the service with exactly that name. It takes no
readings and asks no questions.

It prints `Pruned #3, #5.`, or `Pruned 6 incidents.` for more than five, or `Nothing to prune.`, and
exits with 0. If the casebook is damaged or can't be saved, it exits with 2.

**An incident that has repair notes is kept,** even if it had no symptom. To remove it along with
its notes, use `seen forget N`.

## What's proved
`stet prove` shows that the rules below hold for every input. The proofs start from the numbers that
were measured. Measuring them is only tested, so a real fault can still be missed, as
[Limits](#limits) describes. The printed text is only tested too.

- **Unread readings.** A symptom that's unread in either incident adds nothing to their score, for
  or against. A symptom is unread exactly when its measure is missing now or from every healthy
  recording, and a further reading that fails records nothing. That a reading does fail when /proc
  won't answer, and that the overview then leaves the measure out, is only tested.
- **Symptoms.** A check judges each value against the range of all the service's healthy recordings,
  and a value that one of them had is never a symptom. If its reading is taken, a shortage such as
  "has stopped writing" shows when the value is zero and was never under three when healthy. The
  margins are only tested, apart from those for descriptor use and leaks, below.
- **Descriptor use.** A measured use of 100% of the limit is a symptom if every healthy recording
  had less. Measuring it, and leaving out sandboxed processes, are only tested.
- **Leaks.** A measured growth in descriptors, threads or memory is a symptom exactly when it's over
  double the highest healthy growth, and passes that growth by more than the margin for the check's
  `--for`. A longer watch never has a wider margin. It can still miss a leak that a shorter one
  shows, since growth that doesn't look steady is measured as zero.
- **What's compared.** A check compares with every labeled incident in the casebook that it loaded,
  whatever its date or service, and with no other. Each is there once, with its own findings and
  notes, in an order that no date affects.
- **Ranking.** A rarer symptom never weighs less than a commoner one, by NOTES.md's meaning of rare.
  That it weighs more is only tested. No close match is left out of the ranking, and none comes
  before a more similar one.
- **The verdict.** A check that saves its incident exits with "new" exactly when no labeled incident
  is close enough on the readings that it took, and then it has tried them all.
- **Notes.** With no close match, a check gives no repair notes. Otherwise, the notes that it gives
  after a past case are that case's own.
- **Mixes.** Each part is named for at least one symptom, and only for those that are present now,
  that it had, and that no earlier part had. A mix has two or more parts, in ranking order, with no
  fault twice. They're close enough together, and "Unexplained" is just the present symptoms that
  none of them had. A symptom adds no weight for or against a part if it's unread now or in that
  part. It adds none to the mix's score if it's unread now, or if no part had it and it's unread in
  any. Which incidents become parts, that a mix is found when there is one, and the "(or ...)" are
  only tested.
- **The next reading.** A check takes no reading twice, and doesn't stop while a reading that's left
  could tell the close matches apart. Without `--full`, it takes the one that scores highest for
  telling them apart, and a reading scores above zero only if it can. That the score is the weight
  of their differences is only tested.
- **No stopping early.** A check tries every reading that looks for a symptom of any labeled
  incident. That it may skip the others is only tested.
- **The casebook.** Adding, labeling or forgetting an entry changes no other entry, and never alters
  an incident's findings. Only `seen forget N` loses notes, and only those of N.
- **Pruning.** A prune removes exactly the incidents that have no symptom and no notes, of the
  service that was asked for if there is one, and only `seen prune` does so. Every other entry stays
  as it was, and the pruned numbers aren't given out again.

The last two are about the casebook in memory. Loading and saving it are only tested.

All the proofs are about runs that finish, and don't rule out a crash of `seen` itself.

The compiler checks that the program can't start or signal another, and that one function makes all
of its writes to files. At run time it's limited to reading /proc and editing the casebook's folder.

## What's only tested
`stet test --scripts` tries the following on made-up, generated and real inputs. That can find a
mistake, but can't rule one out.

- **Measuring.** Made-up processes give every measure a known value, and every symptom a fault that
  has to show it. Real processes have real leaks, spins, locks, and stopped or crashing helpers.
  Network namespaces, chroots, kernels without wchan files and denied files are only made up.
- **Helpers that come and go.** CPU use and traffic are what generated helpers really did. Such
  helpers neither hide a leak nor look like one, but those that pile up are growth.
- **Endings.** No measure is unread because a helper or a thread ends, between any two reads of
  /proc, or because a thread wakes. NOTES.md gives the two exceptions, which are tested too.
- **Descriptors and locks.** Descriptor use is the share of a process's room that's gone, beside any
  sandboxed helper. A lock counts for whoever holds it now.
- **Restarts.** Generated crash loops have the same rate in any watch of up to a minute, and in a
  few longer ones. A fast loop shows or is unread, however slowly it's counted, if the healthy
  service had no restarts.
- **What can't be read.** Each kind of file in /proc is denied and removed in turn, and just the
  measures that need it have to be unread.
- **Process numbers and start times.** They change no measure of a service with threads, locks and
  sockets, for numbers up to about 4 million. The comparison is never given them.
- **The report.** Its matches and mixes, their order, their percentages and their notes are compared
  with a slow model, on generated casebooks. Generated notes have to come back as they were written.
- **The other readings.** Tests cover which reading is taken to confirm a match, to rule out other
  incidents, or when nothing is close yet. On generated casebooks, a check has to find the same
  matches as `--full` if each of the service's symptoms has been seen before.
- **Saving.** Notes survive a kill, a power cut, a failing disk and two colleagues writing at once,
  and a prune is saved whole or not at all through the same faults. A damaged casebook is left as it
  is. On generated casebooks, what a prune removes is compared with what `show` prints.
- **Sharing.** Those who can write a new casebook's folder can write the casebook. The tests go by
  its permissions, and none runs as a second user.
- **Size.** With 10,000 incidents, and a service of 300 helpers and 15,000 descriptors,
  `check --for 1s` took about 5 seconds, and `show` of a mix of 41 faults about 0.3. Pruning 5,000
  of the incidents took about as long as one `forget`. No test enforces those times.

slow/under_load.py tries long watches, busy threads and an overloaded machine on real processes. It
takes about ten minutes, so `stet test --scripts` doesn't run it.

## Limits
A real fault can have no symptom, and a symptom can be false. These are the known cases.

### Checks
- A check looks for every symptom that any labeled incident has, but may skip the other readings. So
  it can miss a symptom that no labeled incident has, and the similarities may then be too high. If
  you doubt a match, run `check --full` before you repair anything. That saves every reading, which
  lets later checks tell this incident from the one that it resembles.
- A check that takes every reading lasts three times its `--for`, and prints nothing until the end.
  It also holds back its report while a colleague's `seen` is in the middle of a save.
- Only what the healthy recordings saw counts as normal. So make several, at quiet and at busy
  times, with the same `--for` as your checks.
- A rate that's near its margin may show in one watch and not in another, even a longer one, since a
  watch counts whole steps. A leak of 2 descriptors a minute shows with `--for 90s` or `600s`, but
  is missed about one time in ten with `120s`.

### Leaks
- A slow leak, or one that comes in bursts, needs a longer watch. Growth has to pass 20 descriptors
  or threads, or 8 MiB, a minute in a watch of 5s, and that margin shrinks to a twelfth at 60s and
  no further. So 1 descriptor a minute is never "rising".
- A short healthy recording can't see the slow growth that's normal, so make one as long as the
  check. If memory normally rises and falls, a short one can also take that for fast growth, and
  hide a leak from a long check.
- A leak that hits its limit early in the watch stops being "rising".
- A helper that starts or ends during the watch is left out of growth, unless helpers are piling up.
  So a leak in a helper that has only just started needs another check.
- The processes that last through the watch are added up. So a helper whose use swings widely can
  hide a leak in another helper, though not in the main process.

### Crash loops
- A loop of under 20 restarts a minute doesn't show. The two kinds of restart, "helpers keep
  starting" and "helpers end as they start", each have to pass that by themselves. A helper that
  lives for under half a second counts partly as each, so a loop of up to 40 a minute can be missed.
- A loop doesn't show beside a brief helper that normally runs every second. The rate has to be over
  double the healthy one, and a helper's restarts count as at most 132 a minute.
- A helper that fails to start by vfork, as with Python's `subprocess.run` of a missing file, shows
  no crash loop.
- A helper that starts and ends between two counts isn't seen if its parent ignores SIGCHLD, or has
  also lost a helper that was seen.
- A huge service or an overloaded machine slows the counting. If the counts average more than 1.25s
  apart, both kinds of restart are unread, and `seen` says "Couldn't read: restarts". Just short of
  that, even the fastest loop counts as only 48 a minute, so it can be missed in a service that has
  a few restarts when it's healthy.
- A watch of under 5s gives only a rough rate.
- Older versions of `seen` counted at today's pace only with `--for 5s`. Make their healthy
  recordings of other lengths again, and `forget` the old ones.

### Descriptors, memory and traffic
- "Running out of descriptors" is about the process that's nearest to its limit, so it can't show
  for a service that normally has a process at its limit.
- A process that holds more descriptors than its limit is taken to be sandboxed, and is left out of
  "running out of descriptors", if that limit is lower than the main process's, or under 16. So a
  helper that has a lower limit of its own is missed if it really runs out while it holds a
  descriptor above that limit. And a main process that lowers its limit on purpose, to 16 or more,
  counts as being at it.
- A memfd, or a file from outside a chroot, counts as a pipe or a socket.
- One `fork` doubles the memory and the descriptors that a service seems to hold.
- Traffic by `send` and `recv` isn't counted in the reads and writes.
- A helper that detaches, or ends while its parent ignores SIGCHLD, takes its I/O totals with it, so
  the reads and writes are too low. If its parent ignores SIGCHLD, its last CPU time is lost too.

### What has no symptom
What `seen` can't see counts as absent and not as unread, in healthy recordings and incidents alike.
So any of these can give "none in what was read":
- a deadlocked pool of threads, if they also wait on futexes when they're idle
- a hung helper whose output is captured
- `sendfile` to a full pipe
- a listening socket that has been closed
- a program that was moved aside, and not deleted, when it was replaced
- a helper that has detached from the main process, or that /proc doesn't list (hidepid=2)
- sockets other than TCP and UDP ones
- sockets from a network namespace that none of the service's processes is in, as systemd can hand
  over
- a wait for an open-file-description lock

### False symptoms
- A service that runs under strace can show "stopped main process".
- A service that ignores SIGCHLD can show "has stopped writing", if brief helpers do its writing.
- Rarely, a service is given the symptoms of a stranger's socket, because one of its memfds has the
  same inode number.

### What can't be read
- Before Linux 5.14 the sockets are unread, and on a kernel without wchan files the waits are.
- If a process lists no mounts at all, as in many chroots, the open files are unread.
- If /proc lists any process that it won't describe (hidepid=1), the overview fails.
- Without root, the reads and writes are unread if a zombie that was there as that reading began is
  collected during it.
