# Reviews

## 2027-01-09, at c421119
Three bugs, each seen in the built program on real processes. In each, a troubled service gets "none
in what was read" and "This incident is new", with no warning, so `prune` would then remove it.

### Bugs, worst first
**1. A longer watch hides a steady leak if the service also runs a short job now and then.**
- Input: a Python service runs a helper that holds 20 MB for 4 seconds, once a minute. Make healthy
  recordings with `--for 5s` and `--for 60s`. Then have the main process keep another 35,000 bytes
  every 0.1s, which is about 20,500 KiB a minute. Start a `check --for 5s` and a `check --for 60s`
  every 5 seconds for a minute.
- Right: "rising memory" at 60s at least wherever it shows at 5s. Rule 9 says that watching longer
  never hides a steady leak that's clear of its margin. This one is 30 times the margin for 60s, and
  README.md advises a longer watch for leaks. NOTES.md does ask for steady growth, but it offers a
  longer `--for` as the cure, and the leak itself never pauses.
- Seen: 11 of the 12 short checks showed "rising memory", but only 5 of the 12 long ones. The other
  7 said "none in what was read". Without the job, all 24 showed it.

**2. A service that has run out of descriptors has no symptom if it holds more than its limit.**
- Input: a service has descriptor 200 open, as `exec 200>lock` in a start script leaves it, and a
  limit of 128. It's recorded as healthy with 90 open. Then it opens files until it gets "Too many
  open files", with 129 open. Run `check --full`.
- Right: "running out of descriptors". NOTES.md says that it shows once over half of the room is
  used, and README.md said that 100% of the limit always shows.
- Seen: "none in what was read". Without descriptor 200, the same fault shows as "100% of the limit
  (healthy: 69)". With that one labeled, a check of this one still said "This incident is new".
  There's also no symptom if a running service's limit is lowered to 64 while it has 89 open, so
  that it can't open anything.

**3. A supervisor that keeps failing to start its helper has no symptom.**
- Input: a Python 3.11 service is recorded as healthy while idle. Then, ten times a second, it calls
  `subprocess.run(["/nonexistent/worker"])` and catches the error, as after an upgrade that moved
  the worker. Each try makes a real child, and /proc listed 30 of them in 3 seconds. Run
  `check --full`.
- Right: "helpers end as they start". NOTES.md says that such a helper shows, unless its parent
  ignores SIGCHLD or has lost a helper that was seen. Neither is so here.
- Seen: "none in what was read". The same loop gives 131 a minute with /bin/false, or with
  `os.posix_spawn` of the missing file.

### Gaps, for the owner to decide
I tried each of these. README.md and NOTES.md don't name the first three.
- **Traffic through `send` and `recv` isn't counted.** About 345 MB a minute over TCP was "heavy
  reading" and "heavy writing" with `read` and `write`, but no symptom with `send` and `recv`. Nor
  was it "has stopped writing" when it stopped. This affects many network services.
- **A deadlocked thread pool can look like an idle one.** Eight workers and the main thread all
  waited for one lock, with no symptom, since the workers wait for their queue when healthy.
- **A leak stops being "rising" if it reaches its limit early in the watch.** One fault had "rising
  descriptors" at 5s, and "running out of descriptors" in its place at 60s.

These follow from what's written there, but could hurt:
- **A check can give a repair that `--full` wouldn't.** A stopped service with unaccepted
  connections and unread data was "100% similar" to a plain stop, with its notes, and the sockets
  were "Not needed". With `--full` it was 22% similar, and new.
- **A service that runs a brief helper every 0.8s can't show a crash loop.** About 50 a second gave
  no symptom, since the rate is capped at 132 a minute and has to be over double the healthy one.
- **A service that ignores SIGCHLD can get a false "has stopped writing".** It did when its writes
  moved to brief helpers, at the same rate. Its crash loops give no symptom.
- **One helper that's always at its descriptor limit hides another process's running out.**
- These also gave no symptom: a write that's blocked on a Unix socket, a wait for an
  open-file-description lock, a detached helper that spins, and a helper that lives for 0.22s and
  restarts 34 times a minute, at `--for 60s`. A leak of 2 descriptors a minute was missed in 1 of 16
  checks at `--for 120s`. Leaked memfds show as "many pipes or sockets".

### Tried, with no bug found
- The verdict, order, notes, ties and mixes of `show`, against a new model written from NOTES.md, on
  3,000 random casebooks with unread symptoms and far-off dates. 636 of them had a mix.
- `prune` twice, with empty and wrongly capitalized names, and on an empty check that has notes.
- 60 labels and 60 prunes at once, and 30 first writers at once. Nothing was lost.
- Casebooks with an unknown field, a repeated number, a low counter or trailing bytes, which were
  refused; links to the folder and the file; and a save that fails, which exits with 3.
- Control characters and invalid UTF-8 in notes, a process name that looks like /proc's own text,
  fast turnover of threads and helpers, and a main process that ends during a check.
- Size: with 10,000 incidents, `list`, `show`, `forget` and `prune` each took under 0.3s. A check of
  10,000 threads, 2,000 helpers or 190,000 descriptors took 18 to 33s, and found its crash loop.

Not tried: a second user, hidepid, chroots, namespaces, older kernels and real power cuts.
