# Reviews
Two of the bugs below are still there: the first review's 3, and the second's 4. The others have
been fixed, within the limits that README.md gives.

## 2027-01-09, at c421119
Three bugs, each seen in the built program on real processes. In each, a troubled service gets "none
in what was read" and "This incident is new", with no warning, so `prune` would then remove it.

### Bugs, worst first
**1. A longer watch hides a steady leak if the service also runs a short job now and then.**
- Input: a Python service runs a helper that holds 20 MB for 4 seconds, once a minute. Make healthy
  recordings with `--for 5s` and `--for 60s`. Then have the main process keep another 35,000 bytes
  every 0.1s, which is about 20,500 KiB a minute. Start a `check --for 5s` and a `check --for 60s`
  every 5 seconds for a minute.
- Right: "rising memory" at 60s at least wherever it shows at 5s. Rule 9 says that watching longer
  never hides a steady leak that's clear of its margin. This one is 30 times the margin for 60s, and
  README.md advises a longer watch for leaks. NOTES.md does ask for steady growth, but it offers a
  longer `--for` as the cure, and the leak itself never pauses.
- Seen: 11 of the 12 short checks showed "rising memory", but only 5 of the 12 long ones. The other
  7 said "none in what was read". Without the job, all 24 showed it.

**2. A service that has run out of descriptors has no symptom if it holds more than its limit.**
- Input: a service has descriptor 200 open, as `exec 200>lock` in a start script leaves it, and a
  limit of 128. It's recorded as healthy with 90 open. Then it opens files until it gets "Too many
  open files", with 129 open. Run `check --full`.
- Right: "running out of descriptors". NOTES.md says that it shows once over half of the room is
  used, and README.md said that 100% of the limit always shows.
- Seen: "none in what was read". Without descriptor 200, the same fault shows as "100% of the limit
  (healthy: 69)". With that one labeled, a check of this one still said "This incident is new".
  There's also no symptom if a running service's limit is lowered to 64 while it has 89 open, so
  that it can't open anything.

**3. A supervisor that keeps failing to start its helper has no symptom.**
- Input: a Python 3.11 service is recorded as healthy while idle. Then, ten times a second, it calls
  `subprocess.run(["/nonexistent/worker"])` and catches the error, as after an upgrade that moved
  the worker. Each try makes a real child, and /proc listed 30 of them in 3 seconds. Run
  `check --full`.
- Right: "helpers end as they start". NOTES.md says that such a helper shows, unless its parent
  ignores SIGCHLD or has lost a helper that was seen. Neither is so here.
- Seen: "none in what was read". The same loop gives 131 a minute with /bin/false, or with
  `os.posix_spawn` of the missing file.

### Gaps, for the owner to decide
I tried each of these. README.md and NOTES.md don't name the first three.
- **Traffic through `send` and `recv` isn't counted.** About 345 MB a minute over TCP was "heavy
  reading" and "heavy writing" with `read` and `write`, but no symptom with `send` and `recv`. Nor
  was it "has stopped writing" when it stopped. This affects many network services.
- **A deadlocked thread pool can look like an idle one.** Eight workers and the main thread all
  waited for one lock, with no symptom, since the workers wait for their queue when healthy.
- **A leak stops being "rising" if it reaches its limit early in the watch.** One fault had "rising
  descriptors" at 5s, and "running out of descriptors" in its place at 60s.

These follow from what's written there, but could hurt:
- **A check can give a repair that `--full` wouldn't.** A stopped service with unaccepted
  connections and unread data was "100% similar" to a plain stop, with its notes, and the sockets
  were "Not needed". With `--full` it was 22% similar, and new.
- **A service that runs a brief helper every 0.8s can't show a crash loop.** About 50 a second gave
  no symptom, since the rate is capped at 132 a minute and has to be over double the healthy one.
- **A service that ignores SIGCHLD can get a false "has stopped writing".** It did when its writes
  moved to brief helpers, at the same rate. Its crash loops give no symptom.
- **One helper that's always at its descriptor limit hides another process's running out.**
- These also gave no symptom: a write that's blocked on a Unix socket, a wait for an
  open-file-description lock, a detached helper that spins, and a helper that lives for 0.22s and
  restarts 34 times a minute, at `--for 60s`. A leak of 2 descriptors a minute was missed in 1 of 16
  checks at `--for 120s`. Leaked memfds show as "many pipes or sockets".

### Tried, with no bug found
- The verdict, order, notes, ties and mixes of `show`, against a new model written from NOTES.md, on
  3,000 random casebooks with unread symptoms and far-off dates. 636 of them had a mix.
- `prune` twice, with empty and wrongly capitalized names, and on an empty check that has notes.
- 60 labels and 60 prunes at once, and 30 first writers at once. Nothing was lost.
- Casebooks with an unknown field, a repeated number, a low counter or trailing bytes, which were
  refused; links to the folder and the file; and a save that fails, which exits with 3.
- Control characters and invalid UTF-8 in notes, a process name that looks like /proc's own text,
  fast turnover of threads and helpers, and a main process that ends during a check.
- Size: with 10,000 incidents, `list`, `show`, `forget` and `prune` each took under 0.3s. A check of
  10,000 threads, 2,000 helpers or 190,000 descriptors took 18 to 33s, and found its crash loop.

Not tried: a second user, hidepid, chroots, namespaces, older kernels and real power cuts.

## 2027-01-09, at 3126795
A second look at the same code, so the three bugs above still stand. This one tried loaded machines,
threaded helpers and other processes beside the service. It found four more bugs, each seen in the
built program, as root, on 4 cores and Linux 7.3. The first and the last come with no warning. After
the first three, `prune` would remove the incident.

### Bugs, worst first
**1. A large service's crash loop has no symptom when the machine is overloaded.**
- Input: a Python service with 5,000 sleeping helpers is recorded as healthy. Then it runs
  /bin/false over and over, with a pause of 0.1s. Start 32 unrelated `while :; do :; done` shells,
  each in a session of its own, and run `check --full`.
- Right: "helpers end as they start", or else that restarts couldn't be read. The service's own
  count was 294 to 363 restarts a minute, and the margin is 20. NOTES.md says that restarts are
  counted about every 0.45s, and gives no exception for size or load.
- Seen: none of 4 checks showed it. Three said "none in what was read", and one gave only "waiting
  for a helper to end". Without the shells, it showed as 75 a minute. With 2,000 helpers, the same
  loop was 100 a minute on a quiet machine, 54 beside 16 shells, 27 beside 48, and missed beside 80.

**2. The waits of a busy service can seldom be read, so a blocked pipe is missed.**
- Input: a service has a helper with 32 threads, each of which works for 2ms and sleeps for 20ms.
  That leaves about a quarter of the machine idle. Make healthy recordings. Then have the main
  process write 1 MiB to a pipe that nobody reads, and run `check --full`.
- Right: "blocked on a full pipe". Its wchan file said `anon_pipe_write`, root may read every
  thread, and the kernel has wchan files. With just 1 such thread, 4 of 4 checks showed it.
- Seen: all 8 healthy recordings, and 9 of 12 checks, said "Couldn't read: Linux won't say what a
  thread is waiting for". The other 3 had no healthy value. So all 12 said "none in what was read".
  A service of 16 threads that used under one core lost the reading in 1 of 7 runs at `--for 2s`.

**3. A helper with several threads can make a whole measure unread, just by ending.**
- Input: a service runs one job after another. Each starts 4 threads, fills 200 MB, and exits after
  0.3s. It's recorded as healthy at 221,012 KiB. Then the main process keeps another 1 GB. Run
  `check --full`.
- Right: "much memory" every time. NOTES.md makes a measure unread if a *living* process can't be
  read. With the same jobs on one thread, 14 of 14 checks showed it.
- Seen: 4 of 14 said "Couldn't read: /proc doesn't give VmRSS" and "none in what was read". With
  `node -e 'setTimeout(()=>0,100)'` as the job, 2 of 14 did, and another lost the sockets, with
  "/proc/9739/net/tcp: no such file or folder".

**4. A service can be given the symptoms of another process's socket.**
- Input: an unrelated process leaves 50,000 bytes unread on a TCP connection. The service has no
  socket at all, but holds a memfd whose inode number equals that socket's. Linux numbers the two
  kinds separately. I arranged it by making and closing memfds until one had the number, so it will
  be rare by chance. Run `check --full`.
- Right: no symptom, since a service is one process and its descendants.
- Seen: "received data isn't read  50,000 bytes  (healthy: 0)". It went away when the other process
  read its data.

### Gaps, for the owner to decide
I tried each of these. README.md and NOTES.md don't name the first five.
- **One `fork` doubles what the service seems to hold.** A 300 MB service with 53 descriptors forked
  a child that only slept. That gave "much memory", "many descriptors", "many open files" and "many
  memory maps", as a leak might.
- **Some common waits have no symptom:** a hung helper under `subprocess.run(capture_output=True)`,
  and a `sendfile` to a full pipe. Without the capture, and with `write`, both show.
- **A service that has closed its only listening socket has no symptom.**
- **A program that was replaced by `mv w w.old; cp new w` has no symptom,** though README.md says
  "deleted or replaced". Replacing it with `install` gives "running deleted code".
- **A check that finds nothing close takes three times its `--for`,** and prints nothing until the
  end. `--for 60s` took 180s, so the README's `600s` would take half an hour.
- **A 5s healthy recording can hide a leak from a 60s check.** A service fills and frees a 10 MB
  buffer every 10s, and then leaks about 1 MB a second too. With only a 60s healthy recording, a 60s
  check showed "rising memory". With 5s recordings beside it, it didn't, since they had taken the
  buffer for growth of 59,278 KiB a minute. README.md leads a user to make both kinds.
- **A crash loop with a 5s pause has no symptom, even at `--for 60s`.** A shell supervisor's only
  worker died at once, every time. That's 12 restarts a minute, and its `sleep` counts as the
  helper, so there's no "missing helpers" either.
- A busy service under `strace -p` was "stopped main process" in 2 of 3 checks.
- While a colleague's `seen` is suspended in the middle of a save, `check` holds back its report.
  It does say which lock it's waiting for.

### Tried, with no bug found
- Waits for an inherited `flock`, a POSIX lock and a lease; a full FIFO; unread UDP over IPv6; and a
  leak of memory that's never written to.
- A casebook that's cut short at about 70 places, or is damaged, labeled or loses its match during a
  check. A save keeps the file's owner and mode. Casebooks from the builds at 3cd7450 and 423f2c0.
- Every Unicode character in notes. Only the last block of private-use ones came back changed.
- Odd `--book`, `--for`, `--top` and numbers; no HOME; a full or closed output; and SIGINT, SIGTERM
  and SIGHUP during `healthy`, which saved nothing.
- Size: with 100,000 labeled incidents, `list`, `show`, `forget` and `prune` each took under 2s, and
  `check --for 1s` under 7s. A check of 650,000 descriptors took 64s, and found its crash loop.

Not tried: a second user, hidepid, chroots, namespaces, swap, older kernels and real power cuts.
