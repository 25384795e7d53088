"""A service with two helpers and the faults that its argument names, as in spin+lock-wait.

It prints a line once the fault has set in, and ends with its helpers when its input closes.
"""
import contextlib
import ctypes
import fcntl
import hashlib
import os
import resource
import signal
import socket
import sys
import tempfile
import threading
import time
from pathlib import Path

kept = []


def start_helper(prepare=lambda: None):
    pid = os.fork()
    if pid == 0:
        prepare()
        os.read(0, 1)
        os._exit(0)
    return pid


def in_background(work):
    threading.Thread(target=work, daemon=True).start()


def leak(open_one, pause=0.05):
    def keep_leaking():
        while True:
            kept.append(open_one())
            time.sleep(pause)

    kept.extend(open_one() for _ in range(40))
    in_background(keep_leaking)


def abandoned_connection():
    socket.create_connection(listener.getsockname()).close()
    return listener.accept()[0]


def spin():
    while True:
        pass


def wait_for_lock():
    with tempfile.NamedTemporaryFile() as holder:
        waiter = open(holder.name)
        fcntl.flock(holder, fcntl.LOCK_EX)
        kept.append(os.dup(holder.fileno()))
    in_background(lambda: fcntl.flock(waiter, fcntl.LOCK_EX))


def inherit_lock():
    """As after `exec 9>file; flock 9` in a script, the process that took the lock has ended."""
    kept.append(tempfile.TemporaryFile())
    pid = os.fork()
    if pid == 0:
        fcntl.flock(kept[-1], fcntl.LOCK_EX)
        os._exit(0)
    os.waitpid(pid, 0)


def deadlock():
    lock = threading.Lock()
    lock.acquire()
    in_background(lock.acquire)


def crash_loop(lifetime=0, pause=0.3):
    def keep_restarting():
        while True:
            pid = os.fork()
            if pid == 0:
                time.sleep(lifetime)
                os._exit(1)
            os.waitpid(pid, 0)
            time.sleep(pause)

    os.kill(helpers[0], signal.SIGKILL)
    os.waitpid(helpers[0], 0)
    in_background(keep_restarting)


def run_jobs(megabytes, lifetime, pause):
    """Runs one job after another. Each has four more threads, which are still there as it exits."""
    def keep_running():
        while True:
            pid = os.fork()
            if pid == 0:
                for _ in range(4):
                    in_background(lambda: time.sleep(600))
                kept.append(b"x" * (megabytes * 1_000_000))
                time.sleep(lifetime)
                os._exit(0)
            os.waitpid(pid, 0)
            time.sleep(pause)

    in_background(keep_running)


def start_busy_threads():
    def work():
        while True:
            began = time.thread_time()
            while time.thread_time() < began + 0.002:
                hashlib.pbkdf2_hmac("sha256", b"", b"", 2000)
            time.sleep(0.02)

    for _ in range(32):
        in_background(work)


def limit_files(limit):
    resource.setrlimit(resource.RLIMIT_NOFILE, (limit, limit))


def hold_files(count):
    """Holds descriptor 200, and as many more files as a limit of 128 allows, up to `count`."""
    os.dup2(0, 200)
    limit_files(128)
    with contextlib.suppress(OSError):
        for _ in range(count):
            os.open(os.devnull, os.O_RDONLY)


def start_sleepers():
    for _ in range(5000):
        os.posix_spawnp("sleep", ["sleep", "900"], {})


def crowd():
    helpers.extend(start_helper() for _ in range(300))
    kept.extend(os.open(os.devnull, os.O_RDONLY) for _ in range(min(most_files - 100, 15_000)))
    for _ in range(500):
        in_background(lambda: time.sleep(600))


def serve():
    time.sleep(0.3)
    print("ready", flush=True)
    os.read(0, 1)
    os.killpg(0, signal.SIGKILL)


def end_first_thread():
    def carry_on():
        while Path("/proc/self/stat").read_text().rpartition(")")[2].split()[0] != "Z":
            time.sleep(0.01)
        serve()

    in_background(carry_on)
    ctypes.CDLL(None).pthread_exit(None)


faults = {
    "none": lambda: None,
    "file-leak": lambda: leak(lambda: open(os.devnull)),
    "slow-leak": lambda: leak(lambda: open(os.devnull), pause=4),
    "socket-leak": lambda: leak(abandoned_connection),
    "memory-leak": lambda: leak(lambda: b"x" * 100_000),
    "stopped-helper": lambda: os.kill(helpers[0], signal.SIGSTOP),
    "dead-helper": lambda: os.kill(helpers[0], signal.SIGKILL),
    "crash-loop": crash_loop,
    "restarts": lambda: crash_loop(lifetime=1, pause=0),
    "spin": lambda: in_background(spin),
    "lock-wait": wait_for_lock,
    "inherited-lock": inherit_lock,
    "deadlock": deadlock,
    "full-pipe": lambda: in_background(lambda: os.write(os.pipe()[1], bytes(1 << 21))),
    "first-thread-ends": end_first_thread,
    "crowd": crowd,
    "steady-leak": lambda: leak(lambda: b"x" * 35_000, pause=0.1),
    "gigabyte": lambda: kept.append(b"x" * 1_000_000_000),
    "small-jobs": lambda: run_jobs(20, lifetime=0.05, pause=0),
    "large-jobs": lambda: run_jobs(200, lifetime=0.3, pause=0),
    "job-a-minute": lambda: run_jobs(20, lifetime=4, pause=56),
    "busy-helper": lambda: start_helper(start_busy_threads),
    "sandbox": lambda: start_helper(lambda: limit_files(3)),
    "files-to-spare": lambda: hold_files(85),
    "out-of-files": lambda: hold_files(128),
    "sleepers": start_sleepers,
    "fast-crash-loop": lambda: crash_loop(pause=0.1),
}

os.setsid()
most_files = resource.getrlimit(resource.RLIMIT_NOFILE)[1]
resource.setrlimit(resource.RLIMIT_NOFILE, (most_files, most_files))
helpers = [start_helper(), start_helper()]
listener = socket.create_server(("127.0.0.1", 0))
for name in sys.argv[1].split("+"):
    faults[name]()
serve()
