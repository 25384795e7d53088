"""A service with two helpers and the faults that its argument names, as in spin+lock-wait.

It prints a line once the fault has set in, and ends with its helpers when its input closes.
"""
import ctypes
import fcntl
import os
import resource
import signal
import socket
import sys
import tempfile
import threading
import time
from pathlib import Path

kept = []


def start_helper():
    pid = os.fork()
    if pid == 0:
        os.read(0, 1)
        os._exit(0)
    return pid


def in_background(work):
    threading.Thread(target=work, daemon=True).start()


def leak(open_one, pause=0.05):
    def keep_leaking():
        while True:
            kept.append(open_one())
            time.sleep(pause)

    kept.extend(open_one() for _ in range(40))
    in_background(keep_leaking)


def abandoned_connection():
    socket.create_connection(listener.getsockname()).close()
    return listener.accept()[0]


def spin():
    while True:
        pass


def wait_for_lock():
    with tempfile.NamedTemporaryFile() as holder:
        waiter = open(holder.name)
        fcntl.flock(holder, fcntl.LOCK_EX)
        kept.append(os.dup(holder.fileno()))
    in_background(lambda: fcntl.flock(waiter, fcntl.LOCK_EX))


def inherit_lock():
    """As after `exec 9>file; flock 9` in a script, the process that took the lock has ended."""
    kept.append(tempfile.TemporaryFile())
    pid = os.fork()
    if pid == 0:
        fcntl.flock(kept[-1], fcntl.LOCK_EX)
        os._exit(0)
    os.waitpid(pid, 0)


def deadlock():
    lock = threading.Lock()
    lock.acquire()
    in_background(lock.acquire)


def crash_loop(lifetime=0, pause=0.3):
    def keep_restarting():
        while True:
            pid = os.fork()
            if pid == 0:
                time.sleep(lifetime)
                os._exit(1)
            os.waitpid(pid, 0)
            time.sleep(pause)

    os.kill(helpers[0], signal.SIGKILL)
    os.waitpid(helpers[0], 0)
    in_background(keep_restarting)


def crowd():
    helpers.extend(start_helper() for _ in range(300))
    kept.extend(os.open(os.devnull, os.O_RDONLY) for _ in range(min(most_files - 100, 15_000)))
    for _ in range(500):
        in_background(lambda: time.sleep(600))


def serve():
    time.sleep(0.3)
    print("ready", flush=True)
    os.read(0, 1)
    os.killpg(0, signal.SIGKILL)


def end_first_thread():
    def carry_on():
        while Path("/proc/self/stat").read_text().rpartition(")")[2].split()[0] != "Z":
            time.sleep(0.01)
        serve()

    in_background(carry_on)
    ctypes.CDLL(None).pthread_exit(None)


faults = {
    "none": lambda: None,
    "file-leak": lambda: leak(lambda: open(os.devnull)),
    "slow-leak": lambda: leak(lambda: open(os.devnull), pause=4),
    "socket-leak": lambda: leak(abandoned_connection),
    "memory-leak": lambda: leak(lambda: b"x" * 100_000),
    "stopped-helper": lambda: os.kill(helpers[0], signal.SIGSTOP),
    "dead-helper": lambda: os.kill(helpers[0], signal.SIGKILL),
    "crash-loop": crash_loop,
    "restarts": lambda: crash_loop(lifetime=1, pause=0),
    "spin": lambda: in_background(spin),
    "lock-wait": wait_for_lock,
    "inherited-lock": inherit_lock,
    "deadlock": deadlock,
    "full-pipe": lambda: in_background(lambda: os.write(os.pipe()[1], bytes(1 << 21))),
    "first-thread-ends": end_first_thread,
    "crowd": crowd,
}

os.setsid()
most_files = resource.getrlimit(resource.RLIMIT_NOFILE)[1]
resource.setrlimit(resource.RLIMIT_NOFILE, (most_files, most_files))
helpers = [start_helper(), start_helper()]
listener = socket.create_server(("127.0.0.1", 0))
for name in sys.argv[1].split("+"):
    faults[name]()
serve()
