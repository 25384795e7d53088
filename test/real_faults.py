#!/usr/bin/env python3
"""Gives real processes real faults, labels them, and expects to recognize each in a new process."""
import os
import re
import signal
from concurrent.futures import ThreadPoolExecutor

from harness import expect_in, seen, service

SYMPTOMS = {
    "file-leak": ["rising descriptors", "many open files"],
    "socket-leak": ["rising descriptors", "connections left half closed"],
    "stopped-helper": ["stopped helpers"],
    "dead-helper": ["dead helpers", "missing helpers"],
    "spin": ["one spinning thread"],
    "lock-wait": ["waiting for a file lock"],
    "deadlock": ["threads waiting for each other"],
    "full-pipe": ["blocked on a full pipe"],
}


def check(fault, exit_code):
    with service(fault) as pid:
        return seen("check", "relay", pid, "--for", "1s", exit_code=exit_code)


def label(fault, report):
    for symptom in SYMPTOMS[fault]:
        expect_in(symptom, report)
    number = re.search(r"Saved as #(\d+)", report)[1]
    seen("label", number, fault, "--repair", f"touch repaired-{fault}")


with service("none") as pid:
    seen("healthy", "relay", pid, "--for", "1s")

# This one looks like a zombie, but can be read like any other.
with service("first-thread-ends") as pid:
    saved = seen("healthy", "headless", pid, "--for", "1s")
    os.kill(pid, signal.SIGSTOP)
    try:
        expect_in("stopped main process", seen("check", "headless", pid, "--for", "1s", exit_code=1))
    finally:
        os.kill(pid, signal.SIGCONT)
assert saved == "Saved as #2, a healthy recording of headless.\n", saved
assert re.search(r"\n  descriptors +10\n", seen("show", 2))

# No sample is likely to catch a helper that dies at once.
with service("crash-loop") as pid:
    report = seen("check", "relay", pid, "--for", "3s", exit_code=1)
expect_in("helpers end as they start", report)
expect_in("missing helpers", report)

expect_in("holding extra file locks", check("inherited-lock", 1))

with ThreadPoolExecutor(len(SYMPTOMS)) as pool:
    first = list(pool.map(lambda fault: check(fault, 1), SYMPTOMS))
    list(pool.map(label, SYMPTOMS, first))
    well, unheard_of = pool.map(lambda fault: check(fault, 1), ["none", "memory-leak"])
    again = dict(zip(SYMPTOMS, pool.map(lambda fault: check(fault, 0), SYMPTOMS)))

expect_in("none in what was read", well)
expect_in("rising memory", unheard_of)
expect_in("This incident is new", unheard_of)
for fault, report in again.items():
    assert re.search(rf"Seen before: #\d+ {fault}\n\n", report), report
    expect_in(f"touch repaired-{fault}", report)

# The two leaks have the same overview.
expect_in("to tell apart", again["file-leak"])

mixed = check("file-leak+stopped-helper", 0)
expect_in("These faults together", mixed)
for fault in ["file-leak", "stopped-helper"]:
    assert re.search(rf"\n  #\d+ {fault} \(relay\): ", mixed), mixed
    expect_in(f"touch repaired-{fault}", mixed)

assert os.listdir(".") == ["book"], "a repair was run"
