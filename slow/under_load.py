#!/usr/bin/env python3
"""Finds real faults in long watches, busy services and an overloaded machine.

It takes about ten minutes and all the cores. Run it in an empty folder, with the built program's
path in PROGRAM.
"""
import os
import signal
import subprocess
import sys
import time
from concurrent.futures import ThreadPoolExecutor

sys.path.insert(0, os.path.join(os.path.dirname(os.path.abspath(__file__)), "..", "test"))
from harness import expect_in, seen, service


def record(name, length):
    with service(name) as pid:
        seen("healthy", name, pid, "--for", length)


def check(name, pid, length):
    return seen("check", name, pid, "--full", "--for", length, exit_code=1, timeout=300)


def expect_always(symptom, name, fault, times):
    record(name, "2s")
    with service(f"{name}+{fault}") as pid:
        for _ in range(times):
            report = check(name, pid, "2s")
            expect_in(symptom, report)
            assert "Couldn't read" not in report, report


def check_all_minute(fault):
    def check_after(delay):
        time.sleep(delay)
        return check("job-a-minute", pid, "60s")

    with service(fault) as pid, ThreadPoolExecutor(12) as pool:
        return list(pool.map(check_after, range(0, 60, 5)))


record("job-a-minute", "5s")
with ThreadPoolExecutor() as pool:
    well, leaking = pool.map(check_all_minute, ["job-a-minute", "job-a-minute+steady-leak"])
assert not any("rising" in report for report in well), well
assert all("rising memory" in report for report in leaking), leaking

expect_always("blocked on a full pipe", "busy-helper", "full-pipe", times=8)
expect_always("much memory", "large-jobs", "gigabyte", times=14)

record("sleepers", "5s")
with service("sleepers+fast-crash-loop") as pid:
    expect_in("helpers end as they start", check("sleepers", pid, "5s"))
    spin = ["timeout", "300", "sh", "-c", "while :; do :; done"]
    shells = [subprocess.Popen(spin, start_new_session=True) for _ in range(32)]
    try:
        report = check("sleepers", pid, "5s")
    finally:
        for shell in shells:
            os.killpg(shell.pid, signal.SIGKILL)
    assert "helpers end as they start" in report or "Couldn't read: restarts" in report, report
print(report)
