#!/usr/bin/env python3
"""Finds real faults beside threaded jobs that keep ending, and beside a sandboxed helper."""
from harness import expect_in, seen, service

with service("small-jobs") as pid:
    saved = seen("healthy", "jobs", pid, "--for", "2s")
assert saved == "Saved as #1, a healthy recording of jobs.\n", saved

with service("small-jobs+memory-leak") as pid:
    for _ in range(3):
        report = seen("check", "jobs", pid, "--for", "2s", exit_code=1)
        expect_in("rising memory", report)
        assert "Couldn't read" not in report, report

with service("sandbox+files-to-spare") as pid:
    seen("healthy", "files", pid, "--for", "1s")

with service("sandbox+out-of-files") as pid:
    report = seen("check", "files", pid, "--for", "1s", exit_code=1)
expect_in("running out of descriptors  100% of the limit  (healthy: 69)", report)
