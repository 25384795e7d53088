#!/usr/bin/env python3
"""Watches a real crash loop and a real slow leak for longer than the usual 5s."""
import re
from concurrent.futures import ThreadPoolExecutor

from harness import expect_in, seen, service


def check(fault):
    with service(fault) as pid:
        return seen("check", "relay", pid, "--for", "15s", exit_code=1)


with service("none") as pid:
    seen("healthy", "relay", pid, "--for", "1s")

with ThreadPoolExecutor() as pool:
    restarts, leak = pool.map(check, ["restarts", "slow-leak"])

# The helper lives for a second. Counting at just the overview's 12 samples would give 44 a minute.
rate = re.search(r"helpers keep starting +(\d+) a minute", restarts)
assert rate and 48 <= int(rate[1]) <= 66, restarts

# It leaks 15 descriptors a minute.
expect_in("rising descriptors", leak)
