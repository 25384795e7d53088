#!/usr/bin/env python3
"""Runs each command with 10,000 labeled incidents, on a service with 300 helpers, 500 threads
and up to 15,000 descriptors."""
import json
import random
import time

from harness import expect_in, seen, service


def timed(*arguments):
    began = time.monotonic()
    report = seen(*arguments)
    print(f"{arguments[0]}: {time.monotonic() - began:.1f} s")
    return report


def add_lookalikes(count):
    """Adds copies of #2 with a few symptoms changed, so that many are close to it."""
    with open("book/casebook.json") as file:
        book = json.load(file)
    original = dict(book["entries"])[2]["incident"]
    chance = random.Random(1)
    for _ in range(count):
        changed = chance.sample([name for name, _ in original["findings"]], 3)
        findings = [
            [name, {**finding, "is_present": finding["is_present"] != (name in changed)}]
            for name, finding in original["findings"]
        ]
        book["last_number"] += 1
        incident = {**original, "findings": findings, "label": f"fault {book['last_number']}"}
        book["entries"].append([book["last_number"], {"incident": incident}])
    with open("book/casebook.json", "w") as file:
        file.write(json.dumps(book))


def write_largest_mix(count):
    """Starts again with incidents of one symptom each, and then an unlabeled one with them all."""
    with open("book/casebook.json") as file:
        book = json.load(file)
    original = dict(book["entries"])[2]["incident"]
    names = [name for name, _ in original["findings"]]

    def incident(present, label):
        findings = [
            [name, {**finding, "is_present": name in present}]
            for name, finding in original["findings"]
        ]
        return {"incident": {**original, "findings": findings, "label": label}}

    singles = [names[at % len(names)] for at in range(count)]
    entries = [incident([name], name) for name in singles] + [incident(names, None)]
    with open("book/casebook.json", "w") as file:
        file.write(json.dumps({"last_number": count + 1, "entries": list(enumerate(entries, 1))}))
    return len(names)


def clear_symptoms(numbers):
    """Turns those incidents into unlabeled checks that found nothing."""
    with open("book/casebook.json") as file:
        book = json.load(file)
    entries = dict(book["entries"])
    for number in numbers:
        incident = entries[number]["incident"]
        incident.update(label=None, repairs=[])
        for _, finding in incident["findings"]:
            finding["is_present"] = False
    with open("book/casebook.json", "w") as file:
        file.write(json.dumps(book))


with service("none") as pid:
    seen("healthy", "relay", pid, "--for", "1s")

with service("crowd") as pid:
    expect_in("extra helpers", seen("check", "relay", pid, "--for", "1s", exit_code=1))
    seen("label", 2, "crowd", "--repair", "Thin it out.")
    add_lookalikes(10_000)
    report = timed("check", "relay", pid, "--for", "1s")
    expect_in("Seen before: #2 crowd\n", report)
    expect_in("to tell apart", report)
    timed("healthy", "other", pid, "--for", "1s")

expect_in("Seen before: #2 crowd\n", timed("show", 10_003))
timed("label", 10_003, "crowd", "--repair", "Thin it out again.")
timed("forget", 3)
assert timed("list").count("\n") == 10_004

# No part has an alternative, so each search for one goes down the whole ranking.
part_count = write_largest_mix(10_000)
report = timed("show", 10_001)
expect_in("These faults together are 100% similar:\n", report)
assert report.count("\n  #") == part_count and " (or " not in report, report

clear_symptoms(range(2, 10_001, 2))
timed("forget", 1)
assert timed("prune") == "Pruned 5000 incidents.\n"
assert [int(row.split()[0]) for row in seen("list").splitlines()[1:]] == list(range(3, 10_002, 2))
