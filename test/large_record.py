#!/usr/bin/env python3
"""Uses and renews a record of a million entries, with a time limit."""
import hashlib
import json
import os

from common import survey, write

PAGES, ENTRIES, NOW = 5000, 1_000_000, 86400
OWN = hashlib.sha256(b"page").hexdigest()


def line(page, time, digest, seen):
    return f'{{"address":"/{page:04}","size":4,"time":{time},"sha256":"{digest}","seen":{seen}}}\n'


def record(entries):
    return ("".join(line(*entry) for entry in entries) + f'{{"entries":{len(entries)}}}\n').encode()


def run(form):
    options = ["--record", "served.jsonl", "--now", "1970-01-02T00:00:00Z"]
    return survey("site", ["r1"], form, *options, timeout=120).stdout


os.makedirs("site/r1")
for page in range(PAGES):
    write(f"site/r1/{page:04}", "page", 1)

# One page had many contents behind one time, and another had many times. The rest is spread evenly.
entries = [(0, 1, f"{n:064x}", n) for n in range(0, ENTRIES, 4)]
entries += [(1, n + 1, OWN, -n) for n in range(2, ENTRIES, 4)]
entries += [(n // 2 % PAGES, 1, f"{n:064x}", n) for n in range(1, ENTRIES, 2)]
with open("served.jsonl", "wb") as file:
    file.write(record(entries))

report = json.loads(run("json"))
assert len(report["remembered"]) == PAGES and report["remembered"][0]["seen"] == ENTRIES - 4
assert [change["to"] for change in report["changes"]] == [NOW, 3] + [NOW] * (PAGES - 2)
assert run("record") == record(sorted(entries + [(page, 1, OWN, NOW) for page in range(PAGES)]))
