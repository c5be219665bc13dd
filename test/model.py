#!/usr/bin/env python3
"""Surveys random sites on the real disk, and compares each report with a plain reading of the
spec. Then it runs the proposed script, and checks the times that the disk ends up with."""
import itertools
import json
import os
import random
import subprocess

RELEASES = ["r1", "r2", "r3", "r4"]
ADDRESSES = ["/a", "/b", "/d/c"]
CONTENTS = [b"", b"xx", b"yy", b"zz", b"long"]
NOW = "1970-01-01T00:00:03Z"  # among the files' own times, so that new ones have to avoid those


def build(site, rng):
    made = []
    for release in RELEASES:
        os.makedirs(f"{site}/{release}/d")
        for address in ADDRESSES:
            path, roll = f"{site}/{release}{address}", rng.random()
            if roll < 0.15:
                continue
            if roll < 0.3 and made:
                os.link(rng.choice(made), path)
            elif roll < 0.4 and made:
                os.symlink(os.path.relpath(rng.choice(made), os.path.dirname(path)), path)
            else:
                with open(path, "wb") as file:
                    file.write(rng.choice(CONTENTS))
                os.utime(path, ns=(0, rng.randrange(-10**9, 4 * 10**9)))
                made.append(path)


def serve(site):
    """Returns the bytes and the time that a server would send for each release and address."""
    served = {}
    for release, address in itertools.product(RELEASES, ADDRESSES):
        path = f"{site}/{release}{address}"
        if os.path.exists(path):
            with open(path, "rb") as file:
                served[release, address] = (file.read(), os.stat(path).st_mtime_ns // 10**9)
    return served


def looks_same(a, b):
    return len(a[0]) == len(b[0]) and a[1] == b[1]


def fools(a, b):
    return looks_same(a, b) and a[0] != b[0]


def wastes(a, b):
    return not looks_same(a, b) and a[0] == b[0]


def pairs(is_wrong, first, second):
    return {
        (address, one, other)
        for (one, address), a in first.items()
        for (other, place), b in second.items()
        if address == place and is_wrong(a, b)
    }


def browse(served, address, visits):
    """Returns a reader's downloads, needless downloads, wasted bytes and stale files, by visit."""
    held, rows = None, []
    for release in visits:
        sent = served.get((release, address))
        if sent is None:
            rows.append([0, 0, 0, 0])
        elif held and looks_same(held, sent):
            rows.append([0, 0, 0, int(held[0] != sent[0])])
        else:
            again = int(held is not None and held[0] == sent[0])
            rows.append([1, again, again * len(sent[0]), 0])
            held = sent
    return rows


def run(site, log, form):
    command = [os.environ["PROGRAM"], site, "-", "--now", NOW, "--format", form]
    return subprocess.run(command, input="\n".join(log).encode(), stdout=subprocess.PIPE)


def check_findings(report, served):
    assert pairs(fools, served, served) == {
        (collision["address"], one, other)
        for collision in report["collisions"]
        for these, those in itertools.permutations(collision["versions"], 2)
        for one, other in itertools.product(these, those)
    }
    assert pairs(wastes, served, served) == {
        (churn["address"], one, other)
        for churn in report["churn"]
        for version in churn["versions"]
        for one, other in itertools.permutations(version["times"], 2)
        if version["times"][one] != version["times"][other]
    }


def check_replay(report, served, log):
    by_address = [browse(served, address, log) for address in ADDRESSES]
    rows = [[sum(column) for column in zip(*visit)] for visit in zip(*by_address)]
    columns = ["downloads", "needless", "wasted_bytes", "stale"]
    assert rows == [[step[column] for column in columns] for step in report["replay"]]
    assert report["wasted_bytes"] == sum(row[2] for row in rows)

    readers = [visits for n in range(len(log) + 1) for visits in itertools.combinations(log, n)]
    assert report["most_wasted_bytes"] == sum(
        max(sum(row[2] for row in browse(served, address, visits)) for visits in readers)
        for address in ADDRESSES
    )


def check_proposal(report, before, after):
    assert not pairs(fools, after, after) and not pairs(wastes, after, after)
    assert not pairs(fools, before, after)
    assert {(c["release"], c["address"], c["from"], c["to"]) for c in report["changes"]} == {
        (*name, before[name][1], after[name][1]) for name in before if before[name] != after[name]
    }


for seed in range(400):
    print("seed", seed)
    rng, site = random.Random(seed), f"site{seed}"
    build(site, rng)
    log = rng.choices(RELEASES, k=rng.randint(1, 6))
    before = serve(site)
    result = run(site, log, "json")
    assert result.returncode == int(bool(pairs(fools, before, before) | pairs(wastes, before, before)))

    report = json.loads(result.stdout)
    check_findings(report, before)
    check_replay(report, before, log)

    subprocess.run(["sh", "-s", site], input=run(site, log, "script").stdout, check=True)
    check_proposal(report, before, serve(site))
    assert run(site, log, "report").returncode == 0
