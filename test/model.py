#!/usr/bin/env python3
"""Surveys random sites on the real disk, and compares each report with a plain reading of the
spec. Then it runs the proposed script, and checks the times that the disk ends up with."""
import dataclasses
import itertools
import json
import os
import random
import subprocess
import time

RELEASES = ["r1", "r2", "r3", "r4"]
FILES = ["/a", "/ab", "/d/c"]
ADDRESSES = FILES + ["/e/c"]  # /e is only ever a link to a folder.
SKIPS = ["/a", "a", "/d", "d/", "/d/c", "/e", "/c"]
CONTENTS = [b"", b"xx", b"yy", b"zz", b"long"]
NOW = 3  # among the files' own times, so that new ones have to avoid those


@dataclasses.dataclass
class Site:
    folder: str
    log: list  # may name "current", which is a link, and "gone", which isn't there
    root: str
    skipped: list
    retired: list
    ignored: list  # folders that aren't releases, though releases and "current" may link to them

    def releases(self):
        return RELEASES + ["current"] * ("current" in self.log)

    def skips(self, address):
        return any(f"{address}/".startswith(f"/{each.strip('/')}/") for each in self.skipped)


def plan(folder, rng, ignored):
    log = rng.choices(RELEASES, k=rng.randint(1, 6))
    for name in rng.choices(["gone", "gone", "current"], k=rng.choice([0, 0, 1, 2])):
        log.insert(rng.randrange(len(log)), name)
    return Site(
        folder,
        log,
        root=rng.choice(["", "", "public", "out/www/"]),
        skipped=rng.sample(SKIPS, rng.choice([0, 0, 1, 2])),
        retired=rng.sample(range(-1, 4), rng.choice([0, 0, 1, 3])),
        ignored=ignored,
    )


def link(target, path):
    os.symlink(os.path.relpath(target, os.path.dirname(path)), path)


def build(site, rng):
    made, folders = [], []
    for release in site.ignored + RELEASES:
        root = "store" if release == "shared" else site.root
        top = os.path.normpath(f"{site.folder}/{release}/{root}")
        os.makedirs(top)
        paths = [top + address for address in FILES]
        if folders and rng.random() < 0.15:
            link(rng.choice(folders), f"{top}/d")
            paths.remove(f"{top}/d/c")
        else:
            os.mkdir(f"{top}/d")
        folders.append(f"{top}/d")
        if rng.random() < 0.4:
            link(rng.choice(folders), f"{top}/e")
        if site.root:
            paths.append(f"{site.folder}/{release}/a")  # It isn't served, but may be linked to.

        for path in paths:
            roll = rng.random()
            if roll < 0.15:
                continue
            if roll < 0.3 and made:
                os.link(rng.choice(made), path)
            elif roll < 0.4 and made:
                link(rng.choice(made), path)
            else:
                with open(path, "wb") as file:
                    file.write(rng.choice(CONTENTS))
                os.utime(path, ns=(0, rng.randrange(-10**9, 4 * 10**9)))
                made.append(path)
    os.symlink(rng.choice(RELEASES + ["r"] * ("r" in site.ignored)), f"{site.folder}/current")


def serve(site):
    """Returns the bytes and the time that a server would send for each release and address."""
    served = {}
    for release, address in itertools.product(site.releases(), ADDRESSES):
        path = f"{site.folder}/{release}/{site.root}{address}"
        if os.path.exists(path) and not site.skips(address):
            with open(path, "rb") as file:
                served[release, address] = (file.read(), os.stat(path).st_mtime_ns // 10**9)
    return served


def looks_same(a, b):
    return len(a[0]) == len(b[0]) and a[1] == b[1]


def fools(a, b):
    return looks_same(a, b) and a[0] != b[0]


def wastes(a, b):
    return not looks_same(a, b) and a[0] == b[0]


def pairs(is_wrong, first, second):
    return {
        (address, one, other)
        for (one, address), a in first.items()
        for (other, place), b in second.items()
        if address == place and is_wrong(a, b)
    }


def browse(served, address, visits):
    """Returns a reader's downloads, needless downloads, wasted bytes and stale files, by visit."""
    held, rows = None, []
    for release in visits:
        sent = served.get((release, address))
        if sent is None:
            rows.append([0, 0, 0, 0])
        elif held and looks_same(held, sent):
            rows.append([0, 0, 0, int(held[0] != sent[0])])
        else:
            again = int(held is not None and held[0] == sent[0])
            rows.append([1, again, again * len(sent[0]), 0])
            held = sent
    return rows


def waste(served, address, visits):
    return sum(row[2] for row in browse(served, address, visits))


def show(seconds):
    return time.strftime("%Y-%m-%dT%H:%M:%SZ", time.gmtime(seconds))


def run(site, form):
    command = [os.environ["PROGRAM"], site.folder, "-", "--now", show(NOW), "--format", form]
    if site.root:
        command += ["--root", site.root]
    for address in site.skipped:
        command += ["--skip", address]
    for name in site.ignored:
        command += ["--ignore", name]
    for seconds in site.retired:
        command += ["--retire", show(seconds)]
    return subprocess.run(command, input="\n".join(site.log).encode(), stdout=subprocess.PIPE)


def check_findings(report, served):
    for collision in report["collisions"]:
        for release in itertools.chain(*collision["versions"]):
            content, seconds = served[release, collision["address"]]
            assert (collision["size"], collision["time"]) == (len(content), seconds)
    for churn in report["churn"]:
        for version in churn["versions"]:
            for release, reported in version["times"].items():
                content, seconds = served[release, churn["address"]]
                assert (version["size"], reported) == (len(content), seconds)

    assert pairs(fools, served, served) == {
        (collision["address"], one, other)
        for collision in report["collisions"]
        for these, those in itertools.permutations(collision["versions"], 2)
        for one, other in itertools.product(these, those)
    }
    assert pairs(wastes, served, served) == {
        (churn["address"], one, other)
        for churn in report["churn"]
        for version in churn["versions"]
        for one, other in itertools.permutations(version["times"], 2)
        if version["times"][one] != version["times"][other]
    }


def check_history(report, site):
    log, steps = site.log, []
    for at, name in enumerate(log):
        if name not in log[:at]:
            kind = "new"
        else:
            kind = "rollback" if log.index(name) < log.index(log[at - 1]) else "redeploy"
        if name != "gone":
            steps.append((at + 1, name, kind))
    assert steps == [(step["number"], step["release"], step["kind"]) for step in report["replay"]]
    assert sorted(report["releases"]) == sorted(site.releases()) and report["live"] == log[-1]
    assert report["not_retained"] == ["gone"] * ("gone" in log)


def check_replay(report, served, log):
    by_address = [browse(served, address, log) for address in ADDRESSES]
    rows = [[sum(column) for column in zip(*visit)] for visit in zip(*by_address)]
    columns = ["downloads", "needless", "wasted_bytes", "stale"]
    assert rows == [[step[column] for column in columns] for step in report["replay"]]
    assert report["wasted_bytes"] == sum(row[2] for row in rows)

    readers = [visits for n in range(len(log) + 1) for visits in itertools.combinations(log, n)]
    most = {address: max(waste(served, address, visits) for visits in readers) for address in ADDRESSES}
    assert report["most_wasted_bytes"] == sum(most.values())

    # The most wasteful address comes first.
    order = [(-c["wasted_bytes"], -c["most_wasted_bytes"], c["address"]) for c in report["churn"]]
    assert order == sorted((-waste(served, at, log), -most[at], at) for _, _, at in order)


def check_proposal(report, before, after, retired):
    assert not any(seconds in retired or seconds > NOW for _, seconds in after.values())
    assert not pairs(fools, after, after) and not pairs(wastes, after, after)
    assert not pairs(fools, before, after)
    assert {(c["release"], c["address"], c["from"], c["to"]) for c in report["changes"]} == {
        (*name, before[name][1], after[name][1]) for name in before if before[name] != after[name]
    }


for seed in range(1200):
    print("seed", seed)
    rng = random.Random(seed)
    site = plan(f"site{seed}", rng, ignored=["shared", "r"] if seed >= 1000 else [])
    build(site, rng)
    before = serve(site)
    result = run(site, "json")
    has_findings = bool(pairs(fools, before, before) | pairs(wastes, before, before))
    has_retired = any(seconds in site.retired for _, seconds in before.values())
    assert result.returncode == int(has_findings or has_retired)

    report = json.loads(result.stdout)
    check_findings(report, before)
    check_history(report, site)
    check_replay(report, before, [name for name in site.log if name != "gone"])

    subprocess.run(["sh", "-s", site.folder], input=run(site, "script").stdout, check=True)
    check_proposal(report, before, serve(site), site.retired)
    assert run(site, "report").returncode == 0
