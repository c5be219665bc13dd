#!/usr/bin/env python3
"""Surveys random sites on the real disk, and compares each report with a plain reading of the
spec. Then it runs the proposed script, and checks the times that the disk ends up with."""
import collections
import dataclasses
import hashlib
import itertools
import json
import os
import random
import re
import time

from common import relative_link, run_script, survey

RELEASES = ["r1", "r2", "r3", "r4"]
FILES = ["/a", "/ab", "/d/c"]
ADDRESSES = FILES + ["/e/c"]  # /e is only ever a link to a folder.
SKIPS = ["/a", "a", "/d", "d/", "/d/c", "/e", "/c"]
CONTENTS = [b"", b"xx", b"yy", b"zz", b"long"]
NOW = 3  # among the files' own times, so that new ones have to avoid those

Entry = collections.namedtuple("Entry", "address size time sha256 seen")


@dataclasses.dataclass
class Batch:
    """Some random sites, and what they use besides links, --root, --skip and --retire."""
    count: int
    ignore: str = None  # how --ignore is given its folders: by "names" or by "stars"
    record: bool = False
    new: bool = False


# A site's seed is its place among them all, so add a batch at the end to keep the other sites.
BATCHES = [
    Batch(1000),
    Batch(200, ignore="names"),
    Batch(200, ignore="names", record=True),
    Batch(200, record=True),
    Batch(300, ignore="stars", record=True),
    Batch(200, ignore="stars", record=True, new=True),
]


@dataclasses.dataclass
class Site:
    folder: str
    log: list  # may name "current", which is a link, and "gone", which isn't there
    root: str
    skipped: list
    retired: list
    ignored: list  # folders that aren't releases, though releases and "current" may link to them
    record: list = None
    forget: int = None
    patterns: list = None  # what --ignore is given, if not the ignored folders' own names
    new: str = None

    def releases(self):
        return RELEASES + ["current"] * ("current" in self.log + [self.new])

    def remembered(self):
        return [e for e in self.record or [] if self.forget is None or not e.seen < self.forget]

    def skips(self, address):
        return any(f"{address}/".startswith(f"/{each.strip('/')}/") for each in self.skipped)


def folders_to_ignore(batch, rng):
    if batch.ignore == "stars":
        return ["shared", "tmp.x7Qa", rng.choice([".r1", "r?", "[r]1", "r\\1", "R1", "r1-old"])]
    return ["shared", "r"] if batch.ignore == "names" else []


def plan(folder, rng, ignored):
    log = rng.choices(RELEASES, k=rng.randint(1, 6))
    for name in rng.choices(["gone", "gone", "current"], k=rng.choice([0, 0, 1, 2])):
        log.insert(rng.randrange(len(log)), name)
    return Site(
        folder,
        log,
        root=rng.choice(["", "", "public", "out/www/"]),
        skipped=rng.sample(SKIPS, rng.choice([0, 0, 1, 2])),
        retired=rng.sample(range(-1, 4), rng.choice([0, 0, 1, 3])),
        ignored=ignored,
    )


def build(site, rng):
    made, folders = [], []
    for release in site.ignored + RELEASES:
        root = "store" if release == "shared" else site.root
        top = os.path.normpath(f"{site.folder}/{release}/{root}")
        os.makedirs(top)
        paths = [top + address for address in FILES]
        if folders and rng.random() < 0.15:
            relative_link(rng.choice(folders), f"{top}/d")
            paths.remove(f"{top}/d/c")
        else:
            os.mkdir(f"{top}/d")
        folders.append(f"{top}/d")
        if rng.random() < 0.4:
            relative_link(rng.choice(folders), f"{top}/e")
        if site.root:
            paths.append(f"{site.folder}/{release}/a")  # It isn't served, but may be linked to.

        for path in paths:
            roll = rng.random()
            if roll < 0.15:
                continue
            if roll < 0.3 and made:
                os.link(rng.choice(made), path)
            elif roll < 0.4 and made:
                relative_link(rng.choice(made), path)
            else:
                with open(path, "wb") as file:
                    file.write(rng.choice(CONTENTS))
                os.utime(path, ns=(0, rng.randrange(-10**9, 4 * 10**9)))
                made.append(path)
    os.symlink(rng.choice(RELEASES + ["r"] * ("r" in site.ignored)), f"{site.folder}/current")


def entry_for(address, sent, seen):
    content, seconds = sent
    return Entry(address, len(content), seconds, hashlib.sha256(content).hexdigest(), seen)


def record_text(entries):
    lines = [entry._asdict() for entry in entries] + [{"entries": len(entries)}]
    return "".join(json.dumps(line, separators=(",", ":")) + "\n" for line in lines)


def add_record(site, rng):
    site.forget = rng.choice([None, None, 1, 3])
    site.record = [
        entry_for(
            rng.choice(ADDRESSES + ["/gone"]),
            (rng.choice(CONTENTS + [b"ww", b"lost"]), rng.randint(-6, NOW)),
            seen=rng.randrange(NOW + 3),
        )
        for _ in range(rng.choice([0, 5, 40, 150]))
    ]
    with open(f"{site.folder}.jsonl", "w") as file:
        file.write(record_text(site.record))


def matches(pattern, name):
    return re.fullmatch(".*".join(map(re.escape, pattern.split("*"))), name)


def add_stars(site, rng):
    """Gives each ignored folder a pattern that matches it, and no release that was never logged."""
    def blur(name):
        for _ in range(rng.randint(1, 3)):
            start = rng.randint(0, len(name))
            name = f"{name[:start]}*{name[start + rng.choice([0, 0, 1, 2, 9]):]}"
        return name

    def pattern_for(name):
        pattern = blur(name)
        unlogged = [release for release in RELEASES if release not in site.log]
        return pattern_for(name) if any(matches(pattern, each) for each in unlogged) else pattern

    site.patterns = [pattern_for(name) for name in site.ignored] + rng.choice([[], ["g*"], ["c*"]])


def hides_a_release(site):
    names = [name for name in site.log + [site.new] if name not in ["gone", None]]
    return any(matches(each, name) for each in site.patterns for name in names)


def serve(site):
    """Returns the bytes and the time that a server would send for each release and address."""
    served = {}
    for release, address in itertools.product(site.releases(), ADDRESSES):
        path = f"{site.folder}/{release}/{site.root}{address}"
        if os.path.exists(path) and not site.skips(address):
            with open(path, "rb") as file:
                served[release, address] = (file.read(), os.stat(path).st_mtime_ns // 10**9)
    return served


def looks_same(a, b):
    return len(a[0]) == len(b[0]) and a[1] == b[1]


def fools(a, b):
    return looks_same(a, b) and a[0] != b[0]


def wastes(a, b):
    return not looks_same(a, b) and a[0] == b[0]


def pairs(is_wrong, first, second):
    return {
        (address, one, other)
        for (one, address), a in first.items()
        for (other, place), b in second.items()
        if address == place and is_wrong(a, b)
    }


def browse(served, address, visits):
    """Returns a reader's downloads, needless downloads, wasted bytes and stale files, by visit."""
    held, rows = None, []
    for release in visits:
        sent = served.get((release, address))
        if sent is None:
            rows.append([0, 0, 0, 0])
        elif held and looks_same(held, sent):
            rows.append([0, 0, 0, int(held[0] != sent[0])])
        else:
            again = int(held is not None and held[0] == sent[0])
            rows.append([1, again, again * len(sent[0]), 0])
            held = sent
    return rows


def waste(served, address, visits):
    return sum(row[2] for row in browse(served, address, visits))


def show(seconds):
    return time.strftime("%Y-%m-%dT%H:%M:%SZ", time.gmtime(seconds))


def run(site, form):
    options = ["--now", show(NOW)]
    if site.new:
        options += ["--new", site.new]
    if site.root:
        options += ["--root", site.root]
    for address in site.skipped:
        options += ["--skip", address]
    for name in site.patterns or site.ignored:
        options += ["--ignore", name]
    for seconds in site.retired:
        options += ["--retire", show(seconds)]
    if site.record is not None:
        options += ["--record", f"{site.folder}.jsonl"]
    if site.forget is not None:
        options += ["--forget", show(site.forget)]
    return survey(site.folder, site.log, form, *options)


def check_findings(report, served):
    for collision in report["collisions"]:
        for release in itertools.chain(*collision["versions"]):
            content, seconds = served[release, collision["address"]]
            assert (collision["size"], collision["time"]) == (len(content), seconds)
    for churn in report["churn"]:
        for version in churn["versions"]:
            for release, reported in version["times"].items():
                content, seconds = served[release, churn["address"]]
                assert (version["size"], reported) == (len(content), seconds)

    assert pairs(fools, served, served) == {
        (collision["address"], one, other)
        for collision in report["collisions"]
        for these, those in itertools.permutations(collision["versions"], 2)
        for one, other in itertools.product(these, those)
    }
    assert pairs(wastes, served, served) == {
        (churn["address"], one, other)
        for churn in report["churn"]
        for version in churn["versions"]
        for one, other in itertools.permutations(version["times"], 2)
        if version["times"][one] != version["times"][other]
    }


def check_history(report, site):
    log, steps = site.log, []
    for at, name in enumerate(log):
        if name not in log[:at]:
            kind = "new"
        else:
            kind = "rollback" if log.index(name) < log.index(log[at - 1]) else "redeploy"
        if name != "gone":
            steps.append((at + 1, name, kind))
    assert steps == [(step["number"], step["release"], step["kind"]) for step in report["replay"]]
    assert sorted(report["releases"]) == sorted(site.releases()) and report["live"] == log[-1]
    assert report["not_retained"] == ["gone"] * ("gone" in log)


def check_replay(report, served, log):
    by_address = [browse(served, address, log) for address in ADDRESSES]
    rows = [[sum(column) for column in zip(*visit)] for visit in zip(*by_address)]
    columns = ["downloads", "needless", "wasted_bytes", "stale"]
    assert rows == [[step[column] for column in columns] for step in report["replay"]]
    assert report["wasted_bytes"] == sum(row[2] for row in rows)

    readers = [visits for n in range(len(log) + 1) for visits in itertools.combinations(log, n)]
    most = {address: max(waste(served, address, visits) for visits in readers) for address in ADDRESSES}
    assert report["most_wasted_bytes"] == sum(most.values())

    # The most wasteful address comes first.
    order = [(-c["wasted_bytes"], -c["most_wasted_bytes"], c["address"]) for c in report["churn"]]
    assert order == sorted((-waste(served, at, log), -most[at], at) for _, _, at in order)


def check_proposal(report, before, after, retired):
    assert not any(seconds in retired or seconds > NOW for _, seconds in after.values())
    assert not pairs(fools, after, after) and not pairs(wastes, after, after)
    assert not pairs(fools, before, after)
    assert {(c["release"], c["address"], c["from"], c["to"]) for c in report["changes"]} == {
        (*name, before[name][1], after[name][1]) for name in before if before[name] != after[name]
    }


def clashing(site, address, sent):
    """Returns when each entry that this file clashes with was seen."""
    own = entry_for(address, sent, seen=None)
    return [e.seen for e in site.remembered() if e[:3] == own[:3] and e.sha256 != own.sha256]


def check_clashes(report, site, served):
    expected = [
        dict(address=address, release=release, size=len(sent[0]), time=sent[1], seen=max(seen))
        for address, release in itertools.product(sorted(ADDRESSES), report["releases"])
        if (sent := served.get((release, address))) and (seen := clashing(site, address, sent))
    ]
    assert report.get("remembered") == (None if site.record is None else expected)


def check_new_record(site, served):
    entries = site.remembered() + [
        entry_for(address, sent, NOW)
        for (release, address), sent in served.items()
        if release in site.log
    ]
    latest = {max(other for other in entries if other[:4] == entry[:4]) for entry in entries}
    expected = record_text(sorted(latest, key=lambda e: (e.address, e.time, e.size, e.sha256)))
    result = run(site, "record")
    assert (result.returncode, result.stdout.decode()) == (0, expected)


def tied_groups(site, served):
    """Returns the groups of files that have to share a time, as copies or as links."""
    inodes = {name: os.stat(f"{site.folder}/{name[0]}/{site.root}{name[1]}").st_ino for name in served}
    groups = []
    for name in served:
        tied = [
            group
            for group in groups
            if served[group[0]][0] == served[name][0]
            and any(other[1] == name[1] or inodes[other] == inodes[name] for other in group)
        ]
        groups = [group for group in groups if group not in tied] + [sum(tied, [name])]
    return groups


def check_choice(site, group, before, after):
    """Checks that a group passed over no safe time that it should have preferred."""
    content, chosen = after[group[0]]
    addresses = {address for _, address in group}
    own = [before[name][1] for name in group]
    recorded = [
        e.time
        for e in sorted(site.remembered(), key=lambda e: (-e.seen, -e.time))
        if e.address in addresses and e == entry_for(e.address, (content, e.time), e.seen)
    ]
    others = [sent for (_, at), sent in [*before.items(), *after.items()] if at in addresses]
    safe = [
        seconds
        for seconds in own + recorded + list(range(NOW, chosen - 1, -1))
        if seconds not in site.retired
        and not any(fools((content, seconds), sent) for sent in others)
        and not any(clashing(site, address, (content, seconds)) for address in addresses)
    ]
    assert chosen in safe if chosen in own else chosen == safe[0]


refusals = collections.Counter()
for seed, batch in enumerate(batch for batch in BATCHES for _ in range(batch.count)):
    print("seed", seed)
    rng = random.Random(seed)
    site = plan(f"site{seed}", rng, folders_to_ignore(batch, rng))
    build(site, rng)
    if batch.new:
        site.new = rng.choice(RELEASES + ["current"] * 4)
    if batch.record:
        add_record(site, rng)
    if batch.ignore == "stars":
        add_stars(site, rng)
        if hides_a_release(site):
            result = run(site, rng.choice(["report", "json", "script", "record"]))
            assert (result.returncode, result.stdout) == (2, b"")
            refusals[bool(site.new)] += 1
            continue

    before = serve(site)
    result = run(site, "json")
    has_findings = bool(pairs(fools, before, before) | pairs(wastes, before, before))
    has_retired = any(seconds in site.retired for _, seconds in before.values())
    has_clash = any(clashing(site, address, sent) for (_, address), sent in before.items())
    assert result.returncode == int(has_findings or has_retired or has_clash)

    report = json.loads(result.stdout)
    check_findings(report, before)
    check_clashes(report, site, before)
    check_new_record(site, before)
    check_history(report, site)
    check_replay(report, before, [name for name in site.log if name != "gone"])

    run_script(run(site, "script").stdout, site.folder, check=True)
    after = serve(site)
    check_proposal(report, before, after, site.retired)
    for group in tied_groups(site, before):
        check_choice(site, group, before, after)
    assert run(site, "report").returncode == 0

assert all(30 <= refusals[has_new] <= 150 for has_new in [False, True]), refusals
