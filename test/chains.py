#!/usr/bin/env python3
"""Surveys sites whose folders link to one another, in loops or in long chains."""
import itertools
import json
import os
import pathlib
import random
import re

from common import FLATTENED, NEW_YEAR, SHELLS, run_script, survey, write

WAYS = ["{up}", "{here}/{site}", "{here}/to-{site}"]  # how a link may get to the releases folder
SITES = (pathlib.Path(f"site{n}") for n in itertools.count())


def build(folders):
    """Makes a site with a different page in each folder, all of one size and time."""
    site = next(SITES)
    print(site, flush=True)
    for number, folder in enumerate(folders):
        (site / folder).mkdir(parents=True)
        write(site / folder / "index.html", f"{number:03}", FLATTENED)
    return site


def run(site, log, form, *options):
    """A walk that took every way around a loop would run out of time."""
    return survey(site, log, form, NEW_YEAR, *options, timeout=30)


def check_editions(count):
    site = build(f"r1/{edition}" for edition in range(count))
    links = [f"r1/{one}/{other}" for one, other in itertools.permutations(range(count), 2)]
    for link in links:
        (site / link).symlink_to(f"../{os.path.basename(link)}")
    for form in ["report", "script", "record", "json"]:
        result = run(site, ["r1"], form)
        said = (result.stdout + result.stderr).decode()
        assert result.returncode == 3 and any(link in said for link in links)
    assert sorted(gap["path"] for gap in json.loads(result.stdout)["gaps"]) == sorted(links)


def check_tangle(rng):
    """The gaps have to be just the links that loop, once each, and all else has to be surveyed."""
    log, count = ["f0", "f1"], rng.choice([3, 6, 12, 20])
    folders = log + [f"ignored{n}" for n in range(2, count)]
    site, links = build(folders), {folder: {} for folder in folders}
    for number in range(rng.choice([count // 2, count, 2 * count, count * count])):
        folder, target = rng.choices(folders, k=2)
        name = rng.choice(["", "sub/"]) + str(number)
        (site / folder / "sub").mkdir(exist_ok=True)
        (site / folder / name).symlink_to("../" * (name.count("/") + 1) + target)
        links[folder][name] = target

    def reached(starts):
        found = set(starts).union(*(links[folder].values() for folder in starts))
        return found if found == set(starts) else reached(found)

    def addresses(folder):
        yield "/index.html"
        for name, target in links[folder].items():
            if f"{folder}/{name}" not in looping:
                yield from (f"/{name}{address}" for address in addresses(target))

    looping = [
        f"{folder}/{name}"
        for folder in reached(log)
        for name, target in links[folder].items()
        if folder in reached([target])
    ]

    # With their time retired, the changes list every file.
    result = run(site, log, "json", "--ignore=ignored*", f"--retire=@{FLATTENED}")
    report = json.loads(result.stdout)
    assert result.returncode == (3 if looping else 1)
    assert sorted(gap["path"] for gap in report["gaps"]) == sorted(looping)
    assert {(change["release"], change["address"]) for change in report["changes"]} == {
        (release, address) for release in log for address in addresses(release)
    }


def build_chain(length, way, root="", prefix="r"):
    """Links each folder's `previous` to the folder before it, by way of `way`."""
    site = build(f"{prefix}{n}/{root and 'www'}" for n in range(1, length + 1))
    os.symlink(site, f"to-{site}")
    for n in range(1, length + 1):
        if prefix != "r":
            (site / f"r{n}").symlink_to(f"{prefix}{n}")
        if root:
            (site / f"r{n}" / root).symlink_to("www")
        top = way.format(up="../.." if root else "..", here=os.getcwd(), site=site)
        (site / f"r{n}" / root / "previous").symlink_to(f"{top}/r{n - 1}/{root}")
    return pathlib.Path(f"to-{site}"), [f"r{n}" for n in range(1, length + 1)]


def check_chain(length, way="{up}", root="", prefix="r", shell="sh"):
    """All that Linux can open has to be surveyed. A script has to name just what has changed, and
    otherwise to set each time."""
    site, log = build_chain(length, way, root, prefix)
    options = [f"--root={root}", "--ignore=build*", f"--retire=@{FLATTENED}"]
    first = site / "r1" / root
    write(first / "odd *\n", "", FLATTENED)

    script = run(site, log, "script", *options).stdout
    os.utime(first / "index.html", (FLATTENED, FLATTENED + 1))
    result = run_script(script, site, shell, capture_output=True)
    named = re.findall("(.*) has changed", result.stderr.decode())
    assert result.returncode == 1
    assert {(site / path).resolve() for path in named} == {(first / "index.html").resolve()}

    os.utime(first / "index.html", (FLATTENED, FLATTENED))
    report, script = (run(site, log, form, *options).stdout for form in ["json", "script"])
    result = run_script(script, site, shell, capture_output=True)
    assert (result.returncode, result.stderr) == (0, b""), result.stderr[-200:]
    assert run(site, log, "report", *options).returncode == 0

    times = {(c["release"], c["address"]): c["to"] for c in json.loads(report)["changes"]}
    for release, depth, name in itertools.product(log, range(45), ["index.html", "odd *\n"]):
        address = f"{'/previous' * depth}/{name}"
        if os.path.exists(path := f"{site}/{release}/{root}{address}"):
            assert os.stat(path).st_mtime == times[release, address]


def check_far_loop(target):
    """Only r50 is surveyed, so it takes more links than Linux follows to get to this one."""
    site, log = build_chain(50, "{up}")
    (site / "r1/loop").symlink_to(target)
    result = run(site, log[-1:], "json", *(f"--ignore={name}" for name in log[:-1]))
    paths = [gap["path"] for gap in json.loads(result.stdout)["gaps"]]
    assert result.returncode == 3 and paths.count("r1/loop") == 1


for length in [41, 42, 150]:
    check_chain(length)
for kind in itertools.product(WAYS, ["", "public"], ["r", "build"]):
    check_chain(43, *kind, shell=random.Random(str(kind)).choice(SHELLS))
for target in ["../r50", "../r2", ".", "..", "loop"]:
    check_far_loop(target)

for seed in range(300):
    check_tangle(random.Random(seed))
check_editions(20)
