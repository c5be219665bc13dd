#!/usr/bin/env python3
"""Surveys sites whose folders link to one another, in loops or in long chains."""
import itertools
import json
import os
import pathlib
import random
import subprocess

FLATTENED = 315532800
SITES = (pathlib.Path(f"site{n}") for n in itertools.count())


def build(folders):
    """Makes a site with a different page in each folder, all of one size and time."""
    site = next(SITES)
    print(site, flush=True)
    for number, folder in enumerate(folders):
        (site / folder).mkdir(parents=True)
        (site / folder / "index.html").write_text(f"{number:03}")
        os.utime(site / folder / "index.html", (FLATTENED, FLATTENED))
    return site


def run(site, log, form, *options):
    command = [os.environ["PROGRAM"], site, "-", "--now", "2027-01-01T00:00:00Z", "--format", form]
    lines = "\n".join(log).encode()
    return subprocess.run([*command, *options], input=lines, capture_output=True, timeout=30)


def check_editions(count):
    site = build(f"r1/{edition}" for edition in range(count))
    links = [f"r1/{one}/{other}" for one, other in itertools.permutations(range(count), 2)]
    for link in links:
        (site / link).symlink_to(f"../{os.path.basename(link)}")
    for form in ["report", "script", "record", "json"]:
        result = run(site, ["r1"], form)
        said = (result.stdout + result.stderr).decode()
        assert result.returncode == 3 and any(link in said for link in links)
    assert sorted(gap["path"] for gap in json.loads(result.stdout)["gaps"]) == sorted(links)


def check_tangle(rng):
    """The gaps have to be just the links that loop, once each, and all else has to be surveyed."""
    log, count = ["f0", "f1"], rng.choice([3, 6, 12, 20])
    folders = log + [f"ignored{n}" for n in range(2, count)]
    site, links = build(folders), {folder: {} for folder in folders}
    for number in range(rng.choice([count // 2, count, 2 * count, count * count])):
        folder, target = rng.choices(folders, k=2)
        name = rng.choice(["", "sub/"]) + str(number)
        (site / folder / "sub").mkdir(exist_ok=True)
        (site / folder / name).symlink_to("../" * (name.count("/") + 1) + target)
        links[folder][name] = target

    def reached(starts):
        found = set(starts).union(*(links[folder].values() for folder in starts))
        return found if found == set(starts) else reached(found)

    def addresses(folder):
        yield "/index.html"
        for name, target in links[folder].items():
            if f"{folder}/{name}" not in looping:
                yield from (f"/{name}{address}" for address in addresses(target))

    looping = [
        f"{folder}/{name}"
        for folder in reached(log)
        for name, target in links[folder].items()
        if folder in reached([target])
    ]

    # With their time retired, the changes list every file.
    result = run(site, log, "json", "--ignore=ignored*", f"--retire=@{FLATTENED}")
    report = json.loads(result.stdout)
    assert result.returncode == (3 if looping else 1)
    assert sorted(gap["path"] for gap in report["gaps"]) == sorted(looping)
    assert {(change["release"], change["address"]) for change in report["changes"]} == {
        (release, address) for release in log for address in addresses(release)
    }


def check_chain(length):
    log = [f"r{n}" for n in range(1, length + 1)]
    site = build(log)
    for earlier, release in zip(["r0"] + log, log):
        (site / release / "previous").symlink_to(f"../{earlier}")
    script = run(site, log, "script").stdout
    result = subprocess.run(["sh", "-s", site], input=script, capture_output=True)
    assert (result.returncode, result.stderr) == (0, b""), result.stderr[-200:]
    assert run(site, log, "report").returncode == 0


check_chain(42)
for seed in range(300):
    check_tangle(random.Random(seed))
check_editions(20)
