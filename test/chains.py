#!/usr/bin/env python3
"""Surveys sites whose folders link to one another, in loops or in long chains."""
import itertools
import json
import os
import pathlib
import subprocess

FLATTENED = 315532800
SITES = (pathlib.Path(f"site{n}") for n in itertools.count())


def build(folders):
    """Makes a site with a different page in each folder, all of one size and time."""
    site = next(SITES)
    print(site, flush=True)
    for number, folder in enumerate(folders):
        (site / folder).mkdir(parents=True)
        (site / folder / "index.html").write_text(f"{number:03}")
        os.utime(site / folder / "index.html", (FLATTENED, FLATTENED))
    return site


def run(site, log, form, *options):
    command = [os.environ["PROGRAM"], site, "-", "--now", "2027-01-01T00:00:00Z", "--format", form]
    lines = "\n".join(log).encode()
    return subprocess.run([*command, *options], input=lines, capture_output=True, timeout=30)


def check_editions(count):
    site = build(f"r1/{edition}" for edition in range(count))
    links = [f"r1/{one}/{other}" for one, other in itertools.permutations(range(count), 2)]
    for link in links:
        (site / link).symlink_to(f"../{os.path.basename(link)}")
    for form in ["report", "script", "record", "json"]:
        result = run(site, ["r1"], form)
        said = (result.stdout + result.stderr).decode()
        assert result.returncode == 3 and any(link in said for link in links)
    assert sorted(gap["path"] for gap in json.loads(result.stdout)["gaps"]) == sorted(links)


check_editions(20)
