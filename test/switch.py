#!/usr/bin/env python3
"""Runs the routine in README.md on a site where every release's page collides with the others. It
has to put the new release live and fixed, or else stop with nothing changed."""
import itertools
import os
import pathlib
import subprocess

from common import FLATTENED, write
from readme import deploy

OPTIONS = ["--ignore", "builds", "--ignore", "*-old*"]
ODD = ["-n", "a\\nb", "it's $x *", "r#2"]
UNLOGGABLE = ["#2", " r2", "r2 ", "r2\r", "r2\nr1"]
FOLDERS = ["r0", "r1", "r2", "r2-old-look", "builds/b"] + ODD + UNLOGGABLE
GOOD_LINKS = {"linked": "builds/b", "alias": "r0", "early": "builds/b", "hop": "early/"}
BAD_LINKS = {"dangling": "gone", "via": "current", "loop": "loop", "page": "r2/index.html"}
LINKS = {"current": "r1", "link-old": "r2", **GOOD_LINKS, **BAD_LINKS}
SITES = (pathlib.Path(f"site{n}") for n in itertools.count())


def build(log):
    site = next(SITES)
    for number, folder in enumerate(FOLDERS):
        page = site / "releases" / folder / "index.html"
        page.parent.mkdir(parents=True)
        write(page, f"{number:02}", FLATTENED)
    for link, target in LINKS.items():
        (site / "releases" / link).symlink_to(target)
    (site / "releases/notes").touch()
    (site / "deployed.log").write_text(log)
    (site / "served.jsonl").write_text('{"entries":0}\n')
    return site


def snapshot(site):
    listing = subprocess.check_output(["ls", "-lR", "--full-time", site / "releases"])
    return listing, (site / "deployed.log").read_bytes(), (site / "served.jsonl").read_bytes()


def expect_stop(new, code):
    site = build("early\nr0\nr1\n")
    before = snapshot(site)
    assert deploy(new, "r0", site, OPTIONS) == code
    assert snapshot(site) == before


def expect_live(new, oldest, log="early\nr0\nr1\n"):
    site = build(log)
    source, doomed = (site / "releases" / new / "index.html").resolve(), site / "releases" / oldest
    page, is_needed = source.read_text(), doomed.resolve() in source.parents
    assert deploy(new, oldest, site, OPTIONS) == 0
    served = site / "releases/current/index.html"
    assert served.read_text() == page and served.stat().st_mtime != FLATTENED
    assert (site / "deployed.log").read_text() == f"early\nr0\nr1\n{new}\n"
    assert os.path.lexists(doomed) == is_needed


for name in ["r22", "R2", "", ".", "..", "r2/", "./r2", "builds/b", "notes", "current"]:
    expect_stop(name, 2)
for name in ["r2-old-look", "link-old", "builds"] + UNLOGGABLE:
    expect_stop(name, 2)
for name in BAD_LINKS:
    expect_stop(name, 3)

for name in ["r0", "r1", "r2", *ODD, *GOOD_LINKS]:
    expect_live(name, "", log="early\nr0\nr1")
    for other in ["", "r0", "r1", "early", "builds", name, f"{name}/", f"./{name}"]:
        expect_live(name, other)
