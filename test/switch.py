#!/usr/bin/env python3
"""Runs the routine in README.md on a site where every release's page collides with the others. It
has to put the new release live and fixed, or else stop with nothing changed."""
import itertools
import os
import pathlib
import subprocess

README = pathlib.Path(__file__).resolve().parent.parent / "README.md"
ROUTINE = README.read_text(encoding="utf-8").split("```sh\n")[1].split("```")[0]
PROGRAM = """unchanged() { "$PROGRAM" --ignore builds --ignore '*-old*' "$@"; }\n"""
FLATTENED = 315532800
FOLDERS = ["r0", "r1", "r2", "r2-old-look", "builds/b"]
LINKS = {"current": "r1", "linked": "builds/b"}
SITES = (pathlib.Path(f"site{n}") for n in itertools.count())


def build(log):
    site = next(SITES)
    for number, folder in enumerate(FOLDERS):
        page = site / "releases" / folder / "index.html"
        page.parent.mkdir(parents=True)
        page.write_text(f"{number:02}")
        os.utime(page, (FLATTENED, FLATTENED))
    for link, target in LINKS.items():
        (site / "releases" / link).symlink_to(target)
    (site / "deployed.log").write_text(log)
    (site / "served.jsonl").write_text('{"entries":0}\n')
    return site


def deploy(site, new, oldest):
    print(f"new={new!r} oldest={oldest!r}", flush=True)
    variables = dict(os.environ, new=new, oldest=oldest)
    return subprocess.run(["sh", "-c", PROGRAM + ROUTINE], cwd=site, env=variables).returncode


def snapshot(site):
    listing = subprocess.check_output(["ls", "-lR", "--full-time", site / "releases"])
    return listing, (site / "deployed.log").read_bytes(), (site / "served.jsonl").read_bytes()


def expect_stop(new):
    site = build("r0\nr1\n")
    before = snapshot(site)
    assert deploy(site, new, oldest="r0") == 2
    assert snapshot(site) == before


def expect_live(new, oldest):
    site = build("r0\nr1\n")
    page = (site / "releases" / new / "index.html").read_text()
    assert deploy(site, new, oldest) == 0
    served = site / "releases/current/index.html"
    assert served.read_text() == page and served.stat().st_mtime != FLATTENED
    assert (site / "deployed.log").read_text() == f"r0\nr1\n{new}\n"


expect_stop("r22")
expect_stop("r2-old-look")
expect_live("linked", oldest="")
expect_live("r1", oldest="r1")
