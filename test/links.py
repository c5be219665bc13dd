#!/usr/bin/env python3
"""Surveys random tangles of links, and asks the kernel where they lead. A path has to be a gap
exactly when its way meets a link in the releases folder that the log doesn't name, or loops. The
rest have to be surveyed as the files that they lead to, wherever those links are pointed."""
import collections
import errno
import itertools
import json
import os
import random

from common import link, survey, write

FOLDERS = ["r1", "r2"]
LOG = ["r1", "live", "r2"]  # "live" is a link.
UNLOGGED = ["current", "previous"]
LINKS = ["l0", "l1", "current"]  # Inside a release, that name is like any other.


def build(site, rng):
    def release(up):
        top = rng.choice([up, up, f"{up}/r1/..", f"{os.getcwd()}/./{site}/", f"{os.getcwd()}/to-{site}"])
        return f"{top}/{rng.choice(LOG * 8 + UNLOGGED + ['gone'])}"

    seconds = itertools.count(1)  # A file's time tells it from the others.
    for folder in FOLDERS:
        os.makedirs(f"{site}/{folder}/www")
        for path in [f"{site}/{folder}/page", f"{site}/{folder}/www/page"]:
            write(path, "", next(seconds))
        link(f"{release('..')}/www", f"{site}/{folder}/hop")
        link(rng.choice(["www", "./www/", "hop"]), f"{site}/{folder}/public")
        for name in LINKS:
            way = rng.choice([".", "../hop"] + [f"{release('../..')}/{x}" for x in ["www", "public"]])
            end = rng.choice(["page", "page", "../page", "gone", "page/", "gone/../page", *LINKS])
            link(f"{way}/{end}", f"{site}/{folder}/www/{name}")
    if rng.random() < 0.1:
        link("../../previous", f"{site}/r1/www/l0")
    link(rng.choice(FOLDERS * 8 + ["current"]), f"{site}/live")
    os.symlink(site, f"to-{site}")


def error_at(path):
    try:
        os.stat(path)
    except OSError as error:
        return error.errno


def first_unlogged(site, path):
    """A path meets a link first if it loops when that link does, and not when that link dangles."""
    def loops(looped):
        for name in UNLOGGED:
            link(name if name == looped else "gone", f"{site}/{name}")
        return error_at(f"{site}/{path}") == errno.ELOOP

    return None if loops(None) else next(filter(loops, UNLOGGED), None)


def expect(site):
    """Returns the gaps, and the time of each file that's served."""
    gaps, times = [], {}

    def leads_somewhere(path, if_dangling=None):
        name, error = first_unlogged(site, path), error_at(f"{site}/{path}")
        if name:
            reason = f"it goes through {name}, which may have led elsewhere"
        elif error == errno.ELOOP:
            reason = "the path or the operation is invalid"
        else:
            reason = error and if_dangling
        gap = {"path": path, "reason": reason}
        if reason and gap not in gaps:
            gaps.append(gap)
        return not error

    for release in LOG:
        if leads_somewhere(f"{release}/public", if_dangling="no such file or folder"):
            folder = os.path.relpath(os.path.realpath(f"{site}/{release}/public"), site)
            for name in sorted(LINKS + ["page"]):
                if leads_somewhere(f"{folder}/{name}"):
                    times[release, f"/{name}"] = os.stat(f"{site}/{folder}/{name}").st_mtime
    return gaps, times


codes = collections.Counter()
for seed in range(600):
    print("seed", seed, flush=True)
    rng, site = random.Random(seed), f"site{seed}"
    build(site, rng)
    gaps, times = expect(site)

    # With every time retired, the changes list every file.
    top = rng.choice(["", "./", f"{os.getcwd()}/"]) + f"to-{site}"
    options = ["--root", "public"] + [f"--retire=@{n}" for n in range(1, 5)]
    for current in FOLDERS + ["gone"]:
        link(current, f"{site}/current")
        link(rng.choice(["r1", "r1/page", "current", "gone", "/"]), f"{site}/previous")
        result = survey(top, LOG, "json", *options)
        report = json.loads(result.stdout)
        assert report["gaps"] == gaps, (report["gaps"], gaps)
        assert {(c["release"], c["address"]): c["from"] for c in report["changes"]} == times
        assert result.returncode == (3 if gaps else 1)
    codes[result.returncode] += 1

assert codes[1] >= 60 and codes[3] >= 60, codes
