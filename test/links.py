#!/usr/bin/env python3
"""Surveys random tangles of links, and asks the kernel where they lead. A path has to be a gap
exactly when its way meets a link in the releases folder that the log doesn't name, or loops. The
rest have to be surveyed as the files that they lead to, wherever those links are pointed."""
import collections
import errno
import itertools
import json
import os
import random
import subprocess

FOLDERS = ["r1", "r2"]
LOG = ["r1", "live", "r2"]  # "live" is a link.
UNLOGGED = ["current", "previous"]
LINKS = ["l0", "l1", "current"]  # Inside a release, that name is like any other.


def point(link, target):
    if os.path.islink(link):
        os.remove(link)
    os.symlink(target, link)


def build(site, rng):
    def release(up):
        top = rng.choice([up, up, f"{up}/r1/..", f"{os.getcwd()}/./{site}/", f"{os.getcwd()}/to-{site}"])
        return f"{top}/{rng.choice(LOG * 8 + UNLOGGED + ['gone'])}"

    seconds = itertools.count(1)  # A file's time tells it from the others.
    for folder in FOLDERS:
        os.makedirs(f"{site}/{folder}/www")
        for path in [f"{site}/{folder}/page", f"{site}/{folder}/www/page"]:
            open(path, "w").close()
            os.utime(path, (0, next(seconds)))
        point(f"{site}/{folder}/hop", f"{release('..')}/www")
        point(f"{site}/{folder}/public", rng.choice(["www", "./www/", "hop"]))
        for name in LINKS:
            way = rng.choice([".", "../hop"] + [f"{release('../..')}/{x}" for x in ["www", "public"]])
            end = rng.choice(["page", "page", "../page", "gone", "page/", "gone/../page", *LINKS])
            point(f"{site}/{folder}/www/{name}", f"{way}/{end}")
    if rng.random() < 0.1:
        point(f"{site}/r1/www/l0", "../../previous")
    point(f"{site}/live", rng.choice(FOLDERS * 8 + ["current"]))
    os.symlink(site, f"to-{site}")


def error_at(path):
    try:
        os.stat(path)
    except OSError as error:
        return error.errno


def first_unlogged(site, path):
    """A path meets a link first if it loops when that link does, and not when that link dangles."""
    def loops(looped):
        for name in UNLOGGED:
            point(f"{site}/{name}", name if name == looped else "gone")
        return error_at(f"{site}/{path}") == errno.ELOOP

    return None if loops(None) else next(filter(loops, UNLOGGED), None)


def expect(site):
    """Returns the gaps, and the time of each file that's served."""
    gaps, times = [], {}

    def leads_somewhere(path, if_dangling=None):
        name, error = first_unlogged(site, path), error_at(f"{site}/{path}")
        if name:
            reason = f"it goes through {name}, which may have led elsewhere"
        elif error == errno.ELOOP:
            reason = "the path or the operation is invalid"
        else:
            reason = error and if_dangling
        gap = {"path": path, "reason": reason}
        if reason and gap not in gaps:
            gaps.append(gap)
        return not error

    for release in LOG:
        if leads_somewhere(f"{release}/public", if_dangling="no such file or folder"):
            folder = os.path.relpath(os.path.realpath(f"{site}/{release}/public"), site)
            for name in sorted(LINKS + ["page"]):
                if leads_somewhere(f"{folder}/{name}"):
                    times[release, f"/{name}"] = os.stat(f"{site}/{folder}/{name}").st_mtime
    return gaps, times


codes = collections.Counter()
for seed in range(600):
    print("seed", seed, flush=True)
    rng, site = random.Random(seed), f"site{seed}"
    build(site, rng)
    gaps, times = expect(site)

    # With every time retired, the changes list every file.
    command = [os.environ["PROGRAM"], rng.choice(["", "./", f"{os.getcwd()}/"]) + f"to-{site}", "-"]
    command += ["--root", "public", "--format", "json"] + [f"--retire=@{n}" for n in range(1, 5)]
    for current in FOLDERS + ["gone"]:
        point(f"{site}/current", current)
        point(f"{site}/previous", rng.choice(["r1", "r1/page", "current", "gone", "/"]))
        result = subprocess.run(command, input="\n".join(LOG).encode(), stdout=subprocess.PIPE)
        report = json.loads(result.stdout)
        assert report["gaps"] == gaps, (report["gaps"], gaps)
        assert {(c["release"], c["address"]): c["from"] for c in report["changes"]} == times
        assert result.returncode == (3 if gaps else 1)
    codes[result.returncode] += 1

assert codes[1] >= 60 and codes[3] >= 60, codes
