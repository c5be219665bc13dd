#!/usr/bin/env python3
"""Runs the proposed script on files with any names, at any depth, in each shell. It has to give
every file its proposed time and change no other, or fail if the disk can't hold those times. A
script that was written before one of those files was rewritten has to name it, and fail."""
import json
import os
import random
import shutil
import time

from common import SHELLS, run_script, survey

LOG = ["a", "b"]
NAME_BYTES = [byte for byte in range(1, 256) if byte != ord("/")]
PATH_MAX = 4096
YEARS = [1, 1900, 1969, 2027, 2027, 2027, 2040, 2500, 9999]

# With this first on the PATH, the disk seems to keep only even seconds, as FAT does.
os.mkdir("coarse")
with open("coarse/touch", "w") as file:
    file.write(f"""#!/bin/sh
for word do
  shift
  case $word in @*) word=@$((${{word#@}} / 2 * 2)) ;; esac
  set -- "$@" "$word"
done
exec {shutil.which("touch")} "$@"
""")
os.chmod("coarse/touch", 0o755)
COARSE = dict(os.environ, PATH=f"{os.path.abspath('coarse')}:{os.environ['PATH']}")


def draw_names(length, rng):
    """Returns names that make an address of this many bytes, or one more."""
    letters, names = rng.choice([b"abc", NAME_BYTES]), []
    while length > 0:
        name = bytes(rng.choices(letters, k=max(1, min(rng.randint(1, 255), length - 1))))
        if name not in [b".", b".."]:
            names.append(name)
            length -= len(name) + 1
    return tuple(names)


def open_file(names):
    """Opens or makes a file a name at a time, which works at any depth."""
    folder = os.open(".", os.O_RDONLY)
    for name in names[:-1]:
        if not os.access(name, os.F_OK, dir_fd=folder):
            os.mkdir(name, dir_fd=folder)
        parent, folder = folder, os.open(name, os.O_RDONLY, dir_fd=folder)
        os.close(parent)
    file = open(os.open(names[-1], os.O_RDWR | os.O_CREAT, dir_fd=folder), "r+b", buffering=0)
    os.close(folder)
    return file


def rewrite(names):
    time.sleep(0.02)  # Some kernels give one time to all the changes in a tick of their clock.
    with open_file(names) as file:
        file.write(b"c")
        os.utime(file.fileno(), (1, 1))


def names_in(address):
    """Undoes the JSON report's spelling of bytes that aren't UTF-8."""
    escapes = {0x10FE00 + byte: 0xDC00 + byte for byte in range(128, 256)}
    return tuple(address.translate(escapes).encode(errors="surrogateescape").split(b"/")[1:])


def can_hold(seconds, is_coarse):
    with open_file(["probe"]) as file:
        os.utime(file.fileno(), (0, seconds))
        return os.stat(file.fileno()).st_mtime == seconds and not (is_coarse and seconds % 2)


for seed in range(120):
    print("seed", seed, flush=True)
    rng, site, expected = random.Random(seed), f"site{seed}", {}
    for number, length in enumerate([5, PATH_MAX - 50 + seed % 60, rng.randint(2, 3 * PATH_MAX)]):
        names, collides = (b"%d" % number, *draw_names(length, rng)), rng.random() < 0.8
        for release in LOG:
            with open_file([site, release, *names]) as file:
                file.write(release.encode() if collides else b"same")
                os.utime(file.fileno(), (1, 1))
            expected[release, names] = 1

    # The first 60 seeds try each length near the limit with times that can be set.
    year, is_coarse = (2027, False) if seed < 60 else (rng.choice(YEARS), rng.random() < 0.3)
    now = f"--now={year:04}-01-01T00:00:00Z"
    report, script = (survey(site, LOG, form, now).stdout for form in ["json", "script"])
    assert json.loads(report)["gaps"] == []
    for change in json.loads(report)["changes"]:
        expected[change["release"], names_in(change["address"])] = change["to"]

    shell = rng.choice(SHELLS)
    if seed % 5 == 0 and json.loads(report)["changes"]:
        release, names = rng.choice([name for name, seconds in expected.items() if seconds != 1])
        rewrite([site, release, *names])
        refusal = run_script(script, site, shell, capture_output=True)
        assert refusal.returncode == 1 and b"/".join([release.encode(), *names]) in refusal.stderr
        script = survey(site, LOG, "script", now).stdout

    code = run_script(script, site, shell, env=COARSE if is_coarse else None).returncode
    if not all(can_hold(seconds, is_coarse) for seconds in expected.values() if seconds != 1):
        assert code == 1
        continue

    assert code == 0
    for (release, names), seconds in expected.items():
        with open_file([site, release, *names]) as file:
            assert os.stat(file.fileno()).st_mtime == seconds
