#!/usr/bin/env python3
"""Disturbs random sites between the survey and its script. If that reached a file that any release
serves at an address to be fixed, the script has to name just those files, and change nothing.
Otherwise it has to set every proposed time."""
import collections
import glob
import itertools
import json
import os
import random
import shutil
import time

from common import NEW_YEAR, SHELLS, relative_link, run_script, survey, write

RELEASES = ["r1", "r2", "r3", "live"]  # The last is a link to one of the others.
LOG = ["live", "r1"]
ADDRESSES = ["/a", "/b's \\n *", "/d/c"]


def build(site, root, rng):
    """Returns the regular files, of which some aren't served."""
    files, folders = [], []
    for release in RELEASES[:-1]:
        top = f"{site}/{release}{root}"
        os.makedirs(f"{top}/store")
        folders.append(f"{top}/store")
        relative_link(rng.choice(folders), f"{top}/d")
        for path in [top + ADDRESSES[0], top + ADDRESSES[1], f"{top}/store/c", f"{top}/store/spare"]:
            roll = rng.random() if files else 1
            if roll < 0.2:
                relative_link(rng.choice(files), path)
                continue
            if roll < 0.3:
                os.link(rng.choice(files), path)
            else:
                write(path, rng.choice([b"xx", b"yy", b"long"]), rng.choice([-1.5, 1, 2.25]))
            files.append(path)
    relative_link(f"{site}/{rng.choice(RELEASES[:-1])}", f"{site}/live")
    return files


def disturb(site, root, path, rng):
    """Changes a file or a link. Returns the number of the inode that it changed, if any."""
    was = os.stat(path)
    kind = rng.choice(["rewrite", "replace", "remove", "link", "folder link", "release link"])
    one, other = (f"{site}/{release}" for release in rng.sample(RELEASES[:-1], 2))
    if kind == "rewrite":
        write(path, b"z" * was.st_size, was.st_mtime)
    elif kind == "replace":
        shutil.copy2(path, f"{site}/copy")
        os.rename(f"{site}/copy", path)
    elif kind == "remove":
        os.remove(path)
    else:
        if kind == "release link":
            relative_link(other, f"{site}/live")
        elif kind == "folder link":
            relative_link(f"{other}{root}/store", f"{one}{root}/d")
        elif os.path.islink(f"{one}{root}/a"):
            relative_link(path, f"{one}{root}/a")
        return None
    return was.st_ino


def inode_of(path):
    return os.stat(path).st_ino if os.path.exists(path) else None


def times_in(site):
    paths = glob.glob(f"{site}/**", recursive=True)
    return {inode_of(path): os.stat(path).st_mtime for path in paths if os.path.isfile(path)}


codes = collections.Counter()
for seed in range(400):
    print("seed", seed, flush=True)
    rng, site = random.Random(seed), f"site{seed}"
    root = rng.choice(["", "/public"])
    files = build(site, root, rng)
    options = [NEW_YEAR, "--skip", "/store", "--skip", "/d/spare"]
    options += ["--root", "public/"] * bool(root)
    report, script = (survey(site, LOG, form, *options).stdout for form in ["json", "script"])
    changes = json.loads(report)["changes"]
    names = {name: name[0] + root + name[1] for name in itertools.product(RELEASES, ADDRESSES)}
    surveyed = {name: inode_of(f"{site}/{path}") for name, path in names.items()}

    time.sleep(0.02)  # Some kernels give one time to all the changes in a tick of their clock.
    changed = [disturb(site, root, path, rng) for path in rng.sample(files, rng.randint(1, 2))]
    stale = {
        name
        for name, inode in surveyed.items()
        if any(change["address"] == name[1] for change in changes)
        and (inode in changed or inode != inode_of(f"{site}/{names[name]}"))
    }

    expected = times_in(site)
    if not stale:
        expected.update({surveyed[c["release"], c["address"]]: c["to"] for c in changes})

    result = run_script(script, site, rng.choice(SHELLS), capture_output=True)
    assert (result.returncode, result.stdout) == (int(bool(stale)), b"")
    assert times_in(site) == expected
    assert {name for name, path in names.items() if path.encode() in result.stderr} == stale
    assert (b"survey again" in result.stderr) == bool(stale)
    codes[result.returncode] += bool(changes)

assert codes[0] >= 40 and codes[1] >= 40, codes
