#!/usr/bin/env python3
"""Deploys 40 releases by the routine in README.md, with five retained, and checks what readers
would hold. Then it checks that a renewal which fails loses nothing."""
import itertools
import os
import pathlib
import random

from common import FLATTENED, write
from readme import deploy, run_block

PAGES = [f"{n}.html" for n in range(20)] + [os.fsdecode(b"caf\xe9"), 'a "line\nbreak\\']
RECORD = pathlib.Path("served.jsonl")


def build(release, rng):
    os.makedirs(f"releases/{release}")
    for page in PAGES:
        write(f"releases/{release}/{page}", rng.choice("abc") * rng.randint(1, 8), FLATTENED)


def serve(release):
    paths = [pathlib.Path("releases", release, page) for page in PAGES]
    return [(path.read_text(), int(path.stat().st_mtime)) for path in paths]


rng = random.Random(0)
build("r0", rng)
run_block("Starting a new site", variables=dict(new="r0"), check=True)

history = [serve("r0")]
for n in range(1, 41):
    build(f"r{n}", rng)
    assert deploy(f"r{n}", oldest=f"r{n - 5}" if n >= 5 else "") == 0
    history.append(serve("current"))

for cached, later in itertools.combinations(history, 2):
    for (held, held_time), (sent, sent_time) in zip(cached, later):
        assert held == sent or (len(held), held_time) != (len(sent), sent_time)

build("r41", rng)
os.symlink("../../deployed.log", "releases/r41/outside")
before = RECORD.read_bytes(), serve("r36"), serve("current"), serve("r41")
assert deploy("r41", oldest="r36") == 3
assert before == (RECORD.read_bytes(), serve("r36"), serve("current"), serve("r41"))
