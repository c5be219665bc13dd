#!/usr/bin/env python3
"""Surveys 100,000 files with a time limit, to catch work that grows with the square of a site."""
import json
import os

from common import run_script, survey, write

RELEASES, PAGES = 20, 5000

# Of each four pages, one collides, one is rebuilt unchanged, one is hard-linked and one is healthy.
for release in range(RELEASES):
    for page in range(PAGES):
        name, kind = f"{page // 100}/{page}.html", page % 4
        path = f"site/r{release}/{name}"
        os.makedirs(os.path.dirname(path), exist_ok=True)
        if kind == 2 and release > 0:
            os.link(f"site/r0/{name}", path)
            continue
        content = f"{page:05} {release if kind == 0 else 0:04}"
        write(path, content, 1000 + release if kind == 1 else 1)


def run(form):
    return survey("site", [f"r{release}" for release in range(RELEASES)], form, timeout=120)


report = json.loads(run("json").stdout)
assert len(report["collisions"]) == len(report["churn"]) == PAGES // 4
assert report["wasted_bytes"] == PAGES // 4 * (RELEASES - 1) * 10

run_script(run("script").stdout, "site", check=True)
assert run("report").returncode == 0
