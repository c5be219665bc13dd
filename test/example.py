#!/usr/bin/env python3
"""Runs the example in README.md, which has to do just what that says."""
from common import survey
from readme import block, run_block

report = block("A first survey", language="")
first = run_block("A first survey", capture_output=True, text=True)
assert (first.returncode, first.stdout, first.stderr) == (1, report, "")

run_block("Setting the times", check=True)
assert survey("releases", ["r1", "r2", "r1"], "report").returncode == 0
