"""Runs the commands in README.md, for the scripts that test them."""
import os
import pathlib
import re
import shlex
import subprocess

README = pathlib.Path(__file__).resolve().parent.parent / "README.md"


def block(heading, language="sh"):
    """Returns the one fenced block in that language under a heading."""
    _, below = README.read_text(encoding="utf-8").split(f"\n## {heading}\n")
    section = below.split("\n## ")[0]
    blocks = re.findall(r"^```(\w*)\n(.*?)^```$", section, re.MULTILINE | re.DOTALL)
    [text] = [text for kind, text in blocks if kind == language]
    return text


def run_block(heading, options=(), variables=None, **settings):
    """Runs a heading's commands, in which `unchanged` is the built program with these options. The
    settings are those of subprocess.run."""
    program = f'unchanged() {{ "$PROGRAM" {shlex.join(options)} "$@"; }}\n'
    environment = dict(os.environ, **(variables or {}))
    return subprocess.run(["sh", "-c", program + block(heading)], env=environment, **settings)


def deploy(new, oldest, site=".", options=()):
    """Runs the routine in the folder that holds releases/, and returns its exit code."""
    print(f"new={new!r} oldest={oldest!r}", flush=True)
    variables = dict(new=new, oldest=oldest)
    return run_block("The deployment routine", options, variables, cwd=site).returncode
