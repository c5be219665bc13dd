"""What the scripts in this folder share. It has no #! line, so it isn't run as a test."""
import os
import shutil
import subprocess
import sys

SHELLS = [shell for shell in ["sh", "bash"] if shutil.which(shell)]
FLATTENED = 315532800  # the start of 1980, which some build tools give to every file
NEW_YEAR = "--now=2027-01-01T00:00:00Z"


def write(path, content, seconds):
    with open(path, "wb") as file:
        file.write(os.fsencode(content))
    os.utime(path, (0, seconds))


def link(target, path):
    """Makes `path` a link that holds `target` as it's spelled, in place of whatever was there."""
    if os.path.lexists(path):
        os.remove(path)
    os.symlink(target, path)


def relative_link(target, path):
    """The same, for a `target` that's written from the working folder."""
    link(os.path.relpath(target, os.path.dirname(path)), path)


def survey(site, log, form, *options, timeout=None):
    """Runs the built program. `log` is a list of names, and `form` is the value of --format."""
    command = [os.environ["PROGRAM"], site, "-", "--format", form, *options]
    lines = "\n".join(log).encode()
    result = subprocess.run(command, input=lines, capture_output=True, timeout=timeout)
    sys.stderr.buffer.write(result.stderr)  # A test that fails then shows why.
    return result


def run_script(script, site, shell="sh", **settings):
    """Runs a script that the program printed. The settings are those of subprocess.run."""
    return subprocess.run([shell, "-s", site], input=script, **settings)
