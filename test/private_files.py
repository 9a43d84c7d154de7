#!/usr/bin/env python3
# Tests who may read what the built program saves. The simulated disk has no access lists.
import itertools
import os
import stat

from helpers import ACCESS, DEFAULT, GROUP, JOB, USER, list_with_lp, run, set_list, write


def mode_of(path):
    return stat.S_IMODE(os.stat(path).st_mode)


os.umask(0o022)

# chmod 600 capture; setfacl -m u:lp:r capture
write("capture", JOB)
set_list("capture", ACCESS, list_with_lp(4))
assert run("capture", "jobs").returncode == 0
assert run("--reprint", "1", "capture", "again.prn").returncode == 0
for file in "jobs/job-0001.prn", "again.prn":
    assert mode_of(file) == 0o600, f"{file} has mode {mode_of(file):o}"


# Saves the capture's pages in every way that there is, and returns the files.
def copies_in(folder):
    os.mkdir(f"{folder}/empty")
    write(f"{folder}/old.prn", b"old")
    os.chmod(f"{folder}/old.prn", 0o666)
    for arguments in (
        ("capture", f"{folder}/new"),
        ("capture", f"{folder}/empty"),
        ("--reprint", "1", "capture", f"{folder}/new.prn"),
        ("--reprint", "1", "--replace", "capture", f"{folder}/old.prn"),
    ):
        result = run(*arguments)
        assert result.returncode == 0, result

    files = [f"{parent}/{name}" for parent, _, names in os.walk(folder) for name in names]
    assert len(files) == 6, files
    return files


# A list can shut out one user or group while it lets everyone else in, so whatever it says, the
# copies are for their owner alone. That's so even where their folder hands down a list of its own,
# since a mode with nothing for the group turns off that list's entries.
write("capture", JOB + b"remainder")
os.umask(0)
cases = itertools.product((USER, GROUP), (0, 4), (0, 4), (0, 6), (0, 4), (False, True))
for number, (kind, bits, group, mask, others, hands_down) in enumerate(cases):
    entries = list_with_lp(bits, group, mask, others, kind=kind)
    set_list("capture", ACCESS, entries)
    folder = f"listed-{number}"
    os.mkdir(folder)
    if hands_down:
        set_list(folder, DEFAULT, list_with_lp(7, group=7, others=7, owner=7))
    for file in copies_in(folder):
        assert mode_of(file) == 0o600, f"with {entries}, {file} has mode {mode_of(file):o}"

# With no list, whoever can read the capture can still read the copies.
os.removexattr("capture", ACCESS)
os.umask(0o022)
for mode in 0o600, 0o640, 0o604, 0o644:
    os.chmod("capture", mode)
    os.mkdir(f"plain-{mode:o}")
    for file in copies_in(f"plain-{mode:o}"):
        assert mode_of(file) == mode, f"with mode {mode:o}, {file} has mode {mode_of(file):o}"

# Those who may only write to the capture keep that for job files, and get nothing for a reprint.
os.umask(0)
os.chmod("capture", 0o622)
os.mkdir("write-only")
for file in copies_in("write-only"):
    is_reprint = os.path.dirname(file) == "write-only"
    assert mode_of(file) == (0o600 if is_reprint else 0o622), f"{file} has mode {mode_of(file):o}"
