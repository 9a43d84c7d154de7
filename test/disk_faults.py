#!/usr/bin/env python3
# Makes the built program's system calls fail, by strace. With exit code 2, either nothing was saved
# or replaced, or the message says that it may have been.
import itertools
import os
import re
import shutil

from helpers import JOB, read, run, skip, write

if not shutil.which("strace") or run("--help", under=["strace", "-o", os.devnull]).returncode != 0:
    skip("strace can't run here")


def strace(*options):
    return ["strace", "-o", os.devnull, *options]


write("capture", JOB)

# The reprint is safe by the time that FILE is closed.
failed_close = strace("-P", os.path.abspath("again.prn"), "-e", "inject=close:error=EIO")
for is_there in False, True:
    if is_there:
        write("again.prn", b"old")
    result = run("--reprint", "1", "--replace", "capture", "again.prn", under=failed_close)
    assert result.returncode == 0 and read("again.prn") == JOB, result

# A split's last sync is of the folder that holds FOLDER.
result = run("capture", "jobs", under=strace("-P", os.getcwd(), "-e", "inject=fsync:error=EIO"))
assert result.returncode == 2 and read("jobs/job-0001.prn") == JOB, result
assert "so it may have been saved" in result.stderr, result

# The same for any call that a run makes on a file, whether it fails once or from then on.
CALLS = (
    "close fsync renameat renameat2 unlinkat linkat mkdirat openat2 newfstatat statx fcntl "
    "getdents64 pwrite64"
).split()

# Each way to save: the arguments, what's in place beforehand, and the file that has the job.
REPRINT = ["--reprint", "1", "capture", "place/out"]
NEW_FOLDER = ["capture", "place/out"], lambda: None, "place/out/job-0001.prn"
EMPTY_FOLDER = ["capture", "place/out"], lambda: os.mkdir("place/out"), "place/out/job-0001.prn"
NEW_FILE = REPRINT, lambda: None, "place/out"
OLD_FILE = ["--replace", *REPRINT], lambda: write("place/out", b"old"), "place/out"


def check(arguments, prepare, file, options):
    shutil.rmtree("place", ignore_errors=True)
    os.mkdir("place")
    prepare()
    before = read(file) if os.path.exists(file) else None
    result = run(*arguments, under=["strace", "-o", "calls", *options])
    after = read(file) if os.path.exists(file) else None
    assert after in (before, JOB), (after, result)
    if after == JOB and result.returncode == 2:
        assert re.search("may have been saved|may be the old file or the new", result.stderr), result
    if result.returncode == 0:
        assert after == JOB, result
    return read("calls").decode().splitlines()


for save in NEW_FOLDER, EMPTY_FOLDER, NEW_FILE, OLD_FILE:
    # This starts at the last write, since what fails before that can't have been saved.
    calls = [line.partition("(")[0] for line in check(*save, [])]
    last_write = len(calls) - 1 - calls[::-1].index("pwrite64")
    for at in range(last_write, len(calls)):
        if calls[at] in CALLS:
            count = calls[: at + 1].count(calls[at])
            for error, lasts in ("EIO", ""), ("EIO", "+"), ("ENOSPC", ""):
                check(*save, ["-e", f"inject={calls[at]}:error={error}:when={count}{lasts}"])

# A new FILE is withdrawn if its folder can't be synced, but that can fail too.
for call, error in itertools.product(("unlinkat", "newfstatat"), ("EIO", "EROFS")):
    faults = ["-e", "inject=fsync:error=EIO:when=2+"]
    calls = [line.partition("(")[0] for line in check(*NEW_FILE, faults)]
    count = calls[: calls.index("renameat2")].count(call) + 1
    check(*NEW_FILE, [*faults, "-e", f"inject={call}:error={error}:when={count}+"])

# On a disk such as NFS, a new FILE gets its name by a link, and the hidden name is then removed.
for error, when in itertools.product(("EIO", "EACCES"), ("1", "1+")):
    by_link = ["-e", "inject=renameat2:error=EINVAL"]
    check(*NEW_FILE, [*by_link, "-e", f"inject=unlinkat:error={error}:when={when}"])
