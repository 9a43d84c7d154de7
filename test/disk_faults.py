#!/usr/bin/env python3
# Makes the built program's system calls fail, by strace. With exit code 2, either nothing was saved
# or replaced, or the message says that it may have been.
import os
import shutil

from helpers import JOB, run, skip, write

if not shutil.which("strace") or run("--help", under=["strace", "-o", os.devnull]).returncode != 0:
    skip("strace can't run here")


def strace(*options):
    return ["strace", "-o", os.devnull, *options]


def read(path):
    with open(path, "rb") as file:
        return file.read()


write("capture", JOB)

# The reprint is safe by the time that FILE is closed.
failed_close = strace("-P", os.path.abspath("again.prn"), "-e", "inject=close:error=EIO")
for is_there in False, True:
    if is_there:
        write("again.prn", b"old")
    result = run("--reprint", "1", "--replace", "capture", "again.prn", under=failed_close)
    assert result.returncode == 0 and read("again.prn") == JOB, result

# A split's last sync is of the folder that holds FOLDER.
result = run("capture", "jobs", under=strace("-P", os.getcwd(), "-e", "inject=fsync:error=EIO"))
assert result.returncode == 2 and read("jobs/job-0001.prn") == JOB, result
assert "so it may have been saved" in result.stderr, result
