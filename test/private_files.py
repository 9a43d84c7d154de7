#!/usr/bin/env python3
# Tests who may read what the built program saves. The simulated disk has no access lists.
import os
import stat

from helpers import ACCESS, JOB, list_with_lp, run, set_list, write


def mode_of(path):
    return stat.S_IMODE(os.stat(path).st_mode)


os.umask(0o022)

# chmod 600 capture; setfacl -m u:lp:r capture
write("capture", JOB)
set_list("capture", ACCESS, list_with_lp(4))
assert run("capture", "jobs").returncode == 0
assert run("--reprint", "1", "capture", "again.prn").returncode == 0
for file in "jobs/job-0001.prn", "again.prn":
    assert mode_of(file) == 0o600, f"{file} has mode {mode_of(file):o}"
