#!/usr/bin/env python3
# Saves in a drop folder, which we may write to but not list.
import os

from helpers import JOB, LP, obeying_permissions, read, run, write

under = obeying_permissions()


def make_drop_folder(path):
    os.mkdir(path)
    if os.geteuid() == 0:
        os.chown(path, LP, LP)
        os.chmod(path, 0o1733)
    else:
        os.chmod(path, 0o1333)


os.umask(0o022)
write("capture", JOB)
make_drop_folder("outbox")
for options in [], ["--replace"]:
    result = run("--reprint", "1", *options, "capture", "outbox/again.prn", under=under)
    assert result.returncode == 0 and read("outbox/again.prn") == JOB, result
os.chmod("outbox", 0o755)
