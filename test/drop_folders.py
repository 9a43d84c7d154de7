#!/usr/bin/env python3
# Saves in a drop folder, which we may write to but not list.
import itertools
import os
import shutil

from helpers import JOB, LP, obeying_permissions, read, run, write

under = obeying_permissions()


def make_drop_folder(path):
    os.mkdir(path)
    if os.geteuid() == 0:
        os.chown(path, LP, LP)
        os.chmod(path, 0o1733)
    else:
        os.chmod(path, 0o1333)


os.umask(0o022)
write("capture", JOB)
make_drop_folder("outbox")
for options in [], ["--replace"]:
    result = run("--reprint", "1", *options, "capture", "outbox/again.prn", under=under)
    assert result.returncode == 0 and read("outbox/again.prn") == JOB, result
os.chmod("outbox", 0o755)


# Whatever has the name, each command does in a drop folder just what it does in an ordinary one.
TAKEN_BY = {
    "nothing": lambda path: None,
    "file": lambda path: write(path, b"old"),
    "read-only-file": lambda path: (write(path, b"old"), os.chmod(path, 0o444)),
    "folder": os.mkdir,
    "link": lambda path: os.symlink("nowhere", path),
    "pipe": os.mkfifo,
    "capture": lambda path: os.link("capture", path),
}

COMMANDS = [[], ["--reprint", "1"], ["--reprint", "1", "--replace"], ["--reprint", "9", "--replace"]]


def outcome(make_folder, name, take_name, options):
    make_folder("place")
    take_name(f"place/{name}")
    result = run(*options, "capture", f"place/{name}", under=under)
    os.chmod("place", 0o755)
    paths = [f"{parent}/{name}" for parent, folders, files in os.walk("place") for name in folders + files]
    left = {path: (os.lstat(path).st_mode, os.path.isfile(path) and read(path)) for path in paths}
    shutil.rmtree("place")
    return result.returncode, result.stdout, result.stderr, left


NAMES = "out", "n" * 255, ".partial-tree-of-jobs"
for mode, name, taken_by, options in itertools.product((0o644, 0o600), NAMES, TAKEN_BY, COMMANDS):
    os.chmod("capture", mode)
    ordinary = outcome(os.mkdir, name, TAKEN_BY[taken_by], options)
    dropped = outcome(make_drop_folder, name, TAKEN_BY[taken_by], options)
    assert dropped == ordinary, (taken_by, options, dropped, ordinary)

# Another user's file there can't be replaced, and stays.
if os.geteuid() == 0:
    make_drop_folder("shared")
    write("shared/theirs", b"theirs")
    os.chown("shared/theirs", LP, LP)
    result = run("--reprint", "1", "--replace", "capture", "shared/theirs", under=under)
    assert result.returncode == 2 and result.stderr.endswith("access is denied\n"), result
    assert os.listdir("shared") == ["theirs"] and read("shared/theirs") == b"theirs"
