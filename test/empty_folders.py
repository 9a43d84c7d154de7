#!/usr/bin/env python3
# Splits into empty folders with every mix of owner, group and access lists. A split has to keep all
# of those, or else leave the folder alone and say which one it wouldn't keep.
import itertools
import os

from helpers import ACCESS, DEFAULT, JOB, LP, list_with_lp, run, set_list, skip, write

if os.geteuid() != 0:
    skip("only root can give a folder away")


def rights_of(path):
    found = os.stat(path)
    lists = {name: os.getxattr(path, name) for name in os.listxattr(path) if name in (ACCESS, DEFAULT)}
    return {"owner": found.st_uid, "group": found.st_gid, "access list": lists}


def remove_lists(path):
    for name in rights_of(path)["access list"]:
        os.removexattr(path, name)


def share_with_lp(path, mode):
    os.chown(path, -1, LP)
    os.chmod(path, mode)


PARENTS = {
    "plain": lambda path: None,
    "in-lp-group": lambda path: share_with_lp(path, 0o775),
    "hands-down-group": lambda path: share_with_lp(path, 0o2775),
    "hands-down-list": lambda path: set_list(path, DEFAULT, list_with_lp(7, group=5, owner=7)),
}

FOLDERS = {
    "ordinary": lambda path: None,
    "private": lambda path: os.chmod(path, 0o700),
    "noted": lambda path: os.setxattr(path, "user.note", b"isn't a list"),
    "lp-group": lambda path: share_with_lp(path, 0o2770),
    "my-group": lambda path: os.chown(path, -1, os.getegid()),
    "lp-owned": lambda path: os.chown(path, LP, -1),
    "lets-lp-in": lambda path: set_list(path, ACCESS, list_with_lp(5, owner=7)),
    "shuts-lp-out": lambda path: set_list(path, ACCESS, list_with_lp(0, 5, others=5, owner=7)),
    "hands-down-list": lambda path: set_list(path, DEFAULT, list_with_lp(5, owner=7)),
    "no-lists": remove_lists,
}


def check(folder, typed):
    # What a new folder there gets.
    mode = os.stat(folder).st_mode & 0o777
    sibling = f"{os.path.dirname(folder)}/sibling"
    os.mkdir(sibling, mode)
    before, inode = rights_of(folder), os.stat(folder).st_ino
    lost = [name for name, right in rights_of(sibling).items() if right != before[name]]
    os.rmdir(sibling)

    result = run("capture", typed)
    assert rights_of(folder) == before, f"{typed} had {before}, and has {rights_of(folder)}"
    if lost:
        assert result.returncode == 2 and f"keep its {lost[0]}" in result.stderr, result
        assert os.stat(folder).st_ino == inode and os.listdir(folder) == [] and result.stdout == ""
    else:
        assert result.returncode == 0 and os.listdir(folder) == ["job-0001.prn"], result


os.umask(0o022)
write("capture", JOB)
for number, (parent_kind, kind, ending) in enumerate(itertools.product(PARENTS, FOLDERS, ("", "/"))):
    parent = f"{number}-{parent_kind}"
    os.mkdir(parent)
    PARENTS[parent_kind](parent)
    os.mkdir(f"{parent}/{kind}")
    FOLDERS[kind](f"{parent}/{kind}")
    check(f"{parent}/{kind}", f"{parent}/{kind}{ending}")
    assert os.listdir(parent) == [kind]

# The longest name leaves no room for the usual name of the hidden folder.
for parent_kind, kind in itertools.product(("plain", "hands-down-group"), FOLDERS):
    parent = f"long-{parent_kind}-{kind}"
    os.mkdir(parent)
    PARENTS[parent_kind](parent)
    folder = f"{parent}/{'n' * 255}"
    os.mkdir(folder)
    FOLDERS[kind](folder)
    check(folder, folder)

# If a killed run's folder was opened to others, the new one is built inside it, and so gets any
# list that it hands down.
for hands_down in False, True:
    folder = f"after-kill-{hands_down}"
    os.mkdir(folder)
    os.makedirs(f".partial-tree-of-{folder}/.partial-tree-7")
    write(f".partial-tree-of-{folder}/.partial-tree-lock", b"")
    os.chown(f".partial-tree-of-{folder}", -1, LP)
    if hands_down:
        set_list(f".partial-tree-of-{folder}", DEFAULT, list_with_lp(7, owner=7))

    before = rights_of(folder)
    result = run("capture", folder)
    assert rights_of(folder) == before and result.returncode == (2 if hands_down else 0), result
