# What the scripts on permissions and disk faults share.
import errno
import os
import shutil
import struct
import subprocess
import sys

JOB = b"one\x1bPAGE\x1bEND"
LP = 7  # Any user and group that aren't ours will do.

# An access list is a list of (kind, id, permissions), in this order of kinds.
OWNER, USER, OWN_GROUP, GROUP, MASK, OTHERS = 1, 2, 4, 8, 16, 32
ACCESS, DEFAULT = "system.posix_acl_access", "system.posix_acl_default"


def read(path):
    with open(path, "rb") as file:
        return file.read()


def write(path, contents):
    with open(path, "wb") as file:
        file.write(contents)


def run(*arguments, under=()):
    command = [*under, os.environ["PROGRAM"], *arguments]
    return subprocess.run(command, capture_output=True, text=True, timeout=60)


def skip(reason):
    write(os.environ["SKIP_FILE"], reason.encode())
    sys.exit(0)


def set_list(path, name, entries):
    packed = [struct.pack("<HHi", kind, bits, -1 if id is None else id) for kind, id, bits in entries]
    try:
        os.setxattr(path, name, struct.pack("<I", 2) + b"".join(packed))
    except OSError as error:
        if error.errno != errno.ENOTSUP:
            raise
        skip("this disk has no access lists")


# As `setfacl -m u:lp:...` leaves it. `mask` is what `ls` then shows for the group.
def list_with_lp(bits, group=0, mask=None, others=0, owner=6, kind=USER):
    entries = [(OWNER, None, owner), (kind, LP, bits), (OWN_GROUP, None, group)]
    mask = bits | group if mask is None else mask
    return sorted(entries) + [(MASK, None, mask), (OTHERS, None, others)]


# Returns what to run a command under, so that permissions hold for it even if we're root.
def obeying_permissions():
    if os.geteuid() != 0:
        return []
    under = ["setpriv", "--bounding-set=-dac_override,-dac_read_search,-fowner"]
    if not shutil.which("setpriv") or run("--help", under=under).returncode != 0:
        skip("root can't give up its power to ignore permissions here")
    return under
