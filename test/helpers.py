# What the Python scripts share. Each runs the built program, $PROGRAM, and starts in an empty folder.
import errno
import os
import shutil
import struct
import subprocess
import sys

SEPARATOR, EJECT = b"\x1bEND", b"\x1bPAGE"
JOB = b"one" + EJECT + SEPARATOR
LARGEST_IMAGE = 2**32 - 1  # No header can declare more.
LP = 7  # Any user and group that aren't ours will do.

# An access list is a list of (kind, id, permissions), in this order of kinds.
OWNER, USER, OWN_GROUP, GROUP, MASK, OTHERS = 1, 2, 4, 8, 16, 32
ACCESS, DEFAULT = "system.posix_acl_access", "system.posix_acl_default"


def read(path):
    with open(path, "rb") as file:
        return file.read()


def write(path, contents):
    with open(path, "wb") as file:
        file.write(contents)


def raster_header(length):
    return b"\x1bIMG" + length.to_bytes(4, "big")


DECOY = SEPARATOR + EJECT + raster_header(7)


# Returns a page with up to `longest` bytes of text, and as many of an image that's made of nothing
# but commands.
def random_page(rng, longest):
    image = (DECOY * (longest // len(DECOY) + 1))[rng.randrange(len(DECOY)) : rng.randrange(longest)]
    return b"t" * rng.randrange(longest) + raster_header(len(image)) + image + EJECT


# Writes a capture that begins with the largest image, so that the offsets of `rest` need over 32
# bits, and returns where that starts. The image is a hole in the file, and takes no room on the disk.
def write_after_largest_image(path, rest):
    with open(path, "wb") as capture:
        capture.write(raster_header(LARGEST_IMAGE))
        start = capture.seek(LARGEST_IMAGE, os.SEEK_CUR)
        capture.write(rest)
    return start


def run(*arguments, under=(), timeout=60):
    command = [*under, os.environ["PROGRAM"], *arguments]
    return subprocess.run(command, capture_output=True, text=True, timeout=timeout)


# Runs the program for as long as a large capture takes. Returns the table's lines after its heading,
# with single spaces, and what went to standard error.
def run_for_table(*arguments, exit_code=0):
    result = run(*arguments, timeout=None)
    assert result.returncode == exit_code, (result.returncode, result.stderr)
    return [" ".join(line.split()) for line in result.stdout.splitlines()[1:]], result.stderr


def skip(reason):
    write(os.environ["SKIP_FILE"], reason.encode())
    sys.exit(0)


def set_list(path, name, entries):
    packed = [struct.pack("<HHi", kind, bits, -1 if id is None else id) for kind, id, bits in entries]
    try:
        os.setxattr(path, name, struct.pack("<I", 2) + b"".join(packed))
    except OSError as error:
        if error.errno != errno.ENOTSUP:
            raise
        skip("this disk has no access lists")


# As `setfacl -m u:lp:...` leaves it. `mask` is what `ls` then shows for the group.
def list_with_lp(bits, group=0, mask=None, others=0, owner=6, kind=USER):
    entries = [(OWNER, None, owner), (kind, LP, bits), (OWN_GROUP, None, group)]
    mask = bits | group if mask is None else mask
    return sorted(entries) + [(MASK, None, mask), (OTHERS, None, others)]


# Returns what to run a command under, so that permissions hold for it even if we're root.
def obeying_permissions():
    if os.geteuid() != 0:
        return []
    under = ["setpriv", "--bounding-set=-dac_override,-dac_read_search,-fowner"]
    if not shutil.which("setpriv") or run("--help", under=under).returncode != 0:
        skip("root can't give up its power to ignore permissions here")
    return under
