#!/usr/bin/env python3
# Runs the built program, $PROGRAM, to list and reprint large captures. It starts in an empty folder.
import os
import random
import subprocess

SEPARATOR, EJECT = b"\x1bEND", b"\x1bPAGE"


def raster_header(length):
    return b"\x1bIMG" + length.to_bytes(4, "big")


# Returns the lines after the table's heading, with single spaces.
def run(*arguments):
    done = subprocess.run([os.environ["PROGRAM"], *arguments], capture_output=True, text=True)
    assert done.returncode == 0, (done.returncode, done.stderr)
    return [" ".join(line.split()) for line in done.stdout.splitlines()[1:]]


# There are about as many picks as fit in one argument, in no order. Some pages are longer than any
# buffer, and the images are made of nothing but commands.
def many_picks():
    rng = random.Random(1)
    decoys = (SEPARATOR + EJECT + raster_header(7)) * 40_000
    pages, starts = [], [len(SEPARATOR)]
    for number in range(50_000):
        longest = 600_000 if number % 1000 == 0 else 500
        image = decoys[rng.randrange(17) : rng.randrange(longest)]
        pages.append(b"t" * rng.randrange(longest) + raster_header(len(image)) + image + EJECT)
        starts.append(starts[-1] + len(pages[-1]))

    with open("many", "wb") as capture:
        capture.writelines([SEPARATOR, *pages, b"tail", SEPARATOR])

    firsts = [rng.randrange(len(pages) - 2) for _ in range(9_000)]
    spans = [(first, first + rng.randrange(1, 4)) for first in firsts] + [(0, len(pages))]
    names = [f"2:{first + 1}-{end}" for first, end in spans]
    jobs = [b"".join(pages[first:end]) + SEPARATOR for first, end in spans]
    rows = [
        f"{name} {starts[first]} {len(job)} {end - first}"
        for name, job, (first, end) in zip(names, jobs, spans)
    ]

    total = sum(end - first for first, end in spans)
    assert run("--reprint", ",".join(names), "many", "many-again") == rows + [f"total pages: {total}"]
    with open("many-again", "rb") as file:
        assert file.read() == b"".join(jobs)

    assert [row.split()[2:] for row in run("--list", "many-again")] == [row.split()[2:] for row in rows]


# The image is the longest that a header can declare, so the page after it lies beyond 32 bits. It's a
# hole in the file, and takes no room on the disk.
def after_the_largest_raster():
    length = 2**32 - 1
    with open("largest", "wb") as capture:
        capture.write(raster_header(length))
        capture.seek(length, os.SEEK_CUR)
        capture.write(EJECT + b"two" + EJECT + SEPARATOR)

    second_page = 8 + length + 5
    assert run("--list", "largest") == [f"job-0001.prn 0 {second_page + 12} 2"]
    assert run("--reprint", "1:2", "largest", "last") == [f"1:2-2 {second_page} 12 1", "total pages: 1"]
    with open("last", "rb") as file:
        assert file.read() == b"two" + EJECT + SEPARATOR


# A short reprint takes the place of a file that's over 4 GiB long.
def replacing_a_large_file():
    assert run("--reprint", "1", "--replace", "last", "largest") == ["1 0 12 1", "total pages: 1"]
    with open("largest", "rb") as file:
        assert file.read(100) == b"two" + EJECT + SEPARATOR


many_picks()
after_the_largest_raster()
replacing_a_large_file()
