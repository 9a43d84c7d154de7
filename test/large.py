#!/usr/bin/env python3
# Runs the built program, $PROGRAM, on large captures. It starts in an empty folder.
import os
import random
import subprocess

SEPARATOR, EJECT = b"\x1bEND", b"\x1bPAGE"


def raster_header(length):
    return b"\x1bIMG" + length.to_bytes(4, "big")


# Returns the table's rows as (file, offset, bytes, pages), and what went to standard error.
def split(capture, folder, exit_code):
    run = subprocess.run([os.environ["PROGRAM"], capture, folder], capture_output=True, text=True)
    assert run.returncode == exit_code, (run.returncode, run.stderr)
    lines = [line.split() for line in run.stdout.splitlines()[1:]]
    rows = [(name, *map(int, numbers)) for name, *numbers in lines]
    assert sorted(os.listdir(folder)) == [row[0] for row in rows]
    return rows, run.stderr


# There are more jobs than four digits can number, and some are longer than any buffer. The images
# are made of nothing but commands.
def many_jobs():
    rng = random.Random(1)
    decoys = (SEPARATOR + EJECT + raster_header(7)) * 60_000
    jobs = []
    for number in range(12_000):
        longest = 900_000 if number % 500 == 0 else 500
        pages = []
        for _ in range(rng.randrange(5)):
            image = decoys[rng.randrange(17) : rng.randrange(longest)]
            text = b"t" * rng.randrange(longest)
            pages.append(text + raster_header(len(image)) + image + EJECT)
        jobs.append((b"".join(pages) + SEPARATOR, len(pages)))

    with open("many", "wb") as capture:
        capture.writelines(job for job, _ in jobs)

    rows, _ = split("many", "many-jobs", exit_code=0)
    assert len(rows) == len(jobs)
    offset = 0
    for index, (job, pages) in enumerate(jobs):
        name = f"job-{index + 1:05}.prn"
        assert rows[index] == (name, offset, len(job), pages), rows[index]
        with open(f"many-jobs/{name}", "rb") as file:
            assert file.read() == job, name
        offset += len(job)


# The image is the longest that a header can declare, so the offsets after it need over 32 bits. It's
# a hole in the file, and takes no room on the disk.
def largest_raster():
    length = 2**32 - 1
    with open("largest", "wb") as capture:
        capture.write(raster_header(length))
        capture.seek(length, os.SEEK_CUR)
        capture.write(EJECT + SEPARATOR + raster_header(length) + SEPARATOR)

    size = 8 + length + 9
    rows, errors = split("largest", "largest-jobs", exit_code=1)
    assert rows == [("job-0001.prn", 0, size, 1), ("remainder.prn", size, 12, 0)], rows
    assert f"at offset {size} declares {length} bytes" in errors, errors
    subprocess.run("cat largest-jobs/* | cmp - largest", shell=True, check=True)


many_jobs()
largest_raster()
