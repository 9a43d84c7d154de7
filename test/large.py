#!/usr/bin/env python3
# Splits large captures.
import os
import random
import subprocess

from helpers import EJECT, LARGEST_IMAGE, SEPARATOR
from helpers import random_page, raster_header, read, run_for_table, write, write_after_largest_image


def split(capture, folder, exit_code):
    rows, errors = run_for_table(capture, folder, exit_code=exit_code)
    assert sorted(os.listdir(folder)) == [row.split()[0] for row in rows]
    return rows, errors


# There are more jobs than four digits can number, and some are longer than any buffer.
def many_jobs():
    rng = random.Random(1)
    jobs = []
    for number in range(12_000):
        longest = 900_000 if number % 500 == 0 else 500
        pages = [random_page(rng, longest) for _ in range(rng.randrange(5))]
        jobs.append((b"".join(pages) + SEPARATOR, len(pages)))

    write("many", b"".join(job for job, _ in jobs))
    rows, _ = split("many", "many-jobs", exit_code=0)
    assert len(rows) == len(jobs)
    offset = 0
    for index, (job, pages) in enumerate(jobs):
        name = f"job-{index + 1:05}.prn"
        assert rows[index] == f"{name} {offset} {len(job)} {pages}", rows[index]
        assert read(f"many-jobs/{name}") == job, name
        offset += len(job)


def largest_raster():
    damaged = raster_header(LARGEST_IMAGE) + SEPARATOR
    size = write_after_largest_image("largest", EJECT + SEPARATOR + damaged) + 9
    rows, errors = split("largest", "largest-jobs", exit_code=1)
    assert rows == [f"job-0001.prn 0 {size} 1", f"remainder.prn {size} 12 0"], rows
    assert f"at offset {size} declares {LARGEST_IMAGE} bytes" in errors, errors
    subprocess.run("cat largest-jobs/* | cmp - largest", shell=True, check=True)


many_jobs()
largest_raster()
