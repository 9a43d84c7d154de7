#!/usr/bin/env python3
# Lists and reprints large captures.
import os
import random

from helpers import EJECT, JOB, SEPARATOR
from helpers import random_page, read, run_for_table, write, write_after_largest_image


def rows_of(*arguments):
    rows, _ = run_for_table(*arguments)
    return rows


# There are about as many picks as fit in one argument, in no order. Some pages are longer than any
# buffer.
def many_picks():
    rng = random.Random(1)
    pages, starts = [], [len(SEPARATOR)]
    for number in range(50_000):
        pages.append(random_page(rng, longest=600_000 if number % 1000 == 0 else 500))
        starts.append(starts[-1] + len(pages[-1]))

    write("many", b"".join([SEPARATOR, *pages, b"tail", SEPARATOR]))
    firsts = [rng.randrange(len(pages) - 2) for _ in range(9_000)]
    spans = [(first, first + rng.randrange(1, 4)) for first in firsts] + [(0, len(pages))]
    names = [f"2:{first + 1}-{end}" for first, end in spans]
    jobs = [b"".join(pages[first:end]) + SEPARATOR for first, end in spans]
    rows = [
        f"{name} {starts[first]} {len(job)} {end - first}"
        for name, job, (first, end) in zip(names, jobs, spans)
    ]

    total = sum(end - first for first, end in spans)
    assert rows_of("--reprint", ",".join(names), "many", "many-again") == rows + [f"total pages: {total}"]
    assert read("many-again") == b"".join(jobs)

    assert [row.split()[2:] for row in rows_of("--list", "many-again")] == [row.split()[2:] for row in rows]


def after_the_largest_raster():
    second_page = write_after_largest_image("largest", EJECT + b"two" + EJECT + SEPARATOR) + len(EJECT)
    assert rows_of("--list", "largest") == [f"job-0001.prn 0 {second_page + 12} 2"]
    assert rows_of("--reprint", "1:2", "largest", "last") == [f"1:2-2 {second_page} 12 1", "total pages: 1"]
    assert read("last") == b"two" + EJECT + SEPARATOR


# A short reprint takes the place of a file that's over 4 GiB long.
def replacing_a_large_file():
    write("short", JOB)
    write_after_largest_image("long", SEPARATOR)
    assert rows_of("--reprint", "1", "--replace", "short", "long") == ["1 0 12 1", "total pages: 1"]
    assert os.path.getsize("long") == len(JOB) and read("long") == JOB


many_picks()
after_the_largest_raster()
replacing_a_large_file()
