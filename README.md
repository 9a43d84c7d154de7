# splitjobs

Cuts a capture of the shop printer's command stream into its jobs, writes each job to its own file,
and prints each job's offset, size and page count.

## Running it

    stet build -o splitjobs

`splitjobs CAPTURE FOLDER` puts the files in FOLDER, which has to be new or empty. This capture has
two jobs and the start of a third. The second job's image holds a separator, which is skipped.

    $ printf 'one\033PAGE\033ENDtwo\033IMG\0\0\0\4\033END\033PAGE\033PAGE\033ENDthr' > capture
    $ ./splitjobs capture jobs
    file           offset  bytes  pages
    job-0001.prn        0     12      1
    job-0002.prn       12     29      2
    remainder.prn      41      3      0
    $ cat jobs/* | cmp - capture && echo same
    same

Whatever follows the last separator goes in remainder.prn.

| Exit code | Meaning |
|-|-|
| 0 | The capture was split, with or without a remainder. |
| 1 | It was split, but a raster block runs past its end. Standard error has the header's offset, and the job that holds it is the remainder. |
| 2 | It couldn't be split, or the arguments are wrong. |
| 3 | The files were written, but the table couldn't be printed. |

A 1 GB capture of 1,000 jobs takes about 1.6 s and under 15 MB, where copying and syncing it takes 1 s.
Memory grows with the number of jobs and not their size: 1.1 million jobs take 30 s and 290 MB.

## The command language

| Bytes | Meaning |
|-|-|
| `1B` `END` | Ends a job, and is its last four bytes. |
| `1B` `PAGE` | Ejects a page. |
| `1B` `IMG`, a 4-byte big-endian length, and then that many bytes | A raster block. Its length and its image are never read as commands. |
| Anything else | Print data. |

The sequences are set in src/commands.stet. src/rules.stet describes the language again, for the
proofs to measure the code against.

## What's proved
These hold for any capture that doesn't change while it's read, in any run that splits it:
- **The cuts.** The jobs and the remainder cover every byte exactly once, in order. Each job ends with
  its first separator that's outside a raster block. The remainder has none, and comes last. A read
  just past the last piece finds nothing more, whatever the file's size says.
- **The pages.** Each job's count, and the remainder's, is the number of its ejects that are outside
  raster blocks.
- **Raster blocks.** A block is as long as its header declares, wherever it falls in the tool's
  buffers. No job ends inside one, and nothing in one counts as a page.
- **Damage.** A block that runs past the end is found, with its header's offset, and if the header is
  whole, the length that it declares and the bytes that follow it. It's in the remainder, and a
  message is made from those numbers. The exit code is then 1, and otherwise 0, unless it's 3.
- **The files.** There's one for each job and for the remainder, and it's given just those bytes, so
  joining them gives back the capture. Their names have the width that NOTES.md gives, and sort in
  the capture's order.

And in every run:
- The scan never panics, always moves forward, and only fails if a read does.
- The tool writes files only through the library's call that saves a new folder, and never asks it to
  replace one that has anything in it.

The proofs assume the claims of Stet's libraries, including that extra/multi_search misses no match.
The proof about the files' bytes stops at `add_chunk` in src/job_files.stet, which hands them to the
library and records what it was given. That they then reach the disk is only tested.

## What's only tested or checked at run time
- The text of the table and of the messages, and the bytes that end up on the disk. Those are compared
  with generated captures, and with 12,000 jobs and a 4 GiB image through the built program.
- That the folder appears whole or not at all after a kill, a power cut, a failing disk or a second
  run, that no earlier file is replaced, and that a private capture gives private files.
- That the capture is left as it was, even if it's among a killed run's files, which a save removes.
- That a run does split a capture when nothing is wrong. The proofs would allow it to refuse.
- That exit code 3 means that the table couldn't be printed.
- Checked at run time: that the capture didn't change. Its size and times have to stay the same, and
  the bytes that are copied have to match a checksum that's taken before the scan. Tests change it
  before each file operation, with and without moving its size or times. The check can miss a change
  that moves no time and is undone before the copy, or that's crafted to keep the checksum.
