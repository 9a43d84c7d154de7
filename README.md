# splitjobs

Cuts a capture of the shop printer's command stream into its jobs, writes each job to its own file,
and prints each job's offset, size and page count.

## Running it

    stet build -o splitjobs

`splitjobs CAPTURE FOLDER` puts the files in FOLDER, which has to be new or empty. This capture has
two jobs and the start of a third. The second job's image holds a separator, which is skipped.

    $ printf 'one\033PAGE\033ENDtwo\033IMG\0\0\0\4\033END\033PAGE\033PAGE\033ENDthr' > capture
    $ ./splitjobs capture jobs
    file           offset  bytes  pages
    job-0001.prn        0     12      1
    job-0002.prn       12     29      2
    remainder.prn      41      3      0
    $ cat jobs/* | cmp - capture && echo same
    same

Whatever follows the last separator goes in remainder.prn.

| Exit code | Meaning |
|-|-|
| 0 | The capture was split, with or without a remainder. |
| 1 | It was split, but a raster block runs past its end. Standard error has the header's offset, and the job that holds it is the remainder. |
| 2 | It couldn't be split, or the arguments are wrong. |
| 3 | The files were written, but the table couldn't be printed. |

A 1 GB capture of 1,000 jobs takes about 1.3 s and under 15 MB, where copying and syncing it takes 1 s.
Memory grows with the number of jobs and not their size: 1.1 million jobs take 30 s and 290 MB.

## The command language

| Bytes | Meaning |
|-|-|
| `1B` `END` | Ends a job, and is its last four bytes. |
| `1B` `PAGE` | Ejects a page. |
| `1B` `IMG`, a 4-byte big-endian length, and then that many bytes | A raster block. Its length and its image are never read as commands. |
| Anything else | Print data. |

The sequences are set in src/commands.stet.

## What's proved
These hold for the offsets, sizes and page counts that the scan works out, for any capture:
- The jobs and the remainder cover every byte exactly once, in order, and a remainder comes last.
- No job is given more pages than its bytes have room to eject.
- Once a raster header is found, the scan moves to exactly the end of its image without ending a job
  or counting a page, or else records the header's offset as running past the end. A header that's
  recorded is in the remainder, and never in a finished job.
- The scan always moves forward, so no capture can keep it in a loop.

## What's only tested or checked at run time
- Finding the sequences and reading a header's length, and so where jobs end and how many pages they
  have. That's compared with a byte-by-byte version, with commands cut at every buffer boundary.
- Copying the bytes to the files, the order of their names, the table and the messages.
- That the folder appears whole or not at all after a kill, a power cut, a failing disk or a second
  run, and that no earlier file is replaced.
- Checked at run time: that the search's matches are the size of their sequences, and that the
  capture's size and modification time stayed the same while it was read.
