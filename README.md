# splitjobs

Cuts a capture of the shop printer's command stream into its jobs, writes each job to its own file,
and prints each job's offset, size and page count. It can also print just that table, or copy chosen
jobs and pages to one file for the printer.

## Running it

    stet build -o splitjobs

`splitjobs CAPTURE FOLDER` puts the files in FOLDER, which has to be new or empty. This capture has
two jobs and the start of a third. The second job's image holds a separator, which is skipped.

    $ printf 'one\033PAGE\033ENDtwo\033IMG\0\0\0\4\033END\033PAGE\033PAGE\033ENDthr' > capture
    $ ./splitjobs capture jobs
    file           offset  bytes  pages
    job-0001.prn        0     12      1
    job-0002.prn       12     29      2
    remainder.prn      41      3      0
    $ cat jobs/* | cmp - capture && echo same
    same

Whatever follows the last separator goes in remainder.prn. The files are private if the capture is,
and are for their owner alone if it has an access list. An empty FOLDER is replaced by a new one, so
it's refused if that would change its owner, group or access list. You can name a new folder inside it.

`splitjobs --list CAPTURE` gives the table, damage message and exit code that splitting would, and
writes no file.

`splitjobs --reprint PICKS CAPTURE FILE` writes the picks to FILE, in the order given. FILE has to be
new, unless you add `--replace`, and is as private as job files are. It can go in a drop folder, which
you may write to but not list. `--list` and `--reprint` can't be used together.

    $ ./splitjobs --reprint 2:2-,1 capture again.prn
    pick   offset  bytes  pages
    2:2-2      32      9      1
    1           0     12      1
    total pages: 2

`offset` is where a row's bytes start in the capture, and `bytes` is its size in FILE. Picks have
commas between them and no spaces, and may repeat or overlap. Jobs and pages count from 1.

| Pick | Meaning |
|-|-|
| `7`, `7-9`, `7-` | Job 7, jobs 7 to 9, or job 7 to the last job. Each is copied byte for byte. |
| `7:3`, `7:3-5`, `7:3-` | Page 3 of job 7, its pages 3 to 5, or page 3 to its last. A separator is added, so they're a job of their own. |
| `r:3`, `r:3-5`, `r:3-` | The same for the remainder, which can't be picked whole. |

A page runs from its job's start, or from just after the previous eject, to the end of its own eject.
What follows a job's last eject is in no page. A pick that's malformed, or names anything that isn't
there, is quoted and refused.

`splitjobs --reprint PICKS --replace CAPTURE FILE` puts the reprint in the place of FILE, if that's a
regular file, or makes FILE if it isn't there. A folder, a symbolic link, a pipe, a device or the
capture itself is refused. FILE gets the permissions that a new one would, and is always the whole old
file or the whole new reprint. A run that's refused leaves the old one, so look at the exit code before
you print it. `--replace` goes only with `--reprint`, before or after it.

| Exit code | Meaning |
|-|-|
| 0 | The capture was split, listed or reprinted, with or without a remainder. |
| 1 | The same, but a raster block runs past its end. Standard error has the header's offset, and the job that holds it is the remainder. |
| 2 | It couldn't be done, or the arguments are wrong. No table is printed, and nothing is saved or replaced, unless the message says that it may have been. |
| 3 | Any files were written, but the table couldn't be printed. |

A 1 GB capture of 1,000 jobs takes about 1.6 s and under 15 MB to split, where copying and syncing it
takes 1 s. Listing it takes 0.5 s, and reprinting a few of its pages 0.7 s. Memory grows with the
number of jobs and not their size: 1.1 million jobs take 30 s and 290 MB to split, and 3 s and 360 MB
to reprint.

## Limits
- Picked pages carry nothing over from earlier pages. Anything that those set up is left out.
- It knows only the shop's command bytes, which are below.
- Only ejects count as pages, so a half-filled page at the end of a job doesn't.
- The job files, FILE and FOLDER take the group that any new one would, and not the capture's.
- A capture that's open for writing is still read, and is refused if it changes. But a program that
  changes bytes through a memory mapping and changes them back, during a run, can get them cut or
  counted wrongly with exit code 0.
- Only the capture's own permissions count, and not its folder's. So a capture that's private only by
  its folder gives files that aren't, and one with no access list gives files with any list that their
  folder hands down.
- Only Linux's access lists are seen: the kind that `setfacl` sets, and those of NFS 4.
- If an empty FOLDER's name is over 238 bytes long, any access list on it gets it refused, and one that
  its parent would hand down isn't noticed.
- `--replace` can't tell if CAPTURE and FILE were swapped, and then replaces the real capture.
- If the disk fails just as FILE or FOLDER gets its name, a complete new one can stay with exit code 2.
  The message then says that it may have been saved, or that FILE may be the old file or the new one.
- A drop folder can't be synced, so on some disks a power cut soon after a run can undo its save.
- A killed run's hidden folder, `.partial-tree-of-FOLDER`, has to be removed by hand if it was opened
  to others or is another user's. Another user's makes the split say "busy".
- On a system without /proc, only the path as it's typed shows that FOLDER or FILE is in such a folder.
- A split doesn't notice its files being removed while it works.
- Running out of memory gives exit code 102, perhaps after saving.
- Replacing needs room for both files until it's done. On a disk with no journal, such as FAT, a power
  cut just as FILE is replaced can lose both.
- There's no limit on jobs, so tens of millions of them could use up the memory or the disk.

## The command language

| Bytes | Meaning |
|-|-|
| `1B` `END` | Ends a job, and is its last four bytes. |
| `1B` `PAGE` | Ejects a page. |
| `1B` `IMG`, a 4-byte big-endian length, and then that many bytes | A raster block. Its length and its image are never read as commands. |
| Anything else | Print data. |

The sequences are set in src/commands.stet. src/rules.stet describes the language again, for the
proofs to measure the code against.

## What's proved
The proofs are about what the tool works out, and the bytes that it hands on to be saved. The steps
before and after that are only tested:
- Reading the command line: that a run does the job that you asked for, on the files that you named,
  with the picks that you typed. So it's only tested that `--list` lists, and does nothing else.
- Printing the tables and the messages.
- Getting the bytes onto the disk, under the name FILE or FOLDER. The proofs stop at `add_chunk` in
  src/captures.stet.

These hold whenever a capture is split, listed or reprinted, if it doesn't change while it's read:
- **The cuts.** The jobs and the remainder cover every byte exactly once, in order. Each job ends with
  its first separator that's outside a raster block. The remainder has none, and comes last. The
  capture is read to its real end, even if the system gives the wrong size for it.
- **The pages.** Each job's count, and the remainder's, is the number of its ejects that are outside
  raster blocks.
- **Raster blocks.** A block is as long as its header declares. No job ends inside one, and nothing in
  one counts as a page.
- **Damage.** A block that runs past the end is always found, and is in the remainder. The message is
  made from the right numbers: the header's offset and, if the header is whole, the length that it
  declares and how many bytes follow it.
- **The exit code.** It's never 0 for a damaged capture, and never 1 for a sound one. It's 2 if the
  split, listing or reprint fails.
- **The files.** A split has a file for each job and for the remainder, with just those bytes, so
  joining them gives back the capture. Their names sort in the capture's order.
- **The reprint.** It has all the jobs and pages that the picks name, in order, with a separator after
  each pick of pages, and nothing else. Splitting it gives one job for each row of its table, with that
  row's size and pages, and no remainder or damage.

And in every run:
- The search for jobs and pages never crashes or loops forever, and fails only if a read does.
- The code that lists a capture writes no file.
- The tool writes files only through Stet's calls for saving a folder, and for making a hidden file and
  giving it its name. It never asks those to replace a folder that has anything in it, nor a file
  unless you gave `--replace`.
- A reprint isn't given FILE's name until it has all been copied, a sync has succeeded, and the check
  that the capture didn't change has passed. What that check catches is only tested.
- The tool takes FILE's name away again only if the last step of saving it fails, and never in a run
  that may have replaced an old FILE. That it removes only its own file is only tested. Apart from that,
  it discards a reprint's hidden file, but never after naming it has succeeded, and the library clears
  away the hidden files of unfinished runs.

The proofs assume the claims of Stet's libraries, including that extra/multi_search misses no match.

## What's only tested or checked at run time
- The text of the tables and of the messages, and the bytes that end up on the disk. Those are compared
  with generated captures, and with 12,000 jobs, 9,000 picks and a 4 GiB image through the built
  program.
- That the folder or FILE appears whole or not at all after a kill, a power cut, a failing disk or a
  second run, that no earlier file is replaced without `--replace`, and that a private capture gives
  private files.
- That a FILE that's being replaced is the whole old file or the whole new one after any of those, and
  keeps none of the old one's permissions.
- That with exit code 2, nothing was saved or replaced, or the message says that it may have been. Tests
  make each file call fail in turn, on a simulated disk and through the built program.
- That a capture with an access list gives files for their owner alone, and that a drop folder works
  as any other does. Lists are tested on a real disk, apart from NFS 4's, which are only simulated.
- Checked at run time: that an empty FOLDER keeps its owner, group and access lists. That's checked at
  the start and again after the copy, so it misses a change during the last syncs.
- Checked at run time, at the start: that FOLDER or FILE isn't among an unfinished run's files, where
  a later run would clear it away.
- Checked at run time: that what `--replace` replaces is a regular file, and isn't the capture. That's
  checked at the start and again after the copy, so it misses what takes the name during the last sync.
- That the capture is left as it was, even if it's among a killed run's files, which a save removes.
- That a run does split, list or reprint a capture when nothing is wrong. The proofs would allow it to refuse.
- That exit code 3 means that the table couldn't be printed.
- Checked at run time: that the capture didn't change. Its size and times have to stay the same, and
  the bytes that are copied, or read again for a listing, have to match a checksum that's taken before
  the scan. Tests change it before each file operation, with and without moving its size or times. The
  check can miss a change that moves no time and is undone before the copy, or that's crafted to keep
  the checksum.
