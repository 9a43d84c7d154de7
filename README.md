# splitjobs

splitjobs is for a print shop that captures everything its shared queue sends to the printer. When a
customer disputes a bill, it cuts the capture into the jobs that it held, and tells you how many pages
each one printed. When a run has to be repeated, it copies the jobs or pages that you pick to one file
for the printer.

## Splitting a capture

Build the program first.

    stet build -o splitjobs

`splitjobs CAPTURE FOLDER` writes each job to its own file in FOLDER, and prints a table of the jobs.
This example makes a small capture with two jobs and the start of a third, splits it, and shows that
the files join up to give it back.

    $ printf 'one\033PAGE\033ENDtwo\033IMG\0\0\0\4\033END\033PAGE\033PAGE\033ENDthr' > capture
    $ ./splitjobs capture jobs
    file           offset  bytes  pages
    job-0001.prn        0     12      1
    job-0002.prn       12     29      2
    remainder.prn      41      3      0
    $ cat jobs/* | cmp - capture && echo same
    same

Each row says where a job starts in the capture, how long it is and how many pages it printed. A job
ends with a separator (`\033END`), and a page ends with an eject (`\033PAGE`). The second job's image
happens to hold a separator, which is skipped. Whatever follows the last job goes in remainder.prn.

FOLDER has to be new or empty. An empty one is replaced by a new one, so it's refused if that would
change its owner, group or access list. You can then name a new folder inside it. The files are private
if the capture is, and are for their owner alone if it has an access list.

If you only need the page counts, run `splitjobs --list CAPTURE`. It gives the table, damage message
and exit code that splitting would, and writes no file.

## Reprinting jobs and pages

`splitjobs --reprint PICKS CAPTURE FILE` writes the picks to FILE, in the order given. This example
takes job 2 from its second page on, and then all of job 1.

    $ ./splitjobs --reprint 2:2-,1 capture again.prn
    pick   offset  bytes  pages
    2:2-2      32      9      1
    1           0     12      1
    total pages: 2

`offset` is where a row's bytes start in the capture, and `bytes` is its size in FILE. Picks have
commas between them and no spaces, and may repeat or overlap. Jobs and pages count from 1.

| Pick | Meaning |
|-|-|
| `7`, `7-9`, `7-` | Job 7, jobs 7 to 9, or job 7 to the last job. Each is copied byte for byte. |
| `7:3`, `7:3-5`, `7:3-` | Page 3 of job 7, its pages 3 to 5, or page 3 to its last. A separator is added, so they're a job of their own. |
| `r:3`, `r:3-5`, `r:3-` | The same for the remainder, which can't be picked whole. |

A page runs from its job's start, or from just after the previous eject, to the end of its own eject.
What follows a job's last eject is in no page. A pick that's malformed, or names anything that isn't
there, is quoted and refused.

FILE has to be new, and is as private as job files are. It can go in a drop folder, which you may write
to but not list. `--list` and `--reprint` can't be used together.

To put the reprint in an old FILE's place, add `--replace`, before or after `--reprint`. It goes with
no other command. It replaces a regular file, or makes FILE if it isn't there, and refuses a folder, a
symbolic link, a pipe, a device or the capture itself. FILE gets the permissions that a new one would,
and is always the whole old file or the whole new reprint. A run that's refused leaves the old one, so
look at the exit code before you print it.

## Exit codes

| Exit code | Meaning |
|-|-|
| 0 | The capture was split, listed or reprinted, with or without a remainder. |
| 1 | The same, but the capture is damaged: an image runs past its end. Standard error has the offset of the image's header, and the job that holds it is the remainder. |
| 2 | It couldn't be done, or the arguments are wrong. No table is printed, and nothing is saved or replaced, unless the message says that it may have been. |
| 3 | Any files were written, but the table couldn't be printed. |

## Speed and memory

A 1 GB capture of 1,000 jobs takes about 1.6 s and under 15 MB to split, where copying and syncing it
takes 1 s. Listing it takes 0.5 s, and reprinting a few of its pages 0.7 s. Memory grows with the
number of jobs and not their size: 1.1 million jobs take 30 s and 290 MB to split, and 3 s and 360 MB
to reprint.

## Limits

### In everyday use
- Only ejects count as pages, so a half-filled page at the end of a job doesn't.
- Picked pages carry nothing over from earlier pages. Anything that those set up is left out.
- The program knows only the shop's command bytes, which are listed below.
- A capture that the queue still has open is read, but if it changes during the run, nothing is saved
  or listed, and the exit code is 2.
- `--replace` can't tell if you swapped CAPTURE and FILE, and then replaces the real capture.
- Replacing needs room for both files until it's done.
- The job files, FILE and FOLDER take the group that any new one would, and not the capture's.
- Only the capture's own permissions count, and not its folder's. So a capture that's private only by
  its folder gives files that aren't, and one with no access list gives files with any list that their
  folder hands down.

### When the machine fails or runs short
- If the disk fails just as FILE or FOLDER gets its name, a complete new one can stay with exit code 2.
  The message then says that it may have been saved, or that FILE may be the old file or the new one.
- A drop folder can't be synced, so on some disks a power cut soon after a run can undo its save.
- On a disk with no journal, such as FAT, a power cut just as FILE is replaced can lose both files.
- A killed split leaves a hidden folder, `.partial-tree-of-FOLDER`, which the next one clears away. It
  has to be removed by hand if it was opened to others or is another user's. Another user's makes the
  split say "busy".
- There's no limit on jobs, so tens of millions of them could use up the memory or the disk.
- Running out of memory gives exit code 102, perhaps after saving.

### When another program interferes
- A program that changes the capture through a memory mapping and changes it back, during a run, can
  get it cut or counted wrongly with exit code 0. So can any other change that moves none of the file's
  times, if it's undone before the copy or is crafted to keep the checksum.
- A split doesn't notice its files being removed while it works.
- FILE and an empty FOLDER are last looked at just after the copy. A run misses what takes FILE's name,
  or changes FOLDER's owner, group or access lists, during the syncs that follow.

### On unusual systems
- Only Linux's access lists are seen: the kind that `setfacl` sets, and those of NFS 4.
- If an empty FOLDER's name is over 238 bytes long, any access list on it gets it refused, and one that
  its parent would hand down isn't noticed.
- On a system without /proc, only the path as it's typed shows that FOLDER or FILE is inside a killed
  run's hidden folder.

## The command language

| Bytes | Meaning |
|-|-|
| `1B` `END` | A separator. It ends a job, and is its last four bytes. |
| `1B` `PAGE` | An eject. It ends a page. |
| `1B` `IMG`, a 4-byte big-endian length, and then that many bytes | An image, or raster block, with its header. Its length and its bytes are never read as commands. |
| Anything else | Print data. |

The sequences are set in src/commands.stet. src/rules.stet describes the language again, for the
proofs to measure the code against.

## What's proved

`stet prove` shows that the following hold for every capture that's split, listed or reprinted, so long
as it doesn't change while it's read.

- **No byte is lost or repeated.** The jobs and the remainder cover the whole capture, in order, even
  if the system gives the wrong size for it. Each job ends at its first separator outside an image. The
  remainder has none, and comes last.
- **The page counts are right.** Each is the number of ejects outside images. An image is as long as
  its header says, and nothing in it ends a job or counts as a page.
- **Damage is always found.** An image that runs past the end is in the remainder, and is reported with
  the right offset and lengths. The exit code is never 0 for a damaged capture or 1 for a sound one, and
  it's 2 if the work fails.
- **A split gives each file just its job's bytes,** or the remainder's. The names sort in the capture's
  order, so joining the files gives back the capture.
- **A reprint has just what was picked,** in order, with a separator after each pick of pages.
  Splitting it gives one job for each row of its table, with that row's size and pages, and no remainder
  or damage.

It also shows that these hold in every run.

- **The search for jobs and pages never crashes or loops forever.** It fails only if a read does.
- **Files are written only by the steps of saving a folder or a file.** The code that lists a capture
  takes none of them. The program never asks to replace a folder that has anything in it, nor a file
  unless you gave `--replace`.
- **A reprint gets its name last.** It's built in a hidden file, which is named FILE only after all of it
  has been copied, a sync has succeeded and the check for a changed capture has passed.
- **Files are removed only to clean up.** The program discards a reprint's hidden file, but never once
  that has been named. It removes FILE only if the last step of saving it fails, and never if it may
  have replaced an old one. Apart from that, Stet's library clears away unfinished runs' hidden files.

The proofs begin once the command line has been read, and end where the bytes are handed on to be saved
and the numbers to be printed. They assume that Stet's libraries keep their own claims, including that
the search misses no match.

## What's only tested

`stet test --scripts` tests the rest. The tests in src/ use a simulated machine, and the scripts in
test/ run the built program on a real disk.

- **A run does what you asked,** with the command, files and picks that you typed, and doesn't refuse when
  nothing is wrong. The proofs alone would let it refuse everything.
- **The tables, the messages and the bytes on the disk are right,** and exit code 3 means that the table
  couldn't be printed. They're tried on generated captures, and on 12,000 jobs, 9,000 picks and a 4 GiB
  image.
- **A save is all or nothing.** After a kill, a power cut, a failing disk or a second run, FOLDER or FILE
  is whole or is as it was before. With exit code 2, nothing was saved or replaced, or the message says
  that it may have been. A drop folder works as any other does, apart from the limit on power cuts.
- **Other files are left alone.** The capture stays as it was, even if it's among a killed run's files.
  No earlier file is replaced without `--replace`, and a run that removes FILE removes only its own.
- **A private capture gives private files,** and a FILE that's replaced keeps none of its old
  permissions. Access lists are tried on a real disk, apart from NFS 4's, which are only simulated.

The program also makes these checks on every run. What they catch is tested, and Limits says what they
can miss.

- The capture's size, times and checksum have to stay the same while it's read.
- An empty FOLDER has to keep its owner, group and access lists.
- What `--replace` replaces has to be a regular file, and not the capture.
- FOLDER or FILE can't be among an unfinished run's files, where a later run would clear it away.
