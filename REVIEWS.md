# Reviews
The bugs below have been fixed, except that a killed run's hidden folder may have to be removed by
hand. README.md's Limits has that, and most of what the owner chose to leave.

## 2027-01-07, after `--replace` (ff6108b)
Two bugs, both at the edges of saving. No wrong cut, page count or reprinted byte was found in a
capture that held still.

Tried, through the built program:
- 3,000 generated captures and 15,000 reprints of them, against a separate model. They had captures
  inside images, part sequences, damage, repeats, bad picks and commands across buffer edges.
- A kill, EIO or ENOSPC at each file call of a split, a reprint and a replacement, by strace: 2,490
  runs. FILE and FOLDER were always whole, and a second run cleared up.
- Six runs replacing one FILE under a reader, with and without kills, and four making one FILE or FOLDER.
- A capture that's added to, cut short, overwritten or replaced during a run. Links, pipes, odd and
  255-byte names, permissions, closed or full output, and the tool's own output as its capture.
- 200 MB of ejects, of near misses and of tiny images, a 4 GiB image, 200,000 jobs and 14,000 picks.
  None took over 6 s.

Not tried: a real power cut, FAT or a network disk, or running as anyone but root.

### Bugs
Both use `printf 'one\033PAGE\033END' > capture`, with umask 022.

**1. A private capture that's shared with one user gives files that its whole group can read.**

Give the capture the access list `user::rw-, user:lp:r--, group::---, mask::r--, other::---`, as
`chmod 600 capture; setfacl -m u:lp:r capture` does. (The review set it with Python's `os.setxattr`.)

    splitjobs capture jobs
    splitjobs --reprint 1 capture again.prn

- Right: the group can't read jobs/job-0001.prn or again.prn. NOTES.md says "If its group or other
  users can't read the capture, the same goes for the job files and for FILE", and README.md says that
  FILE "is private if the capture is".
- Seen: exit code 0. Both files are `-rw-r-----` with no access list, in the same group as the
  capture, so all of that group can read the customer's pages.

**2. If closing FILE fails, the new reprint stays, but the run looks like one that changed nothing.**

    echo old > again.prn
    strace -o /dev/null -P "$PWD/again.prn" -e inject=close:error=EIO \
      splitjobs --reprint 1 --replace capture again.prn

- Right: either success, or exit code 2 with the old FILE, or the message "so it may be the old file
  or the new one". README.md's Limits promises that message whenever exit code 2 comes with a replaced
  FILE, and a failed sync of the folder does give it.
- Seen: exit code 2 and only `splitjobs: "again.prn": the system reported an error`. The old file is
  gone, and again.prn is the new reprint. A fault that leaves the old file gives the very same message.
- With no again.prn and no `--replace`, the same fault gives exit code 2 and leaves a new again.prn,
  though it could have been removed. Rule 8 in NOTES.md says "With exit code 2, no FILE is made".

### For the owner to decide
Each of these was seen. All but the last two are named in README.md or NOTES.md.
- **Another group can get to read the pages.** A capture with mode 640 and group lp gives files with
  mode 640 in the operator's own group, which couldn't read the capture.
- **A wrong bill with exit code 0.** When a separator was changed through a memory mapping during the
  scan and then changed back, two jobs were listed and split as one job of two pages.
- **What takes FILE's name during the last sync is replaced,** with exit code 0. A symbolic link was,
  and so was the capture when it was moved there, which lost it.
- **A disk fault just after the rename** replaces FILE with exit code 2, and a message that says so.
- **A reprint of pages can differ from what was printed.** For `SETUP a`, an eject, `b`, an eject,
  `half` and a separator, the count is 2 pages, and `1:2-` has neither `SETUP` nor `half`.
- **A killed run's copy of the pages can stay for good,** in a hidden file beside FILE, if another
  run was replacing FILE at the time.
- **Memory has no limit.** Listing 40 MB of bare separators, or 10 million jobs, takes 2.5 GB.
- **A capture that's private only by its folder gives public files.** One with mode 644 in a folder
  with mode 700 gives a FILE with mode 644, as `cp` would.
- **A split can give exit code 2 and leave a complete FOLDER,** if the sync just after its rename
  fails. The message doesn't say so, and a second try is refused with "it already exists". Limits
  mentions this only for FILE.

## 2027-01-07, a second look (86e44c0)
Four more bugs, all about where the files go. None gives a wrong cut, count or byte. The code hasn't
changed since the review above, so its two bugs are still open.

Tried, through the built program, where that review didn't look:
- Folders and files that are another user's, shared, sticky, unlistable or under a default access list.
  These ran as root, many with its power to ignore permissions dropped. None ran as another user.
- Options in every place, `--`, 27 odd or huge picks, paths through links and `..`, and a deleted
  working folder.
- Ctrl-C and other signals, and then what a killed run left: linked to, opened up, or used as a place
  to save. FOLDER and its parent were also filled, moved or swapped for a link during a run.
- 6,831 runs with a fault injected by strace. They had nine other errors, such as EINTR and EDQUOT, a
  300-job split, and kills on a disk that lacks an exclusive rename or hard links. FILE and FOLDER
  were always whole.
- Short reads and writes, a stalled pipe, socket or terminal for the table, and low limits on open
  files, file size and memory.
- A 12 GiB capture, a job of 20 million pages, 1.1 million jobs, and the step to five-digit names.

Not tried: a real power cut, FAT or a network disk.

### Bugs
All use `printf 'one\033PAGE\033END' > capture`, with umask 022. The first loses data, but is the
least likely to be met.

**1. A finished split inside a killed run's folder is deleted by a later run, with no warning.**

    top=$PWD
    strace -o /dev/null -e inject=fsync:signal=KILL:when=1 splitjobs capture jobs
    (cd .partial-tree-of-jobs/.partial-tree-[0-9]* && splitjobs "$top/capture" kept)
    splitjobs capture jobs

- Right: `kept` is refused, as a capture or a FILE in that place is, or else it stays. Rule 5 in
  NOTES.md says that a run doesn't "change an earlier run's files".
- Seen: the split into `kept` gives exit code 0 and its table. The last run gives exit code 0 too, and
  `kept` and its job file are gone.

**2. A reprint can't be saved in a drop folder, which the operator may write to but not list.**

    mkdir outbox; chown lp:lp outbox; chmod 1733 outbox
    capsh --drop=cap_dac_override,cap_dac_read_search -- \
      -c 'splitjobs --reprint 1 capture outbox/again.prn'

(`capsh` only makes root obey permissions, as any other user has to.)

- Right: exit code 0 and the file. NOTES.md asks only that FILE's folder exists, and a printer's
  inbox could well be such a folder. With the same rights, `cp capture outbox/again.prn` and
  `splitjobs capture outbox/jobs` both work.
- Seen: exit code 2 and `splitjobs: "outbox/again.prn": access is denied`. It's the same with
  `--replace`, whether or not FILE is there.

**3. An empty FOLDER is refused if another user made it.**

    mkdir jobs; chown lp jobs; chmod 777 jobs
    splitjobs capture jobs

- Right: the split, since README.md and `--help` ask only for a folder that's "new or empty". If it
  has to be refused, the message should give the reason.
- Seen: exit code 2 and `splitjobs: "jobs": it already exists`, just as for a full folder, even for
  root. After `chown root jobs`, it works.

**4. The next run doesn't always clear away a killed one's folder, and can be blocked by it.**

    strace -o /dev/null -e inject=fsync:signal=KILL:when=1 splitjobs capture jobs
    chown -R lp .partial-tree-of-jobs    # as if a colleague's run had been killed
    splitjobs capture jobs

- Right: NOTES.md says "The next run with that FOLDER or FILE removes it". If it can't, the message
  should name the hidden folder that's in the way.
- Seen: exit code 2 and `splitjobs: "jobs": it's busy`, on each try, though nothing is running and
  there's no `jobs`.
- With `chmod -R g+rX .` in place of the `chown`, the split works. But the killed run's copy of the
  jobs stays in the hidden folder, through that run and the next, and nothing says so.

### For the owner to decide
Each of these was seen. README.md or NOTES.md gives the rule behind the first three, but not this result.
- **A FOLDER that was set up for one group goes to another.** An empty one with mode 2770 and group lp
  comes back with mode 750 in the operator's group. So lp is shut out, and the operator's group can read
  the jobs. An access list on it is dropped too, which opened it to a group that the list had shut out.
- **Swapping CAPTURE and FILE destroys the capture.** `--reprint 1 --replace again.prn capture` gives
  exit code 0, since the old reprint is a sound capture and any regular file may be replaced.
- **Running out of memory gives exit code 102,** which README.md doesn't list, and FILE may have been
  replaced by then. That was `--reprint 1- --replace` of 400,000 jobs under `ulimit -d 180000`.
- **A split doesn't notice if its files are removed while it works.** `find . -name 'job-000*.prn' -delete`
  during a split of 100,000 jobs reached into the hidden folder. The run gave exit code 0 and the whole
  table, with 999 files missing. A reprint whose hidden file is removed gives exit code 2.
