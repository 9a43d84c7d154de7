# Reviews

## 2027-01-07, after `--replace` (ff6108b)
Two bugs, both at the edges of saving. No wrong cut, page count or reprinted byte was found in a
capture that held still.

Tried, through the built program:
- 3,000 generated captures and 15,000 reprints of them, against a separate model. They had captures
  inside images, part sequences, damage, repeats, bad picks and commands across buffer edges.
- A kill, EIO or ENOSPC at each file call of a split, a reprint and a replacement, by strace: 2,490
  runs. FILE and FOLDER were always whole, and a second run cleared up.
- Six runs replacing one FILE under a reader, with and without kills, and four making one FILE or FOLDER.
- A capture that's added to, cut short, overwritten or replaced during a run. Links, pipes, odd and
  255-byte names, permissions, closed or full output, and the tool's own output as its capture.
- 200 MB of ejects, of near misses and of tiny images, a 4 GiB image, 200,000 jobs and 14,000 picks.
  None took over 6 s.

Not tried: a real power cut, FAT or a network disk, or running as anyone but root.

### Bugs
Both use `printf 'one\033PAGE\033END' > capture`, with umask 022.

**1. A private capture that's shared with one user gives files that its whole group can read.**

Give the capture the access list `user::rw-, user:lp:r--, group::---, mask::r--, other::---`, as
`chmod 600 capture; setfacl -m u:lp:r capture` does. (The review set it with Python's `os.setxattr`.)

    splitjobs capture jobs
    splitjobs --reprint 1 capture again.prn

- Right: the group can't read jobs/job-0001.prn or again.prn. NOTES.md says "If its group or other
  users can't read the capture, the same goes for the job files and for FILE", and README.md says that
  FILE "is private if the capture is".
- Seen: exit code 0. Both files are `-rw-r-----` with no access list, in the same group as the
  capture, so all of that group can read the customer's pages.

**2. If closing FILE fails, the new reprint stays, but the run looks like one that changed nothing.**

    echo old > again.prn
    strace -o /dev/null -P "$PWD/again.prn" -e inject=close:error=EIO \
      splitjobs --reprint 1 --replace capture again.prn

- Right: either success, or exit code 2 with the old FILE, or the message "so it may be the old file
  or the new one". README.md's Limits promises that message whenever exit code 2 comes with a replaced
  FILE, and a failed sync of the folder does give it.
- Seen: exit code 2 and only `splitjobs: "again.prn": the system reported an error`. The old file is
  gone, and again.prn is the new reprint. A fault that leaves the old file gives the very same message.
- With no again.prn and no `--replace`, the same fault gives exit code 2 and leaves a new again.prn,
  though it could have been removed. Rule 8 in NOTES.md says "With exit code 2, no FILE is made".

### For the owner to decide
Each of these was seen. All but the last two are named in README.md or NOTES.md.
- **Another group can get to read the pages.** A capture with mode 640 and group lp gives files with
  mode 640 in the operator's own group, which couldn't read the capture.
- **A wrong bill with exit code 0.** When a separator was changed through a memory mapping during the
  scan and then changed back, two jobs were listed and split as one job of two pages.
- **What takes FILE's name during the last sync is replaced,** with exit code 0. A symbolic link was,
  and so was the capture when it was moved there, which lost it.
- **A disk fault just after the rename** replaces FILE with exit code 2, and a message that says so.
- **A reprint of pages can differ from what was printed.** For `SETUP a`, an eject, `b`, an eject,
  `half` and a separator, the count is 2 pages, and `1:2-` has neither `SETUP` nor `half`.
- **A killed run's copy of the pages can stay for good,** in a hidden file beside FILE, if another
  run was replacing FILE at the time.
- **Memory has no limit.** Listing 40 MB of bare separators, or 10 million jobs, takes 2.5 GB.
- **A capture that's private only by its folder gives public files.** One with mode 644 in a folder
  with mode 700 gives a FILE with mode 644, as `cp` would.
- **A split can give exit code 2 and leave a complete FOLDER,** if the sync just after its rename
  fails. The message doesn't say so, and a second try is refused with "it already exists". Limits
  mentions this only for FILE.
