# Notes

## Open questions
- **Which bytes are the commands?** SPEC.md calls the language invented, and gives none. These were
  chosen: `ESC END` ends a job, `ESC PAGE` ejects a page, and `ESC IMG` with a 4-byte big-endian
  length begins a raster block. If the shop's printer uses others, they have to be changed before a
  bill is checked with this tool: in src/commands.stet, src/rules.stet and the tests' samples, along
  with the sizes that the scanner's claims name.
- **Does the printer eject a half-filled page when a job ends?** It's taken not to, so only eject
  sequences count as pages.
- **Should the job files keep the capture's group, and FOLDER its own?** Today they don't, as with
  `cp`. A capture that only the group `lp` may read gives files that the operator's group may read,
  and an empty FOLDER loses its group and access list when it's replaced. The alternative is to carry
  them over, and to keep the files private where that isn't allowed.
- **Should a capture be refused while another program has it open for writing?** Today it's split,
  so that an idle queue needn't be stopped. But a program that changes bytes through a memory mapping
  and changes them back, during a run, can get them cut in the wrong place with exit code 0. Refusing
  would stop that on a local Linux disk, for the capture's owner or root.
- **Should there be a limit on the number of jobs?** There's none, and each takes about 260 bytes of
  memory. So a capture of tens of millions of bare separators could use up the memory or the disk.

## Rules that must always hold
1. No byte is lost or repeated. Each is in exactly one job file or in the reported remainder, and
   joining the files in the order of their names gives back the capture.
2. Nothing inside a raster block ever splits a job or counts as a page.
3. Every separator and eject outside a raster block counts exactly once, for the job that it's in.
4. A raster header whose length runs past the end of the capture is reported with its offset.
5. A run never changes the capture or an earlier run's files, and never leaves a folder that looks
   complete and isn't.
6. No capture, however damaged, crashes the tool or makes it hang.

## Other rules
- Offsets count from 0.
- A separator with nothing before it is a job with no pages.
- The remainder's row counts the ejects in it, up to a damaged raster header if there is one.
- A capture that ends inside a raster header's length is reported as damaged. One that ends inside a
  sequence isn't, since those bytes are only print data.
- Job numbers have four digits, or all have more if the table has over 9,999 rows.
- An empty capture gives an empty folder, and a table with only its heading.
- The capture has to be a regular file, and not a pipe. If it changes during the run, as when the
  queue is still adding to it, nothing is saved and the exit code is 2. That's judged by its bytes, its
  size and its times, so renaming it or changing its permissions counts too.
- A file whose size is wrong, as in /proc, is refused as if it had changed.
- A run waits up to 20 ms for a capture that was only just written, or about 2 s on a disk that keeps
  only whole seconds, so that a further change would show in its times.
- FOLDER's parent has to exist, and FOLDER can't be `.` or a link. An empty FOLDER is replaced by a
  new one.
- If only its owner can read the capture, the same goes for the job files.
- A killed run may leave `.partial-tree-of-FOLDER` beside FOLDER. The next run into FOLDER removes it,
  so a capture that's inside such a folder is refused.
