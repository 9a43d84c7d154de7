# Notes

## Open questions
None.

## Rules that must always hold
1. No byte is lost or repeated. Each is in exactly one job file or in the reported remainder, and
   joining the files in the order of their names gives back the capture.
2. Nothing inside a raster block ever splits a job or counts as a page.
3. Every separator and eject outside a raster block counts exactly once, for the job that it's in.
4. A raster header whose length runs past the end of the capture is reported with its offset.
5. A run never changes the capture, and never leaves a folder or a FILE that looks complete and isn't.
   Nor does it change an earlier run's files or an existing FILE, except that `--replace` replaces a
   FILE that's a regular file. It never replaces the capture, even through a hard link.
6. No capture, however damaged, crashes the tool or makes it hang.
7. A reprint holds exactly what was picked, in order. Splitting FILE gives one job for each row, with
   that row's bytes and pages, and no remainder or damage.
8. A pick is never trimmed to fit. With exit code 2, no table is printed, and either nothing was saved
   or replaced, or the message says that it may have been. A run that's refused leaves an old FILE as
   it was.
9. `--list` gives the table, damage message and exit code that splitting would, and writes no file.
10. Memory doesn't grow with a job's size.
11. A FILE that's being replaced is always the whole old file or the whole new reprint, even if the run
    is killed or the disk fails.
12. Nobody whom the capture's access list shuts out can read the job files or FILE.
13. What one run has saved is never cleared away by another as unfinished.

## Other rules
- Offsets count from 0.
- A separator with nothing before it is a job with no pages.
- The remainder's row counts the ejects in it, up to a damaged raster header if there is one.
- A capture that ends inside a raster header's length is reported as damaged. One that ends inside a
  sequence isn't, since those bytes are only print data.
- Job numbers have four digits, or all have more if the table has over 9,999 rows.
- An empty capture gives an empty folder, and a table with only its heading.
- The capture has to be a regular file, and not a pipe. If it changes during the run, as when the
  queue is still adding to it, nothing is saved or listed and the exit code is 2. That's judged by its
  bytes, its size and its times, so renaming it or changing its permissions counts too. In a reprint,
  so does a change to a job that wasn't picked.
- A file whose size is wrong, as in /proc, is refused as if it had changed.
- A run waits up to 20 ms for a capture that was only just written, or about 2 s on a disk that keeps
  only whole seconds, so that a further change would show in its times.
- FOLDER's parent has to exist, and FOLDER can't be `.` or a link. An empty FOLDER is replaced by a
  new one, with its permissions less the umask. It's refused unless the new one gets the same owner,
  group and access lists. That includes a default list, and a list that only the new one would have.
- If its group or other users can't read the capture, the same goes for the job files and for FILE.
  If it has an access list, whatever that says, they're closed to all but their owner. On NFS 4, every
  file may have one.
- A killed run may leave `.partial-tree-of-FOLDER` beside FOLDER, or a hidden file that ends in
  `.saving~` beside FILE. The next run with that FOLDER or FILE removes it, except as README.md's Limits
  says. So a capture, a FOLDER or a FILE that has such a name, or is inside such a folder, is refused,
  however its path is written. If several runs were replacing FILE at once, a killed one's hidden file
  may stay until it's removed by hand.
- FILE's folder has to exist, but needn't be one that you can list.
- If the disk fails just as FILE is replaced, the exit code is 2, and the message says that it may be
  either file. A new FILE is removed again if that's possible, and a FOLDER stays. Once FILE is synced,
  a failure to close it doesn't count.
- `--reprint` can be given only once, so that no list of picks is dropped.
- `--replace` puts a new file under FILE's name, even if the old one is read-only. Another hard link
  to the old one, or a program that has it open, still has the old bytes.
- If several runs replace one FILE at once, the last to finish wins. If there's no FILE yet, one makes
  it and the others may be refused, as they are without `--replace`.
- Only one bad pick is reported: the first that's wrong whatever the capture holds, or else the first
  that names something that isn't there.
