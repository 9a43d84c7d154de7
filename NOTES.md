# Notes

## Rules that must always hold
1. No byte is lost or repeated. Each is in exactly one job file or in the reported remainder, and
   joining the files in the order of their names gives back the capture.
2. Every separator and eject outside a raster block counts exactly once, for the job that it's in.
   Nothing inside a raster block ever splits a job or counts as a page.
3. A raster header whose length runs past the end of the capture is reported with its offset.
4. A reprint holds exactly what was picked, in order, and a pick is never trimmed to fit. Splitting
   FILE gives one job for each row, with that row's bytes and pages, and no remainder or damage.
5. `--list` gives the table, damage message and exit code that splitting would, and writes no file.
6. A run saves all of its work or none of it, and leaves everything else alone.
   - It never changes the capture, nor replaces it, even through a hard link.
   - It never changes an existing FILE or what another run has saved, nor clears that away as
     unfinished. The one exception is that `--replace` replaces a FILE that's a regular file.
   - Even if it's killed or the disk fails, it leaves no FOLDER or FILE that looks complete and isn't.
     A FILE that's being replaced is always the whole old file or the whole new reprint.
   - With exit code 2, it prints no table, and either nothing was saved or replaced, or the message
     says that it may have been. A run that's refused leaves an old FILE as it was.
7. If the capture's group or other users can't read it, the same goes for the job files and FILE.
   Nobody whom its access list shuts out can read them either: whatever the list says, they're closed
   to all but their owner.
8. No capture, however damaged, crashes the tool or makes it hang.
9. Memory doesn't grow with a job's size.

## Other rules

### The table and the picks
- Offsets count from 0.
- A separator with nothing before it is a job with no pages.
- The remainder's row counts the ejects in it, up to a damaged raster header if there is one.
- A capture that ends inside a raster header's length is reported as damaged. One that ends inside a
  sequence isn't, since those bytes are only print data.
- Job numbers have four digits, or all have more if the table has over 9,999 rows.
- An empty capture gives an empty folder, and a table with only its heading.
- `--reprint` can be given only once, so that no list of picks is dropped.
- Only one bad pick is reported: the first that's wrong whatever the capture holds, or else the first
  that names something that isn't there.

### The capture
- The capture has to be a regular file, and not a pipe.
- Whether it changed during a run is judged by its bytes, its size and its times. So renaming it or
  changing its permissions counts, and in a reprint so does a change to a job that wasn't picked. A
  file whose size is wrong, as in /proc, is refused as if it had changed.
- A run waits up to 20 ms for a capture that was only just written, or about 2 s on a disk that keeps
  only whole seconds, so that a further change would show in its times.
- On NFS 4, every capture may have an access list, and so give files for their owner alone.

### FOLDER and FILE
- The folder that holds FOLDER or FILE has to exist, and FOLDER can't be `.` or a link.
- The folder that replaces an empty FOLDER has its permissions less the umask. The access lists that
  have to stay the same include a default list, and a list that only the new folder would have.
- `--replace` puts a new file under FILE's name, even if the old one is read-only. Another hard link
  to the old one, or a program that has it open, still has the old bytes.
- If several runs replace one FILE at once, the last to finish wins. If there's no FILE yet, one makes
  it and the others may be refused, with or without `--replace`.
- If the disk fails just as a new FILE or FOLDER gets its name, the FILE is removed again if that's
  possible, and the FOLDER stays. Once FILE is synced, a failure to close it doesn't count.
- A killed run may leave `.partial-tree-of-FOLDER` beside FOLDER, or a hidden file that ends in
  `.saving~` beside FILE. The next run with that FOLDER or FILE removes it, except as README.md's Limits
  says. So a capture, a FOLDER or a FILE that has such a name, or is inside such a folder, is refused,
  however its path is written. If several runs were replacing FILE at once, a killed one's hidden file
  may stay until it's removed by hand.
