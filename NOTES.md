# Notes

## Open questions
- **Which bytes are the commands?** SPEC.md calls the language invented, and gives none. These were
  chosen: `ESC END` ends a job, `ESC PAGE` ejects a page, and `ESC IMG` with a 4-byte big-endian
  length begins a raster block. If the shop's printer uses others, they have to be changed before a
  bill is checked with this tool.
- **Does the printer eject a half-filled page when a job ends?** It's taken not to, so only eject
  sequences count as pages.

## Rules that must always hold
1. No byte is lost or repeated. Each is in exactly one job file or in the reported remainder, and
   joining the files in the order of their names gives back the capture.
2. Nothing inside a raster block ever splits a job or counts as a page.
3. Every separator and eject outside a raster block counts exactly once, for the job that it's in.
4. A raster header whose length runs past the end of the capture is reported with its offset.
5. A run never changes the capture or an earlier run's files, and never leaves a folder that looks
   complete and isn't.
6. No capture, however damaged, crashes the tool or makes it hang.
