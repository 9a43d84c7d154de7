// What the tests build captures from. The bytes are written out here again, so that a slip in
// commands.stet shows.

pub const separator = "\u{1b}END"
pub const eject = "\u{1b}PAGE"

pub fn raster_header(length: u32) -> List<u8> { concat(["\u{1b}IMG", length.be_bytes()]) }

pub fn raster(image: [u8]) -> List<u8> { concat([raster_header(u32(image.size)), image]) }

// Both captures below begin with this, so it's what `--reprint 1` gives.
pub const first_job = concat(["one", eject, separator])

// This is for tests of where and whether a run saves. It splits into two jobs and a remainder.
pub const simple_capture = concat([first_job, "two", separator, "thr"])

// This has something for every kind of pick. The second job's image holds commands, and its last
// page is followed by more print data. The third job has no pages, and the remainder has one.
pub const capture_to_pick_from = concat([
  first_job,
  concat(["a", eject, "b", raster(concat([eject, separator])), eject, "c", eject]),
  concat(["tail", separator]),
  concat([separator]),
  concat(["r", eject, "un"]),
])

// This is for a FILE that's about to be replaced.
pub const old_reprint =
  concat(["an old page that's longer than any new reprint here", eject, separator])

// This is for generated captures. Each job is a list of pages, and each page is one image.
pub type Jobs = List<List<List<u8>>> where it.size <= 6
