// What the tests build captures from. The bytes are written out here again, so that a slip in
// commands.stet shows.

pub const separator = "\u{1b}END"
pub const eject = "\u{1b}PAGE"
