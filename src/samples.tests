// What the tests build captures from. The bytes are written out here again, so that a slip in
// commands.stet shows.

pub const separator = "\u{1b}END"
pub const eject = "\u{1b}PAGE"

pub fn raster_header(length: u32) -> List<u8> { concat(["\u{1b}IMG", length.be_bytes()]) }

pub fn raster(image: [u8]) -> List<u8> { concat([raster_header(u32(image.size)), image]) }
