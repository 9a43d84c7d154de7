// What the operator is told about a capture.
import ./scanner { Overrun }

pub fn describe_overrun(overrun: Overrun) -> Text {
  match overrun {
    :in_header(offset) => "the capture ends inside the raster header at offset {offset}"
    :in_image(offset, declared, available) => {
      length = Int(declared).with_noun("byte", "bytes")
      "the raster header at offset {offset} declares {length}, but the capture ends after {available}"
    }
  }
}
