// What the operator is told about a capture.
import unicode
import ./job_files
import ./scanner { Overrun, Piece }

// Returns a table with a row for each job, and one for the remainder if there is one.
pub fn table_of(pieces: [Piece]) -> Text {
  var rows: List<List<Text>> = [["file", "offset", "bytes", "pages"]]
  for index, piece in pieces {
    name = job_files.file_name(pieces, index)
    rows.push([name, "{piece.start}", "{piece.size()}", "{piece.pages}"])
  }

  unicode.format_table(rows, [:left, :right, :right, :right])
}

pub fn describe_overrun(overrun: Overrun) -> Text {
  match overrun {
    :in_header(offset) => "the capture ends inside the raster header at offset {offset}"
    :in_image(offset, declared, available) => {
      unit = if declared == 1 { "byte" } else { "bytes" }
      "the raster header at offset {offset} declares {declared} {unit}, but the capture ends after {available}"
    }
  }
}
