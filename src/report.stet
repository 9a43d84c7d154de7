// What the operator is told about a capture.
import unicode
import ./job_files
import ./picks { Selection }
import ./reprint { Row }
import ./scanner { Overrun, Piece }

// Returns a table with a row for each job, and one for the remainder if there is one.
pub fn table_of(pieces: [Piece]) -> Text {
  var rows: List<List<Text>> = [["file", "offset", "bytes", "pages"]]
  for index, piece in pieces {
    name = job_files.file_name(pieces, index)
    rows.push([name, "{piece.start}", "{piece.size()}", "{piece.pages}"])
  }

  lay_out(rows)
}

// Returns a table with a row for each job of a reprint, and then the total of their pages.
pub fn reprint_table(jobs: [Row]) -> Text {
  var rows: List<List<Text>> = [["pick", "offset", "bytes", "pages"]]
  for job in jobs {
    rows.push([name_of(job.selection), "{job.start}", "{job.size()}", "{job.page_count()}"])
  }

  lay_out(rows) + "total pages: {jobs.sum(job => i128(job.page_count()))}\n"
}

fn name_of(selection: Selection) -> Text {
  job = match selection.source {
    :job(number) => "{number}"
    :remainder => "r"
  }

  if selection.pages is some(pages) { "{job}:{pages.first}-{pages.last}" } else { job }
}

fn lay_out(rows: [List<Text>]) -> Text {
  unicode.format_table(rows, [:left, :right, :right, :right])
}

pub fn describe_overrun(overrun: Overrun) -> LogLine {
  match overrun {
    :in_header(offset) => "the capture ends inside the raster header at offset {offset}"
    :in_image(offset, declared, available) => {
      unit = if declared == 1 { "byte" } else { "bytes" }
      "the raster header at offset {offset} declares {declared} {unit}, but the capture ends after {available}"
    }
  }
}
