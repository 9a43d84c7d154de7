// What a reprint gives, and the picks that it refuses.
import server/scenarios { CommandResult, run_command }
import ../main { with_capture }
import ../samples { Jobs, capture_to_pick_from, eject, raster, raster_header, separator }
import ./machine { body_of, files_on_disk, lines }

test "a reprint holds the picks in order, and splits into one job for each" with scenarios {
  second_page = concat(["b", raster(concat([eject, separator])), eject])
  with_capture(capture_to_pick_from, () => {
    expect run_command("--reprint 2:2-,1,2:2 capture again.prn") == CommandResult {
      stdout: lines([
        "pick   offset  bytes  pages",
        "2:2-3      18     33      2",
        "1           0     12      1",
        "2:2-2      18     27      1",
        "total pages: 4",
      ]),
    }

    expected =
      concat([second_page, "c", eject, separator, "one", eject, separator, second_page, separator])
    expect scenarios.read_file_bytes("again.prn") == expected

    taken = each("again.prn", "capture")
    expect run_command("--reprint 1 capture {taken}")
      == CommandResult { exit_code: 2, stderr: "splitjobs: \"{taken}\": it already exists\n" }
    expect scenarios.read_file_bytes("again.prn") == expected
    expect scenarios.read_file_bytes("capture") == capture_to_pick_from

    expect run_command("--list again.prn") == CommandResult {
      stdout: lines([
        "file          offset  bytes  pages",
        "job-0001.prn       0     33      2",
        "job-0002.prn      33     12      1",
        "job-0003.prn      45     27      1",
      ]),
    }
  })
}

test "a reprint takes the remainder's pages, and jobs that have none" with scenarios {
  with_capture(capture_to_pick_from, () => {
    expect run_command("--reprint r:1,0002-,2:1-3 capture again.prn") == CommandResult {
      stdout: lines([
        "pick   offset  bytes  pages",
        "r:1-1      59     10      1",
        "2          12     43      3",
        "3          55      4      0",
        "2:1-3      12     39      3",
        "total pages: 7",
      ]),
    }

    expect scenarios.read_file_bytes("again.prn") == concat([
      "r",
      eject,
      separator,
      capture_to_pick_from[12..59],
      capture_to_pick_from[12..47],
      separator,
    ])
  })
}

test "a damaged capture can be reprinted up to the damage" with scenarios {
  second_page = concat(["q", raster(eject), eject])
  damaged = concat(["s", raster_header(100), eject, separator])
  with_capture(concat(["one", eject, separator, "p", eject, second_page, damaged]), () => {
    expect run_command("--reprint r:3 capture again.prn").exit_code == 2
    expect run_command("--reprint r:2-,1 capture again.prn") == CommandResult {
      exit_code: 1,
      stdout: lines([
        "pick   offset  bytes  pages",
        "r:2-2      18     23      1",
        "1           0     12      1",
        "total pages: 2",
      ]),
      stderr: "splitjobs: the raster header at offset 38 declares 100 bytes, but the capture ends after 9\n",
    }

    expect scenarios.read_file_bytes("again.prn")
      == concat([second_page, separator, "one", eject, separator])
  })
}

test "a bad pick is quoted, and no file is made" with scenarios {
  (text, message) = each(
    ("1,2:3-4", "\"2:3-4\" names a page that isn't there: the table counts 3 pages"),
    ("04-", "\"04-\" names a job that isn't there: the capture has 3 jobs"),
    ("9,2:2-1", "\"2:2-1\" is backwards"),
    ("1,,2", "\"\" is empty"),
    ("r", "\"r\" is the remainder, which is unfinished, so pick its pages, as in r:1-"),
    ("-x", "\"-x\" should look like 7, 7-9, 7-, 7:3, 7:3-5, 7:3- or r:3"),
    (
      "99999999999999999999",
      "\"99999999999999999999\" has a number that's too large for any capture",
    ),
  )

  with_capture(capture_to_pick_from, () => {
    expect run_command("--reprint {text} capture again.prn")
      == CommandResult { exit_code: 2, stderr: "splitjobs: the pick {message}\n" }
    expect files_on_disk() == ["capture"]

    expect run_command("--reprint 1-1 capture again.prn") == CommandResult {
      stdout: lines(["pick  offset  bytes  pages", "1          0     12      1", "total pages: 1"]),
    }
  })
}

// A pick, before it's fitted to a capture. Its numbers are taken modulo what there is.
data Draw { piece: u8, first: u8, more: u8, is_open: Bool, wants_pages: Bool }

// The test knows the answer because it wrote the capture, a page at a time. The last piece is the
// remainder, and every image ends in half of an eject.
test "a reprint is just what was picked, and splits into its rows" (
  jobs: Jobs,
  draws: List<Draw>,
  is_damaged: Bool,
) with scenarios {
  pieces = (jobs + [[[1], [2]]]).map(images => images.map(image => {
    concat([raster(concat([separator, eject, image, "\u{1b}PA"])), "GE\u{1b}", eject])
  }))

  var capture = List<u8>(), starts = List<Int>()
  for index, pages in pieces {
    starts.push(capture.size)
    capture.extend(concat([pages.join([]), "tail"]))
    if index < jobs.size { capture.extend(separator) }
  }

  if is_damaged {
    capture.extend(concat([raster_header(100), eject, separator]))
  }

  // Each row is its name, its offset, its job in the file and its page count.
  var texts: List<Text> = ["r:1"]
  var rows: List<(Text, Int, List<u8>, Int)> = [
    ("r:1-1", starts[jobs.size], concat([pieces[jobs.size][0], separator]), 1),
  ]
  for draw in draws {
    index = draw.piece % pieces.size
    pages = pieces[index]
    if index == jobs.size or (draw.wants_pages and pages.size > 0) {
      job = if index == jobs.size { "r" } else { "{index + 1}" }
      first = draw.first % pages.size
      end = if draw.is_open { pages.size } else { first + 1 + draw.more % (pages.size - first) }
      texts.push(if draw.is_open { "{job}:{first + 1}-" } else { "{job}:0{first + 1}-{end}" })
      offset = starts[index] + pages[..first].join([]).size
      bytes = concat([pages[first..end].join([]), separator])
      rows.push(("{job}:{first + 1}-{end}", offset, bytes, end - first))
    } else {
      end = if draw.is_open { jobs.size } else { index + 1 + draw.more % (jobs.size - index) }
      texts.push(if draw.is_open { "{index + 1}-" } else { "{index + 1}-{end}" })
      for i in index..end {
        rows.push(("{i + 1}", starts[i], copy capture[starts[i]..starts[i + 1]], pieces[i].size))
      }
    }
  }

  with_capture(capture, () => {
    run = run_command("--reprint {texts.join(",")} capture again")
    expect run.exit_code == u8(Int(is_damaged))
      and run.stderr == run_command("--list capture").stderr
    expect body_of(run.stdout)
      == rows.map(row => "{row.0} {row.1} {row.2.size} {row.3}")
        + ["total pages: {rows.sum(row => row.3)}"]
    expect scenarios.read_file_bytes("again") == rows.flat_map(row => row.2)

    listed = run_command("--list again")
    expect listed.exit_code == 0 and body_of(listed.stdout).size == rows.size
    var offset = 0
    for index, (_, _, bytes, pages) in rows {
      expect body_of(listed.stdout)[index]
        == "job-{(index + 1).zero_pad(4)}.prn {offset} {bytes.size} {pages}"
      offset += bytes.size
    }
  })
}
