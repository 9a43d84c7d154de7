// What a split or a listing gives: the files, the table and the report of damage.
import server/scenarios { CommandResult, read_file, run_command }
import ../main { with_capture }
import ../samples { Jobs, capture_to_pick_from, eject, first_job, raster, raster_header, separator }
import ./machine { body_of, files_on_disk, lines }

test "writes each job and the remainder to a file, and prints the table" with scenarios {
  first = concat(["one", eject, separator])
  second = concat([raster(concat([separator, eject])), eject, eject, separator])
  with_capture(concat([first, second, "thr"]), () => {
    expect run_command("capture jobs") == CommandResult {
      stdout: lines([
        "file           offset  bytes  pages",
        "job-0001.prn        0     12      1",
        "job-0002.prn       12     31      2",
        "remainder.prn      43      3      0",
      ]),
    }

    expect scenarios.read_file_bytes("jobs/job-0001.prn") == first
    expect scenarios.read_file_bytes("jobs/job-0002.prn") == second
    expect read_file("jobs/remainder.prn") == "thr"
  })
}

test "a capture that ends with a separator has no remainder" with scenarios {
  with_capture(separator, () => {
    expect run_command("capture jobs") == CommandResult {
      stdout: lines(["file          offset  bytes  pages", "job-0001.prn       0      4      0"]),
    }

    expect read_file("jobs/remainder.prn") is none
  })
}

test "an empty capture gives an empty table" with scenarios {
  with_capture("", () => {
    expect run_command("capture jobs") == CommandResult { stdout: "file  offset  bytes  pages\n" }
  })
}

test "a raster that runs past the end is reported with its offset" with scenarios {
  damaged = concat(["a", raster_header(100), eject, separator])
  with_capture(concat([separator, damaged]), () => {
    expect run_command("capture jobs") == CommandResult {
      exit_code: 1,
      stdout: lines([
        "file           offset  bytes  pages",
        "job-0001.prn        0      4      0",
        "remainder.prn       4     18      0",
      ]),
      stderr: "splitjobs: the raster header at offset 5 declares 100 bytes, but the capture ends after 9\n",
    }

    expect scenarios.read_file_bytes("jobs/remainder.prn") == damaged
  })
}

test "a raster header that's cut off is reported with its offset" with scenarios {
  with_capture(concat(["ab", raster_header(100)[..6]]), () => {
    expect run_command("capture jobs") == CommandResult {
      exit_code: 1,
      stdout: lines(["file           offset  bytes  pages", "remainder.prn       0      8      0"]),
      stderr: "splitjobs: the capture ends inside the raster header at offset 2\n",
    }
  })
}

test "a damaged capture's FOLDER is kept like any other, and its remainder is still damaged"
    with scenarios {
  damaged = concat(["p", eject, "q", raster_header(10), eject, separator])
  with_capture(concat([first_job, damaged]), () => {
    expect run_command("capture jobs") == CommandResult {
      exit_code: 1,
      stdout: lines([
        "file           offset  bytes  pages",
        "job-0001.prn        0     12      1",
        "remainder.prn      12     24      1",
      ]),
      stderr: "splitjobs: the raster header at offset 19 declares 10 bytes, but the capture ends after 9\n",
    }

    expect run_command("capture jobs")
      == CommandResult { exit_code: 2, stderr: "splitjobs: \"jobs\": it already exists\n" }
    expect run_command("--list jobs/remainder.prn") == CommandResult {
      exit_code: 1,
      stdout: lines(["file           offset  bytes  pages", "remainder.prn       0     24      1"]),
      stderr: "splitjobs: the raster header at offset 7 declares 10 bytes, but the capture ends after 9\n",
    }
  })
}

test "stray escapes, and images that hold part of a sequence, cut nothing" with scenarios {
  images = concat([raster(""), raster("\u{1b}"), "END", raster("\u{1b}PAG"), "E"])
  with_capture(concat(["\u{1b}", eject, images, separator, "x\u{1b}EN"]), () => {
    expect run_command("capture jobs") == CommandResult {
      stdout: lines([
        "file           offset  bytes  pages",
        "job-0001.prn        0     43      1",
        "remainder.prn      43      4      0",
      ]),
    }
  })
}

test "a listing counts the pages before a raster header that's cut off" with scenarios {
  with_capture(concat([separator, "a", eject, raster_header(0)[..6]]), () => {
    expect run_command("--list capture") == CommandResult {
      exit_code: 1,
      stdout: lines([
        "file           offset  bytes  pages",
        "job-0001.prn        0      4      0",
        "remainder.prn       4     12      1",
      ]),
      stderr: "splitjobs: the capture ends inside the raster header at offset 10\n",
    }
  })
}

test "--list prints the table and writes no file" with scenarios {
  with_capture(capture_to_pick_from, () => {
    expect run_command("--list capture") == CommandResult {
      stdout: lines([
        "file           offset  bytes  pages",
        "job-0001.prn        0     12      1",
        "job-0002.prn       12     43      3",
        "job-0003.prn       55      4      0",
        "remainder.prn      59      8      1",
      ]),
    }

    expect files_on_disk() == ["capture"]
  })
}

// What follows a capture's last job.
type Ending = nothing | pages(u8) | short_image(pages: u8, missing: u8)

// The proofs stop where the bytes are handed to the library and the numbers to the table, so this
// looks at what comes out of both. The test knows the answer because it wrote the capture.
test "the files, the table and the message are what was sent" (jobs: Jobs, ending: Ending)
    with scenarios {
  var files = List<(Text, List<u8>, Int)>()
  for index, images in jobs {
    pages = images.flat_map(image => concat([raster(concat([separator, image, eject])), eject]))
    files.push(("job-000{index + 1}.prn", concat([pages, separator]), images.size))
  }

  var stderr = ""
  match ending {
    :nothing => {}
    :pages(count) => files.push(("remainder.prn", concat([eject.repeat(count), "x"]), Int(count)))
    :short_image(count, missing) => {
      offset = files.sum(file => file.1.size) + eject.size * count
      declared = u32(missing) + 10
      bytes = concat([eject.repeat(count), raster_header(declared), eject, separator])
      files.push(("remainder.prn", bytes, Int(count)))
      stderr = "splitjobs: the raster header at offset {offset} declares {declared} bytes, but the capture ends after 9\n"
    }
  }

  with_capture(files.flat_map(file => file.1), () => {
    listed = run_command("--list capture")
    expect files_on_disk() == ["capture"]

    run = run_command("capture jobs")
    expect listed == run
    expect run.stderr == stderr and run.exit_code == if stderr == "" { 0 } else { 1 }

    rows = body_of(run.stdout)
    expect rows.size == files.size
    var offset = 0
    for index, (name, bytes, pages) in files {
      expect rows[index] == "{name} {offset} {bytes.size} {pages}"
      expect scenarios.read_file_bytes("jobs/{name}") == bytes
      offset += bytes.size
    }
  })
}
