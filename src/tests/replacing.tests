// What --replace replaces, and what it refuses to.
import file_details
import server/scenarios { CommandResult, read_file, run_command, write_file }
import ../main { with_capture }
import ../samples { capture_to_pick_from, eject, raster_header, separator }
import ./machine { files_on_disk, lines, on_machine }

test "--replace puts the reprint in a longer file's place, and a refused run leaves it there"
    with scenarios {
  with_capture(capture_to_pick_from, () => {
    write_file("again.prn", concat(["old page{eject}".repeat(6), separator, "left over"]))
    options = each(
      "--reprint 2:3,1 --replace",
      "--replace --reprint 2:3,1",
      "--replace --reprint 2:3,1 --replace",
    )
    expect run_command("{options} capture again.prn") == CommandResult {
      stdout: lines([
        "pick   offset  bytes  pages",
        "2:3-3      41     10      1",
        "1           0     12      1",
        "total pages: 2",
      ]),
    }

    expected = concat(["c", eject, separator, "one", eject, separator])
    expect scenarios.read_file_bytes("again.prn") == expected

    (arguments, message) = each(
      (
        "--replace --reprint 1,2:4 capture",
        "the pick \"2:4\" names a page that isn't there: the table counts 3 pages",
      ),
      ("--replace --reprint 1, capture", "the pick \"\" is empty"),
      ("--replace --reprint 1 missing", "\"missing\": no such file or folder"),
      ("--reprint 1 capture", "\"again.prn\": it already exists"),
    )

    expect run_command("{arguments} again.prn")
      == CommandResult { exit_code: 2, stderr: "splitjobs: {message}\n" }
    expect scenarios.read_file_bytes("again.prn") == expected
    expect files_on_disk().sorted() == ["again.prn", "capture"]
    expect run_command("--list again.prn") == CommandResult {
      stdout: lines([
        "file          offset  bytes  pages",
        "job-0001.prn       0     10      1",
        "job-0002.prn      10     12      1",
      ]),
    }
  })
}

test "--replace makes a FILE that isn't there" with scenarios {
  with_capture(capture_to_pick_from, () => {
    expect run_command("--replace --reprint r:1 capture new.prn") == CommandResult {
      stdout: lines([
        "pick   offset  bytes  pages",
        "r:1-1      59     10      1",
        "total pages: 1",
      ]),
    }

    expect scenarios.read_file_bytes("new.prn") == concat(["r", eject, separator])
  })
}

test "a damaged capture still replaces FILE, even an empty one" with scenarios {
  damaged = concat(["s", raster_header(100), eject, separator])
  with_capture(concat(["one", eject, separator, "p", eject, "q", eject, damaged]), () => {
    write_file("again.prn", "")
    expect run_command("--reprint r:2 --replace capture again.prn") == CommandResult {
      exit_code: 1,
      stdout: lines([
        "pick   offset  bytes  pages",
        "r:2-2      18     10      1",
        "total pages: 1",
      ]),
      stderr: "splitjobs: the raster header at offset 25 declares 100 bytes, but the capture ends after 9\n",
    }

    expect scenarios.read_file_bytes("again.prn") == concat(["q", eject, separator])
  })
}

test "--replace refuses a folder, a link, a pipe and the capture by any name" with scenarios {
  with_capture(capture_to_pick_from, () => {
    write_file("outbox/note", "keep")
    on_machine(() => {
      file_details.make_symlink("capture", "link")
      file_details.make_hard_link("capture", "twin")
      file_details.make_pipe("pipe", 0o600)
    })

    is_the_capture = "it's the capture, which is never replaced"
    (capture, file, reason) = each(
      ("capture", "outbox", "it's a folder"),
      ("capture", "link", "it's a symbolic link, which isn't followed"),
      ("capture", "pipe", "it's a pipe, a socket or a device that can't be used here"),
      ("capture", "capture", is_the_capture),
      ("capture", "./capture", is_the_capture),
      ("capture", "outbox/../capture", is_the_capture),
      ("capture", "twin", is_the_capture),
      ("link", "capture", is_the_capture),
    )

    expect run_command("--reprint 1 --replace {capture} {file}")
      == CommandResult { exit_code: 2, stderr: "splitjobs: \"{file}\": {reason}\n" }
    expect scenarios.read_file_bytes("capture") == capture_to_pick_from
      and read_file("outbox/note") == "keep"
  })
}
