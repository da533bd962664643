// `unpack --no-data`: the holes' new number, a height that has it, and a grid that has no holes.
import server/scenarios { CommandResult, read_file_bytes, run_command, write_file }
import ../main { bytes_of, pack_ok, refused, small_raw, small_text, with_tool }
import ../raw_grid

const no_number =
  "uphill: the grid was packed with no number for holes, so --no-data changed nothing\n"

fn clash(row: Int, column: Int, height: Int) -> CommandResult {
  place = "row {row}, column {column}"
  refused(1, "{place} has the height {height}, which would become a hole. Choose another --no-data")
}

test "--no-data gives a text grid's holes and header that number, with a base too" with scenarios {
  first = "ncols 4\nnrows 2\ncellsize 0.5\n41400 41410 41420 41430\n41000 41000 0 -35\n"
  second = "ncols 4\r\nnodata_value\t NaN  \r\nnrows 2\r\ncellsize 0.5\r\n"
    + "41403.0 nan 41419 -nan\r\nNAN 41090 0 -35"
  restored = "ncols 4\r\nnodata_value\t -9999  \r\nnrows 2\r\ncellsize 0.5\r\n"
    + "41403 -9999 41419 -9999\r\n-9999 41090 0 -35\r\n"
  with_tool(() => {
    expect pack_ok("2025.tpu", first).contains("0 missing")
    expect run_command("unpack 2025.tpu - --no-data -9999")
      == CommandResult { stdout: first, stderr: no_number }
    expect pack_ok("2026.tpu --base 2025.tpu", second).contains("3 missing")
    expect run_command("unpack 2026.tpu - --base 2025.tpu --no-data -9999")
      == CommandResult { stdout: restored }
    expect run_command("unpack - back --base 2025.tpu --no-data -9999", input: bytes_of("2026.tpu"))
      == CommandResult {}
    expect bytes_of("back") == restored.bytes
  })
}

test "--no-data replaces a number, in a text grid or a raw one" with scenarios {
  text = "ncols 3\nnrows 2\nNODATA_value -9999.000\n-9999 41400 -9999.0\n41000 -9999 2147483647\n"
  restored = "ncols 3\nnrows 2\nNODATA_value -2147483648\n"
    + "-2147483648 41400 -2147483648\n41000 -2147483648 2147483647\n"
  with_tool(() => {
    expect pack_ok("grid.tpu", text).contains("3 missing")
    expect run_command("unpack grid.tpu - --no-data -2147483648")
      == CommandResult { stdout: restored }

    report = pack_ok("raw.tpu --columns 2 --rows 2 --no-data 1094795585", "AAAABBBBCDEFAAAA")
    expect report.contains("2 missing")
    expect run_command("unpack raw.tpu - --no-data 2054781047")
      == CommandResult { stdout: "wxyzBBBBCDEFwxyz" }
  })
}

test "--no-data leaves the rest of an oddly written header as it is" with scenarios {
  header = "\u{FEFF}NCOLS 3\n\n  nodata_value\t-9999.0 \nnrows 2\n"
  restored = header.replace("-9999.0", "-32768") + "41400 -32768 41410\n0 -32768 -35\n"
  with_tool(() => {
    expect pack_ok("out", header + "+41400 -9999\n041410.00 0\n\n-9999 -35").contains("2 missing")
    expect run_command("unpack out - --no-data -32768") == CommandResult { stdout: restored }
    expect run_command("unpack out back --no-data 0") == clash(2, 1, 0)
  })
}

test "--no-data is a whole number of 32 bits, and check doesn't take it" with scenarios {
  with_tool(() => {
    _ = pack_ok("out", small_text)
    for wrong in ["nan", "-9999.0", "1e3", "2147483648", "-2147483649", ""] {
      expect run_command("unpack out back --no-data {wrong}").exit_code == 2
    }

    expect read_file_bytes("back") is none
    expect run_command("check out --no-data 1").exit_code == 2
    expect run_command("unpack out - --no-data +01").stdout == small_text.replace("-9999", "1")
    expect run_command("unpack --help").stdout.contains("--no-data N")
  })
}

test "--no-data never turns a height into a hole, and the old output is kept" with scenarios {
  raw = raw_grid.to_bytes([41400, 41400, -9999, -5, 0, 7])
  (options, grid) = each(
    ("", copy small_text.bytes),
    ("", copy small_text.replace("-9999", "nan").bytes),
    ("", copy small_text.replace("-9999\n-5", "1\n-5").bytes),
    (" --columns 3 --rows 2 --no-data -9999", raw),
    (" --columns 3 --rows 2", raw),
  )

  with_tool(() => {
    _ = pack_ok("out{options}", grid)
    write_file("back", "old")
    expect run_command("unpack out back --no-data 0 --force") == clash(2, 2, 0)
    expect bytes_of("back") == "old".bytes
  })
}

test "a height in a later tile is named, and a pipe has had only right rows" with scenarios {
  // Every cell is a hole, but for the last.
  header = "ncols 258\nnrows 257\nNODATA_value nan\n"
  row = "nan ".repeat(257) + "nan\n"
  with_tool(() => {
    _ = pack_ok("out", header + row.repeat(256) + "nan ".repeat(257) + "0\n")
    result = run_command("unpack out - --no-data 0")
    expect CommandResult { ..result, stdout: "" } == clash(257, 258, 0)
    expect result.stdout == (header + row.repeat(256)).replace("nan", "0")
  })
}

test "--no-data says so if a grid was packed with no number for holes" with scenarios {
  text = "ncols 4\nnrows 2\ncellsize 0.5\n41400 41410 41420 41430\n41000 41000 0 -35\n"
  (options, grid) = each(("", copy text.bytes), (" --columns 5 --rows 4", small_raw))
  with_tool(() => {
    expect pack_ok("out{options}", grid).contains("0 missing")
    expect run_command("unpack out back --no-data -32768") == CommandResult { stderr: no_number }
    expect bytes_of("back") == grid
  })
}

test "a text grid without NODATA_value ignores --no-data, even if a height has it" with scenarios {
  text = "ncols 2\nnrows 1\n-9999 0\n"
  with_tool(() => {
    _ = pack_ok("out", text)
    expect run_command("unpack out - --no-data -9999")
      == CommandResult { stdout: text, stderr: no_number }
  })
}

// The same three cells. The middle one is a hole if the grid is marked.
table Packing | options: Str                            | header: Str?              | is_marked: Bool {
  raw         | " --columns 3 --rows 1"                 | none                      | false
  raw_number  | " --columns 3 --rows 1 --no-data -9999" | none                      | true
  text        | ""                                      | ""                        | false
  text_number | ""                                      | "NODATA_value -9999\n"    | true
  text_marker | ""                                      | "NODATA_value -9.999e3\n" | true
}

fn Packing.pack_as(self, arguments: Str) {
  grid = if @header is some(line) {
    concat(["ncols 3\nnrows 1\n{line}41400 -9999 41410\n"])
  } else {
    raw_grid.to_bytes([41400, -9999, 41410])
  }

  _ = pack_ok("{arguments}{@options}", grid)
}

test "a successful --no-data either renumbers the holes, or says that it didn't" with scenarios {
  (packing, base) = (each(Packing.all), each(Packing.all))
  with_tool(() => {
    base.pack_as("base")
    packing.pack_as("out --base base")
    expect run_command("unpack out plain --base base") == CommandResult {}

    result = run_command("unpack out back --base base --no-data 7")
    is_unchanged = bytes_of("back") == bytes_of("plain")
    expect is_unchanged == not packing.is_marked
    expect result == CommandResult { stderr: if is_unchanged { no_number } else { "" } }

    // A run that fails at its very end has only its failure to tell.
    failed = run_command("unpack - failed --base base --no-data 7", input: bytes_of("out") + [0])
    expect failed.exit_code == 1 and failed.stderr.lines().size == 1
  })
}
