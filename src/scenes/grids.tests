// Raw and text grids: what's restored, and what's refused.
import server/scenarios { CommandResult, read_file_bytes, run_command, write_file }
import ../main { bytes_of, pack_ok, refused, small_text, with_tool }
import ../raw_grid

test "a raw grid is restored, whatever its edges cut off" with scenarios {
  (columns, rows) = each((1, 1), (256, 2), (257, 3), (2, 256), (3, 513), (258, 257))
  bytes = raw_grid.to_bytes(List.filled_by(columns * rows, at => i32(at * 7 % 10_007 - 9999)))
  with_tool(() => {
    write_file("in", bytes)
    expect run_command("pack in out --columns {columns} --rows {rows} --no-data -9999").exit_code
      == 0
    expect run_command("unpack out back") == CommandResult {}
    expect bytes_of("back") == bytes
  })
}

test "a raw grid of the wrong size is refused, and the old archive is kept" with scenarios {
  with_tool(() => {
    write_file("out", "old")
    expect run_command("pack small.raw out --columns 5 --rows 5 --force")
      == refused(1, "there are too few cells for 5 x 5")
    expect run_command("pack small.raw out --columns 5 --rows 3 --force")
      == refused(1, "there's more after the 5 x 3 cells")
    expect bytes_of("out") == "old".bytes
  })
}

test "a text grid is restored" with scenarios {
  text = each(small_text, "NCOLS 2\r\nNROWS 2\r\n-2147483648 2147483647\r\n-9999 0\r\n")
  with_tool(() => {
    _ = pack_ok("out", text)
    expect run_command("unpack out -") == CommandResult { stdout: text }
  })
}

test "a text grid keeps its heights, but not its spacing" with scenarios {
  with_tool(() => {
    _ = pack_ok("out", "ncols  2\nnrows  2\n +1.0\t02\n\n3\n4")
    expect run_command("unpack out -").stdout == "ncols  2\nnrows  2\n1 2\n3 4\n"
  })
}

test "a text grid that would lose something is refused" with scenarios {
  with_tool(() => {
    expect run_command("pack - out", input: small_text.replace("-5", "41.4"))
      == refused(1, "row 2, column 1 isn't a whole number of millimeters that fits in 32 bits")
    expect run_command("pack small.raw out")
      == refused(1, "this isn't an ESRI ASCII grid. For a raw grid, give --columns and --rows")
    expect read_file_bytes("out") is none
  })
}

test "a NODATA_value that shares its line is refused, and never ignored" with scenarios {
  text = each(
    "ncols 3\nnrows 1\ncellsize 1 NODATA_value -9999\n41400 -9999 41410\n",
    "ncols 3\nnrows 1\ncellsize 1\rNODATA_value -9999\n41400 -9999 41410\n",
    "ncols 2\rnrows 1\rNODATA_value -9999\r41400 -9999\r",
  )

  with_tool(() => {
    expect run_command("pack - out", input: text) == refused(1, "NODATA_value needs its own line")
    expect read_file_bytes("out") is none
  })
}
