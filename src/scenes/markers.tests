// Text grids whose holes are a marker, as in a floating-point export.
import server/scenarios { CommandResult, read_file_bytes, run_command, write_file }
import ../main { pack_ok, refused, with_tool }

test "a floating-point export is restored, with its holes spelled as in its header" with scenarios {
  huge = "-3.4028234663852886e+38"
  float_header = "ncols 3\nnrows 2\nxllcorner 402000\nyllcorner 310000\ncellsize 0.5\n"
  (header, cells, restored, report) = each(
    (
      "{float_header}NODATA_value {huge}\n",
      "{huge} 41400.0 41410\n41395 41402 -3.4028234663852886E+38\n",
      "{huge} 41400 41410\n41395 41402 {huge}\n",
      "cells      3 x 2, 2 missing\n",
    ),
    (
      "ncols 4\r\nnrows 2\r\nNODATA_value  NaN\r\n",
      "nan -9999 0 -nan\r\n2147483647 NAN -2147483647 454",
      "NaN -9999 0 NaN\r\n2147483647 NaN -2147483647 454\r\n",
      "cells      4 x 2, 3 missing\n",
    ),
  )

  with_tool(() => {
    expect pack_ok("out", header + cells).starts_with(report)
    expect run_command("check out").exit_code == 0
    expect run_command("unpack out -") == CommandResult { stdout: header + restored }
  })
}

test "a cell that equals the marker's value is a hole, and never ground" with scenarios {
  header = "ncols 4\nnrows 2\nNODATA_value -9.999e+03\n"
  cells = "41400 -9999 41410 -9.999E+03\n-9999.0 9999 -9998 -999\n"
  restored = header + "41400 -9.999e+03 41410 -9.999e+03\n-9.999e+03 9999 -9998 -999\n"
  with_tool(() => {
    write_file("2025.tpu", "old")
    expect pack_ok("2025.tpu --force", header + cells).contains("3 missing")
    expect run_command("unpack 2025.tpu -") == CommandResult { stdout: restored }
    expect run_command("unpack 2025.tpu - --no-data -32768")
      == CommandResult { stdout: restored.replace("-9.999e+03", "-32768") }
  })
}

test "a cell that's neither a height nor the header's marker is refused" with scenarios {
  not_whole = "isn't a whole number of millimeters that fits in 32 bits"
  (text, message) = each(
    (
      "ncols 2\nnrows 2\nNODATA_value -3.4028235e+38\n-3.4028235e+38 41400\n-3.4028235e38 41410\n",
      "row 2, column 1 {not_whole}",
    ),
    (
      "ncols 3\nnrows 1\nNODATA_value -inf\n-inf 41400 -2147483648\n",
      "row 1, column 3 is -2147483648, which can't be a height with this NODATA_value",
    ),
    (
      "ncols 3\nnrows 1\nNODATA_value -9999\n-2147483648 nan -9999\n",
      "row 1, column 2 {not_whole}",
    ),
    (
      "ncols 2\nnrows 1\nNODATA_value none\n41400 none\n",
      "NODATA_value has to be a decimal number, nan or inf, of at most 64 characters",
    ),
  )

  with_tool(() => {
    expect run_command("pack - out", input: text) == refused(1, message)
    expect read_file_bytes("out") is none
  })
}
