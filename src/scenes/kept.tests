// Archives that earlier releases packed. Never pack them again: if one stops unpacking, so do the
// archives that people have kept.
import crc
import server/scenarios { CommandResult, run_command, write_file }
import ../main { bytes_of, pack_ok, with_tool }

// The first release packed these three. The first is a text grid with CR LF, water, holes and an
// island. One full tile is in flood order, and three smaller ones are in row order.
const kept_river: [u8] = embed "../../test/kept/river.tpu"

// A raw grid in flood order, with ties both in the frontier's highest queues and above them.
const kept_shaft: [u8] = embed "../../test/kept/shaft.tpu"

// A raw grid in row order, with jumps of every width, and 0 for its holes.
const kept_extremes: [u8] = embed "../../test/kept/extremes.tpu"

// The first release with markers packed this text grid. Its heights include -9999 and -2147483647.
const kept_marked: [u8] = embed "../../test/kept/marked.tpu"

// The first release with bases packed this against kept_river. Holes have come and gone. Three
// tiles use the base, in both orders, and one doesn't.
const kept_silted: [u8] = embed "../../test/kept/silted.tpu"

// The last release that matched a marker by spelling alone packed this. It has -9999 as a height,
// though its marker is -9.999e+03.
const kept_spelled: [u8] = embed "../../test/kept/spelled.tpu"

// The same release packed these, whose headers are now refused. Only the second has a hole.
const kept_misplaced: [u8] = embed "../../test/kept/misplaced.tpu"
const kept_misplaced_marked: [u8] = embed "../../test/kept/misplaced_marked.tpu"

// Takes the size and the checksum of the file that was packed.
fn expect_to_unpack(kept: [u8], size: Size, checksum: u32, options: Str = "") {
  write_file("kept", kept)
  expect run_command("unpack kept back --force{options}") == CommandResult {}
  restored = bytes_of("back")
  expect (restored.size, crc.crc32(0, restored)) == (size, checksum)
}

test "archives from the first release still unpack" with scenarios {
  with_tool(() => {
    expect_to_unpack(kept_river, 421_552, 0x389BDBA3)
    expect_to_unpack(kept_shaft, 16_384, 0x526C3291)
    expect_to_unpack(kept_extremes, 1_536, 0x2FE7AC87)
  })
}

test "the first archive with a marker still unpacks" with scenarios {
  with_tool(() => expect_to_unpack(kept_marked, 2_527, 0x604F1405))
}

test "the first archive with a base still unpacks" with scenarios {
  with_tool(() => {
    write_file("river", kept_river)
    expect_to_unpack(kept_silted, 407_039, 0x811496E8, " --base river")
  })
}

test "an archive that has its marker's value as a height unpacks as it did, and is the same base"
    with scenarios {
  text = "ncols 4\nnrows 1\nNODATA_value -9.999e+03\n41400 -9999 41410 -9.999e+03\n"
  with_tool(() => {
    write_file("kept", kept_spelled)
    expect run_command("unpack kept -") == CommandResult { stdout: text }
    renumbered = text.replace("-9.999e+03", "-32768")
    expect run_command("unpack kept - --no-data -32768") == CommandResult { stdout: renumbered }

    _ = pack_ok("later --base kept", text)
    _ = pack_ok("again", renumbered)
    for base in ["kept", "again"] {
      expect run_command("unpack later - --base {base}")
        == CommandResult { stdout: text.replace("-9999", "-9.999e+03") }
    }
  })
}

test "an archive with a misplaced NODATA_value unpacks as it did, and serves as a base"
    with scenarios {
  header = "ncols 3\nnrows 1\ncellsize 1 NODATA_value -9999\n"
  (kept, text) = each(
    (kept_misplaced, "{header}41400 -9999 41410\n"),
    (kept_misplaced_marked, "{header}NODATA_value nan\n41400 -9999 nan\n"),
  )

  later = "ncols 3\nnrows 1\nNODATA_value -9999\n41401 -9999 41410\n"
  with_tool(() => {
    write_file("kept", kept)
    expect run_command("unpack kept -") == CommandResult { stdout: text }
    expect run_command("unpack kept - --no-data 7").stdout == text.replace("nan", "7")
    _ = pack_ok("later --base kept", later)
    expect run_command("unpack later - --base kept") == CommandResult { stdout: later }
  })
}

test "every kept archive can serve as a base" with scenarios {
  (kept, options) = each(
    (kept_river, ""),
    (kept_shaft, " --columns 64 --rows 64"),
    (kept_extremes, " --columns 32 --rows 12 --no-data 0"),
    (kept_marked, ""),
    (kept_silted, ""),
    (kept_spelled, ""),
    (kept_misplaced, ""),
    (kept_misplaced_marked, ""),
  )

  // Only kept_silted needs the river, and the others ignore it.
  bases = "--base river --base kept"
  with_tool(() => {
    write_file("river", kept_river)
    write_file("kept", kept)
    expect run_command("unpack kept grid --base river") == CommandResult {}

    // This mends the headers that today's `pack` would refuse, or take to mean other holes.
    grid = bytes_of("grid")
      .replace("cellsize 1 NODATA_value -9999", "cellsize 1")
      .replace("-9.999e+03", "nan")
    expect not pack_ok("out {bases}{options}", grid).contains(", 0 from the base")
    expect run_command("unpack out back {bases}") == CommandResult {}
    expect bytes_of("back") == grid

    // An archive of one row is nearly all header, so no base can halve it.
    if not grid.contains("nrows 1\n") { expect bytes_of("out").size < kept.size / 2 }
  })
}

test "an old archive's grid, with another number for holes, is still the same base" with scenarios {
  with_tool(() => {
    write_file("river", kept_river)
    write_file("silted", kept_silted)
    expect run_command("unpack river grid --no-data -1234567") == CommandResult {}
    expect bytes_of("grid").contains(" -1234567 -1234567 ")
    _ = pack_ok("again", bytes_of("grid"))
    expect run_command("check silted --base again").exit_code == 0
  })
}
