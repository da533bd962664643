// Packing against bases, and which base is blamed when one won't do.
import server/scenarios { CommandResult, read_file_bytes, run_command, write_file }
import ../main { bytes_of, pack_ok, refused, small_raw, small_text, with_tool }
import ../raw_grid

pub const survey_2025 = "ncols 4\nnrows 3\ncellsize 0.5\nNODATA_value -9999\n"
  + "41400 41410 -9999 -9999\n41000 41000 41395 2147483647\n-2147483648 9999 0 41402\n"

pub const survey_2026 = "ncols 4\nnrows 3\ncellsize 0.5\nNODATA_value 0\n"
  + "41403 41410 41420 0\n41120 41120 0 -2147483648\n2147483647 -9999 -9999 41402\n"

pub const survey_2027 = "ncols 4\r\nnrows 3\r\nNODATA_value NaN\r\n"
  + "41403.0 nan 41419 0\r\n41090 41090 nan 2147483647\r\n-1 -9999 0 41402"

pub const both_bases = "--base 2025.tpu --base 2026.tpu"
const checked = CommandResult { stdout: "ok: 4 x 3 cells\n" }

pub fn with_three_years(scene: fn()) {
  with_tool(() => {
    expect pack_ok("2025.tpu", survey_2025).contains("2 missing")
    expect pack_ok("2026.tpu --base 2025.tpu", survey_2026).contains("alone")
    expect pack_ok("2027.tpu {both_bases}", survey_2027).contains("from the base")
    scene()
  })
}

pub fn wrong_base(name: Str) -> CommandResult {
  refused(1, "\"{name}\": wrong base: its heights or holes aren't those that were packed against")
}

fn missing_base(name: Str) -> CommandResult {
  refused(
    1,
    "a base is missing. It was named \"{name}\" at packing, and goes before any other --base",
  )
}

test "each year is restored with its bases" with scenarios {
  restored = "ncols 4\r\nnrows 3\r\nNODATA_value NaN\r\n"
    + "41403 NaN 41419 0\r\n41090 41090 NaN 2147483647\r\n-1 -9999 0 41402\r\n"
  with_three_years(() => {
    expect run_command("unpack 2027.tpu - {both_bases}") == CommandResult { stdout: restored }
    expect run_command("unpack 2026.tpu - --base 2025.tpu") == CommandResult { stdout: survey_2026 }
    expect run_command("check 2027.tpu {both_bases}") == checked
  })
}

test "a base may be packed again by itself, as text or raw, with any number for holes"
    with scenarios {
  raw = raw_grid.to_bytes([
    41403, 41410, 41420, 5, 41120, 41120, 5, -2147483648, 2147483647, -9999, -9999, 41402,
  ])

  with_three_years(() => {
    expect pack_ok("again.tpu", survey_2026).contains("2 missing")
    expect run_command("check 2027.tpu --base 2025.tpu --base again.tpu") == checked

    _ = pack_ok("raw.tpu --columns 4 --rows 3 --no-data 5", raw)
    expect run_command("check 2027.tpu --base raw.tpu") == checked

    // Its holes have become heights.
    _ = pack_ok("raw.tpu --columns 4 --rows 3 --force", raw)
    expect run_command("check 2027.tpu --base raw.tpu") == wrong_base("raw.tpu")
  })
}

test "a base that isn't needed is ignored, whatever it is" with scenarios {
  extra = "--base nowhere --base small.raw"
  with_three_years(() => {
    expect run_command("check 2025.tpu {extra}") == checked
    expect run_command("check 2027.tpu {extra} {both_bases}") == checked
    _ = pack_ok("out {extra} --base 2025.tpu", survey_2026)
    expect bytes_of("out") == bytes_of("2026.tpu")
    expect run_command("check out --base nowhere")
      == refused(2, "\"nowhere\": no such file or folder")
  })
}

test "there can be 50 bases, but not 51, and none can be -" with scenarios {
  with_tool(() => {
    var bases = ""
    for year in 0..=50 {
      _ = pack_ok("{year}{bases}", survey_2025.replace("41410", "{year}"))
      if year < 50 { bases.add(" --base {year}") }
    }

    expect run_command("unpack 50 -{bases}").stdout == survey_2025.replace("41410", "50")
    for command in ["pack - out", "unpack 0 out", "check 0"] {
      for wrong in ["{bases} --base 50", " --base -", " --base=- --base 0"] {
        expect run_command("{command}{wrong}", input: survey_2025).exit_code == 2
      }
    }
  })
}

test "a missing or wrong base is named" with scenarios {
  with_three_years(() => {
    expect run_command("check 2027.tpu") == missing_base("2026.tpu")
    expect run_command("check 2027.tpu --base 2026.tpu") == missing_base("2025.tpu")
    expect run_command("pack - out --base 2026.tpu", input: survey_2027) == missing_base("2025.tpu")
    expect run_command("check 2027.tpu --base 2025.tpu") == wrong_base("2025.tpu")
    expect run_command("check 2027.tpu --base 2026.tpu --base 2025.tpu") == wrong_base("2025.tpu")

    // It's the base's own base that's wrong.
    _ = pack_ok("other.tpu", survey_2025.replace("41402", "41403"))
    bases = "--base other.tpu --base 2026.tpu"
    expect run_command("unpack 2027.tpu out {bases}") == wrong_base("other.tpu")
    expect run_command("pack - out {bases}", input: survey_2027) == wrong_base("other.tpu")
    expect read_file_bytes("out") is none
  })
}

test "a missing base is named without its folders" with scenarios {
  with_three_years(() => {
    write_file("old/rivière.tpu", bytes_of("2025.tpu"))
    _ = pack_ok("out --base ./old/rivière.tpu", survey_2026)
    expect run_command("check out") == missing_base("rivière.tpu")
  })
}

test "a base of another size is refused with both sizes" with scenarios {
  (columns, rows) = each((3, 4), (4, 2), (5, 3))
  refusal = refused(1, "\"odd\": wrong base: it has {columns} x {rows} cells, not 4 x 3")
  with_three_years(() => {
    _ = pack_ok("odd --columns {columns} --rows {rows}", small_raw[..4 * columns * rows])
    expect run_command("pack - out --base odd", input: survey_2026) == refusal
    expect run_command("unpack 2026.tpu out --base odd") == refusal
    expect run_command("check 2027.tpu --base odd --base 2026.tpu") == refusal
  })
}

test "a base with as many cells in another shape is refused" with scenarios {
  with_tool(() => {
    _ = pack_ok("wide", small_text)
    expect run_command("pack - tall --base wide", input: "ncols 2\nnrows 3\n1 2\n3 4\n5 6\n")
      == refused(1, "\"wide\": wrong base: it has 3 x 2 cells, not 2 x 3")
  })
}
