// These tests run the real main on a simulated machine.
import crc
import file_details
import sim
import tasks
import server/scenarios {
  CommandResult, check_all_or_nothing, main_host, read_file_bytes, run_command, write_file,
}
import ./raw_grid
import ./terrain { hole, resurveyed, rugged, tile_of, valley }

pub const small_raw = valley(5, 4).bytes()

pub const small_text =
  "ncols 3\nnrows 2\ncellsize 0.5\nNODATA_value -9999\n41400 41400 -9999\n-5 0 7\n"

pub fn with_tool(scene: fn()) {
  scenarios.run(main, autostart: false, files: [("small.raw", small_raw)], scene)
}

pub fn refused(exit_code: Int, message: Str) -> CommandResult {
  CommandResult { exit_code, stderr: "uphill: {message}\n" }
}

// Packs a grid from standard input, and returns the report.
pub fn pack_ok(arguments: Str, grid: [u8]) -> Text {
  result = run_command("pack - {arguments}", input: grid)
  expect result.exit_code == 0 and result.stdout == ""
  result.stderr
}

pub fn bytes_of(name: Str) -> List<u8> { read_file_bytes(name) else panic("it was just written") }

test "a damaged archive fails its check, and unpacks to nothing" with scenarios {
  with_tool(() => {
    _ = pack_ok("out --columns 5 --rows 4 --no-data -9999", small_raw)
    expect run_command("check out") == CommandResult { stdout: "ok: 5 x 4 cells\n" }

    var bytes = bytes_of("out")
    expect run_command("check -", input: bytes[..40]) == refused(1, "the archive is cut short")
    expect run_command("check -", input: bytes + [0]).exit_code == 1
    expect run_command("unpack - back", input: bytes + [0]).exit_code == 1

    bytes[bytes.size - 10] ^= 1
    write_file("out", bytes)
    expect run_command("check out") == refused(1, "the tile at byte 23 is damaged")
    expect run_command("unpack out back") == refused(1, "the tile at byte 23 is damaged")
    expect run_command("unpack small.raw back") == refused(1, "this isn't an uphill archive")
    expect read_file_bytes("back") is none
  })
}

test "mistakes on the command line exit with 2" with scenarios {
  with_tool(() => {
    expect run_command("unpack x y") == refused(2, "\"x\": no such file or folder")
    expect run_command("pack small.raw ./small.raw --columns 5 --rows 4{each("", " --force")}")
      == refused(2, "the output would replace the input")
    expect run_command("pack small.raw out --columns 0 --rows 4").exit_code == 2
    expect run_command("pack small.raw out --columns 5").exit_code == 2
    expect run_command("pack small.raw out --no-data 0").exit_code == 2
  })
}

test "whatever fails, an output is the old file or the whole new one" with scenarios {
  command = each(
    "pack small.raw out --columns 5 --rows 4 --no-data -9999",
    "unpack packed out",
    "pack small.raw out --columns 4 --rows 5 --base packed",
    "unpack based out --base packed",
  )

  with_tool(() => {
    _ = pack_ok("packed --columns 4 --rows 5", small_raw)
    _ = pack_ok("based --columns 4 --rows 5 --base packed", small_raw)
    write_file("out", "old")
    check_all_or_nothing("{command} --force")
  })
}

fn output_for(command: Str, input: [u8]) -> List<u8> {
  write_file("in", input)
  expect run_command("{command} in out --force").exit_code == 0
  bytes_of("out")
}

// Writes over a file just before each of a command's file operations in turn. Returns each run's
// result, and what's in its output afterward.
fn runs_with_change(
  command: Str,
  name: Str,
  before: [u8],
  after: [u8],
) -> List<(CommandResult, List<u8>)> {
  var runs = List<(CommandResult, List<u8>)>()
  loop {
    write_file(name, before)
    write_file("out", "old")
    _ = tasks.sleep(1s)  // so that the file's time changes
    (result, change) = sim.pause_at_file_operation(
      runs.size + 1,
      1m,
      () => run_command(command),
      _ => write_file(name, after),
    )

    runs.push((result, bytes_of("out")))
    if change is none { return runs }
  }
}

// Returns the results of the runs that were refused.
fn expect_no_mixture(command: Str, before: [u8], after: [u8]) -> List<CommandResult> {
  whole_outputs = [output_for(command, before), output_for(command, after)]
  runs = runs_with_change("{command} in out --force", "in", before, after)
  var refusals = List<CommandResult>()
  for (result, output) in runs {
    if result.exit_code == 0 {
      expect whole_outputs.has(output)
    } else {
      expect result.exit_code is 1 | 2 and output == "old".bytes
      refusals.push(result)
    }
  }

  expect 0 < refusals.size < runs.size
  refusals
}

const changed = refused(2, "\"in\": it changed while it was being packed")

// Its two cells are too far apart to be read in one go.
fn long_text(height: Int) -> List<u8> {
  concat(["ncols 1\nnrows 2\n{height}", " ".repeat(300_000), "{height}\n"])
}

test "whenever a grid changes, its archive is of the old one or the new one" with scenarios {
  // The file keeps its size, shrinks or grows.
  height = each(200, 2, 20_000)
  with_tool(() => {
    for refusal in expect_no_mixture("pack", long_text(100), long_text(height)) {
      expect refusal == changed
    }
  })
}

test "a grid that's made bad during a pack is refused for changing" with scenarios {
  before = long_text(100)
  after = each(before.replace("ncols", "NULLS"), before.replace("100\n", "1.5\n"))
  with_tool(() => {
    // A change that leaves a good grid shows which runs should notice one.
    command = "pack in out --force"
    if_good = runs_with_change(command, "in", before, long_text(200)).map(run => run.0 == changed)
    expect runs_with_change(command, "in", before, after).map(run => run.0 == changed) == if_good
  })
}

test "whenever an archive changes, it unpacks to the old grid or the new one" with scenarios {
  pack_noise = "pack --columns 512 --rows 4"
  noise = List.filled_by(2 * 8192, at => u8.wrap(crc.crc32(0, "{at}")))
  with_tool(() => {
    (before, after) = (output_for(pack_noise, noise[..8192]), output_for(pack_noise, noise[8192..]))
    _ = expect_no_mixture("unpack", before, after)
  })
}

// Three tiles of 256 x 2. Its archive is too long to be read in one go.
fn noisy_grid(seed: Int) -> List<u8> {
  List.filled_by(4 * 768 * 2, at => u8.wrap(crc.crc32(0, "{seed} {at * at}")))
}

type Replacement = nothing | shorter | similar | longer

test "whenever an archive or a base is written over, no other fault is blamed" with scenarios {
  (raw, bases) = ("--columns 768 --rows 2", ["", " --base a", " --base a --base b"])
  command = each(
    "check c{bases[2]}",
    "unpack c out --force{bases[2]}",
    "pack grid out --force {raw}{bases[2]} --base c",
  )

  (year, replacement) = (each(0..3), each(Replacement.all))
  names = ["a", "b", "c"]
  with_tool(() => {
    for at, name in names { _ = pack_ok("{name} {raw}{bases[at]}", noisy_grid(at)) }
    write_file("grid", noisy_grid(3))
    match replacement {
      :nothing => write_file("new", "")
      :shorter => _ = pack_ok("new {raw}", List.filled(4 * 768 * 2, u8(0)))
      :similar => _ = pack_ok("new {raw}{bases[year]}", noisy_grid(4))
      :longer => _ = pack_ok("new --columns 768 --rows 4", noisy_grid(4) + noisy_grid(5))
    }

    // The change comes first in time to be missed, then during the reading, and then too late.
    runs = runs_with_change(command, names[year], bytes_of(names[year]), bytes_of("new"))
    var outcomes = copy runs
    outcomes.dedup()
    refusal = refused(2, "\"{names[year]}\": it changed while it was being read")
    expect outcomes.last()?.0.exit_code == 0
    expect outcomes.filter(run => run != outcomes[0] and run != outcomes.last())
      == [(refusal, copy "old".bytes)]
  })
}

// What's read is then a whole archive, which passes its own checksums.
test "a base that's written over with one that begins the same way has changed" with scenarios {
  raw = "--columns 768 --rows 2"
  var other = noisy_grid(0)
  other[other.size - 4] ^= 1
  with_tool(() => {
    _ = pack_ok("base {raw}", noisy_grid(0))
    _ = pack_ok("new {raw}", other)
    _ = pack_ok("later {raw} --base base", noisy_grid(1))
    runs = runs_with_change("check later --base base", "base", bytes_of("base"), bytes_of("new"))
    var results = runs.map(run => run.0)
    results.dedup()
    expect results == [
      wrong_base("base"),
      refused(2, "\"base\": it changed while it was being read"),
      CommandResult { stdout: "ok: 768 x 2 cells\n" },
    ]
  })
}

const survey_2025 = "ncols 4\nnrows 3\ncellsize 0.5\nNODATA_value -9999\n"
  + "41400 41410 -9999 -9999\n41000 41000 41395 2147483647\n-2147483648 9999 0 41402\n"

const survey_2026 = "ncols 4\nnrows 3\ncellsize 0.5\nNODATA_value 0\n"
  + "41403 41410 41420 0\n41120 41120 0 -2147483648\n2147483647 -9999 -9999 41402\n"

const survey_2027 = "ncols 4\r\nnrows 3\r\nNODATA_value NaN\r\n"
  + "41403.0 nan 41419 0\r\n41090 41090 nan 2147483647\r\n-1 -9999 0 41402"

const both_bases = "--base 2025.tpu --base 2026.tpu"
const checked = CommandResult { stdout: "ok: 4 x 3 cells\n" }

fn with_three_years(scene: fn()) {
  with_tool(() => {
    expect pack_ok("2025.tpu", survey_2025).contains("2 missing")
    expect pack_ok("2026.tpu --base 2025.tpu", survey_2026).contains("alone")
    expect pack_ok("2027.tpu {both_bases}", survey_2027).contains("from the base")
    scene()
  })
}

fn wrong_base(name: Str) -> CommandResult {
  refused(1, "\"{name}\": wrong base: its heights or holes aren't those that were packed against")
}

fn missing_base(name: Str) -> CommandResult {
  refused(
    1,
    "a base is missing. It was named \"{name}\" at packing, and goes before any other --base",
  )
}

test "each year is restored with its bases" with scenarios {
  restored = "ncols 4\r\nnrows 3\r\nNODATA_value NaN\r\n"
    + "41403 NaN 41419 0\r\n41090 41090 NaN 2147483647\r\n-1 -9999 0 41402\r\n"
  with_three_years(() => {
    expect run_command("unpack 2027.tpu - {both_bases}") == CommandResult { stdout: restored }
    expect run_command("unpack 2026.tpu - --base 2025.tpu") == CommandResult { stdout: survey_2026 }
    expect run_command("check 2027.tpu {both_bases}") == checked
  })
}

test "a missing or wrong base is named" with scenarios {
  with_three_years(() => {
    expect run_command("check 2027.tpu") == missing_base("2026.tpu")
    expect run_command("check 2027.tpu --base 2026.tpu") == missing_base("2025.tpu")
    expect run_command("pack - out --base 2026.tpu", input: survey_2027) == missing_base("2025.tpu")
    expect run_command("check 2027.tpu --base 2025.tpu") == wrong_base("2025.tpu")
    expect run_command("check 2027.tpu --base 2026.tpu --base 2025.tpu") == wrong_base("2025.tpu")

    // It's the base's own base that's wrong.
    _ = pack_ok("other.tpu", survey_2025.replace("41402", "41403"))
    bases = "--base other.tpu --base 2026.tpu"
    expect run_command("unpack 2027.tpu out {bases}") == wrong_base("other.tpu")
    expect run_command("pack - out {bases}", input: survey_2027) == wrong_base("other.tpu")
    expect read_file_bytes("out") is none
  })
}

test "a missing base is named without its folders" with scenarios {
  with_three_years(() => {
    write_file("old/rivière.tpu", bytes_of("2025.tpu"))
    _ = pack_ok("out --base ./old/rivière.tpu", survey_2026)
    expect run_command("check out") == missing_base("rivière.tpu")
  })
}

test "a base may be packed again by itself, as text or raw, with any number for holes"
    with scenarios {
  raw = raw_grid.to_bytes([
    41403, 41410, 41420, 5, 41120, 41120, 5, -2147483648, 2147483647, -9999, -9999, 41402,
  ])

  with_three_years(() => {
    expect pack_ok("again.tpu", survey_2026).contains("2 missing")
    expect run_command("check 2027.tpu --base 2025.tpu --base again.tpu") == checked

    _ = pack_ok("raw.tpu --columns 4 --rows 3 --no-data 5", raw)
    expect run_command("check 2027.tpu --base raw.tpu") == checked

    // Its holes have become heights.
    _ = pack_ok("raw.tpu --columns 4 --rows 3 --force", raw)
    expect run_command("check 2027.tpu --base raw.tpu") == wrong_base("raw.tpu")
  })
}

test "a base that isn't needed is ignored, whatever it is" with scenarios {
  extra = "--base nowhere --base small.raw"
  with_three_years(() => {
    expect run_command("check 2025.tpu {extra}") == checked
    expect run_command("check 2027.tpu {extra} {both_bases}") == checked
    _ = pack_ok("out {extra} --base 2025.tpu", survey_2026)
    expect bytes_of("out") == bytes_of("2026.tpu")
    expect run_command("check out --base nowhere")
      == refused(2, "\"nowhere\": no such file or folder")
  })
}

test "an output never replaces a base, even one that's ignored" with scenarios {
  with_three_years(() => {
    write_file("spare", "old")
    for base in ["spare", "2025.tpu", "2026.tpu"] {
      before = bytes_of(base)
      for command in ["pack -", "unpack 2027.tpu", "pack --force -", "unpack --force 2027.tpu"] {
        expect run_command("{command} ./{base} --base spare {both_bases}", input: survey_2027)
          == refused(2, "the output would replace a base")
      }

      expect bytes_of(base) == before
    }
  })
}

test "a base of another size is refused with both sizes" with scenarios {
  (columns, rows) = each((3, 4), (4, 2), (5, 3))
  refusal = refused(1, "\"odd\": wrong base: it has {columns} x {rows} cells, not 4 x 3")
  with_three_years(() => {
    _ = pack_ok("odd --columns {columns} --rows {rows}", small_raw[..4 * columns * rows])
    expect run_command("pack - out --base odd", input: survey_2026) == refusal
    expect run_command("unpack 2026.tpu out --base odd") == refusal
    expect run_command("check 2027.tpu --base odd --base 2026.tpu") == refusal
  })
}

test "there can be 50 bases, but not 51, and none can be -" with scenarios {
  with_tool(() => {
    var bases = ""
    for year in 0..=50 {
      _ = pack_ok("{year}{bases}", survey_2025.replace("41410", "{year}"))
      if year < 50 { bases.add(" --base {year}") }
    }

    expect run_command("unpack 50 -{bases}").stdout == survey_2025.replace("41410", "50")
    for command in ["pack - out", "unpack 0 out", "check 0"] {
      for wrong in ["{bases} --base 50", " --base -", " --base=- --base 0"] {
        expect run_command("{command}{wrong}", input: survey_2025).exit_code == 2
      }
    }
  })
}

fn occupied(name: Str) -> CommandResult {
  refused(2, "\"{name}\": it isn't empty. To replace it, give --force")
}

test "a slip replaces neither an earlier year's archive nor a survey" with scenarios {
  (command, name) = each(
    ("pack 2026.asc", "2025.tpu"),
    ("pack 2025.asc", "2026.asc"),
    ("unpack 2025.tpu", "2026.asc"),
  )

  with_three_years(() => {
    write_file("2025.asc", survey_2025)
    write_file("2026.asc", survey_2026)
    before = bytes_of(name)
    expect run_command("{command} {name}") == occupied(name)
    expect bytes_of(name) == before
  })
}

// A name that a command may be given, and the file that it leads to.
table Place   | file: Str {
  grid        | "grid"
  archive     | "archive"
  one_byte    | "one_byte"
  empty       | "empty"
  unused      | "unused"
  link        | "archive"
  second_link | "archive"
  hard_link   | "grid"
  broken_link | "unused"
}

fn fill_places() {
  write_file("grid", small_text)
  _ = pack_ok("archive", survey_2025)
  write_file("one_byte", "\n")
  write_file("empty", "")
  main_host().run_function(() => {
    file_details.make_symlink("archive", "link")
    file_details.make_symlink("link", "second_link")
    file_details.make_hard_link("grid", "hard_link")
    file_details.make_symlink("unused", "broken_link")
  })
}

fn contents_at(place: Place) -> List<u8> { read_file_bytes(place.file) else [] }

type Verb = pack | unpack

test "whatever is run without --force, a file that has anything in it keeps it" (
  runs: [(Verb, Place, Place); 4],
) with scenarios {
  with_tool(() => {
    fill_places()
    for (verb, from, to) in runs {
      before = Place.all.map(contents_at)
      result = run_command("{verb.name} {from.name} {to.name}")
      for at, place in Place.all {
        if not before[at].is_empty() { expect contents_at(place) == before[at] }
      }

      if before[Int(to)].is_empty() {
        expect not result.stderr.contains("--force")
      } else if from.file != to.file and read_file_bytes(from.file) is not none {
        expect result == occupied(to.name)
      }
    }
  })
}

test "an empty file or a free name is written, and with --force so is any other" with scenarios {
  (to, force) = (each(Place.all), each("", " --force"))
  (command, input) = each(("pack", "text"), ("unpack", "packed"))
  with_tool(() => {
    fill_places()
    write_file("text", survey_2026)
    _ = pack_ok("packed", survey_2026)
    is_allowed = force != "" or contents_at(to).is_empty()
    result = run_command("{command} {input} {to.name}{force}")
    if is_allowed {
      // A hard link gets a file of its own.
      written = bytes_of(if to is :hard_link { to.name } else { to.file })
      expect result.exit_code == 0
      expect written == bytes_of(if command == "pack" { "packed" } else { "text" })
    } else {
      expect result == occupied(to.name)
    }
  })
}

test "an output is refused before the input or a base is read" with scenarios {
  with_tool(() => {
    write_file("out", "old")
    expect run_command("{each("pack", "unpack")} small.raw out --base nowhere") == occupied("out")
  })
}
