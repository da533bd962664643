// A grid, an archive or a base that's written over during a run.
import crc
import sim
import tasks
import server/scenarios { CommandResult, run_command, write_file }
import ../main { bytes_of, pack_ok, refused, with_tool }
import ./bases { wrong_base }

fn output_for(command: Str, input: [u8]) -> List<u8> {
  write_file("in", input)
  expect run_command("{command} in out --force").exit_code == 0
  bytes_of("out")
}

// Writes over a file just before each of a command's file operations in turn. Returns each run's
// result, and what's in its output afterward.
fn runs_with_change(
  command: Str,
  name: Str,
  before: [u8],
  after: [u8],
) -> List<(CommandResult, List<u8>)> {
  var runs = List<(CommandResult, List<u8>)>()
  loop {
    write_file(name, before)
    write_file("out", "old")
    _ = tasks.sleep(1s)  // so that the file's time changes
    (result, change) = sim.pause_at_file_operation(
      runs.size + 1,
      1m,
      () => run_command(command),
      _ => write_file(name, after),
    )

    runs.push((result, bytes_of("out")))
    if change is none { return runs }
  }
}

// Returns the results of the runs that were refused.
fn expect_no_mixture(command: Str, before: [u8], after: [u8]) -> List<CommandResult> {
  whole_outputs = [output_for(command, before), output_for(command, after)]
  runs = runs_with_change("{command} in out --force", "in", before, after)
  var refusals = List<CommandResult>()
  for (result, output) in runs {
    if result.exit_code == 0 {
      expect whole_outputs.has(output)
    } else {
      expect result.exit_code is 1 | 2 and output == "old".bytes
      refusals.push(result)
    }
  }

  expect 0 < refusals.size < runs.size
  refusals
}

const changed = refused(2, "\"in\": it changed while it was being packed")

// Its two cells are too far apart to be read in one go.
fn long_text(height: Int) -> List<u8> {
  concat(["ncols 1\nnrows 2\n{height}", " ".repeat(300_000), "{height}\n"])
}

test "whenever a grid changes, its archive is of the old one or the new one" with scenarios {
  // The file keeps its size, shrinks or grows.
  height = each(200, 2, 20_000)
  with_tool(() => {
    for refusal in expect_no_mixture("pack", long_text(100), long_text(height)) {
      expect refusal == changed
    }
  })
}

test "a grid that's made bad during a pack is refused for changing" with scenarios {
  before = long_text(100)
  after = each(before.replace("ncols", "NULLS"), before.replace("100\n", "1.5\n"))
  with_tool(() => {
    // A change that leaves a good grid shows which runs should notice one.
    command = "pack in out --force"
    if_good = runs_with_change(command, "in", before, long_text(200)).map(run => run.0 == changed)
    expect runs_with_change(command, "in", before, after).map(run => run.0 == changed) == if_good
  })
}

test "a grid's change isn't blamed for a base that can't be opened" with scenarios {
  with_tool(() => {
    // Both grids have the same size, so that no read falls short.
    command = "pack in out --force --base nowhere"
    for (result, _) in runs_with_change(command, "in", long_text(100), long_text(200)) {
      expect result == refused(2, "\"nowhere\": no such file or folder")
    }
  })
}

test "whenever an archive changes, it unpacks to the old grid or the new one" with scenarios {
  pack_noise = "pack --columns 512 --rows 4"
  noise = List.filled_by(2 * 8192, at => u8.wrap(crc.crc32(0, "{at}")))
  with_tool(() => {
    (before, after) = (output_for(pack_noise, noise[..8192]), output_for(pack_noise, noise[8192..]))
    _ = expect_no_mixture("unpack", before, after)
  })
}

// Three tiles of 256 x 2. Its archive is too long to be read in one go.
fn noisy_grid(seed: Int) -> List<u8> {
  List.filled_by(4 * 768 * 2, at => u8.wrap(crc.crc32(0, "{seed} {at * at}")))
}

type Replacement = nothing | shorter | similar | longer

test "whenever an archive or a base is written over, no other fault is blamed" with scenarios {
  (raw, bases) = ("--columns 768 --rows 2", ["", " --base a", " --base a --base b"])
  command = each(
    "check c{bases[2]}",
    "unpack c out --force{bases[2]}",
    "pack grid out --force {raw}{bases[2]} --base c",
  )

  (year, replacement) = (each(0..3), each(Replacement.all))
  names = ["a", "b", "c"]
  with_tool(() => {
    for at, name in names { _ = pack_ok("{name} {raw}{bases[at]}", noisy_grid(at)) }
    write_file("grid", noisy_grid(3))
    match replacement {
      :nothing => write_file("new", "")
      :shorter => _ = pack_ok("new {raw}", List.filled(4 * 768 * 2, u8(0)))
      :similar => _ = pack_ok("new {raw}{bases[year]}", noisy_grid(4))
      :longer => _ = pack_ok("new --columns 768 --rows 4", noisy_grid(4) + noisy_grid(5))
    }

    // The change comes first in time to be missed, then during the reading, and then too late.
    runs = runs_with_change(command, names[year], bytes_of(names[year]), bytes_of("new"))
    var outcomes = copy runs
    outcomes.dedup()
    refusal = refused(2, "\"{names[year]}\": it changed while it was being read")
    expect outcomes.last()?.0.exit_code == 0
    expect outcomes.filter(run => run != outcomes[0] and run != outcomes.last())
      == [(refusal, copy "old".bytes)]
  })
}

// What's read is then a whole archive, which passes its own checksums.
test "a base that's written over with one that begins the same way has changed" with scenarios {
  raw = "--columns 768 --rows 2"
  var other = noisy_grid(0)
  other[other.size - 4] ^= 1
  with_tool(() => {
    _ = pack_ok("base {raw}", noisy_grid(0))
    _ = pack_ok("new {raw}", other)
    _ = pack_ok("later {raw} --base base", noisy_grid(1))
    runs = runs_with_change("check later --base base", "base", bytes_of("base"), bytes_of("new"))
    var results = runs.map(run => run.0)
    results.dedup()
    expect results == [
      wrong_base("base"),
      refused(2, "\"base\": it changed while it was being read"),
      CommandResult { stdout: "ok: 768 x 2 cells\n" },
    ]
  })
}
