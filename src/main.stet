// The command line: uphill pack, unpack and check.
import cli
import io
import sockets
import ./archive { Damaged }
import ./ascii_grid { BadHeader }
import ./chain { BadBase, Base, Chain }
import ./grid { Grid, Length, NoData }
import ./grid_file { BadGrid }
import ./input { Changed, Input }
import ./interruption { Interrupted }
import ./output { BadOutput, expect_harmless }
import ./packing
import ./renumbering { Clash, Renumbering }

// Packs grids of heights in whole millimeters, without loss. A file can be -, for a pipe.
type Command =
  // pack a grid, and report the savings
  | pack(grid: cli.FileOrDash, archive: cli.FileOrDash, PackOptions)
  | unpack(archive: cli.FileOrDash, grid: cli.FileOrDash, UnpackOptions)  // restore a grid
  | check(archive: cli.FileOrDash, BaseOptions)  // test that an archive restores what was packed

type Bases = List<cli.File> where it.size <= 50, "can be given at most 50 times"

data BaseOptions {
  base: Bases,  // the archive's base. If that needs one too, give each, oldest first
}

data UnpackOptions {
  no_data: i32?,  // write this whole number for each missing cell. It's refused if a height has it
  base: Bases,    // the archive's base. If that needs one too, give each, oldest first
  force: Bool,    // replace GRID even if it isn't empty
}

data PackOptions {
  columns: Length?,  // read a raw grid of little-endian 32-bit heights, this wide
  rows: Length?,  // and this tall. Without these, GRID is an ESRI ASCII grid
  no_data: i32?,  // the number that stands for a missing cell in a raw grid
  base: Bases,  // an earlier archive to pack against. If that needs a base, give each, oldest first
  force: Bool,  // replace ARCHIVE even if it isn't empty
}
  where (columns is none) == (rows is none), "--columns and --rows go together",
    no_data is none or columns is not none, "--no-data is only for a raw grid"

Command is cli.Cli

// The files that a command works on. The bases are oldest first, and aren't open yet. No output
// means standard output.
data Files { input: Input, bases: List<Path>, output: Path? }

// Every command begins here, so none reads or writes anything before its output has been accepted.
fn Command.open_files(self) -> Files {
  (from, output, base_files, force): (cli.FileOrDash, Path?, Bases, Bool) = match self {
    :pack(from, to, options) => (from, to.path(), options.base, options.force)
    :unpack(from, to, options) => (from, to.path(), options.base, options.force)
    :check(from, options) => (from, none, options.base, false)
  }

  (input, bases) = (Input.open(from.path()), base_files.map(file => file.path()))
  expect_harmless(output, input, bases, force)
  Files { input, bases, output }
}

fn open_grid(take input: io.Reader, options: PackOptions) -> grid_file.Reader {
  (some(columns), some(rows)) =
    (options.columns, options.rows) else return grid_file.open_text(input)

  no_data = options.no_data.map(cell => NoData.number(cell))
  grid_file.open_raw(input, Grid { columns, rows, no_data })
}

fn pack(files: Files, options: PackOptions) {
  Files { input, bases, output } = files
  var report = ""
  {
    var source = open_grid(input.reader(), options), base = Base.open_last(bases, source.grid)
    io.save_or_print(output, add => {
      savings = packing.pack(edit source, edit base, bytes => {
        // A grid has no checksum, so nothing else would notice if it became a mixture of two.
        input.expect_unchanged(:packed)
        add(bytes)
      })

      report = savings.report()
    })
  } catch failure {
    // A change may first show as a bad grid, or as `busy`, which means that a read fell short. It
    // isn't blamed for any other failure, such as a missing base or a full disk.
    if failure is BadHeader(_) | BadGrid(_) | io.Error { reason: :busy, .. } {
      input.expect_unchanged(:packed)
    }

    fail failure
  }

  // This goes to standard error, since the archive may be on standard output.
  io.print_error(report)
}

fn unpack(take files: Files, options: UnpackOptions) {
  var source = Chain.open(take files.input, files.bases)
  renumbering = Renumbering(source.grid(), options.no_data)
  io.save_or_print(files.output, add => packing.unpack(edit source, renumbering, add))
  if renumbering.warning is some(warning) { io.print_error("uphill: {warning}") }
}

fn check(take files: Files) {
  var source = Chain.open(take files.input, files.bases)
  packing.check(edit source)
  io.write_stdout("ok: {source.grid().columns} x {source.grid().rows} cells\n")
}

fn run(command: Command) {
  files = command.open_files()
  match command {
    :pack(_, _, options) => pack(files, options)
    :unpack(_, _, options) => unpack(files, options)
    :check(_, _) => check(files)
  }
}

fn run_and_report(command: Command) -> u8 {
  run(command) catch failure {
    code: u8 = match failure {
      BadHeader(_) | BadGrid(_) | Damaged(_) | BadBase(_) | Clash(_) => 1
      BadOutput(_) | Changed(_) | Interrupted(_) | io.Error(_) => 2
    }

    return io.report(code, "uphill: {failure}")
  }

  0
}

fn main() -> u8 {
  command = cli.read<Command>("uphill") catch e { return cli.report(e) }

  // Canceling the work, rather than dying at once, removes the output's unfinished temporary file.
  (code, received) = sockets.until_signal([:int, :term, :hup], 5s, () => run_and_report(command))
  if received is some(signal) { Signals.exit_with_signal(signal) }
  code
}
