// The command line: uphill pack, unpack and check.
import cli
import io
import sockets
import ./archive
import ./ascii_grid
import ./chain { BadBase, Base, Chain }
import ./grid { Grid, Length, NoData }
import ./grid_file
import ./input { Changed, Input, is_base_harmed_by }
import ./interruption { Interrupted }
import ./output { Occupied, expect_vacant }
import ./packing
import ./renumbering { Clash }

// Packs grids of heights in whole millimeters, without loss. A file can be -, for a pipe.
type Command =
  // pack a grid, and report the savings
  | pack(grid: cli.FileOrDash, archive: cli.FileOrDash, PackOptions)
  | unpack(archive: cli.FileOrDash, grid: cli.FileOrDash, UnpackOptions)  // restore a grid
  | check(archive: cli.FileOrDash, BaseOptions)  // test that an archive restores what was packed

type Bases = List<cli.File> where it.size <= 50, "can be given at most 50 times"

data BaseOptions {
  base: Bases,  // the archive's base. If that needs one too, give each, oldest first
}

data UnpackOptions {
  no_data: i32?,  // write this whole number for each missing cell. It's refused if a height has it
  base: Bases,    // the archive's base. If that needs one too, give each, oldest first
  force: Bool,    // replace GRID even if it isn't empty
}

data PackOptions {
  columns: Length?,  // read a raw grid of little-endian 32-bit heights, this wide
  rows: Length?,  // and this tall. Without these, GRID is an ESRI ASCII grid
  no_data: i32?,  // the number that stands for a missing cell in a raw grid
  base: Bases,  // an earlier archive to pack against. If that needs a base, give each, oldest first
  force: Bool,  // replace ARCHIVE even if it isn't empty
}
  where (columns is none) == (rows is none), "--columns and --rows go together",
    no_data is none or columns is not none, "--no-data is only for a raw grid"

Command is cli.Cli

type SameFile = input | base

// Opens the input, unless the output would replace it, a base, or without `force` any file that
// isn't empty. No path means standard output.
fn open_input(from: cli.FileOrDash, bases: [Path], output: Path?, force: Bool = false) -> Input {
  input = Input.open(from.path())
  if input.is_harmed_by(output) { fail SameFile.input }
  if bases.any(base => is_base_harmed_by(base, output)) { fail SameFile.base }
  if not force { expect_vacant(output) }
  input
}

fn open_grid(take input: io.Reader, options: PackOptions) -> grid_file.Reader {
  (some(columns), some(rows)) =
    (options.columns, options.rows) else return grid_file.open_text(input)

  no_data = options.no_data.map(cell => NoData.number(cell))
  grid_file.open_raw(input, Grid { columns, rows, no_data })
}

fn pack(from: cli.FileOrDash, to: cli.FileOrDash, options: PackOptions) {
  bases = options.base.map(file => file.path())
  input = open_input(from, bases, to.path(), options.force)
  var report = ""
  {
    var source = open_grid(input.reader(), options), base = Base.open_last(bases, source.grid)
    io.save_or_print(to.path(), add => {
      savings = packing.pack(edit source, edit base, bytes => {
        // A grid has no checksum, so nothing else would notice if it became a mixture of two.
        input.expect_unchanged(:packed)
        add(bytes)
      })

      report = savings.report()
    })
  } catch failure {
    // A change may first show as a bad grid, or as `busy`, which means that a read fell short. It
    // isn't blamed for any other failure, such as a missing base or a full disk.
    if failure is ascii_grid.BadHeader(_) | grid_file.BadGrid(_) | io.Error { reason: :busy, .. } {
      input.expect_unchanged(:packed)
    }

    fail failure
  }

  // This goes to standard error, since the archive may be on standard output.
  io.print_error(report)
}

fn unpack(from: cli.FileOrDash, to: cli.FileOrDash, options: UnpackOptions) {
  bases = options.base.map(file => file.path())
  input = open_input(from, bases, to.path(), options.force)
  var source = Chain.open(input, bases)
  io.save_or_print(to.path(), add => packing.unpack(edit source, options.no_data, add))
  if options.no_data is not none and source.grid().no_data is none {
    io.print_error(
      "uphill: the grid was packed with no number for holes, so --no-data changed nothing"
    )
  }
}

fn check(from: cli.FileOrDash, options: BaseOptions) {
  bases = options.base.map(file => file.path())
  input = open_input(from, bases, none)
  var source = Chain.open(input, bases)
  packing.check(edit source)
  io.write_stdout("ok: {source.grid().columns} x {source.grid().rows} cells\n")
}

fn run(command: Command) {
  match command {
    :pack(input, output, options) => pack(input, output, options)
    :unpack(input, output, options) => unpack(input, output, options)
    :check(input, options) => check(input, options)
  }
}

fn run_and_report(command: Command) -> u8 {
  run(command) catch failure {
    return match failure {
      ascii_grid.BadHeader(problem) => io.report(1, "uphill: {problem}")
      grid_file.BadGrid(problem) => io.report(1, "uphill: {problem}")
      archive.Damaged(problem) => io.report(1, "uphill: {problem}")
      BadBase(problem) => io.report(1, "uphill: {problem}")
      Clash(problem) => io.report(1, "uphill: {problem}")
      Interrupted(_) => io.report(2, "uphill: interrupted")
      SameFile(:input) => io.report(2, "uphill: the output would replace the input")
      SameFile(:base) => io.report(2, "uphill: the output would replace a base")
      Occupied(file) => {
        io.report(
          2,
          "uphill: {quoted_line(file.name)}: it isn't empty. To replace it, give --force",
        )
      }
      Changed(file) => {
        io.report(
          2,
          "uphill: {quoted_line(file.name)}: it changed while it was being {file.while_being.name}",
        )
      }
      io.Error(problem) => io.report(2, "uphill: {problem}")
    }
  }

  0
}

fn main() -> u8 {
  command = cli.read<Command>("uphill") catch e { return cli.report(e) }

  // Canceling the work, rather than dying at once, removes the output's unfinished temporary file.
  (code, received) = sockets.until_signal([:int, :term, :hup], 5s, () => run_and_report(command))
  if received is some(signal) { Signals.exit_with_signal(signal) }
  code
}
