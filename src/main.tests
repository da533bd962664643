// A scene runs the real main on a simulated machine. The scenes are in scenes/, with a file for
// each subject. This file has the helpers that they share, and the scenes on the command line.
import server/scenarios { CommandResult, read_file_bytes, run_command }
import ./terrain { valley }

pub const small_raw = valley(5, 4).bytes()

pub const small_text =
  "ncols 3\nnrows 2\ncellsize 0.5\nNODATA_value -9999\n41400 41400 -9999\n-5 0 7\n"

pub fn with_tool(scene: fn()) {
  scenarios.run(main, autostart: false, files: [("small.raw", small_raw)], scene)
}

pub fn refused(exit_code: Int, message: Str) -> CommandResult {
  CommandResult { exit_code, stderr: "uphill: {message}\n" }
}

// Packs a grid from standard input, and returns the report.
pub fn pack_ok(arguments: Str, grid: [u8]) -> Text {
  result = run_command("pack - {arguments}", input: grid)
  expect result.exit_code == 0 and result.stdout == ""
  result.stderr
}

pub fn bytes_of(name: Str) -> List<u8> { read_file_bytes(name) else panic("it was just written") }

test "mistakes on the command line exit with 2" with scenarios {
  with_tool(() => {
    expect run_command("unpack x y") == refused(2, "\"x\": no such file or folder")
    expect run_command("pack small.raw ./small.raw --columns 5 --rows 4{each("", " --force")}")
      == refused(2, "the output would replace the input")
    expect run_command("pack small.raw out --columns 0 --rows 4").exit_code == 2
    expect run_command("pack small.raw out --columns 5").exit_code == 2
    expect run_command("pack small.raw out --no-data 0").exit_code == 2
  })
}
