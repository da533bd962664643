// Archives that are damaged. chain.tests and archive.tests try damage at every byte.
import server/scenarios { CommandResult, read_file_bytes, run_command, write_file }
import ../main { bytes_of, pack_ok, refused, small_raw, with_tool }

test "a damaged archive fails its check, and unpacks to nothing" with scenarios {
  with_tool(() => {
    _ = pack_ok("out --columns 5 --rows 4 --no-data -9999", small_raw)
    expect run_command("check out") == CommandResult { stdout: "ok: 5 x 4 cells\n" }

    var bytes = bytes_of("out")
    expect run_command("check -", input: bytes[..40]) == refused(1, "the archive is cut short")
    expect run_command("check -", input: bytes + [0]).exit_code == 1
    expect run_command("unpack - back", input: bytes + [0]).exit_code == 1

    bytes[bytes.size - 10] ^= 1
    write_file("out", bytes)
    expect run_command("check out") == refused(1, "the tile at byte 23 is damaged")
    expect run_command("unpack out back") == refused(1, "the tile at byte 23 is damaged")
    expect run_command("unpack small.raw back") == refused(1, "this isn't an uphill archive")
    expect read_file_bytes("back") is none
  })
}
