// What an output may replace, with --force and without.
import file_details
import server/scenarios {
  CommandResult, check_all_or_nothing, main_host, read_file_bytes, run_command, write_file,
}
import ../main { bytes_of, pack_ok, refused, small_raw, small_text, with_tool }
import ./bases { both_bases, survey_2025, survey_2026, survey_2027, with_three_years }

fn occupied(name: Str) -> CommandResult {
  refused(2, "\"{name}\": it isn't empty. To replace it, give --force")
}

test "the input is the first reason to refuse an output, then a base, and then its contents"
    with scenarios {
  (command, force) = (each("pack", "unpack"), each("", " --force"))
  with_tool(() => {
    write_file("in", small_text)
    write_file("spare", "not an archive\n")
    expect run_command("{command} in ./in{each("", " --base in")}{force}")
      == refused(2, "the output would replace the input")
    expect run_command("{command} in spare --base spare{force}")
      == refused(2, "the output would replace a base")

    // An input that can't be opened comes before any of those.
    expect run_command("{command} nowhere spare --base spare{force}")
      == refused(2, "\"nowhere\": no such file or folder")
  })
}

test "an output never replaces a base, even one that's ignored" with scenarios {
  with_three_years(() => {
    write_file("spare", "old")
    for base in ["spare", "2025.tpu", "2026.tpu"] {
      before = bytes_of(base)
      for command in ["pack -", "unpack 2027.tpu", "pack --force -", "unpack --force 2027.tpu"] {
        expect run_command("{command} ./{base} --base spare {both_bases}", input: survey_2027)
          == refused(2, "the output would replace a base")
      }

      expect bytes_of(base) == before
    }
  })
}

test "a slip replaces neither an earlier year's archive nor a survey" with scenarios {
  (command, name) = each(
    ("pack 2026.asc", "2025.tpu"),
    ("pack 2025.asc", "2026.asc"),
    ("unpack 2025.tpu", "2026.asc"),
  )

  with_three_years(() => {
    write_file("2025.asc", survey_2025)
    write_file("2026.asc", survey_2026)
    before = bytes_of(name)
    expect run_command("{command} {name}") == occupied(name)
    expect bytes_of(name) == before
  })
}

test "an output is refused before the input or a base is read" with scenarios {
  with_tool(() => {
    write_file("out", "old")
    expect run_command("{each("pack", "unpack")} small.raw out --base nowhere") == occupied("out")
  })
}

// A name that a command may be given, and the file that it leads to.
table Place   | file: Str {
  grid        | "grid"
  archive     | "archive"
  one_byte    | "one_byte"
  empty       | "empty"
  unused      | "unused"
  link        | "archive"
  second_link | "archive"
  hard_link   | "grid"
  broken_link | "unused"
}

fn fill_places() {
  write_file("grid", small_text)
  _ = pack_ok("archive", survey_2025)
  write_file("one_byte", "\n")
  write_file("empty", "")
  main_host().run_function(() => {
    file_details.make_symlink("archive", "link")
    file_details.make_symlink("link", "second_link")
    file_details.make_hard_link("grid", "hard_link")
    file_details.make_symlink("unused", "broken_link")
  })
}

fn contents_at(place: Place) -> List<u8> { read_file_bytes(place.file) else [] }

type Verb = pack | unpack

test "whatever is run without --force, a file that has anything in it keeps it" (
  runs: [(Verb, Place, Place); 4],
) with scenarios {
  with_tool(() => {
    fill_places()
    for (verb, from, to) in runs {
      before = Place.all.map(contents_at)
      result = run_command("{verb.name} {from.name} {to.name}")
      for at, place in Place.all {
        if not before[at].is_empty() { expect contents_at(place) == before[at] }
      }

      if before[Int(to)].is_empty() {
        expect not result.stderr.contains("--force")
      } else if from.file != to.file and read_file_bytes(from.file) is not none {
        expect result == occupied(to.name)
      }
    }
  })
}

test "an empty file or a free name is written, and with --force so is any other" with scenarios {
  (to, force) = (each(Place.all), each("", " --force"))
  (command, input) = each(("pack", "text"), ("unpack", "packed"))
  with_tool(() => {
    fill_places()
    write_file("text", survey_2026)
    _ = pack_ok("packed", survey_2026)
    is_allowed = force != "" or contents_at(to).is_empty()
    result = run_command("{command} {input} {to.name}{force}")
    if is_allowed {
      // A hard link gets a file of its own.
      written = bytes_of(if to is :hard_link { to.name } else { to.file })
      expect result.exit_code == 0
      expect written == bytes_of(if command == "pack" { "packed" } else { "text" })
    } else {
      expect result == occupied(to.name)
    }
  })
}

test "whatever fails, an output is the old file or the whole new one" with scenarios {
  command = each(
    "pack small.raw out --columns 5 --rows 4 --no-data -9999",
    "unpack packed out",
    "pack small.raw out --columns 4 --rows 5 --base packed",
    "unpack based out --base packed",
  )

  with_tool(() => {
    _ = pack_ok("packed --columns 4 --rows 5", small_raw)
    _ = pack_ok("based --columns 4 --rows 5 --base packed", small_raw)
    write_file("out", "old")
    check_all_or_nothing("{command} --force")
  })
}
