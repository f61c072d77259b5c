// Damages catalog.json, and runs the real main on it.
import json
import server/scenarios { read_file, run_command, write_file }
import ./helpers {
  archive_files, date, deliver, deliver_late, expect_days, night_files, reissue, saved_catalog,
  succeed, with_days,
}

// Replaces the first mention of something.
fn edit_catalog(from: Str, to: Str) {
  saved = saved_catalog()
  (before, some(after)) = saved.cut_text(from) else panic("the catalog has it")
  write_file("a/catalog.json", "{before}{to}{after}")
}

test "a wrong digit in an official date doesn't get its night thinned" with scenarios {
  with_days(9, limit: 30, () => {
    _ = succeed("official 2020-03-02")
    sound = saved_catalog()
    edit_catalog("2020-03-02", "2020-03-03")
    exit_codes = ["verify", "thin --days 1"].map(command => run_command("a {command}").exit_code)
    expect exit_codes == [3, 3]

    write_file("a/catalog.json", sound)
    expect_days([1, 2, 3, 4, 5, 6, 7, 8, 9])
  })
}

test "a wrong digit in a night's date doesn't get its file removed" with scenarios {
  with_days(9, limit: 0, () => {
    sound = saved_catalog()
    edit_catalog("2020-03-01", "2010-03-01")
    exit_code = run_command("a {deliver(10)}").exit_code

    write_file("a/catalog.json", sound)
    expect_days([1, 2, 3, 4, 5, 6, 7, 8, 9])
    expect exit_code == 3
  })
}

// A stray byte seldom leaves valid JSON, so the last two are the slips that often do.
type Slip = replace(u8) | insert(u8) | remove | truncate | change_digit(Digit) | remove_lines(Digit)

type Digit = u8 where it <= 9

fn Slip.apply(self, saved: Str, position: Size) -> List<u8> {
  var contents = copy saved.bytes
  at = position % saved.size
  match self {
    :replace(byte) => contents[at] = byte
    :insert(byte) => contents.insert(at, byte)
    :remove => _ = contents.remove(at)
    :truncate => contents.truncate(at)
    :change_digit(digit) => {
      digits = List.filled_by(saved.size, place => place).filter(place => saved[place].is_digit())
      contents[digits[position % digits.size]] = '0' + digit
    }
    :remove_lines(more) => {
      var lines = saved.lines()
      first = position % lines.size
      lines.remove_range(first, min(first + 1 + more, lines.size))
      contents = lines.join("\n").into_bytes()
    }
  }

  contents
}

fn expect_every_command_to_report_damage() {
  files = archive_files()
  commands: List<Text> = [
    "init",
    deliver(3),
    deliver(4),
    "save 2020-02-01 in1 --late",
    reissue(2, 3),
    "use {date(2)} 1",
    "revisions {date(2)}",
    "get {date(3)}",
    "get {date(1)} --out copy",
    "list",
    "verify",
    "official {date(3)}",
    "limit 1",
    "thin --days 1",
    "thin --days 1 --dry-run",
  ]
  for command in commands {
    outcome = run_command("a {command}")
    expect outcome.exit_code == 3 and outcome.stdout == ""
    expect outcome.stderr.starts_with("yesterday: catalog.json is damaged: ")
    expect archive_files() == files and read_file("copy") is none
  }
}

test "no command acts on a catalog that says something else" (limit: Digit, slip: Slip, at: u16)
    with scenarios {
  with_days(3, limit, () => {
    for command in ["official {date(2)} {date(9)}", reissue(2, 2)] { _ = succeed(command) }
    (sound, files) = (saved_catalog(), archive_files())
    write_file("a/catalog.json", slip.apply(sound, at))

    // Marking a date again only writes back what was read, so it shows whether that's the same.
    if run_command("a official {date(9)}").exit_code != 0 {
      expect_every_command_to_report_damage()
      write_file("a/catalog.json", sound)
    }

    expect archive_files() == files
    expect succeed("verify") == "3 nights rebuilt exactly\n"
  })
}

// The rest follow the steps in README.md for recovering a catalog.
test "a damaged catalog is recovered from a backup, and its later marks are made again"
    with scenarios {
  with_days(4, limit: 2, () => {
    backup = saved_catalog()
    _ = succeed("official {date(2)}")
    edit_catalog("2020-03-01", "2010-03-01")

    write_file("a/catalog.json", backup)
    expect succeed("verify") == "4 nights rebuilt exactly\n"
    expect not succeed("list").contains("official")
    for command in ["official {date(2)}", "thin --days 1"] { _ = succeed(command) }
    expect_days([2, 4])
  })
}

test "with no backup, a catalog is written again from the files in nights/" with scenarios {
  with_days(5, limit: 2, () => {
    _ = succeed("official {date(2)}")
    files = archive_files()
    entries = night_files().map(name => {
      (night, is_whole) = (name[..10], name.ends_with(".csv"))
      "\{\"date\": \"{night}\", \"sha256\": \"?{night}\", \"is_whole\": {is_whole}}"
    })

    write_file(
      "a/catalog.json",
      "\{\"limit\": 2, \"official\": [\"{date(2)}\"], \"nights\": [{entries.join(",")}]}",
    )

    for day in reverse 1..=5 {
      outcome = run_command("a get {date(day)}")
      expect outcome.exit_code == 3 and outcome.stdout == ""
      edit_catalog("?{date(day)}", outcome.stderr.cut_text("SHA-256 ").1?.trim() else "")
    }

    expect succeed("verify") == "5 nights rebuilt exactly\n"
    _ = succeed("limit 2")
    expect archive_files() == files
  })
}

// Night 2 is kept for the 3rd, whose table came late. Night 4 is back on its first revision.
fn with_amendments(scene: fn()) {
  with_days(2, limit: 9, () => {
    for command in [
      "official {date(3)}",
      deliver(4),
      deliver_late(3),
      reissue(4, 2),
      "use {date(4)} 1",
    ] {
      _ = succeed(command)
    }

    scene()
  })
}

test "a catalog with amendments is stripped of its checksum, and gets it back" with scenarios {
  with_amendments(() => {
    files = archive_files()
    write_file("a/catalog.json", json.parse(saved_catalog()).at("catalog").json())
    expect succeed("verify") == "4 nights rebuilt exactly\n"
    _ = succeed("limit 9")
    expect archive_files() == files
  })
}

test "a catalog with amendments is written anew" with scenarios {
  with_amendments(() => {
    files = archive_files()
    expect night_files().last() == "3.amendments"
    written = `{"limit": 9, "official": ["2020-03-03"], "amendments": 3,`
      + `"kept": [{"night": "2020-03-02", "count": "2020-03-03"}], "nights": [`
      + `{"date": "2020-03-01", "sha256": "?", "is_whole": false},`
      + `{"date": "2020-03-02", "sha256": "?", "is_whole": false},`
      + `{"date": "2020-03-03", "sha256": "?", "is_whole": false},`
      + `{"date": "2020-03-04", "sha256": "?", "is_whole": false, "number": 2,`
      + `"reason": "reason2"},`
      + `{"date": "2020-03-04", "sha256": "?", "is_whole": true}]}`
    write_file("a/catalog.json", written)

    for (day, number) in [(4, 1), (4, 2), (3, 1), (2, 1), (1, 1)] {
      outcome = run_command("a get {date(day)} --revision {number}")
      (_, some(found)) = outcome.stderr.cut_text("SHA-256 ") else panic("it names a checksum")
      saved = saved_catalog()
      (before, some(after)) = saved.cut_last('?') else panic("one is still unknown")
      write_file("a/catalog.json", "{before}{found.trim()}{after}")
    }

    _ = succeed("limit 9")
    expect archive_files() == files
  })
}
