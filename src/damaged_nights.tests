// Damages the files in nights/, or has the disk fail to read them, and runs the real main.
import server/scenarios {
  CommandResult, main_host, read_file_bytes, remove_file, run_command, write_file,
}
import ./handwritten { entry, fourth_table, second_table, third_table, write_catalog }
import ./helpers {
  after_each_failing_call, copy_disk, damage, damage_night, date, deliver, expect_days,
  expect_failure, find_with_failing_call, night_files, restore, succeed, table_of, with_days,
  with_four_nights, with_machine,
}

test "a damaged file never gives a wrong table" (file: u8, position: u16, new_byte: u8?)
    with scenarios {
  with_days(4, limit: 9, () => {
    path = "a/nights/{night_files()[file % 4]}"
    var contents = read_file_bytes(path) else panic("it was listed")
    at = Int(position) % contents.size
    if new_byte is some(byte) { contents[at] = byte } else { contents.truncate(at) }
    write_file(path, contents)

    outcome = run_command("a get 2020-03-01")
    expect outcome == CommandResult { stdout: table_of(1) }
      or (outcome.exit_code == 3 and outcome.stdout == "")
    expect run_command("a verify").exit_code == outcome.exit_code
  })
}

// Nights 3 and 5 are whole. Every set of the five files is damaged in turn.
test "verify names just the nights that damage has cost, and get gives the rest" with scenarios {
  (damaged_set, is_removed) = (each(1..32), each(false, true))
  damaged = [1, 2, 3, 4, 5].filter(day => (damaged_set >> (day - 1)) % 2 == 1)
  with_days(5, limit: 2, () => {
    files = night_files().map(name => "nights/{name}")
    for day in damaged { damage("a/{files[day - 1]}", is_removed) }

    var lost = List<Text>()
    for day in 1..=5 {
      whole = if day <= 3 { 3 } else { 5 }
      if damaged.last_where(other => day <= other <= whole) is some(culprit) {
        lost.push("{date(day)}  {files[culprit - 1]}")
        outcome = run_command("a get {date(day)}")
        expect outcome.exit_code == 3 and outcome.stdout == ""
      } else {
        expect_days([day])
      }
    }

    verdict = run_command("a verify")
    expect verdict.exit_code == 3
    expect verdict.stdout.lines().map(line => copy line.cut_text(" is damaged: ").0) == lost
  })
}

test "a broken chain is reported, stops a thinning, and is mended by the original" with scenarios {
  with_days(4, limit: 9, () => {
    _ = succeed("official 2020-03-01")
    remove_file("a/nights/2020-03-02.from-2020-03-03.diff")
    cause = "nights/2020-03-02.from-2020-03-03.diff is damaged: it's missing"
    expect run_command("a verify") == CommandResult {
      exit_code: 3,
      stdout: "2020-03-01  {cause}\n2020-03-02  {cause}\n",
      stderr: "yesterday: 2 nights can't be retrieved\n",
    }

    expect_failure("thin --days 1", 3, cause)

    _ = succeed(deliver(2))
    expect succeed("verify") == "4 nights rebuilt exactly\n"
    expect_days([1, 2, 3, 4])
  })
}

test "a thinning that would rewrite a lost official night is refused" with scenarios {
  with_machine(() => {
    entries = [
      entry("2025-03-02", second_table, is_whole: false),
      entry("2025-03-03", third_table),
      entry("2025-03-04", fourth_table),
    ]
    write_catalog(limit: 3, official: ["2025-03-02"], entries)
    write_file("a/nights/2025-03-03.csv", third_table)
    for path in ["a/nights/2025-03-04.csv", "a/current.csv"] { write_file(path, fourth_table) }

    lost = "nights/2025-03-02.from-2025-03-03.diff"
    for command in ["thin --days 1 --dry-run", "thin --days 1"] {
      expect_failure(command, 3, "{lost} is damaged: it's missing")
    }

    expect succeed("get 2025-03-03") == third_table
  })
}

test "a file that this user may not read isn't called damaged" with scenarios {
  with_days(2, limit: 9, () => {
    main_host().edit_disk(disk => disk.denied = ["a/nights/2020-03-02.csv"])
    expect_failure(deliver(3), 4, "a/nights/2020-03-02.csv: access is denied")
  })
}

test "a damaged predecessor is mended from current.csv" with scenarios {
  with_days(2, limit: 9, () => {
    damage("a/nights/2020-03-02.csv")
    expect run_command("a {deliver(3)}") == CommandResult {
      stderr: "yesterday: 2020-03-02 was damaged, and has been mended from current.csv\n",
    }

    expect_days([1, 2, 3])
  })
}

test "a predecessor that's lost doesn't stop later nights" with scenarios {
  with_days(2, limit: 9, () => {
    for path in ["a/nights/2020-03-02.csv", "a/current.csv"] { damage(path) }
    expect run_command("a verify").stderr.contains("current.csv isn't the newest night")
    expect run_command("a {deliver(3)}").exit_code == 3
    _ = succeed(deliver(4))
    expect_days([3, 4])
  })
}

test "a missing predecessor can be mended after the next night" with scenarios {
  with_days(1, limit: 9, () => {
    for path in ["a/nights/2020-03-01.csv", "a/current.csv"] { remove_file(path) }
    expect run_command("a {deliver(2)}").exit_code == 3
    expect night_files() == ["2020-03-02.csv"]
    write_file("a/nights/2020-03-01.lost", "an earlier version's note")
    _ = succeed(deliver(1))
    expect night_files() == ["2020-03-01.csv", "2020-03-02.csv"]
  })
}

// Runs a command on a disk that reports an error when it's first asked for a file. That's taken to
// be the earliest call whose failure makes the command mention `name`.
fn run_with_read_error(command: Str, name: Str) -> CommandResult {
  find_with_failing_call(command, run => run.stdout.contains(name) or run.stderr.contains(name))
    else panic("the command reads that file")
}

test "a predecessor that the disk can't read is mended from current.csv" with scenarios {
  with_four_nights(() => {
    expect run_with_read_error(deliver(5), date(4)) == CommandResult {
      stderr: "yesterday: 2020-03-04 was damaged, and has been mended from current.csv\n",
    }

    expect_days([1, 2, 3, 4, 5])
  })
}

test "any table or difference that the disk can't read counts as a missing one" with scenarios {
  at = each(0..4)
  with_four_nights(() => {
    path = "nights/{night_files()[at]}"
    start = copy_disk()
    for command in ["verify", "get {date(1)}", "get {date(4)}", "thin --days 1"] {
      remove_file("a/{path}")
      missing = run_command("a {command}")
      restore(start)
      if not (missing.stdout + missing.stderr).contains(path) { continue }

      expect run_with_read_error(command, path) == CommandResult {
        ..missing,
        stdout: missing.stdout.replace("it's missing", "the disk can't read it"),
        stderr: missing.stderr.replace("it's missing", "the disk can't read it"),
      }
    }
  })
}

test "a passing read error in current.csv doesn't cost the last spare" with scenarios {
  with_four_nights(() => {
    damage_night(4, is_removed: false)
    expect run_with_read_error(deliver(5), "a/current.csv").exit_code == 4
    expect run_command("a {deliver(5)}").exit_code == 0
    expect_days([4, 5])
  })
}

test "a passing read error just after a mend doesn't get that night called lost" with scenarios {
  with_four_nights(() => {
    damage_night(4, is_removed: true)
    after_each_failing_call(deliver(5), outcome => {
      expect not outcome.stderr.contains("can't be retrieved")
    })
  })
}

test "tables with byte-order marks are saved around official dates, and mended" with scenarios {
  with_days(0, limit: 1, () => {
    header = "\u{feff}\"Name, full\",id"
    write_file("sat.csv", "{header},credits\r\n\"Ng, Al\",101,12\r\n\"Doe, Bo\",102,9\r\n")
    write_file("mon.csv", "{header},aid,credits\r\n\"Ng, Al\",101,Y,12\r\n\"Doe, Bo\",102,N,15\r\n")
    write_file("tue.csv", "{header},aid,credits\r\n\"Ng, Al\",101,Y,12\r\n")
    for command in [
      "official 2025-03-09 2025-03-02",
      "save 2025-03-01 sat.csv",
      "save 2025-03-03 mon.csv",
    ] {
      expect succeed(command) == ""
    }

    expect succeed("list").lines() == [
      "2025-03-01  1 difference  kept for 2025-03-02",
      "2025-03-02  no table  official",
      "2025-03-03  whole",
      "2025-03-09  awaited  official",
    ]
    expect succeed("limit 0") == ""

    damage("a/nights/2025-03-03.csv")
    cause = "nights/2025-03-03.csv is damaged: it doesn't give the table that was saved"
    expect run_command("a verify") == CommandResult {
      exit_code: 3,
      stdout: "2025-03-03  {cause}\n",
      stderr: "yesterday: 1 night can't be retrieved\n",
    }

    expect run_command("a save 2025-03-04 tue.csv") == CommandResult {
      stderr: "yesterday: 2025-03-03 was damaged, and has been mended from current.csv\n",
    }
  })
}
