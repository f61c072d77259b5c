import server/scenarios {
  CommandResult, check_all_or_nothing, check_concurrent, main_host, move_clock, read_file,
  read_file_bytes, remove_file, run_command, write_file,
}
import ./helpers {
  damage, date, deliver, expect_days, expect_failure, night_files, reissue, succeed, table_of,
  with_days,
}

test "the newest night is an ordinary file, and older ones are differences" with scenarios {
  with_days(5, limit: 2, () => {
    expect read_file("a/current.csv") == table_of(5)
    expect night_files() == [
      "2020-03-01.from-2020-03-02.diff",
      "2020-03-02.from-2020-03-03.diff",
      "2020-03-03.csv",
      "2020-03-04.from-2020-03-05.diff",
      "2020-03-05.csv",
    ]
    expect_days([1, 2, 3, 4, 5])
  })
}

// Never write these files again. A difference names rows and cells by position, so a change to how
// tables are cut up could keep every proof true, and yet lose the nights that are already saved.
// Their tables have quoted line breaks, stray quotes, short rows and changing columns.
const golden = embed "golden/"

test "an archive that an earlier version wrote still rebuilds" with scenarios {
  with_days(0, limit: 2, () => {
    for (name, contents) in golden {
      write_file(if name == "catalog.json" { "a/{name}" } else { "a/nights/{name}" }, contents)
    }

    _ = succeed("get 2020-03-01 --out copy")
    expect read_file_bytes("copy") == concat([
      "id,name,aid,day\r\n1,\"Ng, \"\"Al\"\"\nJr\",y,Mon\r\n2,5'10\",n,Mon\r\n3,Ren",
      [0xe9],
      "e,y,Mon\r\n4,gone,n,Mon\r\ntotal\r\n",
    ])
    expect run_command("a verify").stdout == "3 nights rebuilt exactly\n"
    expect succeed("list").starts_with("2020-03-01  2 differences  official\n")
  })
}

test "list shows what each retrieval needs" with scenarios {
  with_days(3, limit: 9, () => {
    expect succeed("list")
      == "2020-03-01  2 differences\n2020-03-02  1 difference\n2020-03-03  whole\n"
  })
}

test "get writes to a file, but not into the archive" with scenarios {
  with_days(2, limit: 9, () => {
    expect succeed("get 2020-03-01 --out copy") == ""
    expect read_file("copy") == table_of(1)
    expect_failure("get 2020-03-01 -o a/catalog.json", 1, "--out can't be inside the archive")
    expect_failure("get 2020-03-09", 1, "no table is retained for 2020-03-09")
  })
}

test "a save that would rewrite or block the history is refused" with scenarios {
  with_days(2, limit: 9, () => {
    write_file("blank", "\n")
    expect_failure("save 2020-03-02 in1", 1, "a different table is already saved for 2020-03-02")
    expect_failure(
      "save 2020-02-28 in1",
      1,
      "2020-02-28 is older than the newest night, 2020-03-02",
    )
    expect_failure("save 2200-03-03 in1", 1, "2200-03-03 is in the future")
    expect_failure("save 2020-03-03 blank", 1, "the table is empty, without even a header")
    expect_failure("save 2020-03-03 absent", 4, "absent: no such file or folder")
    expect_days([1, 2])
  })
}

// The simulated clock starts on 2027-03-01, just after 09:00 UTC.
test "a night may be dated tomorrow in UTC, but no later" with scenarios {
  (shift, tomorrow, too_late) = each(
    (-9h - 5m, "2027-03-01", "2027-03-02"),
    (-9h + 5m, "2027-03-02", "2027-03-03"),
    (15h - 5m, "2027-03-02", "2027-03-03"),
    (15h + 5m, "2027-03-03", "2027-03-04"),
  )
  with_days(1, limit: 9, () => {
    move_clock(shift)
    expect_failure("save {too_late} in1", 1, "{too_late} is in the future")
    _ = succeed("save {tomorrow} in1")
  })
}

test "only an unused folder becomes an archive" with scenarios {
  with_days(1, limit: 9, () => {
    expect_failure("init", 1, "a is already in use")
    remove_file("a/catalog.json")
    expect_failure("init", 1, "a is already in use")
    expect_failure("list", 1, "a isn't an archive, since it has no catalog.json")
    expect run_command("b init --limit=-1").exit_code == 2
  })
}

test "editing current.csv harms no night" with scenarios {
  with_days(2, limit: 9, () => {
    write_file("a/current.csv", "sorted in a spreadsheet")
    _ = succeed(deliver(3))
    expect_days([1, 2, 3])
  })
}

test "official dates are marked afterward or ahead of time" with scenarios {
  with_days(2, limit: 9, () => {
    expect_failure("official 2020-03-02 2020-02-01", 1, "no table is retained for 2020-02-01")
    _ = succeed("official 2020-03-09 2020-03-01 2020-03-03")
    _ = succeed(deliver(4))
    _ = succeed("official 2020-03-03")  // Marking it again is harmless, though it had no table.
    expect succeed("list").lines() == [
      "2020-03-01  2 differences  official",
      "2020-03-02  1 difference  kept for 2020-03-03",
      "2020-03-03  no table  official",
      "2020-03-04  whole",
      "2020-03-09  awaited  official",
    ]
  })
}

test "a second init doesn't forget the official dates" with scenarios {
  with_days(0, limit: 9, () => {
    _ = succeed("official 2020-03-09")
    expect_failure("init", 1, "a is already in use")
  })
}

test "a new limit applies to the nights that are already saved" with scenarios {
  with_days(3, limit: 9, () => {
    before = night_files()
    _ = succeed("limit 0")
    expect night_files() == ["2020-03-01.csv", "2020-03-02.csv", "2020-03-03.csv"]
    expect_days([1, 2, 3])
    _ = succeed("limit 2")
    expect night_files() == before
    expect_days([1, 2, 3])
  })
}

test "thinning combines the differences around an official date" with scenarios {
  with_days(7, limit: 2, () => {
    _ = succeed("official 2020-03-02")
    expect succeed("thin --days 2") == [1, 3, 4, 5].map(day => "dropped {date(day)}\n").join("")
    expect night_files()
      == ["2020-03-02.from-2020-03-06.diff", "2020-03-06.from-2020-03-07.diff", "2020-03-07.csv"]
    expect_days([2, 6, 7])
    expect_failure("get 2020-03-03", 1, "no table is retained for 2020-03-03")
    expect succeed("thin --days 2") == ""
  })
}

// Each night's table is its own date.
test "thinning keeps as many days, weeks and months as it's told to" with scenarios {
  saved = "2018-03-31 2018-04-02 2018-04-30 2019-12-30 2019-12-31 2020-02-29 2020-03-01 2020-03-02"
  (options, kept) = each(
    ("--days 1", "2020-03-02"),
    ("--days 3", "2020-02-29 2020-03-01 2020-03-02"),
    ("--days 1 --weeks 9", "2020-03-01 2020-03-02"),
    ("--days 1 --weeks 10", "2019-12-31 2020-03-01 2020-03-02"),
    ("--days 1 --months 2", "2020-02-29 2020-03-02"),
    ("--days 1 --months 24", "2018-04-30 2019-12-31 2020-02-29 2020-03-02"),
    ("--days 1 --weeks 2 --months 4", "2019-12-31 2020-02-29 2020-03-01 2020-03-02"),
  )
  with_days(0, limit: 2, () => {
    for night in saved.words() {
      write_file("in", night)
      _ = succeed("save {night} in")
    }

    dropped = saved.words().filter(night => not kept.contains(night))
    expect succeed("thin {options} --dry-run")
      == dropped.map(night => "would drop {night}\n").join("")
    expect succeed("thin {options}") == dropped.map(night => "dropped {night}\n").join("")
    expect night_files().map(name => copy name[..10]).join(" ") == kept
    for night in kept.words() { expect succeed("get {night}") == night }
  })
}

test "a dry run drops nothing" with scenarios {
  with_days(3, limit: 9, () => {
    // March 1 was a Sunday.
    expect succeed("thin --days 1 --weeks 2 --dry-run") == "would drop 2020-03-02\n"
    expect_days([1, 2, 3])
  })
}

// Commands that print the whole history.
fn reads(last_day: Int) -> List<Text> {
  List.filled_by(last_day, at => "a get {date(at + 1)}") + ["a list"]
}

// The predecessor is absent, becomes a difference, or stays whole.
test "whatever fails, a night is saved or it isn't" with scenarios {
  days = each(0, 2, 3)
  with_days(
    days,
    limit: 2,
    () => check_all_or_nothing("a {deliver(days + 1)}", reads: reads(days + 1)),
  )
}

test "whatever fails, a change to the history is made or it isn't" with scenarios {
  command = each("official 2020-03-02", "limit 1", "limit 9")
  with_days(4, limit: 2, () => check_all_or_nothing("a {command}", reads: reads(4)))
}

test "whatever fails, a thinning is made or it isn't" with scenarios {
  with_days(6, limit: 2, () => {
    _ = succeed("official 2020-03-01 2020-03-04")
    check_all_or_nothing("a thin --days 2", reads: reads(6))
  })
}

test "the next change removes what a killed one left, and nothing else" with scenarios {
  with_days(2, limit: 9, () => {
    write_file("a/nights/2020-03-01.csv", table_of(1))
    write_file("a/nights/memo.txt", "somebody's own file")
    _ = succeed(deliver(2))
    expect night_files() == ["2020-03-01.from-2020-03-02.diff", "2020-03-02.csv", "memo.txt"]
  })
}

table Concurrent | arguments: Str {
  save           | "a save 2020-03-04 in1"
  save_another   | "a save 2020-03-04 in2"
  official       | "a official 2020-03-02"
  limit          | "a limit 1"
  thin           | "a thin --days 1"
  thin_unused    | "a thin --days 1 --weeks 2 --drop-unused"
  use_oldest     | "a use 2020-03-01 1"
  get            | "a get 2020-03-01"
  late           | "a save 2020-02-01 in1 --late"
  correct        | "a correct 2020-03-02 in1 --reason one"
  correct_again  | "a correct 2020-03-02 in3 --reason another"
  use            | "a use 2020-03-02 1"
}

test "two commands at once act as if one ran after the other" (
  first: Concurrent,
  second: Concurrent,
) with scenarios {
  with_days(3, limit: 9, () => {
    for day in [1, 2] { _ = succeed(reissue(day, 2)) }
    listings = [1, 2].map(day => "a revisions {date(day)}")
    check_concurrent(first.arguments, second.arguments, reads: reads(4) + listings)
  })
}

test "a damaged file never gives a wrong table" (file: u8, position: u16, new_byte: u8?)
    with scenarios {
  with_days(4, limit: 9, () => {
    path = "a/nights/{night_files()[file % 4]}"
    var contents = read_file_bytes(path) else panic("it was listed")
    at = Int(position) % contents.size
    if new_byte is some(byte) { contents[at] = byte } else { contents.truncate(at) }
    write_file(path, contents)

    outcome = run_command("a get 2020-03-01")
    expect outcome == CommandResult { stdout: table_of(1) }
      or (outcome.exit_code == 3 and outcome.stdout == "")
    expect run_command("a verify").exit_code == outcome.exit_code
  })
}

// Nights 3 and 5 are whole. Every set of the five files is damaged in turn.
test "verify names just the nights that damage has cost, and get gives the rest" with scenarios {
  (damaged_set, is_removed) = (each(1..32), each(false, true))
  damaged = [1, 2, 3, 4, 5].filter(day => (damaged_set >> (day - 1)) % 2 == 1)
  with_days(5, limit: 2, () => {
    files = night_files().map(name => "nights/{name}")
    for day in damaged { damage("a/{files[day - 1]}", is_removed) }

    var lost = List<Text>()
    for day in 1..=5 {
      whole = if day <= 3 { 3 } else { 5 }
      if damaged.last_where(other => day <= other <= whole) is some(culprit) {
        lost.push("{date(day)}  {files[culprit - 1]}")
        outcome = run_command("a get {date(day)}")
        expect outcome.exit_code == 3 and outcome.stdout == ""
      } else {
        expect_days([day])
      }
    }

    verdict = run_command("a verify")
    expect verdict.exit_code == 3
    expect verdict.stdout.lines().map(line => copy line.cut_text(" is damaged: ").0) == lost
  })
}

test "a broken chain is reported, stops a thinning, and is mended by the original" with scenarios {
  with_days(4, limit: 9, () => {
    _ = succeed("official 2020-03-01")
    remove_file("a/nights/2020-03-02.from-2020-03-03.diff")
    cause = "nights/2020-03-02.from-2020-03-03.diff is damaged: it's missing"
    expect run_command("a verify") == CommandResult {
      exit_code: 3,
      stdout: "2020-03-01  {cause}\n2020-03-02  {cause}\n",
      stderr: "yesterday: 2 nights can't be retrieved\n",
    }

    expect_failure("thin --days 1", 3, cause)

    _ = succeed(deliver(2))
    expect succeed("verify") == "4 nights rebuilt exactly\n"
    expect_days([1, 2, 3, 4])
  })
}

test "a file that this user may not read isn't called damaged" with scenarios {
  with_days(2, limit: 9, () => {
    main_host().edit_disk(disk => disk.denied = ["a/nights/2020-03-02.csv"])
    expect_failure(deliver(3), 4, "a/nights/2020-03-02.csv: access is denied")
  })
}

test "a damaged predecessor is mended from current.csv" with scenarios {
  with_days(2, limit: 9, () => {
    damage("a/nights/2020-03-02.csv")
    expect run_command("a {deliver(3)}") == CommandResult {
      stderr: "yesterday: 2020-03-02 was damaged, and has been mended from current.csv\n",
    }

    expect_days([1, 2, 3])
  })
}

test "a predecessor that's lost doesn't stop later nights" with scenarios {
  with_days(2, limit: 9, () => {
    for path in ["a/nights/2020-03-02.csv", "a/current.csv"] { damage(path) }
    expect run_command("a verify").stderr.contains("current.csv isn't the newest night")
    expect run_command("a {deliver(3)}").exit_code == 3
    _ = succeed(deliver(4))
    expect_days([3, 4])
  })
}

test "a missing predecessor can be mended after the next night" with scenarios {
  with_days(1, limit: 9, () => {
    for path in ["a/nights/2020-03-01.csv", "a/current.csv"] { remove_file(path) }
    expect run_command("a {deliver(2)}").exit_code == 3
    expect night_files() == ["2020-03-02.csv"]
    write_file("a/nights/2020-03-01.lost", "an earlier version's note")
    _ = succeed(deliver(1))
    expect night_files() == ["2020-03-01.csv", "2020-03-02.csv"]
  })
}
