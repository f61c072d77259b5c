// Runs each of the real main's everyday commands on a sound archive.
import server/scenarios { move_clock, read_file, remove_file, run_command, write_file }
import ./helpers {
  date, deliver, expect_days, expect_failure, night_files, succeed, table_of, with_days,
}

test "the newest night is an ordinary file, and older ones are differences" with scenarios {
  with_days(5, limit: 2, () => {
    expect read_file("a/current.csv") == table_of(5)
    expect night_files() == [
      "2020-03-01.from-2020-03-02.diff",
      "2020-03-02.from-2020-03-03.diff",
      "2020-03-03.csv",
      "2020-03-04.from-2020-03-05.diff",
      "2020-03-05.csv",
    ]
    expect_days([1, 2, 3, 4, 5])
  })
}

test "list shows what each retrieval needs" with scenarios {
  with_days(3, limit: 9, () => {
    expect succeed("list")
      == "2020-03-01  2 differences\n2020-03-02  1 difference\n2020-03-03  whole\n"
  })
}

test "get writes to a file, but not into the archive" with scenarios {
  with_days(2, limit: 9, () => {
    expect succeed("get 2020-03-01 --out copy") == ""
    expect read_file("copy") == table_of(1)
    expect_failure("get 2020-03-01 -o a/catalog.json", 1, "--out can't be inside the archive")
    expect_failure("get 2020-03-09", 1, "no table is retained for 2020-03-09")
  })
}

test "a save that would rewrite or block the history is refused" with scenarios {
  with_days(2, limit: 9, () => {
    write_file("blank", "\n")
    expect_failure("save 2020-03-02 in1", 1, "a different table is already saved for 2020-03-02")
    expect_failure(
      "save 2020-02-28 in1",
      1,
      "2020-02-28 is older than the newest night, 2020-03-02",
    )
    expect_failure("save 2200-03-03 in1", 1, "2200-03-03 is in the future")
    expect_failure("save 2020-03-03 blank", 1, "the table is empty, without even a header")
    expect_failure("save 2020-03-03 absent", 4, "absent: no such file or folder")
    expect_days([1, 2])
  })
}

// The simulated clock starts on 2027-03-01, just after 09:00 UTC.
test "a night may be dated tomorrow in UTC, but no later" with scenarios {
  (shift, tomorrow, too_late) = each(
    (-9h - 5m, "2027-03-01", "2027-03-02"),
    (-9h + 5m, "2027-03-02", "2027-03-03"),
    (15h - 5m, "2027-03-02", "2027-03-03"),
    (15h + 5m, "2027-03-03", "2027-03-04"),
  )
  with_days(1, limit: 9, () => {
    move_clock(shift)
    expect_failure("save {too_late} in1", 1, "{too_late} is in the future")
    _ = succeed("save {tomorrow} in1")
  })
}

test "only an unused folder becomes an archive" with scenarios {
  with_days(1, limit: 9, () => {
    expect_failure("init", 1, "a is already in use")
    remove_file("a/catalog.json")
    expect_failure("init", 1, "a is already in use")
    expect_failure("list", 1, "a isn't an archive, since it has no catalog.json")
    expect run_command("b init --limit=-1").exit_code == 2
  })
}

test "editing current.csv harms no night" with scenarios {
  with_days(2, limit: 9, () => {
    write_file("a/current.csv", "sorted in a spreadsheet")
    _ = succeed(deliver(3))
    expect_days([1, 2, 3])
  })
}

test "official dates are marked afterward or ahead of time" with scenarios {
  with_days(2, limit: 9, () => {
    expect_failure("official 2020-03-02 2020-02-01", 1, "no table is retained for 2020-02-01")
    _ = succeed("official 2020-03-09 2020-03-01 2020-03-03")
    _ = succeed(deliver(4))
    _ = succeed("official 2020-03-03")  // Marking it again is harmless, though it had no table.
    expect succeed("list").lines() == [
      "2020-03-01  2 differences  official",
      "2020-03-02  1 difference  kept for 2020-03-03",
      "2020-03-03  no table  official",
      "2020-03-04  whole",
      "2020-03-09  awaited  official",
    ]
  })
}

test "a second init doesn't forget the official dates" with scenarios {
  with_days(0, limit: 9, () => {
    _ = succeed("official 2020-03-09")
    expect_failure("init", 1, "a is already in use")
  })
}

test "a new limit applies to the nights that are already saved" with scenarios {
  with_days(3, limit: 9, () => {
    before = night_files()
    _ = succeed("limit 0")
    expect night_files() == ["2020-03-01.csv", "2020-03-02.csv", "2020-03-03.csv"]
    expect_days([1, 2, 3])
    _ = succeed("limit 2")
    expect night_files() == before
    expect_days([1, 2, 3])
  })
}

test "thinning combines the differences around an official date" with scenarios {
  with_days(7, limit: 2, () => {
    _ = succeed("official 2020-03-02")
    expect succeed("thin --days 2") == [1, 3, 4, 5].map(day => "dropped {date(day)}\n").join("")
    expect night_files()
      == ["2020-03-02.from-2020-03-06.diff", "2020-03-06.from-2020-03-07.diff", "2020-03-07.csv"]
    expect_days([2, 6, 7])
    expect_failure("get 2020-03-03", 1, "no table is retained for 2020-03-03")
    expect succeed("thin --days 2") == ""
  })
}

// Each night's table is its own date.
test "thinning keeps as many days, weeks and months as it's told to" with scenarios {
  saved = "2018-03-31 2018-04-02 2018-04-30 2019-12-30 2019-12-31 2020-02-29 2020-03-01 2020-03-02"
  (options, kept) = each(
    ("--days 1", "2020-03-02"),
    ("--days 3", "2020-02-29 2020-03-01 2020-03-02"),
    ("--days 1 --weeks 9", "2020-03-01 2020-03-02"),
    ("--days 1 --weeks 10", "2019-12-31 2020-03-01 2020-03-02"),
    ("--days 1 --months 2", "2020-02-29 2020-03-02"),
    ("--days 1 --months 24", "2018-04-30 2019-12-31 2020-02-29 2020-03-02"),
    ("--days 1 --weeks 2 --months 4", "2019-12-31 2020-02-29 2020-03-01 2020-03-02"),
  )
  with_days(0, limit: 2, () => {
    for night in saved.words() {
      write_file("in", night)
      _ = succeed("save {night} in")
    }

    dropped = saved.words().filter(night => not kept.contains(night))
    expect succeed("thin {options} --dry-run")
      == dropped.map(night => "would drop {night}\n").join("")
    expect succeed("thin {options}") == dropped.map(night => "dropped {night}\n").join("")
    expect night_files().map(name => copy name[..10]).join(" ") == kept
    for night in kept.words() { expect succeed("get {night}") == night }
  })
}
