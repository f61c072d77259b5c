// Runs the real main's `thin --drop-unused`.
import server/scenarios { CommandResult, read_file, remove_file, run_command, write_file }
import ./handwritten { entry, fifth_table, first_table, third_table, write_catalog, write_files }
import ./helpers {
  archive_files, damage, date, deliver, deliver_late, expect_damage, expect_failure,
  expect_revisions, reissue, revision_of, succeed, table_files, with_days, with_machine,
}

// Every night but the newest has been corrected. A table is written here as its rows.
fn with_three_months(limit: Int, scene: fn()) {
  with_machine(() => {
    _ = succeed("init --limit {limit}")
    for (command, rows) in [
      ("save 2025-01-31 in", "1,12"),
      ("correct 2025-01-31 in --reason 'Cut short'", "1,12 2,15"),
      ("save 2025-02-27 in", "1,12 2,9"),
      ("correct 2025-02-27 in --reason 'Cut short'", "1,12 2,9 3,6"),
      ("save 2025-02-28 in", "1,13"),
      ("correct 2025-02-28 in --reason 'Cut short'", "1,13 2,9 3,6"),
      ("correct 2025-02-28 in --reason Reissued", "1,13 2,9 3,3"),
      ("save 2025-03-02 in", "1,14 2,9 3,6"),
      ("correct 2025-03-02 in --reason Reissued", "1,14 2,9 3,0"),
      ("save 2025-03-03 in", "1,15 2,9"),
      ("correct 2025-03-03 in --reason 'Cut short'", "1,15 2,9 3,6"),
      ("save 2025-03-04 in", "1,16 2,9 3,6"),
    ] {
      write_file("in", "id,credits\n{rows.replace(" ", "\n")}\n")
      _ = succeed(command)
    }

    for command in ["use 2025-02-28 2", "use 2025-03-02 1"] { _ = succeed(command) }
    scene()
  })
}

test "--drop-unused cuts down the last nights of earlier weeks and months" with scenarios {
  limit = each(0, 2, 30)
  with_three_months(limit, () => {
    (thin, files) = ("thin --days 2 --weeks 2 --months 3", archive_files())
    names: List<Text> = [
      "2025-01-31 revision 1",
      "2025-02-27",
      "2025-02-28 revision 1",
      "2025-02-28 revision 3",
      "2025-03-02 revision 2",
    ]
    expect succeed("{thin} --dry-run") == "would drop 2025-02-27\n"
    expect succeed("{thin} --drop-unused --dry-run")
      == names.map(name => "would drop {name}\n").join("")
    expect archive_files() == files

    expect succeed("{thin} --drop-unused") == names.map(name => "dropped {name}\n").join("")
    expect table_files().size == 6
    if limit == 0 {
      expect succeed("list").lines() == [
        "2025-01-31  whole  revision 2 of 2",
        "2025-02-28  whole  revision 2 of 3",
        "2025-03-02  whole  revision 1 of 2",
        "2025-03-03  whole  revision 2 of 2",
        "2025-03-04  whole",
      ]
    }

    expect_failure("get 2025-02-28 --revision 3", 1, "2025-02-28 has no revision 3")
    expect succeed("get 2025-03-03 --revision 1") == "id,credits\n1,15\n2,9\n"

    write_file("again.csv", "id,credits\n1,13\n2,9\n3,3\n")
    expect succeed("correct 2025-02-28 again.csv --reason 'Right after all'") == "revision 4\n"
    expect succeed(thin) == ""
    expect succeed("revisions 2025-02-28")
      == "2  8fed780bc77d  not in use  Cut short\n4  ab5f95352bde  in use  Right after all\n"
  })
}

// March 1 was a Sunday, so this keeps it for its week.
const cut_down_the_first: Str = "thin --days 1 --weeks 2 --drop-unused"

// Of two nights, the first has this many revisions.
fn with_revised_night(count: Int, in_use: Int, limit: Int, scene: fn()) {
  with_days(2, limit, () => {
    for number in 2..=count { _ = succeed(reissue(1, number)) }
    _ = succeed("use {date(1)} {in_use}")
    scene()
  })
}

test "dropped revisions are listed by number, whatever order they're kept in" with scenarios {
  with_revised_night(11, in_use: 3, limit: 4, () => {
    expect succeed(cut_down_the_first)
      == [1, 2, 4, 5, 6, 7, 8, 9, 10, 11].map(n => "dropped {date(1)} revision {n}\n").join("")
    expect succeed(cut_down_the_first) == ""
    expect table_files() == ["2020-03-01.revision-3.from-2020-03-02.diff", "2020-03-02.csv"]
    expect succeed("get {date(1)}") == revision_of(1, 3)
  })
}

test "a dropped revision is refused by get, use and save" with scenarios {
  with_revised_night(3, in_use: 2, limit: 9, () => {
    _ = succeed(cut_down_the_first)
    files = archive_files()
    for (number, file) in [(1, "in1"), (3, "in1.3")] {
      for command in ["get {date(1)} --revision {number}", "use {date(1)} {number}"] {
        expect_failure(command, 1, "2020-03-01 has no revision {number}")
      }

      for command in ["save {date(1)} {file}", "save {date(1)} {file} --late"] {
        expect_failure(command, 1, "a different table is already saved for 2020-03-01")
      }
    }

    expect succeed("save {date(1)} in1.2") == ""
    expect archive_files() == files
  })
}

test "a night that may have been counted from keeps every revision" with scenarios {
  with_days(1, limit: 2, () => {
    // The 1st is official, the 3rd was kept for the 6th, and the 5th is now.
    for command in ["official {date(1)} {date(6)}", deliver(3), deliver(9), deliver_late(5)] {
      _ = succeed(command)
    }

    for day in [1, 3, 5, 9] {
      for command in [reissue(day, 2), reissue(day, 3), "use {date(day)} 2"] {
        _ = succeed(command)
      }
    }

    expect succeed("thin --days 1 --weeks {each(0, 9)} --drop-unused") == ""
    for day in [1, 3, 5, 9] { expect_revisions(day, count: 3, in_use: 2) }
  })
}

test "a night that's later thinned away has one line, and starts again from 1" with scenarios {
  with_revised_night(3, in_use: 2, limit: 9, () => {
    _ = succeed(cut_down_the_first)
    expect succeed(reissue(1, 3)) == "revision 4\n"
    expect succeed("thin --days 1 --drop-unused") == "dropped 2020-03-01\n"

    _ = succeed(deliver_late(1))
    expect succeed("list") == "2020-03-01  1 difference\n2020-03-02  whole\n"
    expect succeed(reissue(1, 2)) == "revision 2\n"
  })
}

test "verify goes on naming a night's only revision by its number" with scenarios {
  in_use = each(1, 2)
  with_revised_night(2, in_use, limit: 9, () => {
    _ = succeed(cut_down_the_first)
    expect succeed("verify") == "2 nights rebuilt exactly\n"
    path = "nights/{table_files()[0]}"
    remove_file("a/{path}")
    expect run_command("a verify") == CommandResult {
      exit_code: 3,
      stdout: "2020-03-01 revision {in_use}  {path} is damaged: it's missing\n",
      stderr: "yesterday: 1 night can't be retrieved\n",
    }
  })
}

test "a lost revision can be dropped, unless a night that stays is lost with it" with scenarios {
  with_revised_night(2, in_use: 2, limit: 9, () => {
    path = "nights/2020-03-01.from-2020-03-01.revision-2.diff"
    _ = succeed("save 2020-02-29 in2 --late")
    remove_file("a/{path}")
    files = archive_files()
    expect_failure("{cut_down_the_first} --months 2", 3, "{path} is damaged: it's missing")
    expect archive_files() == files

    expect succeed(cut_down_the_first) == "dropped 2020-02-29\ndropped 2020-03-01 revision 1\n"
    expect succeed("verify") == "2 nights rebuilt exactly\n"
  })
}

test "a night isn't cut down while its revision in use is lost" with scenarios {
  (option, is_removed) = (each("", "--dry-run"), each(false, true))
  with_revised_night(2, in_use: 2, limit: 0, () => {
    damage("a/nights/2020-03-01.revision-2.csv", is_removed)
    files = archive_files()
    outcome = run_command("a {cut_down_the_first} {option}")
    expect outcome.exit_code == 3 and outcome.stdout == "" and outcome.stderr.contains(date(1))
    expect archive_files() == files
    expect succeed("get {date(1)} --revision 1") == revision_of(1, 1)
  })
}

test "a month's last night keeps its only sound revision" with scenarios {
  with_machine(() => {
    checksum = "b3154f8c1c0790e2fe150d95c54f75f274994f66165e529ded382ac70f3994cf"
    entries = [
      entry("2026-08-31", first_table),
      entry("2026-08-31", third_table, more: `,"number":2,"reason":"Reissued"`),
      entry("2026-09-30", fifth_table),
    ]
    write_catalog(limit: 0, official: [], entries, checksum, more: `,"amendments":1`)
    write_files([
      ("a/current.csv", fifth_table),
      ("a/nights/1.amendments", ""),
      ("a/nights/2026-08-31.csv", first_table),
      ("a/nights/2026-09-30.csv", fifth_table),
    ])

    for option in ["--dry-run", ""] {
      expect_damage("thin --days 1 --months 3 --drop-unused {option}", "2026-08-31")
    }

    expect succeed("get 2026-08-31 --revision 1") == first_table
  })
}

test "thin names each night that it can't cut down, wherever the damage is" with scenarios {
  with_machine(() => {
    _ = succeed("init")
    _ = deliver(1)
    for night in ["2020-01-31", "2020-02-29"] {
      for command in ["save {night} in1", reissue(1, 2).replace(date(1), night)] {
        _ = succeed(command)
      }
    }

    for day in [2, 3] { _ = succeed(deliver(day)) }
    path = "nights/2020-03-02.from-2020-03-03.diff"
    remove_file("a/{path}")
    expect run_command("a thin --days 2 --months 3 --drop-unused") == CommandResult {
      exit_code: 3,
      stderr: "yesterday: 2020-01-31 can't be cut down, since its revision in use is lost\n"
        + "yesterday: 2020-02-29 can't be cut down, since its revision in use is lost\n"
        + "yesterday: {path} is damaged: it's missing\n",
    }
  })
}

test "a dropped revision's leftover file stays just while the one in use is lost" with scenarios {
  with_revised_night(2, in_use: 2, limit: 0, () => {
    _ = succeed(cut_down_the_first)
    write_file("a/nights/2020-03-01.csv", revision_of(1, 1))
    damage("a/nights/2020-03-01.revision-2.csv")
    for command in [deliver(3), "limit 0"] { _ = succeed(command) }
    expect read_file("a/nights/2020-03-01.csv") == revision_of(1, 1)

    _ = succeed(reissue(1, 2))
    expect table_files() == ["2020-03-01.revision-2.csv", "2020-03-02.csv", "2020-03-03.csv"]
  })
}
