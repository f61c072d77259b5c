// Runs the real main on nights that have several revisions.
import server/scenarios { CommandResult, read_file, remove_file, run_command, write_file }
import ./catalog { checksum }
import ./helpers {
  archive_files, damage, date, deliver, expect_days, expect_failure, expect_revisions, reissue,
  revision_of, succeed, table_files, table_of, with_days,
}

test "a correction goes into use, and the earlier revisions still come back" with scenarios {
  with_days(3, limit: 9, () => {
    expect succeed(reissue(1, 2)) == "revision 2\n"
    expect succeed(reissue(3, 2)) == "revision 2\n"
    expect succeed(reissue(3, 3)) == "revision 3\n"
    expect_revisions(1, count: 2, in_use: 2)
    expect_revisions(2, count: 1, in_use: 1)
    expect_revisions(3, count: 3, in_use: 3)
    expect read_file("a/current.csv") == revision_of(3, 3)
    expect succeed("get {date(1)} --revision 1 --out copy") == ""
    expect read_file("copy") == table_of(1)

    expect succeed("verify") == "3 nights rebuilt exactly\n"
    expect succeed("list").lines() == [
      "2020-03-01  4 differences  revision 2 of 2",
      "2020-03-02  3 differences",
      "2020-03-03  whole  revision 3 of 3",
    ]
  })
}

test "a night that may have been counted from keeps its table in use" with scenarios {
  with_days(2, limit: 9, () => {
    for command in ["official {date(3)} {date(4)}", deliver(4)] { _ = succeed(command) }
    for day in [2, 4] {
      expect succeed(reissue(day, 2)) == "revision 2, not in use\n"
      expect_revisions(day, count: 2, in_use: 1)
    }

    expect read_file("a/current.csv") == table_of(4)
    expect succeed("list").lines()[1..] == [
      "2020-03-02  2 differences  kept for 2020-03-03  revision 1 of 2",
      "2020-03-03  no table  official",
      "2020-03-04  whole  official  revision 1 of 2",
    ]
  })
}

test "a correction only takes a whole copy if its chain is full" with scenarios {
  with_days(5, limit: 2, () => {
    for day in [1, 5] { _ = succeed(reissue(day, 2)) }
    expect table_files() == [
      "2020-03-01.from-2020-03-01.revision-2.diff",
      "2020-03-01.revision-2.csv",
      "2020-03-02.from-2020-03-03.diff",
      "2020-03-03.csv",
      "2020-03-04.from-2020-03-05.diff",
      "2020-03-05.from-2020-03-05.revision-2.diff",
      "2020-03-05.revision-2.csv",
    ]
  })
}

test "a correction moves a whole copy, if the next chain has room" with scenarios {
  with_days(4, limit: 2, () => {
    _ = succeed(reissue(1, 2))
    expect table_files().filter(name => name.ends_with(".csv"))
      == ["2020-03-01.revision-2.csv", "2020-03-04.csv"]
    expect_revisions(1, count: 2, in_use: 2)
    expect_days([2, 3, 4])
  })
}

test "a table that's already a revision adds nothing" with scenarios {
  with_days(2, limit: 9, () => {
    _ = succeed(reissue(2, 2))
    files = archive_files()
    expect succeed("correct {date(2)} in2.2 --reason another") == "revision 2\n"
    expect succeed(reissue(2, 1)) == "revision 1, not in use\n"
    for file in ["in2", "in2.2"] { expect succeed("save {date(2)} {file}") == "" }
    expect_failure("save {date(2)} in1", 1, "a different table is already saved for 2020-03-02")
    expect archive_files() == files
  })
}

test "a correction needs a retained night and a table, and get needs the revision" with scenarios {
  with_days(2, limit: 9, () => {
    files = archive_files()
    write_file("blank", "\n")
    expect_failure(reissue(3, 2), 1, "no table is retained for 2020-03-03")
    expect_failure(
      "correct {date(2)} blank --reason why",
      1,
      "the table is empty, without even a header",
    )
    expect_failure("get {date(3)} --revision 1", 1, "no table is retained for 2020-03-03")
    for number in [-1, 0, 2] {
      expect_failure("get {date(2)} --revision={number}", 1, "2020-03-02 has no revision {number}")
    }

    expect archive_files() == files
  })
}

test "use puts any revision into use, even on an official night" with scenarios {
  (day, limit) = (each(2, 3), each(0, 1, 9))
  with_days(3, limit, () => {
    for command in ["official {date(day)}", reissue(day, 2), reissue(day, 3)] {
      _ = succeed(command)
    }

    for number in [3, 3, 2, 1, 3] {
      expect succeed("use {date(day)} {number}") == ""
      expect_revisions(day, count: 3, in_use: number)
      expect read_file("a/current.csv") == succeed("get {date(3)}")
      expect succeed("verify") == "3 nights rebuilt exactly\n"
    }

    expect succeed(reissue(day, 4)) == "revision 4, not in use\n"
    expect_revisions(day, count: 4, in_use: 3)
  })
}

test "revisions lists a night's revisions by number, with their reasons" with scenarios {
  with_days(2, limit: 9, () => {
    for command in [reissue(1, 2), reissue(1, 3), "use {date(1)} 2"] { _ = succeed(command) }
    sums = [1, 2, 3].map(number => copy checksum(revision_of(1, number))[..12])
    expect succeed("revisions {date(1)}").lines() == [
      "1  {sums[0]}  not in use",
      "2  {sums[1]}  in use  reason2",
      "3  {sums[2]}  not in use  reason3",
    ]
  })
}

test "use and revisions need the night and the revision" with scenarios {
  with_days(2, limit: 9, () => {
    files = archive_files()
    for command in ["use {date(3)} 1", "revisions {date(3)}"] {
      expect_failure(command, 1, "no table is retained for 2020-03-03")
    }

    for number in [-1, 0, 2] {
      expect_failure("use {date(2)} {number}", 1, "2020-03-02 has no revision {number}")
    }

    expect archive_files() == files
  })
}

test "a reason is one line, and not blank" with scenarios {
  with_days(2, limit: 9, () => {
    files = archive_files()
    expect run_command("a correct {date(2)} in1").exit_code == 2
    for reason in ["", " \t", "\u{a0}", "a\nb", "a\n", "a\rb", "a\u{2028}b"] {
      expect run_command("a correct {date(2)} in1 --reason '{reason}'").exit_code == 2
    }

    expect archive_files() == files
  })
}

test "thinning keeps or drops a night with all its revisions" with scenarios {
  with_days(4, limit: 2, () => {
    for day in 1..=4 { _ = succeed(reissue(day, 2)) }
    _ = succeed("official {date(1)}")
    expect succeed("thin --days 1") == "dropped 2020-03-02\ndropped 2020-03-03\n"
    for day in [1, 4] { expect_revisions(day, count: 2, in_use: 2) }
    expect table_files().map(name => copy name[..10]) == [1, 1, 4, 4].map(day => date(day))
  })
}

test "verify names lost revisions, and counts nights" with scenarios {
  with_days(3, limit: 9, () => {
    for command in ["official {date(2)}", reissue(2, 2)] { _ = succeed(command) }
    remove_file("a/nights/2020-03-02.from-2020-03-03.diff")
    cause = "nights/2020-03-02.from-2020-03-03.diff is damaged: it's missing"
    lost = ["2020-03-01", "2020-03-02 revision 1", "2020-03-02 revision 2"]
    expect run_command("a verify") == CommandResult {
      exit_code: 3,
      stdout: lost.map(name => "{name}  {cause}\n").join(""),
      stderr: "yesterday: 2 nights can't be retrieved\n",
    }
  })
}

test "each revision is mended by its own table, in any order" with scenarios {
  (is_by_save, is_newest_first) = (each(false, true), each(false, true))
  with_days(2, limit: 9, () => {
    for day in [1, 2] { _ = succeed(reissue(day, 2)) }
    listed = [1, 2].map(day => succeed("revisions {date(day)}"))
    for name in table_files() { damage("a/nights/{name}") }

    originals: List<(Int, Int)> = [(1, 1), (1, 2), (2, 1), (2, 2)]
    for (day, number) in if is_newest_first { originals.reversed() } else { originals } {
      correct = reissue(day, number)
      command = if is_by_save { "save {date(day)} in{day}.{number}" } else { correct }
      expect run_command("a {command}").exit_code == 0
      expect succeed("get {date(day)} --revision {number}") == revision_of(day, number)
      expect read_file("a/current.csv") == revision_of(2, 2)
    }

    expect succeed("verify") == "2 nights rebuilt exactly\n"
    expect [1, 2].map(day => succeed("revisions {date(day)}")) == listed
  })
}

test "amendments and a new limit are refused while the newest night is lost" with scenarios {
  with_days(2, limit: 0, () => {
    _ = succeed(reissue(1, 2))
    for path in ["a/nights/2020-03-02.csv", "a/current.csv"] { remove_file(path) }
    for command in [reissue(1, 3), "use {date(1)} 1", "save 2020-02-01 in1 --late", "limit 0"] {
      expect_failure(command, 3, "nights/2020-03-02.csv is damaged: it's missing")
    }
  })
}

test "a correction mends the newest night before it replaces current.csv" with scenarios {
  with_days(2, limit: each(0, 9), () => {
    damage("a/nights/2020-03-02.csv")
    expect run_command("a {reissue(2, 2)}") == CommandResult {
      stdout: "revision 2\n",
      stderr: "yesterday: 2020-03-02 was damaged, and has been mended from current.csv\n",
    }

    expect_revisions(2, count: 2, in_use: 2)
  })
}

test "a lost night doesn't stop a correction that needn't rewrite it" with scenarios {
  with_days(2, limit: 9, () => {
    for path in ["a/nights/2020-03-02.csv", "a/current.csv"] { remove_file(path) }
    expect run_command("a {deliver(3)}").exit_code == 3
    expect run_command("a {reissue(1, 2)}").exit_code == 3

    expect succeed(reissue(2, 2)) == "revision 2\n"
    expect succeed("get {date(2)}") == revision_of(2, 2)
    expect_days([3])
  })
}
