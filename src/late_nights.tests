// Runs the real main on nights that arrive after a later one.
import server/scenarios { read_file, run_command, write_file }
import ./helpers {
  archive_files, date, deliver, deliver_late, expect_days, expect_failure, night_files, reissue,
  succeed, table_of, with_machine,
}

// The official dates are marked ahead of time.
fn with_nights(days: [Int], official: [Int], limit: Int, scene: fn()) {
  with_machine(() => {
    _ = succeed("init --limit {limit}")
    for day in official { _ = succeed("official {date(day)}") }
    for day in days { _ = succeed(deliver(day)) }
    scene()
  })
}

test "a late night is a difference, even before the oldest, and can be marked" with scenarios {
  with_nights([2, 4], official: [], limit: 9, () => {
    expect_failure(deliver(3), 1, "2020-03-03 is older than the newest night, 2020-03-04")
    for day in [3, 1] { expect succeed(deliver_late(day)) == "" }
    _ = succeed("official {date(3)}")

    expect_days([1, 2, 3, 4])
    expect read_file("a/current.csv") == table_of(4)
    expect succeed("list").lines() == [
      "2020-03-01  3 differences",
      "2020-03-02  2 differences",
      "2020-03-03  1 difference  official",
      "2020-03-04  whole",
    ]
  })
}

test "a late night is whole if its chain is full" with scenarios {
  with_nights([1, 3, 4], official: [], limit: 2, () => {
    _ = succeed(deliver_late(2))
    expect night_files().filter(name => name.ends_with(".csv"))
      == ["2020-03-02.csv", "2020-03-04.csv"]
    expect_days([1, 2, 3, 4])
  })
}

test "--late makes no difference for a date that's retained or after the newest" with scenarios {
  with_nights([], official: [], limit: 9, () => {
    for day in [1, 3, 2] { _ = succeed(deliver_late(day)) }
    files = archive_files()
    for day in [1, 2, 3] { _ = succeed(deliver_late(day)) }
    expect_failure(
      "save {date(2)} in1 --late",
      1,
      "a different table is already saved for {date(2)}",
    )
    expect_failure("save 2200-03-03 in1 --late", 1, "2200-03-03 is in the future")
    expect archive_files() == files
  })
}

test "a night that has been kept for an official date stays so for good" with scenarios {
  with_nights([1, 9], official: [6], limit: 0, () => {
    // The 2nd is never the nearest, and the 5th comes after the date's own table.
    for day in [3, 2, 7, 6, 5] { _ = succeed(deliver_late(day)) }
    expect succeed("thin --days 1") == [2, 5, 7].map(day => "dropped {date(day)}\n").join("")
    expect succeed("list").lines() == [
      "2020-03-01  whole  kept for 2020-03-06",
      "2020-03-03  whole  kept for 2020-03-06",
      "2020-03-06  whole  official",
      "2020-03-09  whole",
    ]

    for day in [1, 3] {
      expect succeed(reissue(day, 2)) == "revision 2, not in use\n"
    }

    expect_days([1, 3, 6, 9])
  })
}

test "a date that was thinned away counts as never saved" with scenarios {
  with_nights([1, 2, 3], official: [1], limit: each(0, 9), () => {
    for command in [reissue(2, 2), "thin --days 1"] { _ = succeed(command) }
    write_file("other", "another table")
    expect run_command("a correct {date(2)} other --reason why").exit_code == 1

    _ = succeed("save {date(2)} other --late")
    expect succeed("get {date(2)} --revision 1") == "another table"
    expect succeed("revisions {date(2)}").lines().size == 1
    expect_days([1, 3])
  })
}
