// Damages an archive just after an interruption, when a night's last sound table may be in a file
// that the catalog doesn't name.
import server/scenarios { read_file, remove_file, run_command, write_file }
import ./main
import ./helpers {
  archive_files, date, deliver, expect_days, expect_failure, save_days, succeed, table_of,
}

const copies: List<Text> = ["a/nights/2020-03-03.csv", "a/current.csv"]

// The 3rd is official. The save of the 4th was killed just after it replaced the catalog, and the
// 4th's file was then cut short.
fn with_lost_fourth(scene: fn()) {
  scenarios.run(main.main, autostart: false, () => {
    save_days(3, limit: 30)
    for command in ["official {date(3)}", deliver(4)] { _ = succeed(command) }
    for path in copies { write_file(path, table_of(3)) }
    write_file("a/nights/2020-03-04.pending", "")
    write_file("a/nights/2020-03-04.csv", table_of(4).first_bytes(14))
    scene()
  })
}

test "a save brings back the nights before a lost one, from either copy" with scenarios {
  (spoiled, is_removed) = (each(0..=2), each(false, true))
  with_lost_fourth(() => {
    if copies.get(spoiled) is some(path) {
      if is_removed { remove_file(path) } else { write_file(path, "scribbled on") }
    }

    outcome = run_command("a {deliver(5)}")
    expect outcome.exit_code == 3 and outcome.stderr.contains("2020-03-04.csv is damaged")
    expect_days([1, 2, 3, 5])
    expect read_file("a/current.csv") == table_of(5)
    expect run_command("a verify").stderr == "yesterday: 1 night can't be retrieved\n"
  })
}

test "a change that's refused leaves those copies alone" with scenarios {
  command = each("thin --days 30", "limit 0", "official {date(2)}")
  with_lost_fourth(() => {
    files = archive_files()
    expect run_command("a {command}").exit_code == 3
    expect archive_files() == files
  })
}
