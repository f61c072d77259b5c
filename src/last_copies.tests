// Damages an archive just after an interruption, when a night's last sound table may be in a file
// that the catalog doesn't name.
import bytes
import file_details
import sim
import server/scenarios { main_host, read_file, remove_file, run_command, write_file }
import ./catalog { checksum }
import ./difference
import ./handwritten { entry, fifth_table, first_table, third_table, write_catalog, write_files }
import ./helpers {
  Files, after_each_failing_call, after_each_kill, after_each_power_cut, archive_files, copy_disk,
  damage, date, deliver, expect_damage, expect_days, finished_files, kill_during, night_files,
  read_catalog, restore, succeed, table_files, table_of, with_days, with_machine,
}
import ./sound_tables {
  Change, after_each_kill_and_loss, expect_none_destroyed, numbered_tables, sound_tables,
  with_history,
}

const copies: List<Text> = ["a/nights/2020-03-03.csv", "a/current.csv"]

// The 3rd is official. The save of the 4th was killed just after it replaced the catalog, and the
// 4th's file was then cut short.
fn with_lost_fourth(scene: fn()) {
  with_days(3, limit: 30, () => {
    for command in ["official {date(3)}", deliver(4)] { _ = succeed(command) }
    for path in copies { write_file(path, table_of(3)) }
    write_file("a/nights/2020-03-04.pending", "")
    write_file("a/nights/2020-03-04.csv", table_of(4).first_bytes(14))
    scene()
  })
}

test "a save brings back the nights before a lost one, from either copy" with scenarios {
  (spoiled, is_removed) = (each(0..=2), each(false, true))
  with_lost_fourth(() => {
    if copies.get(spoiled) is some(path) { damage(path, is_removed) }
    outcome = run_command("a {deliver(5)}")
    expect outcome.exit_code == 3 and outcome.stderr.contains("2020-03-04.csv is damaged")
    expect_days([1, 2, 3, 5])
    expect read_file("a/current.csv") == table_of(5)
    expect run_command("a verify").stderr == "yesterday: 1 night can't be retrieved\n"
  })
}

test "a change that's refused leaves a lost night's last copies alone" with scenarios {
  command = each("thin --days 30", "limit 0", "official {date(2)}")
  with_lost_fourth(() => {
    files = archive_files()
    expect run_command("a {command}").exit_code == 3
    expect archive_files() == files
  })
}

test "an official night outlives a killed save and damage to the next night" with scenarios {
  with_machine(() => {
    checksum = "0ec1f1e4b57d58e7fe3f7624e133749440e30c5cf33c9d4be2ebf94c3c861ab8"
    write_catalog(limit: 30, official: ["2026-10-15"], [entry("2026-10-15", first_table)], checksum)
    last_copies: List<(Str, Str)> = [
      ("a/current.csv", first_table),
      ("a/nights/2026-10-15.csv", first_table),
    ]
    write_files(last_copies + [("16.csv", third_table), ("17.csv", fifth_table)])
    expect succeed("save 2026-10-16 16.csv") == ""

    write_files(last_copies)
    write_file("a/nights/2026-10-16.pending", "")
    write_file("a/nights/2026-10-16.csv", "id,credits\n101")
    expect_damage("save 2026-10-17 17.csv", "2026-10-16")
    expect succeed("get 2026-10-15") == first_table
  })
}

// A change that's made also brings back every table that it could.
fn expect_safe(change: Change, were_sound: Set<Text>) {
  outcome = run_command("a {change.command}")
  expect outcome.exit_code is 0 | 1 | 3
  expect_none_destroyed(were_sound)
  if change == :save_later { expect read_file("a/current.csv") == numbered_tables[7] }
  if outcome.exit_code != 0 and change != :save_later { return }

  for revision in read_catalog().revisions {
    if not were_sound.has(revision.sha256) { continue }
    expect checksum(succeed("get {revision.date} --revision {revision.number}")) == revision.sha256
  }
}

test "no change destroys a last sound table, whatever was killed and then damaged" with scenarios {
  set_time_limit(120s)
  (first, limit) = (each(Change.all), each(0, 3))
  with_history(limit, () => after_each_kill_and_loss(first.command, were_sound => {
    damaged = copy_disk()
    for second in Change.all {
      expect_safe(second, were_sound)
      restore(damaged)
    }
  }))
}

// Without its note, a killed save's file shows a catalog from an old backup, and stops the next.
fn expect_safe_save() {
  if read_catalog().is_behind(night_files()) {
    files = archive_files()
    expect run_command("a {Change.save_later.command}").exit_code == 3
    expect archive_files() == files
  } else {
    expect_safe(:save_later, sound_tables())
  }
}

test "a killed save that has lost its note costs no sound table" with scenarios {
  with_history(limit: 3, () => after_each_kill(Change.save.command, _ => {
    note = "{date(6)}.pending"
    if night_files().has(note) { remove_file("a/nights/{note}") }
    expect_safe_save()
  }))
}

type Changes = List<Change> where it.size <= 6
type SmallLimit = Int where 0 <= it <= 4

test "no run of killed changes, with damage after each, destroys a last sound table" (
  limit: SmallLimit,
  changes: Changes,
) with scenarios {
  with_history(limit, () => {
    for change in changes {
      were_sound = sound_tables()
      _ = kill_during(change.command, after: Sim.below(48))
      expect_none_destroyed(were_sound)

      paths = table_files().map(name => "a/nights/{name}") + ["a/current.csv"]
      for _ in 0..Sim.below(3) { damage(sim.one_of(paths), is_removed: Sim.below(2) == 0) }
    }

    expect_safe_save()
  })
}

test "if a save is interrupted as it brings back lost nights, the next one does it" with scenarios {
  set_time_limit(120s)
  with_lost_fourth(() => {
    (fifth, sixth) = (deliver(5), deliver(6))
    var seen = Set<Files>()
    after_each_kill(fifth, _ => after_each_power_cut(() => {
      if not seen.add(finished_files()) { return }
      is_lost_night_newest = not succeed("list").contains(date(5))
      expect run_command("a {sixth}").exit_code == if is_lost_night_newest { 3 } else { 0 }
      expect_days([1, 2, 3, 6])
    }))
  })
}

test "a passing read error doesn't cost a lost night's only copy" with scenarios {
  removed = each(0..2)
  with_lost_fourth(() => {
    remove_file(copies[removed])
    (fifth, sixth) = (deliver(5), deliver(6))
    after_each_failing_call(fifth, _ => {
      _ = run_command("a {sixth}")
      expect_days([1, 2, 3, 6])
    })
  })
}

test "a lost night's original brings back those before it, with no whole copy" with scenarios {
  with_lost_fourth(() => {
    _ = succeed(deliver(4))
    expect_days([1, 2, 3, 4])
    expect night_files().filter(name => not name.ends_with(".diff")) == ["2020-03-04.csv"]
    expect read_file("a/current.csv") == table_of(4)
  })
}

test "a current.csv that can't be read doesn't stop a change while nothing is lost" with scenarios {
  with_days(2, limit: 30, () => {
    main_host().run_function(() => file_details.chmod("a/current.csv", 0o200))
    _ = succeed(deliver(3))
    expect_days([1, 2, 3])
  })
}

// The leftover is a difference from the very table that's being saved.
test "a save mends a lost night that only the new table can bring back" with scenarios {
  with_days(1, limit: 30, () => {
    leftover = bytes.encode(difference.between(table_of(2), table_of(1)))
    write_file("a/nights/2020-03-01.from-2020-03-02.diff", leftover)
    for path in ["a/nights/2020-03-01.csv", "a/current.csv"] { remove_file(path) }

    expect run_command("a {deliver(2)}").exit_code == 0
    expect_days([1, 2])
    expect read_file("a/current.csv") == table_of(2)
  })
}

// The 2nd was thinned away, so nothing says which of its two files is sound.
test "a dropped night's damaged file doesn't hide its sound one" with scenarios {
  with_days(3, limit: 30, () => {
    leftovers = archive_files()
    for command in ["official {date(1)}", "thin --days 1"] { _ = succeed(command) }
    for path, contents in leftovers {
      if path.ends_with(".diff") { write_file(path, contents) }
    }

    for name in ["2020-03-01.from-2020-03-03.diff", "2020-03-02.csv"] { damage("a/nights/{name}") }

    expect run_command("a {deliver(4)}").exit_code == 0
    expect_days([1, 3, 4])
  })
}
