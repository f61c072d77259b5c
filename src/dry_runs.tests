// Compares the real main's `thin --dry-run` with the thinning itself.
import server/scenarios { run_command, write_file }
import ./catalog_format
import ./helpers {
  archive_files, copy_disk, damage, expect_days, read_catalog, restore, saved_catalog, succeed,
  with_days,
}
import ./sound_tables {
  Change, after_each_kill_and_loss, expect_none_destroyed, sound_tables, with_history,
}

test "a dry run drops nothing" with scenarios {
  with_days(3, limit: 9, () => {
    // March 1 was a Sunday.
    expect succeed("thin --days 1 --weeks 2 --dry-run") == "would drop 2020-03-02\n"
    expect_days([1, 2, 3])
  })
}

// Returns the real thinning's exit code.
fn thin_as_rehearsed(command: Str) -> Int {
  (files, were_sound) = (archive_files(), sound_tables())
  rehearsal = run_command("a {command} --dry-run")
  expect archive_files() == files

  outcome = run_command("a {command}")
  expect_none_destroyed(were_sound)
  expect rehearsal.exit_code == outcome.exit_code
  expect rehearsal.stdout == outcome.stdout.replace("dropped", "would drop")
  if outcome.exit_code != 0 {
    expect outcome.exit_code == 3 and outcome.stdout == "" and outcome.stderr == rehearsal.stderr
    expect read_catalog() == catalog_format.decode(files.get("a/catalog.json") else [])
  }

  outcome.exit_code
}

// Every set of the six files is damaged in turn.
test "a dry run ends as the thinning does, whatever is damaged" with scenarios {
  set_time_limit(120s)
  (limit, change) = (each(0, 1, 2, 9), each(Change.thin, :thin_unused))
  with_history(limit, () => {
    (start, names) = (copy_disk(), read_catalog().file_names())
    for damaged_set in 0..64 {
      restore(start)
      damaged = [0, 1, 2, 3, 4, 5].filter(at => (damaged_set >> at) % 2 == 1)
      for at in damaged { damage("a/nights/{names[at]}", is_removed: at % 2 == 0) }
      exit_code = thin_as_rehearsed(change.command)

      // Here only the newest table matters, and the one in use on a night that's cut down.
      is_stopped = damaged.has(5) or (change == :thin_unused and damaged.has(1))
      if limit == 0 {
        expect exit_code == if is_stopped { 3 } else { 0 }
      }
    }
  })
}

test "a dry run ends as the thinning does, after a killed change and damage" with scenarios {
  set_time_limit(120s)
  first = each(Change.all)
  with_history(limit: 3, () => after_each_kill_and_loss(first.command, _ => {
    _ = thin_as_rehearsed(Change.thin_unused.command)
  }))
}

test "a dry run ends as the thinning does, with a catalog from an old backup" with scenarios {
  change = each(Change.save, :use)
  with_history(limit: 0, () => {
    backup = saved_catalog()
    _ = succeed(change.command)
    write_file("a/catalog.json", backup)
    expect thin_as_rehearsed(Change.thin.command) == 3
  })
}
