// Restores catalog.json, or more, from a backup that's older than the rest of the archive.
import server/scenarios { CommandResult, main_host, read_file, run_command, write_file }
import ./handwritten { entry, fifth_table, first_table, third_table, write_catalog, write_files }
import ./helpers {
  archive_files, date, deliver, expect_damage, expect_days, expect_failure, night_files, reissue,
  remove_checksum, saved_catalog, succeed, table_of, with_days, with_machine,
}
import ./model { Action, Few, Model, Pick }

const too_old: Str = "catalog.json is damaged: it's older than the files in nights/"

fn expect_catalog_to_be_behind() {
  files = archive_files()
  for command in ["verify", deliver(3), deliver(5), reissue(3, 3), "use {date(3)} 1", "limit 1"] {
    outcome = run_command("a {command}")
    expect outcome.exit_code == 3 and archive_files() == files
    expect outcome.stderr.ends_with("{too_old}\n")
  }
}

test "a catalog from an old backup doesn't get the later nights removed" with scenarios {
  (days, last_day) = each((1, 2), (1, 5), (2, 5))
  with_days(days, limit: 1, () => {
    backup = saved_catalog()
    for day in days + 1..=last_day { _ = succeed(deliver(day)) }
    files = night_files()

    write_file("a/catalog.json", backup)
    expect_failure(deliver(6), 3, too_old)
    expect night_files() == files
  })
}

// Night 3 stays whole, so the backup still has all of its files.
test "a catalog that's one night behind doesn't cost an official night" with scenarios {
  with_days(3, limit: 2, () => {
    backup = saved_catalog()
    for command in [deliver(4), "official 2020-03-04"] { _ = succeed(command) }

    write_file("a/catalog.json", backup)
    outcome = run_command("a {deliver(5)}")
    expect read_file("a/nights/2020-03-04.csv") == table_of(4)
    expect outcome.exit_code == 3
  })
}

test "verify doesn't pass a catalog from an old backup" with scenarios {
  with_days(3, limit: 2, () => {
    backup = saved_catalog()
    for day in [4, 5] { _ = succeed(deliver(day)) }

    write_file("a/catalog.json", backup)
    expect run_command("a verify").exit_code == 3
  })
}

// Night 2 is thinned away first, and night 4 has two revisions.
table LaterAmendment | command: Str {
  correction         | "correct 2020-03-03 other --reason why"
  late_oldest        | "save 2020-02-01 other --late"
  late_between       | "save 2020-03-02 other --late"
  use                | "use 2020-03-04 1"
}

test "a catalog from before an amendment is noticed, even once that's thinned" with scenarios {
  (amendment, limit, is_thinned) = (each(LaterAmendment.all), each(0, 9), each(false, true))
  with_days(4, limit, () => {
    write_file("other", "another table")
    for command in ["official {date(1)}", "thin --days 2", reissue(4, 2)] { _ = succeed(command) }
    backup = saved_catalog()
    _ = succeed(amendment.command)
    if is_thinned { _ = succeed("thin --days 1") }

    write_file("a/catalog.json", backup)
    expect_catalog_to_be_behind()
  })
}

test "a catalog that had another table for a late night is noticed, checksum or not"
    with scenarios {
  is_bare = each(false, true)
  with_days(3, limit: 0, () => {
    if is_bare { remove_checksum() }
    backup = saved_catalog()
    for command in ["thin --days 2", "save {date(1)} in3 --late"] { _ = succeed(command) }

    write_file("a/catalog.json", backup)
    expect_catalog_to_be_behind()
  })
}

test "get doesn't hand out a table that was replaced after the backup" with scenarios {
  with_days(2, limit: 0, () => {
    _ = succeed("official {date(1)}")
    backup = saved_catalog()
    for command in [reissue(1, 2), "use {date(1)} 2"] { _ = succeed(command) }

    write_file("a/catalog.json", backup)
    for command in ["verify", "get {date(1)}"] { expect_failure(command, 3, too_old) }
    expect succeed("get {date(1)} --revision 1") == table_of(1)
  })
}

test "a restored catalog only gives a replaced table by its number" with scenarios {
  with_machine(() => {
    checksum = "9a35753abc3e857af82eb94307b43fa66315c59a484a822450e7eb002cdd984f"
    entries = [entry("2026-10-15", first_table), entry("2026-10-16", fifth_table)]
    write_catalog(limit: 0, official: ["2026-10-15"], entries, checksum)
    write_files([
      ("a/current.csv", fifth_table),
      ("a/nights/2.amendments", ""),
      ("a/nights/2026-10-15.csv", first_table),
      ("a/nights/2026-10-15.revision-2.csv", third_table),
      ("a/nights/2026-10-16.csv", fifth_table),
    ])

    expect_damage("get 2026-10-15", "older")
    expect succeed("get 2026-10-15 --revision 1") == first_table
  })
}

test "an earlier version's killed save, which left no note, doesn't trouble readers"
    with scenarios {
  with_days(2, limit: 9, () => {
    write_file("a/nights/{date(3)}.csv", table_of(3))
    expect_failure("verify", 3, too_old)
    expect_days([1, 2])
    for command in ["list", "revisions {date(1)}"] { _ = succeed(command) }
  })
}

test "list still works for someone who may not look in nights/" with scenarios {
  with_days(1, limit: 9, () => {
    main_host().edit_disk(disk => disk.denied = ["a/nights"])
    expect run_command("a list") == CommandResult {
      stdout: "2020-03-01  whole\n",
      stderr: "yesterday: a/nights: access is denied\n",
    }
  })
}

type FewActions = List<Action> where it.size <= 3

// What's copied from a backup over the archive.
table Restored | prefix: Str {
  catalog      | "a/catalog.json"
  top_files    | "a/c"
  everything   | "a/"
}

test "a backup that lacks a saved night or a correction is reported, and no change acts on it" (
  limit: Few,
  before_backup: FewActions,
  corrected: Pick?,
  after_save: FewActions,
  restored: Restored,
) with scenarios {
  with_days(1, limit, () => {
    var model = Model { limit, days: [1] }
    for action in [Action.save(1)] + before_backup { model.run_to_end(action) }
    backup = archive_files()
    lacked: Action = if corrected is some(pick) { :correct(pick, false) } else { :save(0) }
    for action in [lacked] + after_save { model.run_to_end(action) }
    for path, contents in backup {
      if path.starts_with(restored.prefix) { write_file(path, contents) }
    }

    files = archive_files()
    for command in [deliver(31), "official {date(31)}", "thin --days 1", "limit 1", "verify"] {
      outcome = run_command("a {command}")
      expect archive_files() == files
      expect outcome.exit_code == 3 and outcome.stderr.contains("catalog.json is damaged")
    }
  })
}

// The backup may also lack a saved night, a mark, a thinning or a limit, or nothing at all.
test "with a backup's catalog, readers are told of any amendment that it lacks" (
  limit: Few,
  before_backup: FewActions,
  after_backup: FewActions,
) with scenarios {
  with_days(1, limit, () => {
    var model = Model { limit, days: [1] }
    for action in [Action.save(1), :correct(0, false)] + before_backup { model.run_to_end(action) }
    (backup, backed_up) = (saved_catalog(), copy model)
    listings = ["list"] + model.days.map(day => "revisions {date(day)}")
    outputs = listings.map(command => succeed(command))

    var is_amended = false
    for action in after_backup {
      before = copy model
      model.run_to_end(action)
      if action is :late(_) | :correct(_, _) | :use(_, _) and model != before { is_amended = true }
    }

    write_file("a/catalog.json", backup)
    warning = "yesterday: {too_old}\n"
    for at, command in listings {
      expect run_command("a {command}")
        == CommandResult { stdout: outputs[at], stderr: if is_amended { warning } else { "" } }
    }

    for day in backed_up.days + model.days {
      number = backed_up.revisions(day).in_use
      (plain, by_number) =
        (run_command("a get {date(day)}"), run_command("a get {date(day)} --revision {number}"))
      expect by_number.stderr != warning
      expect plain
        == if is_amended { CommandResult { exit_code: 3, stderr: warning } } else { by_number }
    }
  })
}
