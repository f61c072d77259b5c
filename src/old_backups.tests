// Restores catalog.json, or more, from a backup that's older than the rest of the archive.
import server/scenarios { CommandResult, run_command, write_file }
import ./helpers { archive_files, date, deliver, saved_catalog, succeed, with_days }
import ./model { Action, Few, Model, Pick }

type FewActions = List<Action> where it.size <= 3

// What's copied from a backup over the archive.
table Restored | prefix: Str {
  catalog      | "a/catalog.json"
  top_files    | "a/c"
  everything   | "a/"
}

test "a backup that lacks a saved night or a correction is reported, and no change acts on it" (
  limit: Few,
  before_backup: FewActions,
  corrected: Pick?,
  after_save: FewActions,
  restored: Restored,
) with scenarios {
  with_days(1, limit, () => {
    var model = Model { limit, days: [1] }
    for action in [Action.save(1)] + before_backup { model.run_to_end(action) }
    backup = archive_files()
    lacked: Action = if corrected is some(pick) { :correct(pick, false) } else { :save(0) }
    for action in [lacked] + after_save { model.run_to_end(action) }
    for path, contents in backup {
      if path.starts_with(restored.prefix) { write_file(path, contents) }
    }

    files = archive_files()
    for command in [deliver(31), "official {date(31)}", "thin --days 1", "limit 1", "verify"] {
      outcome = run_command("a {command}")
      expect archive_files() == files
      expect outcome.exit_code == 3 and outcome.stderr.contains("catalog.json is damaged")
    }
  })
}

// The backup may also lack a saved night, a mark, a thinning or a limit, or nothing at all.
test "with a backup's catalog, readers are told of any amendment that it lacks" (
  limit: Few,
  before_backup: FewActions,
  after_backup: FewActions,
) with scenarios {
  with_days(1, limit, () => {
    var model = Model { limit, days: [1] }
    for action in [Action.save(1), :correct(0, false)] + before_backup { model.run_to_end(action) }
    (backup, backed_up) = (saved_catalog(), copy model)
    listings = ["list"] + model.days.map(day => "revisions {date(day)}")
    outputs = listings.map(command => succeed(command))

    var is_amended = false
    for action in after_backup {
      before = copy model
      model.run_to_end(action)
      if action is :late(_) | :correct(_, _) | :use(_, _) and model != before { is_amended = true }
    }

    write_file("a/catalog.json", backup)
    too_old = "yesterday: catalog.json is damaged: it's older than the files in nights/\n"
    for at, command in listings {
      expect run_command("a {command}")
        == CommandResult { stdout: outputs[at], stderr: if is_amended { too_old } else { "" } }
    }

    for day in backed_up.days + model.days {
      number = backed_up.revisions(day).in_use
      (plain, by_number) =
        (run_command("a get {date(day)}"), run_command("a get {date(day)} --revision {number}"))
      expect by_number.stderr != too_old
      expect plain
        == if is_amended { CommandResult { exit_code: 3, stderr: too_old } } else { by_number }
    }
  })
}
