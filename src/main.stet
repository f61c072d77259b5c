// yesterday ARCHIVE COMMAND
//
// Reads the command line, and turns each failure into a message and an exit code.
import cli
import io
import system
import time { Date }
import ./archive
import ./catalog
import ./chains { Limit }
import ./changes
import ./commands
import ./deliveries
import ./retention
import ./turns

// Keeps the newest nightly table whole, and older ones as backward differences.
data Options { archive: cli.File, command: Command }

type Command =
  | init(Init)  // start an archive in a new or empty folder
  | save(date: Date, file: cli.File, Save)  // install a night's CSV table
  | correct(date: Date, file: cli.File, Correct)  // add a revision of a retained night
  | use(date: Date, n: Int)  // put one of a night's revisions into use
  | get(date: Date, Get)  // print a retained night's table
  | list  // show the retained nights
  | revisions(date: Date)  // show a night's revisions
  | official(dates: Dates)  // mark count dates, past or future, to be kept for good
  | thin(Thin)  // drop unneeded nights, and combine their differences
  | limit(n: Limit)  // change the most difference files that a retrieval may need
  | verify  // rebuild every table, and check its checksum

type Dates = List<Date> where it.size > 0

data Init {
  limit: Limit = 30,  // the most difference files that a retrieval may need
}

data Save {
  late: Bool,  // also accept a date before the newest night
}

data Correct {
  reason: Reason,  // why the table was reissued
}

type Reason = Text where is_one_line(it) and not it.is_blank(), "must be one line, and not blank"

fn is_one_line(text: Str) -> Bool {
  not text.chars.any(c => c is '\n'..='\r' | '\u{85}' | '\u{2028}' | '\u{2029}')
}

data Get {
  revision: Int?,  // give this revision, and not the one in use
  out: cli.File?,  // write the table to this file instead
}

data Thin {
  days: retention.Days,  // keep every night of the last N days
  weeks: Size = 0,       // keep the last night of each of the last N weeks
  months: Size = 0,      // keep the last night of each of the last N months
  drop_unused: Bool,     // before the last --days, drop unused revisions unless a night is official
  dry_run: Bool,         // only show what would be dropped
}

Options is cli.Cli { archive as "ARCHIVE", command as "COMMAND" }
Init is cli.Cli { limit as "--limit N" }
Save is cli.Cli { late as "--late" }
Correct is cli.Cli { reason as "--reason TEXT" }
Get is cli.Cli { revision as "--revision N", out as "-o --out FILE" }

Thin is cli.Cli {
  days as "--days N", weeks as "--weeks N", months as "--months N"
}

const exit_refused: u8 = 1
const exit_damaged: u8 = 3
const exit_io_error: u8 = 4

// **Two ways in.** Apart from `get`'s output, only `create` and `Editor.commit` change any file.
// So no other code can call their helpers and get around their claims.
claim never uses files except [
  files.read,
  io.Folder.open_to_edit,
  io.Folder.lock,
  system.Disk.lock,
  io.save_or_print,
  archive.create,
  archive.Editor.commit,
]

claim never uses io.save_or_print except [commands.get]

// No command can commit without mending from spares.
claim never uses archive.Editor.commit except [
  changes.add_table,
  changes.repeat_table,
  changes.revise,
]

// Nothing jumps the queue.
claim never uses io.Folder.lock except [turns.wait_for_lock]

// No other command drops a night, since no other method of the catalog can.
claim never uses catalog.Catalog.thin except [commands.thin]

// No other command changes the table in use on a night that may have been counted from.
claim never uses catalog.Catalog.put_in_use except [commands.use_revision]

// Nothing removes a file except the step that `Editor.commit`'s claims are about.
claim never uses io.Folder.remove except [archive.Archive.remove_night_file]

// A commit trusts its archive's catalog to be the one on disk. That needs the exclusive lock, and
// may not be so once a commit has failed.
claim before archive.Editor.commit {
  archive.open_to_change returned _
    and archive.open_to_read never called
    and archive.Editor.commit never failed
}

fn run(path: Path, command: Command) {
  match command {
    :init(init) => archive.create(path, init.limit)
    :save(date, file, save) => commands.save(path, date, file.path(), save.late)
    :correct(date, file, correct) => commands.correct(path, date, file.path(), correct.reason)
    :use(date, number) => commands.use_revision(path, catalog.RevisionId { date, number })
    :get(date, get) => commands.get(path, date, get.revision, get.out?.path())
    :list => commands.list(path)
    :revisions(date) => commands.list_revisions(path, date)
    :official(dates) => commands.mark_official(path, dates)
    :thin(Thin { days, weeks, months, drop_unused, dry_run }) =>
      commands.thin(path, retention.Policy { days, weeks, months, drop_unused }, dry_run)
    :verify => commands.verify(path)
    :limit(limit) => commands.set_limit(path, limit)
  }
}

fn report(exit_code: u8, message: Str) -> u8 {
  io.report(exit_code, "yesterday: {system.unquoted_line(message)}")
}

fn main() -> u8 {
  options = cli.read<Options>("yesterday") catch e { return cli.report(e) }
  run(options.archive.path(), options.command) catch failure {
    return match failure {
      commands.Refusal(refusal) => report(exit_refused, refusal.message())
      deliveries.Unfit(unfit) => report(exit_refused, unfit.message)
      catalog.NotRetained(absent) => report(exit_refused, "no table is retained for {absent.date}")
      catalog.TooLate(late) =>
        report(exit_refused, "{late.date} is older than the newest night, {late.newest}")
      archive.WrongFolder(wrong) => report(exit_refused, "{options.archive.text()} {wrong.message}")
      archive.Damaged(damaged) => {
        found = damaged.found_sha256.map(sum => ", but one with the SHA-256 {sum}") else ""
        report(exit_damaged, damaged.message() + found)
      }
      commands.NightsLost(lost) =>
        report(exit_damaged, "{lost.count.with_noun("night", "nights")} can't be retrieved")
      io.Error(e) => report(exit_io_error, e.unquoted())
    }
  }

  0
}
