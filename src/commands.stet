// What each command does. `path` is always the archive's folder.
import file_details
import io
import system
import time { Date }
import ./archive { Archive, Damaged, Editor }
import ./catalog { Catalog, NotRetained, RevisionId, keeps_counted_tables }
import ./chains { Limit }
import ./changes { is_committed }
import ./deliveries
import ./retention { Policy }

pub type Refusal =
  | already_saved(Date)
  | in_the_future(Date)
  | no_such_revision(RevisionId)
  | output_in_archive

pub fn Refusal.message(self) -> Text {
  match self {
    :already_saved(date) => "a different table is already saved for {date}"
    :in_the_future(date) => "{date} is in the future"
    :no_such_revision(id) => "{id.date} has no revision {id.number}"
    :output_in_archive => "--out can't be inside the archive"
  }
}

// Saving the same table again is harmless, so an interrupted save can simply be repeated.
pub fn save(path: Path, date: Date, file: Path, may_be_late: Bool) {
  // **Saved as received.** It only succeeds once a catalog is in force that has, for this date, the
  // checksum of the bytes that it read.
  claim if succeeds {
    any io.File.read_all(_, _) returned contents { is_committed(date, contents) }
  }

  // **What was counted from stays in use.**
  claim before Editor.commit(target, next, _) { keeps_counted_tables(target.archive.catalog, next) }

  // A mistyped year would otherwise shut out every night until then. No time zone is a whole day
  // ahead of UTC.
  if date > time.date(Clock.now() + 24h) { fail Refusal.in_the_future(date) }

  contents = deliveries.read(file)
  var editor = archive.open_to_change(path)
  if editor.archive.catalog.find(date) is not none {
    at = editor.archive.catalog.find_table(date, contents) else fail Refusal.already_saved(date)
    changes.repeat_table(edit editor, at, contents)
  } else if may_be_late and not editor.archive.catalog.is_awaited(date) {
    _ = changes.add_table(edit editor, :late_night, date, contents)
  } else {
    _ = changes.add_table(edit editor, :newest_night, date, contents)
  }
}

// Giving the same table again adds nothing, so an interrupted correction can simply be repeated.
pub fn correct(path: Path, date: Date, file: Path, reason: Str) {
  claim if succeeds {
    any io.File.read_all(_, _) returned contents { is_committed(date, contents) }
  }

  // **What was counted from stays in use.**
  claim before Editor.commit(target, next, _) { keeps_counted_tables(target.archive.catalog, next) }

  contents = deliveries.read(file)
  var editor = archive.open_to_change(path)
  at = if editor.archive.catalog.find_table(date, contents) is some(known) {
    changes.repeat_table(edit editor, known, contents)
    known
  } else {
    if editor.archive.catalog.find(date) is none { fail NotRetained { date } }
    changes.add_table(edit editor, :correction(reason), date, contents)
  }

  now = editor.into_catalog()
  Console.print(
    "revision {now.revisions[at].number}{if now.is_in_use(at) { "" } else { ", not in use" }}"
  )
}

pub fn use_revision(path: Path, id: RevisionId) {
  // It only succeeds once a catalog is in force that has this revision in use.
  claim if succeeds {
    any Editor.commit(_, next, _) returned _ {
      any at, revision in next.revisions { revision.id() == id and next.is_in_use(at) }
    }
  }

  var editor = archive.open_to_change(path)
  chosen = locate(editor.archive.catalog, id.date, id.number)
  changes.revise(edit editor, (edit next) => next.put_in_use(chosen), mends_first: true)
}

// With no number, this gives the revision in use.
pub fn get(path: Path, date: Date, number: Int?, out: Path?) {
  claim before io.save_or_print(target, _) { target is none or io.is_within returned false }

  // A save follows a link that leads to nothing yet, and `is_within` doesn't.
  if out is some(file) and io.is_within(file_details.resolve_link(file), path) {
    fail Refusal.output_in_archive
  }

  contents = retrieve(path, date, number)
  io.save_or_print(out, add => add(contents))
}

// The lock ends with this call, so a slow reader of the output can't hold up the nightly save.
fn retrieve(path: Path, date: Date, number: Int?) -> List<u8> {
  // **The right table.** What's returned has the checksum that was saved for this date, as the
  // revision that was asked for or else the one in use.
  claim if succeeds {
    any archive.open_to_read(_) returned opened {
      any at, revision in opened.catalog.revisions {
        revision.date == date
          and revision.sha256 == catalog.checksum(result)
          and if number is some(asked) {
            revision.number == asked
          } else {
            opened.catalog.is_in_use(at)
          }
      }
    }
  }

  // It reads no night's file except in one rebuild, so that function's limit covers all of it.
  claim never uses io.Folder.read except [archive.read_catalog, Archive.rebuild]
  claim Archive.rebuild.calls.size <= 1

  opened = archive.open_to_read(path)
  if number is none { opened.check_amendments() }
  opened.rebuild(locate(opened.catalog, date, number))
}

fn locate(retained: Catalog, date: Date, number: Int?) -> Size {
  in_use = retained.find(date) else fail NotRetained { date }
  id = RevisionId { date, number: number else return in_use }
  retained.find_revision(id) else fail Refusal.no_such_revision(id)
}

// A listing helps in recovering an archive, so trouble in nights/ is only a warning.
fn catalog_to_list(path: Path) -> Catalog {
  opened = archive.open_to_read(path)
  opened.check_amendments() catch failure {
    warning = match failure {
      Damaged(cause) => cause.message()
      io.Error(e) => e.unquoted()
    }

    Log.line("yesterday: {system.unquoted_line(warning)}")
  }

  opened.into_catalog()
}

pub fn list(path: Path) {
  retained = catalog_to_list(path)
  var lines = List<Text>()
  for at in 0..retained.revisions.size {
    if retained.is_in_use(at) { lines.push(describe_night(retained, at)) }
  }

  for date in retained.official {
    if retained.find(date) is not none { continue }
    lines.push("{date}  {if retained.is_awaited(date) { "awaited" } else { "no table" }}  official")
  }

  for line in lines.sorted() { Console.print(line) }
}

fn describe_night(retained: Catalog, at: Size) -> Text {
  (date, length) = (retained.revisions[at].date, retained.chain_length(at))
  form = if length == 0 { "whole" } else { length.with_noun("difference", "differences") }
  var line = "{date}  {form}"
  for count in retained.counts_using(at).sorted() {
    line.add(if count == date { "  official" } else { "  kept for {count}" })
  }

  total = retained.revision_count(date)
  if total > 1 {
    line.add("  revision {retained.revisions[at].number} of {total}")
  }

  line
}

pub fn list_revisions(path: Path, date: Date) {
  retained = catalog_to_list(path)
  in_use = retained.revisions[retained.find(date) else fail NotRetained { date }].number
  revisions = retained.revisions.filter(revision => revision.date == date)
  for revision in revisions.sorted_by(each => each.number) {
    status = if revision.number == in_use { "in use" } else { "not in use" }
    reason = revision.reason.map(text => "  {text}") else ""
    Console.print("{revision.number}  {revision.sha256.first_bytes(12)}  {status}{reason}")
  }
}

pub data NightsLost { count: Size }

pub fn verify(path: Path) {
  opened = archive.open_to_read(path)
  opened.check_catalog()
  (losses, has_current) = (opened.find_losses(opened.catalog.ids()), opened.has_current())
  retained = opened.into_catalog()
  count = retained.dates().size
  if count > 0 and not has_current {
    Log.line("yesterday: current.csv isn't the newest night, until the next change installs it")
  }

  for loss in losses.sorted_by(each => (each.id.date, each.id.number)) {
    (date, number) = (loss.id.date, loss.id.number)
    name = if retained.revision_count(date) > 1 { "{date} revision {number}" } else { "{date}" }
    Console.print("{name}  {loss.cause.message()}")
  }

  if not losses.is_empty() {
    fail NightsLost { count: Set.of(losses.map(loss => loss.id.date)).size }
  }

  Console.print("{count.with_noun("night", "nights")} rebuilt exactly")
}

pub fn mark_official(path: Path, dates: [Date]) {
  // **Marks are made.** It only succeeds once a catalog is in force that has each of these dates.
  claim if succeeds {
    any Editor.commit(_, next, _) returned _ {
      every date in dates { next.official.has(date) }
    }
  }

  var editor = archive.open_to_change(path)
  changes.revise(
    edit editor,
    (edit next) => for at, date in dates {
      invariant every done in dates[..at] { next.official.has(done) }

      next.mark_official(date)
    },
  )
}

pub fn set_limit(path: Path, limit: Limit) {
  claim if succeeds {
    any Editor.commit(_, next, _) returned _ { next.limit == limit }
  }

  var editor = archive.open_to_change(path)
  changes.revise(edit editor, (edit next) => next.set_limit(limit))
}

pub fn thin(path: Path, policy: Policy, is_dry_run: Bool) {
  claim if is_dry_run { archive.Editor.commit never called }

  var dropped = List<Text>()
  if is_dry_run {
    opened = archive.open_to_read(path)
    var trial = copy opened.catalog
    dropped = drop_unneeded(edit trial, policy)
    opened.rehearse(trial)
  } else {
    var editor = archive.open_to_change(path)
    changes.revise(edit editor, (edit next) => dropped = drop_unneeded(edit next, policy))
  }

  for name in dropped {
    Console.print("{if is_dry_run { "would drop" } else { "dropped" }} {name}")
  }
}

// Names each night that it dropped, and each revision that it dropped from a night that stays.
fn drop_unneeded(edit next: Catalog, policy: Policy) -> List<Text> {
  // **Thinning follows the policy.** A revision stays just if it's essential, or the policy keeps
  // its night and, unless it's in use, that night's unused revisions.
  claim every at, revision in old next.revisions {
    is_wanted = policy.keeps(revision.date, (old next).dates())
      and ((old next).is_in_use(at) or policy.keeps_unused(revision.date, (old next).dates()))
    next.retains(revision) == (is_wanted or (old next).must_keep(revision))
  }

  claim catalog.is_sound_change(old next, next) and catalog.keeps_tables_in_use(old next, next)

  (dates, ids) = (next.dates(), next.ids())
  next.thin(policy.wanted(dates), policy.in_use_only(dates))
  gone = ids.filter(id => next.find_revision(id) is none).sorted_by(id => (id.date, id.number))
  var names = gone.map(id => {
    if next.find(id.date) is none { "{id.date}" } else { "{id.date} revision {id.number}" }
  })

  names.dedup()
  names
}
