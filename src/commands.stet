// What each command does. `path` is always the archive's folder.
import file_details
import io
import system
import time { Date }
import ./archive { Archive, Damaged, Editor, Table }
import ./catalog { Catalog, NotRetained, RevisionId, is_same_history, keeps_counted_tables }
import ./chains { Limit }
import ./deliveries
import ./retention { Policy }

pub type Refusal =
  | already_saved(Date)
  | in_the_future(Date)
  | no_such_revision(RevisionId)
  | output_in_archive

pub fn Refusal.message(self) -> Text {
  match self {
    :already_saved(date) => "a different table is already saved for {date}"
    :in_the_future(date) => "{date} is in the future"
    :no_such_revision(id) => "{id.date} has no revision {id.number}"
    :output_in_archive => "--out can't be inside the archive"
  }
}

// Saving the same table again is harmless, so an interrupted save can simply be repeated.
pub fn save(path: Path, date: Date, file: Path, may_be_late: Bool) {
  // **Saved as received.** It only succeeds once a catalog is in force that has, for this date, the
  // checksum of the bytes that it read.
  claim if succeeds {
    any io.File.read_all(_, _) returned contents { is_committed(date, contents) }
  }

  // **What was counted from stays in use.**
  claim before Editor.commit(target, next, _) { keeps_counted_tables(target.archive.catalog, next) }

  // A mistyped year would otherwise shut out every night until then. No time zone is a whole day
  // ahead of UTC.
  if date > time.date(Clock.now() + 24h) { fail Refusal.in_the_future(date) }

  contents = deliveries.read(file)
  var editor = archive.open_to_change(path)
  if editor.archive.catalog.find(date) is not none {
    at = editor.archive.catalog.find_table(date, contents) else fail Refusal.already_saved(date)
    save_again(edit editor, at, contents)
  } else if may_be_late and not editor.archive.catalog.is_awaited(date) {
    save_late(edit editor, date, contents)
  } else {
    save_newest(edit editor, date, contents)
  }
}

spec fn is_committed(date: Date, contents: [u8]) -> Bool {
  any Editor.commit(_, next, _) returned _ {
    any revision in next.revisions {
      revision.date == date and revision.sha256 == catalog.checksum(contents)
    }
  }
}

fn save_again(edit editor: Editor, at: Size, take contents: List<u8>) {
  proved require at < editor.archive.catalog.revisions.size
  proved require editor.archive.catalog.revisions[at].sha256 == catalog.checksum(contents)

  // This comes first, since it may bring back the others without a whole copy of any.
  mend(edit editor, at, contents)
  mend_from_spares(edit editor)
  if editor.archive.catalog.newest() is some(newest) and editor.survey.is_newest_lost {
    Log.line("yesterday: {newest.date} can't be retrieved, so current.csv is left as it is")
  }
}

// Makes a revision whole if it's damaged.
fn mend(edit editor: Editor, at: Size, take contents: List<u8>) {
  proved require at < editor.archive.catalog.revisions.size
  proved require editor.archive.catalog.revisions[at].sha256 == catalog.checksum(contents)
  claim if succeeds {
    is_committed((old editor.archive.catalog).revisions[at].date, old contents)
  }

  claim if succeeds {
    is_same_history(old editor.archive.catalog, editor.archive.catalog)
  }

  var next = copy editor.archive.catalog
  if editor.archive.find_loss(next.revisions[at].id()) is not none { next.make_whole(at) }
  prove next.has_table(next.revisions[at].id(), contents)
  editor.commit(next, Table { id: next.revisions[at].id(), contents })
}

// Damage to yesterday mustn't cost today's table too, so it's only reported afterward.
fn save_newest(edit editor: Editor, date: Date, take contents: List<u8>) {
  claim if succeeds { is_committed(date, old contents) }
  claim before Editor.commit { Editor.commit never failed }
  claim before Editor.commit(target, next, _) { keeps_counted_tables(target.archive.catalog, next) }

  mend_from_spares(edit editor)
  lost = if editor.survey.is_newest_lost { editor.archive.catalog.newest() } else { none }

  var next = copy editor.archive.catalog
  next.add(date, contents)
  if lost is none { next.fold_predecessor() }
  editor.commit(next, Table { id: RevisionId { date, number: 1 }, contents })

  // A leftover difference may have been waiting for this table.
  mend_from_spares(edit editor)
  if lost is some(previous) and editor.archive.find_loss(previous) is some(loss) {
    Log.line("yesterday: {date} was saved, but the night before it can't be retrieved")
    fail loss.cause
  }
}

fn save_late(edit editor: Editor, date: Date, take contents: List<u8>) {
  proved require editor.archive.catalog.find(date) is none
    and not editor.archive.catalog.is_awaited(date)
  claim if succeeds { is_committed(date, old contents) }
  claim before Editor.commit { Editor.commit never failed }
  claim before Editor.commit(target, next, _) { keeps_counted_tables(target.archive.catalog, next) }

  mend_from_spares(edit editor)
  var next = copy editor.archive.catalog
  at = next.add_late(date, contents)
  commit_insertion(edit editor, next, at, contents)
  mend_from_spares(edit editor)
}

// Each change ends with this, since a commit that knows of a spare leaves the tidying undone. One
// that adds a table or puts one into use also begins with it.
fn mend_from_spares(edit editor: Editor) {
  claim if succeeds { Editor.commit never failed }
  claim if succeeds {
    is_same_history(old editor.archive.catalog, editor.archive.catalog)
  }

  claim if succeeds { editor.survey.spare is none }
  claim before Editor.commit { Editor.commit never failed }
  claim before Editor.commit(target, next, _) { keeps_counted_tables(target.archive.catalog, next) }

  var mended = Set<RevisionId>()
  while (copy editor.survey.spare) is some(spare) {
    at = editor.archive.catalog.find_table(spare.id.date, spare.contents)
      else panic("it's retained")
    if not mended.add(spare.id) { fail editor.archive.damage(at, "the disk can't read it") }
    mend(edit editor, at, spare.contents)
    Log.line("yesterday: {spare.id.date} was damaged, and has been mended from {spare.file}")
  }
}

// Giving the same table again adds nothing, so an interrupted correction can simply be repeated.
pub fn correct(path: Path, date: Date, file: Path, reason: Str) {
  claim if succeeds {
    any io.File.read_all(_, _) returned contents { is_committed(date, contents) }
  }

  // **What was counted from stays in use.**
  claim before Editor.commit(target, next, _) { keeps_counted_tables(target.archive.catalog, next) }

  contents = deliveries.read(file)
  var editor = archive.open_to_change(path)
  at = if editor.archive.catalog.find_table(date, contents) is some(known) {
    save_again(edit editor, known, contents)
    known
  } else {
    add_revision(edit editor, date, contents, reason)
  }

  now = editor.into_catalog()
  Console.print(
    "revision {now.revisions[at].number}{if now.is_in_use(at) { "" } else { ", not in use" }}"
  )
}

// Returns its position.
fn add_revision(edit editor: Editor, date: Date, take contents: List<u8>, reason: Str) -> Size {
  claim if succeeds { is_committed(date, old contents) }
  claim before Editor.commit { Editor.commit never failed }
  claim before Editor.commit(target, next, _) { keeps_counted_tables(target.archive.catalog, next) }

  if editor.archive.catalog.find(date) is none { fail NotRetained { date } }

  mend_from_spares(edit editor)
  var next = copy editor.archive.catalog
  at = next.correct(date, contents, reason)
  commit_insertion(edit editor, next, at, contents)
  mend_from_spares(edit editor)
  at
}

// `next` is the archive's catalog with one more whole table, at `at`. That splits a chain, so this
// folds whichever whole copies the limit doesn't call for, unless it would take a lost table.
fn commit_insertion(edit editor: Editor, take next: Catalog, at: Size, take contents: List<u8>) {
  require at < next.revisions.size == editor.archive.catalog.revisions.size + 1
  proved require next.revisions[at].sha256 == catalog.checksum(contents)
  proved require catalog.is_sound_change(editor.archive.catalog, next)
  claim if succeeds { is_committed((old next).revisions[at].date, old contents) }

  spec inserted = next
  for whole in next.whole_copies_around(at) {
    invariant is_same_history(inserted, next)

    if next.can_fold(whole) and has_tables_to_fold(editor.archive, next, whole) { next.fold(whole) }
  }

  proof catalog.whole_copies_are_ignored(editor.archive.catalog, inserted, next)
  prove next.has_table(next.revisions[at].id(), contents)
  editor.commit(next, Table { id: next.revisions[at].id(), contents })
}

// Folding a whole copy takes its own table and the next one. This fails on a read error, since
// that may pass, and working around it would cost a whole copy.
fn has_tables_to_fold(opened: Archive, next: Catalog, whole: Size) -> Bool {
  for revision in next.revisions[whole..whole + 2] {
    loss = opened.find_loss(revision.id()) else continue
    if loss.cause.is_read_error { fail loss.cause }
    return false
  }

  true
}

pub fn use_revision(path: Path, id: RevisionId) {
  // It only succeeds once a catalog is in force that has this revision in use.
  claim if succeeds {
    any Editor.commit(_, next, _) returned _ {
      any at, revision in next.revisions { revision.id() == id and next.is_in_use(at) }
    }
  }

  var editor = archive.open_to_change(path)
  chosen = locate(editor.archive.catalog, id.date, id.number)
  mend_from_spares(edit editor)
  var next = copy editor.archive.catalog
  next.put_in_use(chosen)
  editor.commit(next)
  mend_from_spares(edit editor)
}

// With no number, this gives the revision in use.
pub fn get(path: Path, date: Date, number: Int?, out: Path?) {
  claim before io.save_or_print(target, _) { target is none or io.is_within returned false }

  // A save follows a link that leads to nothing yet, and `is_within` doesn't.
  if out is some(file) and io.is_within(file_details.resolve_link(file), path) {
    fail Refusal.output_in_archive
  }

  contents = retrieve(path, date, number)
  io.save_or_print(out, add => add(contents))
}

// The lock ends with this call, so a slow reader of the output can't hold up the nightly save.
fn retrieve(path: Path, date: Date, number: Int?) -> List<u8> {
  // **The right table.** What's returned has the checksum that was saved for this date, as the
  // revision that was asked for or else the one in use.
  claim if succeeds {
    any archive.open_to_read(_) returned opened {
      any at, revision in opened.catalog.revisions {
        revision.date == date
          and revision.sha256 == catalog.checksum(result)
          and if number is some(asked) {
            revision.number == asked
          } else {
            opened.catalog.is_in_use(at)
          }
      }
    }
  }

  // It reads no night's file except in one rebuild, so that function's limit covers all of it.
  claim never uses io.Folder.read except [archive.read_catalog, Archive.rebuild]
  claim Archive.rebuild.calls.size <= 1

  opened = archive.open_to_read(path)
  if number is none { opened.check_amendments() }
  opened.rebuild(locate(opened.catalog, date, number))
}

fn locate(retained: Catalog, date: Date, number: Int?) -> Size {
  in_use = retained.find(date) else fail NotRetained { date }
  id = RevisionId { date, number: number else return in_use }
  retained.find_revision(id) else fail Refusal.no_such_revision(id)
}

// A listing helps in recovering an archive, so trouble in nights/ is only a warning.
fn catalog_to_list(path: Path) -> Catalog {
  opened = archive.open_to_read(path)
  opened.check_amendments() catch failure {
    warning = match failure {
      Damaged(cause) => cause.message()
      io.Error(e) => e.unquoted()
    }

    Log.line("yesterday: {system.unquoted_line(warning)}")
  }

  opened.into_catalog()
}

pub fn list(path: Path) {
  retained = catalog_to_list(path)
  var lines = List<Text>()
  for at in 0..retained.revisions.size {
    if retained.is_in_use(at) { lines.push(describe_night(retained, at)) }
  }

  for date in retained.official {
    if retained.find(date) is not none { continue }
    lines.push("{date}  {if retained.is_awaited(date) { "awaited" } else { "no table" }}  official")
  }

  for line in lines.sorted() { Console.print(line) }
}

fn describe_night(retained: Catalog, at: Size) -> Text {
  (date, length) = (retained.revisions[at].date, retained.chain_length(at))
  form = if length == 0 { "whole" } else { length.with_noun("difference", "differences") }
  var line = "{date}  {form}"
  for count in retained.counts_using(at).sorted() {
    line.add(if count == date { "  official" } else { "  kept for {count}" })
  }

  total = retained.revision_count(date)
  if total > 1 {
    line.add("  revision {retained.revisions[at].number} of {total}")
  }

  line
}

pub fn list_revisions(path: Path, date: Date) {
  retained = catalog_to_list(path)
  in_use = retained.revisions[retained.find(date) else fail NotRetained { date }].number
  revisions = retained.revisions.filter(revision => revision.date == date)
  for revision in revisions.sorted_by(each => each.number) {
    status = if revision.number == in_use { "in use" } else { "not in use" }
    reason = revision.reason.map(text => "  {text}") else ""
    Console.print("{revision.number}  {revision.sha256.first_bytes(12)}  {status}{reason}")
  }
}

pub data NightsLost { count: Size }

pub fn verify(path: Path) {
  opened = archive.open_to_read(path)
  opened.check_catalog()
  (losses, has_current) = (opened.find_losses(opened.catalog.ids()), opened.has_current())
  retained = opened.into_catalog()
  count = retained.dates().size
  if count > 0 and not has_current {
    Log.line("yesterday: current.csv isn't the newest night, until the next change installs it")
  }

  for loss in losses.sorted_by(each => (each.id.date, each.id.number)) {
    (date, number) = (loss.id.date, loss.id.number)
    name = if retained.revision_count(date) > 1 { "{date} revision {number}" } else { "{date}" }
    Console.print("{name}  {loss.cause.message()}")
  }

  if not losses.is_empty() {
    fail NightsLost { count: Set.of(losses.map(loss => loss.id.date)).size }
  }

  Console.print("{count.with_noun("night", "nights")} rebuilt exactly")
}

pub fn mark_official(path: Path, dates: [Date]) {
  // **Marks are made.** It only succeeds once a catalog is in force that has each of these dates.
  claim if succeeds {
    any Editor.commit(_, next, _) returned _ {
      every date in dates { next.official.has(date) }
    }
  }

  change(
    path,
    (edit next) => for at, date in dates {
      invariant every done in dates[..at] { next.official.has(done) }

      next.mark_official(date)
    },
  )
}

pub fn set_limit(path: Path, limit: Limit) {
  claim if succeeds {
    any Editor.commit(_, next, _) returned _ { next.limit == limit }
  }

  change(path, (edit next) => next.set_limit(limit))
}

pub fn thin(path: Path, policy: Policy, is_dry_run: Bool) {
  claim if is_dry_run { archive.Editor.commit never called }

  var dropped = List<Text>()
  if is_dry_run {
    opened = archive.open_to_read(path)
    var trial = copy opened.catalog
    dropped = drop_unneeded(edit trial, policy)
    opened.rehearse(trial)
  } else {
    change(path, (edit next) => dropped = drop_unneeded(edit next, policy))
  }

  for name in dropped {
    Console.print("{if is_dry_run { "would drop" } else { "dropped" }} {name}")
  }
}

// Names each night that it dropped, and each revision that it dropped from a night that stays.
fn drop_unneeded(edit next: Catalog, policy: Policy) -> List<Text> {
  // **Thinning follows the policy.** A revision stays just if it's essential, or the policy keeps
  // its night and, unless it's in use, that night's unused revisions.
  claim every at, revision in old next.revisions {
    is_wanted = policy.keeps(revision.date, (old next).dates())
      and ((old next).is_in_use(at) or policy.keeps_unused(revision.date, (old next).dates()))
    next.retains(revision) == (is_wanted or (old next).must_keep(revision))
  }

  claim catalog.is_sound_change(old next, next) and catalog.keeps_tables_in_use(old next, next)

  (dates, ids) = (next.dates(), next.ids())
  next.thin(policy.wanted(dates), policy.in_use_only(dates))
  gone = ids.filter(id => next.find_revision(id) is none).sorted_by(id => (id.date, id.number))
  var names = gone.map(id => {
    if next.find(id.date) is none { "{id.date}" } else { "{id.date} revision {id.number}" }
  })

  names.dedup()
  names
}

fn change<E>(path: Path, revise: fn(edit Catalog) fails E) {
  var editor = archive.open_to_change(path)
  var next = copy editor.archive.catalog
  revise(edit next)
  editor.commit(next)
  mend_from_spares(edit editor)
}
