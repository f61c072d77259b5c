// The three ways to change an archive: adding a table, giving one again, and revising the catalog.
// Each mends lost revisions from their spares as it goes, so no command has to.
import time { Date }
import ./archive { Archive, Editor, Table }
import ./catalog { Catalog, RevisionId, is_same_history, is_sound_change, keeps_counted_tables }

pub type Addition = newest_night | late_night | correction(reason: Str)

// Whether a catalog has come into force that has this table for this date.
pub spec fn is_committed(date: Date, contents: [u8]) -> Bool {
  any Editor.commit(_, next, _) returned _ {
    any revision in next.revisions {
      revision.date == date and revision.sha256 == catalog.checksum(contents)
    }
  }
}

// Returns the new revision's position. It mends first, since the tables beside the new one may have
// to be rewritten.
pub fn add_table(
  edit editor: Editor,
  addition: Addition,
  date: Date,
  take contents: List<u8>,
) -> Size {
  proved require if addition is :late_night {
    editor.archive.catalog.find(date) is none and not editor.archive.catalog.is_awaited(date)
  }

  claim if succeeds { is_committed(date, old contents) }
  claim before Editor.commit { Editor.commit never failed }
  claim before Editor.commit(target, next, _) { keeps_counted_tables(target.archive.catalog, next) }

  mend_from_spares(edit editor)
  lost_newest = if editor.survey.is_newest_lost { editor.archive.catalog.newest() } else { none }
  (next, at) = with_table(editor, addition, date, contents)
  commit_and_mend(edit editor, next, Table { id: next.revisions[at].id(), contents })

  // Damage to yesterday mustn't cost today's table too, so it's only reported afterward.
  if addition is :newest_night
      and lost_newest is some(previous)
      and editor.archive.find_loss(previous) is some(loss) {
    Log.line("yesterday: {date} was saved, but the night before it can't be retrieved")
    fail loss.cause
  }

  at
}

// Returns the archive's catalog with one more table, and that table's position.
fn with_table(editor: Editor, addition: Addition, date: Date, contents: [u8]) -> (Catalog, Size) {
  proved require if addition is :late_night {
    editor.archive.catalog.find(date) is none and not editor.archive.catalog.is_awaited(date)
  }

  claim if succeeds and result is (next, at) {
    is_sound_change(editor.archive.catalog, next)
      and at < next.revisions.size
      and next.revisions[at].date == date
      and next.revisions[at].sha256 == catalog.checksum(contents)
  }

  var next = copy editor.archive.catalog
  at = match addition {
    :newest_night => {
      next.add(date, contents)
      next.revisions.size - 1
    }
    :late_night => next.add_late(date, contents)
    :correction(reason) => next.correct(date, contents, reason)
  }

  if addition is not :newest_night {
    fold_around(editor.archive, edit next, at)
  } else if not editor.survey.is_newest_lost {
    next.fold_predecessor()
  }

  (next, at)
}

// The new whole table at `at` splits a chain. So this folds whichever whole copies the limit no
// longer calls for, unless that would take a lost table.
fn fold_around(in_force: Archive, edit next: Catalog, at: Size) {
  proved require is_sound_change(in_force.catalog, next)
  claim is_same_history(old next, next)
  claim if succeeds { is_sound_change(in_force.catalog, next) }

  spec inserted = next
  for whole in next.whole_copies_around(at) {
    if next.can_fold(whole) and has_tables_to_fold(in_force, next, whole) { next.fold(whole) }
  }

  proof catalog.whole_copies_are_ignored(in_force.catalog, inserted, next)
}

// Folding a whole copy takes its own table and the next, and the new table is always at hand.
// This fails on a read error, since that may pass, and working around it would cost a whole copy.
fn has_tables_to_fold(in_force: Archive, next: Catalog, whole: Size) -> Bool {
  for revision in next.revisions[whole..whole + 2] {
    loss = in_force.find_loss(revision.id()) else continue
    if loss.cause.is_read_error { fail loss.cause }
    return false
  }

  true
}

// Takes a retained revision's table again, which mends it if it's lost. No spare is used before
// that, since this table may bring back the others without a whole copy of any.
pub fn repeat_table(edit editor: Editor, at: Size, take contents: List<u8>) {
  proved require at < editor.archive.catalog.revisions.size
  proved require editor.archive.catalog.revisions[at].sha256 == catalog.checksum(contents)

  mend(edit editor, at, contents)
  mend_from_spares(edit editor)
  if editor.archive.catalog.newest() is some(newest) and editor.survey.is_newest_lost {
    Log.line("yesterday: {newest.date} can't be retrieved, so current.csv is left as it is")
  }
}

// Makes a change that brings no table. Unless it `mends_first`, one that's refused leaves the
// spares as they are.
pub fn revise<E>(edit editor: Editor, change: fn(edit Catalog) fails E, mends_first: Bool = false) {
  if mends_first { mend_from_spares(edit editor) }
  var next = copy editor.archive.catalog
  change(edit next)
  commit_and_mend(edit editor, next)
}

// A commit that knows of a spare leaves the tidying undone, and a leftover difference may have been
// waiting for the arriving table.
fn commit_and_mend(edit editor: Editor, take next: Catalog, arriving: Table? = none) {
  proved require catalog.keeps_essentials(editor.archive.catalog, next)
  proved require catalog.keeps_tables(editor.archive.catalog, next)
  proved require if arriving is some(given) { next.has_table(given.id, given.contents) }

  editor.commit(next, arriving)
  mend_from_spares(edit editor)
}

// Mends one revision at a time, since each commit takes a new survey.
fn mend_from_spares(edit editor: Editor) {
  claim if succeeds { Editor.commit never failed }
  claim if succeeds {
    is_same_history(old editor.archive.catalog, editor.archive.catalog)
  }

  claim if succeeds { editor.survey.spare is none }
  claim before Editor.commit { Editor.commit never failed }
  claim before Editor.commit(target, next, _) { keeps_counted_tables(target.archive.catalog, next) }

  var mended = Set<RevisionId>()
  while (copy editor.survey.spare) is some(spare) {
    at = editor.archive.catalog.find_table(spare.id.date, spare.contents)
      else panic("it's retained")
    if not mended.add(spare.id) { fail editor.archive.damage(at, "the disk can't read it") }
    mend(edit editor, at, spare.contents)
    Log.line("yesterday: {spare.id.date} was damaged, and has been mended from {spare.file}")
  }
}

// Commits a retained revision's table, and makes that revision whole if it's lost. It commits even
// if nothing is lost, which finishes an interrupted change.
fn mend(edit editor: Editor, at: Size, take contents: List<u8>) {
  proved require at < editor.archive.catalog.revisions.size
  proved require editor.archive.catalog.revisions[at].sha256 == catalog.checksum(contents)
  claim if succeeds {
    is_committed((old editor.archive.catalog).revisions[at].date, old contents)
  }

  claim if succeeds {
    is_same_history(old editor.archive.catalog, editor.archive.catalog)
  }

  var next = copy editor.archive.catalog
  if editor.archive.find_loss(next.revisions[at].id()) is not none { next.make_whole(at) }
  prove next.has_table(next.revisions[at].id(), contents)
  editor.commit(next, Table { id: next.revisions[at].id(), contents })
}
