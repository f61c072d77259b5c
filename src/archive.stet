// The archive's folder. Only this module changes it.
//
// A change writes its new files beside the old ones, replaces the catalog in one rename, and only
// then removes what that catalog doesn't name. So wherever it stops, the catalog on disk has all of
// its files, and a reader has nothing to recover.
part spares

import bytes
import file_trees
import io
import system { Disk }
import time { Date }
import ./catalog { Catalog, RevisionId, checksum, keeps_essentials, keeps_tables }
import ./catalog_format
import ./chains { Limit }
import ./difference { Difference }
import ./file_names { Form }
import ./turns

const catalog_file: Str = "catalog.json"
const nights_folder: Str = "nights"

// This is a separate copy of the newest night, so that editing it can't harm the history.
const current_file: Str = "current.csv"

// An open archive, which is locked until it's dropped.
pub type Archive { folder: io.Folder, lock: io.Lock, pub readonly catalog: Catalog }

// An archive that's open to change, with a survey of the damage in it. Only this can commit.
pub type Editor { pub readonly archive: Archive, pub readonly survey: Survey }

pub data Table { id: RevisionId, contents: List<u8> }

pub table WrongFolder | message: Str {
  not_an_archive      | "isn't an archive, since it has no catalog.json"
  in_use              | "is already in use"
}

pub data Damaged {
  file: Text,
  reason: Text,
  // The checksum of the table that a night's file gave instead. If it's the catalog that's wrong
  // and there's no backup, nothing else can say what a difference's night should have.
  found_sha256: Text? = none,
  // The disk reported an error. Unlike other damage, that may be gone at the next try.
  is_read_error: Bool = false,
}

pub fn Damaged.message(self) -> Text { "{@file} is damaged: {@reason}" }

// Repeating this is harmless until a night has been saved or marked.
pub fn create(path: Path, limit: Limit) {
  claim never uses files except [
    files.read,
    io.Folder.open_or_create,
    io.Folder.lock,
    Disk.lock,
    write_catalog,
  ]

  claim before io.Folder.exists { io.Folder.lock(shared: false) returned _ }
  claim before read_catalog { io.Folder.lock(shared: false) returned _ }

  // It never replaces a catalog that has a night or an official date.
  claim before write_catalog {
    io.Folder.lock(shared: false) returned _
      and (io.Folder.exists(path: catalog_file) returned false
        or any read_catalog(_) returned found {
          found.revisions.size == 0 and found.official.size == 0
        })
  }

  folder = io.Folder.open_or_create(path)
  _lock = turns.wait_for_lock(folder, :change)
  is_unused = if folder.exists(catalog_file) {
    read_catalog(folder).is_empty()
  } else {
    folder.list_names().all(name => name == "lost+found" or file_trees.is_unfinished(name))
  }

  if not is_unused { fail WrongFolder.in_use }
  write_catalog(folder, Catalog(limit))
}

// Readers share the lock, and need no permission to write.
pub fn open_to_read(path: Path) -> Archive {
  claim before read_catalog { io.Folder.lock returned _ }

  folder = io.Folder.open_to_read(path)
  lock = turns.wait_for_lock(folder, :reader)
  Archive { catalog: read_catalog(folder), folder, lock }
}

pub fn open_to_change(path: Path) -> Editor {
  claim if succeeds { Archive.take_survey returned result.survey }
  claim before read_catalog { io.Folder.lock(shared: false) returned _ }

  folder = io.Folder.open_to_edit(path)
  lock = turns.wait_for_lock(folder, :change)
  archive = Archive { catalog: read_catalog(folder), folder, lock }
  Editor { survey: archive.take_survey(), archive }
}

// These release the lock.
pub fn Archive.into_catalog(take self) -> Catalog { @catalog }
pub fn Editor.into_catalog(take self) -> Catalog { @archive.into_catalog() }

fn read_catalog(folder: io.Folder) -> Catalog {
  saved = folder.read(catalog_file) catch io.Error { reason: :missing, .. } {
    fail WrongFolder.not_an_archive
  }

  catalog_format.decode(saved) catch e { fail Damaged { file: catalog_file, reason: e.reason } }
}

fn write_catalog(folder: io.Folder, next: Catalog) {
  folder.save(catalog_file, catalog_format.encode(next))
}

fn night_path(name: Str) -> Text { "{nights_folder}/{name}" }

proof fn same_path_same_name(one: Str, other: Str) {
  claim if night_path(one) == night_path(other) { one == other }
}

// Returns the table of the revision at this position in the catalog.
pub fn Archive.rebuild(self, at: Size) -> List<u8> {
  require at < @catalog.revisions.size

  // **Never the wrong table.** What's returned has the checksum that was taken when it was saved.
  claim if succeeds { checksum(result) == @catalog.revisions[at].sha256 }

  // **Short retrievals.** It reads one whole copy, and no more differences than the limit.
  claim io.Folder.read.calls.size <= 1 + @catalog.limit
  claim Archive.step_back.calls.size <= @catalog.limit

  whole = at + @catalog.chain_length(at)
  @walk_back(@checked(whole, @read_night_file(whole)), from: whole, to: at)
}

// Turns the table of the revision at one position into that of an earlier one.
fn Archive.walk_back(self, take contents: List<u8>, from: Size, to: Size) -> List<u8> {
  claim if succeeds {
    if to < from {
      checksum(result) == @catalog.revisions[to].sha256
    } else {
      result == old contents
    }
  }

  for at in reverse to..from { contents = @step_back(at, contents) }
  contents
}

// Applies a revision's difference file to the table of the one after it.
fn Archive.step_back(self, at: Size, newer: [u8]) -> List<u8> {
  claim if succeeds { checksum(result) == @catalog.revisions[at].sha256 }

  older = apply_saved(@read_night_file(at), newer) else fail @damage(at, "it can't be applied")
  @checked(at, older)
}

fn apply_saved(saved: [u8], newer: [u8]) -> List<u8>? {
  (try bytes.try_decode<Difference>(saved)).apply(newer)
}

fn Archive.read_night_file(self, at: Size) -> List<u8> {
  @folder.read(night_path(@catalog.file_name(at))) catch e {
    match e.reason {
      :missing => fail @damage(at, "it's missing")
      :other => fail Damaged { ..@damage(at, "the disk can't read it"), is_read_error: true }
      else => fail e
    }
  }
}

fn Archive.checked(self, at: Size, take contents: List<u8>) -> List<u8> {
  found_sha256 = checksum(contents)
  if found_sha256 != @catalog.revisions[at].sha256 {
    fail Damaged { ..@damage(at, "it doesn't give the table that was saved"), found_sha256 }
  }

  contents
}

pub fn Archive.damage(self, at: Size, reason: Str) -> Damaged {
  Damaged { file: night_path(@catalog.file_name(at)), reason }
}

// A revision is lost if damage to its own file, or to one further along its chain, stops it from
// being retrieved. That includes a read error.
pub data Loss { id: RevisionId, cause: Damaged }

// Rebuilds those of these revisions that are retained, reading each file once. Returns the ones
// that are lost, in the catalog's order.
pub fn Archive.find_losses(self, ids: [RevisionId]) -> List<Loss> {
  wanted = Set.of(ids)
  needed = @catalog.chains_of(wanted)
  var losses = List<Loss>(), contents = List<u8>(), break_in_chain: Damaged? = none
  for at, revision in reverse @catalog.revisions {
    if not needed.has(revision.id()) { continue }
    if revision.is_whole { break_in_chain = none }
    if break_in_chain is none {
      {
        contents = if revision.is_whole { @rebuild(at) } else { @step_back(at, contents) }
      } catch Damaged(cause) {
        break_in_chain = cause
      }
    }

    if break_in_chain is some(cause) { losses.push(Loss { id: revision.id(), cause }) }
  }

  losses.filter(loss => wanted.has(loss.id)).reversed()
}

pub fn Archive.find_loss(self, id: RevisionId) -> Loss? { @find_losses([id]).first() }

// Whether current.csv is the newest night, and not missing, behind or edited.
pub fn Archive.has_current(self) -> Bool {
  newest = @catalog.revisions.last() else return false
  contents = @folder.read(current_file) catch io.Error { reason: :missing, .. } { return false }
  checksum(contents) == newest.sha256
}

// Puts `next` in force. `arriving` is the table of a revision that's being added or mended. If
// this fails with Damaged, the history hasn't changed.
pub fn Editor.commit(edit self, take next: Catalog, arriving: Table? = none) {
  proved require keeps_essentials(@archive.catalog, next) and keeps_tables(@archive.catalog, next)
  proved require if arriving is some(given) { next.has_table(given.id, given.contents) }

  // The claims below see every change that it makes, and each is synced before the next.
  claim never uses files except [
    files.read,
    io.Folder.make_folders,
    io.Folder.save,
    io.Folder.sync,
    io.Folder.remove,
  ]

  claim before io.Folder.save(_, _, _, _, is_durable) { is_durable }
  claim before io.Folder.remove(_, _, is_durable) { is_durable }
  claim before io.Folder.make_folders(_, _, _, is_durable) { is_durable }

  // **Safe order.** The catalog is only replaced once its new files have all been written.
  claim before write_catalog(_, written) {
    Archive.write_new_files(next: written) returned _ and io.Folder.save never failed
  }

  // **Nothing is missing.** Each file that the new catalog names was in force or has been saved.
  claim before io.Folder.save(_, path, contents, _, _) {
    if path == catalog_file {
      contents == catalog_format.encode(old next).bytes
        and every at in 0..(old next).revisions.size {
          (old @archive.catalog).file_names().has((old next).file_name(at))
            or is_saved(old next, at)
        }
    }
  }

  // **Nothing is overwritten.** A file in force is only ever replaced by its own whole table.
  claim before io.Folder.save(_, path, contents, _, _) {
    every at, revision in (old @archive.catalog).revisions {
      if path == night_path((old @archive.catalog).file_name(at)) {
        revision.is_whole and checksum(contents) == revision.sha256
      }
    }
  }

  // **The right files.** What's saved under a revision's name gives that revision's table.
  claim before io.Folder.save(_, path, contents, _, _) {
    every at in 0..(old next).revisions.size {
      if path == night_path((old next).file_name(at)) { gives_table(old next, at, contents) }
    }
  }

  // A night's file is only removed if the catalog in force doesn't name it.
  claim before io.Folder.remove(_, path, _) {
    if io.Folder.save(path: catalog_file) called {
      io.Folder.save(path: catalog_file) returned _ and not is_needed(old next, path)
    } else {
      not is_needed(old @archive.catalog, path)
    }
  }

  // **Last copies stay.** While there's a spare, nothing is removed, and current.csv isn't
  // replaced.
  claim before io.Folder.remove { has_no_spare(old @survey) }
  claim before io.Folder.save(_, path, _, _, _) {
    if path == current_file { has_no_spare(old @survey) }
  }

  // What a killed run left unsynced is synced before anything is removed.
  claim before io.Folder.remove {
    io.Folder.sync(path: "") returned _ and io.Folder.sync(path: nights_folder) returned _
  }

  // It only succeeds once the new catalog is in force, and current.csv is its newest night.
  // But a revision can be mended while the newest night is lost, and a spare is left alone.
  claim if succeeds {
    io.Folder.save(path: catalog_file) returned _ and @archive.catalog == old next
  }

  claim if succeeds and @archive.catalog.revisions.last() is some(newest) {
    any io.Folder.save(_, path, contents, _, _) returned _ {
      path == current_file and checksum(contents) == newest.sha256
    }
      or (is_mending(old @archive.catalog, arriving) and Archive.rebuild failed)
      or @survey.spare is not none
  }

  @archive.check_catalog()
  @archive.check_nights_cut_down(next)
  @archive.folder.make_folders(nights_folder)

  // What an interrupted run left behind may be taking the room that this one needs.
  if @survey.spare is none { @archive.remove_leftovers(@survey) }

  newest = @newest_table(next, arriving)
  @archive.note_pending_night(next)
  @archive.write_new_files(next, arriving)
  write_catalog(@archive.folder, next)
  @archive.catalog = next

  @archive.record_amendments()

  // A commit may cure damage but never causes any, so a clear survey needn't be taken again.
  if not @survey.is_clear() { @survey = @archive.take_survey() }
  if @survey.spare is not none { return }

  @archive.remove_leftovers(@survey)
  if newest is some(current) { @archive.folder.save(current_file, current.contents) }
}

// Fails on the damage that would stop a commit of this thinning, but changes nothing.
pub fn Archive.rehearse(self, next: Catalog) {
  @check_catalog()
  @check_nights_cut_down(next)

  var needed = @files_to_write(next, arriving: none).flat_map(at => next.form(at).made_from())
  if next.newest() is some(newest) { needed.push(newest) }
  if @find_losses(needed).last() is some(loss) { fail copy loss.cause }
}

// If a night's revision in use is lost, one that would be dropped may be its last sound table.
fn Archive.check_nights_cut_down(self, next: Catalog) {
  staying = Set.of(next.ids())
  losses = @find_losses(next.ids_in_use(@catalog.ids().filter(id => not staying.has(id))))
  for loss in losses {
    Log.line("yesterday: {loss.id.date} can't be cut down, since its revision in use is lost")
  }

  if losses.first() is some(loss) { fail copy loss.cause }
}

spec fn is_needed(in_force: Catalog, path: Str) -> Bool {
  path == catalog_file or any name in in_force.file_names() { path == night_path(name) }
}

spec fn has_no_spare(at_first: Survey) -> Bool {
  at_first.spare is none or (last Archive.take_survey returned latest and latest.spare is none)
}

spec fn is_saved(next: Catalog, at: Size) -> Bool {
  any io.Folder.save(_, path, _, _, _) returned _ { path == night_path(next.file_name(at)) }
}

spec fn gives_table(next: Catalog, at: Size, contents: [u8]) -> Bool {
  if next.revisions[at].is_whole {
    checksum(contents) == next.revisions[at].sha256
  } else {
    any difference_file(newer, older) returned saved {
      saved == contents
        and checksum(newer) == next.revisions[at + 1].sha256
        and checksum(older) == next.revisions[at].sha256
    }
  }
}

// Originals may be given back in any order, so a mend doesn't depend on the newest night.
fn Editor.newest_table(self, next: Catalog, arriving: Table?) -> Table? {
  newest = try next.newest()
  @archive.table_of(newest, arriving) catch Damaged(cause) {
    if not is_mending(@archive.catalog, arriving) or not @survey.is_newest_lost { fail cause }
    return none
  }
}

fn is_mending(in_force: Catalog, arriving: Table?) -> Bool {
  arriving is some(given) and in_force.find_revision(given.id) is not none
}

// Without this note, a save that's then interrupted would look like a catalog from an old backup.
// It's removed as a leftover, whether or not the night comes into force.
fn Archive.note_pending_night(self, next: Catalog) {
  newest = next.newest() else return
  if not @catalog.is_awaited(newest.date) { return }
  @folder.save(night_path(file_names.pending_note(newest.date)), "")
}

// This comes after the catalog, so that no interruption leaves a tally that's ahead of it.
fn Archive.record_amendments(self) {
  path = night_path(file_names.tally(@catalog.amendments))
  if @catalog.amendments > 0 and not @folder.exists(path) { @folder.save(path, "") }
}

// Returns positions in `next`. A file that's in force is only written again if it's the whole copy
// of the arriving table, which may need mending.
fn Archive.files_to_write(self, next: Catalog, arriving: Table?) -> List<Size> {
  claim every at in 0..next.revisions.size {
    result.has(at) or @catalog.file_names().has(next.file_name(at))
  }

  claim every at in result {
    at < next.revisions.size and every was_at in 0..@catalog.revisions.size {
      next.revisions[at].is_whole or next.file_name(at) != @catalog.file_name(was_at)
    }
  }

  in_force = Set.of(@catalog.file_names())
  List.filled_by(next.revisions.size, at => Size(at)).filter(at => {
    may_need_mending = next.revisions[at].is_whole and arriving?.id == next.revisions[at].id()
    may_need_mending or not in_force.has(next.file_name(at))
  })
}

fn Archive.write_new_files(self, next: Catalog, arriving: Table?) {
  proved require keeps_tables(@catalog, next)
  proved require if arriving is some(given) { next.has_table(given.id, given.contents) }

  positions = @files_to_write(next, arriving)

  // Going from the newest night back, each table can be rebuilt from the one just written.
  var at_hand: Table? = none
  for step, at in reverse positions {
    invariant if at_hand is some(known) { next.has_table(known.id, known.contents) }
    invariant every done in positions[step..] { is_saved(next, done) }

    (form, name) = (next.form(at), next.file_name(at))

    prove every other in 0..next.revisions.size {
      if night_path(name) == night_path(next.file_name(other)) { other == at }
    } by {
      same_path_same_name(name, next.file_name(other))
      next.names_differ(at, other)
    }

    prove every was_at, was in @catalog.revisions {
      if night_path(name) == night_path(@catalog.file_name(was_at)) {
        was.is_whole and was == next.revisions[at]
      }
    } by {
      same_path_same_name(name, @catalog.file_name(was_at))
      catalog.same_name_same_tables(@catalog, was_at, next, at)
    }

    if form.base is some(base) {
      newer = @table_of(base, arriving, at_hand)
      own = @table_of(form.id, arriving, newer)
      proof catalog.same_id_same_table(@catalog, next, at + 1, newer.contents)
      proof catalog.same_id_same_table(@catalog, next, at, own.contents)
      @folder.save(night_path(name), difference_file(newer.contents, own.contents))
      at_hand = own
    } else {
      own = @table_of(form.id, arriving, at_hand)
      proof catalog.same_id_same_table(@catalog, next, at, own.contents)
      @folder.save(night_path(name), own.contents)
      at_hand = own
    }
  }
}

// Starts from the table at hand if that's in this revision's chain, and otherwise from a whole
// copy.
fn Archive.table_of(self, id: RevisionId, arriving: Table?, at_hand: Table? = none) -> Table {
  claim if succeeds {
    result.id == id
      and (arriving == result or at_hand == result or @catalog.has_table(id, result.contents))
  }

  if arriving is some(given) and given.id == id { return given }
  if at_hand is some(known) and known.id == id { return known }

  at = @catalog.find_revision(id) else panic("a revision is either arriving or retained")
  if at_hand is some(known)
      and @catalog.find_revision(known.id) is some(from)
      and at < from <= at + @catalog.chain_length(at) {
    return Table { id, contents: @walk_back(known.contents, from, to: at) }
  }

  Table { id, contents: @rebuild(at) }
}

// This will soon be all that's left of `older`, so it's tried out just as a reader would use it.
fn difference_file(newer: [u8], older: [u8]) -> List<u8> {
  claim apply_saved(result, newer) == older

  saved = bytes.encode(difference.between(newer, older))
  if apply_saved(saved, newer) != older { panic("a difference gives back its table") }
  saved
}

// Fails if a night was saved, or the history amended, after this catalog was written.
pub fn Archive.check_catalog(self) {
  if @catalog.is_behind(@night_files()) { fail old_catalog() }
}

// Fails if this catalog may be wrong about which revisions are in use.
pub fn Archive.check_amendments(self) {
  if @catalog.lacks_amendments(@night_files()) { fail old_catalog() }
}

fn old_catalog() -> Damaged {
  Damaged { file: catalog_file, reason: "it's older than the files in {nights_folder}/" }
}

// Returns their names, sorted.
fn Archive.night_files(self) -> List<Text> {
  @folder.list_names(nights_folder) catch io.Error { reason: :missing, .. } { [] }
}

fn Archive.remove_leftovers(self, survey: Survey) {
  // A killed run may have replaced the catalog without syncing. A power cut would then bring back
  // the one that needs these files.
  @folder.sync()

  // It may also have removed a later night's file without syncing. If that came back without its
  // note, the catalog would seem to be behind.
  @folder.sync(nights_folder)
  for name in @catalog.removable_leftovers(@night_files(), survey.needing_dropped_files) {
    @remove_night_file(name)
  }
}

fn Archive.remove_night_file(self, name: Str) {
  proved require not @catalog.file_names().has(name)

  // No other name leads to this path.
  prove every needed in @catalog.file_names() { night_path(name) != night_path(needed) } by {
    same_path_same_name(name, needed)
  }

  @folder.remove(night_path(name))
}
