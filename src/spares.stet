// Looks for a lost revision's table in the files that a change would remove or overwrite. Those
// are current.csv, and what an interrupted change left in nights/.
part of archive

// The table of a retained revision that can't be retrieved, and the file that gave it.
pub data Spare { id: RevisionId, contents: List<u8>, file: Text }

// What a change has to know of damage before it removes or overwrites anything.
pub data Survey {
  is_newest_lost: Bool = false,
  // The later revisions are tried first, since mending one may bring back those before it.
  spare: Spare? = none,
  // The nights that have a file of a revision that isn't retained, and have lost the one in use.
  needing_dropped_files: List<Date> = [],
}

// Whether it found nothing wrong.
fn Survey.is_clear(self) -> Bool { self == Survey {} }

// A file that may give a revision's table. The catalog doesn't name current.csv, so here that's a
// leftover too.
data Source { path: Text, form: Form, is_leftover: Bool }

fn Archive.take_survey(self) -> Survey {
  at = Size.of(@catalog.revisions.size - 1) else return Survey {}
  var survey = Survey {}, newest: List<u8>? = none
  { newest = @rebuild(at) } catch Damaged(_) { survey.is_newest_lost = true }

  sources = @sources(newest)
  suspects = sources.filter(source => source.is_leftover).map(source => source.form.id)
  unretained = suspects.filter(id => @catalog.find_revision(id) is none)
  survey.needing_dropped_files =
    @find_losses(@catalog.ids_in_use(unretained)).map(loss => loss.id.date)

  var lost = @find_losses(suspects).map(loss => loss.id)

  // A read error may not happen twice, and the two answers have to agree.
  if newest is none { lost.push_unique(@catalog.revisions[at].id()) }

  for id in reverse lost {
    survey.spare = @salvage(id, @sources_for(id, sources)) else continue
    break
  }

  survey
}

// `newest` is the newest night's table, unless that's lost.
fn Archive.sources(self, newest: List<u8>?) -> List<Source> {
  var sources = List<Source>()
  if @revision_in_current(newest) is some(id) {
    sources.push(Source { path: current_file, form: Form { id, base: none }, is_leftover: true })
  }

  in_force = Set.of(@catalog.file_names())
  for name in @night_files() {
    some(:revision(form)) = file_names.parse(name) else continue
    sources.push(Source { path: night_path(name), form, is_leftover: not in_force.has(name) })
  }

  sources
}

// Returns none in the usual case, where it's only a second copy of a sound newest night.
fn Archive.revision_in_current(self, newest: List<u8>?) -> RevisionId? {
  contents = @read_if_file(current_file) catch e {
    // Whatever it holds, it isn't needed while nothing is lost.
    if @find_losses(@catalog.ids()).is_empty() { return none }
    fail e
  }

  if contents == newest { return none }
  sha256 = checksum(try contents)
  @catalog.revisions.last_where(revision => revision.sha256 == sha256)?.id()
}

// Returns the files that may lead to a revision, nearest first. Another retained revision's
// leftovers are left out, since if they're needed, it's a spare itself.
fn Archive.sources_for(self, id: RevisionId, sources: [Source]) -> List<Source> {
  var found = List<Source>(), ids: List<RevisionId> = [id], done = 0
  while done < ids.size {
    next = ids[done]
    takes_leftovers = next == id or @catalog.find_revision(next) is none
    for source in sources {
      if source.form.id != next or (source.is_leftover and not takes_leftovers) { continue }
      found.push(source)
      if source.form.base is some(base) { ids.push_unique(base) }
    }

    done += 1
  }

  found
}

// A file that `salvage` has yet to try.
data Lead {
  source: Source,
  newer: List<u8> = [],  // the table to apply it to, if it's a difference
  steps: Size = 0,       // how many differences lead from a whole copy to its table
}

// Follows each whole copy through each difference from it. A revision that isn't retained has no
// checksum, so every table that turns up for it is followed.
fn Archive.salvage(self, id: RevisionId, sources: [Source]) -> Spare? {
  whole_copies = sources.filter(source => source.form.base is none)
  var leads = whole_copies.reversed().map(source => Lead { source })
  var seen = Set<(RevisionId, Text)>()
  while leads.pop() is some(Lead { source, newer, steps }) {
    var contents = @read_source(source) else continue
    if source.form.base is not none { contents = apply_saved(contents, newer) else continue }

    (own, sha256) = (source.form.id, checksum(contents))
    if @catalog.find_revision(own) is some(at) and @catalog.revisions[at].sha256 != sha256 {
      continue
    }

    if own == id { return Spare { id, contents, file: source.path } }

    // After a `use`, two differences may lead to each other.
    if not seen.add((own, sha256)) or steps == sources.size { continue }
    for next in sources {
      if next.form.base == own {
        leads.push(Lead { source: next, newer: contents, steps: steps + 1 })
      }
    }
  }

  none
}

// A read error may pass, so it isn't taken for damage in a file that would then be destroyed.
fn Archive.read_source(self, source: Source) -> List<u8>? {
  @read_if_file(source.path) catch e {
    if source.is_leftover or e.reason != :other { fail e }
    none
  }
}

fn Archive.read_if_file(self, path: Str) -> List<u8>? {
  @folder.read(path) catch e {
    if e.reason is not (:missing | :link | :is_folder | :not_file) { fail e }
    none
  }
}
