// Looks for a lost revision's table in the files that a change would remove or overwrite. Those
// are current.csv, and what an interrupted change left in nights/.
part of archive

// The table of a retained revision that can't be retrieved, and the file that gave it.
pub data Spare { id: RevisionId, contents: List<u8>, file: Text }

// What a change has to know of damage before it removes or overwrites anything.
pub data Survey {
  damage_to_newest: Damaged? = none,
  // This is the latest one, since mending it may bring back the revisions before it.
  spare: Spare? = none,
  // The nights whose revision in use is lost, among those with a file of one that isn't retained.
  lost_nights: List<Date> = [],
}

// A file that may give a revision's table. It's stray if the catalog doesn't name it.
data Source { path: Text, form: Form, is_stray: Bool }

fn Archive.take_survey(self) -> Survey {
  at = Size.of(@catalog.revisions.size - 1) else return Survey {}
  var survey = Survey {}, newest: List<u8>? = none
  { newest = @rebuild(at) } catch Damaged(cause) { survey.damage_to_newest = cause }

  sources = @sources(newest)
  suspects = sources.filter(source => source.is_stray).map(source => source.form.id)
  unretained = suspects.filter(id => @catalog.find_revision(id) is none)
  survey.lost_nights = @find_losses(@catalog.ids_in_use(unretained)).map(loss => loss.id.date)

  var lost = @find_losses(suspects).map(loss => loss.id)

  // A read error may not happen twice, and the two answers have to agree.
  if newest is none { lost.push_unique(@catalog.revisions[at].id()) }

  for id in reverse lost {
    var tried = List<RevisionId>()
    survey.spare = @salvage(id, sources, edit tried) else continue
    break
  }

  survey
}

// `newest` is the newest night's table, unless that's lost.
fn Archive.sources(self, newest: List<u8>?) -> List<Source> {
  var sources = List<Source>()
  if @revision_in_current(newest) is some(id) {
    sources.push(Source { path: current_file, form: Form { id, base: none }, is_stray: true })
  }

  in_force = Set.of(@catalog.file_names())
  for name in @night_files() {
    form = catalog.form_of_file(name) else continue
    sources.push(Source { path: night_path(name), form, is_stray: not in_force.has(name) })
  }

  sources
}

// Returns none in the usual case, where it's only a second copy of a sound newest night.
fn Archive.revision_in_current(self, newest: List<u8>?) -> RevisionId? {
  contents = @read_if_file(current_file) catch e {
    // Whatever it holds, it isn't needed while nothing is lost.
    if @find_losses(@catalog.ids()).is_empty() { return none }
    fail e
  }

  if contents == newest { return none }
  sha256 = checksum(try contents)
  @catalog.revisions.last_where(revision => revision.sha256 == sha256)?.id()
}

// Gets a table from any file that gives it. A stray difference may lead through revisions that
// aren't retained. Two may also lead to each other, so `tried` has the revisions that are being
// looked for, and those that weren't found.
fn Archive.salvage(
  self,
  id: RevisionId,
  sources: [Source],
  edit tried: List<RevisionId>,
) -> Spare? {
  if tried.has(id) { return none }
  tried_before = tried.size
  tried.push(id)

  for source in sources {
    if source.form.id != id { continue }
    var contents = @read_source(source) else continue
    if source.form.base is some(base) {
      newer = @salvage(base, sources, edit tried) else continue
      contents = apply_saved(contents, newer.contents) else continue
    }

    if @catalog.find_revision(id) is some(at)
        and @catalog.revisions[at].sha256 != checksum(contents) {
      continue
    }

    tried.truncate(tried_before)
    return Spare { id, contents, file: source.path }
  }

  none
}

// A read error may pass, so it isn't taken for damage in a file that would then be destroyed.
fn Archive.read_source(self, source: Source) -> List<u8>? {
  @read_if_file(source.path) catch e {
    if source.is_stray or e.reason != :other { fail e }
    none
  }
}

fn Archive.read_if_file(self, path: Str) -> List<u8>? {
  @folder.read(path) catch e {
    if e.reason is not (:missing | :link | :is_folder | :not_file) { fail e }
    none
  }
}
