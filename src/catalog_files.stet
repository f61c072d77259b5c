// Which file holds each revision, and what the other files in nights/ mean.
//
// A leftover is a file that this program wrote and the catalog doesn't name. It has been replaced,
// or an interrupted change never put it in force. `present` always lists the names in nights/.
part of catalog

pub fn Catalog.form(self, at: Size) -> Form {
  require at < @revisions.size

  revision = @revisions[at]
  Form { id: revision.id(), base: if revision.is_whole { none } else { @revisions[at + 1].id() } }
}

// A revision's table never changes, so a name stands for the same thing in a catalog and the next.
// That's why a new catalog's files can be written while the old one is still in force.
pub fn Catalog.file_name(self, at: Size) -> Text {
  require at < @revisions.size

  @form(at).name()
}

pub fn Catalog.file_names(self) -> List<Text> {
  List.filled_by(@revisions.size, at => @file_name(at))
}

pub proof fn same_name_same_tables(was: Catalog, was_at: Size, now: Catalog, now_at: Size) {
  require keeps_tables(was, now), was_at < was.revisions.size, now_at < now.revisions.size

  // **Names keep their meaning.** If two catalogs share a file, they agree on the table that it
  // gives, and on the table that it's a difference from.
  claim if was.file_name(was_at) == now.file_name(now_at) {
    was.revisions[was_at] == now.revisions[now_at]
      and (was.revisions[was_at].is_whole
        or was.revisions[was_at + 1].sha256 == now.revisions[now_at + 1].sha256)
  }

  file_names.same_name_same_form(was.form(was_at), now.form(now_at))
}

pub proof fn same_id_same_table(was: Catalog, now: Catalog, at: Size, contents: [u8]) {
  require keeps_tables(was, now), at < now.revisions.size

  spec id = now.revisions[at].id()
  claim if was.has_table(id, contents) or now.has_table(id, contents) {
    checksum(contents) == now.revisions[at].sha256
  }
}

pub proof fn Catalog.names_differ(self, one: Size, other: Size) {
  require one < @revisions.size, other < @revisions.size
  claim if @file_name(one) == @file_name(other) { one == other }

  same_name_same_tables(self, one, self, other)
}

// Returns the leftovers that can go. The nights in `lost` have lost their revision in use.
pub fn Catalog.removable_leftovers(self, present: [Text], lost: [Date] = []) -> List<Text> {
  needed = Set.of(@file_names())
  missing = @nights_missing_a_file(present)
  has_tally = present.has(file_names.tally(@amendments))
  present.filter(name => {
    is_spent = match file_names.parse(name) {
      some(:revision(form)) => not @may_be_last_trace(form.id, missing, lost)
      // A note is about a night's first save, so it stays for as long as that save's file would.
      some(:note(date)) => not @may_be_last_trace(RevisionId { date, number: 1 }, missing, lost)
      some(:tally(count)) => has_tally and count < @amendments
      none => false
    }

    not needed.has(name) and (is_spent or file_trees.is_unfinished(name))
  })
}

// Whether a revision's leftover may be all that remains of its night. A dropped revision's may if
// the one in use is lost, and any other's may if one of the night's own files is missing.
fn Catalog.may_be_last_trace(self, id: RevisionId, missing: [Date], lost: [Date]) -> Bool {
  if @dropped.has(id) { lost.has(id.date) } else { missing.has(id.date) }
}

fn Catalog.nights_missing_a_file(self, present: [Text]) -> List<Date> {
  names = Set.of(present)
  @file_names().filter(name => not names.has(name)).filter_map(file_names.night_of)
}

// Whether the files show a later night or amendment, as when this catalog came from a backup. An
// interrupted save may leave a later night's file too, but then its note is there.
pub fn Catalog.is_behind(self, present: [Text]) -> Bool {
  dates = present.filter_map(file_names.night_of)
  dates.any(date => @is_awaited(date) and not present.has(file_names.pending_note(date)))
    or @lacks_amendments(present)
}

// No interruption makes this true, not even an earlier version's save, which left no note.
pub fn Catalog.lacks_amendments(self, present: [Text]) -> Bool {
  present.any(name => file_names.parse_tally(name) is some(count) and count > @amendments)
}
