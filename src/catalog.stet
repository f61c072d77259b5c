// The list of retained nights, and which file holds each.
import codec
import file_trees
import json { Json }
import sha256
import time { Date }
import ./chains { Limit }

// One of a night's tables. If it isn't whole, it's kept as a difference from the next one.
pub data Revision { date: Date, sha256: Text, is_whole: Bool }

pub type Catalog {
  pub readonly limit: Limit,
  pub readonly official: List<Date>,
  pub readonly revisions: List<Revision>,
}
  // The nights are in order, oldest first.
  // allow(slow-guard): ten years have under 4,000 nights
  claim every later in 0..@revisions.size {
    every at in 0..later { @revisions[at].date < @revisions[later].date }
  }
  // **Short chains.** Every night is within the limit of a whole copy.
  // allow(slow-guard): the inner search stops at the next whole copy
  claim every at in 0..@revisions.size {
    any whole in at..@revisions.size { @revisions[whole].is_whole and whole - at <= @limit }
  }
  // **Official dates stay.** No change loses a mark, the night that it relies on, or the newest
  // night.
  claim every method { keeps_essentials(old self, self) }
  // **The past is fixed.** No change gives a night another table, or adds one before the newest.
  claim every method { adds_only_later(old self, self) }
  // **Only thinning drops a night.**
  claim every method except [thin] {
    every revision in old @revisions { @retains(revision) }
  }
  // **The limit is the configured one.** No other change gets room for a chain by raising it.
  claim every method except [set_limit] { @limit == old @limit }

pub Catalog is Json {
  is_saved = true
  revisions as "nights"
}

pub spec fn keeps_essentials(was: Catalog, now: Catalog) -> Bool {
  keeps_marks = every count in was.official { now.official.has(count) }
  keeps_nights = every revision in was.revisions {
    not was.must_keep(revision) or now.retains(revision)
  }

  keeps_marks and keeps_nights
}

pub spec fn adds_only_later(was: Catalog, now: Catalog) -> Bool {
  every revision in now.revisions {
    was.retains(revision) or every earlier in was.revisions { earlier.date < revision.date }
  }
}

pub spec fn Catalog.must_keep(self, revision: Revision) -> Bool {
  @revisions.last() == revision or any count in @official { @is_in_force(revision, count) }
}

// Whether this is the latest night on or before the date.
spec fn Catalog.is_in_force(self, revision: Revision, date: Date) -> Bool {
  revision.date <= date and every other in @revisions { not (revision.date < other.date <= date) }
}

pub spec fn Catalog.retains(self, revision: Revision) -> Bool {
  any kept in @revisions {
    kept.date == revision.date and kept.sha256 == revision.sha256
  }
}

pub spec fn Catalog.has_table(self, date: Date, contents: [u8]) -> Bool {
  any revision in @revisions {
    revision.date == date and revision.sha256 == checksum(contents)
  }
}

pub fn checksum(contents: [u8]) -> Text { codec.hex(sha256.sha256(contents)) }

pub fn Catalog.new(limit: Limit) -> Catalog { Catalog { limit, official: [], revisions: [] } }

pub fn Catalog.is_empty(self) -> Bool { @revisions.is_empty() and @official.is_empty() }

pub fn Catalog.dates(self) -> List<Date> { @revisions.map(revision => revision.date) }

pub fn Catalog.find(self, date: Date) -> Size? {
  @revisions.find_where(revision => revision.date == date)
}

// Returns how many difference files it takes to retrieve a night.
pub fn Catalog.chain_length(self, at: Size) -> Size {
  require at < @revisions.size
  claim result <= @limit and at + result < @revisions.size and @revisions[at + result].is_whole

  @revisions[at..].find_where(night => night.is_whole) else panic("the newest night is whole")
}

// A date's table never changes, so a name stands for the same thing in every catalog. That's why
// a new catalog's files can be written while the old one is still in force.
pub fn Catalog.file_name(self, at: Size) -> Text {
  require at < @revisions.size

  revision = @revisions[at]
  if revision.is_whole {
    "{revision.date}.csv"
  } else {
    "{revision.date}.from-{@revisions[at + 1].date}.diff"
  }
}

pub proof fn same_name_same_tables(was: Catalog, was_at: Size, now: Catalog, now_at: Size) {
  require adds_only_later(was, now), was_at < was.revisions.size, now_at < now.revisions.size

  // **Names keep their meaning.** If two catalogs share a file, they agree on the table that it
  // gives, and on the table that it's a difference from.
  claim if was.file_name(was_at) == now.file_name(now_at) {
    was.revisions[was_at] == now.revisions[now_at]
      and (was.revisions[was_at].is_whole
        or was.revisions[was_at + 1].sha256 == now.revisions[now_at + 1].sha256)
  }
}

pub fn Catalog.file_names(self) -> List<Text> {
  List.filled_by(@revisions.size, at => @file_name(at))
}

// Returns the files among `present` that have been replaced, or were never put in force.
pub fn Catalog.leftovers(self, present: [Text]) -> List<Text> {
  needed = Set.of(@file_names())

  // If a night's own file is missing, another of that date may be all that's left of it.
  missing = @missing_dates(present)
  present.filter(name => {
    is_spent = date_of_file(name) is some(date) and not missing.has(date)
    not needed.has(name) and (is_spent or file_trees.is_unfinished(name))
  })
}

// Whether the files show that a later night was saved, as when this catalog came from a backup. An
// interrupted save may leave a later night's file too, but then its note is there.
pub fn Catalog.is_behind(self, present: [Text]) -> Bool {
  dates = present.filter_map(name => date_of_file(name))
  dates.any(date => @is_awaited(date) and not present.has(pending_note_name(date)))
}

// The note has to outlast the night's own file, so its name sorts later. Leftovers are removed in
// that order.
pub fn pending_note_name(date: Date) -> Text { "{date}.pending" }

fn Catalog.missing_dates(self, present: [Text]) -> List<Date> {
  names = Set.of(present)
  @file_names().filter(name => not names.has(name)).filter_map(name => date_of_file(name))
}

// Returns none for a name that this program never gave a file. Only earlier versions wrote .lost.
fn date_of_file(name: Str) -> Date? {
  (date, some(rest)) = name.cut('.') else return none
  base = rest.strip_prefix("from-")?.strip_suffix(".diff")
  is_difference = base is some(text) and Date.parse(text) is not none
  if rest is ("csv" | "pending" | "lost") or is_difference { Date.parse(date) } else { none }
}

pub data TooLate { date: Date, newest: Date }

// Adds the newest night, as a whole copy.
pub fn Catalog.add(edit self, date: Date, contents: [u8]) {
  if @revisions.last() is some(newest) and date <= newest.date {
    fail TooLate { date, newest: newest.date }
  }

  @revisions.push(Revision { date, sha256: checksum(contents), is_whole: true })
}

// Turns the night before the newest into a difference, unless a chain would then be too long.
pub fn Catalog.fold_predecessor(edit self) {
  if @revisions.size < 2 { return }
  at = @revisions.size - 2
  start = if @revisions[..at].find_last_where(revision => revision.is_whole) is some(whole) {
    whole + 1
  } else {
    0
  }

  if at - start < @limit { @revisions[at].is_whole = false }
}

// Makes a night independent of the ones after it.
pub fn Catalog.make_whole(edit self, at: Size) { @revisions[at].is_whole = true }

pub data NotRetained { date: Date }

// A date can be marked before its table arrives. There's no way to take a mark back.
pub fn Catalog.mark_official(edit self, date: Date) {
  claim if succeeds { @official.has(date) }

  if @official.has(date) { return }
  if @find(date) is none and not @is_awaited(date) { fail NotRetained { date } }
  @official.push(date)
}

// Whether a table for this date can still arrive.
pub fn Catalog.is_awaited(self, date: Date) -> Bool {
  @revisions.all(revision => revision.date < date)
}

// Returns the official dates that rely on a night: its own, and any that passed without a table
// before the next night.
pub fn Catalog.counts_using(self, at: Size) -> List<Date> {
  require at < @revisions.size

  date = @revisions[at].date
  @official.filter(
    count => count == date or (@revisions.get(at + 1) is some(next) and date < count < next.date)
  )
}

pub fn Catalog.set_limit(edit self, limit: Limit) {
  claim @limit == limit

  @limit = limit
  place_whole_copies(edit @revisions, limit)
}

// Drops each night that's neither wanted, nor needed for an official date, nor the newest.
pub fn Catalog.thin(edit self, wanted: [Date]) {
  claim every revision in old @revisions {
    @retains(revision) == (wanted.has(revision.date) or (old self).must_keep(revision))
  }

  claim @limit == old @limit

  var kept = List<Revision>()
  for at, revision in @revisions {
    invariant every done in @revisions[..at] {
      if @must_keep(done) or wanted.has(done.date) { kept.has(done) }
    }

    invariant every stays in kept {
      @revisions[..at].has(stays) and (@must_keep(stays) or wanted.has(stays.date))
    }

    if @is_essential(at) or wanted.has(revision.date) { kept.push(revision) }
  }

  place_whole_copies(edit kept, @limit)
  @revisions = kept
}

fn Catalog.is_essential(self, at: Size) -> Bool {
  require at < @revisions.size
  claim result == @must_keep(@revisions[at])

  at == @revisions.size - 1 or not @counts_using(at).is_empty()
}

fn place_whole_copies(edit revisions: List<Revision>, limit: Limit) {
  claim revisions.size == old revisions.size
  claim every at, revision in old revisions {
    revisions[at].date == revision.date and revisions[at].sha256 == revision.sha256
  }

  claim every at in 0..revisions.size {
    any whole in at..revisions.size { revisions[whole].is_whole and whole - at <= limit }
  }

  is_whole = chains.plan(revisions.map(revision => revision.is_whole), limit)
  for at in 0..revisions.size { revisions[at].is_whole = is_whole[at] }
}
