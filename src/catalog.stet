// The list of retained nights, and which file holds each.
import codec
import file_trees
import json { Json }
import sha256
import time { Date }
import ./chains { Limit }

// A night that isn't whole is kept as a difference from the next retained night.
pub data Night { date: Date, sha256: Text, is_whole: Bool }

pub type Catalog {
  pub readonly limit: Limit,
  pub readonly official: List<Date>,
  pub readonly nights: List<Night>,
}
  // The nights are in order, oldest first.
  // allow(slow-guard): ten years have under 4,000 nights
  claim every later in 0..@nights.size {
    every at in 0..later { @nights[at].date < @nights[later].date }
  }
  // **Short chains.** Every night is within the limit of a whole copy.
  // allow(slow-guard): the inner search stops at the next whole copy
  claim every at in 0..@nights.size {
    any whole in at..@nights.size { @nights[whole].is_whole and whole - at <= @limit }
  }
  // **Official dates stay.** No change loses a mark, the night that it relies on, or the newest
  // night.
  claim every method { keeps_essentials(old self, self) }
  // **The past is fixed.** No change gives a night another table, or adds one before the newest.
  claim every method { adds_only_later(old self, self) }
  // **Only thinning drops a night.**
  claim every method except [thin] {
    every night in old @nights { @retains(night) }
  }
  // **The limit is the configured one.** No other change gets room for a chain by raising it.
  claim every method except [set_limit] { @limit == old @limit }

pub Catalog is Json { is_saved = true }

pub spec fn keeps_essentials(was: Catalog, now: Catalog) -> Bool {
  keeps_marks = every count in was.official { now.official.has(count) }
  keeps_nights = every night in was.nights { not was.must_keep(night) or now.retains(night) }
  keeps_marks and keeps_nights
}

pub spec fn adds_only_later(was: Catalog, now: Catalog) -> Bool {
  every night in now.nights {
    was.retains(night) or every earlier in was.nights { earlier.date < night.date }
  }
}

pub spec fn Catalog.must_keep(self, night: Night) -> Bool {
  @nights.last() == night or any count in @official { @is_in_force(night, count) }
}

// Whether this is the latest night on or before the date.
spec fn Catalog.is_in_force(self, night: Night, date: Date) -> Bool {
  night.date <= date and every other in @nights { not (night.date < other.date <= date) }
}

pub spec fn Catalog.retains(self, night: Night) -> Bool {
  any kept in @nights { kept.date == night.date and kept.sha256 == night.sha256 }
}

pub spec fn Catalog.has_table(self, date: Date, contents: [u8]) -> Bool {
  any night in @nights { night.date == date and night.sha256 == checksum(contents) }
}

pub fn checksum(contents: [u8]) -> Text { codec.hex(sha256.sha256(contents)) }

pub fn Catalog.new(limit: Limit) -> Catalog { Catalog { limit, official: [], nights: [] } }

pub fn Catalog.is_empty(self) -> Bool { @nights.is_empty() and @official.is_empty() }

pub fn Catalog.dates(self) -> List<Date> { @nights.map(night => night.date) }

pub fn Catalog.find(self, date: Date) -> Size? { @nights.find_where(night => night.date == date) }

// Returns how many difference files it takes to retrieve a night.
pub fn Catalog.chain_length(self, at: Size) -> Size {
  require at < @nights.size
  claim result <= @limit and at + result < @nights.size and @nights[at + result].is_whole

  @nights[at..].find_where(night => night.is_whole) else panic("the newest night is whole")
}

// A date's table never changes, so a name stands for the same thing in every catalog. That's why
// a new catalog's files can be written while the old one is still in force.
pub fn Catalog.file_name(self, at: Size) -> Text {
  require at < @nights.size

  night = @nights[at]
  if night.is_whole { "{night.date}.csv" } else { "{night.date}.from-{@nights[at + 1].date}.diff" }
}

pub proof fn same_name_same_tables(was: Catalog, was_at: Size, now: Catalog, now_at: Size) {
  require adds_only_later(was, now), was_at < was.nights.size, now_at < now.nights.size

  // **Names keep their meaning.** If two catalogs share a file, they agree on the table that it
  // gives, and on the table that it's a difference from.
  claim if was.file_name(was_at) == now.file_name(now_at) {
    was.nights[was_at] == now.nights[now_at]
      and (was.nights[was_at].is_whole
        or was.nights[was_at + 1].sha256 == now.nights[now_at + 1].sha256)
  }
}

pub fn Catalog.file_names(self) -> List<Text> { List.filled_by(@nights.size, at => @file_name(at)) }

// Returns the files among `present` that have been replaced, or were never put in force.
pub fn Catalog.leftovers(self, present: [Text]) -> List<Text> {
  needed = Set.of(@file_names())

  // If a night's own file is missing, another of that date may be all that's left of it.
  missing = @missing_dates(present)
  present.filter(name => {
    is_spent = date_of_file(name) is some(date) and not missing.has(date)
    not needed.has(name) and (is_spent or file_trees.is_unfinished(name))
  })
}

// Whether the files show that a later night was saved, as when this catalog came from a backup. An
// interrupted save may leave a later night's file too, but then its note is there.
pub fn Catalog.is_behind(self, present: [Text]) -> Bool {
  dates = present.filter_map(name => date_of_file(name))
  dates.any(date => @is_awaited(date) and not present.has(pending_note_name(date)))
}

// The note has to outlast the night's own file, so its name sorts later. Leftovers are removed in
// that order.
pub fn pending_note_name(date: Date) -> Text { "{date}.pending" }

fn Catalog.missing_dates(self, present: [Text]) -> List<Date> {
  names = Set.of(present)
  @file_names().filter(name => not names.has(name)).filter_map(name => date_of_file(name))
}

// Returns none for a name that this program never gave a file. Only earlier versions wrote .lost.
fn date_of_file(name: Str) -> Date? {
  (date, some(rest)) = name.cut('.') else return none
  base = rest.strip_prefix("from-")?.strip_suffix(".diff")
  is_difference = base is some(text) and Date.parse(text) is not none
  if rest is ("csv" | "pending" | "lost") or is_difference { Date.parse(date) } else { none }
}

pub data TooLate { date: Date, newest: Date }

// Adds the newest night, as a whole copy.
pub fn Catalog.add(edit self, date: Date, contents: [u8]) {
  if @nights.last() is some(newest) and date <= newest.date {
    fail TooLate { date, newest: newest.date }
  }

  @nights.push(Night { date, sha256: checksum(contents), is_whole: true })
}

// Turns the night before the newest into a difference, unless a chain would then be too long.
pub fn Catalog.fold_predecessor(edit self) {
  if @nights.size < 2 { return }
  at = @nights.size - 2
  start = if @nights[..at].find_last_where(night => night.is_whole) is some(whole) {
    whole + 1
  } else {
    0
  }

  if at - start < @limit { @nights[at].is_whole = false }
}

// Makes a night independent of the ones after it.
pub fn Catalog.make_whole(edit self, at: Size) { @nights[at].is_whole = true }

pub data NotRetained { date: Date }

// A date can be marked before its table arrives. There's no way to take a mark back.
pub fn Catalog.mark_official(edit self, date: Date) {
  claim if succeeds { @official.has(date) }

  if @official.has(date) { return }
  if @find(date) is none and not @is_awaited(date) { fail NotRetained { date } }
  @official.push(date)
}

// Whether a table for this date can still arrive.
pub fn Catalog.is_awaited(self, date: Date) -> Bool { @nights.all(night => night.date < date) }

// Returns the official dates that rely on a night: its own, and any that passed without a table
// before the next night.
pub fn Catalog.counts_using(self, at: Size) -> List<Date> {
  require at < @nights.size

  date = @nights[at].date
  @official.filter(
    count => count == date or (@nights.get(at + 1) is some(next) and date < count < next.date)
  )
}

pub fn Catalog.set_limit(edit self, limit: Limit) {
  claim @limit == limit

  @limit = limit
  place_whole_copies(edit @nights, limit)
}

// Drops each night that's neither wanted, nor needed for an official date, nor the newest.
pub fn Catalog.thin(edit self, wanted: [Date]) {
  claim every night in old @nights {
    @retains(night) == (wanted.has(night.date) or (old self).must_keep(night))
  }

  claim @limit == old @limit

  var kept = List<Night>()
  for at, night in @nights {
    invariant every done in @nights[..at] {
      if @must_keep(done) or wanted.has(done.date) { kept.has(done) }
    }

    invariant every stays in kept {
      @nights[..at].has(stays) and (@must_keep(stays) or wanted.has(stays.date))
    }

    if @is_essential(at) or wanted.has(night.date) { kept.push(night) }
  }

  place_whole_copies(edit kept, @limit)
  @nights = kept
}

fn Catalog.is_essential(self, at: Size) -> Bool {
  require at < @nights.size
  claim result == @must_keep(@nights[at])

  at == @nights.size - 1 or not @counts_using(at).is_empty()
}

fn place_whole_copies(edit nights: List<Night>, limit: Limit) {
  claim nights.size == old nights.size
  claim every at, night in old nights {
    nights[at].date == night.date and nights[at].sha256 == night.sha256
  }

  claim every at in 0..nights.size {
    any whole in at..nights.size { nights[whole].is_whole and whole - at <= limit }
  }

  is_whole = chains.plan(nights.map(night => night.is_whole), limit)
  for at in 0..nights.size { nights[at].is_whole = is_whole[at] }
}
