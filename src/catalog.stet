// The list of retained nights' revisions, and the rules for changing it.
part catalog_files

import codec
import file_trees
import json { Json }
import sha256
import time { Date }
import ./chains { Limit }
import ./file_names { Form }

// One of a night's tables. If it isn't whole, it's kept as a difference from the next one.
pub data Revision {
  date: Date,
  sha256: Text,
  is_whole: Bool,
  number: Int = 1,
  reason: Text? = none,
}

// The checksum of an earlier version's catalog is of a text that has none of the later fields.
pub Revision is Json { omits_defaults = true }

pub data RevisionId { date: Date, number: Int }

pub fn Revision.id(self) -> RevisionId { RevisionId { date: @date, number: @number } }

// A night that was being kept for an official date when a late night was put just after it.
pub data Kept { night: Date, count: Date }

// A night's revisions are side by side, and **the last of them is the one in use.** So the newest
// table in use ends the list, and is whole.
pub type Catalog {
  pub readonly limit: Limit,
  pub readonly official: List<Date>,
  pub readonly revisions: List<Revision>,
  kept: List<Kept> = [],
  // How many corrections, late nights and changes of the revision in use there have been.
  pub readonly amendments: Size = 0,
  // The revisions that were thinned out of nights that are still retained.
  dropped: List<RevisionId> = [],
}
  // The nights are in order, oldest first, and no two revisions of one share a number.
  // allow(slow-guard): ten years have under 4,000 nights
  claim every later in 0..@revisions.size {
    every at in 0..later {
      @revisions[at].date < @revisions[later].date
        or (@revisions[at].date == @revisions[later].date
          and @revisions[at].number != @revisions[later].number)
    }
  }
  // **Short chains.** Every revision is within the limit of a whole copy.
  // allow(slow-guard): the inner search stops at the next whole copy
  claim every at in 0..@revisions.size {
    any whole in at..@revisions.size { @revisions[whole].is_whole and whole - at <= @limit }
  }
  // **A dropped number isn't reused** while its night is retained, and is forgotten with the night.
  // allow(slow-guard): few nights are ever corrected
  claim every id in @dropped {
    (any revision in @revisions { revision.date == id.date })
      and every revision in @revisions { revision.id() != id }
  }
  // **Official dates stay.** No change loses a mark, a night that it has relied on, or the newest
  // night.
  claim every method { keeps_essentials(old self, self) }
  // **The past is fixed.** No change gives a revision another table or reason.
  claim every method { keeps_tables(old self, self) }
  // A night that stays remembers each number that it has had, and a dropped one stays dropped.
  claim every method { remembers_numbers(old self, self) }
  // Only a correction or a late night adds a table that isn't after the newest night.
  claim every method except [correct, add_late] { adds_only_later(old self, self) }
  // **What was counted from stays in use.**
  claim every method except [put_in_use] { keeps_counted_tables(old self, self) }
  // **Only thinning drops a revision.**
  claim every method except [thin] {
    every revision in old @revisions { @retains(revision) }
  }
  // **The limit is the configured one.** No other change gets room for a chain by raising it.
  claim every method except [set_limit] { @limit == old @limit }

pub Catalog is Json {
  is_saved = true
  omits_defaults = true
  revisions as "nights"
}

pub spec fn keeps_essentials(was: Catalog, now: Catalog) -> Bool {
  opaque

  keeps_marks = every count in was.official { now.official.has(count) }
  keeps_nights = every revision in was.revisions {
    not was.must_keep(revision) or now.retains(revision)
  }

  keeps_for_good = every revision in was.revisions {
    every count in was.official {
      if was.is_kept_for(revision.date, count) { now.is_kept_for(revision.date, count) }
    }
  }

  keeps_marks and keeps_nights and keeps_for_good
}

pub spec fn keeps_tables(was: Catalog, now: Catalog) -> Bool {
  opaque

  every before in was.revisions {
    every after in now.revisions {
      if before.id() == after.id() { before.is_same(after) }
    }
  }
}

spec fn remembers_numbers(was: Catalog, now: Catalog) -> Bool {
  opaque

  (every id in was.dropped { now.rules_out(id) })
    and every before in was.revisions { now.retains(before) or now.rules_out(before.id()) }
}

// Whether this number is recorded as dropped, or its whole night has gone.
spec fn Catalog.rules_out(self, id: RevisionId) -> Bool {
  @dropped.has(id) or every revision in @revisions { revision.date != id.date }
}

pub spec fn keeps_tables_in_use(was: Catalog, now: Catalog) -> Bool {
  every was_at, before in was.revisions {
    every now_at, after in now.revisions {
      if before.date == after.date and was.is_in_use(was_at) and now.is_in_use(now_at) {
        before.is_same(after)
      }
    }
  }
}

pub spec fn keeps_counted_tables(was: Catalog, now: Catalog) -> Bool {
  opaque

  every was_at, before in was.revisions {
    every now_at, after in now.revisions {
      if before.date == after.date and was.is_in_use(was_at) and now.is_in_use(now_at) {
        before.is_same(after) or not was.is_counted(before.date)
      }
    }
  }
}

// Whether they only differ in which revisions are whole.
pub spec fn is_same_history(was: Catalog, now: Catalog) -> Bool {
  was.official == now.official
    and was.kept == now.kept
    and was.dropped == now.dropped
    and was.revisions.size == now.revisions.size
    and every at in 0..was.revisions.size { was.revisions[at].is_same(now.revisions[at]) }
}

pub spec fn is_sound_change(was: Catalog, now: Catalog) -> Bool {
  keeps_essentials(was, now) and keeps_tables(was, now) and keeps_counted_tables(was, now)
}

pub proof fn whole_copies_are_ignored(was: Catalog, now: Catalog, refolded: Catalog) {
  require is_sound_change(was, now), is_same_history(now, refolded)
  claim is_sound_change(was, refolded)
}

pub spec fn adds_only_later(was: Catalog, now: Catalog) -> Bool {
  every revision in now.revisions {
    was.retains(revision) or every earlier in was.revisions { earlier.date < revision.date }
  }
}

pub spec fn Catalog.must_keep(self, revision: Revision) -> Bool {
  @revisions.last()?.date == revision.date or @is_counted(revision.date)
}

// Whether a night is official, or kept for an official date.
spec fn Catalog.is_counted(self, night: Date) -> Bool {
  any count in @official { count == night or @is_kept_for(night, count) }
}

spec fn Catalog.is_kept_for(self, night: Date, count: Date) -> Bool {
  @stands_in(night, count) or @was_kept_for(night, count)
}

fn Catalog.was_kept_for(self, night: Date, count: Date) -> Bool { @kept.has(Kept { night, count }) }

// Whether the date passed without a table, and this is the latest night before it.
spec fn Catalog.stands_in(self, night: Date, date: Date) -> Bool {
  has_passed = any later in @revisions { date < later.date }
  night < date and has_passed and every other in @revisions { not (night < other.date <= date) }
}

spec fn Revision.is_same(self, other: Revision) -> Bool {
  @id() == other.id() and @sha256 == other.sha256 and @reason == other.reason
}

pub spec fn Catalog.retains(self, revision: Revision) -> Bool {
  any kept in @revisions { kept.is_same(revision) }
}

pub spec fn Catalog.has_table(self, id: RevisionId, contents: [u8]) -> Bool {
  any revision in @revisions {
    revision.id() == id and revision.sha256 == checksum(contents)
  }
}

pub fn checksum(contents: [u8]) -> Text { codec.hex(sha256.sha256(contents)) }

pub fn Catalog.new(limit: Limit) -> Catalog { Catalog { limit, official: [], revisions: [] } }

pub fn Catalog.is_empty(self) -> Bool { @revisions.is_empty() and @official.is_empty() }

pub fn Catalog.is_in_use(self, at: Size) -> Bool {
  require at < @revisions.size

  @revisions.get(at + 1)?.date != @revisions[at].date
}

// Returns the retained nights, oldest first.
pub fn Catalog.dates(self) -> List<Date> {
  claim every revision in @revisions { result.has(revision.date) }
  claim every date in result {
    any revision in @revisions { revision.date == date }
  }

  var dates = List<Date>()
  for at, revision in @revisions {
    invariant every done in @revisions[..at] {
      dates.has(done.date) or @revisions.get(at)?.date == done.date
    }

    if @is_in_use(at) { dates.push(revision.date) }
  }

  dates
}

pub fn Catalog.ids(self) -> List<RevisionId> { @revisions.map(revision => revision.id()) }

// Returns the newest night's revision in use, which is the table in current.csv.
pub fn Catalog.newest(self) -> RevisionId? { @revisions.last()?.id() }

// Returns the revision in use on each retained night that one of these belongs to.
pub fn Catalog.ids_in_use(self, ids: [RevisionId]) -> List<RevisionId> {
  ids.filter_map(id => @revisions[try @find(id.date)].id())
}

// Returns the position of a night's revision in use.
pub fn Catalog.find(self, date: Date) -> Size? {
  claim every at, revision in @revisions {
    (result == at) == (revision.date == date and @is_in_use(at))
  }

  @revisions.find_last_where(revision => revision.date == date)
}

pub fn Catalog.find_revision(self, id: RevisionId) -> Size? {
  @revisions.find_where(revision => revision.id() == id)
}

pub fn Catalog.find_table(self, date: Date, contents: [u8]) -> Size? {
  sha256 = checksum(contents)
  @revisions.find_where(revision => revision.date == date and revision.sha256 == sha256)
}

// Returns how many revisions a night has had, including any that were dropped.
pub fn Catalog.revision_count(self, date: Date) -> Size {
  @revisions.count(revision => revision.date == date) + @dropped.count(id => id.date == date)
}

// Returns how many difference files it takes to retrieve a revision.
pub fn Catalog.chain_length(self, at: Size) -> Size {
  require at < @revisions.size
  claim result <= @limit and at + result < @revisions.size and @revisions[at + result].is_whole

  @revisions[at..].find_where(revision => revision.is_whole) else panic("the last one is whole")
}

// Returns the revisions whose files it takes to retrieve these.
pub fn Catalog.chains_of(self, wanted: Set<RevisionId>) -> Set<RevisionId> {
  var needed = Set<RevisionId>(), is_in_chain = false
  for revision in @revisions {
    if is_in_chain or wanted.has(revision.id()) {
      _ = needed.add(revision.id())
      is_in_chain = not revision.is_whole
    }
  }

  needed
}

pub data TooLate { date: Date, newest: Date }

// Adds the newest night, as a whole copy.
pub fn Catalog.add(edit self, date: Date, contents: [u8]) {
  if @revisions.last() is some(newest) and date <= newest.date {
    fail TooLate { date, newest: newest.date }
  }

  @revisions.push(Revision { date, sha256: checksum(contents), is_whole: true })
}

// Adds a night before the newest, as a whole copy, and returns its position.
pub fn Catalog.add_late(edit self, date: Date, contents: [u8]) -> Size {
  proved require @find(date) is none and not @is_awaited(date)

  at = @revisions.find_where(revision => date < revision.date) else panic("it isn't awaited")
  if at > 0 { @keep_for_good(at - 1) }

  // Only the night just before this one stops standing in for a date.
  prove every revision in @revisions {
    every count in @official {
      if @stands_in(revision.date, count) and revision.date < date <= count {
        at > 0 and revision.date == @revisions[at - 1].date and @was_kept_for(revision.date, count)
      }
    }
  }

  @revisions.insert(at, Revision { date, sha256: checksum(contents), is_whole: true })
  @amendments += 1
  at
}

// Records the official dates that the night whose revision in use is at `at` is kept for.
fn Catalog.keep_for_good(edit self, at: Size) {
  require at < @revisions.size and @is_in_use(at)
  claim identical(self, Catalog { ..old self, kept: @kept })
  claim every past in old @kept { @kept.has(past) }
  claim every count in @official {
    if @stands_in(@revisions[at].date, count) { @was_kept_for(@revisions[at].date, count) }
  }

  night = @revisions[at].date
  counts = @counts_using(at)
  for done, count in counts {
    invariant every other in counts[..done] { other == night or @was_kept_for(night, other) }

    if count != night { @kept.push_unique(Kept { night, count }) }
  }
}

// Adds a night's next revision, as a whole copy, and returns its position. It goes into use unless
// someone may have counted from the night.
pub fn Catalog.correct(edit self, date: Date, contents: [u8], reason: Str) -> Size {
  claim if succeeds { not (old self).retains(@revisions[result]) }
  claim if succeeds { @is_in_use(result) == not (old self).is_counted(date) }

  in_use = @find(date) else fail NotRetained { date }
  number = @next_number(date)
  at = if @counts_using(in_use).is_empty() { in_use + 1 } else { in_use }
  sha256 = checksum(contents)
  @revisions.insert(at, Revision { date, sha256, is_whole: true, number, reason })
  @amendments += 1
  at
}

// Returns the number after the highest that a night has ever had.
fn Catalog.next_number(self, date: Date) -> Int {
  claim every revision in @revisions { revision.date != date or revision.number < result }
  claim every id in @dropped { id.date != date or id.number < result }

  var number = 1
  for id in @ids() + @dropped {
    if id.date == date { number = max(number, id.number + 1) }
  }

  number
}

// Swaps a revision with the one in use. The whole copies stay at their places in the chain.
pub fn Catalog.put_in_use(edit self, at: Size) {
  require at < @revisions.size
  claim any last, revision in @revisions {
    revision.id() == (old @revisions)[at].id() and @is_in_use(last)
  }

  in_use = @find(@revisions[at].date) else panic("each night has a revision in use")
  if at == in_use { return }

  (chosen, replaced) = (@revisions[at], @revisions[in_use])
  @revisions[at] = Revision { ..replaced, is_whole: chosen.is_whole }
  @revisions[in_use] = Revision { ..chosen, is_whole: replaced.is_whole }
  @amendments += 1
}

// Turns the revision before the newest into a difference, unless a chain would then be too long.
pub fn Catalog.fold_predecessor(edit self) {
  claim is_same_history(old self, self)

  if @revisions.size >= 2 { @fold(@revisions.size - 2) }
}

// Turns a revision into a difference from the next, unless a chain would then be too long.
pub fn Catalog.fold(edit self, at: Size) {
  claim is_same_history(old self, self)

  if @can_fold(at) { @revisions[at].is_whole = false }
}

pub fn Catalog.can_fold(self, at: Size) -> Bool {
  if at + 1 >= @revisions.size { return false }
  start = if @whole_before(at) is some(whole) { whole + 1 } else { 0 }
  at - start + @chain_length(at + 1) < @limit
}

fn Catalog.whole_before(self, at: Size) -> Size? {
  @revisions[..at].find_last_where(revision => revision.is_whole)
}

// Returns the positions of a whole copy, and of the nearest ones on either side.
pub fn Catalog.whole_copies_around(self, at: Size) -> List<Size> {
  var found: List<Size> = [at]
  if @whole_before(at) is some(earlier) { found.push(earlier) }
  if at + 1 < @revisions.size { found.push(at + 1 + @chain_length(at + 1)) }
  found
}

// Makes a revision independent of the ones after it.
pub fn Catalog.make_whole(edit self, at: Size) { @revisions[at].is_whole = true }

pub data NotRetained { date: Date }

// A date can be marked before its table arrives. There's no way to take a mark back.
pub fn Catalog.mark_official(edit self, date: Date) {
  claim if succeeds { @official.has(date) }

  if @official.has(date) { return }
  if @find(date) is none and not @is_awaited(date) { fail NotRetained { date } }
  @official.push(date)
}

// Whether this date is after the newest night.
pub fn Catalog.is_awaited(self, date: Date) -> Bool {
  @revisions.all(revision => revision.date < date)
}

// Returns the official dates that rely on the night whose revision in use is at `at`: its own, any
// that passed without a table before the next night, and any that did before a late night came.
pub fn Catalog.counts_using(self, at: Size) -> List<Date> {
  require at < @revisions.size and @is_in_use(at)
  claim every count in @official {
    result.has(count) == (count == @revisions[at].date or @is_kept_for(@revisions[at].date, count))
  }

  claim every count in result { @official.has(count) }

  date = @revisions[at].date
  @official.filter(count => {
    stands_in = @revisions.get(at + 1) is some(next) and date < count < next.date
    count == date or stands_in or @was_kept_for(date, count)
  })
}

pub fn Catalog.set_limit(edit self, limit: Limit) {
  claim @limit == limit

  @limit = limit
  place_whole_copies(edit @revisions, limit)
}

// Drops each night that's neither wanted, nor needed for an official date, nor the newest.
// A night in `in_use_only` that's merely wanted keeps just its revision in use.
pub fn Catalog.thin(edit self, wanted: [Date], in_use_only: [Date] = []) {
  claim every at, revision in old @revisions {
    @retains(revision)
      == ((old self).is_wanted(at, wanted, in_use_only) or (old self).must_keep(revision))
  }

  // **Thinning never changes which table is in use.**
  claim keeps_tables_in_use(old self, self)
  claim @limit == old @limit

  var staying = List<Revision>(), dropped = copy @dropped
  for at, revision in @revisions {
    invariant every done_at, done in @revisions[..at] {
      staying.has(done) == (@must_keep(done) or @is_wanted(done_at, wanted, in_use_only))
    }

    invariant every stays in staying { @revisions[..at].has(stays) }
    invariant every id in @dropped { dropped.has(id) }
    invariant every done in @revisions[..at] { staying.has(done) or dropped.has(done.id()) }
    invariant every id in dropped {
      @dropped.has(id) or any done in @revisions[..at] { done.id() == id and not staying.has(done) }
    }

    // Each night that's done ends with its revision in use.
    invariant every place, stays in staying {
      any was_at in 0..at {
        @revisions[was_at] == stays
          and (@is_in_use(was_at)
            or staying.get(place + 1)?.date == stays.date
            or (place + 1 == staying.size and was_at + 1 == at))
      }
    }

    if @is_essential(at) or @is_wanted(at, wanted, in_use_only) {
      staying.push(revision)
    } else {
      dropped.push(revision.id())
    }
  }

  place_whole_copies(edit staying, @limit)
  prove every before in @revisions {
    dropped.has(before.id()) or any stays in staying { stays.is_same(before) }
  }

  @dropped = dropped.filter(id => staying.any(stays => stays.date == id.date))
  @revisions = staying
  prove every id in dropped { @rules_out(id) }
}

fn Catalog.is_wanted(self, at: Size, wanted: [Date], in_use_only: [Date]) -> Bool {
  require at < @revisions.size

  date = @revisions[at].date
  wanted.has(date) and (@is_in_use(at) or not in_use_only.has(date))
}

fn Catalog.is_essential(self, at: Size) -> Bool {
  require at < @revisions.size
  claim result == @must_keep(@revisions[at])

  in_use = @find(@revisions[at].date) else panic("each night has a revision in use")
  in_use == @revisions.size - 1 or not @counts_using(in_use).is_empty()
}

fn place_whole_copies(edit revisions: List<Revision>, limit: Limit) {
  claim revisions.size == old revisions.size
  claim every at, revision in old revisions { revisions[at].is_same(revision) }

  claim every at in 0..revisions.size {
    any whole in at..revisions.size { revisions[whole].is_whole and whole - at <= limit }
  }

  is_whole = chains.plan(revisions.map(revision => revision.is_whole), limit)
  for at in 0..revisions.size { revisions[at].is_whole = is_whole[at] }
}
