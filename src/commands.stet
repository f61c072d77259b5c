// What each command does. `path` is always the archive's folder.
import file_details
import io
import system
import time { Date }
import ./archive { Archive, Damaged, Table }
import ./catalog { Catalog, NotRetained, checksum }
import ./chains { Limit }
import ./retention { Policy }

pub type Refusal =
  | already_saved(Date)
  | in_the_future(Date)
  | empty_table
  | still_arriving
  | output_in_archive

pub fn Refusal.message(self) -> Text {
  match self {
    :already_saved(date) => "a different table is already saved for {date}"
    :in_the_future(date) => "{date} is in the future"
    :empty_table => "the table is empty, without even a header"
    :still_arriving => "another program is still writing the table"
    :output_in_archive => "--out can't be inside the archive"
  }
}

// Saving the same table again is harmless, so an interrupted save can simply be repeated.
pub fn save(path: Path, date: Date, file: Path) {
  // **Saved as received.** It only succeeds once a catalog is in force that has, for this date, the
  // checksum of the bytes that it read.
  claim if succeeds {
    any io.read(_, _) returned contents { is_committed(date, contents) }
  }

  // A mistyped year would otherwise shut out every night until then. No time zone is a whole day
  // ahead of UTC.
  if date > time.date(Clock.now() + 24h) { fail Refusal.in_the_future(date) }

  arriving = Table { date, contents: read_delivery(file) }
  var opened = archive.open_to_change(path)
  if opened.catalog.find(date) is some(at) {
    save_again(edit opened, at, arriving)
  } else {
    save_newest(edit opened, arriving)
  }
}

spec fn is_committed(date: Date, contents: [u8]) -> Bool {
  any Archive.commit(_, next, _) returned _ { next.has_table(date, contents) }
}

// If the night is damaged, this mends it.
fn save_again(edit opened: Archive, at: Size, arriving: Table) {
  require opened.catalog.revisions.get(at)?.date == arriving.date
  claim if succeeds { is_committed(arriving.date, arriving.contents) }

  var next = copy opened.catalog
  if next.revisions[at].sha256 != checksum(arriving.contents) {
    fail Refusal.already_saved(arriving.date)
  }

  if opened.find_damage(at) is not none { next.make_whole(at) }
  opened.commit(next, arriving)
}

// Damage to yesterday mustn't cost today's table too, so it's only reported afterward.
fn save_newest(edit opened: Archive, arriving: Table) {
  claim if succeeds { is_committed(arriving.date, arriving.contents) }

  damage = mend_predecessor(edit opened)
  var next = copy opened.catalog
  next.add(arriving.date, arriving.contents)
  if damage is none { next.fold_predecessor() }
  opened.commit(next, arriving)

  if damage is some(cause) {
    Log.line("yesterday: {arriving.date} was saved, but the night before it can't be retrieved")
    fail cause
  }
}

// This is the last chance to use current.csv as a spare. Returns the damage that remains.
fn mend_predecessor(edit opened: Archive) -> Damaged? {
  claim if succeeds { Archive.commit never failed }

  at = try Size.of(opened.catalog.revisions.size - 1)
  damage = try opened.find_damage(at)
  spare = opened.read_current() else return damage
  save_again(edit opened, at, spare)
  Log.line("yesterday: {spare.date} was damaged, and has been mended from current.csv")
  none
}

fn read_delivery(file: Path) -> List<u8> {
  if is_being_written(file) { fail Refusal.still_arriving }
  contents = io.read(file)
  if contents.trim().is_empty() { fail Refusal.empty_table }
  contents
}

// There's no answer for a link, so this asks by the file's real name. A pipe has none, and the one
// behind standard input is outside this program's limits.
fn is_being_written(file: Path) -> Bool {
  if file.display() is "/dev/stdin" | "/dev/fd/0" { return false }
  real = io.real_path(file) catch io.Error { reason: :missing, .. } { return false }
  io.is_open_for_writing(system.any_path(real)) == true
}

pub fn get(path: Path, date: Date, out: Path?) {
  claim before io.save_or_print(target, _) { target is none or io.is_within returned false }

  // A save follows a link that leads to nothing yet, and `is_within` doesn't.
  if out is some(file) and io.is_within(file_details.resolve_link(file), path) {
    fail Refusal.output_in_archive
  }

  contents = retrieve(path, date)
  io.save_or_print(out, add => add(contents))
}

// The lock ends with this call, so a slow reader of the output can't hold up the nightly save.
fn retrieve(path: Path, date: Date) -> List<u8> {
  // **The right night.** What's returned has the checksum that was saved for this date.
  claim if succeeds {
    any archive.open_to_read(_) returned opened { opened.catalog.has_table(date, result) }
  }

  // It reads no night's file except in one rebuild, so that function's limit covers all of it.
  claim never uses io.Folder.read except [archive.read_catalog, Archive.rebuild]
  claim Archive.rebuild.calls.size <= 1

  opened = archive.open_to_read(path)
  opened.rebuild(opened.catalog.find(date) else fail NotRetained { date })
}

pub fn list(path: Path) {
  retained = archive.open_to_read(path).into_catalog()
  var lines = List.filled_by(retained.revisions.size, at => describe_night(retained, at))
  for date in retained.official {
    if retained.find(date) is not none { continue }
    lines.push("{date}  {if retained.is_awaited(date) { "awaited" } else { "no table" }}  official")
  }

  for line in lines.sorted() { Console.print(line) }
}

fn describe_night(retained: Catalog, at: Size) -> Text {
  (date, length) = (retained.revisions[at].date, retained.chain_length(at))
  form = if length == 0 { "whole" } else { length.with_noun("difference", "differences") }
  var line = "{date}  {form}"
  for count in retained.counts_using(at).sorted() {
    line.add(if count == date { "  official" } else { "  kept for {count}" })
  }

  line
}

pub data NightsLost { count: Size }

pub fn verify(path: Path) {
  opened = archive.open_to_read(path)
  opened.check_catalog()
  (losses, has_current) = (opened.find_losses(), opened.read_current() is not none)
  count = opened.into_catalog().revisions.size
  if count > 0 and not has_current {
    Log.line("yesterday: current.csv isn't the newest night, until the next change installs it")
  }

  for loss in losses { Console.print("{loss.date}  {loss.cause.message()}") }
  if not losses.is_empty() { fail NightsLost { count: losses.size } }
  Console.print("{count.with_noun("night", "nights")} rebuilt exactly")
}

pub fn mark_official(path: Path, dates: [Date]) {
  // **Marks are made.** It only succeeds once a catalog is in force that has each of these dates.
  claim if succeeds {
    any Archive.commit(_, next, _) returned _ {
      every date in dates { next.official.has(date) }
    }
  }

  change(
    path,
    (edit next) => for at, date in dates {
      invariant every done in dates[..at] { next.official.has(done) }

      next.mark_official(date)
    },
  )
}

pub fn set_limit(path: Path, limit: Limit) {
  claim if succeeds {
    any Archive.commit(_, next, _) returned _ { next.limit == limit }
  }

  change(path, (edit next) => next.set_limit(limit))
}

pub fn thin(path: Path, policy: Policy, is_dry_run: Bool) {
  claim if is_dry_run { archive.Archive.commit never called }

  var dropped = List<Date>()
  if is_dry_run {
    var trial = archive.open_to_read(path).into_catalog()
    dropped = drop_unneeded(edit trial, policy)
  } else {
    change(path, (edit next) => dropped = drop_unneeded(edit next, policy))
  }

  for date in dropped {
    Console.print("{if is_dry_run { "would drop" } else { "dropped" }} {date}")
  }
}

// Returns the dates that it dropped.
fn drop_unneeded(edit next: Catalog, policy: Policy) -> List<Date> {
  // **Thinning follows the policy.** A night stays just if the policy keeps it or it's essential.
  claim every revision in old next.revisions {
    next.retains(revision)
      == (policy.keeps(revision.date, (old next).dates()) or (old next).must_keep(revision))
  }

  dates = next.dates()
  next.thin(policy.wanted(dates))
  dates.filter(date => next.find(date) is none)
}

fn change<E>(path: Path, revise: fn(edit Catalog) fails E) {
  var opened = archive.open_to_change(path)
  var next = copy opened.catalog
  revise(edit next)
  opened.commit(next)
}
