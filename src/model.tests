// A slow, plain model of the archive, which the real main is compared with on drawn commands. It's
// written from the rules, so don't have it call the code that it checks.
import sim
import server/scenarios { main_host, read_file, run_command }
import ./catalog { RevisionId }
import ./helpers {
  date, deliver, deliver_late, expect_revisions, kill_during, night_files, read_catalog, reissue,
  revision_of, succeed, table_files, with_days,
}

pub type Few = Int where 0 <= it <= 3

// A Pick chooses among the retained nights, or for a late night, the days up to the newest.
pub type Action =
  | save(skipped: Few)
  | mark(offset: Few)
  | thin(extra_days: Few)
  | thin_unused(extra_days: Few, weeks: Few)
  | limit(Few)
  | late(Pick)
  | correct(Pick, is_repeat: Bool)
  | use(Pick, earlier: Few)

pub type Pick = Int where 0 <= it <= 30

// `count` is the highest number that the night has had.
pub data Revised { count: Int = 1, in_use: Int = 1, dropped: List<Int> = [] }

fn Revised.numbers(self) -> List<Int> {
  List.filled_by(@count, at => Int(at) + 1).filter(number => not @dropped.has(number))
}

fn Revised.latest(self) -> Int { @numbers().last() else panic("the one in use stays") }

// March 2 was a Monday.
fn week(day: Int) -> Int { (day + 5) / 7 }

// The spec in its plainest form, with nights as days of one month. `kept` has each night that has
// ever been kept for an official date, with that date.
pub data Model {
  limit: Int,
  days: List<Int>,
  official: List<Int> = [],
  revised: Map<Int, Revised> = Map(),
  kept: Set<(Int, Int)> = Set(),
}

pub fn Model.revisions(self, day: Int) -> Revised { @revised.get(day) else Revised {} }

fn Model.is_counted(self, day: Int) -> Bool {
  @official.any(count => count == day or @kept.has((day, count)))
}

// Takes the action in the model. Returns its command, and the exit code that it should have.
fn Model.act(edit self, action: Action) -> (Text, Int) {
  newest = @days.last() else panic("the newest night stays")
  expected = match action {
    :save(skipped) => {
      @days.push(newest + 1 + skipped)
      (deliver(newest + 1 + skipped), 0)
    }
    :mark(offset) => {
      day = newest - 2 + offset
      is_allowed = @days.has(day) or @official.has(day) or day > newest
      if is_allowed { @official.push_unique(day) }
      ("official {date(day)}", if is_allowed { 0 } else { 1 })
    }
    :thin(extra_days) => {
      @days = @days.filter(day => day >= newest - extra_days or @is_counted(day))
      days = copy @days
      @revised.retain((day, _) => days.has(day))
      ("thin --days {extra_days + 1}", 0)
    }
    :thin_unused(extra_days, weeks) => {
      days = copy @days
      for day in days {
        if day >= newest - extra_days or @is_counted(day) { continue }
        ends_week = days.all(other => other <= day or week(other) != week(day))
        if not ends_week or week(newest) - week(day) >= weeks {
          @days.retain(other => other != day)
          @revised.retain((other, _) => other != day)
        } else if edit @revised.get(day) is some(night) {
          all_numbers = Revised { count: night.count }.numbers()
          night.dropped = all_numbers.filter(number => number != night.in_use)
        }
      }

      ("thin --days {extra_days + 1} --weeks {weeks} --drop-unused", 0)
    }
    :limit(limit) => {
      @limit = limit
      ("limit {limit}", 0)
    }
    :late(pick) => {
      day = 1 + pick % newest
      @days.push_unique(day)
      @days.sort()
      (deliver_late(day), if @revisions(day).dropped.has(1) { 1 } else { 0 })
    }
    :correct(pick, is_repeat) => {
      day = @days[pick % @days.size]
      Revised { count, in_use, dropped } = @revisions(day)
      if is_repeat { return (reissue(day, @revisions(day).latest()), 0) }
      @revised[day] = Revised {
        count: count + 1,
        in_use: if @is_counted(day) { in_use } else { count + 1 },
        dropped,
      }

      (reissue(day, count + 1), 0)
    }
    :use(pick, earlier) => {
      day = @days[pick % @days.size]
      night = @revisions(day)
      number = night.count - earlier
      is_retained = night.numbers().has(number)
      if is_retained and night.count > 1 { @revised[day] = Revised { ..night, in_use: number } }
      ("use {date(day)} {number}", if is_retained { 0 } else { 1 })
    }
  }

  for count in @official {
    if @days.has(count) or @days.all(day => day < count) { continue }
    if @days.filter(day => day < count).max() is some(nearest) { @kept.add((nearest, count)) }
  }

  expected
}

// Takes the action in both the model and the real archive.
pub fn Model.run_to_end(edit self, action: Action) {
  (command, exit_code) = @act(action)
  if exit_code != 0 {
    expect run_command("a {command}").exit_code == exit_code
    return
  }

  output = succeed(command)
  if action is :correct(pick, _) {
    night = @revisions(@days[pick % @days.size])
    number = night.latest()
    expect output == "revision {number}{if night.in_use == number { "" } else { ", not in use" }}\n"
  }

  expect read_file("a/current.csv")
    == @days.last().map(day => revision_of(day, @revisions(day).in_use))
}

fn Model.expect_tables(self) {
  for day in @days {
    Revised { count, in_use, dropped } = @revisions(day)
    expect_revisions(day, count, in_use, dropped)
  }
}

// Follows the files' names from a table to a whole copy.
fn differences_to(stem: Str, files: [Text]) -> Int {
  if files.has("{stem}.csv") { return 0 }
  name = files.first_where(file => file.starts_with("{stem}.from-")) else panic("it has a file")
  1 + differences_to(name.trim_prefix("{stem}.from-").trim_suffix(".diff"), files)
}

fn stem(day: Int, number: Int) -> Text {
  if number == 1 { date(day) } else { "{date(day)}.revision-{number}" }
}

fn Model.expect_tidy_files(self) {
  files = table_files()
  expect night_files().size <= files.size + 1
  expect files.size == @days.sum(day => @revisions(day).numbers().size)
  for day in @days {
    for number in @revisions(day).numbers() {
      expect differences_to(stem(day, number), files) <= @limit
    }
  }
}

fn Model.expect_list(self) {
  lines = @days.map(day => {
    Revised { count, in_use, .. } = @revisions(day)
    length = differences_to(stem(day, in_use), table_files())
    form = if length == 0 { "whole" } else { length.with_noun("difference", "differences") }
    var parts: List<Text> = [date(day), form]
    if @official.has(day) { parts.push("official") }
    for other in @official.sorted() {
      if @kept.has((day, other)) { parts.push("kept for {date(other)}") }
    }

    if count > 1 { parts.push("revision {in_use} of {count}") }
    parts.join("  ")
  })

  listed = succeed("list").lines().map(line => copy line)
  expect listed.filter(line => @days.any(day => line.starts_with(date(day)))) == lines
}

fn Model.run_and_compare(edit self, actions: [Action]) {
  for action in actions {
    @run_to_end(action)
    @expect_tables()
    @expect_tidy_files()
    @expect_list()
  }
}

// Seven saves can't run past the end of the month.
type Actions = List<Action> where it.size <= 7

test "the archive matches a simple model" (limit: Few, actions: Actions) with scenarios {
  with_days(3, limit, () => {
    var model = Model { limit, days: [1, 2, 3] }
    model.run_and_compare(actions)
  })
}

// The 4th is official, and has passed without a table. Drawn actions would seldom get that far.
test "the archive matches the model once a night is kept for an official date" (
  limit: Few,
  actions: Actions,
) with scenarios {
  with_days(1, limit, () => {
    _ = succeed("official {date(4)}")
    var model = Model { limit, days: [1], official: [4] }
    model.run_and_compare([Action.save(3), :correct(1, false)] + actions.first_items(6))
  })
}

// The 1st ends its week, and loses both its first revision and its highest.
test "the archive matches the model once unused revisions are dropped" (
  limit: Few,
  actions: Actions,
) with scenarios {
  with_days(3, limit, () => {
    var model = Model { limit, days: [1, 2, 3] }
    for action in [Action.correct(0, false), :correct(0, false), :use(0, 1), :thin_unused(1, 2)] {
      model.run_to_end(action)
    }

    expect model.revisions(1).dropped == [1, 3]
    model.run_and_compare(actions)
  })
}

// What the archive's catalog says now.
fn saved_model() -> Model {
  saved = read_catalog()
  var model = Model {
    limit: saved.limit,
    days: saved.dates().map(night => Int(night.day)),
    official: saved.official.map(count => Int(count.day)),
  }

  for at, revision in saved.revisions {
    if not saved.is_in_use(at) { continue }
    (day, count) = (Int(revision.date.day), saved.revision_count(revision.date))
    if count > 1 {
      dropped = Revised { count }.numbers()
        .filter(number => saved.find_revision(RevisionId { date: revision.date, number }) is none)
      model.revised[day] = Revised { count, in_use: revision.number, dropped }
    }

    for other in saved.counts_using(at) {
      if other != revision.date { model.kept.add((day, Int(other.day))) }
    }
  }

  model
}

type Fate = finishes | killed | loses_power
type Fates = List<(Action, Fate)> where it.size <= 7

test "the archive matches the model when commands are interrupted" (limit: Few, fates: Fates)
    with scenarios {
  with_days(3, limit, () => {
    // A power cut may go back to any history since the last change that finished.
    var model = Model { limit, days: [1, 2, 3] }, unsynced = List<Model>()
    for (action, fate) in fates {
      before = copy model
      if fate == :finishes {
        model.run_to_end(action)
        if model != before { unsynced.clear() }
      } else {
        _ = kill_during(model.act(action).0, after: Sim.below(48))
        if fate == :loses_power { main_host().edit_disk(disk => disk.restart(Sim.below(9))) }

        found = saved_model()
        expect found == model or found == before or (fate == :loses_power and unsynced.has(found))
        if fate == :loses_power { unsynced.clear() } else { unsynced.push(before) }
        model = found
      }

      expect saved_model() == model
      model.expect_tables()
    }

    model.run_to_end(:limit(model.limit))
    model.expect_tables()
    model.expect_tidy_files()
  })
}
