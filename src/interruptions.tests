// Interrupts changes that begin on an archive that isn't clean.
import server/scenarios { CommandResult, check_all_or_nothing, read_file, remove_file, run_command }
import ./helpers {
  Files, after_each_failing_call, after_each_kill, after_each_power_cut, copy_disk, damage, date,
  deliver, expect_days, find_with_failing_call, finished_files, kill_during, night_files, reissue,
  remove_checksum, restore, save_days, succeed, table_of, with_days, with_machine,
}

// Nights 3 and 4 are whole, and night 1 is official. Tables 5 and 6 have been delivered.
fn with_four_nights(scene: fn()) {
  with_days(4, limit: 2, () => {
    _ = succeed("official 2020-03-01")
    for day in [5, 6] { _ = deliver(day) }
    scene()
  })
}

// The catalog, and the table that an analyst gets for each revision in it.
data History { catalog: Text?, tables: List<Text> }

fn read_history() -> History {
  expect run_command("a verify").exit_code == 0
  var tables = List<Text>()
  for line in succeed("list").lines() {
    if line.contains("no table") { continue }
    tables.push(succeed("get {line[..10]}"))
    if not line.contains(" of ") { continue }
    for revision in succeed("revisions {line[..10]}").lines() {
      tables.push(succeed("get {line[..10]} --revision {revision.cut(' ').0}"))
    }
  }

  History { catalog: read_file("a/catalog.json"), tables }
}

// What a command leaves when nothing interrupts it. One that's refused needn't tidy up.
data Ending { exit_code: Int, history: History, files: Files? }

fn finish(command: Str) -> Ending {
  exit_code = run_command("a {command}").exit_code
  expect night_files().all(name => exit_code != 0 or not name.ends_with("~"))
  Ending {
    exit_code,
    history: read_history(),
    files: if exit_code == 0 { finished_files() } else { none },
  }
}

table Change   | command: Str {
  save         | "save 2020-03-05 in5"
  save_another | "save 2020-03-05 in6"
  save_later   | "save 2020-03-06 in6"
  thin         | "thin --days 2"
  shorten      | "limit 1"
  lengthen     | "limit 9"
}

// Returns the history. The first time that it meets these files, it also checks that running the
// command again ends as it would have on a clean archive with that history.
fn recover(command: Str, endings: Map<History, Ending>, edit seen: Map<Files, History>) -> History {
  files = finished_files()
  if seen.get(files) is some(known) { return known }

  (left, history) = (copy_disk(), read_history())
  expect endings.get(history) == finish(command)
  restore(left)
  seen[files] = history
  history
}

test "a change is made or it isn't, whatever a killed one left" with scenarios {
  set_time_limit(120s)
  (first, second) = (each(Change.all).command, each(Change.all).command)
  with_four_nights(() => interrupt_in_turn(first, second))
}

fn interrupt_in_turn(first: Str, second: Str) {
  (start, untouched) = (copy_disk(), read_history())
  second_alone = finish(second)
  restore(start)
  (after_first, after_both) = (finish(first).history, finish(second))

  // How the second command ends on each history that it may meet.
  endings = Map.of_pairs([
    (untouched, second_alone),
    (second_alone.history, second_alone),
    (after_first, after_both),
    (after_both.history, after_both),
  ])

  restore(start)
  var seen = Map<Files, History>()
  after_each_kill(first, _ => {
    before = recover(second, endings, edit seen)
    expect before == untouched or before == after_first
    ending = endings.get(before) else panic("it's one of those two")

    after_each_kill(second, was_killed => {
      now = recover(second, endings, edit seen)
      expect now == ending.history or (was_killed and now == before)

      // Until a change has succeeded, a power cut may also undo the one that was killed.
      has_succeeded = not was_killed and ending.exit_code == 0
      after_each_power_cut(() => {
        left = recover(second, endings, edit seen)
        expect left == now or (not has_succeeded and (left == before or left == untouched))
      })
    })
  })
}

// The 4th is kept for the 5th, which had no table. Nights 2 and 6 have two revisions.
fn with_revisions(scene: fn()) {
  with_four_nights(() => {
    for command in ["official {date(5)}", deliver(6), reissue(2, 2), reissue(6, 2)] {
      _ = succeed(command)
    }

    scene()
  })
}

table Amendment  | command: Str {
  correct        | "correct 2020-03-02 in5 --reason why"
  correct_kept   | "correct 2020-03-04 in5 --reason why"
  correct_newest | "correct 2020-03-06 in5 --reason why"
  late           | "save 2020-03-05 in5 --late"
  late_oldest    | "save 2020-02-01 in5 --late"
  use            | "use 2020-03-02 1"
  use_newest     | "use 2020-03-06 1"
}

test "whatever fails, an amendment is made or it isn't" with scenarios {
  set_time_limit(120s)
  command = each(Amendment.all).command
  with_revisions(() => {
    reads = [1, 2, 3, 4, 5, 6].map(day => "a get {date(day)}") + ["a list"]
    check_all_or_nothing("a {command}", reads: reads)
  })
}

// In most of these, what the first leaves has a name that the second gives to another table.
test "an amendment is made or it isn't, whatever a killed change left" with scenarios {
  set_time_limit(120s)
  (first, second) = each(
    (Amendment.correct.command, "correct 2020-03-02 in4 --reason other"),
    (Amendment.correct_kept.command, Amendment.correct_kept.command),
    (Amendment.correct_newest.command, Amendment.use_newest.command),
    (Amendment.late.command, "save 2020-03-05 in6 --late"),
    (Amendment.late_oldest.command, "thin --days 1"),
    (Amendment.use.command, "save 2020-03-07 in5"),
    ("thin --days 1", "save 2020-03-02 in5 --late"),
  )
  with_revisions(() => interrupt_in_turn(first, second))
}

// This drops February 29's first revision, March 1's second, and all of March 2.
const thin_unused: Str = "thin --days 2 --weeks 2 --months 2 --drop-unused"

// February 29 ends its month and March 1 its week, and each has two revisions.
fn with_unused_revisions(scene: fn()) {
  with_days(4, limit: 2, () => {
    for command in [
      "save 2020-02-29 in3 --late",
      "correct 2020-02-29 in4 --reason why",
      reissue(1, 2),
      "use {date(1)} 1",
    ] {
      _ = succeed(command)
    }

    scene()
  })
}

test "whatever fails, unused revisions are dropped or they aren't" with scenarios {
  with_unused_revisions(() => {
    reads = ["2020-02-29", "2020-03-01"].flat_map(night => {
      ["a get {night}", "a get {night} --revision 1", "a get {night} --revision 2"]
    })

    check_all_or_nothing("a {thin_unused}", reads: reads + ["a list"])
  })
}

test "a change is made or it isn't, whatever a killed --drop-unused left" with scenarios {
  set_time_limit(120s)
  second = each(thin_unused, "correct 2020-03-01 in2 --reason why", "use 2020-03-01 2")
  with_unused_revisions(() => interrupt_in_turn(thin_unused, second))
}

test "the change that first protects a catalog is made or it isn't" with scenarios {
  command = each(Change.all).command
  with_four_nights(() => {
    remove_checksum()
    (start, untouched) = (copy_disk(), read_history())
    ending = finish(command)
    endings = Map.of_pairs([(untouched, ending), (ending.history, ending)])

    restore(start)
    var seen = Map<Files, History>()
    after_interrupting_twice(command, () => _ = recover(command, endings, edit seen))
  })
}

test "whatever fails in that change, every retained night comes back" with scenarios {
  command = each("save 2020-03-05 in5", "thin --days 2", "official 2020-03-02")
  with_four_nights(() => {
    remove_checksum()
    reads = [1, 2, 3, 4, 5].map(day => "a get {date(day)}") + ["a list"]
    check_all_or_nothing("a {command}", reads: reads)
  })
}

// Each of these leaves a file for a night that the catalog doesn't have. Without its note, that
// would look like a catalog from an old backup.
test "saves that are interrupted night after night don't shut out the next" with scenarios {
  set_time_limit(120s)
  with_four_nights(() => {
    kill_once_written(deliver(5), "2020-03-05.csv")
    (sixth, seventh, eighth) = (deliver(6), deliver(7), deliver(8))
    var seen = Set<Files>()
    after_each_kill(
      sixth,
      _ => after_each_kill(seventh, _ => after_each_power_cut(seeds: 24, () => {
        if not seen.add(finished_files()) { return }
        _ = succeed(eighth)
        expect_days([1, 2, 3, 4, 8])
      })),
    )
  })
}

fn kill_once_written(command: Str, name: Str) {
  start = copy_disk()
  var steps = 0
  while not night_files().has(name) {
    restore(start)
    expect kill_during(command, after: steps)
    steps += 1
  }
}

// Damages a night's file, which also costs the nights whose chains lead through it.
fn damage_night(day: Int, is_removed: Bool) {
  damage("a/nights/{night_files()[day - 1]}", is_removed)
}

// Kills a command twice over at each of its steps, and checks what's left with and without a power
// cut.
fn after_interrupting_twice(command: Str, check: fn()) {
  var seen = Set<Files>()
  after_each_kill(command, _ => after_each_kill(command, _ => {
    after_each_power_cut(() => if seen.add(finished_files()) { check() })
    if seen.add(finished_files()) { check() }
  }))
}

// A night is mended by its own original, or by current.csv as the next night arrives.
table Mending | damaged: Int | saved: Int | sound: List<Int> {
  difference  | 2            | 2          | [3, 4]
  whole_copy  | 3            | 3          | [4]
  newest      | 4            | 4          | [1, 2, 3]
  predecessor | 4            | 5          | [1, 2, 3]
}

test "a save that's mending a night can be interrupted, and run again" with scenarios {
  set_time_limit(120s)
  (mending, is_removed) = (each(Mending.all), each(false, true))
  with_four_nights(() => {
    damage_night(mending.damaged, is_removed)
    command = deliver(mending.saved)
    after_interrupting_twice(command, () => {
      expect_days(mending.sound)
      outcome = run_command("a get {date(mending.damaged)}")
      expect (outcome.exit_code, outcome.stdout) == (0, table_of(mending.damaged))
        or (outcome.exit_code, outcome.stdout) == (3, "")

      expect run_command("a {command}").exit_code == 0
      days = List.filled_by(max(4, mending.saved), at => Int(at) + 1)
      expect_days(days)
      expect night_files().map(name => copy name[..10]) == days.map(day => date(day))
    })
  })
}

// Mending the predecessor is a change of its own, so only the other nights are compared there.
test "whatever fails, a night is mended or it isn't" with scenarios {
  (mending, is_removed) = (each(Mending.all), each(false, true))
  with_four_nights(() => {
    damage_night(mending.damaged, is_removed)
    days = [1, 2, 3, 4, 5].filter(day => mending != :predecessor or day != 4)
    reads = days.map(day => "a get {date(day)}") + ["a list"]
    check_all_or_nothing("a {deliver(mending.saved)}", reads: reads)
  })
}

test "an interrupted save after a lost night doesn't shut out the next" with scenarios {
  (is_removed, next_day) = (each(false, true), each(5, 6))
  with_four_nights(() => {
    damage_night(4, is_removed)
    remove_file("a/current.csv")
    after_interrupting_twice(deliver(5), () => {
      is_lost_night_newest = not succeed("list").contains(date(5))
      outcome = run_command("a {deliver(next_day)}")
      expect outcome.exit_code == if is_lost_night_newest { 3 } else { 0 }
      expect_days([1, 2, 3, next_day])
    })
  })
}

test "a night that's lost just after an interrupted save is mended by the next" with scenarios {
  next_day = each(5, 6)
  with_four_nights(() => {
    catalog = read_file("a/catalog.json")
    after_each_kill(deliver(5), _ => {
      if read_file("a/catalog.json") != catalog { return }
      remove_file("a/nights/2020-03-04.csv")
      expect run_command("a {deliver(next_day)}").exit_code == 0
      expect_days([1, 2, 3, 4, next_day])
    })
  })
}

test "an init that's killed and run again gives an archive that outlasts a power cut"
    with scenarios {
  with_machine(() => after_each_kill("init --limit 2", _ => {
    save_days(1, limit: 2)
    after_each_power_cut(() => expect_days([1]))
  }))
}

// Runs a command on a disk that reports an error when it's first asked for a file. That's taken to
// be the earliest call whose failure makes the command mention `name`.
fn run_with_read_error(command: Str, name: Str) -> CommandResult {
  find_with_failing_call(command, run => run.stdout.contains(name) or run.stderr.contains(name))
    else panic("the command reads that file")
}

test "a predecessor that the disk can't read is mended from current.csv" with scenarios {
  with_four_nights(() => {
    expect run_with_read_error(deliver(5), date(4)) == CommandResult {
      stderr: "yesterday: 2020-03-04 was damaged, and has been mended from current.csv\n",
    }

    expect_days([1, 2, 3, 4, 5])
  })
}

test "any table or difference that the disk can't read counts as a missing one" with scenarios {
  at = each(0..4)
  with_four_nights(() => {
    path = "nights/{night_files()[at]}"
    start = copy_disk()
    for command in ["verify", "get {date(1)}", "get {date(4)}", "thin --days 1"] {
      remove_file("a/{path}")
      missing = run_command("a {command}")
      restore(start)
      if not (missing.stdout + missing.stderr).contains(path) { continue }

      expect run_with_read_error(command, path) == CommandResult {
        ..missing,
        stdout: missing.stdout.replace("it's missing", "the disk can't read it"),
        stderr: missing.stderr.replace("it's missing", "the disk can't read it"),
      }
    }
  })
}

test "a passing read error in current.csv doesn't cost the last spare" with scenarios {
  with_four_nights(() => {
    damage_night(4, is_removed: false)
    expect run_with_read_error(deliver(5), "a/current.csv").exit_code == 4
    expect run_command("a {deliver(5)}").exit_code == 0
    expect_days([4, 5])
  })
}

test "a passing read error just after a mend doesn't get that night called lost" with scenarios {
  with_four_nights(() => {
    damage_night(4, is_removed: true)
    after_each_failing_call(deliver(5), outcome => {
      expect not outcome.stderr.contains("can't be retrieved")
    })
  })
}
