// Interrupts changes by a kill, a power cut or a failing disk, also on an archive that an earlier
// interruption or damage has left untidy.
import server/scenarios { check_all_or_nothing, read_file, remove_file, run_command, write_file }
import ./helpers {
  Files, after_each_kill, after_each_power_cut, copy_disk, damage_night, date, deliver, expect_days,
  finished_files, kill_during, night_files, reads_of_days, reissue, remove_checksum, restore,
  save_days, succeed, table_of, with_days, with_four_nights, with_machine,
}

// The predecessor is absent, becomes a difference, or stays whole.
test "whatever fails, a night is saved or it isn't" with scenarios {
  days = each(0, 2, 3)
  with_days(
    days,
    limit: 2,
    () => check_all_or_nothing("a {deliver(days + 1)}", reads: reads_of_days(days + 1)),
  )
}

test "whatever fails, a change to the history is made or it isn't" with scenarios {
  command = each("official 2020-03-02", "limit 1", "limit 9")
  with_days(4, limit: 2, () => check_all_or_nothing("a {command}", reads: reads_of_days(4)))
}

test "whatever fails, a thinning is made or it isn't" with scenarios {
  with_days(6, limit: 2, () => {
    _ = succeed("official 2020-03-01 2020-03-04")
    check_all_or_nothing("a thin --days 2", reads: reads_of_days(6))
  })
}

test "the next change removes what a killed one left, and nothing else" with scenarios {
  with_days(2, limit: 9, () => {
    write_file("a/nights/2020-03-01.csv", table_of(1))
    write_file("a/nights/memo.txt", "somebody's own file")
    _ = succeed(deliver(2))
    expect night_files() == ["2020-03-01.from-2020-03-02.diff", "2020-03-02.csv", "memo.txt"]
  })
}

// The catalog, and the table that an analyst gets for each revision in it.
data History { catalog: Text?, tables: List<Text> }

fn read_history() -> History {
  expect run_command("a verify").exit_code == 0
  var tables = List<Text>()
  for line in succeed("list").lines() {
    if line.contains("no table") { continue }
    tables.push(succeed("get {line[..10]}"))
    if not line.contains(" of ") { continue }
    for revision in succeed("revisions {line[..10]}").lines() {
      tables.push(succeed("get {line[..10]} --revision {revision.cut(' ').0}"))
    }
  }

  History { catalog: read_file("a/catalog.json"), tables }
}

// What a command leaves when nothing interrupts it. One that's refused needn't tidy up.
data Ending { exit_code: Int, history: History, files: Files? }

fn finish(command: Str) -> Ending {
  exit_code = run_command("a {command}").exit_code
  expect night_files().all(name => exit_code != 0 or not name.ends_with("~"))
  Ending {
    exit_code,
    history: read_history(),
    files: if exit_code == 0 { finished_files() } else { none },
  }
}

table RoutineChange | command: Str {
  save              | "save 2020-03-05 in5"
  save_another      | "save 2020-03-05 in6"
  save_later        | "save 2020-03-06 in6"
  thin              | "thin --days 2"
  shorten           | "limit 1"
  lengthen          | "limit 9"
}

// Returns the history. The first time that it meets these files, it also checks that running the
// command again ends as it would have on a clean archive with that history.
fn recover(command: Str, endings: Map<History, Ending>, edit seen: Map<Files, History>) -> History {
  files = finished_files()
  if seen.get(files) is some(known) { return known }

  (left, history) = (copy_disk(), read_history())
  expect endings.get(history) == finish(command)
  restore(left)
  seen[files] = history
  history
}

test "a change is made or it isn't, whatever a killed one left" with scenarios {
  set_time_limit(120s)
  (first, second) = (each(RoutineChange.all).command, each(RoutineChange.all).command)
  with_four_nights(() => interrupt_in_turn(first, second))
}

fn interrupt_in_turn(first: Str, second: Str) {
  (start, untouched) = (copy_disk(), read_history())
  second_alone = finish(second)
  restore(start)
  (after_first, after_both) = (finish(first).history, finish(second))

  // How the second command ends on each history that it may meet.
  endings = Map.of_pairs([
    (untouched, second_alone),
    (second_alone.history, second_alone),
    (after_first, after_both),
    (after_both.history, after_both),
  ])

  restore(start)
  var seen = Map<Files, History>()
  after_each_kill(first, _ => {
    before = recover(second, endings, edit seen)
    expect before == untouched or before == after_first
    ending = endings.get(before) else panic("it's one of those two")

    after_each_kill(second, was_killed => {
      now = recover(second, endings, edit seen)
      expect now == ending.history or (was_killed and now == before)

      // Until a change has succeeded, a power cut may also undo the one that was killed.
      has_succeeded = not was_killed and ending.exit_code == 0
      after_each_power_cut(() => {
        left = recover(second, endings, edit seen)
        expect left == now or (not has_succeeded and (left == before or left == untouched))
      })
    })
  })
}

// The 4th is kept for the 5th, which had no table. Nights 2 and 6 have two revisions.
fn with_two_corrected_nights(scene: fn()) {
  with_four_nights(() => {
    for command in ["official {date(5)}", deliver(6), reissue(2, 2), reissue(6, 2)] {
      _ = succeed(command)
    }

    scene()
  })
}

table Amendment  | command: Str {
  correct        | "correct 2020-03-02 in5 --reason why"
  correct_kept   | "correct 2020-03-04 in5 --reason why"
  correct_newest | "correct 2020-03-06 in5 --reason why"
  late           | "save 2020-03-05 in5 --late"
  late_oldest    | "save 2020-02-01 in5 --late"
  use            | "use 2020-03-02 1"
  use_newest     | "use 2020-03-06 1"
}

test "whatever fails, an amendment is made or it isn't" with scenarios {
  set_time_limit(120s)
  command = each(Amendment.all).command
  with_two_corrected_nights(() => { check_all_or_nothing("a {command}", reads: reads_of_days(6)) })
}

// In most of these, what the first leaves has a name that the second gives to another table.
test "an amendment is made or it isn't, whatever a killed change left" with scenarios {
  set_time_limit(120s)
  (first, second) = each(
    (Amendment.correct.command, "correct 2020-03-02 in4 --reason other"),
    (Amendment.correct_kept.command, Amendment.correct_kept.command),
    (Amendment.correct_newest.command, Amendment.use_newest.command),
    (Amendment.late.command, "save 2020-03-05 in6 --late"),
    (Amendment.late_oldest.command, "thin --days 1"),
    (Amendment.use.command, "save 2020-03-07 in5"),
    ("thin --days 1", "save 2020-03-02 in5 --late"),
  )
  with_two_corrected_nights(() => interrupt_in_turn(first, second))
}

// This drops February 29's first revision, March 1's second, and all of March 2.
const cut_down_two_nights: Str = "thin --days 2 --weeks 2 --months 2 --drop-unused"

// February 29 ends its month and March 1 its week, and each has two revisions.
fn with_unused_revisions(scene: fn()) {
  with_days(4, limit: 2, () => {
    for command in [
      "save 2020-02-29 in3 --late",
      "correct 2020-02-29 in4 --reason why",
      reissue(1, 2),
      "use {date(1)} 1",
    ] {
      _ = succeed(command)
    }

    scene()
  })
}

test "whatever fails, unused revisions are dropped or they aren't" with scenarios {
  with_unused_revisions(() => {
    reads = ["2020-02-29", "2020-03-01"].flat_map(night => {
      ["a get {night}", "a get {night} --revision 1", "a get {night} --revision 2"]
    })

    check_all_or_nothing("a {cut_down_two_nights}", reads: reads + ["a list"])
  })
}

test "a change is made or it isn't, whatever a killed --drop-unused left" with scenarios {
  set_time_limit(120s)
  second = each(cut_down_two_nights, "correct 2020-03-01 in2 --reason why", "use 2020-03-01 2")
  with_unused_revisions(() => interrupt_in_turn(cut_down_two_nights, second))
}

test "the change that first gives a catalog a checksum is made or it isn't" with scenarios {
  command = each(RoutineChange.all).command
  with_four_nights(() => {
    remove_checksum()
    (start, untouched) = (copy_disk(), read_history())
    ending = finish(command)
    endings = Map.of_pairs([(untouched, ending), (ending.history, ending)])

    restore(start)
    var seen = Map<Files, History>()
    after_interrupting_twice(command, () => _ = recover(command, endings, edit seen))
  })
}

test "whatever fails as a catalog first gets a checksum, every night comes back" with scenarios {
  command = each("save 2020-03-05 in5", "thin --days 2", "official 2020-03-02")
  with_four_nights(() => {
    remove_checksum()
    check_all_or_nothing("a {command}", reads: reads_of_days(5))
  })
}

// Each of these leaves a file for a night that the catalog doesn't have. Without its note, that
// would look like a catalog from an old backup.
test "saves that are interrupted night after night don't shut out the next" with scenarios {
  set_time_limit(120s)
  with_four_nights(() => {
    kill_once_written(deliver(5), "2020-03-05.csv")
    (sixth, seventh, eighth) = (deliver(6), deliver(7), deliver(8))
    var seen = Set<Files>()
    after_each_kill(
      sixth,
      _ => after_each_kill(seventh, _ => after_each_power_cut(seeds: 24, () => {
        if not seen.add(finished_files()) { return }
        _ = succeed(eighth)
        expect_days([1, 2, 3, 4, 8])
      })),
    )
  })
}

fn kill_once_written(command: Str, name: Str) {
  start = copy_disk()
  var steps = 0
  while not night_files().has(name) {
    restore(start)
    expect kill_during(command, after: steps)
    steps += 1
  }
}

// Kills a command twice over at each of its steps, and checks what's left with and without a power
// cut.
fn after_interrupting_twice(command: Str, check: fn()) {
  var seen = Set<Files>()
  after_each_kill(command, _ => after_each_kill(command, _ => {
    after_each_power_cut(() => if seen.add(finished_files()) { check() })
    if seen.add(finished_files()) { check() }
  }))
}

// A night is mended by its own original, or by current.csv as the next night arrives.
table Mending | damaged: Int | saved: Int | sound: List<Int> {
  difference  | 2            | 2          | [3, 4]
  whole_copy  | 3            | 3          | [4]
  newest      | 4            | 4          | [1, 2, 3]
  predecessor | 4            | 5          | [1, 2, 3]
}

test "a save that's mending a night can be interrupted, and run again" with scenarios {
  set_time_limit(120s)
  (mending, is_removed) = (each(Mending.all), each(false, true))
  with_four_nights(() => {
    damage_night(mending.damaged, is_removed)
    command = deliver(mending.saved)
    after_interrupting_twice(command, () => {
      expect_days(mending.sound)
      outcome = run_command("a get {date(mending.damaged)}")
      expect (outcome.exit_code, outcome.stdout) == (0, table_of(mending.damaged))
        or (outcome.exit_code, outcome.stdout) == (3, "")

      expect run_command("a {command}").exit_code == 0
      days = List.filled_by(max(4, mending.saved), at => Int(at) + 1)
      expect_days(days)
      expect night_files().map(name => copy name[..10]) == days.map(day => date(day))
    })
  })
}

// Mending the predecessor is a change of its own, so only the other nights are compared there.
test "whatever fails, a night is mended or it isn't" with scenarios {
  (mending, is_removed) = (each(Mending.all), each(false, true))
  with_four_nights(() => {
    damage_night(mending.damaged, is_removed)
    days = [1, 2, 3, 4, 5].filter(day => mending != :predecessor or day != 4)
    reads = days.map(day => "a get {date(day)}") + ["a list"]
    check_all_or_nothing("a {deliver(mending.saved)}", reads: reads)
  })
}

test "an interrupted save after a lost night doesn't shut out the next" with scenarios {
  (is_removed, next_day) = (each(false, true), each(5, 6))
  with_four_nights(() => {
    damage_night(4, is_removed)
    remove_file("a/current.csv")
    after_interrupting_twice(deliver(5), () => {
      is_lost_night_newest = not succeed("list").contains(date(5))
      outcome = run_command("a {deliver(next_day)}")
      expect outcome.exit_code == if is_lost_night_newest { 3 } else { 0 }
      expect_days([1, 2, 3, next_day])
    })
  })
}

test "a night that's lost just after an interrupted save is mended by the next" with scenarios {
  next_day = each(5, 6)
  with_four_nights(() => {
    catalog = read_file("a/catalog.json")
    after_each_kill(deliver(5), _ => {
      if read_file("a/catalog.json") != catalog { return }
      remove_file("a/nights/2020-03-04.csv")
      expect run_command("a {deliver(next_day)}").exit_code == 0
      expect_days([1, 2, 3, 4, next_day])
    })
  })
}

test "an init that's killed and run again gives an archive that outlasts a power cut"
    with scenarios {
  with_machine(() => after_each_kill("init --limit 2", _ => {
    save_days(1, limit: 2)
    after_each_power_cut(() => expect_days([1]))
  }))
}
