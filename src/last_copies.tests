// Damages an archive just after an interruption, when a night's last sound table may be in a file
// that the catalog doesn't name.
import bytes
import file_details
import sim
import server/scenarios { main_host, read_file, remove_file, run_command, write_file }
import ./catalog { checksum }
import ./catalog_format
import ./difference { Difference }
import ./handwritten { entry, fifth_table, first_table, third_table, write_catalog, write_files }
import ./helpers {
  Files, after_each_failing_call, after_each_kill, after_each_power_cut, archive_files, copy_disk,
  damage, date, deliver, expect_damage, expect_days, finished_files, kill_during, night_files,
  read_catalog, restore, saved_catalog, succeed, table_files, table_of, with_days, with_machine,
}

const copies: List<Text> = ["a/nights/2020-03-03.csv", "a/current.csv"]

// The 3rd is official. The save of the 4th was killed just after it replaced the catalog, and the
// 4th's file was then cut short.
fn with_lost_fourth(scene: fn()) {
  with_days(3, limit: 30, () => {
    for command in ["official {date(3)}", deliver(4)] { _ = succeed(command) }
    for path in copies { write_file(path, table_of(3)) }
    write_file("a/nights/2020-03-04.pending", "")
    write_file("a/nights/2020-03-04.csv", table_of(4).first_bytes(14))
    scene()
  })
}

test "a save brings back the nights before a lost one, from either copy" with scenarios {
  (spoiled, is_removed) = (each(0..=2), each(false, true))
  with_lost_fourth(() => {
    if copies.get(spoiled) is some(path) { damage(path, is_removed) }
    outcome = run_command("a {deliver(5)}")
    expect outcome.exit_code == 3 and outcome.stderr.contains("2020-03-04.csv is damaged")
    expect_days([1, 2, 3, 5])
    expect read_file("a/current.csv") == table_of(5)
    expect run_command("a verify").stderr == "yesterday: 1 night can't be retrieved\n"
  })
}

test "a change that's refused leaves those copies alone" with scenarios {
  command = each("thin --days 30", "limit 0", "official {date(2)}")
  with_lost_fourth(() => {
    files = archive_files()
    expect run_command("a {command}").exit_code == 3
    expect archive_files() == files
  })
}

test "an official night outlives a killed save and damage to the next night" with scenarios {
  with_machine(() => {
    checksum = "0ec1f1e4b57d58e7fe3f7624e133749440e30c5cf33c9d4be2ebf94c3c861ab8"
    write_catalog(limit: 30, official: ["2026-10-15"], [entry("2026-10-15", first_table)], checksum)
    last_copies: List<(Str, Str)> = [
      ("a/current.csv", first_table),
      ("a/nights/2026-10-15.csv", first_table),
    ]
    write_files(last_copies + [("16.csv", third_table), ("17.csv", fifth_table)])
    expect succeed("save 2026-10-16 16.csv") == ""

    write_files(last_copies)
    write_file("a/nights/2026-10-16.pending", "")
    write_file("a/nights/2026-10-16.csv", "id,credits\n101")
    expect_damage("save 2026-10-17 17.csv", "2026-10-16")
    expect succeed("get 2026-10-15") == first_table
  })
}

// These all differ, and each is delivered as the file with its number.
const deliveries: List<Text> = List.filled_by(12, number => "id,credits\n1,12\n2,{number}\n")

// The 1st ends its week, and the 2nd is official. The 1st and the 5th have two revisions.
fn with_history(limit: Int, scene: fn()) {
  with_machine(() => {
    for number, contents in deliveries { write_file("{number}", contents) }
    _ = succeed("init --limit {limit}")
    for day in [1, 2, 3, 5] { _ = succeed("save {date(day)} {day}") }
    for command in [
      "official {date(2)}",
      "correct {date(1)} 8 --reason why",
      "correct {date(5)} 9 --reason why",
    ] {
      _ = succeed(command)
    }

    scene()
  })
}

table Change     | command: Str {
  save           | "save 2020-03-06 6"
  save_later     | "save 2020-03-07 7"
  save_again     | "save 2020-03-01 1"
  late           | "save 2020-03-04 4 --late"
  correct        | "correct 2020-03-02 10 --reason why"
  correct_newest | "correct 2020-03-05 11 --reason why"
  use            | "use 2020-03-01 1"
  use_newest     | "use 2020-03-05 1"
  official       | "official 2020-03-09"
  shorten        | "limit 0"
  lengthen       | "limit 9"
  thin           | "thin --days 1 --weeks 2"
  thin_unused    | "thin --days 1 --weeks 2 --drop-unused"
}

// The checksum of each table that someone could get out of the archive by hand, whether or not the
// catalog names the files that it takes.
fn sound_tables() -> Set<Text> {
  files = archive_files()
  var found = List<(Text, List<u8>)>()
  for path, contents in files {
    if path.strip_prefix("a/nights/")?.strip_suffix(".csv") is some(stem) {
      found.push((copy stem, contents))
    }
  }

  retained = read_catalog()
  current = files.get("a/current.csv") else []
  for at, revision in retained.revisions {
    stem = retained.file_name(at).cut_text(".from-").0.trim_suffix(".csv")
    if revision.sha256 == checksum(current) { found.push((copy stem, current)) }
  }

  var done = 0
  while done < found.size {
    (base, newer) = copy found[done]
    for path, contents in files {
      stem = path.strip_prefix("a/nights/")?.strip_suffix(".from-{base}.diff") else continue
      older = bytes.try_decode<Difference>(contents)?.apply(newer) else continue
      if deliveries.any(given => given.bytes == older) { found.push_unique((copy stem, older)) }
    }

    done += 1
  }

  Set.of(found.map(((_, contents)) => checksum(contents)))
}

fn expect_none_destroyed(were_sound: Set<Text>) {
  are_sound = sound_tables()
  for revision in read_catalog().revisions {
    expect are_sound.has(revision.sha256) or not were_sound.has(revision.sha256)
  }

  // The 1st always stays, but may be cut down.
  first_night = Set.of([1, 8].map(number => checksum(deliveries[number])))
  expect are_sound.has_any(first_night) or not were_sound.has_any(first_night)
}

// A change that's made also brings back every table that it could.
fn expect_safe(change: Change, were_sound: Set<Text>) {
  outcome = run_command("a {change.command}")
  expect outcome.exit_code is 0 | 1 | 3
  expect_none_destroyed(were_sound)
  if change == :save_later { expect read_file("a/current.csv") == deliveries[7] }
  if outcome.exit_code != 0 and change != :save_later { return }

  for revision in read_catalog().revisions {
    if not were_sound.has(revision.sha256) { continue }
    expect checksum(succeed("get {revision.date} --revision {revision.number}")) == revision.sha256
  }
}

// Kills a command at each step, and calls `check` with each file in turn damaged or removed. It
// passes the tables that are still sound.
fn after_each_kill_and_loss(command: Str, check: fn(Set<Text>)) {
  var seen = Set<Files>()
  after_each_kill(command, _ => {
    if not seen.add(finished_files()) { return }
    left = copy_disk()
    for name in read_catalog().file_names() {
      for is_removed in [false, true] {
        damage("a/nights/{name}", is_removed)
        check(sound_tables())
        restore(left)
      }
    }
  })
}

test "no change destroys a last sound table, whatever was killed and then damaged" with scenarios {
  set_time_limit(120s)
  (first, limit) = (each(Change.all), each(0, 3))
  with_history(limit, () => after_each_kill_and_loss(first.command, were_sound => {
    damaged = copy_disk()
    for second in Change.all {
      expect_safe(second, were_sound)
      restore(damaged)
    }
  }))
}

type Changes = List<Change> where it.size <= 6
type Few = Int where 0 <= it <= 4

test "nor does a run of killed changes, with damage after each" (limit: Few, changes: Changes)
    with scenarios {
  with_history(limit, () => {
    for change in changes {
      were_sound = sound_tables()
      _ = kill_during(change.command, after: Sim.below(48))
      expect_none_destroyed(were_sound)

      paths = table_files().map(name => "a/nights/{name}") + ["a/current.csv"]
      for _ in 0..Sim.below(3) { damage(sim.one_of(paths), is_removed: Sim.below(2) == 0) }
    }

    // Without its note, a killed save's file shows a catalog from an old backup.
    if read_catalog().is_behind(night_files()) {
      files = archive_files()
      expect run_command("a {Change.save_later.command}").exit_code == 3
      expect archive_files() == files
    } else {
      expect_safe(:save_later, sound_tables())
    }
  })
}

test "if the save that brings them back is interrupted, the next one does" with scenarios {
  set_time_limit(120s)
  with_lost_fourth(() => {
    (fifth, sixth) = (deliver(5), deliver(6))
    var seen = Set<Files>()
    after_each_kill(fifth, _ => after_each_power_cut(() => {
      if not seen.add(finished_files()) { return }
      is_lost_night_newest = not succeed("list").contains(date(5))
      expect run_command("a {sixth}").exit_code == if is_lost_night_newest { 3 } else { 0 }
      expect_days([1, 2, 3, 6])
    }))
  })
}

test "a passing read error doesn't cost the only copy" with scenarios {
  removed = each(0..2)
  with_lost_fourth(() => {
    remove_file(copies[removed])
    (fifth, sixth) = (deliver(5), deliver(6))
    after_each_failing_call(fifth, _ => {
      _ = run_command("a {sixth}")
      expect_days([1, 2, 3, 6])
    })
  })
}

test "the lost night's original brings them all back, with no whole copy" with scenarios {
  with_lost_fourth(() => {
    _ = succeed(deliver(4))
    expect_days([1, 2, 3, 4])
    expect night_files().filter(name => not name.ends_with(".diff")) == ["2020-03-04.csv"]
    expect read_file("a/current.csv") == table_of(4)
  })
}

test "a current.csv that can't be read doesn't stop a change while nothing is lost" with scenarios {
  with_days(2, limit: 30, () => {
    main_host().run_function(() => file_details.chmod("a/current.csv", 0o200))
    _ = succeed(deliver(3))
    expect_days([1, 2, 3])
  })
}

// Returns the real thinning's exit code.
fn thin_as_rehearsed(command: Str) -> Int {
  (files, were_sound) = (archive_files(), sound_tables())
  rehearsal = run_command("a {command} --dry-run")
  expect archive_files() == files

  outcome = run_command("a {command}")
  expect_none_destroyed(were_sound)
  expect rehearsal.exit_code == outcome.exit_code
  expect rehearsal.stdout == outcome.stdout.replace("dropped", "would drop")
  if outcome.exit_code != 0 {
    expect outcome.exit_code == 3 and outcome.stdout == "" and outcome.stderr == rehearsal.stderr
    expect read_catalog() == catalog_format.decode(files.get("a/catalog.json") else [])
  }

  outcome.exit_code
}

// Every set of the six files is damaged in turn.
test "a dry run ends as the thinning does, whatever is damaged" with scenarios {
  set_time_limit(120s)
  (limit, change) = (each(0, 1, 2, 9), each(Change.thin, :thin_unused))
  with_history(limit, () => {
    (start, names) = (copy_disk(), read_catalog().file_names())
    for damaged_set in 0..64 {
      restore(start)
      damaged = [0, 1, 2, 3, 4, 5].filter(at => (damaged_set >> at) % 2 == 1)
      for at in damaged { damage("a/nights/{names[at]}", is_removed: at % 2 == 0) }
      exit_code = thin_as_rehearsed(change.command)

      // Here only the newest table matters, and the one in use on a night that's cut down.
      is_stopped = damaged.has(5) or (change == :thin_unused and damaged.has(1))
      if limit == 0 {
        expect exit_code == if is_stopped { 3 } else { 0 }
      }
    }
  })
}

test "it also does after a killed change" with scenarios {
  set_time_limit(120s)
  first = each(Change.all)
  with_history(limit: 3, () => after_each_kill_and_loss(first.command, _ => {
    _ = thin_as_rehearsed(Change.thin_unused.command)
  }))
}

test "and with a catalog from an old backup" with scenarios {
  change = each(Change.save, :use)
  with_history(limit: 0, () => {
    backup = saved_catalog()
    _ = succeed(change.command)
    write_file("a/catalog.json", backup)
    expect thin_as_rehearsed(Change.thin.command) == 3
  })
}

// The leftover is a difference from the very table that's being saved.
test "a night that only the new one can bring back is mended too" with scenarios {
  with_days(1, limit: 30, () => {
    leftover = bytes.encode(difference.between(table_of(2), table_of(1)))
    write_file("a/nights/2020-03-01.from-2020-03-02.diff", leftover)
    for path in ["a/nights/2020-03-01.csv", "a/current.csv"] { remove_file(path) }

    expect run_command("a {deliver(2)}").exit_code == 0
    expect_days([1, 2])
    expect read_file("a/current.csv") == table_of(2)
  })
}

// The 2nd was thinned away, so nothing says which of its two files is sound.
test "a dropped night's damaged file doesn't hide its sound one" with scenarios {
  with_days(3, limit: 30, () => {
    leftovers = archive_files()
    for command in ["official {date(1)}", "thin --days 1"] { _ = succeed(command) }
    for path, contents in leftovers {
      if path.ends_with(".diff") { write_file(path, contents) }
    }

    for name in ["2020-03-01.from-2020-03-03.diff", "2020-03-02.csv"] { damage("a/nights/{name}") }

    expect run_command("a {deliver(4)}").exit_code == 0
    expect_days([1, 3, 4])
  })
}
