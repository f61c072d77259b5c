// Finds the sound tables in an archive by a slow, plain search, and sets up the histories that it's
// used on. Keep it apart from spares.stet, which it checks.
import bytes
import server/scenarios { write_file }
import ./catalog { checksum }
import ./difference { Difference }
import ./helpers {
  Files, after_each_kill, archive_files, copy_disk, damage, date, finished_files, read_catalog,
  restore, succeed, with_machine,
}

// These all differ, and each is delivered as the file with its number.
pub const numbered_tables: List<Text> =
  List.filled_by(12, number => "id,credits\n1,12\n2,{number}\n")

// The 1st ends its week, and the 2nd is official. The 1st and the 5th have two revisions.
pub fn with_history(limit: Int, scene: fn()) {
  with_machine(() => {
    for number, contents in numbered_tables { write_file("{number}", contents) }
    _ = succeed("init --limit {limit}")
    for day in [1, 2, 3, 5] { _ = succeed("save {date(day)} {day}") }
    for command in [
      "official {date(2)}",
      "correct {date(1)} 8 --reason why",
      "correct {date(5)} 9 --reason why",
    ] {
      _ = succeed(command)
    }

    scene()
  })
}

pub table Change | command: Str {
  save           | "save 2020-03-06 6"
  save_later     | "save 2020-03-07 7"
  save_again     | "save 2020-03-01 1"
  late           | "save 2020-03-04 4 --late"
  correct        | "correct 2020-03-02 10 --reason why"
  correct_newest | "correct 2020-03-05 11 --reason why"
  use            | "use 2020-03-01 1"
  use_newest     | "use 2020-03-05 1"
  official       | "official 2020-03-09"
  shorten        | "limit 0"
  lengthen       | "limit 9"
  thin           | "thin --days 1 --weeks 2"
  thin_unused    | "thin --days 1 --weeks 2 --drop-unused"
}

// The checksum of each table that someone could get out of the archive by hand, whether or not the
// catalog names the files that it takes.
pub fn sound_tables() -> Set<Text> {
  files = archive_files()
  var found = List<(Text, List<u8>)>()
  for path, contents in files {
    if path.strip_prefix("a/nights/")?.strip_suffix(".csv") is some(stem) {
      found.push((copy stem, contents))
    }
  }

  retained = read_catalog()
  current = files.get("a/current.csv") else []
  for at, revision in retained.revisions {
    stem = retained.file_name(at).cut_text(".from-").0.trim_suffix(".csv")
    if revision.sha256 == checksum(current) { found.push((copy stem, current)) }
  }

  var done = 0
  while done < found.size {
    (base, newer) = copy found[done]
    for path, contents in files {
      stem = path.strip_prefix("a/nights/")?.strip_suffix(".from-{base}.diff") else continue
      older = bytes.try_decode<Difference>(contents)?.apply(newer) else continue
      if numbered_tables.any(given => given.bytes == older) {
        found.push_unique((copy stem, older))
      }
    }

    done += 1
  }

  Set.of(found.map(((_, contents)) => checksum(contents)))
}

pub fn expect_none_destroyed(were_sound: Set<Text>) {
  are_sound = sound_tables()
  for revision in read_catalog().revisions {
    expect are_sound.has(revision.sha256) or not were_sound.has(revision.sha256)
  }

  // The 1st always stays, but may be cut down.
  first_night = Set.of([1, 8].map(number => checksum(numbered_tables[number])))
  expect are_sound.has_any(first_night) or not were_sound.has_any(first_night)
}

// Kills a command at each step, and calls `check` with each file in turn damaged or removed. It
// passes the tables that are still sound.
pub fn after_each_kill_and_loss(command: Str, check: fn(Set<Text>)) {
  var seen = Set<Files>()
  after_each_kill(command, _ => {
    if not seen.add(finished_files()) { return }
    left = copy_disk()
    for name in read_catalog().file_names() {
      for is_removed in [false, true] {
        damage("a/nights/{name}", is_removed)
        check(sound_tables())
        restore(left)
      }
    }
  })
}
