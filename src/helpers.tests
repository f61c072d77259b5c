// For tests that run the real main on a simulated machine. The archive is the folder "a".
import json
import system { FakeDisk }
import server/scenarios {
  CommandResult, main_host, read_file, remove_file, run_command, write_file,
}
import ./catalog { Catalog }
import ./catalog_format
import ./main

// These tables change rows, add a column, drop one, and change their line endings.
pub const tables: List<Text> = [
  "id,name,credits\n1,Ada,12\n2,\"Ng, Al\",15\n",
  "id,name,credits\n1,Ada,9\n2,\"Ng, Al\",15\n3,Bo,6\n",
  "id,aid,name,credits\n1,y,Ada,9\n2,n,\"Ng, Al\",15\n3,n,Bo,6\n",
  "id,aid,credits\n3,n,6\n1,y,12\n",
  "id,aid,credits\r\n3,n,6\r\n1,y,12\r\n4,y,3",
]

pub fn date(day: Int) -> Text { "2020-03-{day.zero_pad(2)}" }
pub fn table_of(day: Int) -> Text { tables[(day - 1) % tables.size] }

// Runs a command that has to succeed quietly, and returns its output.
pub fn succeed(command: Str) -> Text {
  outcome = run_command("a {command}")
  expect outcome == CommandResult { stdout: outcome.stdout }
  outcome.stdout
}

pub fn expect_failure(command: Str, exit_code: Int, message: Str) {
  expect run_command("a {command}") == CommandResult { exit_code, stderr: "yesterday: {message}\n" }
}

pub fn expect_damage(command: Str, mention: Str) {
  outcome = run_command("a {command}")
  expect outcome.exit_code == 3 and outcome.stdout == "" and outcome.stderr.contains(mention)
}

// Delivers a day's table, and returns the command that saves it.
pub fn deliver(day: Int) -> Text {
  write_file("in{day}", table_of(day))
  "save {date(day)} in{day}"
}

pub fn deliver_late(day: Int) -> Text { "{deliver(day)} --late" }

pub fn save_days(last_day: Int, limit: Int) {
  _ = succeed("init --limit {limit}")
  for day in 1..=last_day { _ = succeed(deliver(day)) }
}

// Runs a scene on a machine that has no archive yet.
pub fn with_machine(scene: fn()) { scenarios.run(main.main, autostart: false, scene) }

// Runs a scene on an archive that has each night from the 1st to `last_day`.
pub fn with_days(last_day: Int, limit: Int, scene: fn()) {
  with_machine(() => {
    save_days(last_day, limit)
    scene()
  })
}

// Nights 3 and 4 are whole, and night 1 is official. Tables 5 and 6 have been delivered.
pub fn with_four_nights(scene: fn()) {
  with_days(4, limit: 2, () => {
    _ = succeed("official 2020-03-01")
    for day in [5, 6] { _ = deliver(day) }
    scene()
  })
}

// Revision 1 is the table first saved, and each later one has another row.
pub fn revision_of(day: Int, number: Int) -> Text {
  if number == 1 { table_of(day) } else { "{table_of(day)}\n{number},reissued\n" }
}

// Delivers a revision's table, and returns the command that corrects its night.
pub fn reissue(day: Int, number: Int) -> Text {
  write_file("in{day}.{number}", revision_of(day, number))
  "correct {date(day)} in{day}.{number} --reason reason{number}"
}

pub fn expect_revisions(day: Int, count: Int, in_use: Int, dropped: [Int] = []) {
  expect succeed("get {date(day)}") == revision_of(day, in_use)
  for number in 1..=count {
    command = "get {date(day)} --revision {number}"
    if dropped.has(number) {
      expect_failure(command, 1, "{date(day)} has no revision {number}")
    } else {
      expect succeed(command) == revision_of(day, number)
    }
  }
}

pub fn expect_days(days: [Int]) {
  for day in days { expect succeed("get {date(day)}") == table_of(day) }
}

// Returns commands that print the whole history.
pub fn reads_of_days(last_day: Int) -> List<Text> {
  List.filled_by(last_day, at => "a get {date(at + 1)}") + ["a list"]
}

pub fn saved_catalog() -> Text { read_file("a/catalog.json") else panic("there's a catalog") }

pub fn read_catalog() -> Catalog { catalog_format.decode(saved_catalog()) }

// Leaves the catalog as an earlier version would have written it.
pub fn remove_checksum() {
  write_file("a/catalog.json", json.pretty(json.encode(read_catalog())) + "\n")
}

pub fn archive_files() -> Map<Text, List<u8>> {
  var files = Map<Text, List<u8>>()
  main_host().edit_disk(disk => {
    for path, contents in disk.files {
      if path.cut_text("a/") is (_, some(name)) { files["a/{name}"] = contents }
    }
  })

  files
}

pub fn night_files() -> List<Text> {
  archive_files().filter_map((path, _) => copy try path.strip_prefix("a/nights/")).sorted()
}

pub fn table_files() -> List<Text> {
  night_files().filter(name => not name.ends_with(".amendments"))
}

// Scribbles on a file, or removes it.
pub fn damage(path: Str, is_removed: Bool = false) {
  if is_removed { remove_file(path) } else { write_file(path, "scribbled on") }
}

// Damages a night's file, which also costs the nights whose chains lead through it.
pub fn damage_night(day: Int, is_removed: Bool) {
  damage("a/nights/{night_files()[day - 1]}", is_removed)
}

// Leaves the disk as if the command had been killed after this many writes, syncs, renames and
// removals. Returns false if it ended before that.
pub fn kill_during(command: Str, after: Int) -> Bool {
  main_host().edit_disk(disk => disk.snapshot_at = after)
  _ = run_command("a {command}")
  main_host().edit_disk(disk => {
    was_killed = disk.has_snapshot()
    disk = disk.at_snapshot()
    disk.snapshot_at = -1
    was_killed
  })
}

// A copy remembers which of its changes haven't been synced.
pub fn copy_disk() -> FakeDisk { main_host().edit_disk(disk => disk.at_snapshot()) }
pub fn restore(saved: FakeDisk) { main_host().edit_disk(disk => disk = saved.at_snapshot()) }

// Calls `check` on what a kill leaves at each step of a command, and then on what it leaves when it
// ends by itself. The argument says whether it was killed.
pub fn after_each_kill(command: Str, check: fn(Bool)) {
  start = copy_disk()
  var steps = 0
  while kill_during(command, after: steps) {
    check(true)
    restore(start)
    steps += 1
  }

  check(false)
}

// Seed 0 loses every change that wasn't synced, and the others each lose some.
pub fn after_each_power_cut(seeds: Int = 4, check: fn()) {
  start = copy_disk()
  for seed in 0..seeds {
    restore(start)
    main_host().edit_disk(disk => disk.restart(seed))
    check()
  }

  restore(start)
}

// Runs a command with each of its calls to the disk failing in turn, and last with none failing.
// Stops at the first outcome that's wanted, and leaves the disk as that run did.
pub fn find_with_failing_call(
  command: Str,
  is_wanted: fn(CommandResult) -> Bool,
) -> CommandResult? {
  start = copy_disk()
  for calls in 0..400 {
    restore(start)
    main_host().edit_disk(disk => disk.failing_calls = [calls])
    outcome = run_command("a {command}")
    was_reached = main_host().edit_disk(disk => replace(edit disk.failing_calls, []).is_empty())
    if is_wanted(outcome) { return outcome }
    if not was_reached { return none }
  }

  panic("a command makes fewer calls than that")
}

pub fn after_each_failing_call(command: Str, check: fn(CommandResult)) {
  _ = find_with_failing_call(command, outcome => {
    check(outcome)
    false
  })
}

// Most interruptions leave the same files as some other one, and these tell them apart. Unfinished
// files are left out, since their names are random.
pub type Files = List<(Text, List<u8>)>

pub fn finished_files() -> Files {
  var files = main_host().edit_disk(disk => disk.files.map((path, contents) => (path, contents)))
  files.retain(((path, _)) => not path.ends_with("~"))
  files.sorted()
}
