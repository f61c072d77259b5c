// Starts commands while others are still running or waiting.
import file_details
import system
import server/scenarios {
  HostProcess, check_concurrent, main_host, run_command, start_command, wait,
}
import ./archive
import ./helpers {
  archive_files, date, deliver, expect_days, reads_of_days, reissue, remove_checksum, save_days,
  succeed, table_of, with_days,
}
import ./main

// Stands for a retrieval that has begun to read, and goes on until it's killed.
fn read_slowly() -> u8 {
  _opened = archive.open_to_read("a") catch _ { return 1 }
  Console.print("reading")
  loop { _ = Timer.sleep(1h) }
}

// Like `with_days`, on a machine that can also run `read_slowly`.
fn with_slow_readers(last_day: Int, scene: fn()) {
  scenarios.run(main.main, autostart: false, other_programs: _ => read_slowly(), () => {
    save_days(last_day, limit: 9)
    scene()
  })
}

// Each of these gives the program time to do all that it can.
fn start(command: Str, program: Str = "main") -> HostProcess {
  process = start_command("a {command}", program)
  wait(1s)
  process
}

fn start_slow_reader() -> HostProcess { start("", program: "slow_reader") }

fn kill(process: HostProcess) {
  process.signal(:kill)
  wait(1s)
}

test "a retrieval that begins while a save is waiting goes after it" with scenarios {
  with_slow_readers(2, () => {
    (earlier, save, later) = (start_slow_reader(), start(deliver(3)), start_slow_reader())
    kill(earlier)
    expect save.exit_code() == 0 and later.stdout() == "reading\n"
    expect_days([1, 2, 3])
  })
}

test "a long wait is mentioned once, and never given up" with scenarios {
  with_slow_readers(2, () => {
    (reader, save, get) = (start_slow_reader(), start(deliver(3)), start("get {date(3)}"))
    wait(5s)
    expect save.stderr() == "" and get.stderr() == ""

    wait(10m)
    kill(reader)
    for waiter in [save, get] {
      expect waiter.stderr() == "yesterday: waiting for another command on this archive\n"
      expect waiter.exit_code() == 0
    }

    expect save.stdout() == "" and get.stdout() == table_of(3)
  })
}

test "readers only need permission to read" with scenarios {
  is_protected = each(false, true)
  with_slow_readers(2, () => {
    if not is_protected { remove_checksum() }
    files = archive_files()
    main_host().run_function(() => {
      for path, _ in files { file_details.chmod(system.any_path(path), 0o444) }
      file_details.chmod("a/nights", 0o555)
      file_details.chmod("a", 0o555)
    })

    expect run_command("a limit 1").stderr.contains("access is denied")
    expect start_slow_reader().stdout() == "reading\n"
    expect_days([1, 2])
    for command in ["list", "verify", "thin --days 1 --dry-run"] { _ = succeed(command) }
    expect archive_files() == files
  })
}

type Kind = reader | slow_reader | change
type Event = arrives(Kind) | is_killed(which: u8)
type Events = List<Event> where it.size <= 12

// A command that has neither ended nor been killed.
data Visitor { kind: Kind, process: HostProcess, mark: Text }

// The rule in its plainest form: a command waits just for the earlier ones that are still there,
// and a reader doesn't wait for a reader. Each change marks a date, and `marks` has those made.
fn expect_turns(edit present: List<Visitor>, edit marks: Text) {
  var staying = List<Visitor>()
  for visitor in present {
    (process, is_change) = (visitor.process, visitor.kind == :change)
    if staying.any(earlier => is_change or earlier.kind == :change) {
      expect process.exit_code() is none and process.stdout() == ""
      staying.push(visitor)
    } else if visitor.kind == :slow_reader {
      expect process.stdout() == "reading\n"
      staying.push(visitor)
    } else {
      expect process.exit_code() == 0
      if is_change { marks.add(visitor.mark) } else { expect process.stdout() == marks }
    }
  }

  present = staying
}

// A new archive has no nights/ yet, and an earlier version's has only what that version made.
test "commands take their turns in the order that they came" (
  has_nights: Bool,
  is_protected: Bool,
  events: Events,
) with scenarios {
  with_slow_readers(if has_nights { 2 } else { 0 }, () => {
    if not is_protected { remove_checksum() }
    var present = List<Visitor>(), marks = succeed("list")
    for at, event in [Event.arrives(:slow_reader)] + events {
      match event {
        :arrives(kind) => {
          process = match kind {
            :reader => start("list")
            :slow_reader => start_slow_reader()
            :change => start("official {date(10 + at)}")
          }

          present.push(Visitor { kind, process, mark: "{date(10 + at)}  awaited  official\n" })
        }
        :is_killed(which) => if not present.is_empty() {
          kill(present.remove(Int(which) % present.size).process)
        }
      }

      expect_turns(edit present, edit marks)
    }

    while not present.is_empty() {
      kill(present.remove(0).process)
      expect_turns(edit present, edit marks)
    }

    expect succeed("list") == marks
  })
}

table Concurrent | arguments: Str {
  save           | "a save 2020-03-04 in1"
  save_another   | "a save 2020-03-04 in2"
  official       | "a official 2020-03-02"
  limit          | "a limit 1"
  thin           | "a thin --days 1"
  thin_unused    | "a thin --days 1 --weeks 2 --drop-unused"
  use_oldest     | "a use 2020-03-01 1"
  get            | "a get 2020-03-01"
  late           | "a save 2020-02-01 in1 --late"
  correct        | "a correct 2020-03-02 in1 --reason one"
  correct_again  | "a correct 2020-03-02 in3 --reason another"
  use            | "a use 2020-03-02 1"
}

test "two commands at once act as if one ran after the other" (
  first: Concurrent,
  second: Concurrent,
) with scenarios {
  with_days(3, limit: 9, () => {
    for day in [1, 2] { _ = succeed(reissue(day, 2)) }
    listings = [1, 2].map(day => "a revisions {date(day)}")
    check_concurrent(first.arguments, second.arguments, reads: reads_of_days(4) + listings)
  })
}
