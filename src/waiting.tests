// Starts commands while others are still running or waiting.
import server/scenarios { HostProcess, start_command, wait }
import ./archive
import ./main
import ./helpers { date, deliver, expect_days, save_days, table_of }

// Stands for a retrieval that has begun to read, and goes on until it's killed.
fn read_slowly() -> u8 {
  _opened = archive.open_to_read("a") catch _ { return 1 }
  Console.print("reading")
  loop { _ = Timer.sleep(1h) }
}

fn with_two_nights(scene: fn()) {
  scenarios.run(main.main, autostart: false, other_programs: _ => read_slowly(), () => {
    save_days(2, limit: 9)
    scene()
  })
}

// Each of these gives the program time to do all that it can.
fn start(command: Str, program: Str = "main") -> HostProcess {
  process = start_command("a {command}", program)
  wait(1s)
  process
}

fn start_slow_reader() -> HostProcess { start("", program: "slow_reader") }

fn kill(process: HostProcess) {
  process.signal(:kill)
  wait(1s)
}

test "a retrieval that begins while a save is waiting goes after it" with scenarios {
  with_two_nights(() => {
    (earlier, save, later) = (start_slow_reader(), start(deliver(3)), start_slow_reader())
    kill(earlier)
    expect save.exit_code() == 0 and later.stdout() == "reading\n"
    expect_days([1, 2, 3])
  })
}

test "a long wait is mentioned once, and never given up" with scenarios {
  with_two_nights(() => {
    (reader, save, get) = (start_slow_reader(), start(deliver(3)), start("get {date(3)}"))
    wait(5s)
    expect save.stderr() == "" and get.stderr() == ""

    wait(10m)
    kill(reader)
    for waiter in [save, get] {
      expect waiter.stderr() == "yesterday: waiting for another command on this archive\n"
      expect waiter.exit_code() == 0
    }

    expect save.stdout() == "" and get.stdout() == table_of(3)
  })
}
