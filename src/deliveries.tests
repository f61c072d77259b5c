// Has another program write to a table while the real main is taking it.
import file_details
import io
import sim
import server/scenarios { CommandResult, main_host, run_command, write_file }
import ./helpers { archive_files, date, succeed, with_days }

// Each takes more than one read, and they differ in every row.
fn enrollment(term: Str) -> Text {
  "id,term\n" + List.filled_by(1000, id => "{id.zero_pad(5)},{term}\n").join("")
}

table Taking | arguments: Str                       | day: Int {
  newest     | "save 2020-03-02 in"                 | 2
  correction | "correct 2020-03-01 in --reason why" | 1
}

type Writing = in_place | appending | truncating

// One that `hides` leaves the file's time as it was, as any write may within a tick of the clock.
// One that `finishes` writes all of its table and closes it, and any other stops halfway.
data Writer { writing: Writing, hides: Bool, finishes: Bool }

// Returns the file, if it's still open.
fn Writer.write(self, contents: Str) -> io.File? {
  file = io.open_to_write("in")
  before = file.stat()
  if @writing == :truncating { file.resize(0) }
  part = if @finishes { contents[..] } else { contents[..contents.size / 2] }
  file.write_at(if @writing == :appending { before.size } else { 0 }, part)
  if @hides {
    file_details.set_times("in", before.modified, before.modified)
  }

  if @finishes { none } else { file }
}

const last_operation = 24

test "whenever a writer comes, a finished table is kept or nothing changes" with scenarios {
  set_time_limit(120s)
  (taking, operation) = (each(Taking.all), each(1..=last_operation))
  writer = Writer {
    writing: each(Writing.all),
    hides: each(false, true),
    finishes: each(false, true),
  }

  (before, after) = (enrollment("fall"), enrollment("next"))
  with_days(1, limit: 0, () => {
    write_file("in", before)
    files = archive_files()
    (outcome, _still_open) = sim.pause_at_file_operation(
      operation,
      1m,
      () => run_command("a {taking.arguments}"),
      _ => main_host().run_function(() => writer.write(after)),
    )

    if outcome.exit_code == 0 {
      kept = succeed("get {date(taking.day)}")
      finished = if writer.writing == :appending { before + after } else { after }
      expect kept == before or (writer.finishes and kept == finished)
    } else {
      expect outcome == CommandResult {
        exit_code: 1,
        stderr: "yesterday: another program is still writing the table\n",
      }

      expect archive_files() == files
    }

    // By then the table has been read, so no moment was left out.
    if operation == last_operation { expect succeed("get {date(taking.day)}") == before }
  })
}

test "a table that's replaced by a rename is never refused" with scenarios {
  operation = each(1..=last_operation)
  (before, after) = (enrollment("fall"), enrollment("next"))
  with_days(1, limit: 0, () => {
    write_file("in", before)
    _ = sim.pause_at_file_operation(
      operation,
      1m,
      () => succeed(Taking.newest.arguments),
      _ => main_host().run_function(() => io.save("in", after)),
    )

    expect [before, after].has(succeed("get {date(2)}"))
  })
}
