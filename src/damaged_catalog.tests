// Damages catalog.json, and runs the real main on it.
import server/scenarios { read_file, run_command, write_file }
import ./main
import ./helpers { deliver, expect_days, save_days, succeed }

fn with_days(last_day: Int, limit: Int, scene: fn()) {
  scenarios.run(main.main, autostart: false, () => {
    save_days(last_day, limit)
    scene()
  })
}

fn saved_catalog() -> Text { read_file("a/catalog.json") else panic("there's a catalog") }

// Replaces the first mention of something.
fn edit_catalog(from: Str, to: Str) {
  saved = saved_catalog()
  (before, some(after)) = saved.cut_text(from) else panic("the catalog has it")
  write_file("a/catalog.json", "{before}{to}{after}")
}

test "a wrong digit in an official date doesn't get its night thinned" with scenarios {
  with_days(9, limit: 30, () => {
    _ = succeed("official 2020-03-02")
    sound = saved_catalog()
    edit_catalog("2020-03-02", "2020-03-03")
    exit_codes = ["verify", "thin --days 1"].map(command => run_command("a {command}").exit_code)
    expect exit_codes == [3, 3]

    write_file("a/catalog.json", sound)
    expect_days([1, 2, 3, 4, 5, 6, 7, 8, 9])
  })
}

test "a wrong digit in a night's date doesn't get its file removed" with scenarios {
  with_days(9, limit: 0, () => {
    sound = saved_catalog()
    edit_catalog("2020-03-01", "2010-03-01")
    exit_code = run_command("a {deliver(10)}").exit_code

    write_file("a/catalog.json", sound)
    expect_days([1, 2, 3, 4, 5, 6, 7, 8, 9])
    expect exit_code == 3
  })
}
