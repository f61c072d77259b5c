// Begins from archives that earlier versions wrote. Most have a catalog with no checksum.
import json
import server/scenarios { run_command, write_file }
import ./catalog
import ./helpers { archive_files, expect_failure, saved_catalog, succeed, with_machine }

const first: Str = "id,credits\n101,12\n102,9\n"
const second: Str = "id,credits\n101,12\n102,15\n"
const third: Str = "id,credits\n101,12\n102,15\n103,6\n"
const fourth: Str = "id,credits,aid\n101,12,Y\n102,15,N\n103,6,N\n"

// The second night is official.
fn write_catalog(nights: [(Int, Str, Bool)]) {
  bare = "\{\"limit\":3,\"official\":[\"2025-03-02\"],\"nights\":[{entries(nights)}]}"
  write_file("a/catalog.json", json.pretty(bare) + "\n")
}

fn entries(nights: [(Int, Str, Bool)]) -> Text {
  each_night = nights.map(((day, contents, is_whole)) => {
    sha256 = catalog.checksum(contents)
    "\{\"date\":\"2025-03-0{day}\",\"sha256\":\"{sha256}\",\"is_whole\":{is_whole}}"
  })

  each_night.join(",")
}

fn with_three_nights(scene: fn()) {
  with_machine(() => {
    write_catalog([(1, first, true), (2, second, true), (3, third, true)])
    for at, contents in [first, second, third] {
      write_file("a/nights/2025-03-0{at + 1}.csv", contents)
    }

    write_file("a/current.csv", third)
    write_file("new.csv", fourth)
    scene()
  })
}

test "an earlier version's archive is verified, saved to and thinned" with scenarios {
  with_three_nights(() => {
    expect succeed("verify") == "3 nights rebuilt exactly\n"
    expect succeed("save 2025-03-04 new.csv") == ""
    expect succeed("thin --days 1") == "dropped 2025-03-01\ndropped 2025-03-03\n"
    expect succeed("get 2025-03-02") == second
    expect succeed("verify") == "2 nights rebuilt exactly\n"
  })
}

test "a thinning that would rewrite a lost official night is refused" with scenarios {
  with_machine(() => {
    write_catalog([(2, second, false), (3, third, true), (4, fourth, true)])
    write_file("a/nights/2025-03-03.csv", third)
    for path in ["a/nights/2025-03-04.csv", "a/current.csv"] { write_file(path, fourth) }

    lost = "nights/2025-03-02.from-2025-03-03.diff"
    for command in ["thin --days 1 --dry-run", "thin --days 1"] {
      expect_failure(command, 3, "{lost} is damaged: it's missing")
    }

    expect succeed("get 2025-03-03") == third
  })
}

test "reading it, or a change that's refused, leaves it as it was" with scenarios {
  with_three_nights(() => {
    files = archive_files()
    for command in ["verify", "list", "get 2025-03-01", "thin --days 1 --dry-run"] {
      _ = succeed(command)
    }

    expect_failure("official 2025-02-01", 1, "no table is retained for 2025-02-01")
    expect archive_files() == files
  })
}

test "any change protects it, even one that has nothing else to do" with scenarios {
  command = each(
    "save 2025-03-04 new.csv",
    "save 2025-03-03 a/current.csv",
    "official 2025-03-02",
    "limit 3",
    "thin --days 9",
  )
  with_three_nights(() => {
    _ = succeed(command)
    write_file("a/catalog.json", saved_catalog().replace(`"limit": 3`, `"limit": 4`))
    expect_failure("list", 3, "catalog.json is damaged: it doesn't match its checksum")
  })
}

// The 2nd is official, and so is the 4th, which has no table. The 6th was cut short.
fn write_protected_archive() {
  nights: List<(Int, Str, Bool)> = [
    (1, "id,credits\n101,12\n", true),
    (2, first, true),
    (3, "id,credits\n101,15\n102,9\n", true),
    (5, "id,credits\n101,15\n102,6\n104,3\n", true),
    (6, "id,credits\n101,1", true),
  ]
  for (day, contents, _) in nights { write_file("a/nights/2025-03-0{day}.csv", contents) }
  write_file("a/current.csv", "id,credits\n101,1")

  saved = `{"checksum":"b3c83c843822c76714dc8dcd6b4c504fa302eee252804c391277efd127cdf41e",`
    + `"catalog":{"limit":0,"official":["2025-03-02","2025-03-04"],"nights":[`
    + entries(nights)
    + "]}}"
  write_file("a/catalog.json", json.pretty(saved) + "\n")
}

test "an archive from before revisions takes corrections and a late night" with scenarios {
  with_machine(() => {
    write_protected_archive()
    write_file("reissued.csv", "id,credits\n101,12\n102,9\n103,6\n")
    write_file("full.csv", "id,credits\n101,15\n102,6\n104,6\n")
    write_file("census.csv", "id,credits\n101,15\n102,6\n")

    expect succeed("correct 2025-03-02 reissued.csv --reason 'Registrar added a student'")
      == "revision 2, not in use\n"
    expect succeed("correct 2025-03-06 full.csv --reason 'Export was cut short'") == "revision 2\n"
    expect succeed("save 2025-03-04 census.csv --late") == ""
    expect succeed("thin --days 1") == "dropped 2025-03-01\ndropped 2025-03-05\n"
    expect succeed("list").lines() == [
      "2025-03-02  whole  official  revision 1 of 2",
      "2025-03-03  whole  kept for 2025-03-04",
      "2025-03-04  whole  official",
      "2025-03-06  whole  revision 2 of 2",
    ]

    expect succeed("use 2025-03-02 2") == ""
    expect succeed("revisions 2025-03-02")
      == "1  b1cbc59081f7  not in use\n2  87291f55bc56  in use  Registrar added a student\n"
    expect succeed("get 2025-03-02 --revision 1") == first
  })
}

// The rest begin from the damaged archives that their owner reported.
const raised: Str = "id,credits\n101,15\n102,15\n103,6\n"

fn write_protected_catalog(
  checksum: Str,
  limit: Int,
  official: Str,
  nights: [Text],
  rest: Str = "",
) {
  saved = `{"checksum":"`
    + checksum
    + `","catalog":`
    + "\{\"limit\":{limit},\"official\":[{official}],\"nights\":[{nights.join(",")}]{rest}}}"
  write_file("a/catalog.json", json.pretty(saved) + "\n")
}

fn whole(night: Str, contents: Str, rest: Str = "") -> Text {
  "\{\"date\":\"{night}\",\"sha256\":\"{catalog.checksum(contents)}\",\"is_whole\":true{rest}}"
}

fn write_files(files: [(Str, Str)]) {
  for (path, contents) in files { write_file(path, contents) }
}

fn expect_damage(command: Str, mention: Str) {
  outcome = run_command("a {command}")
  expect outcome.exit_code == 3 and outcome.stdout == "" and outcome.stderr.contains(mention)
}

test "an official night outlives a killed save and damage to the next night" with scenarios {
  with_machine(() => {
    sum = "0ec1f1e4b57d58e7fe3f7624e133749440e30c5cf33c9d4be2ebf94c3c861ab8"
    write_protected_catalog(sum, 30, `"2026-10-15"`, [whole("2026-10-15", first)])
    copies: List<(Str, Str)> = [("a/current.csv", first), ("a/nights/2026-10-15.csv", first)]
    write_files(copies + [("16.csv", third), ("17.csv", raised)])
    expect succeed("save 2026-10-16 16.csv") == ""

    write_files(copies)
    write_file("a/nights/2026-10-16.pending", "")
    write_file("a/nights/2026-10-16.csv", "id,credits\n101")
    expect_damage("save 2026-10-17 17.csv", "2026-10-16")
    expect succeed("get 2026-10-15") == first
  })
}

test "a month's last night keeps its only sound revision" with scenarios {
  with_machine(() => {
    sum = "b3154f8c1c0790e2fe150d95c54f75f274994f66165e529ded382ac70f3994cf"
    nights: List<Text> = [
      whole("2026-08-31", first),
      whole("2026-08-31", third, `,"number":2,"reason":"Reissued"`),
      whole("2026-09-30", raised),
    ]
    write_protected_catalog(sum, 0, "", nights, `,"amendments":1`)
    write_files([
      ("a/current.csv", raised),
      ("a/nights/1.amendments", ""),
      ("a/nights/2026-08-31.csv", first),
      ("a/nights/2026-09-30.csv", raised),
    ])

    for option in ["--dry-run", ""] {
      expect_damage("thin --days 1 --months 3 --drop-unused {option}", "2026-08-31")
    }

    expect succeed("get 2026-08-31 --revision 1") == first
  })
}

test "a restored catalog only gives a replaced table by its number" with scenarios {
  with_machine(() => {
    sum = "9a35753abc3e857af82eb94307b43fa66315c59a484a822450e7eb002cdd984f"
    nights: List<Text> = [whole("2026-10-15", first), whole("2026-10-16", raised)]
    write_protected_catalog(sum, 0, `"2026-10-15"`, nights)
    write_files([
      ("a/current.csv", raised),
      ("a/nights/2.amendments", ""),
      ("a/nights/2026-10-15.csv", first),
      ("a/nights/2026-10-15.revision-2.csv", third),
      ("a/nights/2026-10-16.csv", raised),
    ])

    expect_damage("get 2026-10-15", "older")
    expect succeed("get 2026-10-15 --revision 1") == first
  })
}
