// Begins from archives that earlier versions wrote. Most have a catalog with no checksum.
import server/scenarios { read_file_bytes, run_command, write_file }
import ./handwritten { entry, first_table, fourth_table, second_table, third_table, write_catalog }
import ./helpers { archive_files, expect_failure, saved_catalog, succeed, with_days, with_machine }

// Never write these files again. A difference names rows and cells by position, so a change to how
// tables are cut up could keep every proof true, and yet lose the nights that are already saved.
// Their tables have quoted line breaks, stray quotes, short rows and changing columns.
const golden = embed "golden/"

test "an archive that an earlier version wrote still rebuilds" with scenarios {
  with_days(0, limit: 2, () => {
    for (name, contents) in golden {
      write_file(if name == "catalog.json" { "a/{name}" } else { "a/nights/{name}" }, contents)
    }

    _ = succeed("get 2020-03-01 --out copy")
    expect read_file_bytes("copy") == concat([
      "id,name,aid,day\r\n1,\"Ng, \"\"Al\"\"\nJr\",y,Mon\r\n2,5'10\",n,Mon\r\n3,Ren",
      [0xe9],
      "e,y,Mon\r\n4,gone,n,Mon\r\ntotal\r\n",
    ])
    expect run_command("a verify").stdout == "3 nights rebuilt exactly\n"
    expect succeed("list").starts_with("2020-03-01  2 differences  official\n")
  })
}

// Returns their entries for the catalog.
fn write_whole_copies(nights: [(Str, Str)]) -> List<Text> {
  for (night, contents) in nights { write_file("a/nights/{night}.csv", contents) }
  nights.map(((night, contents)) => entry(night, contents))
}

// The catalog has no checksum.
fn with_three_nights(scene: fn()) {
  with_machine(() => {
    nights: List<(Str, Str)> = [
      ("2025-03-01", first_table),
      ("2025-03-02", second_table),
      ("2025-03-03", third_table),
    ]
    write_catalog(limit: 3, official: ["2025-03-02"], write_whole_copies(nights))
    write_file("a/current.csv", third_table)
    write_file("new.csv", fourth_table)
    scene()
  })
}

test "an earlier version's archive is verified, saved to and thinned" with scenarios {
  with_three_nights(() => {
    expect succeed("verify") == "3 nights rebuilt exactly\n"
    expect succeed("save 2025-03-04 new.csv") == ""
    expect succeed("thin --days 1") == "dropped 2025-03-01\ndropped 2025-03-03\n"
    expect succeed("get 2025-03-02") == second_table
    expect succeed("verify") == "2 nights rebuilt exactly\n"
  })
}

test "reads and refused changes leave an earlier version's archive as it was" with scenarios {
  with_three_nights(() => {
    files = archive_files()
    for command in ["verify", "list", "get 2025-03-01", "thin --days 1 --dry-run"] {
      _ = succeed(command)
    }

    expect_failure("official 2025-02-01", 1, "no table is retained for 2025-02-01")
    expect archive_files() == files
  })
}

test "any change gives an earlier version's catalog a checksum, even an idle one" with scenarios {
  command = each(
    "save 2025-03-04 new.csv",
    "save 2025-03-03 a/current.csv",
    "official 2025-03-02",
    "limit 3",
    "thin --days 9",
  )
  with_three_nights(() => {
    _ = succeed(command)
    write_file("a/catalog.json", saved_catalog().replace(`"limit": 3`, `"limit": 4`))
    expect_failure("list", 3, "catalog.json is damaged: it doesn't match its checksum")
  })
}

// The 2nd is official, and so is the 4th, which has no table. The 6th was cut short.
fn write_protected_archive() {
  entries = write_whole_copies([
    ("2025-03-01", "id,credits\n101,12\n"),
    ("2025-03-02", first_table),
    ("2025-03-03", "id,credits\n101,15\n102,9\n"),
    ("2025-03-05", "id,credits\n101,15\n102,6\n104,3\n"),
    ("2025-03-06", "id,credits\n101,1"),
  ])
  write_file("a/current.csv", "id,credits\n101,1")

  checksum = "b3c83c843822c76714dc8dcd6b4c504fa302eee252804c391277efd127cdf41e"
  write_catalog(limit: 0, official: ["2025-03-02", "2025-03-04"], entries, checksum)
}

test "an archive from before revisions takes corrections and a late night" with scenarios {
  with_machine(() => {
    write_protected_archive()
    write_file("reissued.csv", "id,credits\n101,12\n102,9\n103,6\n")
    write_file("full.csv", "id,credits\n101,15\n102,6\n104,6\n")
    write_file("census.csv", "id,credits\n101,15\n102,6\n")

    expect succeed("correct 2025-03-02 reissued.csv --reason 'Registrar added a student'")
      == "revision 2, not in use\n"
    expect succeed("correct 2025-03-06 full.csv --reason 'Export was cut short'") == "revision 2\n"
    expect succeed("save 2025-03-04 census.csv --late") == ""
    expect succeed("thin --days 1") == "dropped 2025-03-01\ndropped 2025-03-05\n"
    expect succeed("list").lines() == [
      "2025-03-02  whole  official  revision 1 of 2",
      "2025-03-03  whole  kept for 2025-03-04",
      "2025-03-04  whole  official",
      "2025-03-06  whole  revision 2 of 2",
    ]

    expect succeed("use 2025-03-02 2") == ""
    expect succeed("revisions 2025-03-02")
      == "1  b1cbc59081f7  not in use\n2  87291f55bc56  in use  Registrar added a student\n"
    expect succeed("get 2025-03-02 --revision 1") == first_table
  })
}
