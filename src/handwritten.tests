// Writes an archive's files by hand, so that a test doesn't depend on how this version would.
import json
import server/scenarios { write_file }
import ./catalog

// The tests' checksums were worked out from these very bytes.
pub const first_table: Str = "id,credits\n101,12\n102,9\n"
pub const second_table: Str = "id,credits\n101,12\n102,15\n"
pub const third_table: Str = "id,credits\n101,12\n102,15\n103,6\n"
pub const fourth_table: Str = "id,credits,aid\n101,12,Y\n102,15,N\n103,6,N\n"
pub const fifth_table: Str = "id,credits\n101,15\n102,15\n103,6\n"

// Returns a revision as a catalog lists it. `more` is any further fields, each after a comma.
pub fn entry(night: Str, contents: Str, is_whole: Bool = true, more: Str = "") -> Text {
  sha256 = catalog.checksum(contents)
  "\{\"date\":\"{night}\",\"sha256\":\"{sha256}\",\"is_whole\":{is_whole}{more}}"
}

// With no checksum, it's a catalog of the earliest versions.
pub fn write_catalog(
  limit: Int,
  official: [Str],
  entries: [Text],
  checksum: Str? = none,
  more: Str = "",
) {
  dates = official.map(date => "\"{date}\"").join(",")
  bare = "\{\"limit\":{limit},\"official\":[{dates}],\"nights\":[{entries.join(",")}]{more}}"
  saved = if checksum is some(sum) { "\{\"checksum\":\"{sum}\",\"catalog\":{bare}}" } else { bare }
  write_file("a/catalog.json", json.pretty(saved) + "\n")
}

pub fn write_files(files: [(Str, Str)]) {
  for (path, contents) in files { write_file(path, contents) }
}
