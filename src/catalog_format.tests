import time { Date }

fn march(day: Int) -> Date { Date.of(2020, 3, day) else panic("not a day in March") }

fn sample() -> Catalog {
  var contents = Catalog(12)
  contents.mark_official(march(3))
  for day in [1, 4] {
    contents.add(march(day), "table {day}")
    contents.fold_predecessor()
  }

  _ = contents.add_late(march(3), "a late table")
  _ = contents.correct(march(1), "another table", reason: "checksum")
  contents
}

fn try_decode(saved: [u8]) -> Catalog? {
  decode(saved) catch _ { none }
}

test "no one changed byte gives another catalog, or one of an earlier version" {
  sound = sample()
  saved = encode(sound)
  for at in 0..saved.size {
    var damaged = copy saved.bytes
    for byte in 0..256 {
      damaged[at] = u8(byte)
      found = try_decode(damaged)
      expect found is none or found == sound
      expect json.decode_saved<Catalog>(damaged) fails json.Error { .. }
    }
  }
}

test "a catalog that has lost its checksum isn't taken for an earlier version's" {
  lines = encode(sample()).lines().filter(line => not line.contains(`"checksum":`))
  expect decode(lines.join("\n")) fails Unreadable { .. }
}

test "a catalog that's stripped of its checksum reads, whatever its reasons say" {
  expect decode(json.encode(sample())) == sample()
}

test "a catalog's spacing and line endings don't affect its checksum" {
  expect decode(encode(sample()).replace("\n", "\r\n\t")) == sample()
}

const bare: [u8] = embed "golden/catalog.json"

// Never change this checksum. If catalogs came to be encoded another way, every saved one would
// seem damaged. It was worked out by another program.
test "a catalog that's already protected still reads" {
  sum = "7c27f3eaf128eb67493a3ac5392237e4752b62bf030bbb26441bb4fd655d143f"
  expect decode(concat(["\{\"checksum\": \"{sum}\", \"catalog\": ", bare, "}"])) == decode(bare)
}

// Never change this checksum, which another program worked out.
test "a catalog with amendments still reads" {
  amended = `{"limit":1,"official":["2020-03-02"],"nights":[`
    + `{"date":"2020-03-01","sha256":"a","is_whole":true},`
    + `{"date":"2020-03-02","sha256":"b","is_whole":false,"number":2,"reason":"why"},`
    + `{"date":"2020-03-02","sha256":"c","is_whole":true}],`
    + `"kept":[{"night":"2020-03-01","count":"2020-03-02"}],"amendments":2}`
  sum = "e1b5d0b8a62a1a0f705cae1394bb57ce4b3cbb502b3e1cd655f519ace3bca9bf"
  expect decode("\{\"checksum\": \"{sum}\", \"catalog\": {amended}}") == decode(amended)
}

// Never change this checksum, which another program worked out.
test "a catalog with dropped revisions still reads" {
  thinned = `{"limit":1,"official":[],`
    + `"nights":[{"date":"2020-03-01","sha256":"a","is_whole":true}],`
    + `"amendments":1,"dropped":[{"date":"2020-03-01","number":2}]}`
  sum = "bdaca03c00ac96aaf06ee5e673785b66fd859f8f85ebe50c6072b5137d857bcd"
  expect decode("\{\"checksum\": \"{sum}\", \"catalog\": {thinned}}").revision_count(march(1)) == 2
}
