fn march(day: Int) -> Date { Date.of(2026, 3, day) else panic("not a day in March") }

fn saved_on(days: [Int], limit: Limit) -> Catalog {
  var catalog = Catalog(limit)
  for day in days {
    catalog.add(march(day), "table {day}")
    catalog.fold_predecessor()
  }

  catalog
}

fn Catalog.chain_lengths(self) -> List<Int> {
  List.filled_by(@revisions.size, at => Int(@chain_length(at)))
}

test "each predecessor becomes a difference until the chain is full" {
  expect saved_on([1, 2, 3, 4, 5], 2).chain_lengths() == [2, 1, 0, 1, 0]
  expect saved_on([1, 2, 3], 0).chain_lengths() == [0, 0, 0]
}

test "a new limit moves the whole copies" {
  var catalog = saved_on([1, 2, 3, 4, 5], 2)
  catalog.set_limit(9)
  expect catalog.chain_lengths() == [4, 3, 2, 1, 0]
  catalog.set_limit(1)
  expect catalog.chain_lengths() == [1, 0, 1, 0, 0]
}

test "a night has to be newer than the newest" {
  expect saved_on([1, 3, each(2, 3)], 2) fails TooLate { .. }
}

test "a difference is named after both of its nights" {
  names = saved_on([1, 4], 2).file_names()
  expect names == ["2026-03-01.from-2026-03-04.diff", "2026-03-04.csv"]
}

test "leftovers are neither other people's files nor a night's last trace" {
  catalog = saved_on([1, 4], 2)
  others: List<Text> = [
    "notes.csv", "2026-03-01.csv.bak", "2026-03-01.from-me.diff", "2026-03-01.revision-02.csv",
    "2026-03-01.revision-1.csv", "2026-03-01.revision-b.csv",
  ]
  expect catalog.leftovers(catalog.file_names() + others + ["2026-03-01.csv"]) == ["2026-03-01.csv"]
  expect catalog.leftovers(["2026-03-01.csv", "2026-03-04.csv"]).is_empty()
}

test "a saved catalog that breaks the rules isn't read" {
  saved = json.encode(saved_on([1, 2, 3], 2))
  expect json.try_decode<Catalog>(saved) is not none

  (good, bad) = each((`"limit":2`, `"limit":1`), ("true", "false"), ("03-02", "03-01"))
  expect json.try_decode<Catalog>(saved.replace(good, bad)) is none
}

test "an official date that had no table keeps the night before it" {
  var catalog = saved_on([1, 2], 9)
  catalog.mark_official(march(3))
  catalog.mark_official(march(31))
  for day in [4, 5] { catalog.add(march(day), "") }
  catalog.thin([])
  expect catalog.dates() == [march(2), march(5)]
}
