fn march(day: Int) -> Date { Date.of(2026, 3, day) else panic("not a day in March") }

fn saved_on(days: [Int], limit: Limit) -> Catalog {
  var catalog = Catalog(limit)
  for day in days {
    catalog.add(march(day), "table {day}")
    catalog.fold_predecessor()
  }

  catalog
}

fn Catalog.chain_lengths(self) -> List<Int> {
  List.filled_by(@revisions.size, at => Int(@chain_length(at)))
}

test "each predecessor becomes a difference until the chain is full" {
  expect saved_on([1, 2, 3, 4, 5], 2).chain_lengths() == [2, 1, 0, 1, 0]
  expect saved_on([1, 2, 3], 0).chain_lengths() == [0, 0, 0]
}

test "a new limit moves the whole copies" {
  var catalog = saved_on([1, 2, 3, 4, 5], 2)
  catalog.set_limit(9)
  expect catalog.chain_lengths() == [4, 3, 2, 1, 0]
  catalog.set_limit(1)
  expect catalog.chain_lengths() == [1, 0, 1, 0, 0]
}

test "a night has to be newer than the newest" {
  expect saved_on([1, 3, each(2, 3)], 2) fails TooLate { .. }
}

test "a difference is named after both of its nights" {
  names = saved_on([1, 4], 2).file_names()
  expect names == ["2026-03-01.from-2026-03-04.diff", "2026-03-04.csv"]
}

test "leftovers are neither other people's files nor a night's last trace" {
  catalog = saved_on([1, 4], 2)
  others: List<Text> = [
    "notes.csv", "2026-03-01.csv.bak", "2026-03-01.from-me.diff", "2026-03-01.revision-02.csv",
    "2026-03-01.revision-1.csv", "2026-03-01.revision-b.csv",
  ]
  expect catalog.removable_leftovers(catalog.file_names() + others + ["2026-03-01.csv"])
    == ["2026-03-01.csv"]
  expect catalog.removable_leftovers(["2026-03-01.csv", "2026-03-04.csv"]).is_empty()
}

test "a saved catalog that breaks the rules isn't read" {
  saved = json.encode(saved_on([1, 2, 3], 2))
  expect json.try_decode<Catalog>(saved) is not none

  (good, bad) = each((`"limit":2`, `"limit":1`), ("true", "false"), ("03-02", "03-01"))
  expect json.try_decode<Catalog>(saved.replace(good, bad)) is none
}

test "an official date that had no table keeps the night before it" {
  var catalog = saved_on([1, 2], 9)
  catalog.mark_official(march(3))
  catalog.mark_official(march(31))
  for day in [4, 5] { catalog.add(march(day), "") }
  catalog.thin([])
  expect catalog.dates() == [march(2), march(5)]
}

// Each of these nights has three revisions, and the second is in use.
fn revised_on(days: [Int]) -> Catalog {
  var catalog = saved_on(days, 2)
  for day in days {
    second = catalog.correct(march(day), "second", "why")
    _ = catalog.correct(march(day), "third", "why")
    catalog.put_in_use(second)
  }

  catalog
}

fn Catalog.numbers(self, day: Int) -> List<Int> {
  @revisions.filter(revision => revision.date == march(day)).map(revision => revision.number)
}

test "a night is cut down to its revision in use, unless it's official or the newest" {
  var catalog = revised_on([1, 2, 3, 4, 5])
  catalog.mark_official(march(3))
  catalog.thin([march(1), march(2), march(3)], in_use_only: [2, 3, 4, 5].map(day => march(day)))
  expect catalog.dates() == [1, 2, 3, 5].map(day => march(day))
  expect catalog.numbers(2) == [2]
  for day in [1, 3, 5] { expect catalog.numbers(day) == [1, 3, 2] }
}

test "a night remembers its dropped numbers for as long as it's retained" {
  var catalog = revised_on([1, 2])
  for number in [4, 5] {
    catalog.thin([march(1)], in_use_only: [march(1)])
    expect catalog.revision_count(march(1)) == number - 1
    at = catalog.correct(march(1), "third", "why")
    expect catalog.revisions[at].number == number
  }

  catalog.thin([])
  _ = catalog.add_late(march(1), "another table")
  expect catalog.revision_count(march(1)) == 1
}

test "a saved catalog isn't read if a dropped number is in it, or has no night" {
  var catalog = revised_on([1, 2])
  catalog.thin([march(1)], in_use_only: [march(1)])
  saved = json.encode(catalog)
  expect json.try_decode<Catalog>(saved) == catalog

  bad = each(`"2026-03-01","number":2`, `"2026-03-09","number":3`)
  expect json.try_decode<Catalog>(saved.replace(`"2026-03-01","number":3`, bad)) is none
}

test "a note stays for as long as a leftover of its night's first revision does" {
  var catalog = revised_on([1, 2])
  leftovers: List<Text> = ["2026-03-01.csv", "2026-03-01.pending"]
  expect catalog.removable_leftovers(leftovers).is_empty()

  catalog.thin([march(1)], in_use_only: [march(1)])
  expect catalog.removable_leftovers(leftovers) == leftovers
  expect catalog.removable_leftovers(leftovers, lost: [march(1)]).is_empty()
}
