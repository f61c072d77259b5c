fn day(month_and_day: Str) -> Date { Date.parse("2026-{month_and_day}") else panic("not a date") }
fn days(list: Str) -> List<Date> { list.words().map(word => day(word)) }

// March 11 is a Wednesday.
fn winter() -> List<Date> { day("01-01").through(day("03-11")) }

test "days count back from the newest night, whether or not each had a table" {
  expect Policy { days: 3 }.wanted(winter()) == days("03-09 03-10 03-11")
  expect Policy { days: 3 }.wanted(days("03-07 03-08 03-11")) == days("03-11")
  expect Policy { days: 3 }.wanted([]).is_empty()
}

test "a week or a month keeps its last night" {
  expect Policy { days: 1, weeks: 3 }.wanted(winter()) == days("03-01 03-08 03-11")
  expect Policy { days: 1, months: 2 }.wanted(winter()) == days("02-28 03-11")
  expect Policy { days: 1, months: 3 }.wanted(days("01-05 01-20 03-11")) == days("01-20 03-11")
}

test "the same month of another year is another month" {
  dates = [Date.parse("2025-03-11") else panic("not a date"), day("03-11")]
  expect Policy { days: 1, months: 13 }.wanted(dates) == dates
  expect Policy { days: 1, months: 12 }.wanted(dates) == days("03-11")
}

test "the first week of the calendar is a week of its own" {
  dates = ["0000-01-01", "0000-01-03"].filter_map(text => Date.parse(text))
  expect Policy { days: 1, weeks: 1 }.wanted(dates) == dates[1..]
}

type Periods = Int where 0 <= it <= 9

test "thinning every night keeps what thinning once would" (
  recent: Periods,
  weeks: Periods,
  months: Periods,
) {
  policy = Policy { days: recent + 1, weeks, months }
  var kept = List<Date>()
  for date in winter() { kept = policy.wanted(kept + [date]) }
  expect kept == policy.wanted(winter())
}

test "unused revisions are only unwanted on request, and before the last days" {
  dates = days("02-28 03-08 03-09 03-11")
  expect Policy { days: 3, drop_unused: true }.in_use_only(dates) == days("02-28 03-08")
  expect Policy { days: 3, drop_unused: true }.in_use_only([]).is_empty()
  expect Policy { days: 3 }.in_use_only(dates).is_empty()
}
