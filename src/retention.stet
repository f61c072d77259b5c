// Decides which nights are still wanted. Official dates are the catalog's concern.
import time { Date }

pub type Days = Size where it >= 1

// Each count begins with the day, the week or the month of the newest night. Going by the clock
// would empty the history whenever deliveries stopped.
pub data Policy { days: Days, weeks: Size = 0, months: Size = 0, drop_unused: Bool = false }

// `dates` are the retained nights, oldest first.
pub fn Policy.wanted(self, dates: [Date]) -> List<Date> {
  proved require is_in_order(dates)
  claim every date in dates { result.has(date) == @keeps(date, dates) }

  newest = dates.last() else return []
  var wanted = List<Date>()
  for at, date in dates {
    invariant every done in dates {
      wanted.has(done) == (dates[..at].has(done) and @keeps(done, dates))
    }

    prove @wants(date, dates.get(at + 1), newest) == @keeps(date, dates) by {
      @next_night_decides(dates, at)
    }

    if @wants(date, dates.get(at + 1), newest) { wanted.push(date) }
  }

  wanted
}

fn Policy.wants(self, date: Date, next: Date?, newest: Date) -> Bool {
  following = next else return true
  ends_week = monday(date) != monday(following)
  ends_month = date.year_month() != following.year_month()

  days_between(date, newest) < @days
    or (ends_week and (monday(newest) - monday(date)) / 7 < @weeks)
    or (ends_month and date.year_month().months_until(newest.year_month()) < @months)
}

// Returns the nights of which no more than the revision in use is wanted.
pub fn Policy.in_use_only(self, dates: [Date]) -> List<Date> {
  proved require is_in_order(dates)
  claim every date in dates { result.has(date) == not @keeps_unused(date, dates) }

  newest = dates.last() else return []
  dates.filter(date => @drop_unused and days_between(date, newest) >= @days)
}

// **Unused revisions** stay with their night, unless they're to be dropped and it isn't recent.
pub spec fn Policy.keeps_unused(self, date: Date, dates: [Date]) -> Bool {
  not @drop_unused or every other in dates { other.day_number() - date.day_number() < @days }
}

// **The policy.** It keeps every night of the last days, and the last night of each of the last
// weeks and months.
pub spec fn Policy.keeps(self, date: Date, dates: [Date]) -> Bool {
  newest = dates.last() else return false
  ends_week = every other in dates { other <= date or week_number(other) != week_number(date) }
  ends_month = every other in dates { other <= date or month_number(other) != month_number(date) }

  newest.day_number() - date.day_number() < @days
    or (ends_week and week_number(newest) - week_number(date) < @weeks)
    or (ends_month and month_number(newest) - month_number(date) < @months)
}

spec fn is_in_order(dates: [Date]) -> Bool {
  every later in 0..dates.size {
    every at in 0..later { dates[at] < dates[later] }
  }
}

// If the next night is in another week or month, so are all that follow it.
proof fn Policy.next_night_decides(self, dates: [Date], at: Size) {
  require is_in_order(dates), at < dates.size
  claim @wants(dates[at], dates.get(at + 1), dates[dates.size - 1]) == @keeps(dates[at], dates)
}

// Day 4, 1970-01-05, was a Monday.
spec fn week_number(date: Date) -> Int { (date.day_number() - 4).floor_div(7) }
spec fn month_number(date: Date) -> Int { date.year * 12 + date.month }

// This is a day's number, since the first week of the year 0 has no date for its Monday.
fn monday(date: Date) -> Int { date.day_number() + 1 - date.weekday() }

fn days_between(earlier: Date, later: Date) -> Int { later.day_number() - earlier.day_number() }
