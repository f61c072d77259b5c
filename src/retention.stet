// Decides which nights are still wanted. Official dates are the catalog's concern.
import time { Date }

pub type Days = Size where it >= 1

// Each count begins with the day, the week or the month of the newest night. Going by the clock
// would empty the history whenever deliveries stopped.
pub data Policy { days: Days, weeks: Size = 0, months: Size = 0 }

// `dates` are the retained nights, oldest first.
pub fn Policy.wanted(self, dates: [Date]) -> List<Date> {
  newest = dates.last() else return []
  var wanted = List<Date>()
  for at, date in dates {
    if @wants(date, dates.get(at + 1), newest) { wanted.push(date) }
  }

  wanted
}

fn Policy.wants(self, date: Date, next: Date?, newest: Date) -> Bool {
  following = next else return true
  ends_week = date.monday() != following.monday()
  ends_month = date.year_month() != following.year_month()

  days_between(date, newest) < @days
    or (ends_week and days_between(date.monday(), newest) / 7 < @weeks)
    or (ends_month and date.year_month().months_until(newest.year_month()) < @months)
}

fn days_between(earlier: Date, later: Date) -> Int { later.day_number() - earlier.day_number() }
