// Days and weeks, as the agency's own calendar shows them.
import json { Json }
import sql { Row }
import time { Date }

// A date that a caller may give. One outside these years is a slip of the keyboard.
pub type Day = Date where 2000 <= it.year <= 2999, "must be in the years 2000 to 2999"

// Both ends are included. With no `ends_on`, it lasts until further notice.
pub data Period is Json, Row { starts_on: Date, ends_on: Date? = none }

pub fn Period.has(self, day: Date) -> Bool {
  claim result == (@starts_on <= day <= (@ends_on else day))

  @starts_on <= day and not @ends_before(day)
}

pub fn Period.ends_before(self, day: Date) -> Bool { @ends_on is some(last) and last < day }

// Returns a day before which the two periods agree, or none if they always do.
pub fn Period.agrees_until(self, other: Period) -> Date? {
  claim every day: Date {
    if not (result is some(limit) and limit <= day) { @has(day) == other.has(day) }
  }

  if @starts_on != other.starts_on { return min(@starts_on, other.starts_on) }
  if @ends_on == other.ends_on { return none }
  if @ends_on is some(last) and not other.ends_before(last) { last } else { other.ends_on }
}

// Weeks run from Monday to Sunday, and are numbered from the one that 1970 began in.
pub type Week = Int

pub fn week_of(day: Date) -> Week {
  claim time.epoch_day(day) == result * 7 - 3 + (day.weekday() - 1)

  (Int(day.day_number()) + 3).floor_div(7)
}

pub fn monday_of(week: Week) -> Date { Date.from_day_number(week * 7 - 3) }
pub fn sunday_of(week: Week) -> Date { Date.from_day_number(week * 7 + 3) }

pub spec fn days_of(week: Int) -> [Date] {
  range_list(0, 7).map(weekday => time.date_of_epoch_day(week * 7 - 3 + weekday))
}
