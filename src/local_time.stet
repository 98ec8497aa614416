// The agency's time zone decides which day and week a visit falls in.
import settings
import time { Date }
import zone { Zone }
import ./rules/timesheet { Span }

pub fn date_of(moment: Moment) -> Date { settings.Given<Zone>.get().to_local(moment).date }
pub fn today() -> Date { date_of(Clock.now()) }

// Cuts a visit at each midnight. If it all counted toward the day that it began on, a provider
// could gain a second rounding, or another week's allowance, by making that cut itself.
pub fn cut_at_midnight(region: Zone, starts_at: Moment, ends_at: Moment) -> List<(Date, Span)> {
  var parts = List<(Date, Span)>(), day = region.to_local(starts_at).date, start = starts_at
  while start < ends_at {
    next_day = day.plus_days(1) else panic("a visit is in the past")
    end = min(region.start_of_day(next_day), ends_at)

    // A change of the clocks can skip a whole date.
    if start < end {
      parts.push((day, Span { start: minute_of(start), end: minute_of(end) }))
      start = end
    }

    day = next_day
  }

  parts
}

fn minute_of(moment: Moment) -> Int { moment.seconds().floor_div(60) }
