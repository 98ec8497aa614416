// Judges whether a resident is getting the help that was ordered.
import json { Json }
import time { Date }
import ./calendar { Week, week_of }
import ./plan { Plan }

// The reports cover this many weeks, and a run of shorter weeks is followed back as far.
pub const weeks_covered = 13

pub fn first_week_covered(last_week: Week) -> Week { last_week - weeks_covered + 1 }

pub type Mark = met | short | missed | excused

// With fewer days due than this, the usual visit may well have fallen on one of the others.
const days_to_be_judged = 4

// The days due in the run of shorter weeks that ends with `last`, going back no further than
// `first`.
spec fn days_in_run(order: Plan, first: Int, last: Int) -> Int {
  decreases last - first + 1
  claim result >= 0

  if last < first or order.days_owed(last) >= 4 { return 0 }
  order.days_owed(last) + days_in_run(order, first, last - 1)
}

pub spec fn is_judged(order: Plan, week: Int) -> Bool {
  order.days_owed(week) >= 4
    or (order.days_owed(week) > 0 and days_in_run(order, week - 12, week) >= 7)
}

// One pause leaves at most six days in shorter weeks. With seven, they're how the resident lives.
fn ends_long_run(order: Plan, week: Week) -> Bool {
  claim result == (days_in_run(order, week - 12, week) >= 7)

  var total = 0
  for back in 0..weeks_covered {
    invariant total + days_in_run(order, week - 12, week - back)
      == days_in_run(order, week - 12, week)

    days = order.days_due(week - back)
    if days >= days_to_be_judged { break }
    total += days
  }

  total >= 7
}

// Up to 13 weeks that have seven days due between them include one that's judged.
pub proof fn a_weeks_worth_is_judged(order: Plan, first: Int, last: Int) {
  require last - 12 <= first <= last + 1
  decreases last - first + 1

  spec days = order.days_owed_from(first, last)
  claim (any week in first..=last { is_judged(order, week) })
    or (days < 7 and every from: Int {
      if from <= first { days <= days_in_run(order, from, last) }
    })

  if first <= last { a_weeks_worth_is_judged(order, first, last - 1) }
}

// The order was over by the end of `last_week`, and never brought any help.
pub spec fn ended_unserved(order: Plan, last_visit_on: Date?, last_week: Int) -> Bool {
  last_day = order.period.ends_on else return false
  time.epoch_day(last_day) <= last_week * 7 + 3 and last_visit_on is none
}

// `last_visit_on` is the order's last day with any help, and `last_week` is the latest that can be
// judged.
pub fn mark(
  order: Plan,
  week: Week,
  minutes_of_help: Int,
  last_visit_on: Date?,
  last_week: Week,
) -> Mark {
  spec owed = order.days_owed(week)
  claim result
    == if owed > 0 and ended_unserved(order, last_visit_on, last_week) {
      :missed
    } else if not is_judged(order, week) {
      :excused
    } else if minutes_of_help == 0 {
      :missed
    } else if 28 * minutes_of_help < 3 * owed * order.minutes_ordered(week) {
      :short
    } else {
      :met
    }

  days = order.days_due(week)
  if days == 0 { return :excused }

  // An order that ended with no help had no usual visit, so having few days is no excuse.
  has_ended = order.period.ends_on is some(last_day) and week_of(last_day) <= last_week
  if has_ended and last_visit_on is none { return :missed }
  if days < days_to_be_judged and not ends_long_run(order, week) { return :excused }
  if minutes_of_help == 0 { return :missed }

  // A week needs three quarters of its time, in proportion to the days due.
  if minutes_of_help * 7 * 4 < order.granted(week) * days * 3 { :short } else { :met }
}

// A locked door isn't the provider's fault, so its record skips a week that went badly with one,
// unless it also failed to come.
pub fn provider_mark(order: Plan, week: Week, for_resident: Mark) -> Mark {
  spec is_skipped = for_resident is :missed | :short
    and (any day in order.locked_doors { week_of(day) == week and order.owes(day) })
    and not (any day in order.no_shows { week_of(day) == week and order.owes(day) })
  claim result == if is_skipped { :excused } else { for_resident }

  if for_resident is :met { return :met }
  was_locked_out = order.locked_doors.any(day => week_of(day) == week and order.is_due(day))
  failed_to_come = order.no_shows.any(day => week_of(day) == week and order.no_show_stands(day))
  if was_locked_out and not failed_to_come { :excused } else { for_resident }
}

// Takes an order's marks, oldest first. It's failing if three of its last four judged weeks were
// short or missed.
pub fn is_failing(marks: [Mark]) -> Bool {
  judged = marks.filter(week => week is not :excused)
  judged.last_items(4).count(week => week is not :met) >= 3
}

// Counts those that stand in the last 28 days, of which today is one.
pub fn recent_no_shows(order: Plan, today: Date) -> Int {
  claim result == order.no_shows.count(
    day => order.owes(day) and 0 <= time.epoch_day(today) - time.epoch_day(day) < 28
  )

  first = today.plus_days(-27) else panic("today is long after the year 0")
  order.standing_no_shows(first, today).size
}

const no_shows_for_takeover = 3

pub type TakeoverReason = missing_visits | no_shows | no_contract
pub TakeoverReason is Json

// Returns why another provider should have this order from `day`, if one should. `no_shows` counts
// the recent ones.
pub fn takeover_reason(order: Plan, marks: [Mark], no_shows: Int, day: Date) -> TakeoverReason? {
  claim if order.period.has(day) and no_shows >= 3 { result is some(:missing_visits | :no_shows) }
  claim if result == :no_shows { no_shows >= 3 and not is_failing(marks) }

  if not order.period.has(day) { return none }
  if is_failing(marks) { return :missing_visits }
  if no_shows >= no_shows_for_takeover { return :no_shows }
  if order.tariff_on(day) is none { return :no_contract }
  none
}
