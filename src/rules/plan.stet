// What an order asks for: on which days, how much each week, and at what price.
import json { Json }
import sql { Row }
import time { Date }
import ./calendar { Period, Week, days_of, monday_of, sunday_of, week_of }
import ./screening { Reason }
import ./tariff { Tariff }

pub type WeeklyMinutes = Int where 1 <= it <= 7 * 24 * 60
pub type CarryLimit = Int where 0 <= it <= 365 * 24 * 60

// It applies from the week of `monday` until the order's next Amount.
pub data Amount is Json, Row {
  monday: Date,
  weekly_minutes: WeeklyMinutes,
  carry_limit_minutes: CarryLimit,  // With 0, unused time is lost at the end of its week.
}

pub data Contract is Row { period: Period, tariff: Tariff }

pub data Plan {
  period: Period,
  amounts: List<Amount>,
  pauses: List<Period> = [],
  contracts: List<Contract> = [],  // The provider's, for this service. They never share a day.

  // The days of its alerts, including any that are no longer due.
  no_shows: List<Date> = [],      // Those that are open or upheld.
  locked_doors: List<Date> = [],  // Each no_answer that's upheld.
}

pub fn Plan.is_paused(self, day: Date) -> Bool { @pauses.any(pause => pause.has(day)) }
pub fn Plan.is_due(self, day: Date) -> Bool { @period.has(day) and not @is_paused(day) }

pub fn Plan.no_show_stands(self, day: Date) -> Bool { @no_shows.has(day) and @is_due(day) }

// Earliest first. Both ends are included.
pub fn Plan.standing_no_shows(self, first: Date, last: Date) -> List<Date> {
  claim result.is_sorted()
  claim every day: Date {
    result.has(day) == (first <= day <= last and @went_unvisited(day))
  }

  @no_shows.filter(day => first <= day <= last and @no_show_stands(day)).sorted()
}

pub fn Plan.tariff_on(self, day: Date) -> Tariff? {
  @contracts.first_where(contract => contract.period.has(day))?.tariff
}

// Returns why nothing can be paid for a visit on this day, or none if it can be.
pub fn Plan.refusal(self, day: Date, is_worker_enrolled: Bool) -> Reason? {
  claim (result is none)
    == (is_worker_enrolled
      and @period.has(day)
      and @contracts.any(contract => contract.period.has(day))
      and not @pauses.any(pause => pause.has(day))
      and not @no_shows.has(day))

  // The reason that's given is a true one.
  claim if result is some(reason) {
    match reason {
      :not_ordered => not @period.has(day)
      :paused => @pauses.any(pause => pause.has(day))
      :no_contract => not @contracts.any(contract => contract.period.has(day))
      :worker_not_enrolled => not is_worker_enrolled
      :disputed => @no_shows.has(day)
      else => false
    }
  }

  // A dispute is only named if the visit would otherwise count.
  claim if result == :disputed {
    is_worker_enrolled and @is_due(day) and @tariff_on(day) is not none
  }

  if not @period.has(day) { return :not_ordered }
  if @is_paused(day) { return :paused }
  if @tariff_on(day) is none { return :no_contract }
  if not is_worker_enrolled { return :worker_not_enrolled }
  if @no_show_stands(day) { return :disputed }
  none
}

// A no-show is open or upheld for a day on which the help was owed.
pub spec fn Plan.went_unvisited(self, day: Date) -> Bool { @no_shows.has(day) and @owes(day) }

pub spec fn Plan.owes(self, day: Date) -> Bool {
  @period.has(day) and every pause in @pauses { not pause.has(day) }
}

// ## What an order gives each week, as claims state it

pub spec fn Plan.days_owed(self, week: Int) -> Int {
  opaque

  claim result >= 0

  days_of(week).count(day => @period.has(day) and every pause in @pauses { not pause.has(day) })
}

pub proof fn a_day_owed_counts(order: Plan, day: Date) {
  require order.owes(day)

  claim order.days_owed(week_of(day)) > 0

  prove days_of(week_of(day))[day.weekday() - 1] == day
}

// Both weeks are included.
pub spec fn Plan.days_owed_from(self, first: Int, last: Int) -> Int {
  range_list(first, last + 1).sum(week => @days_owed(week))
}

// The latest of the amounts that have begun by this week.
spec fn in_force(amounts: [Amount], week: Int) -> Amount? {
  claim if result is some(found) { amounts.has(found) and week_of(found.monday) <= week }
  claim every amount in amounts {
    if week_of(amount.monday) <= week { result is some(found) and amount.monday <= found.monday }
  }

  last = amounts.last() else return none
  best = in_force(amounts[..amounts.size - 1], week)
  if week_of(last.monday) > week or (best is some(other) and other.monday >= last.monday) {
    best
  } else {
    last
  }
}

pub spec fn Plan.minutes_ordered(self, week: Int) -> Int {
  opaque

  claim result >= 0

  if in_force(@amounts, week) is some(amount) and @days_owed(week) > 0 {
    amount.weekly_minutes
  } else {
    0
  }
}

// The most that the order may have saved up in this week.
pub spec fn Plan.may_save(self, week: Int) -> Int {
  opaque

  claim result >= 0
  claim if (every amount in @amounts { amount.carry_limit_minutes == 0 }) { result == 0 }

  if in_force(@amounts, week) is some(amount) { amount.carry_limit_minutes } else { 0 }
}

// ## The same, as it's worked out

pub fn Plan.days_due(self, week: Week) -> Int {
  claim result == @days_owed(week)

  monday_of(week).through(sunday_of(week)).count(day => @is_due(day))
}

// Returns none for a week before the order began.
pub fn Plan.amount_in(self, week: Week) -> Amount? {
  claim result == in_force(@amounts, week)

  begun = @amounts.filter(amount => week_of(amount.monday) <= week)
  copy try begun.max_by(amount => amount.monday)
}

// A week with any day due gets the whole amount, since a week's help is often a single visit.
pub fn Plan.granted(self, week: Week) -> Int {
  claim result == @minutes_ordered(week)

  amount = @amount_in(week) else return 0
  if @days_due(week) == 0 { 0 } else { amount.weekly_minutes }
}

// The most that may be carried into a week. The week that it comes from has to allow it too, so
// that allowing it later doesn't revive time that had lapsed.
pub fn Plan.carry_limit_into(self, week: Week) -> Int {
  claim result == min(@may_save(week - 1), @may_save(week))

  // Unused hours carry forward only when the order allows it.
  claim if (every amount in @amounts { amount.carry_limit_minutes == 0 }) { result == 0 }

  before = @amount_in(week - 1) else return 0
  now = @amount_in(week) else return 0
  min(before.carry_limit_minutes, now.carry_limit_minutes)
}
