// What a day's work on one order earns under a contract. Time and money are both rounded once, on
// the day's total, so it doesn't matter how the day is cut into lines.
import json { Json }
import sql { Row }

pub type Usd = Decimal(2)
pub type HourlyRate = Usd where 0.01 <= it <= 10_000
pub type Minutes = Int where it >= 0
pub type RoundingStep = Int where 1 <= it <= 60
pub type Minimum = Int where 0 <= it <= 240

pub type Rounding = down | nearest | up
pub Rounding is Json, Row

pub data Tariff is Row {
  hourly_rate: HourlyRate,
  rounding: Rounding,
  step_minutes: RoundingStep,
  minimum_minutes: Minimum = 0,  // for each visit
}

fn Tariff.round(self, minutes: Minutes) -> Minutes {
  claim result % @step_minutes == 0
  claim match @rounding {
    :down => minutes - @step_minutes < result <= minutes
    :nearest => -@step_minutes < 2 * (result - minutes) <= @step_minutes
    :up => minutes <= result < minutes + @step_minutes
  }

  bias = match @rounding {
    :down => 0
    :nearest => @step_minutes / 2
    :up => @step_minutes - 1
  }

  (minutes + bias) / @step_minutes * @step_minutes
}

// To the nearest cent, with a half going up.
fn Tariff.price(self, minutes: Minutes) -> Usd {
  claim -30 < result.units * 60 - @hourly_rate.units * minutes <= 30

  Usd.units((@hourly_rate.units * minutes + 30) / 60)
}

// All that decides the pay for one order on one day, apart from the time worked.
pub data DayTerms {
  tariff: Tariff,
  minutes_left: Minutes,  // of the week's allowance, as the day begins
  has_overlap: Bool,      // Rounding up or a minimum could give back the time that was lost to it.
}

pub fn DayTerms.minimum(self) -> Minimum {
  if @has_overlap { 0 } else { @tariff.minimum_minutes }
}

// A day's pay, or a share of it. `added_minutes` join the time worked before it's rounded.
pub data Pay { added_minutes: Int, rounded_minutes: Int, paid_minutes: Int, amount: Usd }

pub const no_pay = Pay { added_minutes: 0, rounded_minutes: 0, paid_minutes: 0, amount: 0 }

pub fn Pay.plus(self, other: Pay) -> Pay {
  Pay {
    added_minutes: @added_minutes + other.added_minutes,
    rounded_minutes: @rounded_minutes + other.rounded_minutes,
    paid_minutes: @paid_minutes + other.paid_minutes,
    amount: @amount + other.amount,
  }
}

// A day's pay in exact arithmetic, for claims that add up many minutes or days.
pub spec fn DayTerms.minutes_paid_for(self, worked: Int) -> Int {
  opaque

  claim if worked == 0 { result == 0 }

  over = worked % @tariff.step_minutes
  goes_up = match @tariff.rounding {
    :down => false
    :nearest => 2 * over >= @tariff.step_minutes
    :up => over > 0
  }

  rounded = worked - over + if goes_up { @tariff.step_minutes } else { 0 }
  min(if goes_up and @has_overlap { worked } else { rounded }, @minutes_left)
}

pub spec fn DayTerms.cents_for(self, worked: Int) -> Int {
  opaque

  claim if worked == 0 { result == 0 }

  (@tariff.hourly_rate.units * @minutes_paid_for(worked) + 30) / 60
}

// `worked` includes any minutes that have already been added to it.
fn DayTerms.pay_for_day(self, worked: Minutes) -> Pay {
  claim result.paid_minutes == @minutes_paid_for(worked)
  claim result.amount.units == @cents_for(worked)
  claim 0 <= result.paid_minutes <= @minutes_left
  claim result.paid_minutes == min(result.rounded_minutes, @minutes_left)
  claim result.amount == @tariff.price(result.paid_minutes)
  claim if not @has_overlap { result.rounded_minutes == @tariff.round(worked) }
  claim if @has_overlap { result.paid_minutes <= worked }
  claim if worked == 0 { result == no_pay }

  by_contract = @tariff.round(worked)
  rounded_minutes = if @has_overlap { min(by_contract, worked) } else { by_contract }
  paid_minutes = min(rounded_minutes, @minutes_left)
  Pay { added_minutes: 0, rounded_minutes, paid_minutes, amount: @tariff.price(paid_minutes) }
}

// A stretch of time, with any minutes `added` to it, earns what it adds to the day's pay, after the
// `earlier` minutes that were paid first.
pub fn DayTerms.pay_for_stretch(self, earlier: Minutes, minutes: Minutes, added: Minutes) -> Pay {
  claim result.added_minutes == added
  claim 0 <= result.paid_minutes <= result.rounded_minutes and result.amount >= 0
  claim result.paid_minutes
    == @minutes_paid_for(earlier + minutes + added) - @minutes_paid_for(earlier)
  claim result.amount.units == @cents_for(earlier + minutes + added) - @cents_for(earlier)

  (before, after) = (@pay_for_day(earlier), @pay_for_day(earlier + minutes + added))
  Pay {
    added_minutes: added,
    rounded_minutes: after.rounded_minutes - before.rounded_minutes,
    paid_minutes: after.paid_minutes - before.paid_minutes,
    amount: after.amount - before.amount,
  }
}
