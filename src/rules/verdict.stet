// What a provider is told about a line.
import json { Json }
import sql { Row }
import ./screening { Reason }
import ./tariff { Pay, Usd }
import ./timesheet { Span }

// What was decided about a line's time on one day.
pub data Decision is Row { span: Span, worked_minutes: Int, loss: Reason?, pay: Pay }

// Time that doesn't count has one of screening's reasons.
fn Decision.is_explained(self) -> Bool {
  reason = @loss else return @worked_minutes == @span.minutes()
  reason is not :as_ordered | :minimum | :rounding | :weekly_limit
}

pub type Paid = fully | partly | not_at_all

// `minutes` is negative for time that isn't paid.
pub data Adjustment { reason: Reason, minutes: Int }

pub data Verdict is Json {
  paid: Paid,
  reason: Reason,  // For a line that isn't paid fully, the one that cost it most.
  explanation: Literal,
  claimed_minutes: Int,
  adjustments: List<Adjustment>,  // These lead from the minutes claimed to the minutes paid.
  paid_minutes: Int,
  amount: Usd,
}

pub fn Verdict.new(days: [Decision]) -> Verdict {
  require every day in days { day.is_explained() }
  claim result.claimed_minutes == days.sum(day => day.span.end - day.span.start)
  claim result.paid_minutes == days.sum(day => day.pay.paid_minutes)
  claim result.amount == days.sum(day => day.pay.amount)
  claim match result.paid {
    :fully => result.paid_minutes >= result.claimed_minutes
    :partly => 0 < result.paid_minutes < result.claimed_minutes
    :not_at_all => result.paid_minutes <= 0 and result.paid_minutes < result.claimed_minutes
  }

  // Every minute that isn't paid has a reason.
  claim result.claimed_minutes + result.adjustments.sum(each => each.minutes) == result.paid_minutes
  claim every each in result.adjustments { each.reason is not :as_ordered and each.minutes != 0 }

  // A line that falls short names what cost it most.
  claim (result.reason is :as_ordered) == (result.paid is :fully)
  claim result.paid is :fully or any main in result.adjustments {
    main.reason == result.reason
      and main.minutes < 0
      and result.adjustments.all(each => main.minutes <= each.minutes)
  }

  claimed_minutes = days.sum(day => day.span.minutes())
  paid_minutes = days.sum(day => day.pay.paid_minutes)
  paid: Paid = if paid_minutes >= claimed_minutes {
    :fully
  } else if paid_minutes > 0 {
    :partly
  } else {
    :not_at_all
  }

  adjustments = adjustments_of(days)
  main_reason: Reason = if paid is :fully {
    :as_ordered
  } else {
    adjustments.min_by(adjustment => adjustment.minutes)?.reason
      else panic("lost time has a reason")
  }

  Verdict {
    paid,
    reason: main_reason,
    explanation: main_reason.explanation,
    claimed_minutes,
    adjustments,
    paid_minutes,
    amount: days.sum(day => day.pay.amount),
  }
}

fn adjustments_of(days: [Decision]) -> List<Adjustment> {
  proved require every day in days { day.is_explained() }
  claim result.sum(each => each.minutes)
    == days.sum(day => day.pay.paid_minutes - (day.span.end - day.span.start))
  claim every each in result { each.reason is not :as_ordered and each.minutes != 0 }

  totals = Reason.all.map(reason => Adjustment { reason, minutes: total_for(days, reason) })
  prove every day in days {
    Reason.all.sum(reason => day.change_by(reason))
      == day.pay.paid_minutes - (day.span.end - day.span.start)
  } by {
    reasons_add_up(day)
  }

  proof sum_by_rows_or_columns(
    days,
    Reason.all,
    (day, reason) => day.change_by(reason),
    day => day.pay.paid_minutes - (day.span.end - day.span.start),
    reason => days.sum(day => day.change_by(reason)),
  )
  prove days.sum(day => day.change_by(:as_ordered)) == 0
  totals.filter(adjustment => adjustment.minutes != 0)
}

fn total_for(days: [Decision], reason: Reason) -> Int {
  claim result == days.sum(day => day.change_by(reason))

  days.sum(day => day.minutes_for(reason))
}

proof fn reasons_add_up(day: Decision) {
  require day.is_explained()

  claim Reason.all.sum(reason => day.change_by(reason))
    == day.pay.paid_minutes - (day.span.end - day.span.start)
}

spec fn Decision.change_by(self, reason: Reason) -> Int {
  if reason is :minimum { return @pay.added_minutes }
  if reason is :rounding {
    return @pay.rounded_minutes - @worked_minutes - @pay.added_minutes
  }

  if reason is :weekly_limit { return @pay.paid_minutes - @pay.rounded_minutes }
  if @loss == reason { @worked_minutes - (@span.end - @span.start) } else { 0 }
}

fn Decision.minutes_for(self, reason: Reason) -> Int {
  claim result == @change_by(reason)

  match reason {
    :minimum => @pay.added_minutes
    :rounding => @pay.rounded_minutes - @worked_minutes - @pay.added_minutes
    :weekly_limit => @pay.paid_minutes - @pay.rounded_minutes
    else => if @loss == reason { @worked_minutes - @span.minutes() } else { 0 }
  }
}
