// What a provider is told about a line.
import json { Json }
import sql { Row }
import ./screening { Reason }
import ./tariff { Pay, Usd }
import ./timesheet { Span }

// What was decided about a line's time on one day.
pub data Decision is Row { span: Span, worked_minutes: Int, loss: Reason?, pay: Pay }

pub type Paid = fully | partly | not_at_all

// `minutes` is negative for time that isn't paid.
pub data Adjustment { reason: Reason, minutes: Int }

pub data Verdict is Json {
  paid: Paid,
  reason: Reason,  // For a line that isn't paid fully, the one that cost it most.
  explanation: Literal,
  claimed_minutes: Int,
  adjustments: List<Adjustment>,  // These lead from the minutes claimed to the minutes paid.
  paid_minutes: Int,
  amount: Usd,
}

pub fn Verdict.new(days: [Decision]) -> Verdict {
  claimed_minutes = days.sum(day => day.span.minutes())
  paid_minutes = days.sum(day => day.pay.paid_minutes)
  paid: Paid = if paid_minutes >= claimed_minutes {
    :fully
  } else if paid_minutes > 0 {
    :partly
  } else {
    :not_at_all
  }

  adjustments = Reason.all
    .map(reason => Adjustment { reason, minutes: days.sum(day => day.minutes_for(reason)) })
    .filter(adjustment => adjustment.minutes != 0)
  main_reason: Reason = if paid is :fully {
    :as_ordered
  } else {
    adjustments.min_by(adjustment => adjustment.minutes)?.reason
      else panic("lost time has a reason")
  }

  Verdict {
    paid,
    reason: main_reason,
    explanation: main_reason.explanation,
    claimed_minutes,
    adjustments,
    paid_minutes,
    amount: days.sum(day => day.pay.amount),
  }
}

fn Decision.minutes_for(self, reason: Reason) -> Int {
  match reason {
    :rounding => @pay.rounded_minutes - @worked_minutes
    :weekly_limit => @pay.paid_minutes - @pay.rounded_minutes
    else => if @loss == reason { @worked_minutes - @span.minutes() } else { 0 }
  }
}
