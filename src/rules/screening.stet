// Decides which of a worker's claimed minutes count as time worked.
import json { Json }
import sql { Row }
import ./timesheet { Span }

// Why a line is paid what it is.
pub table Reason      | explanation: Literal {
  as_ordered          | "The visit is within the order."
  unknown_order       | "The provider has no order with this id."
  not_ordered         | "The order doesn't cover this day."
  paused              | "The help was paused on this day."
  no_contract         | "The provider had no contract for this service on this day."
  worker_not_enrolled | "The worker wasn't on the provider's roster on this day."
  overlap             | "An earlier claim has this worker on another order at the same time."
  duplicate           | "This time was already claimed for this worker and order."
  rounding            | "The day's total time on this order was rounded under the contract."
  weekly_limit        | "The order's time for this week was used up."
}

pub Reason is Json, Row

// A claim's time on one day. `refusal` is why none of it counts, whatever else the worker did.
pub data Visit { order_id: Int?, span: Span, refusal: Reason? }

// `loss` is why the rest of the visit's minutes don't count.
pub data Finding { worked: Set<Int>, loss: Reason? }

// Takes one worker's visits in the order that they were filed. A refused visit holds no time, so a
// claim for an empty home doesn't block the one for where the worker really was.
pub fn screen(visits: [Visit]) -> List<Finding> {
  claim result.size == visits.size

  // No minute counts twice.
  claim every i in 0..visits.size {
    every j in 0..i {
      every minute: Int {
        not (result[i].worked.has(minute) and result[j].worked.has(minute))
      }
    }
  }

  // A visit that isn't refused keeps each of its minutes that no earlier one claims, and no others.
  claim every i in 0..visits.size {
    every minute: Int {
      result[i].worked.has(minute)
        == (claims(visits[i], minute) and not (any j in 0..i { claims(visits[j], minute) }))
    }
  }

  // A refused visit counts for nothing, and no minute is lost without a reason.
  claim every i in 0..visits.size { is_explained(visits[i], result[i]) }

  shares = timesheet.share_out(visits.map(visit => if visit.refusal is none {
    some(visit.span)
  } else {
    none
  }))

  List.filled_by(visits.size, at => finding(visits[at], shares[at], earlier: visits[..at]))
}

spec fn claims(visit: Visit, minute: Int) -> Bool {
  visit.refusal is none and visit.span.start <= minute < visit.span.end
}

spec fn is_explained(visit: Visit, found: Finding) -> Bool {
  if visit.refusal is some(reason) {
    found.worked.size == 0 and found.loss == some(reason)
  } else {
    found.worked.size == visit.span.end - visit.span.start or found.loss is not none
  }
}

fn finding(visit: Visit, worked: Set<Int>, earlier: [Visit]) -> Finding {
  if visit.refusal is some(reason) { return Finding { worked: Set(), loss: reason } }
  if worked.size == visit.span.minutes() { return Finding { worked, loss: none } }

  was_elsewhere = earlier.any(other => {
    other.order_id != visit.order_id and other.refusal is none and other.span.overlaps(visit.span)
  })

  Finding { worked, loss: if was_elsewhere { :overlap } else { :duplicate } }
}
