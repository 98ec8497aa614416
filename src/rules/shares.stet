// Shares a day's pay on one order among its lines. The day is paid a minute at a time, in an order
// that depends only on who worked when, so no way of cutting it into lines moves pay between
// visits.
import ./tariff { DayTerms, Minutes, Pay, no_pay }

// `worked` has the minutes that count for this line, each as a number of minutes since 1970.
pub data Line { worker: Text, worked: List<Int> }

pub fn minutes_worked(lines: [Line]) -> Minutes { lines.sum(line => line.worked.size) }

pub fn pay_for_lines(terms: DayTerms, lines: [Line]) -> List<Pay> {
  claim result.size == lines.size
  claim result.sum(pay => pay.amount) == terms.pay_for_day(minutes_worked(lines)).amount
  claim result.sum(pay => pay.paid_minutes) == terms.pay_for_day(minutes_worked(lines)).paid_minutes
  claim every pay in result {
    0 <= pay.paid_minutes <= pay.rounded_minutes and pay.amount >= 0
  }

  claim every i, line in lines {
    if line.worked.size == 0 { result[i] == no_pay }
  }

  queue = places_of(lines).sorted_by(place => (place.arrived_at, place.worker, place.minute))
  var shares = List.filled(lines.size, no_pay)
  for earlier, place in queue {
    invariant shares.size == lines.size
    invariant shares.sum(pay => pay.amount) == terms.pay_for_day(earlier).amount
    invariant shares.sum(pay => pay.paid_minutes) == terms.pay_for_day(earlier).paid_minutes

    shares[place.line] = shares[place.line].plus(terms.pay_for_minute(earlier))
  }

  shares
}

// One minute's place in the queue to be paid. Workers are paid in the order that they arrived. A
// tie goes by their numbers, since a provider could change the order of filing.
data Place { arrived_at: Int, worker: Str, minute: Int, line: Size }

fn places_of(lines: [Line]) -> List<Place> {
  claim result.size == lines.sum(line => line.worked.size)
  claim every place in result {
    place.line < lines.size and lines[place.line].worked.size > 0
  }

  arrivals = arrivals_of(lines)
  var places = List<Place>()
  for at, line in lines {
    if line.worked.is_empty() { continue }
    arrived_at = arrivals.get(line.worker) else panic("a worker with any time has arrived")
    places.append(line.worked.map(minute => Place {
      arrived_at,
      worker: line.worker,
      minute,
      line: at,
    }))
  }

  places
}

// Each worker's first minute that counts.
fn arrivals_of(lines: [Line]) -> Map<Text, Int> {
  var arrivals = Map<Text, Int>()
  for line in lines {
    first = line.worked.min() else continue
    arrivals[line.worker] = min(first, arrivals.get(line.worker) else first)
  }

  arrivals
}

// However the same time is cut into lines, it earns the same, and uses as much of the allowance.
pub proof fn splitting_leaves_a_day_alone(terms: DayTerms, whole: [Line], split: [Line]) {
  require minutes_worked(whole) == minutes_worked(split)

  claim pay_for_lines(terms, split).sum(pay => pay.amount)
    == pay_for_lines(terms, whole).sum(pay => pay.amount)
  claim pay_for_lines(terms, split).sum(pay => pay.paid_minutes)
    == pay_for_lines(terms, whole).sum(pay => pay.paid_minutes)
}
