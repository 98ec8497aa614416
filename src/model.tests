// A slow, plain version of the rules, which works out February's pay from scratch, a minute at a
// time. It calls none of the server's code. Days and minutes count from the start of February 1.

pub data Days { first: Int, last: Int }
fn Days.has(self, day: Int) -> Bool { @first <= day <= @last }

pub data Firm { contract: Days, cents_an_hour: Int, rounding: Text, rosters: List<Days> }

// `amounts` has the weekly minutes and the carry limit that were set from each week.
pub data Order { firm: Int, last_day: Int, amounts: Map<Int, (Int, Int)>, pause: Days? = none }
pub data Visit { reference: Text, order: Int, worker: Int, start: Int, end: Int }

// `visits` has those that still stand, in the order that they were filed.
pub data World { firms: List<Firm>, orders: List<Order>, visits: List<Visit> = [] }

// Returns "order day cents" for each day that earns anything.
pub fn World.pay(self) -> List<Text> {
  var whereabouts = Map<(Int, Int), List<Int>>()
  var worked = Map<(Int, Int), Int>(), contested = Set<(Int, Int)>()
  for visit in @visits {
    for minute in visit.start..visit.end {
      day = minute / 1440
      if not @is_payable(visit, day) { continue }
      edit claimed_by = whereabouts.get_or_insert((visit.worker, minute), [])
      if claimed_by.is_empty() { worked.increment((visit.order, day)) }
      if claimed_by.any(other => other != visit.order) { contested.add((visit.order, day)) }
      claimed_by.push(visit.order)
    }
  }

  var lines = List<Text>()
  for index, order in @orders {
    firm = @firms[order.firm]
    var left = 0, amount = (0, 0)
    for day in 0..28 {
      if day % 7 == 0 {
        left = min(left, amount.1)
        amount = order.amounts.get(day / 7) else amount
        left = min(left, amount.1)
        if [0, 1, 2, 3, 4, 5, 6].any(later => order.is_due(day + later)) { left += amount.0 }
      }

      minutes = worked.get((index, day)) else 0
      var paid = min(firm.rounded(minutes), left)
      if contested.has((index, day)) { paid = min(paid, minutes) }
      left -= paid
      if paid > 0 {
        lines.push("{index} {day} {(paid * firm.cents_an_hour + 30) / 60}")
      }
    }
  }

  lines
}

fn Order.is_due(self, day: Int) -> Bool {
  day <= @last_day and not (@pause is some(days) and days.has(day))
}

fn World.is_payable(self, visit: Visit, day: Int) -> Bool {
  order = @orders[visit.order]
  firm = @firms[order.firm]
  order.is_due(day) and firm.contract.has(day) and firm.rosters[visit.worker].has(day)
}

fn Firm.rounded(self, minutes: Int) -> Int {
  extra = minutes % 15
  goes_up = (@rounding == "up" and extra > 0) or (@rounding == "nearest" and extra >= 8)
  minutes - extra + if goes_up { 15 } else { 0 }
}
