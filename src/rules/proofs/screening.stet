// Why an order's findings depend only on which minutes each rank claims.
part of screening

spec fn is_first(visits: [Visit], at: Int, minute: Int) -> Bool {
  0 <= at < visits.size
    and claims(visits[at], minute)
    and not (any j in 0..at { claims(visits[j], minute) })
}

proof fn first_carries_over(a: [Visit], b: [Visit], at: Int, minute: Int) {
  require is_covered(a, b), is_covered(b, a), is_ranked(a), is_ranked(b), is_first(a, at, minute)

  claim any j in 0..b.size { b[j].order_id == a[at].order_id and is_first(b, j, minute) }
}

proof fn contest_carries_over(a: [Visit], b: [Visit], winner: Int, loser: Int) {
  require is_covered(a, b), is_ranked(a), is_ranked(b), 0 <= winner < loser < a.size
  require a[winner].refusal is none, a[loser].refusal is none
  require a[winner].order_id != a[loser].order_id, share_time(a[winner], a[loser])

  claim any j in 0..b.size {
    b[j].order_id == a[loser].order_id and b[j].refusal is none and is_contested(b, j)
  }

  spec both = max(a[winner].span.start, a[loser].span.start)
  prove claims(a[winner], both) and claims(a[loser], both)
}

proof fn findings_carry_over(a: [Visit], b: [Visit], order_id: Int, minute: Int) {
  require is_covered(a, b), is_covered(b, a)
  require every visit in a { visit.refusal != :overlap }
  require screen(a) returns _, screen(b) returns _

  claim if order_holds(a, screen(a), order_id, minute) {
    order_holds(b, screen(b), order_id, minute)
  }

  claim if order_has_overlap(a, screen(a), order_id) { order_has_overlap(b, screen(b), order_id) }

  prove every i in 0..a.size {
    if is_first(a, i, minute) {
      any j in 0..b.size { b[j].order_id == a[i].order_id and is_first(b, j, minute) }
    }
  } by {
    first_carries_over(a, b, i, minute)
  }

  prove every loser in 0..a.size {
    every winner in 0..loser {
      if a[winner].refusal is none
          and a[loser].refusal is none
          and a[winner].order_id != a[loser].order_id
          and share_time(a[winner], a[loser]) {
        any j in 0..b.size {
          b[j].order_id == a[loser].order_id and b[j].refusal is none and is_contested(b, j)
        }
      }
    }
  } by {
    contest_carries_over(a, b, winner, loser)
  }
}
