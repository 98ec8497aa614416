// Why an order's findings depend only on which minutes each rank claims.
part of screening

proof fn first_carries_over(a: [LineDay], b: [LineDay], at: Int, minute: Int) {
  require is_covered(a, b), is_covered(b, a), is_ranked(a), is_ranked(b), is_first(a, at, minute)

  claim any j in 0..b.size { b[j].order_id == a[at].order_id and is_first(b, j, minute) }
}

proof fn contest_carries_over(a: [LineDay], b: [LineDay], winner: Int, loser: Int, minute: Int) {
  require is_covered(a, b), is_covered(b, a), is_ranked(a), is_ranked(b)
  require 0 <= winner < loser < a.size, a[winner].order_id != a[loser].order_id
  require is_first(a, winner, minute), claims(a[loser], minute)

  claim any j in 0..b.size {
    b[j].order_id == a[loser].order_id and b[j].refusal is none and is_contested(b, j)
  }

  first_carries_over(a, b, winner, minute)
}

proof fn findings_carry_over(a: [LineDay], b: [LineDay], order_id: Int, minute: Int) {
  require is_covered(a, b), is_covered(b, a)
  require every line in a { line.refusal != :overlap }
  require screen(a) returns _, screen(b) returns _

  claim if order_holds(a, screen(a), order_id, minute) {
    order_holds(b, screen(b), order_id, minute)
  }

  claim if order_has_overlap(a, screen(a), order_id) { order_has_overlap(b, screen(b), order_id) }

  prove every i in 0..a.size {
    if is_first(a, i, minute) {
      any j in 0..b.size { b[j].order_id == a[i].order_id and is_first(b, j, minute) }
    }
  } by {
    first_carries_over(a, b, i, minute)
  }

  prove every loser in 0..a.size {
    every winner in 0..loser {
      every lost: Int {
        if a[winner].order_id != a[loser].order_id
            and is_first(a, winner, lost)
            and claims(a[loser], lost) {
          any j in 0..b.size {
            b[j].order_id == a[loser].order_id and b[j].refusal is none and is_contested(b, j)
          }
        }
      }
    }
  } by {
    contest_carries_over(a, b, winner, loser, lost)
  }
}
