// Sends the same visits cut, listed and repeated in different ways, and compares what the server
// pays. It knows nothing of which claim should win a minute, so it can't share a mistake in that
// rule.
import json
import keys
import random
import server/scenarios
import server/test_db
import ./rules/tariff { Usd }
import ./scene {
  Provider, add_contractor, add_order, admin, test_keys, verdicts_shown, with_server,
}

with scenarios
with Keys, keys.KeyChecks = test_keys()

// All or part of the visit with that number, in minutes from the start of February.
data Piece { visit: Int, order_id: Int, worker: Text, start: Int, end: Int }

// They crowd around the midnight that ends a week.
fn draw_visits(edit dice: random.Rng, count: Int, orders: [Int], longest: Int) -> List<Piece> {
  List.filled_by(count, visit => {
    start = 7 * 1440 - 150 + dice.below(180)
    order_id = orders[dice.below(orders.size)]
    worker = if dice.below(5) == 0 { "W2" } else { "W1" }
    Piece { visit, order_id, worker, start, end: start + 1 + dice.below(longest) }
  })
}

fn cut_and_shuffle(edit dice: random.Rng, take pieces: List<Piece>) -> List<Piece> {
  for _ in 0..dice.below(12) {
    at = dice.below(pieces.size)
    Piece { start, end, .. } = pieces[at]
    cut = start + dice.below(end - start)
    if cut == start { continue }
    pieces.push(Piece { ..pieces[at], start: cut })
    pieces[at].end = cut
  }

  dice.shuffle(edit pieces)
  pieces
}

fn lines_of(pieces: [Piece], tag: Str) -> List<scene.Line> {
  List.filled_by(pieces.size, at => scene.Line {
    reference: "{tag}/{at}",
    order_id: pieces[at].order_id,
    worker: pieces[at].worker,
    starts_at: scene.time_of(pieces[at].start),
    ends_at: scene.time_of(pieces[at].end),
  })
}

// `by_order` covers every provider's claims, and `by_visit` just the batch's.
data Earnings { by_order: List<List<Text?>>, by_visit: Map<Int, Usd> }

// Files a batch, and withdraws it again.
fn try_batch(provider: Provider, pieces: [Piece], tag: Str) -> Earnings {
  lines = lines_of(pieces, tag)
  receipt = provider.send(lines)
  var by_visit = Map<Int, Usd>()
  for at, piece in pieces {
    amount = json.decode<Usd>(receipt.json_at("lines.{at}.verdict.amount"))
    by_visit.get_or_insert(piece.visit, 0) += amount
  }

  by_order = test_db.rows("select order_id, sum(amount) from claim_day group by 1 order by 1")
  provider.file([], withdraws: lines.map(line => copy line.reference))
  Earnings { by_order, by_visit }
}

// `longest` is the most minutes that a visit lasts.
fn compare_cuts(seed: u64, minimum: Int, longest: Int) {
  var dice = random.new(seed)
  with_server(() => {
    rounding = ["up", "up", "nearest", "down"][dice.below(4)]
    acme = add_contractor("Acme", rounding: rounding)
    bright = add_contractor("Bright", rounding: rounding)
    scene.change("/contracts/1", scene.contract(rounding: rounding, minimum_minutes: minimum))
    ada = add_order(acme, "Ada", carry: 600)
    (ben, cy, di) = (add_order(bright, "Ben"), add_order(acme, "Cy"), add_order(acme, "Di"))
    scene.change("/orders/{cy}/amounts", `{"monday":"2027-02-01","weekly_minutes":50}`)
    bright.file(lines_of(draw_visits(edit dice, 1, [ben], longest), "earlier"))
    acme.file(lines_of(draw_visits(edit dice, 1, [ada, cy, di], longest), "earlier"))

    for round in 0..5 {
      visits = draw_visits(edit dice, 6, [ada, cy, di], longest)
      pieces = cut_and_shuffle(edit dice, visits)
      split = try_batch(acme, pieces, "{round}/split")
      expect split.by_order == try_batch(acme, visits, "{round}/whole").by_order

      for number, whole in visits {
        first = pieces.find_where(piece => piece.visit == number) else panic("it has a piece")
        rest = pieces[first..].filter(piece => piece.visit != number)
        joined = try_batch(acme, pieces[..first] + [copy whole] + rest, "{round}/{number}")
        expect split.by_visit[number] <= joined.by_visit[number]
        expect split.by_order == joined.by_order
      }
    }
  })
}

test "however a batch is cut and listed, no order's pay changes and no visit gains" {
  set_time_limit(5m)
  compare_cuts(u64(each(0..8)), minimum: 0, longest: 80)
}

// These visits are shorter, so that many are under the minimum, and fewer days have an overlap.
test "nor does the pay for cut visits change under a minimum" {
  set_time_limit(5m)
  compare_cuts(u64(each(0..8)), minimum: 20, longest: 30)
}

test "sending any pieces of the same visits again earns nothing, and changes no verdict" {
  var dice = random.new(u64(each(0..8)))
  with_server(() => {
    firms = ["Acme", "Bright"].map(name => add_contractor(name, rounding: "up"))
    scene.change("/contracts/1", scene.contract(rounding: "up", minimum_minutes: 20))
    batches = firms.map(firm => {
      orders = ["Ada", "Ben", "Cy"].map(name => add_order(firm, name))
      draw_visits(edit dice, 4, orders, longest: 50)
    })

    for at, firm in firms { firm.file(lines_of(batches[at], "first")) }
    before = verdicts_shown()
    for at, firm in firms {
      firm.file(lines_of(cut_and_shuffle(edit dice, batches[at]), "again"))
      after = verdicts_shown()
      expect after[..before.size] == before
      expect after[before.size..].all(verdict => verdict.contains(": 0.00 not_at_all"))
    }
  })
}
