fn visit(order_id: Int, start: Int, end: Int, refusal: Reason? = none) -> Visit {
  Visit { batch_id: 0, order_id, span: Span { start, end }, refusal }
}

// Each visit comes in a batch of its own.
fn screened(visits: [Visit]) -> List<Text> {
  filed = List.filled_by(visits.size, at => Visit { ..visits[at], batch_id: at })
  screen(filed).map(found => "{found.worked.size} {found.loss?.name else "whole"}")
}

test "lost time is an overlap if another order has it, and otherwise a duplicate" {
  expect screened([visit(1, 0, 60), visit(2, 50, 70), visit(1, 0, 30), visit(3, 70, 80)])
    == ["60 whole", "10 overlap", "0 duplicate", "10 whole"]
}

test "a refused visit blocks no other" {
  expect screened([visit(1, 0, 60, :paused), visit(2, 0, 60), visit(2, 0, 60)])
    == ["0 paused", "60 whole", "0 duplicate"]
}
