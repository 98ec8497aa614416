fn line(order_id: Int, start: Int, end: Int, refusal: Reason? = none) -> LineDay {
  LineDay { batch_id: 0, order_id, span: Span { start, end }, refusal }
}

// Each line comes in a batch of its own.
fn screened(lines: [LineDay]) -> List<Text> {
  filed = List.filled_by(lines.size, at => LineDay { ..lines[at], batch_id: at })
  screen(filed).map(found => "{found.worked.size} {found.loss?.name else "whole"}")
}

test "lost time is an overlap if another order has it, and otherwise a duplicate" {
  expect screened([line(1, 0, 60), line(2, 50, 70), line(1, 0, 30), line(3, 70, 80)])
    == ["60 whole", "10 overlap", "0 duplicate", "10 whole"]
}

test "a refused line blocks no other" {
  expect screened([line(1, 0, 60, :paused), line(2, 0, 60), line(2, 0, 60)])
    == ["0 paused", "60 whole", "0 duplicate"]
}
