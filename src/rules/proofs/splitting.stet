// Why what a minute is worth doesn't depend on the lines.
part of splitting

proof fn worth_ignores_order(terms: DayTerms, a: [Work], b: [Work], work: Work) {
  require is_permutation(a, b), b.has(work)

  claim worth(terms, a, work) == worth(terms, b, work)

  prove every other in a { arrival(a, other.worker) == arrival(b, other.worker) }

  prove a.count(other => is_paid_before(a, other, work))
    == a.count(other => is_paid_before(b, other, work))

  prove every other in a { added_after(terms, a, other) == added_after(terms, b, other) } by {
    minimums.added_ignores_order(terms, a, b, other)
  }

  prove added_before(terms, a, work)
    == a.sum(other => if is_paid_before(b, other, work) { added_after(terms, b, other) } else { 0 })
}

proof fn pieces_add_up(terms: DayTerms, day: [Work], split: [Line], pieces: [Size]) {
  require every piece in pieces { piece < split.size }

  claim pieces.sum(piece => work_of(split[piece]).sum(work => worth(terms, day, work)))
    == pieces.flat_map(piece => work_of(split[piece])).sum(work => worth(terms, day, work))

  if pieces.size > 0 { pieces_add_up(terms, day, split, pieces[..pieces.size - 1]) }
}

proof fn pieces_are_worth_the_whole(
  terms: DayTerms,
  day: [Work],
  visit: [Work],
  split: [Line],
  pieces: [Size],
) {
  require every piece in pieces { piece < split.size }
  require every work in visit { day.has(work) }
  require is_permutation(work_in(split), day)
  require is_permutation(pieces.flat_map(piece => work_of(split[piece])), visit)

  claim pieces.sum(piece => work_of(split[piece]).sum(work => worth(terms, work_in(split), work)))
    == visit.sum(work => worth(terms, day, work))

  prove every work in visit {
    worth(terms, work_in(split), work) == worth(terms, day, work)
  } by {
    worth_ignores_order(terms, work_in(split), day, work)
  }

  pieces_add_up(terms, work_in(split), split, pieces)
}

proof fn part_is_worth_no_more(
  terms: DayTerms,
  day: [Work],
  kept: [Work],
  lost: [Work],
  visit: [Work],
) {
  require is_permutation(kept + lost, visit)

  claim kept.sum(work => worth(terms, day, work)) <= visit.sum(work => worth(terms, day, work))

  prove every work in lost { worth(terms, day, work) >= 0 }
}
