// Why the queue pays each minute what it's worth, and why that doesn't depend on the lines.
part of shares

spec fn work_at(place: Place) -> Work { Work { worker: place.worker, minute: place.minute } }

spec fn work_for(line: Int, places: [Place]) -> [Work] {
  places.filter(place => place.line == line).map(place => work_at(place))
}

spec fn earned_by(line: Int, terms: DayTerms, day: [Work], places: [Place]) -> Int {
  places.sum(place => if place.line == line { worth(terms, day, work_at(place)) } else { 0 })
}

proof fn sorting_keeps_earnings(
  line: Int,
  terms: DayTerms,
  day: [Work],
  places: [Place],
  queue: [Place],
) {
  require is_permutation(queue, places)

  claim earned_by(line, terms, day, queue)
    == work_for(line, places).sum(work => worth(terms, day, work))
}

proof fn position_counts_earlier_work(day: [Work], places: [Place], queue: [Place], at: Int) {
  require 0 <= at < queue.size, is_permutation(queue, places)
  require places.map(place => work_at(place)) == day, has_no_repeats(day)
  require every place in places { place.arrived_at == arrival(day, place.worker) }
  require every j in 0..queue.size {
    every i in 0..j {
      not (queue[j].arrived_at, queue[j].worker, queue[j].minute)
        < (queue[i].arrived_at, queue[i].worker, queue[i].minute)
    }
  }

  claim day.count(other => is_paid_before(day, other, work_at(queue[at]))) == at

  spec sorted = queue.map(place => work_at(place))
  permutation_map(queue, places, place => work_at(place))

  // Nothing ties, so just the work that's ahead in the queue is paid first.
  prove has_no_repeats(sorted)
  prove every i in 0..sorted.size { is_paid_before(day, sorted[i], sorted[at]) == (i < at) }
  prove sorted[..at].count(other => is_paid_before(day, other, sorted[at])) == at
  prove sorted.count(other => is_paid_before(day, other, sorted[at])) == at
}

proof fn worth_ignores_order(terms: DayTerms, a: [Work], b: [Work], work: Work) {
  require is_permutation(a, b), b.has(work)

  claim worth(terms, a, work) == worth(terms, b, work)

  prove every other in a { arrival(a, other.worker) == arrival(b, other.worker) }

  prove a.count(other => is_paid_before(a, other, work))
    == a.count(other => is_paid_before(b, other, work))
}

proof fn pieces_add_up(terms: DayTerms, day: [Work], split: [Line], pieces: [Size]) {
  require every piece in pieces { piece < split.size }

  claim pieces.sum(piece => work_of(split[piece]).sum(work => worth(terms, day, work)))
    == pieces.flat_map(piece => work_of(split[piece])).sum(work => worth(terms, day, work))

  if pieces.size > 0 { pieces_add_up(terms, day, split, pieces[..pieces.size - 1]) }
}

proof fn pieces_are_worth_the_whole(
  terms: DayTerms,
  day: [Work],
  visit: [Work],
  split: [Line],
  pieces: [Size],
) {
  require every piece in pieces { piece < split.size }
  require every work in visit { day.has(work) }
  require is_permutation(work_in(split), day)
  require is_permutation(pieces.flat_map(piece => work_of(split[piece])), visit)

  claim pieces.sum(piece => work_of(split[piece]).sum(work => worth(terms, work_in(split), work)))
    == visit.sum(work => worth(terms, day, work))

  prove every work in visit {
    worth(terms, work_in(split), work) == worth(terms, day, work)
  } by {
    worth_ignores_order(terms, work_in(split), day, work)
  }

  pieces_add_up(terms, work_in(split), split, pieces)
}
