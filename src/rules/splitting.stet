// Why cutting a day's work into other lines gains nothing. None of this runs.
import ./minimums { added_after, added_before, is_right_to_add }
import ./paying_order {
  Line, Work, arrival, has_no_repeats, is_paid_before, minutes_worked, work_in, work_of,
}
import ./shares { pay_for_lines, worth }
import ./tariff { DayTerms, Tariff }

part proofs/splitting

// Two ways to cut one day's time into lines. If there's no minimum, only the total has to agree.
pub spec fn are_same_time(tariff: Tariff, a: [Line], b: [Line]) -> Bool {
  minutes_worked(a) == minutes_worked(b)
    and (tariff.minimum_minutes == 0
      or (has_no_repeats(work_in(a)) and is_permutation(work_in(b), work_in(a))))
}

// However it's cut, the same time has the same minutes added.
pub proof fn splitting_adds_no_minutes(
  terms: DayTerms,
  whole: [Line],
  split: [Line],
  before: Int,
  after: Int,
) {
  require are_same_time(terms.tariff, whole, split)
  require is_right_to_add(terms, whole, before), is_right_to_add(terms, split, after)

  claim after == before

  if terms.tariff.minimum_minutes > 0 {
    minimums.total_added_ignores_order(terms, work_in(split), work_in(whole))
  }
}

// However the same time is cut into lines, it earns the same, and uses as much of the allowance.
pub proof fn splitting_leaves_a_day_alone(terms: DayTerms, whole: [Line], split: [Line]) {
  require are_same_time(terms.tariff, whole, split)

  claim if pay_for_lines(terms, whole) returns before
      and pay_for_lines(terms, split) returns after {
    after.sum(pay => pay.amount.units) == before.sum(pay => pay.amount.units)
      and after.sum(pay => pay.paid_minutes) == before.sum(pay => pay.paid_minutes)
  }

  if terms.tariff.minimum_minutes > 0 {
    minimums.total_added_ignores_order(terms, work_in(split), work_in(whole))
  }
}

// Nor does any one visit gain. `whole` and `split` are the same work, cut into lines in any two
// ways and in any order. `pieces` has the positions of the lines that the one at `visit` became.
pub proof fn splitting_leaves_a_visit_alone(
  terms: DayTerms,
  whole: [Line],
  visit: Size,
  split: [Line],
  pieces: [Size],
) {
  require visit < whole.size, every piece in pieces { piece < split.size }
  require has_no_repeats(work_in(whole)), is_permutation(work_in(split), work_in(whole))
  require is_permutation(pieces.flat_map(piece => work_of(split[piece])), work_of(whole[visit]))

  claim if pay_for_lines(terms, whole) returns before
      and pay_for_lines(terms, split) returns after {
    pieces.sum(piece => after[piece].amount.units) == before[visit].amount.units
  }

  pieces_are_worth_the_whole(terms, work_in(whole), work_of(whole[visit]), split, pieces)
}

// A piece that's listed after a duplicate gives up the minutes in `lost` to it, and gains nothing.
pub proof fn losing_minutes_gains_no_pay(
  terms: DayTerms,
  whole: [Line],
  visit: Size,
  split: [Line],
  pieces: [Size],
  lost: [Work],
) {
  require visit < whole.size, every piece in pieces { piece < split.size }
  require has_no_repeats(work_in(whole)), is_permutation(work_in(split), work_in(whole))

  spec kept = pieces.flat_map(piece => work_of(split[piece]))

  require is_permutation(kept + lost, work_of(whole[visit]))

  claim if pay_for_lines(terms, whole) returns before
      and pay_for_lines(terms, split) returns after {
    pieces.sum(piece => after[piece].amount.units) <= before[visit].amount.units
  }

  spec day = work_in(whole)
  pieces_are_worth_the_whole(terms, day, kept, split, pieces)
  part_is_worth_no_more(terms, day, kept, lost, work_of(whole[visit]))
}
