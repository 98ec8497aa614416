import ./samples { amount, back_to_back, days, week, weekly }

// Takes each day's week and minutes worked, and returns the minutes paid.
fn paid(order: Plan, work: [(Int, Minutes)]) -> List<Int> {
  by_minute = Tariff { hourly_rate: 60, rounding: :down, step_minutes: 1 }
  work_days = work.map(((offset, minutes)) => {
    WorkDay {
      week: week(offset),
      tariff: by_minute,
      has_overlap: false,
      lines: back_to_back([minutes]),
    }
  })

  pay_days(order, before_the_start(order), work_days).map(day => day.shares[0].paid_minutes)
}

test "unused time lapses unless the order carries it" {
  expect paid(weekly(120), [(0, 30), (1, 100), (1, 100), (1, 5)]) == [30, 100, 20, 0]
  expect paid(weekly(120, carry: 600), [(0, 30), (1, 999), (2, 999)]) == [30, 210, 120]
}

test "carried time builds up over empty weeks, as far as its limit" {
  expect paid(weekly(120, carry: 600), [(2, 999)]) == [360]
  expect paid(weekly(120, carry: 600), [(500, 999)]) == [720]
}

test "a week that's wholly paused earns nothing, and keeps what was carried" {
  expect paid(Plan { ..weekly(120, carry: 600), pauses: [days(7, 13)] }, [(2, 999)]) == [240]
  expect paid(Plan { ..weekly(120, carry: 600), pauses: [days(7, 12)] }, [(2, 999)]) == [360]
}

test "both weeks have to allow time to be carried between them" {
  turned_on = Plan { ..weekly(120), amounts: [amount(1, 60, carry: 600), amount(0, 120)] }
  expect paid(turned_on, [(1, 999)]) == [60]
  expect paid(turned_on, [(2, 999)]) == [120]

  turned_off = Plan { ..weekly(120), amounts: [amount(0, 120, carry: 600), amount(1, 120)] }
  expect paid(turned_off, [(1, 999)]) == [120]
}
