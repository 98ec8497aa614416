import ./samples { day, days, week, weekly }

// Marks the latest week that can be judged, of an order that has had help at some time.
fn mark_now(order: Plan, latest: Week, minutes_of_help: Int) -> Mark {
  mark(order, latest, minutes_of_help, last_visit_on: day(0), last_week: latest)
}

test "a week is short below three quarters of its time" {
  expect [0, 1, 89, 90].map(worked => mark_now(weekly(120), week(0), worked))
    == [:missed, :short, :short, :met]
}

test "a pause lowers what's expected, and a long one excuses the week" {
  four_days_due = Plan { ..weekly(140), pauses: [days(0, 2)] }
  expect [0, 59, 60].map(worked => mark_now(four_days_due, week(0), worked))
    == [:missed, :short, :met]
  expect mark_now(Plan { ..weekly(140), pauses: [days(0, 3)] }, week(0), 0) == :excused
  expect mark_now(weekly(140), week(-1), 0) == :excused
}

test "weeks of under four days are judged once a run of them has seven, across any pause" {
  one_stay = Plan { ..weekly(140), pauses: [days(3, 24)] }
  expect [0, 1, 3].all(at => mark_now(one_stay, week(at), 0) is :excused)

  two_stays = Plan { ..weekly(140), pauses: [days(3, 24), days(29, 34)] }
  expect [0, 14, 15].map(worked => mark_now(two_stays, week(4), worked)) == [:missed, :short, :met]

  home_for_a_week = Plan { ..weekly(140), pauses: [days(3, 24), days(36, 41)] }
  expect mark_now(home_for_a_week, week(5), 0) == :excused
}

test "a few days are missed once their order has ended, if it never brought any help" {
  friday_to_monday = Plan { ..weekly(120), period: days(4, 7) }
  expect mark(friday_to_monday, week(0), 0, last_visit_on: none, last_week: week(1)) == :missed
  expect mark(friday_to_monday, week(0), 0, last_visit_on: none, last_week: week(0)) == :excused
  expect mark(friday_to_monday, week(0), 0, last_visit_on: day(7), last_week: week(1)) == :excused
  expect mark(friday_to_monday, week(2), 0, last_visit_on: none, last_week: week(2)) == :excused
}

test "an order is failing after three bad weeks in four, and a pause doesn't wipe the slate" {
  expect not is_failing([]) and not is_failing([:missed, :missed])
  expect is_failing([:missed, :met, :short, :missed])
  expect is_failing([:missed, :missed, :excused, :excused, :excused, :missed])
  expect not is_failing([:missed, :missed, :missed, :met, :met])
}

test "a bad week with a locked door is skipped, unless the door wasn't due or nobody came" {
  locked = Plan { ..weekly(120), locked_doors: [day(6)] }
  expect Mark.all.map(given => provider_mark(locked, week(0), given))
    == [:met, :excused, :excused, :excused]
  expect provider_mark(locked, week(1), :missed) == :missed
  expect provider_mark(Plan { ..locked, pauses: [days(6, 6)] }, week(0), :missed) == :missed

  also_absent = Plan { ..locked, no_shows: [day(0), day(7)] }
  expect provider_mark(also_absent, week(0), :short) == :short
  expect provider_mark(Plan { ..also_absent, pauses: [days(0, 0)] }, week(0), :short) == :excused
}

test "an order that has ended isn't taken over" {
  expect takeover_reason(weekly(120), [], 0, day(28)) == :no_contract
  ended = Plan { ..weekly(120), period: days(0, 27) }
  expect takeover_reason(ended, [:missed, :missed, :missed], 3, day(28)) is none
}

test "missing visits outrank no-shows, which outrank having no contract" {
  expect takeover_reason(weekly(120), [:missed, :missed, :missed], 3, day(28)) == :missing_visits
  expect takeover_reason(weekly(120), [], 3, day(28)) == :no_shows
  expect takeover_reason(weekly(120), [], 2, day(28)) == :no_contract
}

test "a no-show is recent for 28 days, and counts only while its day is due" {
  order = Plan { ..weekly(120), no_shows: [day(9), day(3)], pauses: [days(9, 9)] }
  expect [2, 3, 30, 31].map(today => recent_no_shows(order, day(today))) == [0, 1, 1, 0]
}
