import tzdata

fn parts(starts_at: Str, ends_at: Str) -> List<Text> {
  chicago = tzdata.load("America/Chicago") else panic("that's a zone")
  start = time.parse(starts_at) else panic("that's a time")
  end = time.parse(ends_at) else panic("that's a time")
  cut_at_midnight(chicago, start, end).map(((day, span)) => "{day} {span.minutes()}")
}

test "a visit is cut at the agency's midnight, whatever offset it's written in" {
  expect parts("2027-02-07T23:30:00Z", "2027-02-08T00:30:00Z") == ["2027-02-07 60"]
  expect parts("2027-02-08T05:50:00Z", "2027-02-08T06:30:00Z") == ["2027-02-07 10", "2027-02-08 30"]
  expect parts("2027-02-07T23:00:00-06:00", "2027-02-08T00:00:00-06:00") == ["2027-02-07 60"]
}

test "a change of the clocks neither adds nor removes time" {
  expect parts("2026-11-01T00:00:00-05:00", "2026-11-01T02:00:00-06:00") == ["2026-11-01 180"]
  expect parts("2026-03-08T01:00:00-06:00", "2026-03-08T04:00:00-05:00") == ["2026-03-08 120"]
}
