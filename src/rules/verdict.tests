fn hour(worked_minutes: Int, loss: Reason?, rounded_minutes: Int, paid_minutes: Int) -> Decision {
  pay = Pay { added_minutes: 0, rounded_minutes, paid_minutes, amount: 0 }
  Decision { span: Span { start: 0, end: 60 }, worked_minutes, loss, pay }
}

test "a line's days are added up, reason by reason, and the costliest is named" {
  told = Verdict([hour(0, :paused, 0, 0), hour(50, :overlap, 45, 30)])
  expect told.paid == :partly and told.reason == :paused
  expect told.adjustments.map(each => "{each.reason} {each.minutes}")
    == ["paused -60", "overlap -10", "rounding -5", "weekly_limit -15"]
}
