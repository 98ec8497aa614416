// Why marking each week by itself leaves nobody who went without unseen.
part of history

proof fn going_without_is_seen(
  rows: ReportRows,
  heading: Heading,
  order: Order,
  last_week: Int,
  marks: [Mark],
) {
  require rows.orders.get(heading.order_id) == order, marks.size == 13
  require every at, mark in marks {
    (mark is :missed) == rows.went_without(heading, last_week - 12 + at, last_week)
  }

  claim every day: Date {
    if ended_unserved(order.plan, heading.last_visit_on, last_week)
        and order.plan.owes(day)
        and week_of(day) >= last_week - 12 {
      marks.has(:missed)
    }
  } by {
    plan.a_day_owed_counts(order.plan, day)
  }

  claim every first in last_week - 12..=last_week {
    every last in first..=last_week {
      if order.plan.days_owed_from(first, last) >= 7
          and (every week in first..=last { rows.had_no_help(order, week) }) {
        marks.has(:missed)
      }
    }
  } by {
    attendance.a_weeks_worth_is_judged(order.plan, first, last)
  }
}
