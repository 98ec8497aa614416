// Reads the server's answers into the model's types, so that the two can be compared.
import json
import time
import server/db
import ./model { Amount, Days, Order, Shortfall, Takeover }
import ./rules/samples { day }
import ./scene { admin }

fn offset_of(date: Str) -> Int {
  time.days_between(day(0), time.Date.parse(date) else panic("that's a date"))
}

pub fn order_shown(id: Int) -> Order {
  shown = json.parse(admin().get("/orders/{id}").body)
  amounts = shown.at("amounts").items().map(each => {
    amount = Amount {
      weekly: each.at("weekly_minutes").int(),
      carry: each.at("carry_limit_minutes").int(),
    }

    (offset_of(each.at("monday").text()) / 7, amount)
  })

  Order {
    resident: shown.at("resident").at("id").int(),
    firm: shown.at("provider_id").int(),
    service: shown.at("service").text(),
    days: Days {
      first: offset_of(shown.at("starts_on").text()),
      last: shown.at("ends_on").opt_text().map(date => offset_of(date)),
    },
    amounts: Map.of_pairs(amounts),
  }
}

pub fn shortfalls_shown() -> List<Shortfall> {
  report = json.parse(admin().get("/reports/missed-visits").body)
  report.at("items").items().map(item => Shortfall {
    order: item.at("order_id").int(),
    resident: item.at("resident").at("id").int(),
    missed: item.at("missed_weeks").items().map(monday => offset_of(monday.text())),
    short: item.at("short_weeks").items().map(monday => offset_of(monday.text())),
    no_shows: item.at("no_show_days").items().map(date => offset_of(date.text())),
    last_visit: item.at("last_visit_on").opt_text().map(date => offset_of(date)),
    judged_through: offset_of(item.at("judged_through").text()),
    is_overdue: item.at("claims_overdue").bool(),
    is_due_today: item.at("due_today").bool(),
  })
}

pub fn takeovers_shown() -> List<Takeover> {
  report = json.parse(admin().get("/reports/takeovers").body)
  report.at("items").items().map(item => Takeover {
    order: item.at("order").at("order_id").int(),
    reason: item.at("reason").text(),
    candidates: item.at("candidates")
      .items()
      .map(each => (each.at("provider_id").int(), each.at("percent_met").opt_int())),
  })
}

pub fn follow_ups_shown() -> List<Int> {
  report = json.parse(admin().get("/reports/follow-ups").body)
  report.at("items").items().map(item => item.at("id").int())
}

// No route gives these, so they're read from the database.
pub fn day_totals_stored() -> List<Text> {
  db.all<Text>("""
    select concat_ws(' ', order_id, day - '2027-02-01', (sum(amount) * 100)::int)
    from claim_day group by order_id, day having sum(paid_minutes) > 0 order by order_id, day
    """)
}
