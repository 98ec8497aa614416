// Shows coordinators which orders another provider should take over, and who could.
import json { Json }
import sql { Row }
import time { Date }
import server/db { Tx }
import server/http { Staff }
import server/verbs { Verbs }
import ./access { Login, Viewer }
import ./api { Service }
import ./history { History }
import ./local_time
import ./missed_visits { Shortfall }
import ./order_book { Order }
import ./rules/attendance { TakeoverReason }
import ./rules/calendar { Period, monday_of, week_of }
import ./rules/tariff { Usd }

pub fn add_routes(edit router: http.Router<Login>) {
  router.query("GET /reports/takeovers", report)
}

// `percent_met` is of the provider's judged weeks of this service, if it has any.
data Candidate is Json { provider_id: Int, name: Text, hourly_rate: Usd, percent_met: Int? }
data Takeover is Json { order: Shortfall, reason: TakeoverReason, candidates: List<Candidate> }
data Report is Json { items: List<Takeover> }

data Offer is Row {
  provider_id: Int,
  name: Text,
  service: Service,
  hourly_rate: Usd,
  period: Period,
}

fn report(staff: Staff<Login>, edit tx: Tx) -> Report {
  (agency, today) = (access.agency(staff), local_time.today())
  histories = history.load(edit tx, staff, today).histories(today)
  track_records = track_records_of(histories)
  no_shows = no_shows_by_order(histories, today)
  handed_on = already_handed_on(edit tx, agency, today)
  offers = tx.all<Offer>("""
    select c.*, p.name from {agency.contracts()} c join {agency.providers()} p on p.id = c.provider_id
    order by c.provider_id
    """)

  var items = List<Takeover>()
  for past in histories {
    if handed_on.has(past.order.id) { continue }
    day = max(monday_of(week_of(today) + 1), past.order.plan.period.starts_on)
    reason = attendance.takeover_reason(
      past.order.plan,
      past.provider_marks(),
      no_shows[past.order.id],
      day,
    ) else continue
    candidates = candidates_for(past.order, day, offers, track_records)
    items.push(Takeover { order: Shortfall(past, today), reason, candidates })
  }

  Report { items: items.sorted_by(item => -item.order.missed_weeks.size) }
}

// Each order's recent no-shows, with those of the earlier orders for the same resident, service and
// provider.
fn no_shows_by_order(histories: [History], today: Date) -> Map<Int, Int> {
  var by_order = Map<Int, Int>(), so_far = Map<(Int, Service, Int), Int>()
  for order in histories.map(past => past.order).sorted_by(each => each.plan.period.starts_on) {
    edit count = so_far.get_or_insert((order.resident_id, order.service, order.provider_id), 0)
    count += attendance.recent_no_shows(order.plan, today)
    by_order[order.id] = count
  }

  by_order
}

// If the next provider starts any later than this, the resident still needs help in the meantime.
const longest_handover_days = 28

fn already_handed_on(edit tx: Tx, agency: Viewer, today: Date) -> Set<Int> {
  Set.of(tx.all<Int>("""
    select o.id from {agency.orders()} o join {agency.orders()} successor
      on successor.resident_id = o.resident_id and successor.service = o.service
    where successor.provider_id <> o.provider_id and successor.starts_on > o.starts_on
      and successor.starts_on - {today}::date <= {longest_handover_days}
    """))
}

// Counts the weeks of one provider's orders for one service.
data TrackRecord { judged: Int = 0, met: Int = 0 }
type TrackRecords = Map<(Int, Service), TrackRecord>

fn track_records_of(histories: [History]) -> TrackRecords {
  var track_records: TrackRecords = Map()
  for past in histories {
    marks = past.provider_marks()
    judged = marks.count(mark => mark is not :excused)
    if judged == 0 { continue }
    edit record =
      track_records.get_or_insert((past.order.provider_id, past.order.service), TrackRecord {})
    record.judged += judged
    record.met += marks.count(mark => mark is :met)
  }

  track_records
}

const candidates_shown = 5

// A provider with no record ranks as if it met half of its weeks: below a good one, and above one
// that's known to fail.
const percent_if_untried = 50

// The most reliable come first, and then the cheapest.
fn candidates_for(
  order: Order,
  day: Date,
  offers: [Offer],
  track_records: TrackRecords,
) -> List<Candidate> {
  var found = List<Candidate>()
  for offer in offers {
    Offer { provider_id, name, service, hourly_rate, period } = offer
    if provider_id == order.provider_id or service != order.service or not period.has(day) {
      continue
    }

    percent_met =
      track_records.get((provider_id, service)).map(record => 100 * record.met / record.judged)
    found.push(Candidate { provider_id, name, hourly_rate, percent_met })
  }

  found.sort_by(
    candidate => (-(candidate.percent_met else percent_if_untried), candidate.hourly_rate)
  )
  found.truncate(candidates_shown)
  found
}
