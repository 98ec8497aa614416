// A provider files its visits in batches. A batch is filed whole, or not at all.
import error
import json { Json }
import settings
import sql { Row }
import time { Date, YearMonth }
import zone { Zone }
import server/db { Page, Tx }
import server/http { Created }
import server/row
import server/verbs { Verbs }
import ./access { Claimant, Login, Turn, Viewer }
import ./agency_zone
import ./api { Added, Paging, WorkerNumber }
import ./claims { Claim }
import ./corrections { Correction }
import ./local_time
import ./settlement
import ./rules/timesheet { Span }

pub const max_body = 8 << 20

pub fn add_routes(edit router: http.Router<Login>) {
  router.query("GET /batches", list_batches)
  router.with(http.Options { max_body }, group => group.change("POST /batches", file_batch))
}

data Batch is Json, Row { id: Int, provider_id: Int, month: YearMonth, received_at: Moment }

fn list_batches(viewer: Viewer, edit tx: Tx, paging: Paging) -> Page<Batch> {
  tx.page<Batch>(viewer.batches(), "id", paging.page())
}

const max_lines = 10_000

// The provider's own name for a line.
type Reference = Text where 1 <= it.size <= 64

type VisitTime = Moment
  where it.micros() % 60_000_000 == 0 and it.seconds() >= 946_684_800,
    "must be a whole minute, in 2000 or later"

data Line is Json {
  reference: Reference,
  order_id: Int,
  worker: WorkerNumber,
  starts_at: VisitTime,
  ends_at: VisitTime,
  replaces: Reference? = none,
}

type Lines = List<Line> where it.size <= max_lines
type References = List<Reference> where it.size <= max_lines

type Month = YearMonth where it.year >= 2000, "must be in 2000 or later"

// `month` is the one that the provider is reporting on. Its lines may be from any month.
data NewBatch is Json { month: Month, lines: Lines, withdraws: References = [] }

fn NewBatch.corrections(self) -> List<Correction> {
  var found = List<Correction>()
  for at, line in @lines {
    reference = line.replaces else continue
    found.push(Correction { field: "lines[{at}].replaces", reference, becomes: :replaced })
  }

  for at, reference in @withdraws {
    found.push(Correction { field: "withdraws[{at}]", reference, becomes: :withdrawn })
  }

  found
}

data Receipt is Json { id: Int, lines: List<Claim> }

fn file_batch(by: Claimant, edit tx: Tx, new: NewBatch) -> Created<Receipt> {
  check_times(new)
  turn = by.take_turn(edit tx)
  agency_zone.check_before_filing(edit tx)
  check_references(edit tx, by, new.lines)
  vacated = corrections.apply(edit tx, turn, by, new.corrections())

  id = row.required(tx.execute_one<Int>("""
    insert into {turn.batches()} (provider_id, month, received_at)
    values ({by.provider_id}, {new.month}, {Clock.now()}) returning id
    """))
  add_claims(edit tx, turn, by, id, new.lines)
  added = turn.agency()
    .claim_days()
    .where("claim_id in (select c.id from {turn.claims()} c where c.batch_id = {id})")
  touched = settlement.touched_among(edit tx, added)
  check_room(edit tx, by, new.lines, Set.of(touched.map(place => place.day)).keys())
  settlement.settle(edit tx, turn, :batch, vacated + touched)
  Created(Receipt { id, lines: claims.in_batch(edit tx, by.viewer(), id) })
}

fn check_times(batch: NewBatch) {
  if batch.month.first_day() > local_time.today() { refuse("month", "that month hasn't begun") }

  now = Clock.now()
  for at, line in batch.lines {
    field = "lines[{at}].ends_at"
    if line.ends_at <= line.starts_at { refuse(field, "a visit has to end after it starts") }
    if line.ends_at - line.starts_at > 24h { refuse(field, "a visit lasts 24 hours at most") }
    if line.ends_at > now { refuse(field, "that visit isn't over yet") }
  }
}

fn refuse(field: Str, take why: error.Sentence) {
  fail error.with_field(error.bad_request(why), field)
}

// A reference is used just once, so a batch that's sent again is never paid again.
fn check_references(edit tx: Tx, by: Claimant, lines: [Line]) {
  references = lines.map(line => copy line.reference)
  var used = Set.of(
    tx.all<Text>("select reference from {by.viewer().claims()} where reference = any({references})")
  )
  for at, reference in references {
    if not used.add(reference) {
      reused = error.conflict("that reference has been used", code: "reference_used")
      fail error.with_field(reused, "lines[{at}].reference")
    }
  }
}

// Settlement can't cut a day into pieces, so a provider's lines for one have to fit in memory.
const max_lines_a_day = max_lines

fn check_room(edit tx: Tx, by: Claimant, lines: [Line], days: [Date]) {
  full = tx.one<Date>("""
    select day from {by.viewer().claim_days()} where day = any({days}::date[])
    group by day having count(*) > {max_lines_a_day} order by day limit 1
    """)
    else return

  region = settings.Given<Zone>.get()
  at = lines.find_where(line => {
    local_time.cut_at_midnight(region, line.starts_at, line.ends_at).any(part => part.0 == full)
  }) else panic("those are the lines' own days")

  crowded = error.conflict("too many claims stand on that day", code: "day_is_full")
  fail error.with_field(crowded, "lines[{at}].starts_at")
}

data NewClaim is Row { provider_id: Int, batch_id: Int, line: Line }
data FiledClaim is Row { id: Int, line: Line }

data NewDay is Row {
  claim_id: Int,
  day: Date,
  provider_id: Int,
  order_id: Int?,
  worker: Text,
  span: Span,
}

// Ids are given in the order of the lines, and decide which of two duplicates keeps their time.
fn add_claims(edit tx: Tx, turn: Turn, by: Claimant, batch_id: Int, lines: [Line]) {
  provider_id = by.provider_id
  _ = tx.insert_all(turn.claims(), lines.map(line => NewClaim { provider_id, batch_id, line }))

  named = lines.map(line => line.order_id)
  own_orders = Set.of(tx.all<Int>("select id from {by.viewer().orders()} where id = any({named})"))
  region = settings.Given<Zone>.get()
  var days = List<NewDay>()
  for filed in tx.all<FiledClaim>("select * from {turn.claims()} where batch_id = {batch_id}") {
    line = filed.line
    order_id = if own_orders.has(line.order_id) { some(line.order_id) } else { none }
    for (day, span) in local_time.cut_at_midnight(region, line.starts_at, line.ends_at) {
      days.push(NewDay {
        claim_id: filed.id,
        day,
        provider_id,
        order_id,
        worker: line.worker,
        span,
      })
    }
  }

  _ = tx.insert_all(turn.claim_days(), days)
}
