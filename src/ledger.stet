// What the agency owes each provider. Every change in a claim's pay adds an entry, and none is ever
// altered. So a month's statement is final once that month's last change has been saved, and a
// later correction shows on a later statement.
import error
import json { Json }
import sql { Row }
import time { YearMonth }
import server/db { Page, Tx }
import server/http
import server/verbs { Verbs }
import ./access { Login, Turn, Viewer }
import ./api { Added, Paging }
import ./local_time
import ./rules/tariff { Usd }

pub fn add_routes(edit router: http.Router<Login>) {
  router.query("GET /ledger", list_entries)
  router.query("GET /providers/:provider_id/statements", list_statements)
}

// The kind of change that moved the pay. It's `overlap` if the change was to another order, which
// took or freed the worker's time. That may be another provider's, so no more is said.
pub type Cause = batch | pause | order | contract | roster | overlap | void | alert
pub Cause is Json, Row

pub data Change is Row { provider_id: Int, claim_id: Int, amount: Usd, cause: Cause }
data NewEntry is Row { change: Change, posted_at: Moment, month: YearMonth }

pub fn post(edit tx: Tx, turn: Turn, changes: [Change]) {
  (posted_at, month) = (Clock.now(), local_time.today().year_month())
  entries = changes
    .filter(change => change.amount != 0)
    .map(change => NewEntry { change, posted_at, month })
  _ = tx.insert_all(turn.ledger(), entries)
}

data Entry is Json, Row {
  id: Int,
  provider_id: Int,
  claim_id: Int,
  amount: Usd,
  cause: Cause,
  posted_at: Moment,
  month: YearMonth,
}

data Filter is http.Query {
  provider_id: Int? = none,
  claim_id: Int? = none,
  month: YearMonth? = none,
}

fn list_entries(viewer: Viewer, edit tx: Tx, filter: Filter, paging: Paging) -> Page<Entry> {
  var rows = viewer.ledger()
  if filter.provider_id is some(id) { rows = rows.where("provider_id = {id}") }
  if filter.claim_id is some(id) { rows = rows.where("claim_id = {id}") }
  if filter.month is some(month) { rows = rows.where("month = {month}") }
  tx.page<Entry>(rows, "id", paging.page())
}

// `owed` is negative if the provider has to pay money back.
data Statement is Json, Row { month: YearMonth, earned: Usd, taken_back: Usd, owed: Usd }

fn list_statements(
  viewer: Viewer,
  edit tx: Tx,
  provider_id: Int,
  paging: Paging,
) -> Page<Statement> {
  api.check_exists(edit tx, viewer.providers(), provider_id)
  rows: sql.Rows<Statement> = """
    select month, sum(greatest(amount, 0)) as earned, sum(greatest(-amount, 0)) as taken_back,
      sum(amount) as owed
    from {viewer.ledger()} where provider_id = {provider_id} group by month
    """
  tx.page<Statement>(rows, "month", paging.page())
}
