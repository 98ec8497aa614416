// Shows the lines that have been filed, each with what it now earns and why.
import error
import json { Json }
import sql { Row }
import server/db { Page, Tx }
import server/http
import server/row_ids { Id }
import server/verbs { Verbs }
import ./access { Claims, Login, Viewer }
import ./api { Paging }
import ./rules/verdict { Decision, Verdict }

pub fn add_routes(edit router: http.Router<Login>) {
  router.query("GET /claims", list_claims)
  router.query("GET /claims/:id", show_claim)
  router.query("GET /claims/:id/overlaps", list_overlaps)
}

pub type State = standing | replaced | withdrawn | voided
pub State is Json, Row

pub data Claim is Json {
  id: Id<Claims>,
  provider_id: Int,
  batch_id: Int,
  reference: Text,
  order_id: Int,
  worker: Text,
  starts_at: Moment,
  ends_at: Moment,
  replaces: Text?,
  state: State,
  void_reason: Text?,
  verdict: Verdict? = none,  // Only a standing claim has one.
}

Claim is Row { skip verdict }
pub Claim is row_ids.Searchable

data Filter is http.Query {
  batch_id: Int? = none,
  order_id: Int? = none,
  worker: Text? = none,
  reference: Text? = none,
}

fn list_claims(viewer: Viewer, edit tx: Tx, filter: Filter, paging: Paging) -> Page<Claim> {
  var rows = viewer.claims()
  if filter.batch_id is some(id) { rows = rows.where("batch_id = {id}") }
  if filter.order_id is some(id) { rows = rows.where("order_id = {id}") }
  if filter.worker is some(worker) { rows = rows.where("worker = {worker}") }
  if filter.reference is some(reference) { rows = rows.where("reference = {reference}") }
  page_of(edit tx, viewer, rows, paging)
}

// The other standing claims for the same worker at the same time.
fn list_overlaps(viewer: Viewer, edit tx: Tx, id: Int, paging: Paging) -> Page<Claim> {
  Claim { worker, starts_at, ends_at, .. } = error.found(tx.find<Claim>(viewer.claims(), id))
  rows = viewer.claims()
    .where("state = 'standing' and id <> {id}")
    .where("worker = {worker} and starts_at < {ends_at} and ends_at > {starts_at}")
  page_of(edit tx, viewer, rows, paging)
}

fn page_of(edit tx: Tx, viewer: Viewer, rows: sql.Rows<Claims>, paging: Paging) -> Page<Claim> {
  page = tx.page<Claim>(rows, "id", paging.page())
  Page { items: with_verdicts(edit tx, viewer, page.items), next: page.next }
}

fn show_claim(viewer: Viewer, edit tx: Tx, id: Int) -> Claim {
  found = error.found(tx.find<Claim>(viewer.claims(), id))
  with_verdicts(edit tx, viewer, [found])[0]
}

pub fn in_batch(edit tx: Tx, viewer: Viewer, batch_id: Int) -> List<Claim> {
  lines = tx.all<Claim>("select * from {viewer.claims()} where batch_id = {batch_id} order by id")
  with_verdicts(edit tx, viewer, lines)
}

data DecisionRow is Row { claim_id: Int, decision: Decision }

fn with_verdicts(edit tx: Tx, viewer: Viewer, take lines: List<Claim>) -> List<Claim> {
  ids = lines.map(line => line.id.value)
  decisions = tx.all<DecisionRow>("select * from {viewer.claim_days()} where claim_id = any({ids})")
    .group_by(row => row.claim_id)
  for edit line in lines {
    days = decisions.get(line.id.value) else continue
    line.verdict = Verdict(days.map(row => row.decision))
  }

  lines
}
