// Who is calling, and which rows they may reach. A statement can only name a table through one of
// these functions, so a handler can't forget the caller's condition, or write out of turn.
import error
import json { Json }
import keys
import sql { Row }
import time { Date }
import server/auth
import server/db { Tx }
import server/http { SignedIn, Staff }
import server/row
import server/row_ids { Id }
import server/tables
import server/verbs
import ./api { AlertKind, AlertState }
import ./rules/calendar { Period }

// ## Signing in

// In order of rank, since the library knows a role by its number.
pub type Role = provider | coordinator | admin

// An account with no provider is a coordinator's.
type Account is Row { id: Int, provider_id: Int?, token_hash: List<u8>? }

// The caller's account, as it was when they signed in. The admin has none.
pub type Login { account: Account? }

fn Login.name(self) -> Text {
  if @account is some(account) { "{account.id}" } else { "admin" }
}

// Returns none for the agency's own staff.
fn Login.provider_id(self) -> Int? { (try @account).provider_id }

// The admin's token is a setting. Every other is stored, as its hash.
pub fn sign_in(request: http.SignInRequest, admin_token: keys.Key) -> auth.SignIn<Login> {
  proof = auth.verify_key("ADMIN_TOKEN", request.bearer(), admin_token) catch e {
    return auth.key_unavailable(e)
  }

  if proof is not none {
    return auth.by_proof_lookup_with_id(
      proof,
      _ => :found(Login { account: none }, Int(Role.admin)),
      login => login.name(),
    )
  }

  auth.by_hash_with_id(
    request.bearer(),
    hash => {
      account = Accounts.whole().find_by_token<Account>("token_hash", hash) else return :unknown
      role: Role = if account.provider_id is none { :coordinator } else { :provider }
      :found(Login { account }, Int(role))
    },
    login => login.name(),
  )
}

// ## Callers

pub type Admin = verbs.HasRole<Login, 2>
expect Int(Role.admin) == 2

// Someone who reads. A provider sees its own rows, and the agency (none) sees everyone's.
pub check Viewer { provider_id: Int? }

pub Viewer is verbs.Caller<Login> {
  checks = []
  may_write = false

  fn admit(take by: SignedIn<Login>, _given: (), edit _tx: Tx) -> Viewer {
    Viewer { provider_id: by.id.provider_id() }
  }
}

pub fn agency(_: Staff<Login>) -> Viewer { Viewer { provider_id: none } }

// The right to write. One provider's claim can change another's pay, so all writers take turns on
// one lock, which is held until the commit. Readers never wait for it.
pub check Turn {}

// This can't be part of `admit`, which also runs read-only, ahead of a large body.
fn wait_for_turn(edit tx: Tx, login: Login) -> Turn {
  _ = row.required(tx.one<Int>("select id from {Turns.rows()} for update"))

  // The token may have ended during the wait. From here on, ending it waits for this commit.
  if login.account is some(account) {
    _ = tx.one<Int>("""
      select id from {Accounts.rows()}
      where id = {account.id} and token_hash = {account.token_hash} for share
      """)
      else fail error.new(401, code: "token_ended")
  }

  Turn {}
}

pub fn take_turn(edit tx: Tx, staff: Staff<Login>) -> Turn { wait_for_turn(edit tx, staff.id) }

// A writer works from everyone's rows, and has to keep other providers' out of its reply.
pub fn Turn.agency(self) -> Viewer { Viewer { provider_id: none } }

// A provider that's filing claims. The agency's staff can't do that for it.
pub check Claimant { pub provider_id: Int, login: Login }

pub Claimant is verbs.Caller<Login> {
  checks = ["provider"]

  fn admit(take by: SignedIn<Login>, _given: (), edit _tx: Tx) -> Claimant {
    provider_id = by.id.provider_id() else fail error.forbidden("only a provider files claims")
    Claimant { provider_id, login: by.id }
  }
}

pub fn Claimant.take_turn(self, edit tx: Tx) -> Turn { wait_for_turn(edit tx, @login) }
pub fn Claimant.viewer(self) -> Viewer { Viewer { provider_id: @provider_id } }

// Someone who raises an alert, which both a provider and the agency may do.
pub check Reporter { login: Login }

pub Reporter is verbs.Caller<Login> {
  checks = []

  fn admit(take by: SignedIn<Login>, _given: (), edit _tx: Tx) -> Reporter {
    Reporter { login: by.id }
  }
}

pub fn Reporter.take_turn(self, edit tx: Tx) -> Turn { wait_for_turn(edit tx, @login) }
pub fn Reporter.viewer(self) -> Viewer { Viewer { provider_id: @login.provider_id() } }
pub fn Reporter.is_provider(self) -> Bool { @login.provider_id() is not none }

pub fn Reporter.require_agency(self) {
  if @is_provider() { fail error.forbidden("only a coordinator reports that") }
}

// ## Tables

pub type Table<T> = sql.Writable<T, sql.Everyone>

// Narrows a table that has a provider_id to the rows that this viewer may see.
fn Viewer.own<T: sql.Named>(self, table: Table<T>) -> sql.Rows<T> {
  rows = table.read_only()
  if @provider_id is some(id) { rows.where("provider_id = {id}") } else { rows }
}

type Turns {}
Turns is tables.Shared { name = "turn" }

pub type AgencyZone {}
AgencyZone is tables.Shared { name = "agency_zone" }

// Its one row is also set at startup, when there's no caller, and has its own lock.
pub fn agency_zone() -> Table<AgencyZone> { AgencyZone.rows() }

pub type Accounts {}

Accounts is tables.Shared {
  name = "account"
  fixed = ["provider_id"]
}

pub fn accounts(_: Admin) -> Table<Accounts> { Accounts.rows() }

pub type Providers {}
Providers is tables.Shared { name = "provider" }

pub fn providers(_: Admin) -> sql.Rows<Providers> { Providers.rows().read_only() }
pub fn Turn.providers(self) -> Table<Providers> { Providers.rows() }

pub fn Viewer.providers(self) -> sql.Rows<Providers> {
  rows = Providers.rows().read_only()
  if @provider_id is some(id) { rows.where("id = {id}") } else { rows }
}

pub type Contracts {}
Contracts is tables.Shared { name = "contract" }

pub fn Turn.contracts(self) -> Table<Contracts> { Contracts.rows() }

pub fn Viewer.contracts(self) -> sql.Rows<Contracts> { @own(Contracts.rows()) }

pub type Rosters {}
Rosters is tables.Shared { name = "roster" }

pub fn Turn.rosters(self) -> Table<Rosters> { Rosters.rows() }

pub fn Viewer.rosters(self) -> sql.Rows<Rosters> { @own(Rosters.rows()) }

pub type Orders {}
Orders is tables.Shared { name = "service_order" }

pub fn Turn.orders(self) -> Table<Orders> { Orders.rows() }

pub fn Viewer.orders(self) -> sql.Rows<Orders> { @own(Orders.rows()) }

pub type Amounts {}
Amounts is tables.Shared { name = "order_amount" }

pub fn Turn.amounts(self) -> Table<Amounts> { Amounts.rows() }

pub fn Viewer.amounts(self) -> sql.Rows<Amounts> {
  Amounts.rows().read_only().where("order_id in (select o.id from {@orders()} o)")
}

pub type Residents {}
Residents is tables.Shared { name = "resident" }

pub fn residents(_: Staff<Login>) -> sql.Rows<Residents> { Residents.rows().read_only() }
pub fn Turn.residents(self) -> Table<Residents> { Residents.rows() }

// Whom each order is for. A provider only needs the address until the order's last day.
pub data OrderResident is Row { order_id: Int, id: Int, name: Text, address: Text? }

pub fn Viewer.order_residents(self, today: Date) -> sql.Rows<OrderResident> {
  is_agency = @provider_id is none
  """
    select o.id as order_id, r.id, r.name,
      case when {is_agency} or o.ends_on is null or o.ends_on >= {today} then r.address end as address
    from {@orders()} o join {Residents.rows()} r on r.id = o.resident_id
    """
}

pub type Pauses {}
Pauses is tables.Shared { name = "pause" }

pub fn pauses(_: Staff<Login>) -> sql.Rows<Pauses> { Pauses.rows().read_only() }
pub fn Turn.pauses(self) -> Table<Pauses> { Pauses.rows() }

// When each order is paused. This leaves out why, which is often about the resident's health.
pub data OrderPause is Row { order_id: Int, period: Period }

// A provider gets just the part within the order's dates, since the rest says when a home is empty.
// The agency gets whole pauses.
pub fn Viewer.pauses_cut_for_providers(self) -> sql.Rows<OrderPause> {
  @pauses_on_orders(is_whole: @provider_id is none)
}

// Every order's, as its own provider sees them.
pub fn Turn.pauses_cut_to_orders(self) -> sql.Rows<OrderPause> {
  @agency().pauses_on_orders(is_whole: false)
}

// `least` skips a null, so the part has no end only if neither the pause nor the order has one.
fn Viewer.pauses_on_orders(self, is_whole: Bool) -> sql.Rows<OrderPause> {
  """
    select o.id as order_id,
      case when {is_whole} then p.starts_on else greatest(p.starts_on, o.starts_on) end
        as starts_on,
      case when {is_whole} then p.ends_on else least(p.ends_on, o.ends_on) end as ends_on
    from {@orders()} o join {Pauses.rows()} p on p.resident_id = o.resident_id
    where (p.service is null or p.service = o.service)
      and daterange(p.starts_on, p.ends_on, '[]') && daterange(o.starts_on, o.ends_on, '[]')
    """
}

pub type Alerts {}

Alerts is tables.Shared {
  name = "alert"
  fixed = ["provider_id", "order_id", "is_from_provider"]
}

pub Alerts is row_ids.Table {
  Key = Int
  fn column() -> row_ids.Column { Alerts.whole().ids_in("id") }
}

pub fn Turn.alerts(self) -> Table<Alerts> { Alerts.rows() }

// An alert as a viewer sees it. A provider gets none of the notes that coordinators wrote.
pub data Alert is Json, Row {
  id: Id<Alerts>,
  order_id: Int,
  day: Date,
  kind: AlertKind,
  state: AlertState,
  note: Text?,
  outcome_note: Text?,
}

pub Alert is row_ids.Searchable

pub fn Viewer.alerts(self) -> sql.Rows<Alert> {
  is_agency = @provider_id is none
  """
    select a.id, a.order_id, a.day, a.kind, a.state,
      case when {is_agency} or a.is_from_provider then a.note end as note,
      case when {is_agency} then a.outcome_note end as outcome_note
    from {@own(Alerts.rows())} a
    """
}

pub type Batches {}
Batches is tables.Shared { name = "batch" }

pub fn Turn.batches(self) -> Table<Batches> { Batches.rows() }

pub fn Viewer.batches(self) -> sql.Rows<Batches> { @own(Batches.rows()) }

pub type Claims {}
Claims is tables.Shared { name = "claim" }

pub Claims is row_ids.Table {
  Key = Int
  fn column() -> row_ids.Column { Claims.whole().ids_in("id") }
}

pub fn Turn.claims(self) -> Table<Claims> { Claims.rows() }

pub fn Viewer.claims(self) -> sql.Rows<Claims> { @own(Claims.rows()) }

pub fn has_any_claim(edit tx: Tx) -> Bool {
  tx.one<Int>("select id from {Claims.rows()} limit 1") is not none
}

pub type ClaimDays {}
ClaimDays is tables.Shared { name = "claim_day" }

pub fn Turn.claim_days(self) -> Table<ClaimDays> { ClaimDays.rows() }

pub fn Viewer.claim_days(self) -> sql.Rows<ClaimDays> { @own(ClaimDays.rows()) }

pub type Ledger {}
Ledger is tables.Shared { name = "ledger" }

pub fn Turn.ledger(self) -> Table<Ledger> { Ledger.rows() }

pub fn Viewer.ledger(self) -> sql.Rows<Ledger> { @own(Ledger.rows()) }
