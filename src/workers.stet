// Who may work for each provider. Coordinators keep these rosters, since a provider that could make
// up a worker could get round the check for overlapping visits.
import json { Json }
import sql { Row }
import time { Date }
import server/db { Page, Tx }
import server/http { Staff }
import server/verbs { Verbs }
import ./access { Login, Rosters, Table, Turn, Viewer }
import ./api { Added, Paging, ShortText, WorkerNumber }
import ./rules/calendar { Day, Period }
import ./settlement

pub fn add_routes(edit router: http.Router<Login>) {
  router.query("GET /workers", list_workers)
  router.change("PUT /providers/:provider_id/workers/:worker", enroll_worker)
  router.change("DELETE /providers/:provider_id/workers/:worker/periods/:starts_on", remove_period)
}

// One period of a worker's time with a provider.
data Enrollment is Json, Row {
  provider_id: Int,
  worker: Text,
  name: Text,
  starts_on: Date,
  ends_on: Date?,
}

fn list_workers(viewer: Viewer, edit tx: Tx, paging: Paging) -> Page<Enrollment> {
  tx.page<Enrollment>(viewer.rosters(), "provider_id, worker, starts_on", paging.page())
}

data NewEnrollment is Json { name: ShortText, starts_on: Day, ends_on: Day? = none }

fn enroll_worker(
  staff: Staff<Login>,
  edit tx: Tx,
  provider_id: Int,
  worker: WorkerNumber,
  new: NewEnrollment,
) {
  turn = access.take_turn(edit tx, staff)
  api.check_dates(new.starts_on, new.ends_on)
  api.check_exists(edit tx, turn.providers(), provider_id)

  periods = periods_of(turn, provider_id, worker)
  replaced = tx.execute_all<Period>("""
    delete from {periods}
    where daterange(starts_on, ends_on, '[]') && daterange({new.starts_on}, {new.ends_on}, '[]')
    returning starts_on, ends_on
    """)
  tx.execute("update {periods} set name = {new.name} where name <> {new.name}")
  tx.execute("""
    insert into {turn.rosters()} (provider_id, worker, name, starts_on, ends_on)
    values ({provider_id}, {worker}, {new.name}, {new.starts_on}, {new.ends_on})
    """)

  added = Period { starts_on: new.starts_on, ends_on: new.ends_on }
  since = if replaced.is_empty() {
    added.starts_on
  } else {
    replaced.filter_map(period => period.agrees_until(added)).min() else return
  }

  revisit(edit tx, turn, provider_id, worker, since)
}

fn remove_period(
  staff: Staff<Login>,
  edit tx: Tx,
  provider_id: Int,
  worker: WorkerNumber,
  starts_on: Day,
) {
  turn = access.take_turn(edit tx, staff)
  periods = periods_of(turn, provider_id, worker)
  tx.must_change("delete from {periods} where starts_on = {starts_on}")
  revisit(edit tx, turn, provider_id, worker, starts_on)
}

fn periods_of(turn: Turn, provider_id: Int, worker: Str) -> Table<Rosters> {
  turn.rosters().where("provider_id = {provider_id} and worker = {worker}")
}

fn revisit(edit tx: Tx, turn: Turn, provider_id: Int, worker: Str, since: Date) {
  settlement.revisit(
    edit tx,
    turn,
    :roster,
    "provider_id = {provider_id} and worker = {worker}",
    since,
  )
}
