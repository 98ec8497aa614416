// Who may work for each provider. Coordinators keep these rosters, since a provider that could make
// up a worker could get round the check for overlapping visits.
import error
import json { Json }
import sql { Row }
import time { Date }
import server/db { Page, Tx }
import server/http { Staff }
import server/verbs { Verbs }
import ./access { Login, Viewer }
import ./api { Added, Name, Paging, WorkerNumber }
import ./rules/calendar { Day, Period }
import ./settlement

pub fn add_routes(edit router: http.Router<Login>) {
  router.query("GET /workers", list_workers)
  router.change("PUT /providers/:provider_id/workers/:worker", enroll_worker)
}

data Enrollment is Json, Row {
  provider_id: Int,
  worker: Text,
  name: Text,
  starts_on: Date,
  ends_on: Date?,
}

fn list_workers(viewer: Viewer, edit tx: Tx, paging: Paging) -> Page<Enrollment> {
  tx.page<Enrollment>(viewer.rosters(), "provider_id, worker", paging.page())
}

data NewEnrollment is Json { name: Name, starts_on: Day, ends_on: Day? = none }

fn enroll_worker(
  staff: Staff<Login>,
  edit tx: Tx,
  provider_id: Int,
  worker: WorkerNumber,
  new: NewEnrollment,
) {
  turn = access.take_turn(edit tx, staff)
  api.check_dates(new.starts_on, new.ends_on)
  _ = error.found(tx.find<Added>(turn.providers(), provider_id))
  before = tx.one<Period>(
    "select * from {turn.rosters()} where provider_id = {provider_id} and worker = {worker}"
  )

  tx.execute("""
    insert into {turn.rosters()} (provider_id, worker, name, starts_on, ends_on)
    values ({provider_id}, {worker}, {new.name}, {new.starts_on}, {new.ends_on})
    on conflict (provider_id, worker) do update
    set name = excluded.name, starts_on = excluded.starts_on, ends_on = excluded.ends_on
    """)

  after = Period { starts_on: new.starts_on, ends_on: new.ends_on }
  since = if before is some(period) {
    period.agrees_until(after) else return
  } else {
    after.starts_on
  }

  settlement.revisit(
    edit tx,
    turn,
    :roster,
    "provider_id = {provider_id} and worker = {worker}",
    since,
  )
}
