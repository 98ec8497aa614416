// Shapes that many routes share.
import error
import json { Json }
import sql { Row }
import time { Date }
import server/db { Tx }
import server/owned

// A name, an address, a reason or a note.
pub type ShortText = Text
  where not it.is_blank() and it.char_count() <= 200, "must be 1 to 200 characters"

pub type Service = housekeeping | meals | errands
pub Service is Json, Row

pub type AlertKind = no_show | no_answer
pub AlertKind is Json, Row

pub type AlertState = open | upheld | dismissed
pub AlertState is Json, Row

// The agency's number for a person, whoever employs them. It has just one spelling, so that "w-1"
// can't pass for someone other than "W1".
pub type WorkerNumber = Text
  where 1 <= it.size <= 32 and it.bytes.all(c => c is 'A'..='Z' | '0'..='9'),
    "must be 1 to 32 capital letters and digits"

// The reply to a request that adds a row.
pub data Added is Json, Row { id: Int }

data RowId is Row { id: Int }

// Fails with 404 unless one of these rows has this id.
pub fn check_exists(edit tx: Tx, rows: any sql.Readable, id: Int) {
  _ = error.found(tx.find<RowId>(rows, id))
}

// Reads a list's `after` and `limit` from the query string.
pub type Paging = owned.Wanted<500>

pub fn check_dates(starts_on: Date, ends_on: Date?) {
  if ends_on is some(last) and last < starts_on {
    fail error.with_field(error.bad_request("it can't end before it starts"), "ends_on")
  }
}
