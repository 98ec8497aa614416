// Keeps all claims in one time zone. Their days are fixed when they're filed, so under a second
// zone the pieces of one visit could fall on different days, and each be rounded.
import error
import settings
import sql
import zone { Zone }
import server/config
import server/db { Tx }
import server/row
import ./access

pub fn check_at_startup(name: Str) {
  kept = db.transaction(tx => adopt(edit tx, name))
  if kept != name {
    fail config.invalid("TIME_ZONE", "it's {name}, but claims have been filed under {kept}")
  }
}

// Before the first claim, copies of the server can start under different zones.
pub fn check_before_filing(edit tx: Tx) {
  region = settings.Given<Zone>.get()
  name = region.name() else panic("the zone was loaded by its name")
  kept = adopt(edit tx, name)
  if kept != name {
    fail error.new(503, "claims were filed under another TIME_ZONE", code: "wrong_time_zone")
  }
}

// Stores this zone, unless claims have been filed under another, and returns the one that's stored.
// That can't change again until the commit.
fn adopt(edit tx: Tx, name: Str) -> Text {
  stored = access.agency_zone()

  // A shared lock lets a copy start while another is filing a batch.
  if tx.one<Int>("select 1 from {stored} where name = {name} for share") is not none { return name }

  before = row.required(tx.one<StoredZone>("select name from {stored} for update"))
  if before.name is some(kept) and access.has_any_claim(edit tx) { return kept }
  tx.must_change("update {stored} set name = {name}")
  name
}

// It has no name until a server first starts on it.
data StoredZone is sql.Row { name: Text? }
