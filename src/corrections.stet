// Ends the claims that a batch replaces or withdraws, or that a coordinator voids. They stay on
// record, but hold no time and earn nothing, so everyone is paid as if they had never been sent.
import error
import json { Json }
import sql { Row }
import server/db { Tx }
import server/http { Staff }
import server/verbs { Verbs }
import ./access { Claimant, Login, Turn }
import ./api { ShortText }
import ./claims { State }
import ./settlement { Touched }

pub fn add_routes(edit router: http.Router<Login>) {
  router.change("POST /claims/:id/void", void_claim)
}

// `field` is where the batch names this claim, for an error.
pub data Correction { field: Text, reference: Text, becomes: State }

data Original is Row { id: Int, reference: Text, state: State }

// Returns what has to be settled again.
pub fn apply(edit tx: Tx, turn: Turn, by: Claimant, corrections: [Correction]) -> List<Touched> {
  references = corrections.map(correction => copy correction.reference)
  found =
    tx.all<Original>("select * from {by.viewer().claims()} where reference = any({references})")
  originals = Map.of(found, original => (copy original.reference, copy original))

  // Several lines of one batch may replace the same claim, as when a visit is split.
  var ended = Map<Int, State>()
  for correction in corrections {
    original = originals.get(correction.reference)
      else fail correction.refused("no earlier batch has that reference", "unknown_claim")
    becomes = ended.get_or_insert(original.id, correction.becomes)
    if original.state != :standing or becomes != correction.becomes {
      fail correction.refused(
        "that claim is already replaced, withdrawn or voided",
        "already_corrected",
      )
    }
  }

  for state in [State.replaced, State.withdrawn] {
    ids = ended.keys().filter(id => ended.get(id) == state)
    tx.execute("update {turn.claims()} set state = {state} where id = any({ids})")
  }

  settlement.remove_claims(edit tx, turn, :batch, ended.keys())
}

fn Correction.refused(self, take why: error.Sentence, code: error.Sentence) -> error.Error {
  error.with_field(error.conflict(why, code), @field)
}

data Void is Json { reason: ShortText }

// If the claim was a correction, the one that it replaced stays replaced.
fn void_claim(staff: Staff<Login>, edit tx: Tx, id: Int, given: Void) {
  turn = access.take_turn(edit tx, staff)
  if error.found(tx.find<Original>(turn.claims(), id)).state != :standing {
    fail error.conflict("that claim no longer stands", code: "already_corrected")
  }

  tx.must_change(
    "update {turn.claims()} set state = {State.voided}, void_reason = {given.reason} where id = {id}"
  )
  vacated = settlement.remove_claims(edit tx, turn, :void, [id])
  settlement.settle(edit tx, turn, :void, vacated)
}
