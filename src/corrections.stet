// Ends the claims that a batch replaces or withdraws. They stay on record, but hold no time and
// earn nothing, so everyone is paid as if they had never been sent.
import error
import sql { Row }
import server/db { Tx }
import ./access { Claimant, Turn }
import ./claims { State }
import ./settlement { Touched }

// `field` is where the batch names this claim, for an error.
pub data Correction { field: Text, reference: Text, becomes: State }

data Original is Row { id: Int, reference: Text, state: State }

// Returns what has to be settled again.
pub fn apply(edit tx: Tx, turn: Turn, by: Claimant, corrections: [Correction]) -> List<Touched> {
  references = corrections.map(correction => copy correction.reference)
  found =
    tx.all<Original>("select * from {by.viewer().claims()} where reference = any({references})")
  originals = Map.of(found, original => (copy original.reference, copy original))

  // Several lines of one batch may replace the same claim, as when a visit is split.
  var ended = Map<Int, State>()
  for correction in corrections {
    original = originals.get(correction.reference)
      else fail correction.refused("no earlier batch has that reference", "unknown_claim")
    becomes = ended.get_or_insert(original.id, correction.becomes)
    if original.state != :standing or becomes != correction.becomes {
      fail correction.refused("that claim is already replaced or withdrawn", "already_corrected")
    }
  }

  for state in [State.replaced, State.withdrawn] {
    ids = ended.keys().filter(id => ended.get(id) == state)
    tx.execute("update {turn.claims()} set state = {state} where id = any({ids})")
  }

  settlement.remove_claims(edit tx, turn, ended.keys())
}

fn Correction.refused(self, take why: error.Sentence, code: error.Sentence) -> error.Error {
  error.with_field(error.conflict(why, code), @field)
}
