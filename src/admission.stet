// A writer waits for its turn with a database connection in hand (see `access.Turn`). So only a few
// are let that far, and the rest wait here, where they leave the connections to readers.
import error
import server/http
import server/slots
import ./access { Login }
import ./batches

const writers_at_once = 4

pub data FewWriters { longest_wait: Duration }

pub FewWriters is http.Order<Login> {
  fn answer(
    self,
    edit arrived: http.Arrived<Login>,
    steps: http.OrderSteps<Login>,
  ) -> http.Response {
    route = arrived.require_route()

    // The account routes take no turn, and a token may have to be revoked in a hurry.
    if not route.writes or arrived.pattern(route).starts_with("/accounts") {
      return arrived.run(steps, route)
    }

    // Someone who sends slowly mustn't hold a place meanwhile.
    arrived.require_caller()
    arrived.read_body(steps, batches.max_body)
    slots.run_when_free(
      "writers",
      () => writers_at_once,
      @longest_wait,
      () => arrived.run(steps, route),
    ) else fail error.new(503, code: "busy")
  }
}
