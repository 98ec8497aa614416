import keys
import server/scenarios
import ./scene { add_contractor, add_order, test_keys, visit, with_server }

with scenarios
with Keys, keys.KeyChecks = test_keys()

fn expect_refusal(process: scenarios.HostProcess, given: Str, kept: Str) {
  expect process.wait_for_exit(5s) == 2
  expect process.stderr().contains(given) and process.stderr().contains(kept)
}

test "the time zone can change only until a claim is filed" {
  with_server(() => {
    scenarios.start(["TIME_ZONE=America/Denver"])
    scenarios.start(["TIME_ZONE=America/Chicago"])
    acme = add_contractor("Acme")
    acme.file([visit("a", add_order(acme, "Ada"), "01T23:30", 60)])
    as_filed = acme.client.get("/claims/1").body

    scenarios.kill()
    moved = scenarios.start_command("TIME_ZONE=America/Denver")
    expect_refusal(moved, "America/Denver", "America/Chicago")
    scenarios.start(["TIME_ZONE=America/Chicago"])
    expect acme.client.get("/claims/1").body == as_filed
  })
}
