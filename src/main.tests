import keys
import server/scenarios
import server/test_db
import ./scene { test_keys, with_server }

with scenarios
with Keys, keys.KeyChecks = test_keys()

test "a load balancer needs no token to ask whether the server is up" {
  with_server(() => { expect scenarios.anonymous().get("/healthz").status() == 200 })
}

test "the server won't start with an admin's token of under 16 bytes"
    with Keys, keys.KeyChecks = test_keys("fifteen letters") {
  test_db.run(main, [], autostart: false, () => {
    refused = scenarios.start_command("TIME_ZONE=America/Chicago")
    expect refused.wait_for_exit(5s) == 2 and refused.stderr().contains("ADMIN_TOKEN")
    expect refused.stderr().contains("under 16 bytes")
  })
}
