import error
import keys
import server/scenarios
import server/test_db
import ./scene { add_contractor, add_order, test_keys, visit, with_server }

with scenarios
with Keys, keys.KeyChecks = test_keys()

test "the database itself refuses to count a worker's minute twice" {
  with_server(() => {
    acme = add_contractor("Acme")
    (ada, ben) = (add_order(acme, "Ada"), add_order(acme, "Ben"))
    acme.file([visit("a", ada, "01T09:00", 60), visit("b", ben, "01T09:30", 60)])

    with db.Pool = db.new_pool(), db.Db = test_db.of_scene() {
      expect db.all<Text>("select amount from claim_day order by claim_id") == ["24.00", "12.00"]
      expect db.execute(
        "update claim_day set worked = multirange(int8range(start_minute, end_minute))"
      ) fails error.Error { status: 409, .. }
    }
  })
}
