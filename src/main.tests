import keys
import server/scenarios
import server/test_db
import ./scene { add, add_contractor, admin, test_keys, visit, with_server }
import ./trial { Trial }

with scenarios
with Keys, keys.KeyChecks = test_keys()

// The server settles only what a change can reach, and the model has never heard of a claim that
// was corrected.
test "after any changes, everyone is paid as if it had all been worked out afresh" {
  set_time_limit(10m)
  seed = u64(each(0..16))
  with_server(() => {
    var run = Trial(seed)
    with db.Pool = db.new_pool(), Db = test_db.of_scene() {
      for _ in 0..50 {
        run.take_step()
        expect run.world.pay() == db.all<Text>("""
          select concat_ws(' ', order_id - 1, day - '2027-02-01', (sum(amount) * 100)::int)
          from claim_day group by order_id, day having sum(paid_minutes) > 0 order by order_id, day
          """)
      }
    }
  })
}
