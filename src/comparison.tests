// Compares the server with the model after each step of a random history. These tests differ only
// in the histories that they draw.
import keys
import server/db
import server/scenarios
import server/test_db
import ./model { World }
import ./replies
import ./scene { test_keys, verdicts_shown, with_server }
import ./trial { Trial }

with scenarios
with Keys, keys.KeyChecks = test_keys()
with db.Pool = db.new_pool(), db.Db = test_db.of_scene()

fn expect_server_to_match(world: World) {
  books = world.reckon()
  expect books.verdicts == verdicts_shown()
  expect books.day_totals == replies.day_totals_stored()
  expect world.shortfalls(books) == replies.shortfalls_shown()
  expect world.takeovers(books) == replies.takeovers_shown()
  expect world.follow_ups() == replies.follow_ups_shown()
}

// The server settles only what a change can reach, and the model has never heard of a claim that
// was corrected or voided, and takes no notice of a dismissed alert.
test "after any changes, the pay and the reports are as if it had all been worked out afresh" {
  set_time_limit(10m)
  seed = u64(each(0..32))
  with_server(() => {
    var run = Trial(seed)
    while not run.is_over() {
      run.take_step()
      expect_server_to_match(run.world)
    }
  })
}

// Nothing is claimed, so an order is listed only for its no-shows at first, and then for its missed
// weeks, less those with a locked door.
test "after any alerts, the reports are as the model has them" {
  set_time_limit(10m)
  seed = u64(each(0..8))
  with_server(() => {
    var run = Trial(seed)
    for _ in 0..3 {
      for _ in 0..60 {
        run.take_alert_step()
        expect_server_to_match(run.world)
      }

      run.wait()
    }
  })
}

test "whichever claimed days had a locked door, the reports count just the help that was given" {
  set_time_limit(10m)
  seed = u64(each(0..6))
  with_server(() => {
    var run = Trial(seed)
    for _ in 0..60 {
      run.take_door_step()
      expect_server_to_match(run.world)
    }
  })
}

test "however short the orders are, the reports are as the model has them as the months pass" {
  set_time_limit(10m)
  seed = u64(each(0..4))
  with_server(() => {
    var run = Trial(seed)
    for _ in 0..20 { run.add_short_order() }
    for _ in 0..6 {
      for _ in 0..12 {
        expect_server_to_match(run.world)
        run.take_door_step()
      }

      run.wait()
    }
  })
}
