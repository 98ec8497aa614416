import keys
import net
import random
import tasks
import server/db { Schema }
import server/scenarios
import server/test_db
import ./database
import ./main
import ./scene { add_contractor, add_order, test_keys, visit, with_server }

with scenarios
with Keys, keys.KeyChecks = test_keys()

fn expect_refusal(process: scenarios.HostProcess, given: Str, kept: Str) {
  expect process.wait_for_exit(5s) == 2
  expect process.stderr().contains(given) and process.stderr().contains(kept)
}

test "the time zone can change only until a claim is filed" {
  with_server(() => {
    scenarios.start(["TIME_ZONE=America/Denver"])
    scenarios.start(["TIME_ZONE=America/Chicago"])
    acme = add_contractor("Acme")
    acme.file([visit("a", add_order(acme, "Ada"), "2027-02-01T23:30", 60)])
    as_filed = acme.client.get("/claims/1").body

    scenarios.kill()
    moved = scenarios.start_command("TIME_ZONE=America/Denver")
    expect_refusal(moved, "America/Denver", "America/Chicago")
    scenarios.start(["TIME_ZONE=America/Chicago"])
    expect acme.client.get("/claims/1").body == as_filed
  })
}

// The last is another name for the first.
const zones: List<Text> = ["America/Chicago", "America/Denver", "UTC", "US/Central"]

test "however copies of the server are started, all claims are filed in one time zone" {
  var dice = random.new(u64(each(0..12)))
  with_server(() => {
    acme = add_contractor("Acme")
    ada = add_order(acme, "Ada")

    // These are the zones of the copies on ports 8090 and down.
    var running: List<Text> = [zones[0]], kept: Text? = none
    for step in 0..10 {
      if dice.below(2) == 0 {
        name = zones[dice.below(zones.size)]
        process = scenarios.start_command("TIME_ZONE={name} PORT={8090 - running.size}")
        if kept is some(first) and first != name {
          expect_refusal(process, name, first)
        } else {
          expect process.wait_for_exit(5s) is none
          running.push(name)
        }

        continue
      }

      at = dice.below(running.size)
      listening_on = net.Port.of(8090 - at) else panic("that's a port")
      sender = scene.Provider { ..acme, client: acme.client.with_port(listening_on) }
      line = visit("{step}", ada, "2027-02-01T23:30", 60)
      if kept is some(first) and first != running[at] {
        expect sender.send([line]).status() == 503
      } else if dice.below(3) == 0 {
        sender.file([])
      } else {
        // A claim fixes the zone even once it no longer stands.
        sender.file([line])
        sender.file([], withdraws: ["{step}"])
        kept = running[at]
      }

      expect acme.verdicts().is_empty()
    }
  })
}

test "of two copies in different zones that get their first batches at once, just one files" {
  with_server(() => {
    acme = add_contractor("Acme")
    ada = add_order(acme, "Ada")
    expect scenarios.start_command("TIME_ZONE=UTC PORT=8089").wait_for_exit(5s) is none
    senders = [copy acme, scene.Provider { ..acme, client: acme.client.with_port(8089) }]
    statuses =
      tasks.map_index(2, i => senders[i].send([visit("{i}", ada, "2027-02-01T23:30", 60)]).status())
    expect statuses.sorted() == [201, 503]
  })
}

// How many of the migrations come before "add_roster_periods", and so before zones were stored.
const steps_before_roster_periods = 19

test "a database from before zones were stored takes the zone of its next start" {
  steps = database.Migrations.steps
  old_rows: Sql = """
    insert into provider (name) values ('Acme');
    insert into roster values (1, 'W1', 'Wanda', '2026-01-01', null);
    insert into batch values (1, 1, '2027-02', now());
    insert into claim values (1, 1, 1, 'a', 1, 'W1', '2027-02-01 09:00Z', '2027-02-01 10:00Z', null, 'withdrawn')
    """
  test_db.run(
    main.main,
    steps[..steps_before_roster_periods],
    settings: ["TIME_ZONE=America/Denver"],
    inserts: [old_rows],
    () => {
      expect scene.admin().get("/claims/1").text_at("state") == "withdrawn"
      expect scene.admin().get("/workers").text_at("items.0.name") == "Wanda"
      scenarios.kill()
      expect_refusal(scenarios.start_command("TIME_ZONE=UTC"), "UTC", "America/Denver")
    },
  )
}
