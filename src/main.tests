// These tests run the real server beside an empty database, on a simulated network and clock. The
// clock starts on 2027-03-01, just after 09:00.
import sql
import tasks
import server/db { Schema }
import server/scenarios { Reply, TestClient, anonymous, becomes_true, set_peer }
import server/test_db
import ./tests/helpers {
  accept, add_account, add_publisher, analyst, anns_sale, conflict, decide, decision, decline,
  exchanged, expect_refused, fields, item, tamper, ten_percent, three_orders, three_paid_orders,
  units_of,
}
import ./tests/random/season

with scenarios
with Keys, KeyChecks = helpers.fake_keys()

pub fn with_server(scene: fn()) { test_db.run(main, database.Migrations.steps, scene) }

// An early build had just this many migrations, the last of which is create_query.
const oldest_step_count = 15

// Starts the server on a database in which that build has saved `rows`.
pub fn after_upgrade(rows: sql.Sql, scene: fn()) {
  test_db.run(main, database.Migrations.steps[..oldest_step_count], inserts: [rows], scene)
}

// ## The rules as a whole

test "over a random season, statements and reports agree with a plain model" {
  set_time_limit(5m)
  seed = each(0..12)
  with_server(() => season.play(u64(seed)))
}

test "every true report is taken, in whatever order the reports arrive" {
  set_time_limit(5m)
  seed = each(0..6)
  with_server(() => season.play_stories(u64(seed), season.true_story))
}

test "every true report is taken, even if replacements share reports with other units" {
  set_time_limit(5m)
  seed = each(0..6)
  with_server(() => season.play_stories(u64(seed), season.tangled_story))
}

test "nothing is payable while the reports show that it's waiting, in whatever order they arrive" {
  set_time_limit(5m)
  seed = each(0..6)
  with_server(() => season.play_doubtful_stories(u64(seed)))
}

test "when reports arrive between closes, recoveries have the causes that a plain model gives" {
  set_time_limit(5m)
  seed = each(0..6)
  with_server(() => season.play_late_stories(u64(seed)))
}
