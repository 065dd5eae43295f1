// Starts the real server for the tests in src/tests/, beside a database of its own, on a simulated
// network and clock. The clock starts on 2027-03-01, just after 09:00.
import sql
import server/db { Schema }
import server/test_db

pub fn with_server(scene: fn()) { test_db.run(main, database.Migrations.steps, scene) }

// An early build had just this many migrations, the last of which is create_query.
const oldest_step_count = 15

// Starts the server on a database in which that build has saved `rows`.
pub fn after_upgrade(rows: sql.Sql, scene: fn()) {
  test_db.run(main, database.Migrations.steps[..oldest_step_count], inserts: [rows], scene)
}
