// Starts the real server beside an empty database, on a simulated network and clock.
//
// The tests that do so are called scenes, and src/scenes has a file of them for each subject. They
// share the requests in calls.tests, the plants in plants.tests and the readers in replies.tests.
import sql
import server/db { Schema }
import server/test_db

pub fn with_server(scene: fn()) { test_db.run(main, database.Migrations.steps, scene) }

// The server starts on a database that has run its first `steps` migrations, and then `inserts`.
pub fn with_upgraded_server(steps: Size, inserts: [Sql], scene: fn()) {
  test_db.run(main, database.Migrations.steps[..steps], inserts: inserts, scene)
}
