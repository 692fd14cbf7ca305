// These tests run the real server beside an empty database, on a simulated network and clock.
import keys { FakeKeys }
import server/db { Schema }
import server/scenarios { TestClient, anonymous, as_user }
import server/test_db

with scenarios

const admin_token: Str = "the admin's token for tests"

// The test database accepts any client, so its password is empty.
with Keys, KeyChecks =
  FakeKeys.with_keys([("DATABASE_URL", "".bytes), ("ADMIN_TOKEN", admin_token.bytes)])

fn with_server(scene: fn()) { test_db.run(main, database.Migrations.steps, scene) }

fn with_token(name: Str, token: Str) -> TestClient {
  as_user(name).with_header("authorization", "Bearer {token}")
}

fn admin() -> TestClient { with_token("admin", admin_token) }

// ## Sites

test "a site has one row, however its code is spelled" {
  with_server(() => {
    details = `{"name":"Auckland","transit_days":21}`
    expect anonymous().put("/sites/akl", details).status() == 401
    expect admin().put("/sites/akl", details).text_at("code") == "akl"
    expect admin().put("/sites/AKL", details.replace("21", "30")).int_at("transit_days") == 30
    expect admin().put("/sites/akl", details.replace("21", "0")).status() == 400
    expect test_db.rows("select code from site").size == 1
  })
}
