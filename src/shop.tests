// Helpers for the tests that run the real server, beside an empty database.
import json
import keys { FakeKeys }
import server/db { Schema }
import server/scenarios { Reply, TestClient, as_user }
import server/test_db
import ./database
import ./main

const admin_token: Str = "the admin's token for tests"

// The test database accepts any client, so its password is empty.
pub fn fake_keys() -> FakeKeys {
  FakeKeys.with_keys([("DATABASE_URL", "".bytes), ("ADMIN_TOKEN", admin_token.bytes)])
}

pub fn with_server(scene: fn()) { test_db.run(main.main, database.Migrations.steps, scene) }

fn with_token(name: Str, token: Str) -> TestClient {
  as_user(name).with_header("authorization", "Bearer {token}")
}

pub fn engineer() -> TestClient { with_token("admin", admin_token) }

pub fn hire(name: Str, role: Str = "machinist") -> TestClient {
  id = engineer()
    .post("/accounts", json.object().put("name", name).put("role", role).finish())
    .int_at("id")
  with_token(name, engineer().post("/accounts/{id}/token", "").text_at("token"))
}

pub fn clearance_body(min_um: Int, max_um: Int) -> Text {
  "\{\"min_um\":{min_um},\"max_um\":{max_um}}"
}

pub fn job_body(points: Int = 2, min_um: Int = 400, max_um: Int = 600) -> Text {
  "\{\"name\":\"Mill 1\",\"points\":{points},\"clearance\":{clearance_body(min_um, max_um)}}"
}
