// Helpers for the tests that run the real server, beside an empty database.
import json
import keys { FakeKeys }
import server/db { Schema }
import server/scenarios { Reply, TestClient, as_user }
import server/test_db
import ./database
import ./fit { Clearance, Tolerance }
import ./main
import ./samples

const admin_token: Str = "the admin's token for tests"

// The test database accepts any client, so its password is empty.
pub fn fake_keys() -> FakeKeys {
  FakeKeys.with_keys([("DATABASE_URL", "".bytes), ("ADMIN_TOKEN", admin_token.bytes)])
}

pub fn with_server(scene: fn()) { test_db.run(main.main, database.Migrations.steps, scene) }

fn with_token(name: Str, token: Str) -> TestClient {
  as_user(name).with_header("authorization", "Bearer {token}")
}

pub fn engineer() -> TestClient { with_token("admin", admin_token) }

pub fn hire(name: Str, role: Str = "machinist") -> TestClient {
  id = engineer()
    .post("/accounts", json.object().put("name", name).put("role", role).finish())
    .int_at("id")
  with_token(name, engineer().post("/accounts/{id}/token", "").text_at("token"))
}

// The status and the code of a refusal, as in "409 no_fit". Returns none for a success.
pub fn refusal_in(reply: Reply) -> Text? {
  if reply.status() < 300 { none } else { "{reply.status()} {reply.text_at("code")}" }
}

pub fn clearance_body(min_um: Int, max_um: Int) -> Text {
  json.object().put("min_um", min_um).put("max_um", max_um).finish()
}

pub fn tolerance_body(cut_um: Int, purchase_um: Int) -> Text {
  json.object().put("cut_um", cut_um).put("purchase_um", purchase_um).finish()
}

// The last two are JSON, so that they can be wrong. They're only sent if they're given.
pub fn job_body(
  points: Int = 2,
  min_um: Int = 400,
  max_um: Int = 600,
  tolerance: Text? = none,
  min_depth_um: Text? = none,
) -> Text {
  var body = json.object().put("name", "Mill 1").put("points", points)
  body = body.raw("clearance", clearance_body(min_um, max_um))
  if tolerance is some(given) { body = body.raw("tolerance", given) }
  if min_depth_um is some(given) { body = body.raw("min_depth_um", given) }
  body.finish()
}

pub const usual_tolerance = Tolerance { cut_um: 20, purchase_um: 30 }

// Opens a job whose parts are measured at two points. The usual clearance is 400 to 600.
pub fn open_job(
  tolerance: Tolerance? = none,
  min_depth_um: Int? = none,
  clearance: Clearance = samples.usual,
) -> Int {
  body = job_body(
    min_um: clearance.min_um,
    max_um: clearance.max_um,
    tolerance: tolerance.map(it => tolerance_body(it.cut_um, it.purchase_um)),
    min_depth_um: min_depth_um.map(it => "{it}"),
  )
  engineer().post("/jobs", body).int_at("id")
}

pub fn enter_shaft(
  job: Int,
  tag: Str,
  readings: Str,
  min_diameter: Int = 490_000,
  caller: TestClient = engineer(),
) -> Reply {
  body = json.object().put("tag", tag).put("min_diameter_um", min_diameter)
  caller.post("/jobs/{job}/shafts", body.raw("readings_um", readings).finish())
}

pub fn enter_sleeve(
  job: Int,
  tag: Str,
  readings: Str,
  max_bore: Int = 510_000,
  caller: TestClient = engineer(),
) -> Reply {
  body = json.object()
    .put("tag", tag)
    .put("outer_diameter_um", max_bore + 80_000)
    .put("min_wall_um", 40_000)
  caller.post("/jobs/{job}/sleeves", body.raw("readings_um", readings).finish())
}

// The readings of a part that's round and straight.
pub fn even(diameter: Int) -> Text { "[[{diameter}],[{diameter}]]" }

// These two enter such a part, and return its id.
pub fn add_shaft(job: Int, tag: Str, diameter: Int, min_diameter: Int = 490_000) -> Int {
  enter_shaft(job, tag, even(diameter), min_diameter).int_at("id")
}

pub fn add_sleeve(job: Int, tag: Str, bore: Int, max_bore: Int = 510_000) -> Int {
  enter_sleeve(job, tag, even(bore), max_bore).int_at("id")
}

pub fn measure(part: Int, readings: Str) -> Reply {
  engineer().post("/parts/{part}/measurements", "\{\"readings_um\":{readings}}")
}

// Holds a new pair whose parts are both oval and tapered, and whose gaps are 410 to 590.
pub fn hold_uneven_pair(job: Int) -> Int {
  shaft = enter_shaft(job, "oval", "[[500000,500040,500010],[499720,499700]]")
  sleeve = enter_sleeve(job, "oval", "[[500480,500450],[500250,500290,500260]]")
  hold(shaft.int_at("id"), sleeve.int_at("id")).int_at("id")
}

pub fn plan_of(job: Int) -> Reply { engineer().get("/jobs/{job}/plan") }

pub fn hold(shaft: Int, sleeve: Int) -> Reply {
  engineer()
    .post("/pairings", json.object().put("shaft_id", shaft).put("sleeve_id", sleeve).finish())
}

pub fn release(pairing: Int) -> Reply { engineer().delete("/pairings/{pairing}") }

pub fn status_of(pairing: Int) -> Text { engineer().get("/pairings/{pairing}").text_at("status") }

pub fn state_of(part: Int) -> Text { engineer().get("/parts/{part}").text_at("state") }

pub fn order(part: Int, to_um: Int) -> Reply {
  engineer().post("/parts/{part}/cuts", json.object().put("to_um", to_um).finish())
}

pub fn finish(cut: Int) -> Reply { engineer().post("/cuts/{cut}/finish", "") }

pub fn cancel(cut: Int) -> Reply { engineer().post("/cuts/{cut}/cancel", "") }

pub fn approve(pairing: Int) -> Reply { engineer().put("/pairings/{pairing}/approval", "") }

pub fn set_clearance(job: Int, min_um: Int, max_um: Int) -> Reply {
  engineer().put("/jobs/{job}/clearance", clearance_body(min_um, max_um))
}

pub fn set_tolerance(job: Int, cut_um: Int, purchase_um: Int) -> Reply {
  engineer().put("/jobs/{job}/tolerance", tolerance_body(cut_um, purchase_um))
}

pub fn set_min_depth(job: Int, min_depth_um: Int) -> Reply {
  engineer().put("/jobs/{job}/min-depth", json.object().put("min_depth_um", min_depth_um).finish())
}
