import keys { KeyChecks }
import server/scenarios
import ./shop { engineer, hire, job_body, with_server }

with scenarios, Keys, KeyChecks = shop.fake_keys()

test "an engineer opens a job, and a machinist can't" {
  with_server(() => {
    expect hire("bia").post("/jobs", job_body()).status() == 403
    expect engineer().post("/jobs", job_body()).body
      == `{"id":1,"name":"Mill 1","points":2,"clearance":{"min_um":400,"max_um":600}}`
    expect hire("caio").get("/jobs").json_at("items.0") == engineer().get("/jobs/1").body
    expect engineer().get("/jobs/2").status() == 404
  })
}

test "a job needs a point to measure, and a clearance in whole micrometers" {
  with_server(() => {
    for body in [
      job_body(points: 0),
      job_body(points: 21),
      job_body(min_um: 0),
      job_body(min_um: 601),
      job_body().replace("400", "400.5"),
    ] {
      expect engineer().post("/jobs", body).status() == 400
    }

    expect engineer().post("/jobs", job_body(min_um: 600)).status() == 201
  })
}
