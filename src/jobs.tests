import keys { KeyChecks }
import server/scenarios
import ./shop { engineer, hire, job_body, with_server }

with scenarios, Keys, KeyChecks = shop.fake_keys()

test "an engineer opens a job, and a machinist can't" {
  with_server(() => {
    expect hire("bia").post("/jobs", job_body()).status() == 403
    expect engineer().post("/jobs", job_body()).body
      == `{"id":1,"name":"Mill 1","points":2,"clearance":{"min_um":400,"max_um":600}}`
    expect hire("caio").get("/jobs").json_at("items.0") == engineer().get("/jobs/1").body
    expect engineer().get("/jobs/2").status() == 404
  })
}

test "a job needs a point to measure, and a clearance in whole micrometers" {
  with_server(() => {
    for body in [
      job_body(points: 0),
      job_body(points: 21),
      job_body(min_um: 0),
      job_body(min_um: 601),
      job_body().replace("400", "400.5"),
    ] {
      expect engineer().post("/jobs", body).status() == 400
    }

    expect engineer().post("/jobs", job_body(min_um: 600)).status() == 201
  })
}

fn approved_pair(job: Int, bore: Int) -> Int {
  held = shop.hold(shop.add_shaft(job, "{bore}", 500_000), shop.add_sleeve(job, "{bore}", bore))
  shop.approve(held.int_at("id")).int_at("id")
}

test "a new clearance withdraws just the approvals that don't meet it" {
  with_server(() => {
    job = shop.open_job()
    held = [500_449, 500_450, 500_550, 500_551].map(bore => approved_pair(job, bore))
    elsewhere = approved_pair(shop.open_job(), 500_400)

    expect shop.set_clearance(job, 450, 550).json_at("withdrawn_approvals") == "[1,4]"
    expect held.map(id => shop.status_of(id)) == ["needs_cut", "approved", "approved", "no_fit"]
    expect shop.status_of(elsewhere) == "approved"

    expect shop.set_clearance(job, 400, 600).json_at("withdrawn_approvals") == "[]"
    expect shop.status_of(held[0]) == "ready"
  })
}

test "an oval, tapered pair's approval is withdrawn if either of its gaps is out of the range" {
  with_server(() => {
    job = shop.open_job()
    pairing = shop.hold_uneven_pair(job)
    expect shop.approve(pairing).json_at("gaps") == `{"tightest_um":410,"loosest_um":590}`

    for (min_um, max_um) in [(450, 550), (411, 590), (410, 589)] {
      expect shop.set_clearance(job, 410, 590).json_at("withdrawn_approvals") == "[]"
      expect shop.approve(pairing).status() == 200
      expect shop.set_clearance(job, min_um, max_um).json_at("withdrawn_approvals") == "[{pairing}]"
      expect shop.status_of(pairing) != "approved"
    }
  })
}

test "only an engineer sets the clearance, of a job that exists, to a range" {
  with_server(() => {
    job = shop.open_job()
    expect hire("bia").put("/jobs/{job}/clearance", shop.clearance_body(1, 2)).status() == 403
    expect shop.set_clearance(job, 2, 1).status() == 400
    expect shop.set_clearance(job + 1, 1, 2).status() == 404
    expect shop.plan_of(job).json_at("clearance") == shop.clearance_body(400, 600)
  })
}
