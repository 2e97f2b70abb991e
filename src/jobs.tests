import keys { KeyChecks }
import tasks
import server/scenarios
import ./shop {
  engineer, hire, job_body, open_job, refusal_in, tolerance_body, usual_tolerance, with_server,
}

with scenarios, Keys, KeyChecks = shop.fake_keys()

test "an engineer opens a job, and a machinist can't" {
  with_server(() => {
    expect hire("bia").post("/jobs", job_body()).status() == 403
    expect engineer().post("/jobs", job_body()).body
      == `{"id":1,"name":"Mill 1","points":2,"clearance":{"min_um":400,"max_um":600},`
        + `"tolerance":{"cut_um":0,"purchase_um":0},"min_depth_um":0}`
    expect hire("caio").get("/jobs").json_at("items.0") == engineer().get("/jobs/1").body
    expect engineer().get("/jobs/2").status() == 404
  })
}

test "a job needs a point to measure, and a clearance in whole micrometers" {
  with_server(() => {
    for body in [
      job_body(points: 0),
      job_body(points: 21),
      job_body(min_um: 0),
      job_body(min_um: 601),
      job_body().replace("400", "400.5"),
    ] {
      expect engineer().post("/jobs", body).status() == 400
    }

    expect engineer().post("/jobs", job_body(min_um: 600)).status() == 201
  })
}

test "a job with several bad fields is refused for the first that was sent" {
  with_server(() => {
    expect engineer().post("/jobs", `{"min_depth_um":-1,"name":5}`).text_at("field")
      == "min_depth_um"
    expect engineer().post("/jobs", `{"name":5,"min_depth_um":-1}`).text_at("field") == "name"
  })
}

fn approved_pair(job: Int, bore: Int) -> Int {
  held = shop.hold(shop.add_shaft(job, "{bore}", 500_000), shop.add_sleeve(job, "{bore}", bore))
  shop.approve(held.int_at("id")).int_at("id")
}

test "a new clearance withdraws just the approvals that don't meet it" {
  with_server(() => {
    job = open_job()
    held = [500_449, 500_450, 500_550, 500_551].map(bore => approved_pair(job, bore))
    elsewhere = approved_pair(open_job(), 500_400)

    expect shop.set_clearance(job, 450, 550).json_at("withdrawn_approvals") == "[1,4]"
    expect held.map(id => shop.status_of(id)) == ["needs_cut", "approved", "approved", "no_fit"]
    expect shop.status_of(elsewhere) == "approved"

    expect shop.set_clearance(job, 400, 600).json_at("withdrawn_approvals") == "[]"
    expect shop.status_of(held[0]) == "ready"
  })
}

test "an oval, tapered pair's approval is withdrawn if either of its gaps is out of the range" {
  with_server(() => {
    job = open_job()
    pairing = shop.hold_uneven_pair(job)
    expect shop.approve(pairing).json_at("gaps") == `{"tightest_um":410,"loosest_um":590}`

    for (min_um, max_um) in [(450, 550), (411, 590), (410, 589)] {
      expect shop.set_clearance(job, 410, 590).json_at("withdrawn_approvals") == "[]"
      expect shop.approve(pairing).status() == 200
      expect shop.set_clearance(job, min_um, max_um).json_at("withdrawn_approvals") == "[{pairing}]"
      expect shop.status_of(pairing) != "approved"
    }
  })
}

test "only an engineer sets the clearance, of a job that exists, to a range" {
  with_server(() => {
    job = open_job()
    expect hire("bia").put("/jobs/{job}/clearance", shop.clearance_body(1, 2)).status() == 403
    expect shop.set_clearance(job, 2, 1).status() == 400
    expect shop.set_clearance(job + 1, 1, 2).status() == 404
    expect shop.plan_of(job).json_at("clearance") == shop.clearance_body(400, 600)
  })
}

// ## Tolerance

test "only an engineer sets the tolerance, of a job that exists, to two whole numbers" {
  with_server(() => {
    job = open_job(usual_tolerance)
    expect hire("bia").put("/jobs/{job}/tolerance", tolerance_body(1, 2)).status() == 403
    expect shop.set_tolerance(job + 1, 51, 0).status() == 404
    for body in [
      tolerance_body(-1, 0),
      tolerance_body(0, -1),
      `{"cut_um":1}`,
      `{"purchase_um":1}`,
      `{"cut_um":1.5,"purchase_um":1}`,
    ] {
      expect engineer().put("/jobs/{job}/tolerance", body).status() == 400
      expect engineer().post("/jobs", job_body(tolerance: body)).status() == 400
    }

    expect shop.plan_of(job).json_at("tolerance") == tolerance_body(20, 30)

    other = open_job()
    changed = shop.set_tolerance(job, 1, 2)
    expect changed.status() == 200 and changed.json_at("tolerance") == tolerance_body(1, 2)
    expect changed.body == engineer().get("/jobs/{job}").body
    expect shop.plan_of(other).json_at("tolerance") == tolerance_body(0, 0)
  })
}

test "neither tolerance may exceed a quarter of the clearance's range" {
  with_server(() => {
    job = open_job(usual_tolerance)
    for (cut_um, purchase_um) in [(51, 0), (0, 51), (Int.max_value(), Int.max_value())] {
      expect refusal_in(shop.set_tolerance(job, cut_um, purchase_um)) == "400 tolerance_too_wide"
      expect engineer().get("/jobs/{job}").json_at("tolerance") == tolerance_body(20, 30)
    }

    expect shop.set_tolerance(job, 50, 50).status() == 200
    expect refusal_in(shop.set_clearance(job, 400, 599)) == "400 tolerance_too_wide"
    expect engineer().get("/jobs/{job}").json_at("clearance") == shop.clearance_body(400, 600)

    narrow = job_body(max_um: 599, tolerance: tolerance_body(50, 50))
    expect refusal_in(engineer().post("/jobs", narrow)) == "400 tolerance_too_wide"
    expect engineer().get("/jobs").int_at("items.size") == 1
  })
}

test "a clearance that's too narrow for the tolerance is refused ahead of an open order" {
  with_server(() => {
    job = open_job(usual_tolerance)
    sleeve = shop.add_sleeve(job, "B1", 500_200)
    _ = [shop.hold(shop.add_shaft(job, "R1", 500_000), sleeve), shop.order(sleeve, 500_420)]
    expect refusal_in(shop.set_clearance(job, 481, 600)) == "400 tolerance_too_wide"
    expect refusal_in(shop.set_clearance(job, 480, 600)) == "409 cut_in_progress"
  })
}

test "a wider tolerance and a narrower clearance don't both succeed when they race" {
  with_server(() => {
    job = open_job()
    replies = simulate(only: [], () => tasks.map_index(2, i => {
      if i == 0 { shop.set_tolerance(job, 50, 0) } else { shop.set_clearance(job, 400, 599) }
    }))

    expect replies.count(reply => reply.status() == 200) == 1
    expect replies.count(reply => refusal_in(reply) == "400 tolerance_too_wide") == 1
  })
}

// ## Minimum depth

test "only an engineer sets the minimum depth, of a job that exists, from 0 to 5000000" {
  with_server(() => {
    job = open_job(usual_tolerance, min_depth_um: 100)
    path = "/jobs/{job}/min-depth"
    expect hire("bia").put(path, `{"min_depth_um":150}`).status() == 403
    expect shop.set_min_depth(job + 1, 150).status() == 404
    expect engineer().put(path, `{}`).status() == 400
    for wrong in ["-1", "5000001", "1.5", "null"] {
      expect engineer().put(path, "\{\"min_depth_um\":{wrong}}").status() == 400
      expect engineer().post("/jobs", job_body(min_depth_um: wrong)).status() == 400
    }

    expect engineer().get("/jobs/{job}").int_at("min_depth_um") == 100

    other = open_job()
    for min_depth_um in [0, 5_000_000] {
      changed = shop.set_min_depth(job, min_depth_um)
      expect changed.status() == 200 and changed.int_at("min_depth_um") == min_depth_um
      expect changed.body == engineer().get("/jobs/{job}").body
      expect shop.plan_of(job).int_at("min_depth_um") == min_depth_um
    }

    expect engineer().get("/jobs/{other}").int_at("min_depth_um") == 0
    expect shop.plan_of(other).int_at("min_depth_um") == 0
  })
}

test "a minimum depth, a tolerance and a clearance that are set at once are all kept" {
  with_server(() => {
    job = open_job()
    replies = simulate(only: [], () => tasks.map_index(3, i => match i {
      0 => shop.set_min_depth(job, 100)
      1 => shop.set_tolerance(job, 20, 30)
      else => shop.set_clearance(job, 400, 601)
    }))

    saved = engineer().get("/jobs/{job}")
    expect replies.all(reply => reply.status() == 200) and saved.int_at("min_depth_um") == 100
    expect saved.json_at("tolerance") == tolerance_body(20, 30)
    expect saved.json_at("clearance") == shop.clearance_body(400, 601)
  })
}
