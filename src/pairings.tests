import keys { KeyChecks }
import tasks
import server/scenarios
import ./shop {
  add_shaft, add_sleeve, engineer, open_job, plan_of, refusal_in, status_of, usual_tolerance,
  with_server,
}

with scenarios, Keys, KeyChecks = shop.fake_keys()

test "held parts stay out of the plan until they're released" {
  with_server(() => {
    job = open_job()
    (shaft, sleeve) = (add_shaft(job, "R1", 500_000), add_sleeve(job, "B1", 500_370))
    held = shop.hold(shaft, sleeve)
    expect held.text_at("status") == "needs_cut" and held.int_at("cut.to_um") == 500_400

    _ = add_shaft(job, "R2", 499_900)  // This one would fit the sleeve as it is.
    expect plan_of(job).json_at("fits") == "[]" and plan_of(job).json_at("pairings.0") == held.body
    expect engineer().get("/jobs/{job}/pairings").json_at("items.0") == held.body
    expect refusal_in(engineer().delete("/parts/{sleeve}")) == "409 already_paired"

    expect engineer().delete("/pairings/{held.int_at("id")}").status() == 204
    expect plan_of(job).text_at("fits.0.shaft.tag") == "R2"
  })
}

test "a pairing's status follows its latest measurements" {
  with_server(() => {
    job = open_job()
    (shaft, sleeve) = (add_shaft(job, "R1", 500_000), add_sleeve(job, "B1", 500_500))
    pairing = shop.hold(shaft, sleeve).int_at("id")
    for (bore, status) in [(500_399, "needs_cut"), (500_601, "no_fit"), (500_600, "ready")] {
      _ = shop.measure(sleeve, shop.even(bore))
      expect status_of(pairing) == status
    }
  })
}

test "a pairing's cut follows the job's tolerance, and an approval doesn't" {
  with_server(() => {
    job = open_job()
    shaft = add_shaft(job, "R1", 500_000, min_diameter: 500_000)
    tight = shop.hold(shaft, add_sleeve(job, "B1", 500_200, max_bore: 500_430)).int_at("id")
    done = shop.hold(add_shaft(job, "R2", 495_000), add_sleeve(job, "B2", 495_400)).int_at("id")
    expect status_of(tight) == "needs_cut" and shop.approve(done).status() == 200

    expect shop.set_tolerance(job, 20, 30).status() == 200
    expect status_of(tight) == "no_fit" and status_of(done) == "approved"
    expect plan_of(job).json_at("before_buying")
      == `[{"part":{"id":1,"tag":"R1"},"step":"release"}]`

    expect shop.set_tolerance(job, 0, 0).status() == 200 and status_of(tight) == "needs_cut"
    expect engineer().get("/pairings/{tight}").json_at("cut")
      == `{"part":"sleeve","to_um":500400,"no_further_than_um":500430,"depth_um":200}`
  })
}

// The pairing as it's shown by itself, which has to be how its job's list and plan show it too.
fn shown_everywhere(job: Int, pairing: Int) -> scenarios.Reply {
  shown = engineer().get("/pairings/{pairing}")
  expect engineer().get("/jobs/{job}/pairings").json_at("items") == "[{shown.body}]"
  expect plan_of(job).json_at("pairings") == "[{shown.body}]"
  shown
}

test "a pairing's cut follows all of its job's settings, wherever it's shown" {
  with_server(() => {
    job = open_job(usual_tolerance, min_depth_um: 100)
    (shaft, sleeve) = (add_shaft(job, "R1", 500_000), add_sleeve(job, "B1", 500_390))
    cut = `{"part":"sleeve","to_um":500490,"no_further_than_um":500580,"depth_um":100}`
    expect plan_of(job).json_at("near_misses.0.cut") == cut

    held = shop.hold(shaft, sleeve)
    expect held.json_at("cut") == cut and shown_everywhere(job, held.int_at("id")).body == held.body

    expect shop.set_clearance(job, 450, 650).status() == 200
    expect shop.set_tolerance(job, 10, 40).status() == 200
    expect shop.set_min_depth(job, 50).status() == 200
    expect shown_everywhere(job, held.int_at("id")).json_at("cut")
      == `{"part":"sleeve","to_um":500460,"no_further_than_um":500640,"depth_um":70}`
  })
}

test "only a shaft and a sleeve from one job, which can be made to fit, are held" {
  with_server(() => {
    job = open_job()
    (shaft, sleeve) = (add_shaft(job, "R1", 500_000), add_sleeve(job, "B1", 500_601))
    expect refusal_in(shop.hold(shaft, sleeve)) == "409 no_fit"
    expect refusal_in(shop.hold(sleeve, shaft)) == "400 not_a_pair"
    expect refusal_in(shop.hold(shaft, shaft)) == "400 not_a_pair"
    expect refusal_in(shop.hold(shaft, add_sleeve(open_job(), "B1", 500_500))) == "400 not_a_pair"
    expect shop.hold(shaft, 99).status() == 404
  })
}

test "when several shafts are given one sleeve at once, only one gets it" {
  with_server(() => {
    job = open_job()
    sleeve = add_sleeve(job, "B1", 500_500)
    shafts = List.filled_by(3, i => add_shaft(job, "R{i}", 500_000))
    statuses = tasks.map_index(3, i => shop.hold(shafts[i], sleeve).status())
    expect statuses.sorted() == [201, 409, 409]
    expect plan_of(job).int_at("pairings.size") == 1
  })
}
