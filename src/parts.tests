import keys { KeyChecks }
import server/scenarios
import ./shop { engineer, enter_shaft, enter_sleeve, even, hire, open_job, refusal_in, with_server }

with scenarios, Keys, KeyChecks = shop.fake_keys()

test "a machinist enters parts, and everyone sees them" {
  with_server(() => {
    (bia, job) = (hire("bia"), open_job())
    expect enter_shaft(job, "R1", "[[500000,499990],[499980]]", caller: bia).body
      == `{"id":1,"job_id":1,"kind":"shaft","tag":"R1","min_diameter_um":490000,`
        + `"readings_um":[[500000,499990],[499980]],"is_worn_out":false,"state":"measured"}`
    expect enter_sleeve(job, "R1", even(510_001), caller: bia).body
      == `{"id":2,"job_id":1,"kind":"sleeve","tag":"R1","outer_diameter_um":590000,`
        + `"min_wall_um":40000,"readings_um":[[510001],[510001]],"is_worn_out":true,`
        + `"state":"measured"}`
    expect engineer().get("/jobs/{job}/parts").int_at("items.size") == 2
    expect engineer().get("/jobs/{open_job()}/parts").int_at("items.size") == 0
  })
}

test "readings have to cover the job's points, in whole micrometers" {
  with_server(() => {
    job = open_job()
    sleeve = shop.add_sleeve(job, "B1", 500_500)
    for readings in ["[]", "[[5]]", "[[5],[]]", "[[5],[5],[5]]", "[[5],[0]]", "[[5],[5.5]]"] {
      expect enter_shaft(job, "R1", readings).status() == 400
      expect shop.measure(sleeve, readings).status() == 400
    }

    expect refusal_in(shop.measure(sleeve, even(590_000))) == "400 no_wall"
    expect engineer().get("/jobs/{job}/parts").int_at("items.size") == 1
  })
}

test "the latest measurement counts, and the earlier ones are kept" {
  with_server(() => {
    shaft = shop.add_shaft(open_job(), "R1", 500_000)
    body = `{"readings_um":[[489999],[500000]]}`
    expect hire("bia").post("/parts/{shaft}/measurements", body).status() == 201
    expect engineer().get("/parts/{shaft}").json_at("is_worn_out") == "true"

    history = engineer().get("/parts/{shaft}/measurements")
    expect history.json_at("items.0.readings_um") == even(500_000)
    expect history.int_at("items.1.measured_by") == 2
  })
}

test "a tag is taken until an engineer removes its part" {
  with_server(() => {
    job = open_job()
    shaft = shop.add_shaft(job, "R1", 500_000)
    expect refusal_in(enter_shaft(job, "R1", even(500_000))) == "409 tag_taken"
    expect hire("bia").delete("/parts/{shaft}").status() == 403
    expect engineer().delete("/parts/{shaft}").status() == 204
    expect enter_shaft(job, "R1", even(500_000)).status() == 201
  })
}

test "tags are compared as they're typed, and have 1 to 100 characters" {
  with_server(() => {
    job = open_job()
    for tag in ["R1", "r1", "R1 ", "ç".repeat(100)[..]] {
      expect enter_shaft(job, tag, even(500_000)).status() == 201
    }

    for tag in ["ç".repeat(101)[..], ""] {
      expect enter_shaft(job, tag, even(500_000)).status() == 400
    }
  })
}

test "a part has up to 12 readings at a point, of up to 5 m, and a sleeve needs a wall" {
  with_server(() => {
    job = open_job()
    for (tag, readings, status) in [
      ("R1", "[[500000{",500000".repeat(11)}],[500000]]", 201),
      ("R2", "[[500000{",500000".repeat(12)}],[500000]]", 400),
      ("R3", even(5_000_000), 201),
      ("R4", even(5_000_001), 400),
    ] {
      expect enter_shaft(job, tag, readings).status() == status
    }

    expect refusal_in(enter_sleeve(job, "B1", even(590_000))) == "400 no_wall"

    thin = enter_sleeve(job, "B1", even(589_999))
    expect thin.status() == 201 and thin.json_at("is_worn_out") == "true"
  })
}

test "a job's parts come 100 at a time, in the order entered" {
  with_server(() => {
    job = open_job()
    for number in 1..=101 { _ = shop.add_shaft(job, "R{number}", 500_000) }

    first = engineer().get("/jobs/{job}/parts")
    expect first.int_at("items.size") == 100
    for at in 0..100 { expect first.text_at("items.{at}.tag") == "R{at + 1}" }

    rest = engineer().get("/jobs/{job}/parts?after={first.text_at("next")}")
    expect rest.int_at("items.size") == 1 and rest.text_at("items.0.tag") == "R101"
    expect not rest.body.contains("next")
  })
}

test "a part with a dropped digit isn't entered" {
  with_server(() => {
    job = open_job()
    for reply in [
      enter_shaft(job, "R1", "[[500000],[50000]]"),
      enter_sleeve(job, "B1", "[[500500],[50050]]"),
      enter_shaft(job, "R1", "[[500001,250000],[500000]]"),
    ] {
      expect refusal_in(reply) == "400 readings_too_far_apart"
    }

    expect engineer().get("/jobs/{job}/parts").int_at("items.size") == 0
    expect enter_shaft(job, "R1", "[[500000],[250000]]").status() == 201
  })
}

test "a measurement with a dropped digit isn't saved, and withdraws no approval" {
  with_server(() => {
    job = open_job()
    (shaft, sleeve) = (shop.add_shaft(job, "R1", 500_000), shop.add_sleeve(job, "B1", 500_500))
    pairing = shop.hold(shaft, sleeve).int_at("id")
    _ = shop.approve(pairing)

    expect refusal_in(shop.measure(sleeve, "[[500500],[50050]]")) == "400 readings_too_far_apart"
    expect engineer().get("/parts/{sleeve}/measurements").int_at("items.size") == 1
    expect shop.status_of(pairing) == "approved"
  })
}

test "an extra digit is called that, even if it also leaves a sleeve no wall" {
  with_server(() => {
    expect refusal_in(enter_sleeve(open_job(), "B1", "[[100500],[1005000]]"))
      == "400 readings_too_far_apart"
  })
}
