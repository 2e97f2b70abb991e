import keys { KeyChecks }
import tasks
import server/scenarios
import ./shop {
  add_shaft, add_sleeve, approve, engineer, even, finish, measure, open_job, order, refusal_in,
  status_of, with_server,
}

with scenarios, Keys, KeyChecks = shop.fake_keys()

test "a machined part is measured again before its pairing is approved" {
  with_server(() => {
    job = open_job()
    (shaft, sleeve) = (add_shaft(job, "R1", 500_000), add_sleeve(job, "B1", 500_300))
    pairing = shop.hold(shaft, sleeve).int_at("id")
    expect refusal_in(approve(pairing)) == "409 no_fit"

    cut = order(sleeve, 500_400).int_at("id")
    expect refusal_in(approve(pairing)) == "409 being_machined"
    _ = finish(cut)
    expect refusal_in(approve(pairing)) == "409 awaiting_measurement"
    _ = measure(sleeve, "[[500400],[500399]]")
    expect refusal_in(approve(pairing)) == "409 no_fit"
    _ = measure(sleeve, even(500_405))

    expect shop.hire("bia").put("/pairings/{pairing}/approval", "").status() == 403
    expect approve(pairing).text_at("status") == "approved"
    expect shop.hire("ana", "engineer")
        .put("/pairings/{pairing}/approval", "")
        .int_at("approved_by")
      == 1
    expect refusal_in(order(sleeve, 500_500)) == "409 wrong_cut"
  })
}

test "a part that's machined and then released still has to be measured again" {
  with_server(() => {
    job = open_job()
    (shaft, sleeve) = (add_shaft(job, "R1", 500_000), add_sleeve(job, "B1", 500_300))
    pairing = shop.hold(shaft, sleeve).int_at("id")
    _ = finish(order(sleeve, 500_400).int_at("id"))
    _ = engineer().delete("/pairings/{pairing}")
    expect refusal_in(shop.hold(add_shaft(job, "R2", 499_900), sleeve))
      == "409 awaiting_measurement"
  })
}

test "measuring either part again withdraws its approval, and no other" {
  with_server(() => {
    job = open_job()
    (shaft, sleeve) = (add_shaft(job, "R1", 500_000), add_sleeve(job, "B1", 500_500))
    pairing = shop.hold(shaft, sleeve).int_at("id")
    other = shop.hold(add_shaft(job, "R2", 500_000), add_sleeve(job, "B2", 500_500)).int_at("id")
    _ = approve(other)

    for (part, diameter, status) in [(shaft, 500_010, "ready"), (sleeve, 500_700, "no_fit")] {
      expect approve(pairing).status() == 200
      expect measure(part, even(diameter)).status() == 201
      expect status_of(pairing) == status and status_of(other) == "approved"
    }

    expect engineer().delete("/pairings/{other}").status() == 204
  })
}

test "an approval has the gaps of both parts' latest measurements" {
  with_server(() => {
    job = open_job()
    pairing = shop.hold_uneven_pair(job)
    held = engineer().get("/pairings/{pairing}")
    _ = measure(held.int_at("shaft.id"), "[[500000,500030],[499710]]")
    _ = measure(held.int_at("sleeve.id"), "[[500460],[500250,500280]]")
    expect approve(pairing).json_at("gaps") == `{"tightest_um":430,"loosest_um":570}`
    expect shop.set_clearance(job, 430, 570).json_at("withdrawn_approvals") == "[]"
  })
}

test "an approval doesn't outlast its pairing" {
  with_server(() => {
    job = open_job()
    (shaft, sleeve) = (add_shaft(job, "R1", 500_000), add_sleeve(job, "B1", 500_500))
    pairing = shop.hold(shaft, sleeve).int_at("id")
    expect approve(pairing).text_at("status") == "approved"
    expect shop.release(pairing).status() == 204
    expect engineer().get("/pairings/{pairing}").status() == 404

    plan = shop.plan_of(job)
    expect plan.int_at("fits.0.shaft.id") == shaft and plan.int_at("fits.0.sleeve.id") == sleeve

    again = shop.hold(shaft, sleeve)
    expect again.text_at("status") == "ready" and not again.contains("approved_by")
  })
}

test "a repeated approval gets its first reply, and doesn't approve the pairing again" {
  with_server(() => {
    job = open_job()
    (shaft, sleeve) = (add_shaft(job, "R1", 500_000), add_sleeve(job, "B1", 500_500))
    pairing = shop.hold(shaft, sleeve).int_at("id")
    client = engineer().with_header("idempotency-key", "k")
    first = client.put("/pairings/{pairing}/approval", "")
    expect first.text_at("status") == "approved"

    expect measure(sleeve, even(500_510)).status() == 201
    expect client.put("/pairings/{pairing}/approval", "").body == first.body
    expect status_of(pairing) == "ready"
  })
}

test "an approval that races a bad measurement doesn't survive it" {
  with_server(() => {
    job = open_job()
    (shaft, sleeve) = (add_shaft(job, "R1", 500_000), add_sleeve(job, "B1", 500_500))
    pairing = shop.hold(shaft, sleeve).int_at("id")
    statuses = simulate(only: [], () => tasks.map_index(2, i => {
      if i == 0 { approve(pairing).status() } else { measure(sleeve, even(500_700)).status() }
    }))

    expect statuses == [200, 201] or statuses == [409, 201]
    expect status_of(pairing) == "no_fit"
  })
}

test "an approval that races a narrower clearance doesn't survive it" {
  with_server(() => {
    job = open_job()
    pairing = shop.hold_uneven_pair(job)
    replies = simulate(only: [], () => tasks.map_index(2, i => {
      if i == 0 { approve(pairing) } else { shop.set_clearance(job, 450, 550) }
    }))

    outcome = (replies[0].status(), replies[1].int_at("withdrawn_approvals.size"))
    expect outcome == (200, 1) or outcome == (409, 0)
    expect status_of(pairing) == "no_fit"
  })
}
