import keys { KeyChecks }
import tasks
import server/scenarios { Reply }
import ./shop {
  add_shaft, add_sleeve, cancel, engineer, enter_shaft, even, finish, measure, open_job, order,
  plan_of, refusal_in, set_clearance, state_of, status_of, usual_tolerance, with_server,
}

with scenarios, Keys, KeyChecks = shop.fake_keys()

test "a cut removes metal, and stops at the part's minimum" {
  with_server(() => {
    job = open_job()
    (shaft, sleeve) = (add_shaft(job, "R1", 500_000), add_sleeve(job, "B1", 500_300))
    expect refusal_in(order(shaft, 500_000)) == "409 removes_nothing"
    expect refusal_in(order(sleeve, 500_300)) == "409 removes_nothing"
    expect refusal_in(order(shaft, 489_999)) == "409 past_minimum"
    expect refusal_in(order(sleeve, 510_001)) == "409 past_minimum"
    expect order(shaft, 490_000).status() == 201 and order(sleeve, 510_000).status() == 201
  })
}

test "a part is out of the plan from its cut's order until it's measured again" {
  with_server(() => {
    (bia, job) = (shop.hire("bia"), open_job())
    (shaft, sleeve) = (add_shaft(job, "R1", 500_000), add_sleeve(job, "B1", 500_300))
    cut = order(sleeve, 500_450).int_at("id")
    expect plan_of(job).json_at("waiting") == `[{"id":2,"tag":"B1"}]`
    expect plan_of(job).json_at("near_misses") == "[]"
    expect refusal_in(measure(sleeve, even(500_450))) == "409 being_machined"
    expect refusal_in(order(sleeve, 500_500)) == "409 being_machined"

    expect bia.post("/cuts/{cut}/finish", "").int_at("finished_by") == 2
    expect engineer().get("/parts/{sleeve}").text_at("state") == "awaiting_measurement"
    expect refusal_in(order(sleeve, 500_500)) == "409 awaiting_measurement"
    expect refusal_in(shop.hold(shaft, sleeve)) == "409 awaiting_measurement"

    expect measure(sleeve, even(500_450)).text_at("state") == "measured"
    expect plan_of(job).int_at("fits.size") == 1 and plan_of(job).json_at("waiting") == "[]"

    // Finishing it again changes nothing.
    expect finish(cut).int_at("finished_by") == 2 and plan_of(job).int_at("fits.size") == 1
    expect bia.get("/jobs/{job}/cuts").text_at("items.0.tag") == "B1"
  })
}

test "a held part is only cut to fit its mate, and again if the first cut fell short" {
  with_server(() => {
    job = open_job()
    (shaft, sleeve) = (add_shaft(job, "R1", 500_000), add_sleeve(job, "B1", 500_300))
    pairing = shop.hold(shaft, sleeve).int_at("id")
    for (part, to_um) in [
      (sleeve, 500_399),
      (sleeve, 500_601),
      (shaft, 499_901),
      (shaft, 499_699),
    ] {
      expect refusal_in(order(part, to_um)) == "409 wrong_cut"
    }

    cut = order(shaft, 499_900).int_at("id")
    expect status_of(pairing) == "being_machined"
    expect refusal_in(order(sleeve, 500_400)) == "409 being_machined"
    _ = finish(cut)
    expect status_of(pairing) == "awaiting_measurement"
    expect not engineer().get("/pairings/{pairing}").contains("_um")

    _ = measure(shaft, even(499_905))
    expect engineer().get("/pairings/{pairing}").int_at("cut.depth_um") == 5
    _ = finish(order(sleeve, 500_350).int_at("id"))
    _ = measure(sleeve, even(500_350))
    expect status_of(pairing) == "ready" and refusal_in(order(sleeve, 500_400)) == "409 wrong_cut"
  })
}

test "a machined part can't be removed, and entered again with its readings from before" {
  with_server(() => {
    job = open_job()
    sleeve = add_sleeve(job, "B1", 500_500)
    cut = order(sleeve, 505_000).int_at("id")
    expect refusal_in(engineer().delete("/parts/{sleeve}")) == "409 being_machined"

    _ = finish(cut)
    expect refusal_in(engineer().delete("/parts/{sleeve}")) == "409 awaiting_measurement"

    _ = measure(sleeve, even(505_000))
    expect engineer().delete("/parts/{sleeve}").status() == 204
  })
}

test "a removed part takes its own cuts and measurements with it, and no others" {
  with_server(() => {
    job = open_job()
    (removed, kept) = (add_sleeve(job, "B1", 500_500), add_sleeve(job, "B2", 500_500))
    (finished, open) = (order(removed, 505_000), order(kept, 505_000))
    _ = [finish(finished.int_at("id")), measure(removed, even(505_000))]
    expect engineer().delete("/parts/{removed}").status() == 204

    expect engineer().get("/jobs/{job}/cuts").json_at("items") == "[{open.body}]"
    expect engineer().get("/parts/{removed}/measurements").status() == 404
  })
}

test "a bored sleeve's readings from before its cut aren't believed" {
  with_server(() => {
    sleeve = add_sleeve(open_job(), "B1", 500_500)
    cut = finish(order(sleeve, 505_000).int_at("id")).int_at("id")
    for readings in [even(500_500), "[[505000],[500500]]"] {
      expect refusal_in(measure(sleeve, readings)) == "409 cut_not_shown"
    }

    expect state_of(sleeve) == "awaiting_measurement"
    expect engineer().get("/parts/{sleeve}/measurements").int_at("items.size") == 1
    expect measure(sleeve, even(504_990)).status() == 201
    expect refusal_in(cancel(cut)) == "409 already_measured"
  })
}

test "a turned shaft's largest reading has to be smaller, but only the first time" {
  with_server(() => {
    shaft = enter_shaft(open_job(), "R1", "[[500300],[500100]]").int_at("id")
    _ = finish(order(shaft, 500_200).int_at("id"))
    expect refusal_in(measure(shaft, "[[500300]]")) == "400 wrong_points"
    expect refusal_in(measure(shaft, "[[500300],[500000]]")) == "409 cut_not_shown"
    expect measure(shaft, "[[500299],[500100]]").status() == 201
    expect measure(shaft, "[[500300],[500100]]").status() == 201
  })
}

test "a cut part's readings are refused for the lathe, then for typing, then for not showing it" {
  with_server(() => {
    sleeve = add_sleeve(open_job(), "B1", 500_500)
    cut = order(sleeve, 505_000).int_at("id")
    expect refusal_in(measure(sleeve, "[[505000],[50500]]")) == "409 being_machined"

    _ = finish(cut)
    expect refusal_in(measure(sleeve, "[[505000],[50500]]")) == "400 readings_too_far_apart"
    expect refusal_in(measure(sleeve, "[[505000,50500]]")) == "400 wrong_points"
    expect state_of(sleeve) == "awaiting_measurement"
    expect refusal_in(measure(sleeve, even(500_500))) == "409 cut_not_shown"
    expect measure(sleeve, even(505_000)).status() == 201
  })
}

test "a machinist can't order a cut" {
  with_server(() => {
    sleeve = add_sleeve(open_job(), "B1", 500_300)
    expect shop.hire("bia").post("/parts/{sleeve}/cuts", `{"to_um":500400}`).status() == 403
    expect engineer().get("/parts/{sleeve}").text_at("state") == "measured"
  })
}

test "an engineer calls off a finished cut, and the part is measured as it was" {
  with_server(() => {
    job = open_job()
    (shaft, sleeve) = (add_shaft(job, "R1", 500_000), add_sleeve(job, "B1", 500_500))
    cut = finish(order(sleeve, 505_000).int_at("id")).int_at("id")
    expect shop.hire("bia").post("/cuts/{cut}/cancel", "").status() == 403
    first = cancel(cut)
    expect first.status() == 200 and first.int_at("cancelled_by") == 1

    scenarios.wait(1s)
    second = shop.hire("ana", "engineer").post("/cuts/{cut}/cancel", "")
    expect second.status() == 200 and second.body == first.body
    expect second.text_at("cancelled_at") == first.text_at("cancelled_at")
    expect refusal_in(finish(cut)) == "409 cut_cancelled"
    expect refusal_in(shop.hold(shaft, sleeve)) == "409 awaiting_measurement"

    expect measure(sleeve, even(500_500)).status() == 201
    expect shop.approve(shop.hold(shaft, sleeve).int_at("id")).text_at("status") == "approved"
    expect cancel(cut).body == first.body and refusal_in(finish(cut)) == "409 cut_cancelled"
    expect engineer().get("/jobs/{job}/cuts").json_at("items.0") == first.body
  })
}

test "a part whose cut is cancelled on the lathe still has to be measured again" {
  with_server(() => {
    sleeve = add_sleeve(open_job(), "B1", 500_500)
    cancelled = cancel(order(sleeve, 505_000).int_at("id"))
    expect cancelled.status() == 200 and not cancelled.contains("finished")
    expect state_of(sleeve) == "awaiting_measurement"
    expect refusal_in(engineer().delete("/parts/{sleeve}")) == "409 awaiting_measurement"
    expect measure(sleeve, even(500_500)).text_at("state") == "measured"
    expect engineer().delete("/parts/{sleeve}").status() == 204
    expect cancel(cancelled.int_at("id")).status() == 404
  })
}

test "a cut can't be cancelled once its part is measured, even while a later one can" {
  with_server(() => {
    sleeve = add_sleeve(open_job(), "B1", 500_500)
    first = finish(order(sleeve, 505_000).int_at("id")).int_at("id")
    _ = measure(sleeve, even(504_990))
    second = order(sleeve, 505_000).int_at("id")
    expect refusal_in(cancel(first)) == "409 already_measured"
      and state_of(sleeve) == "being_machined"
    expect cancel(second).status() == 200
  })
}

test "a cut that's finished and cancelled at once ends up cancelled" {
  with_server(() => {
    job = open_job()
    cut = order(add_sleeve(job, "B1", 500_500), 505_000).int_at("id")
    statuses = simulate(only: [], () => tasks.map_index(2, i => {
      (if i == 0 { cancel(cut) } else { finish(cut) }).status()
    }))

    listed = engineer().get("/jobs/{job}/cuts")
    expect statuses == [200, if listed.contains("finished_at") { 200 } else { 409 }]
    expect listed.int_at("items.0.cancelled_by") == 1
  })
}

test "an old sheet that races a cancellation and a true measurement doesn't pass for the cut's" {
  with_server(() => {
    job = open_job()
    sleeve = add_sleeve(job, "B1", 500_500)
    cut = finish(order(sleeve, 505_000).int_at("id")).int_at("id")
    statuses = simulate(only: [], () => tasks.map_index(3, i => {
      (if i == 0 { cancel(cut) } else { measure(sleeve, even([500_500, 505_000][i - 1])) }).status()
    }))

    // Unless the cut was cancelled, the old sheet isn't the first measurement after it.
    history = engineer().get("/parts/{sleeve}/measurements")
    expect statuses[0] is 200 | 409 and statuses[1] is 201 | 409 and statuses[2] == 201
    expect statuses[0] == 200 or history.json_at("items.1.readings_um") == even(505_000)
    expect history.int_at("items.size") == 1 + statuses.count(status => status == 201)
  })
}

test "when both parts of a pair are ordered cut at once, only one is" {
  with_server(() => {
    job = open_job()
    (shaft, sleeve) = (add_shaft(job, "R1", 500_000), add_sleeve(job, "B1", 500_300))
    _ = shop.hold(shaft, sleeve)

    // Either cut makes a fit, but after both the pair would rattle.
    statuses = simulate(only: [], () => tasks.map_index(2, i => {
      (if i == 0 { order(shaft, 499_700) } else { order(sleeve, 500_600) }).status()
    }))

    expect statuses.sorted() == [201, 409]
    expect engineer().get("/jobs/{job}/cuts").int_at("items.size") == 1
  })
}

test "a part isn't both held and given a cut that would spoil it for its mate" {
  with_server(() => {
    job = open_job()
    (shaft, sleeve) = (add_shaft(job, "R1", 500_000), add_sleeve(job, "B1", 500_500))
    statuses = simulate(only: [], () => tasks.map_index(2, i => {
      (if i == 0 { shop.hold(shaft, sleeve) } else { order(sleeve, 505_000) }).status()
    }))

    expect statuses.sorted() == [201, 409]
    expect plan_of(job).int_at("pairings.size") == Int(statuses[0] == 201)
    expect plan_of(job).int_at("waiting.size") == Int(statuses[1] == 201)
  })
}

// ## While a held part is on the lathe

data Boring { job: Int, shaft: Int, sleeve: Int, pairing: Int, cut: Int }

// Holds a 500000 shaft with a sleeve of this bore, and orders that bored to `to_um`.
fn start_boring(job: Int, bore: Int = 500_200, to_um: Int = 500_400) -> Boring {
  (shaft, sleeve) = (add_shaft(job, "R1", 500_000), add_sleeve(job, "B1", bore))
  pairing = shop.hold(shaft, sleeve).int_at("id")
  Boring { job, shaft, sleeve, pairing, cut: order(sleeve, to_um).int_at("id") }
}

fn is_blocked_by(reply: Reply, tag: Str) -> Bool {
  refusal_in(reply) == "409 cut_in_progress" and reply.text_at("error").contains(tag)
}

test "a new clearance is refused if an open order would be needless, or wouldn't make a fit" {
  with_server(() => {
    Boring { job, pairing, cut, .. } = start_boring(open_job())
    for (min_um, max_um) in [(150, 300), (150, 600), (450, 600)] {
      expect is_blocked_by(set_clearance(job, min_um, max_um), "B1")
      expect engineer().get("/jobs/{job}").json_at("clearance") == shop.clearance_body(400, 600)
    }

    expect set_clearance(job, 350, 500).status() == 200
    expect is_blocked_by(shop.release(pairing), "B1") and status_of(pairing) == "being_machined"

    _ = cancel(cut)
    expect set_clearance(job, 150, 300).status() == 200 and shop.release(pairing).status() == 204
  })
}

test "a mate's measurement is refused if the open order would no longer suit it" {
  with_server(() => {
    Boring { shaft, .. } = start_boring(open_job())
    expect is_blocked_by(measure(shaft, even(499_700)), "B1")
    expect engineer().get("/parts/{shaft}").json_at("readings_um") == even(500_000)
    expect engineer().get("/parts/{shaft}/measurements").int_at("items.size") == 1
    expect measure(shaft, even(499_950)).status() == 201
  })
}

test "a shaft on the lathe blocks the same changes, and is the part that's named" {
  with_server(() => {
    // The first pair is approved, and the second's order would suit the new clearance.
    job = open_job()
    approved = shop.approve(shop.hold_uneven_pair(job)).int_at("id")
    other = add_sleeve(job, "B1", 500_200)
    _ = shop.hold(add_shaft(job, "R1", 500_000), other)
    _ = order(other, 500_500)
    (shaft, sleeve) = (add_shaft(job, "R2", 500_000), add_sleeve(job, "B2", 500_200, 500_300))
    pairing = shop.hold(shaft, sleeve).int_at("id")
    cut = order(shaft, 499_800).int_at("id")

    expect is_blocked_by(set_clearance(job, 450, 550), "R2") and status_of(approved) == "approved"
    expect is_blocked_by(shop.release(pairing), "R2")
    expect is_blocked_by(measure(sleeve, even(500_199)), "R2")
    expect is_blocked_by(measure(sleeve, even(500_301)), "R2")  // It would fit, but is worn out.
    expect set_clearance(open_job(), 450, 550).status() == 200

    _ = finish(cut)
    expect set_clearance(job, 450, 550).status() == 200
    expect measure(sleeve, even(500_199)).status() == 201 and shop.release(pairing).status() == 204
  })
}

test "other refusals come before cut_in_progress" {
  with_server(() => {
    Boring { job, shaft, sleeve, pairing, .. } = start_boring(open_job())
    expect refusal_in(measure(shaft, "[[499700]]")) == "400 wrong_points"
    expect refusal_in(measure(sleeve, even(500_400))) == "409 being_machined"
    expect set_clearance(job, 300, 150).status() == 400
    expect shop.hire("bia").delete("/pairings/{pairing}").status() == 403
    expect shop.release(pairing + 1).status() == 404
  })
}

test "the refusal has the tag as it was typed" {
  with_server(() => {
    for tag in [`{kind} {tag}`, "mancal nº 3 <ç>", `6" \ 2`] {
      job = open_job()
      sleeve = add_sleeve(job, tag, 500_200)
      pairing = shop.hold(add_shaft(job, "R1", 500_000), sleeve).int_at("id")
      _ = order(sleeve, 500_400)
      expect shop.release(pairing).text_at("error")
        == "The sleeve {tag} is on the lathe for its pairing. Finish or cancel its cut first."
    }
  })
}

test "a cut on a part that isn't held blocks nothing" {
  with_server(() => {
    job = open_job()
    shaft = add_shaft(job, "R1", 500_000)
    pairing = shop.hold(shaft, add_sleeve(job, "B1", 500_200)).int_at("id")
    _ = order(add_sleeve(job, "B2", 500_200), 500_400)
    expect set_clearance(job, 150, 300).status() == 200
    expect measure(shaft, even(499_700)).status() == 201 and shop.release(pairing).status() == 204
  })
}

test "an order and a change that it wouldn't suit don't both succeed when they race" {
  with_server(() => {
    job = open_job()
    (shaft, sleeve) = (add_shaft(job, "R1", 500_000), add_sleeve(job, "B1", 500_200))
    _ = shop.hold(shaft, sleeve)
    statuses = simulate(only: [], () => tasks.map_index(3, i => {
      reply = match i {
        0 => order(sleeve, 500_400)
        1 => set_clearance(job, 450, 600)
        else => measure(shaft, even(499_700))
      }

      reply.status()
    }))

    expect statuses == [201, 409, 409] or statuses == [409, 200, 201]
  })
}

// ## With a tolerance

test "an order has to be safe wherever it lands" {
  with_server(() => {
    job = open_job(usual_tolerance)
    sleeve = add_sleeve(job, "B1", 500_500)
    expect refusal_in(order(sleeve, 509_981)) == "409 past_minimum"
    expect refusal_in(order(sleeve, 500_520)) == "409 removes_nothing"
    expect order(sleeve, 500_521).status() == 201
    expect order(add_sleeve(job, "B2", 500_500), 509_980).status() == 201

    shaft = add_shaft(job, "R1", 500_000)
    expect refusal_in(order(shaft, 490_019)) == "409 past_minimum"
    expect refusal_in(order(shaft, 499_980)) == "409 removes_nothing"
    expect order(shaft, 490_020).status() == 201
    expect order(add_shaft(job, "R2", 500_000), 499_979).status() == 201

    // One landing would pass the minimum, and another would remove nothing.
    expect refusal_in(order(add_shaft(job, "R3", 490_010), 490_005)) == "409 past_minimum"
    expect refusal_in(order(add_sleeve(job, "B3", 509_990), 509_995)) == "409 past_minimum"
  })
}

test "a held part's order has to make a fit wherever it lands" {
  with_server(() => {
    job = open_job(usual_tolerance)
    (shaft, sleeve) = (add_shaft(job, "R1", 500_000), add_sleeve(job, "B1", 500_200))
    _ = shop.hold(shaft, sleeve)
    for (part, to_um) in [
      (sleeve, 500_419),
      (sleeve, 500_581),
      (shaft, 499_781),
      (shaft, 499_619),
    ] {
      expect refusal_in(order(part, to_um)) == "409 wrong_cut"
    }

    given = order(sleeve, 500_420)
    expect given.status() == 201 and given.int_at("tolerance_um") == 20
  })
}

test "a held part's cut makes a fit at both ends of its tolerance" {
  with_server(() => {
    Boring { sleeve, pairing, cut, .. } = start_boring(open_job(usual_tolerance), to_um: 500_420)
    expect finish(cut).int_at("tolerance_um") == 20
    expect measure(sleeve, "[[500400],[500440]]").status() == 201
    expect shop.approve(pairing).text_at("status") == "approved"
  })
}

test "a cut that lands outside its tolerance is measured, and judged by its readings" {
  with_server(() => {
    for (bore, status) in [(500_399, "needs_cut"), (500_600, "ready"), (500_601, "no_fit")] {
      Boring { sleeve, pairing, cut, .. } = start_boring(open_job(usual_tolerance), to_um: 500_420)
      _ = finish(cut)
      expect measure(sleeve, even(bore)).status() == 201 and status_of(pairing) == status
    }
  })
}

test "an open order keeps its own tolerance, and changes are checked by that" {
  with_server(() => {
    Boring { job, shaft, .. } = start_boring(open_job(usual_tolerance), to_um: 500_420)
    expect shop.set_tolerance(job, 50, 30).status() == 200
    expect engineer().get("/jobs/{job}/cuts").int_at("items.0.tolerance_um") == 20
    expect set_clearance(job, 400, 601).status() == 200
    expect measure(shaft, even(499_839)).status() == 201

    expect shop.set_tolerance(job, 0, 0).status() == 200
    expect is_blocked_by(measure(shaft, even(499_838)), "B1")
    expect measure(shaft, even(500_000)).status() == 201
    expect is_blocked_by(set_clearance(job, 401, 601), "B1")
    expect is_blocked_by(measure(shaft, even(500_001)), "B1")
  })
}

test "an order that races a new tolerance is checked by the one that it shows" {
  with_server(() => {
    job = open_job()
    sleeve = add_sleeve(job, "B1", 500_200)
    _ = shop.hold(add_shaft(job, "R1", 500_000), sleeve)
    replies = simulate(only: [], () => tasks.map_index(2, i => {
      if i == 0 { order(sleeve, 500_400) } else { shop.set_tolerance(job, 20, 30) }
    }))

    expect replies[1].status() == 200
    if replies[0].status() == 201 {
      expect replies[0].int_at("tolerance_um") == 0
    } else {
      expect refusal_in(replies[0]) == "409 wrong_cut"
    }
  })
}

// ## With a minimum depth

test "a held pair shows the plan's deepened cut, and that or a lighter one may be ordered" {
  with_server(() => {
    job = open_job(usual_tolerance, min_depth_um: 100)
    (shaft, sleeve) = (add_shaft(job, "R1", 500_000), add_sleeve(job, "B1", 500_390))
    planned = plan_of(job).json_at("near_misses.0.cut")
    expect shop.hold(shaft, sleeve).json_at("cut") == planned
    expect order(sleeve, each(500_490, 500_420)).status() == 201
  })
}

test "a deepened cut is ordered, measured and approved, and a new minimum depth leaves that be" {
  with_server(() => {
    Boring { job, sleeve, pairing, cut, .. } =
      start_boring(open_job(usual_tolerance, min_depth_um: 100), bore: 500_390, to_um: 500_490)
    expect finish(cut).status() == 200 and measure(sleeve, even(500_490)).status() == 201
    expect shop.approve(pairing).text_at("status") == "approved"
    expect shop.set_min_depth(job, 5_000_000).status() == 200 and status_of(pairing) == "approved"
  })
}

test "an engineer may order a lighter cut, and that doesn't block a new minimum depth" {
  with_server(() => {
    Boring { job, shaft, sleeve, pairing, cut } =
      start_boring(open_job(usual_tolerance, min_depth_um: 100), bore: 500_390, to_um: 500_420)
    expect shop.set_min_depth(job, 150).status() == 200
    expect set_clearance(job, 400, 600).status() == 200
    expect measure(shaft, even(500_000)).status() == 201

    expect cancel(cut).status() == 200 and measure(sleeve, even(500_390)).status() == 201
    expect engineer().get("/pairings/{pairing}").json_at("cut")
      == `{"part":"sleeve","to_um":500540,"no_further_than_um":500580,"depth_um":150}`
  })
}
