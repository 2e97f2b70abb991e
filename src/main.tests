// Tests of the server as a whole. Each module of routes has its own tests beside it.
import sim
import tasks
import server/access_test { Customer }
import server/request_search
import server/scenarios { anonymous, becomes_true, consistently, set_peer, silence_connections }
import server/test_db
import ./shop {
  add_shaft, add_sleeve, engineer, enter_shaft, enter_sleeve, even, hire, job_body, open_job,
  refusal_in, with_server,
}

with scenarios, Keys, KeyChecks = shop.fake_keys()

test "only engineers hand out tokens, and a new token ends the last one" {
  with_server(() => {
    ana = hire("ana", "engineer")
    expect ana.post("/jobs", job_body()).status() == 201
    expect anonymous().post("/jobs", job_body()).status() == 401
    expect hire("bia").post("/accounts/2/token", "").status() == 403
    expect engineer().post("/accounts/2/token", "").status() == 201
    expect ana.post("/jobs", job_body()).status() == 401
    expect engineer().get("/accounts").json_at("items.1")
      == `{"id":2,"name":"ana","role":"engineer"}`
  })
}

test "the admin isn't given a token, since that wouldn't end ADMIN_TOKEN" {
  with_server(() => {
    for caller in [engineer(), hire("ana", "engineer")] {
      expect refusal_in(caller.post("/accounts/1/token", "")) == "409 token_is_a_setting"
    }
  })
}

test "a retry doesn't order a cut twice, even if a reply is lost" {
  with_server(() => {
    job = open_job()
    path = "/parts/{add_sleeve(job, "B1", 500_300)}/cuts"
    client = engineer().with_header("idempotency-key", "k")
    _ = simulate(only: [:lost_reply], () => client.post(path, `{"to_um":500400}`))
    expect client.post(path, `{"to_um":500400}`).status() == 201
    expect engineer().get("/jobs/{job}/cuts").int_at("items.size") == 1
  })
}

test "a measurement that races a cut's order doesn't count as one from after the cut" {
  with_server(() => {
    sleeve = add_sleeve(open_job(), "B1", 500_300)
    statuses = simulate(only: [], () => tasks.map_index(2, i => {
      (if i == 0 {
        shop.order(sleeve, 500_400)
      } else {
        shop.measure(sleeve, even(500_310))
      }).status()
    }))

    expect statuses == [201, 201] or statuses == [201, 409]
    expect engineer().get("/parts/{sleeve}").text_at("state") == "being_machined"
  })
}

fn health() -> Int { anonymous().get("/healthz").status() }

test "the health check fails while the database is down, and needs no token" {
  with_server(() => {
    expect health() == 200

    set_peer("sql", :down)
    expect engineer().get("/jobs").status() == 503
    expect becomes_true(10s, () => health() == 503)

    set_peer("sql", :ok)
    expect becomes_true(10s, () => health() == 200)
  })
}

// The time that a slow reply takes counts too. Each core reuses its last answer for a moment, so
// they may disagree at first.
fn expect_health_soon(status: Int) {
  began = Clock.monotonic()
  expect becomes_true(10s, () => health() == status)
  expect Clock.monotonic() - began <= 10s

  scenarios.wait(began + 10s - Clock.monotonic())
  expect consistently(10s, () => health() == status)
}

// This leaves the pool with idle connections, each of which an outage makes useless.
fn keep_busy() { _ = tasks.map_index(16, _ => open_job()) }

test "the health check follows each kind of outage within 10 s" {
  with_server(() => {
    keep_busy()
    set_peer("sql", each(:down, :drop, :stall))
    expect_health_soon(503)

    set_peer("sql", :ok)
    expect_health_soon(200)
    expect engineer().get("/jobs").status() == 200
  })
}

test "the health check recovers within 10 s of a failover that leaves the old connections silent" {
  with_server(() => {
    keep_busy()
    silence_connections("sql")
    expect_health_soon(200)
  })
}

// Leaves a job with an approved pair, a pair with its sleeve on the lathe, a pair that still needs
// its cut, and some free parts.
fn set_up_shop(name: Str) -> Customer {
  (lead, machinist, job) = (hire("{name} lead", "engineer"), hire(name), open_job())
  _ = [
    shop.set_clearance(job, 400, 601),
    shop.set_tolerance(job, 0, 1),
    shop.set_min_depth(job, 150),
  ]
  (shaft, sleeve) = (add_shaft(job, "{name}1", 500_000), add_sleeve(job, "{name}1", 500_300))
  pairing = shop.hold(shaft, sleeve).int_at("id")
  _ = shop.finish(shop.order(sleeve, 500_400).int_at("id"))
  _ = shop.measure(sleeve, even(500_410))
  _ = shop.approve(pairing)

  on_lathe = add_sleeve(job, "{name}2", 500_300)
  _ = shop.hold(add_shaft(job, "{name}2", 500_000), on_lathe)
  _ = shop.order(on_lathe, 500_400)
  _ = shop.hold(add_shaft(job, "{name}3", 500_000), add_sleeve(job, "{name}3", 500_300))

  // The search copies these requests. This cut is called off, so that its order can be sent again.
  (diameters, bores) = ("[[500000,499990],[499980,499995]]", "[[500300,500310],[500320,500305]]")
  _ = enter_shaft(job, "{name}4", diameters, caller: lead)
  free = enter_sleeve(job, "{name}4", bores, caller: lead).int_at("id")
  cut = shop.finish(lead.post("/parts/{free}/cuts", `{"to_um":500400}`).int_at("id")).int_at("id")
  _ = lead.post("/cuts/{cut}/cancel", "")
  _ = machinist.post("/parts/{free}/measurements", "\{\"readings_um\":{bores}}")
  _ = add_sleeve(job, "{name}5", 500_500)
  for list in ["/jobs/{job}/parts", "/jobs/{job}/cuts"] {
    _ = machinist.get("{list}?after={machinist.get("{list}?limit=1").text_at("next")}")
  }

  Customer {
    people: [lead, machinist],
    refused: [
      (machinist, "/accounts/*"),
      (machinist, "POST /jobs"),
      (machinist, "POST /pairings"),
      (machinist, "POST /parts/:part_id/cuts"),
      (machinist, "POST /cuts/:id/cancel"),
      (machinist, "PUT DELETE /*"),
    ],
    never_changes: [
      ([machinist], "select * from job"),
      ([machinist], "select * from pairing"),
      ([machinist], "select id, part_id, to_um, cancelled_at from cut"),
    ],
  }
}

// This finds each route by itself, including any that's added later.
test "no route lets a machinist do an engineer's work" {
  set_time_limit(5m)
  access_test.run(with_server, set_up_shop, [:shared("/*")], read_rows: test_db.rows)
}

// A request that broke one of the rules from db_rules would get a 500.
test "no run of requests breaks a rule" (seed: sim.Seed) {
  set_time_limit(5m)
  request_search.run(with_server, seed, set_up_shop)
}
