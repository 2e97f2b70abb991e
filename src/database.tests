// No route sends these statements. They show that the database would refuse one that did.
import keys { KeyChecks }
import sql
import server/scenarios
import server/test_db
import ./main
import ./shop {
  add_shaft, add_sleeve, enter_shaft, enter_sleeve, open_job, refusal_in, usual_tolerance,
  with_server,
}

with scenarios, Keys, KeyChecks = shop.fake_keys()

// Returns what the database said against the statement, or "" if it was saved.
fn objection(statement: Sql) -> Text {
  with db.Pool = db.new_pool(), db.Db = test_db.of_scene() {
    db.transaction(tx => tx.execute(db.unchecked(statement))) catch e { return "{e.detail()}" }
  }

  ""
}

test "the database keeps the rules by itself" {
  with_server(() => {
    // Parts 1 and 2 are approved, 3 is free, and 4 is on the lathe. Each has one measurement.
    job = open_job()
    _ = shop.approve(
      shop.hold(add_shaft(job, "R1", 500_000), add_sleeve(job, "B1", 500_500)).int_at("id")
    )
    _ = add_shaft(job, "R2", 500_000)
    _ = shop.order(add_sleeve(job, "B2", 500_300), 500_400)

    expect objection("insert into pairing (job_id, shaft_id, sleeve_id) values (1, 3, 2)")
      .contains("pairing_sleeve_id_key")
    expect objection("insert into pairing (job_id, shaft_id, sleeve_id) values (1, 4, 3)")
      .contains("pairs_a_shaft_with_a_sleeve")
    expect objection("insert into cut values (9, 3, 3, 489999, 1)")
      .contains("cut_stops_at_the_minimum")
    expect objection("update cut set to_um = 510001").contains("cut_stops_at_the_minimum")
    expect objection("insert into measurement values (9, 4, '[[1],[1]]', 1)")
      .contains("not_measured_on_the_lathe")
    expect objection("delete from part where id = 4").contains("not_removed_on_the_lathe")
    expect objection("insert into measurement values (9, 1, '[[1],[1]]', 1)")
      .contains("approved_as_last_measured")
    expect objection("insert into measurement values (9, 2, '[[1],[1]]', 1)")
      .contains("approved_as_last_measured")
    expect objection("insert into cut values (9, 1, 1, 499999, 1)")
      .contains("not_cut_since_measured")
    expect objection("insert into cut values (9, 2, 2, 500501, 1)")
      .contains("not_cut_since_measured")
    expect objection("update job set min_clearance_um = 501").contains("approved_within_clearance")
    expect objection("update job set max_clearance_um = 499").contains("approved_within_clearance")
    expect objection("update job set min_clearance_um = 500, max_clearance_um = 500") == ""
  })
}

test "the database keeps a machined part until it's measured again" {
  with_server(() => {
    sleeve = add_sleeve(open_job(), "B1", 500_300)
    for to_um in [500_400, 500_500] {
      _ = shop.finish(shop.order(sleeve, to_um).int_at("id"))
      expect objection("delete from part").contains("not_removed_until_measured")
      _ = shop.measure(sleeve, shop.even(to_um))
    }

    _ = shop.cancel(shop.order(sleeve, 500_600).int_at("id"))
    expect objection("delete from part").contains("not_removed_until_measured")
    _ = shop.measure(sleeve, shop.even(500_500))
    expect objection("delete from part") == ""
  })
}

test "the database refuses a first measurement that doesn't show the cut that was made" {
  with_server(() => {
    job = open_job()
    _ = enter_shaft(job, "R1", "[[499990],[500000]]")
    _ = enter_sleeve(job, "B1", "[[500310],[500300]]")
    _ = [shop.order(1, 499_900), shop.order(2, 500_400)].map(it => shop.finish(it.int_at("id")))

    rule = "measurement_shows_the_cut"
    expect objection("insert into measurement values (7, 1, '[[499900,500000],[499900]]', 1)")
      .contains(rule)
    expect objection("insert into measurement values (7, 2, '[[500400,500300],[500400]]', 1)")
      .contains(rule)
    expect objection("insert into measurement values (7, 1, '[[499999],[499999]]', 1)") == ""
    expect objection("insert into measurement values (8, 2, '[[500301],[500301]]', 1)") == ""
    expect objection("insert into measurement values (9, 2, '[[500300],[500300]]', 1)") == ""
  })
}

test "the database checks an approval's gaps against the readings" {
  with_server(() => {
    expect shop.approve(shop.hold_uneven_pair(open_job())).status() == 200

    rule = "approved_gaps_are_as_measured"
    expect objection("update approval set tightest_um = 590, loosest_um = 410").contains(rule)
    expect objection("update approval set tightest_um = 411").contains(rule)
    expect objection("update approval set tightest_um = 409").contains(rule)
    expect objection("update approval set loosest_um = 589").contains(rule)
    expect objection("update approval set loosest_um = 591").contains(rule)
    expect objection(
      "update measurement set readings_um = jsonb_set(readings_um, array['1', '0'], '1')"
    ).contains(rule)
    expect objection("update measurement set readings_um = readings_um || '[[1]]' where id = 2")
      .contains(rule)
    expect objection("update approval set tightest_um = 410, loosest_um = 590") == ""
  })
}

test "the database checks a cut against its part's readings" {
  with_server(() => {
    // Parts 1 and 2 are sound, and 3 and 4 are worn out at one reading. Each has one measurement.
    job = open_job()
    expect enter_shaft(job, "R1", "[[490000],[499000,500000]]").status() == 201
    expect enter_sleeve(job, "B1", "[[510000],[501000,500300]]").status() == 201
    expect enter_shaft(job, "R2", "[[500000],[500000,489999]]").status() == 201
    expect enter_sleeve(job, "B2", "[[500300],[500300,510001]]").status() == 201

    rule = "cut_removes_metal_from_a_sound_part"
    expect objection("insert into cut values (9, 1, 1, 500000, 1)").contains(rule)
    expect objection("insert into cut values (9, 2, 2, 500300, 1)").contains(rule)
    expect objection("insert into cut values (9, 3, 3, 499999, 1)").contains(rule)
    expect objection("insert into cut values (9, 4, 4, 500301, 1)").contains(rule)
    expect objection("insert into cut values (9, 1, 2, 499999, 1)").contains(rule)
    expect shop.order(1, 499_999).status() == 201 and shop.order(2, 500_301).status() == 201
  })
}

test "the database keeps an open order one that its pair needs, and that makes it fit" {
  with_server(() => {
    // Each pair binds at 300, and has gaps of 400 to 450 once cut. Parts 1 and 4 are at their
    // limits.
    job = open_job()
    _ = enter_shaft(job, "R1", "[[500000],[499990,499950]]", 499_950)
    _ = enter_sleeve(job, "B1", "[[500300],[500310,500340]]")
    _ = enter_shaft(job, "R2", "[[500000],[499990,499950]]")
    _ = enter_sleeve(job, "B2", "[[500300],[500310,500350]]", 500_350)
    _ = [shop.hold(1, 2), shop.hold(3, 4)]

    rule = "open_order_suits_its_pair"
    expect objection("insert into cut values (9, 2, 2, 500399, 1)").contains(rule)
    expect objection("insert into cut values (9, 3, 3, 499901, 1)").contains(rule)
    for (part, to_um) in [(2, 500_400), (3, 499_900)] {
      cut = shop.order(part, to_um).int_at("id")
      expect objection("update job set min_clearance_um = 401").contains(rule)
      expect objection("update job set min_clearance_um = 300").contains(rule)
      expect objection("update job set max_clearance_um = 449").contains(rule)
      expect objection("update job set min_clearance_um = 301, max_clearance_um = 450") == ""
      expect objection("update job set min_clearance_um = 400, max_clearance_um = 600") == ""
      expect objection("delete from pairing").contains("not_released_on_the_lathe")

      // The mate would be worn out, or would still bind.
      if part == 2 {
        expect objection("insert into measurement values (9, 1, '[[500000],[499949]]', 1)")
          .contains(rule)
        expect objection("insert into measurement values (9, 1, '[[500001],[500000]]', 1)")
          .contains(rule)
        _ = shop.finish(cut)
      } else {
        expect objection("insert into measurement values (9, 4, '[[500300],[500351]]', 1)")
          .contains(rule)
        expect objection("insert into measurement values (9, 4, '[[500299],[500300]]', 1)")
          .contains(rule)
        _ = shop.cancel(cut)
      }
    }

    expect objection("update job set min_clearance_um = 1") == ""
    expect objection("delete from pairing") == ""
  })
}

test "the database refuses a cut, a cancellation or an approval in a machinist's name" {
  with_server(() => {
    // The machinist's account is 2. Parts 1 and 2 are held and fit, and 3 is free.
    (_, job) = (shop.hire("bia"), open_job())
    _ = shop.hold(add_shaft(job, "R1", 500_000), add_sleeve(job, "B1", 500_500))
    _ = add_shaft(job, "R2", 500_000)

    expect objection("insert into cut values (9, 3, 3, 499999, 2)")
      .contains("cut_is_ordered_by_an_engineer")
    expect objection("insert into approval values (1, 1, 2, 500, 500, 2)")
      .contains("approval_is_by_an_engineer")
    expect objection("insert into cut values (9, 3, 3, 499999, 1)") == ""
    expect objection("insert into approval values (1, 1, 2, 500, 500, 1)") == ""

    expect objection("update cut set cancelled_by = 2, cancelled_at = now()")
      .contains("cut_is_cancelled_by_an_engineer")
    expect objection("update cut set cancelled_at = now()").contains("cancelled_by_someone")
    expect objection("update cut set cancelled_by = 1, cancelled_at = now()") == ""
  })
}

test "the database keeps each tolerance within a quarter of the clearance's range" {
  with_server(() => {
    _ = open_job(usual_tolerance)

    rule = "clearance_has_room_for_tolerance"
    expect objection("update job set cut_tolerance_um = -1").contains(rule)
    expect objection("update job set cut_tolerance_um = 51").contains(rule)
    expect objection("update job set purchase_tolerance_um = -1").contains(rule)
    expect objection("update job set purchase_tolerance_um = 51").contains(rule)
    expect objection("update job set max_clearance_um = 519").contains(rule)
    expect objection("update job set cut_tolerance_um = 50, purchase_tolerance_um = 50") == ""
  })
}

test "the database checks an order wherever it lands, by the tolerance that it was given" {
  with_server(() => {
    // Parts 1 and 2 are free. 3 and 4 are held, as are 5 and 6, and each pair binds at 200.
    job = open_job(usual_tolerance)
    for tag in ["a", "b", "c"] {
      _ = [add_shaft(job, tag, 500_000), add_sleeve(job, tag, 500_200)]
    }

    _ = [shop.hold(3, 4), shop.hold(5, 6)]
    expect objection("insert into cut values (9, 1, 1, 495000, 1)")
      .contains("cut_is_given_its_jobs_tolerance")

    _ = [
      shop.order(1, 495_000),
      shop.order(2, 505_000),
      shop.order(3, 499_700),
      shop.order(6, 500_500),
    ]
    expect objection("update job set cut_tolerance_um = 0") == ""
    for (part, allowed, refused, rule) in [
      (1, 490_020, 490_019, "cut_stops_at_the_minimum"),
      (2, 509_980, 509_981, "cut_stops_at_the_minimum"),
      (1, 499_979, 499_980, "cut_removes_metal_from_a_sound_part"),
      (2, 500_221, 500_220, "cut_removes_metal_from_a_sound_part"),
      (3, 499_780, 499_781, "open_order_suits_its_pair"),
      (3, 499_620, 499_619, "open_order_suits_its_pair"),
      (6, 500_420, 500_419, "open_order_suits_its_pair"),
      (6, 500_580, 500_581, "open_order_suits_its_pair"),
    ] {
      expect objection("update cut set to_um = {refused} where part_id = {part}").contains(rule)
      expect objection("update cut set to_um = {allowed} where part_id = {part}") == ""
    }
  })
}

// ## Databases that older builds wrote

// The migrations of a build that didn't have this step yet.
fn steps_before(step: db.Step) -> List<db.Step> {
  at = Migrations.steps.find_where(other => other.statement() == step.statement())
    else panic("the step is one of the migrations")
  copy Migrations.steps[..at]
}

test "the admin has no stored token, even if an older build gave them one" {
  inserts: Sql = """
    insert into account (name, role, token_hash) values ('ana', 'engineer', 'hers');
    update account set token_hash = 'old' where id = 1
    """
  test_db.run(main.main, steps_before(tables.create_job), inserts: [inserts], () => {
    expect test_db.rows("select name from account where token_hash is not null") == [["ana"]]
    expect objection("update account set token_hash = 'new' where id = 1")
      .contains("admin_has_no_stored_token")
  })
}

test "cuts that an older build finished count as made, and what it believed is kept" {
  // Both sleeves' cuts are finished, and the first has since been given its old readings.
  inserts: Sql = """
    insert into job values (1, 'Mill 1', 2, 400, 600);
    insert into part values
      (1, 1, 'sleeve', 'B1', null, 590000, 40000), (2, 1, 'sleeve', 'B2', null, 590000, 40000);
    insert into measurement (part_id, readings_um, measured_by)
      select part_id, '[[500500],[500500]]', 1 from unnest(array[1, 2, 1]) part_id;
    insert into cut values
      (1, 1, 1, 505000, 1, now(), 1, now()), (2, 2, 2, 505000, 1, now(), 1, now())
    """
  test_db.run(main.main, steps_before(tables.cancel_cut), inserts: [inserts], () => {
    expect shop.state_of(1) == "measured"
    expect refusal_in(shop.measure(2, shop.even(500_500))) == "409 cut_not_shown"
    expect shop.cancel(2).status() == 200 and shop.measure(2, shop.even(500_500)).status() == 201
  })
}

test "an older build's order that no longer suits its pair doesn't stop the server" {
  // The clearance has changed, so that the pair fits uncut.
  inserts: Sql = """
    insert into job values (1, 'Mill 1', 2, 150, 300);
    insert into part values
      (1, 1, 'shaft', 'R1', 490000, null, null), (2, 1, 'sleeve', 'B1', null, 590000, 40000);
    insert into measurement (part_id, readings_um, measured_by)
      values (1, '[[500000],[500000]]', 1), (2, '[[500200],[500200]]', 1);
    insert into pairing values (1, 1, 1, 2);
    insert into cut values (1, 2, 2, 500400, 1)
    """
  test_db.run(main.main, steps_before(tables.cancel_cut), inserts: [inserts], () => {
    expect shop.set_tolerance(1, 20, 30).status() == 200
    expect refusal_in(shop.set_clearance(1, 150, 301)) == "409 cut_in_progress"
    expect refusal_in(shop.release(1)) == "409 cut_in_progress"
    expect shop.set_clearance(1, 400, 600).status() == 200
    expect refusal_in(shop.set_clearance(1, 150, 300)) == "409 cut_in_progress"
    expect shop.cancel(1).status() == 200 and shop.set_clearance(1, 150, 300).status() == 200
  })
}

test "an older build's jobs and orders have no tolerance, and its orders keep to that" {
  inserts: Sql = """
    insert into job values (1, 'Mill 1', 2, 400, 600);
    insert into part values
      (1, 1, 'shaft', 'R1', 490000, null, null), (2, 1, 'sleeve', 'B1', null, 580400, 40000);
    insert into measurement (part_id, readings_um, measured_by)
      values (1, '[[500000],[500000]]', 1), (2, '[[500200],[500200]]', 1);
    insert into pairing values (1, 1, 1, 2);
    insert into cut values (1, 2, 2, 500400, 1)
    """
  test_db.run(main.main, steps_before(tables.job_tolerance), inserts: [inserts], () => {
    expect shop.engineer().get("/jobs/1").json_at("tolerance") == shop.tolerance_body(0, 0)
    expect shop.set_tolerance(1, 20, 30).status() == 200
    expect shop.set_clearance(1, 400, 601).status() == 200
    expect shop.finish(1).int_at("tolerance_um") == 0
  })
}

test "an older build's job has a minimum depth of 0" {
  inserts: Sql = "insert into job values (1, 'Mill 1', 2, 400, 600, 20, 30)"
  test_db.run(main.main, steps_before(tables.job_min_depth), inserts: [inserts], () => {
    expect shop.engineer().get("/jobs/1").int_at("min_depth_um") == 0
    expect shop.set_min_depth(1, 100).json_at("tolerance") == shop.tolerance_body(20, 30)
  })
}

test "a stored measurement with a dropped digit stands until its part is measured again" {
  inserts: Sql = """
    insert into job (name, points, min_clearance_um, max_clearance_um) values ('Mill 1', 2, 400, 600);
    insert into part (job_id, kind, tag, min_diameter_um) values (1, 'shaft', 'R1', 490000);
    insert into measurement (part_id, readings_um, measured_by) values (1, '[[500000],[50000]]', 1)
    """
  test_db.run(main.main, Migrations.steps, inserts: [inserts], () => {
    expect shop.plan_of(1).text_at("worn_out.0.tag") == "R1"
    expect shop.measure(1, shop.even(500_000)).status() == 201
    expect shop.plan_of(1).json_at("worn_out") == "[]"
    expect shop.engineer().get("/parts/1/measurements").json_at("items.0.readings_um")
      == "[[500000],[50000]]"
  })
}
