import keys { KeyChecks }
import random
import server/row_ids { Id }
import server/scenarios
import ./model
import ./plan_check { Entry }
import ./shop {
  add_shaft, add_sleeve, engineer, enter_shaft, enter_sleeve, open_job, plan_of, refusal_in,
  usual_tolerance, with_server,
}

with scenarios, Keys, KeyChecks = shop.fake_keys()

test "a plan has the fits, the cuts and what's left over" {
  with_server(() => {
    job = open_job()
    _ = [add_shaft(job, "R1", 500_000), add_shaft(job, "R2", 502_000)]
    for (tag, bore) in [("B1", 502_370), ("B2", 500_500), ("B3", 510_001), ("B4", 509_000)] {
      _ = add_sleeve(job, tag, bore)
    }

    plan = plan_of(job)
    expect plan.json_at("fits")
      == `[{"shaft":{"id":1,"tag":"R1"},"sleeve":{"id":4,"tag":"B2"},`
        + `"gaps":{"tightest_um":500,"loosest_um":500}}]`
    expect plan.json_at("near_misses")
      == `[{"shaft":{"id":2,"tag":"R2"},"sleeve":{"id":3,"tag":"B1"},`
        + `"cut":{"part":"sleeve","to_um":502400,"no_further_than_um":502600,"depth_um":30}}]`
    expect plan.json_at("purchases") == "[]"
    expect plan.json_at("worn_out") == `[{"id":5,"tag":"B3"}]`
    expect plan.json_at("spare_sleeves") == `[{"id":6,"tag":"B4"}]`
  })
}

test "a plan lists each kind of purchase" {
  with_server(() => {
    job = open_job()
    _ = enter_shaft(job, "R1", "[[500000],[500300]]")
    _ = [add_shaft(job, "R2", 489_000), add_shaft(job, "R3", 489_000, min_diameter: 509_000)]
    _ = add_sleeve(job, "B1", 505_000)

    plan = plan_of(job)
    expect plan.json_at("purchases")
      == `[{"buy":"sleeve","for_shaft":{"id":1,"tag":"R1"},"bore":{"min_um":500600,"max_um":500600},`
        + `"turn_first":{"part":"shaft","to_um":500200,"no_further_than_um":500000,"depth_um":100}},`
        + `{"buy":"shaft","replaces":{"id":2,"tag":"R2"},"for_sleeve":{"id":4,"tag":"B1"},`
        + `"diameter":{"min_um":504400,"max_um":504600}},`
        + `{"buy":"shaft_and_sleeve","replaces":{"id":3,"tag":"R3"},"min_diameter_um":509000}]`
    expect plan.json_at("spare_sleeves") == "[]" and plan.int_at("worn_out.size") == 2
  })
}

test "a sleeve goes to the shaft that would have to be turned for a new one" {
  with_server(() => {
    // Both shafts fit the sleeve, but no round bore would fit the tapered one.
    shafts = [("straight", "[[499950],[499950]]"), ("tapered", "[[500090],[499810]]")]
    for entered in [shafts[..], shafts.reversed()[..]] {
      job = open_job()
      for (tag, readings) in entered { _ = enter_shaft(job, tag, readings) }
      _ = enter_sleeve(job, "B1", "[[500500],[500400]]")

      plan = plan_of(job)
      expect plan.text_at("fits.0.shaft.tag") == "tapered" and not plan.contains("turn_first")
    }
  })
}

test "of two sleeves that fit, the one that would suit a new shaft is kept for it" {
  with_server(() => {
    // R1 fits both sleeves, but a shaft that replaces R2 would bind in the narrow one.
    sleeves = [("wide", 500_600), ("narrow", 500_400)]
    for entered in [sleeves[..], sleeves.reversed()[..]] {
      job = open_job()
      _ = [add_shaft(job, "R1", 500_000), add_shaft(job, "R2", 489_000, min_diameter: 495_148)]
      for (tag, bore) in entered { _ = add_sleeve(job, tag, bore) }

      plan = plan_of(job)
      expect plan.text_at("purchases.0.buy") == "shaft"
      expect plan.text_at("purchases.0.for_sleeve.tag") == "wide"
      expect plan.text_at("fits.0.sleeve.tag") == "narrow"
    }
  })
}

test "a plan only uses its own job's parts" {
  with_server(() => {
    (job, other) = (open_job(), open_job())
    expect plan_of(job).json_at("fits") == "[]"

    _ = [add_shaft(job, "R1", 500_000), add_sleeve(other, "B1", 500_500)]
    expect plan_of(job).json_at("purchases.0.bore") == `{"min_um":500400,"max_um":500600}`
    expect engineer().get("/jobs/9/plan").status() == 404
  })
}

test "a part that's off the lathe stays out of the plan until it's measured again" {
  with_server(() => {
    job = open_job()
    (shaft, sleeve) = (add_shaft(job, "R1", 500_000), add_sleeve(job, "B1", 500_500))
    for (part, to_um, other) in [
      (shaft, 499_990, "spare_sleeves"),
      (sleeve, 500_510, "purchases"),
    ] {
      _ = shop.finish(shop.order(part, to_um).int_at("id"))
      plan = plan_of(job)
      expect plan.int_at("waiting.size") == 1 and plan.int_at("waiting.0.id") == part
      expect plan.json_at("fits") == "[]" and plan.json_at("near_misses") == "[]"
      expect plan.int_at("{other}.size") == 1

      _ = shop.measure(part, shop.even(to_um))
      expect plan_of(job).int_at("fits.size") == 1 and plan_of(job).json_at("waiting") == "[]"
    }
  })
}

// ## With a tolerance

// The plan's only near miss, for a 500000 shaft and a 500200 sleeve with these limits.
fn near_miss_in(min_diameter: Int, max_bore: Int) -> Text {
  job = open_job(usual_tolerance)
  _ = [add_shaft(job, "R1", 500_000, min_diameter), add_sleeve(job, "B1", 500_200, max_bore)]
  plan_of(job).json_at("near_misses.0.cut")
}

test "a planned cut leaves the lathe room to miss, even if that means cutting the other part" {
  with_server(() => {
    expect near_miss_in(490_000, 510_000)
      == `{"part":"sleeve","to_um":500420,"no_further_than_um":500580,"depth_um":220}`
    expect near_miss_in(490_000, 500_440)
      == `{"part":"sleeve","to_um":500420,"no_further_than_um":500420,"depth_um":220}`
    expect near_miss_in(490_000, 500_439)
      == `{"part":"shaft","to_um":499780,"no_further_than_um":499620,"depth_um":220}`
  })
}

test "a sleeve is bought if neither part leaves the lathe room to miss" {
  with_server(() => {
    job = open_job(usual_tolerance)
    shaft = add_shaft(job, "R1", 500_000, min_diameter: 499_761)
    sleeve = add_sleeve(job, "B1", 500_200, max_bore: 500_439)

    plan = plan_of(job)
    expect plan.json_at("near_misses") == "[]" and plan.int_at("spare_sleeves.0.id") == sleeve
    expect plan.json_at("purchases.0.bore") == `{"min_um":500400,"max_um":500600}`
    expect refusal_in(shop.hold(shaft, sleeve)) == "409 no_fit"
  })
}

test "a shaft is turned first if it would leave the supplier too little room" {
  with_server(() => {
    job = open_job(usual_tolerance)
    _ = enter_shaft(job, "R1", "[[500140],[500000]]")
    uneven = enter_shaft(job, "R2", "[[500141],[500000]]").int_at("id")

    bore = `"bore":{"min_um":500540,"max_um":500600}`
    plan = plan_of(job)
    expect plan.json_at("purchases.0")
      == `{"buy":"sleeve","for_shaft":{"id":1,"tag":"R1"},` + bore + "}"
    expect plan.json_at("purchases.1")
      == `{"buy":"sleeve","for_shaft":{"id":2,"tag":"R2"},`
        + bore
        + `,"turn_first":{"part":"shaft","to_um":500120,"no_further_than_um":500020,"depth_um":21}}`
    expect plan.json_at("before_buying") == only_step(uneven, "R2", "turn")

    // The shallowest landing is enough.
    _ = shop.finish(shop.order(uneven, 500_120).int_at("id"))
    _ = shop.measure(uneven, "[[500140],[500000]]")
    expect plan_of(job).json_at("purchases.1.bore") == plan.json_at("purchases.1.bore")
    expect plan_of(job).json_at("before_buying") == "[]"
  })
}

test "at the widest tolerance, a shaft at its minimum can still be turned for a new sleeve" {
  with_server(() => {
    job = open_job()
    _ = enter_shaft(job, "R1", "[[490101],[490000]]")
    _ = shop.set_tolerance(job, 50, 50)
    expect plan_of(job).json_at("purchases.0.bore") == `{"min_um":490500,"max_um":490600}`
    expect plan_of(job).json_at("purchases.0.turn_first")
      == `{"part":"shaft","to_um":490050,"no_further_than_um":490050,"depth_um":51}`
  })
}

// The plan for a worn-out shaft, and a sleeve with these readings.
fn plan_to_replace_shaft(bores: Str) -> scenarios.Reply {
  job = open_job(usual_tolerance)
  _ = add_shaft(job, "R1", 489_000)
  _ = enter_sleeve(job, "B1", bores)
  plan_of(job)
}

test "a spare sleeve is only kept for a new shaft if it leaves the supplier room" {
  with_server(() => {
    kept = plan_to_replace_shaft("[[500640],[500500]]")
    expect kept.text_at("purchases.0.for_sleeve.tag") == "B1"
    expect kept.json_at("purchases.0.diameter") == `{"min_um":500040,"max_um":500100}`

    passed_over = plan_to_replace_shaft("[[500641],[500500]]")
    expect passed_over.text_at("purchases.0.buy") == "shaft_and_sleeve"
    expect passed_over.text_at("spare_sleeves.0.tag") == "B1"
  })
}

// ## With a minimum depth

fn boring(to_um: Int, no_further_than_um: Int, depth_um: Int) -> Text {
  json.encode(Cut { part: :sleeve, to_um, no_further_than_um, depth_um })
}

// The plan for a 500000 shaft and a sleeve of this size, with a minimum depth of 100.
fn plan_with_sleeve(bore: Int) -> scenarios.Reply {
  job = open_job(usual_tolerance, min_depth_um: 100)
  _ = [add_shaft(job, "R1", 500_000), add_sleeve(job, "B1", bore)]
  plan_of(job)
}

test "only a light cut is deepened, and only to the minimum depth" {
  with_server(() => {
    expect plan_with_sleeve(500_390).json_at("near_misses.0.cut") == boring(500_490, 500_580, 100)
    expect plan_with_sleeve(500_321).json_at("near_misses.0.cut") == boring(500_421, 500_580, 100)
    expect plan_with_sleeve(500_320).json_at("near_misses.0.cut") == boring(500_420, 500_580, 100)
    expect plan_with_sleeve(500_200).json_at("near_misses.0.cut") == boring(500_420, 500_580, 220)

    uncut = plan_with_sleeve(500_400)
    expect uncut.int_at("fits.size") == 1 and uncut.json_at("near_misses") == "[]"
  })
}

test "the part to cut is chosen by the new depths" {
  with_server(() => {
    job = open_job(usual_tolerance, min_depth_um: 100)
    _ = enter_shaft(job, "R1", "[[500030],[500000]]")
    _ = enter_sleeve(job, "B1", "[[500420],[500400]]")
    expect plan_of(job).json_at("near_misses.0.cut") == boring(500_500, 500_580, 100)

    _ = shop.set_min_depth(job, 0)
    expect plan_of(job).json_at("near_misses.0.cut")
      == `{"part":"shaft","to_um":500000,"no_further_than_um":499840,"depth_um":30}`
  })
}

test "the pairs are chosen by the new depths" {
  with_server(() => {
    job = open_job(usual_tolerance, min_depth_um: 100)
    _ = [add_shaft(job, "R1", 500_000), add_shaft(job, "R2", 500_060)]
    _ = [add_sleeve(job, "B1", 500_380), add_sleeve(job, "B2", 500_320)]

    plan = plan_of(job)
    for at, (shaft, sleeve, cut) in [
      ("R1", "B2", boring(500_420, 500_580, 100)),
      ("R2", "B1", boring(500_480, 500_640, 100)),
    ] {
      expect plan.text_at("near_misses.{at}.shaft.tag") == shaft
      expect plan.text_at("near_misses.{at}.sleeve.tag") == sleeve
      expect plan.json_at("near_misses.{at}.cut") == cut
    }
  })
}

test "a sleeve that's too thin for the minimum depth gives way to one of just that depth" {
  with_server(() => {
    for (bore, cut) in [
      (500_320, boring(500_420, 500_580, 100)),
      (500_319, boring(500_440, 500_440, 50)),
    ] {
      sleeves = [("thin", 500_390, 500_460), ("thick", bore, 510_000)]
      for entered in [sleeves[..], sleeves.reversed()[..]] {
        job = open_job(usual_tolerance, min_depth_um: 100)
        _ = add_shaft(job, "R1", 500_000, min_diameter: 500_000)
        for (tag, size, max_bore) in entered { _ = add_sleeve(job, tag, size, max_bore) }

        expect plan_of(job).json_at("near_misses.0.cut") == cut
      }
    }
  })
}

// The plan's purchase has these bores, once its shaft is turned like this.
fn expect_turning(job: Int, bore: (Int, Int), to_um: Int, no_further_than_um: Int, depth_um: Int) {
  plan = plan_of(job)
  expect plan.json_at("purchases.0.bore") == json.encode(Sizes { min_um: bore.0, max_um: bore.1 })
  expect plan.json_at("purchases.0.turn_first")
    == json.encode(Cut { part: :shaft, to_um, no_further_than_um, depth_um })
}

test "a light turning for a new sleeve is deepened, and a shaft that needs none gets none" {
  with_server(() => {
    job = open_job(usual_tolerance, min_depth_um: 100)
    _ = enter_shaft(job, "R1", "[[500141],[500000]]")
    _ = enter_shaft(job, "R2", "[[500140],[500000]]")
    expect_turning(job, (500_461, 500_600), 500_041, 500_020, 100)
    expect plan_of(job).json_at("purchases.1")
      == `{"buy":"sleeve","for_shaft":{"id":2,"tag":"R2"},"bore":{"min_um":500540,"max_um":500600}}`
  })
}

test "a turning that may land under the shaft's thinnest place gets a smaller sleeve" {
  with_server(() => {
    job = open_job(usual_tolerance, min_depth_um: 121)
    _ = enter_shaft(job, "R1", "[[500141],[500000]]")
    expect_turning(job, (500_440, 500_600), 500_020, 500_020, 121)

    _ = shop.set_min_depth(job, 122)
    expect_turning(job, (500_439, 500_599), 500_019, 500_019, 122)
  })
}

test "a turning for a new sleeve stops short of the minimum depth at the shaft's minimum" {
  with_server(() => {
    job = open_job(usual_tolerance, min_depth_um: 5_000_000)
    shaft = enter_shaft(job, "R1", "[[490151],[490010]]").int_at("id")
    expect_turning(job, (490_440, 490_600), 490_020, 490_020, 131)

    _ = shop.finish(shop.order(shaft, 490_020).int_at("id"))
    _ = shop.measure(shaft, "[[490040],[490000]]")
    expect plan_of(job).json_at("purchases.0.bore") == `{"min_um":490440,"max_um":490600}`
    expect plan_of(job).json_at("before_buying") == "[]"
  })
}

// ## Before buying

fn only_step(id: Int, tag: Str, step: Str) -> Text {
  "[\{\"part\":\{\"id\":{id},\"tag\":\"{tag}\"},\"step\":\"{step}\"}]"
}

test "a held shaft that's worn out is to be released before buying" {
  with_server(() => {
    job = open_job()
    shaft = add_shaft(job, "R1", 500_000)
    pairing = shop.hold(shaft, add_sleeve(job, "B1", 500_500)).int_at("id")
    expect plan_of(job).json_at("before_buying") == "[]"

    _ = shop.measure(shaft, shop.even(489_950))
    expect plan_of(job).json_at("before_buying") == only_step(shaft, "R1", "release")

    _ = shop.release(pairing)
    plan = plan_of(job)
    expect plan.json_at("before_buying") == "[]" and plan.text_at("purchases.0.buy") == "shaft"
    expect plan.text_at("purchases.0.for_sleeve.tag") == "B1"
    expect plan.json_at("purchases.0.diameter") == `{"min_um":499900,"max_um":500100}`
  })
}

test "a held part that's on the lathe is to be measured before buying" {
  with_server(() => {
    job = open_job()
    (shaft, sleeve) = (add_shaft(job, "R1", 500_000), add_sleeve(job, "B1", 500_200))
    _ = [shop.hold(shaft, sleeve), shop.order(sleeve, 500_400)]
    expect shop.measure(shaft, shop.even(499_950)).status() == 201
    expect plan_of(job).json_at("before_buying") == only_step(sleeve, "B1", "measure")
  })
}

test "a shaft is turned and measured before its new sleeve is bought" {
  with_server(() => {
    job = open_job()
    shaft = enter_shaft(job, "R1", "[[500090],[499810]]").int_at("id")
    expect plan_of(job).text_at("purchases.0.buy") == "sleeve"
    expect plan_of(job).int_at("purchases.0.turn_first.to_um") == 500_010
    expect plan_of(job).json_at("before_buying") == only_step(shaft, "R1", "turn")

    cut = shop.order(shaft, 500_010).int_at("id")
    expect plan_of(job).json_at("before_buying") == only_step(shaft, "R1", "measure")
    expect shop.set_clearance(job, 400, 601).status() == 200

    _ = [shop.finish(cut), shop.measure(shaft, "[[500010],[499810]]")]
    expect plan_of(job).json_at("before_buying") == "[]"
    expect plan_of(job).json_at("purchases.0.bore") == `{"min_um":500410,"max_um":500411}`
  })
}

// ## Following a plan

// A line for each fit, near miss, purchase and spare.
fn outline(job: Int) -> List<Text> {
  plan = json.decode<Plan>(plan_of(job).body)
  plan.fits.map(pair => "{pair.shaft.tag} fits {pair.sleeve.tag}")
    + plan.near_misses.map(pair => {
      "{pair.shaft.tag} with {pair.sleeve.tag}: cut the {pair.cut.part.name} to {pair.cut.to_um}"
    })
    + plan.purchases.map(purchase => match purchase {
      :sleeve(new) => "{new.for_shaft.tag}: buy a bore of {new.bore.min_um} to {new.bore.max_um}"
      :shaft(new) => "{new.replaces.tag} with {new.for_sleeve.tag}: "
        + "buy a shaft of {new.diameter.min_um} to {new.diameter.max_um}"
      :shaft_and_sleeve(new) =>
        "{new.replaces.tag}: buy both, for a minimum of {new.min_diameter_um}"
    })
    + plan.spare_sleeves.map(sleeve => "{sleeve.tag} is spare")
}

// These tag the parts R1, R2 and so on, and B1, B2 and so on. They return the parts' ids.
fn add_shafts(job: Int, diameters: [Int]) -> List<Int> {
  List.filled_by(diameters.size, at => add_shaft(job, "R{at + 1}", diameters[at]))
}

fn add_sleeves(job: Int, bores: [Int]) -> List<Int> {
  List.filled_by(bores.size, at => add_sleeve(job, "B{at + 1}", bores[at]))
}

test "holding a proposed pair doesn't change what's bought" {
  with_server(() => {
    job = open_job()
    shafts = add_shafts(job, [500_200, 500_400, 500_100])
    sleeves = add_sleeves(job, [500_450, 500_800])
    purchase = "R2: buy a bore of 500800 to 501000"
    expect outline(job) == ["R1 fits B2", "R3 with B1: cut the sleeve to 500500", purchase]

    expect shop.hold(shafts[2], sleeves[0]).status() == 201
    expect outline(job) == ["R1 fits B2", purchase]

    expect shop.hold(shafts[0], sleeves[1]).status() == 201
    expect outline(job) == [purchase]
  })
}

test "shafts that are alike get their sleeves in the order entered" {
  with_server(() => {
    job = open_job()
    shafts = add_shafts(job, [500_000, 500_000])
    sleeves = add_sleeves(job, [500_550, 500_500, 500_450])
    expect outline(job) == ["R1 fits B1", "R2 fits B2", "B3 is spare"]

    expect shop.hold(shafts[1], sleeves[1]).status() == 201
    expect outline(job) == ["R1 fits B1", "B3 is spare"]
  })
}

test "a delivery that fits two shafts goes to the earlier, and the other's is left to buy" {
  with_server(() => {
    job = open_job()
    shafts = add_shafts(job, [500_500, 500_600, 500_200])
    _ = add_sleeve(job, "B1", 500_550)
    cut = "R3 with B1: cut the sleeve to 500600"
    (first, second) = ("R1: buy a bore of 500900 to 501100", "R2: buy a bore of 501000 to 501200")
    expect outline(job) == [cut, first, second]

    delivered = add_sleeve(job, "B2", 501_000)
    expect outline(job) == ["R1 fits B2", cut, second]

    expect shop.hold(shafts[0], delivered).status() == 201
    _ = add_sleeve(job, "B3", 501_150)
    expect outline(job) == ["R2 fits B3", cut]
  })
}

test "a delivery that's held with the later shaft leaves the earlier one's to buy" {
  with_server(() => {
    job = open_job()
    shafts = add_shafts(job, [500_500, 500_600, 500_200])
    _ = add_sleeve(job, "B1", 500_550)
    expect shop.hold(shafts[1], add_sleeve(job, "B2", 501_050)).status() == 201
    expect outline(job)
      == ["R3 with B1: cut the sleeve to 500600", "R1: buy a bore of 500900 to 501100"]
  })
}

test "a worn-out shaft is bought for until it's removed" {
  with_server(() => {
    job = open_job()
    worn = add_shaft(job, "R1", 489_000)
    _ = add_sleeve(job, "B1", 500_500)
    expect outline(job) == ["R1 with B1: buy a shaft of 499900 to 500100"]

    _ = add_shaft(job, "R2", 500_000)
    expect outline(job) == ["R2 fits B1", "R1: buy both, for a minimum of 490000"]

    expect engineer().delete("/parts/{worn}").status() == 204
    expect outline(job) == ["R2 fits B1"]
  })
}

// ## A new shaft's life

// The plan for a worn-out shaft with this minimum diameter, and these sleeves.
fn outline_to_replace(min_diameter: Int, bores: [Int]) -> List<Text> {
  job = open_job(usual_tolerance)
  _ = add_shaft(job, "R1", 489_000, min_diameter)
  _ = add_sleeves(job, bores)
  outline(job)
}

test "a spare isn't kept for a new shaft that would be almost worn out" {
  with_server(() => {
    both = "R1: buy both, for a minimum of 490000"
    expect outline_to_replace(490_000, [490_460]) == [both, "B1 is spare"]
    expect outline_to_replace(490_000, [495_359]) == [both, "B1 is spare"]
    expect outline_to_replace(490_000, [495_360]) == ["R1 with B1: buy a shaft of 494900 to 494960"]
    expect outline_to_replace(490_000, [490_460, 500_500])
      == ["R1 with B2: buy a shaft of 499900 to 500100", "B1 is spare"]
  })
}

test "the 1% above a shaft's minimum is rounded up" {
  with_server(() => {
    expect outline_to_replace(490_001, [495_400]) == ["R1 with B1: buy a shaft of 494902 to 495000"]
  })
}

// ## Drawn jobs

fn part_of(entry: Entry) -> Part {
  (piece, is_shaft) = (entry.piece, entry.piece.kind == :shaft)
  Part {
    id: Id(entry.id),
    job_id: 1,
    kind: piece.kind,
    tag: entry.tag,
    min_diameter_um: if is_shaft { piece.limit } else { none },
    outer_diameter_um: if is_shaft { none } else { piece.limit + 20 },
    min_wall_um: if is_shaft { none } else { 10 },
    measurement_id: entry.id,
    readings_um: json.AsText(piece.readings),
    cut: match entry.state {
      :measured => :not_ordered
      :being_machined => :open(machining.Aim { to_um: piece.limit, tolerance_um: 0 })
      :awaiting_measurement => :finished
    },
    pairing_id: entry.pairing_id,
  }
}

test "each part has one place in the plan, among held, waiting and worn-out ones" (seed: u64) {
  var rng = random.new(seed)
  (points, settings) = (1 + rng.below(3), model.draw_settings(edit rng))

  // Shafts and sleeves are mixed, and share their tags, so that only its id tells a part apart.
  var entries = List.filled_by(rng.below(15), at => Entry {
    id: 10 + at,
    tag: "T{rng.below(9)}",
    piece: model.draw(edit rng, if rng.below(2) == 0 { :shaft } else { :sleeve }, points),
    state: match rng.below(8) {
      0 => :being_machined
      1 => :awaiting_measurement
      else => :measured
    },
  })

  var held = List<PairingView>()
  for id in 0..rng.below(3) {
    shaft = entries.find_where(it => it.piece.kind == :shaft and it.pairing_id is none) else break
    sleeve =
      entries.find_last_where(it => it.piece.kind == :sleeve and it.pairing_id is none) else break
    entries[shaft].pairing_id = id
    entries[sleeve].pairing_id = id
    couple = pairings.Couple {
      shaft: part_of(entries[shaft]),
      sleeve: part_of(entries[sleeve]),
      settings,
    }

    held.push(PairingView {
      id,
      shaft: couple.shaft.label(),
      sleeve: couple.sleeve.label(),
      status: couple.status(),
      gaps: none,
      cut: none,
      approved_by: none,
      approved_at: none,
    })
  }

  job = Job { id: Id(1), name: "Mill 1", points, settings: Flat(settings) }
  plan = plan_for(job, entries.map(entry => part_of(entry)), held)
  plan_check.check_plan(json.encode(plan), entries, settings)
}

fn hold_in(edit entries: List<Entry>, ids: [Int]) {
  for edit entry in entries {
    if ids.has(entry.id) { entry.pairing_id = ids[0] }
  }
}

// Enters a round part of one of these sizes, and returns its id.
fn deliver(edit rng: random.Rng, edit entries: List<Entry>, kind: Kind, sizes: Sizes) -> Int {
  (last, size) =
    (entries[entries.size - 1], sizes.min_um + rng.below(sizes.max_um - sizes.min_um + 1))
  piece = model.Piece {
    kind,
    readings: last.piece.readings.map(_ => [size]),
    limit: if kind == :shaft { model.least_diameter } else { model.greatest_diameter },
  }

  entries.push(Entry { id: last.id + 1, tag: "new", piece })
  last.id + 1
}

// Carries out one line of the plan as README.md says to, and crosses it off.
fn follow_a_line(edit rng: random.Rng, edit plan: Plan, edit entries: List<Entry>) {
  match rng.below(3) {
    0 if not plan.fits.is_empty() => {
      pair = plan.fits.remove(rng.below(plan.fits.size))
      hold_in(edit entries, [pair.shaft.id.value, pair.sleeve.id.value])
    }
    1 if not plan.near_misses.is_empty() => {
      pair = plan.near_misses.remove(rng.below(plan.near_misses.size))
      hold_in(edit entries, [pair.shaft.id.value, pair.sleeve.id.value])
    }
    2 if not plan.purchases.is_empty() => match plan.purchases.remove(
      rng.below(plan.purchases.size)
    ) {
      :sleeve(new) => {
        sleeve = deliver(edit rng, edit entries, :sleeve, new.bore)
        hold_in(edit entries, [new.for_shaft.id.value, sleeve])
      }
      :shaft(new) => {
        shaft = deliver(edit rng, edit entries, :shaft, new.diameter)
        hold_in(edit entries, [shaft, new.for_sleeve.id.value])
        entries.retain(entry => entry.id != new.replaces.id.value)
      }
      :shaft_and_sleeve(new) => entries.retain(entry => entry.id != new.replaces.id.value)
    }
    else => follow_a_line(edit rng, edit plan, edit entries)
  }
}

// This needs no model, so its jobs can be larger than those above.
test "following a plan in any order leaves the rest of it as it was" (seed: u64) {
  var rng = random.new(seed)
  (points, settings) = (1 + rng.below(3), model.draw_settings(edit rng))
  job = Job { id: Id(1), name: "Mill 1", points, settings: Flat(settings) }
  var entries = List.filled_by(rng.below(50), id => Entry {
    id,
    tag: "T{id}",
    piece: model.draw(edit rng, if rng.below(2) == 0 { :shaft } else { :sleeve }, points),
  })

  var left = plan_for(job, entries.map(entry => part_of(entry)), [])
  while left.fits.size + left.near_misses.size + left.purchases.size > 0 {
    follow_a_line(edit rng, edit left, edit entries)
    plan = plan_for(job, entries.map(entry => part_of(entry)), [])
    expect plan.fits == left.fits and plan.near_misses == left.near_misses
    expect plan.purchases == left.purchases and plan.spare_sleeves == left.spare_sleeves
  }
}
