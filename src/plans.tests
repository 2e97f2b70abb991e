import keys { KeyChecks }
import server/scenarios
import ./shop { add_shaft, add_sleeve, engineer, open_job, plan_of, with_server }

with scenarios, Keys, KeyChecks = shop.fake_keys()

test "a plan has the fits, the cuts and what's left over" {
  with_server(() => {
    job = open_job()
    _ = [add_shaft(job, "R1", 500_000), add_shaft(job, "R2", 502_000)]
    for (tag, bore) in [("B1", 502_370), ("B2", 500_500), ("B3", 510_001), ("B4", 509_000)] {
      _ = add_sleeve(job, tag, bore)
    }

    plan = plan_of(job)
    expect plan.json_at("fits")
      == `[{"shaft":{"id":1,"tag":"R1"},"sleeve":{"id":4,"tag":"B2"},`
        + `"gaps":{"tightest_um":500,"loosest_um":500}}]`
    expect plan.json_at("near_misses")
      == `[{"shaft":{"id":2,"tag":"R2"},"sleeve":{"id":3,"tag":"B1"},`
        + `"cut":{"part":"sleeve","to_um":502400,"no_further_than_um":502600,"depth_um":30}}]`
    expect plan.json_at("purchases") == "[]"
    expect plan.json_at("worn_out") == `[{"id":5,"tag":"B3"}]`
    expect plan.json_at("spare_sleeves") == `[{"id":6,"tag":"B4"}]`
  })
}

test "a plan lists each kind of purchase" {
  with_server(() => {
    job = open_job()
    _ = shop.measure(add_shaft(job, "R1", 500_000), "[[500000],[500300]]")
    _ = [add_shaft(job, "R2", 489_000), add_shaft(job, "R3", 489_000, min_diameter: 509_000)]
    _ = add_sleeve(job, "B1", 505_000)

    plan = plan_of(job)
    expect plan.json_at("purchases")
      == `[{"buy":"sleeve","for_shaft":{"id":1,"tag":"R1"},"bore":{"min_um":500600,"max_um":500600},`
        + `"turn_first":{"part":"shaft","to_um":500200,"no_further_than_um":500000,"depth_um":100}},`
        + `{"buy":"shaft","replaces":{"id":2,"tag":"R2"},"for_sleeve":{"id":4,"tag":"B1"},`
        + `"diameter":{"min_um":504400,"max_um":504600}},`
        + `{"buy":"shaft_and_sleeve","replaces":{"id":3,"tag":"R3"},"min_diameter_um":509000}]`
    expect plan.json_at("spare_sleeves") == "[]" and plan.int_at("worn_out.size") == 2
  })
}

test "a plan only uses its own job's parts" {
  with_server(() => {
    (job, other) = (open_job(), open_job())
    expect plan_of(job).json_at("fits") == "[]"

    _ = [add_shaft(job, "R1", 500_000), add_sleeve(other, "B1", 500_500)]
    expect plan_of(job).json_at("purchases.0.bore") == `{"min_um":500400,"max_um":500600}`
    expect engineer().get("/jobs/9/plan").status() == 404
  })
}
