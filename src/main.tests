// Tests of the server as a whole. Each module of routes has its own tests beside it.
import server/scenarios { anonymous }
import ./shop { engineer, hire, job_body, with_server }

with scenarios, Keys, KeyChecks = shop.fake_keys()

test "only engineers hand out tokens, and a new token ends the last one" {
  with_server(() => {
    ana = hire("ana", "engineer")
    expect ana.post("/jobs", job_body()).status() == 201
    expect anonymous().post("/jobs", job_body()).status() == 401
    expect hire("bia").post("/accounts/2/token", "").status() == 403
    expect engineer().post("/accounts/2/token", "").status() == 201
    expect ana.post("/jobs", job_body()).status() == 401
  })
}
