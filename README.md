# Shafts and Bearings That Fit

An HTTP service on Postgres for a repair shop. Machinists enter measured shafts and bearing sleeves, and an engineer sets the clearance. The service pairs as many parts as it can without cutting, finds the least cut for the near misses, and lists what must be bought. Every length is in whole micrometers. NOTES.md has the choices that were made where SPEC.md is silent.

## Running it
Build it with `stet build`. It needs an empty database on Postgres 14 or later, and makes its own tables. HOST and PORT change where it listens.

    export DATABASE_URL=postgres://shop@localhost/shop
    export ADMIN_TOKEN=$(openssl rand -hex 16)    # signs in as the first engineer
    tmp/main &

This takes a near miss through to approval. `readings_um` has a list for each point along the part, of the diameters that were read around it there.

    api() { curl -s -X "$1" "127.0.0.1:8080$2" -H "Authorization: Bearer $ADMIN_TOKEN" ${3:+--json "$3"}; echo; }

    api POST /jobs '{"name": "Mill 1", "points": 2, "clearance": {"min_um": 400, "max_um": 600}}'
    api POST /jobs/1/shafts '{"tag": "R1", "min_diameter_um": 490000, "readings_um": [[500000, 499990], [499980]]}'
    api POST /jobs/1/sleeves '{"tag": "B1", "outer_diameter_um": 590000, "min_wall_um": 40000, "readings_um": [[500370], [500370]]}'
    api GET /jobs/1/plan                          # bore B1 to 500400, and no further than 500580
    api POST /pairings '{"shaft_id": 1, "sleeve_id": 2}'
    api POST /parts/2/cuts '{"to_um": 500400}'
    api POST /cuts/1/finish
    api PUT /pairings/1/approval                  # refused, since B1 has to be measured again
    api POST /parts/2/measurements '{"readings_um": [[500410], [500405]]}'
    api PUT /pairings/1/approval                  # approved

That cut aimed at the very edge of the clearance, which no lathe can hit. This lets a cut miss by 20 on either side, and a new part by 30.

    api PUT /jobs/1/tolerance '{"cut_um": 20, "purchase_um": 30}'
    api POST /jobs/1/shafts '{"tag": "R2", "min_diameter_um": 490000, "readings_um": [[500000], [500000]]}'
    api POST /jobs/1/sleeves '{"tag": "B2", "outer_diameter_um": 590000, "min_wall_um": 40000, "readings_um": [[500200], [500200]]}'
    api GET /jobs/1/plan                          # bore B2 to 500420, and no further than 500580
    api POST /pairings '{"shaft_id": 3, "sleeve_id": 4}'
    api POST /parts/4/cuts '{"to_um": 500400}'    # refused, since it might land at 500380
    api POST /parts/4/cuts '{"to_um": 500420}'    # ordered, with a tolerance_um of 20
    api POST /cuts/2/finish
    api POST /parts/4/measurements '{"readings_um": [[500400], [500440]]}'
    api PUT /pairings/2/approval                  # approved

On a very light cut, the tool rubs instead of cutting. This has the plan propose cuts of at least 100.

    api PUT /jobs/1/min-depth '{"min_depth_um": 100}'
    api POST /jobs/1/shafts '{"tag": "R3", "min_diameter_um": 490000, "readings_um": [[500000], [500000]]}'
    api POST /jobs/1/sleeves '{"tag": "B3", "outer_diameter_um": 590000, "min_wall_um": 40000, "readings_um": [[500390], [500390]]}'
    api GET /jobs/1/plan                          # bore B3 to 500490, though 500420 would do

## Routes
Every route but `GET /healthz` needs a bearer token. Those marked E are for engineers only.

| Route | | What it does |
|-|-|-|
| `GET /healthz` | | Says `ok` while the database answers, and otherwise gets 503. It follows an outage or a recovery within 10 s |
| `POST /accounts`, `GET /accounts` | E | Adds a person, by `name` and `role` (`machinist` or `engineer`), or lists them |
| `POST /accounts/:id/token` | E | Returns a new token, which ends that person's last one. The admin's is only replaced by changing ADMIN_TOKEN |
| `POST /jobs` | E | Opens a job, which is a set of parts that may be paired with each other. It may have a `tolerance` and a `min_depth_um` |
| `GET /jobs`, `GET /jobs/:id` | | Shows jobs |
| `PUT /jobs/:id/clearance` | E | Sets `min_um` and `max_um`, and withdraws the approvals that don't meet them |
| `PUT /jobs/:id/tolerance` | E | Sets `cut_um` and `purchase_um`, and returns the job |
| `PUT /jobs/:id/min-depth` | E | Sets `min_depth_um`, and returns the job |
| `POST /jobs/:id/shafts`, `POST /jobs/:id/sleeves` | | Enters a part with its first measurement |
| `GET /jobs/:id/parts`, `GET /parts/:id` | | Shows parts |
| `DELETE /parts/:id` | E | Removes a part, unless a pairing holds it or it has been cut since it was measured |
| `POST /parts/:id/measurements`, `GET /parts/:id/measurements` | | Measures a part again, which withdraws its pairing's approval, or lists its measurements |
| `GET /jobs/:id/plan` | | Works out the plan, and changes nothing |
| `POST /pairings`, `DELETE /pairings/:id` | E | Holds a shaft and a sleeve for each other, or releases them |
| `GET /jobs/:id/pairings`, `GET /pairings/:id` | | Shows pairings, each `needs_cut`, `being_machined`, `awaiting_measurement`, `no_fit`, `ready` or `approved` |
| `POST /parts/:id/cuts` | E | Orders a cut, before it's made |
| `GET /jobs/:id/cuts`, `POST /cuts/:id/finish` | | Lists the orders, or says that a cut was made and its part is off the lathe |
| `POST /cuts/:id/cancel` | E | Calls a cut off, even a finished one, until its part is measured again. The part still has to be measured |
| `PUT /pairings/:id/approval` | E | Approves a pairing that's `ready` |

A plan has its job's `clearance`, `tolerance` and `min_depth_um`, and the `pairings` that are already held. For the other parts it has `fits`, `near_misses` with their cuts, `purchases` with their sizes, `spare_sleeves`, those that are `worn_out`, and those that are `waiting` to be measured again.

Its `before_buying` lists what could still change the purchases, so the shop can buy once that's empty. Each entry has a `part` and a `step`, in order of the part's id:
- `measure` a part, held or not, that's on the lathe or awaiting measurement.
- `release` the shaft of a `no_fit` pairing.
- `turn` a shaft whose purchase has `turn_first`.

Among plans that are equally good, the shafts are taken in the order entered. Each gets the earliest-entered sleeve that still allows such a plan, and goes without only if none does. A spare that's kept for a new shaft counts as the old shaft's sleeve. So holding a proposed pair leaves the rest of the plan as it was.

**The service can't know what a part was bought for.** It plans a delivery like any other part, and may give it to another shaft. So when a purchase comes:
- **Hold a bought sleeve with its shaft** before following a later plan. The rest of the list to buy then stays as it was. Hold a new shaft with its sleeve in the same way.
- **Remove a worn-out shaft once its replacement is entered,** or it's bought for again. That deletes its measurements.

A new shaft's range starts at least 1% above the old one's minimum diameter, rounded up to a whole micrometer. If no spare leaves enough of such a range, the purchase is a `shaft_and_sleeve`, whose `min_diameter_um` is the old minimum itself. **The service doesn't know a shaft's drawing size,** so the buyer has to check a new shaft against that.

A job's `tolerance` says how far a cut, or a new part, may miss on either side. Both numbers are 0 unless they're set. A job, tolerance or clearance that would put either over a quarter of `max_um` minus `min_um` gets 400 `tolerance_too_wide`.
- **A cut** only works if it removes metal, passes no minimum and makes its pair fit, wherever it lands within `cut_um`. `to_um` is the shallowest size that works, unless it's deepened as below. `no_further_than_um` is the deepest, and `depth_um` is the depth at `to_um`.
- **An order** gets 409 `past_minimum`, else `removes_nothing`, else `wrong_cut`, if any landing would. It keeps the job's `cut_um` as its `tolerance_um`, so a new tolerance is never refused for it.
- **A range to buy** is at least twice `purchase_um` wide. A spare is only kept for a new shaft if it leaves that much, and a shaft that doesn't gets `turn_first`.
- **A measured part** is judged by its readings alone, even if its cut landed outside the tolerance.

A job's `min_depth_um` is the least depth at which the tool bites, from 0 to 5000000. It's 0 unless it's set.
- **A lighter cut** in a plan or a pairing has its `to_um` moved deeper, until its `depth_um` is exactly that. Parts and pairs are chosen by the new depths. What needs no cut gets none.
- **A `turn_first`** is deepened too, and its `bore` and `no_further_than_um` follow from the new size.
- **A cut stays light** if that depth could pass its part's minimum or leave its pair too loose. It then goes as deep as still works, so look for a `depth_um` under `min_depth_um`. A cut of exactly `min_depth_um`, of the other part or with another mate, is preferred to it (see NOTES.md).
- **An order** may be lighter. A new `min_depth_um` is never refused for an open order, and withdraws no approval.

A measurement whose largest reading is more than twice its smallest gets 400 `readings_too_far_apart`, and saves nothing. That covers entering a part and measuring it again. Measurements that were stored before this rule stand.

The first measurement after a finished cut has to show less metal, or it gets 409 `cut_not_shown`. A cancelled cut needn't be shown, and finishing one gets 409 `cut_cancelled`. Cancelling a cut after its part is measured again gets 409 `already_measured`.

While a held part is on the lathe, releasing its pairing gets 409 `cut_in_progress`, with the part's tag in the `error`. So does a new clearance, or a measurement of its mate, after which that cut couldn't be ordered with its own tolerance.

Three limits remain:
- **The same slip in every reading isn't caught.** Readings are only compared with each other, so a 500000 shaft that's typed as 50000 throughout is called worn out.
- **Later measurements are believed.** Only the first after a cut has to show it, and by as little as a micrometer. An old sheet that's typed in after that is taken as true.
- **A cut on a part that isn't held is checked against no mate.** It only has to be safe, and it stands whatever else changes.

A refusal is JSON, with an `error` and usually a `code`. Lists other than pairings come 100 at a time, so pass a page's `next` as `?after=`. A write that's repeated with the same `Idempotency-Key` header within a day isn't done twice, apart from making a token. It gets the first reply, so a repeated approval says `approved` even if that has since been withdrawn.

A job holds up to 500 shafts and 500 sleeves, with up to 20 points on each, 12 readings at a point, and lengths of 1 µm to 5 m. The hardest such job that we tried is planned in 0.4 to 1.5 s, depending on the machine.

## How sure it is
The numbers in brackets are those of the rules in NOTES.md. A cut *works* if it removes metal, passes no minimum and makes its pair fit, wherever it lands within its tolerance. It's *light* if it's under `min_depth_um`.

**Proved of a plan,** for any parts that it's given, as long as no two share an id:
- A fit is of a shaft and a sleeve that aren't worn out, and every reading of the shaft is within the clearance of every reading of the sleeve at the same point. [1]
- A near miss's cut is needed, and works at both ends of its range. The part stays sound and the pair fits even if each reading lands at a different size within `cut_um`. [2, 11]
- If that cut is deeper than `min_depth_um`, no shallower cut of either part works. If it's light, no deeper cut of its part works, and nor does a cut of the other part that's exactly `min_depth_um` deep. A deeper cut of the other part may still work, so a light cut isn't always the only choice. [5]
- A part that's held, on the lathe, or not yet measured again is in no fit, near miss or purchase, and isn't a spare. [3, 4]
- Each part that isn't held has exactly one place, under its own id and tag. A shaft is in a pair, on the list to buy, or waiting, and `worn_out` may name it as well. [4, 6]
- Each range to buy is at least twice `purchase_um` wide, and a part of any size in it will fit, wherever a `turn_first` lands. A shaft is only replaced if it's worn out. A `shaft_and_sleeve` purchase has no range, so the buyer has to see that those two fit. [6, 12]
- Each range for a new shaft starts at least 1% above the old one's minimum diameter. [15]
- A shaft only gets a `turn_first` if too few round bores would fit it as it is. That cut's range is just the sizes that are safe and leave all of the bores to buy fitting. If it's deeper than `min_depth_um`, no shallower cut would do. It's only light if any more could pass the shaft's minimum. [5, 11]
- `before_buying` has just the parts that have a step due, each with a step that's due. When it's empty, every part is measured and no shaft's pairing shows `no_fit`. Each shaft that isn't held then has a fit, a near miss or a purchase that needs no turning. [10]

**Proved of pairings, cuts and routes:**
- A pairing that isn't approved shows `ready` exactly when both measurements are current, neither part is worn out, and the pair fits. A cut that it shows is as safe as a near miss's, and its depth keeps the same rules. [1, 2, 3, 5]
- A pairing that isn't approved, and whose measurements are current, shows `ready`, `needs_cut` or `no_fit`. It should be `no_fit` only when a part is worn out or no one cut would work. It's proved that the search for a cut misses none, but only tested that a pairing shows every cut that's found. [10, 11]
- Approving a pairing only goes ahead for parts that would show `ready`, and all such parts pass its check. [1, 3]
- Ordering a cut only goes ahead if the part's measurement is current, and the cut removes metal and passes no minimum wherever it lands within the job's `cut_um`. If the part is held, its mate also has to be measured and sound, and the cut has to be needed and to work. All such cuts pass those checks. [2, 5, 11]
- Entering or measuring a part only saves readings of which none is more than twice another. All such readings pass that check. [16]
- Three checks pass exactly what they should. That the routes make them is only tested, and the database checks again.
  - The first measurement after a cut that was made shows less metal. [8]
  - A held part's open order suits its pair: both parts are sound, and the cut is needed and works by the order's own tolerance. [9]
  - Both numbers of a tolerance are within a quarter of the clearance's range. [13]
- Every route that saves anything is for engineers only, apart from the four that enter a shaft or a sleeve, measure a part and finish a cut. [7]

**Where the proofs stop.** They begin once the rows have been read, and each pairing has been put with its two parts and its job's settings. They end before a reply becomes JSON or a statement is sent. So they don't cover whether the readings are true of the part, the SQL, or whether sign-in finds the right person and role. They're about calls that return, and don't show that a request never panics.

**Checked on every call:** no other plan has more uncut pairs, or as many and more pairs in all, or as many of both and less cutting [5]. The plans that are compared cut one part of a pair and deepen their light cuts, and a `turn_first` counts as cutting. A cut that stays light counts as half a micrometer over `min_depth_um`, so it can be chosen over a deeper one that would bite.

The search for the best plan isn't proved, and its check doesn't look at how a tie is settled. It's proved that an answer which passes its check is the best and pairs no part twice, and that the plan is made from that answer. A request whose answer didn't pass would fail with 500.

**Checked by the database before each commit,** whichever route writes:
- An approval is of both parts' latest measurements, with no cut since. Its recorded gaps are the ones that those readings give, and are within the job's clearance. [1, 3]
- A cut removes metal by its part's own readings, and passes no minimum, wherever it lands within its `tolerance_um`. That's the job's `cut_um` when it's ordered. [2, 11]
- A job's tolerance is within a quarter of its clearance's range. [13]
- No part is measured while it's on the lathe, or removed before it's measured again. [3]
- The first measurement after a cut that was made shows less metal. [8]
- A pairing isn't released while one of its parts is on the lathe, and that part's order is one that the pair needs and that makes it fit wherever it lands. The second half leaves out orders from before this rule, which stand as they are. [9, 11]
- A part is in at most one pairing. [4]
- A cut, a cancellation or an approval is in an engineer's name. [7]
- The admin has no token but ADMIN_TOKEN.

**Only tested:**
- Reading parts and pairings from the database, including whether a measurement is current, and writing the plan as JSON. src/workflow.tests sends drawn runs of requests, and compares each success or refusal, and the plan after it, with a slow model.
- How ties are settled, and that holding a proposed pair or a delivery leaves the rest of the plan as it was. Drawn plans are compared with a model that tries every pairing, and are followed a line at a time. [14]
- That held parts are listed in the plan's `pairings`, and that a new measurement, clearance, tolerance or `min_depth_um` withdraws no more approvals than it should.
- That the sleeve is the part that's cut when the two tie, and that a near miss's or a pairing's `no_further_than_um` is the very deepest size that works.
- The order of `before_buying`, and that it has no part twice.
- That a refused measurement changes nothing. [16]
- Which refusal an order gets, when a cut may be finished or cancelled, and the tag in a `cut_in_progress`.
- That as many spares as possible are kept for new shafts, and that the sizes to buy are as wide as they could be.
- Signing in, and who may read what.
- That `GET /healthz` follows an outage and a recovery.
- Races and retries. That only one part of a pair is cut when both are ordered at once, and that rules 8, 9 and 11 hold in a race, rest on serializable transactions.
- The largest jobs, which test/largest_job.py runs through the built server.
