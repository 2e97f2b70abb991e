# Shafts and Bearings That Fit

This is an HTTP service for a repair shop that overhauls a sugar mill's rollers. Machinists enter the measurements of worn shafts and bearing sleeves, and an engineer sets the clearance, which is the gap that each pair needs. The service pairs as many parts as it can without cutting, finds the least cut for the near misses, and lists what must be bought. Every length is in whole micrometers.

## Running it
The service needs an empty database on Postgres 14 or later, and makes its own tables. It listens on 127.0.0.1:8080, unless you set HOST or PORT.

    stet build
    export DATABASE_URL=postgres://shop@localhost/shop
    export ADMIN_TOKEN=$(openssl rand -hex 16)    # This signs in as the first engineer.
    tmp/main &

## A small overhaul
Once the server says that it's ready, open a job, and enter three shafts and two sleeves. Each is measured at two points along its length.

    api() { curl -s -X "$1" "127.0.0.1:8080$2" -H "Authorization: Bearer $ADMIN_TOKEN" ${3:+--json "$3"}; echo; }

    api POST /jobs '{"name": "Mill 1", "points": 2, "clearance": {"min_um": 400, "max_um": 600},
      "tolerance": {"cut_um": 20, "purchase_um": 30}, "min_depth_um": 100}'
    api POST /jobs/1/shafts '{"tag": "R1", "min_diameter_um": 490000, "readings_um": [[500000], [500000]]}'
    api POST /jobs/1/shafts '{"tag": "R2", "min_diameter_um": 490000, "readings_um": [[500300], [500300]]}'
    api POST /jobs/1/shafts '{"tag": "R3", "min_diameter_um": 490000, "readings_um": [[503000, 502990], [502980]]}'
    api POST /jobs/1/sleeves '{"tag": "B1", "outer_diameter_um": 590000, "min_wall_um": 40000, "readings_um": [[500590], [500590]]}'
    api POST /jobs/1/sleeves '{"tag": "B2", "outer_diameter_um": 590000, "min_wall_um": 40000, "readings_um": [[500420], [500420]]}'
    api GET /jobs/1/plan

R1 fits both sleeves. The plan gives it B2, because B1 needs less boring to suit R2. That leaves R3, so a sleeve is bought for it.

```json
{
  "clearance": {"min_um": 400, "max_um": 600},
  "tolerance": {"cut_um": 20, "purchase_um": 30},
  "min_depth_um": 100,
  "pairings": [],
  "fits": [{"shaft": {"id": 1, "tag": "R1"}, "sleeve": {"id": 5, "tag": "B2"},
    "gaps": {"tightest_um": 420, "loosest_um": 420}}],
  "near_misses": [{"shaft": {"id": 2, "tag": "R2"}, "sleeve": {"id": 4, "tag": "B1"},
    "cut": {"part": "sleeve", "to_um": 500720, "no_further_than_um": 500880, "depth_um": 130}}],
  "purchases": [{"buy": "sleeve", "for_shaft": {"id": 3, "tag": "R3"},
    "bore": {"min_um": 503400, "max_um": 503580}}],
  "spare_sleeves": [], "worn_out": [], "waiting": [], "before_buying": []
}
```

Hold each pair, so that later plans leave it alone. The fit can be approved at once, but B1 has to be bored and measured again first.

    api POST /pairings '{"shaft_id": 1, "sleeve_id": 5}'
    api PUT /pairings/1/approval                  # This is approved.
    api POST /pairings '{"shaft_id": 2, "sleeve_id": 4}'
    api POST /parts/4/cuts '{"to_um": 500720}'
    api POST /cuts/1/finish
    api PUT /pairings/2/approval                  # This is refused, with awaiting_measurement.
    api POST /parts/4/measurements '{"readings_um": [[500730], [500715]]}'
    api PUT /pairings/2/approval                  # This is approved.
    api GET /jobs/1/plan

The plan now has two approved `pairings`, and its `before_buying` is empty. So the list to buy is final, and it's one sleeve for R3, with a bore of 503400 to 503580.

## The shop's rules
NOTES.md has the rules that must always hold, and the finer points that are left out here.

### Measuring parts
`readings_um` has a list for each point, of the diameters that were read around the part there. A pair fits if every bore minus every diameter at the same point is within the clearance, including both ends. A part that's past its minimum diameter or wall is worn out, and is never used.

The latest measurement counts, and a new one withdraws its pairing's approval. One whose largest reading is more than twice its smallest gets 400 `readings_too_far_apart`.

### How pairs are chosen
Every shaft needs a sleeve, and a sleeve that's left over is a spare. A plan has as many uncut pairs as possible, then as many pairs in all, and then the least cutting. It cuts only one part of a pair. Ties go by the order entered, so holding a proposed pair leaves the rest of the plan as it was.

### Tolerance and minimum depth
A job's `tolerance` says how far a cut (`cut_um`) or a new part (`purchase_um`) may miss on either side. A change that would put either over a quarter of the clearance's range gets 400 `tolerance_too_wide`. Its `min_depth_um`, from 0 to 5000000, is the least depth at which the tool bites. All three are 0 unless they're set.

A cut *works* if it removes metal, passes no minimum and makes its pair fit, wherever it lands within `cut_um`. A proposed cut's `to_um` is the shallowest size that works, and `no_further_than_um` is the deepest. A cut is *light* if its `depth_um` is under `min_depth_um`, and then `to_um` is moved just deep enough. If that wouldn't work, the cut goes as deep as does and stays light, so the tool may rub.

### Making a cut
An engineer orders a cut before it's made. The order gets 409 `past_minimum` or `removes_nothing` if any landing would do that, and `wrong_cut` if its part is held and the cut isn't needed or doesn't work. The part is on the lathe until the cut is finished or cancelled, and then has to be measured again. Until it is, a plan lists it as `waiting`, unless it's held. After a finished cut, that measurement has to show less metal, or it gets 409 `cut_not_shown`.

While a held part is on the lathe, releasing its pairing gets 409 `cut_in_progress`. So does a new clearance, or a measurement of its mate, after which that cut couldn't be ordered.

### Buying
A sound shaft without a pair gets a new `sleeve`, with a `turn_first` cut if it's too uneven for one. A worn-out shaft gets a new `shaft` to suit a spare, or else a `shaft_and_sleeve`. A range to buy is at least twice `purchase_um` wide, and a new shaft's starts at least 1% above the old one's minimum diameter.

Buy once `before_buying` is empty. Until then, it lists the steps that could change the purchases:
- `measure` a part that's on the lathe or awaiting measurement.
- `release` the shaft of a `no_fit` pairing.
- `turn` a shaft whose purchase has `turn_first`.

### When a delivery comes
The service can't know what a part was bought for, and may give it to another shaft.
1. Enter the new part.
2. Hold a bought sleeve with its shaft, or a new shaft with its sleeve, before following a later plan. The rest of the list to buy then stays as it was.
3. Remove a worn-out shaft once its replacement is entered, or it's bought for again. That deletes its measurements.

### Limits
- A job holds up to 500 shafts and 500 sleeves, with up to 20 points on each, 12 readings at a point, and lengths of 1 µm to 5 m. The hardest such job that we tried is planned in 0.4 to 1.5 s, depending on the machine.
- The same slip in every reading isn't caught, so a 500000 shaft that's typed as 50000 throughout is called worn out.
- Only the first measurement after a cut has to show it, and by as little as a micrometer. An old sheet that's typed in after that is believed.
- A cut on a part that isn't held is checked against no mate. It only has to be safe, and it stands whatever else changes.
- The service doesn't know a shaft's drawing size, so the buyer has to check a new shaft against that.

## Routes
Every route but `GET /healthz` needs a bearer token. Those marked E are for engineers only.

| Route | | What it does |
|-|-|-|
| `GET /healthz` | | Says `ok`, or gets 503, within 10 s of the database coming or going |
| `POST /accounts`, `GET /accounts` | E | Adds a person, by `name` and `role` (`machinist` or `engineer`), or lists them |
| `POST /accounts/:id/token` | E | Replaces a person's token. For the admin's, change ADMIN_TOKEN |
| `POST /jobs` | E | Opens a job, whose parts may be paired with each other |
| `GET /jobs`, `GET /jobs/:id` | | Shows jobs |
| `PUT /jobs/:id/clearance` | E | Sets `min_um` and `max_um`, and withdraws the approvals that don't meet them |
| `PUT /jobs/:id/tolerance`, `PUT /jobs/:id/min-depth` | E | Sets `cut_um` and `purchase_um`, or `min_depth_um`, and returns the job |
| `POST /jobs/:id/shafts`, `POST /jobs/:id/sleeves` | | Enters a part with its first measurement |
| `GET /jobs/:id/parts`, `GET /parts/:id` | | Shows parts |
| `DELETE /parts/:id` | E | Removes a part, unless it's held or has to be measured again |
| `POST /parts/:id/measurements`, `GET /parts/:id/measurements` | | Measures a part again, or lists its measurements |
| `GET /jobs/:id/plan` | | Works out the plan, and changes nothing |
| `POST /pairings`, `DELETE /pairings/:id` | E | Holds a shaft and a sleeve for each other, or releases them |
| `GET /jobs/:id/pairings`, `GET /pairings/:id` | | Shows pairings, each `needs_cut`, `being_machined`, `awaiting_measurement`, `no_fit`, `ready` or `approved` |
| `POST /parts/:id/cuts` | E | Orders a cut |
| `GET /jobs/:id/cuts`, `POST /cuts/:id/finish` | | Lists the orders, or says that a cut was made |
| `POST /cuts/:id/cancel` | E | Calls a cut off, even a finished one, until its part is measured again |
| `PUT /pairings/:id/approval` | E | Approves a pairing that's `ready` |

A refusal is JSON, with an `error` and usually a `code`. Lists other than pairings come 100 at a time, so pass a page's `next` as `?after=`. A write that's repeated with the same `Idempotency-Key` header within a day gets the first reply, and isn't done twice, apart from making a token.

## How sure it is
It's proved that a plan's fits do fit, that its cuts work, that its ranges to buy will fit, and that each part that isn't held has exactly one place in it. It's also proved that a cut is only ordered if it's safe, and that a pair is only approved if it's measured and fits. That a plan is a best one is checked on every call, and the database checks the main rules again at each commit. The SQL, the JSON, signing in, races and how ties are settled are only tested.

The proofs begin once the rows have been read, and each pairing has been put with its parts and its job's settings. They end before a reply becomes JSON or a statement is sent. They're about calls that return, so they don't show that a request never panics. The numbers in brackets below are those of the rules in NOTES.md.

### Proved of a plan
These hold for any parts, as long as no two share an id.
- A fit's parts aren't worn out, and the clearance holds between all of their readings at each point. [1]
- A near miss's cut is needed, and works at both ends of its range, even if each reading lands at a different size within `cut_um`. [2]
- If that cut is deeper than `min_depth_um`, no shallower cut of either part works. If it's light, no deeper cut of its part works, nor one of the other part that's exactly `min_depth_um` deep, though a deeper one may. [5]
- Each part that isn't held has exactly one place, though `worn_out` may also name a shaft that's replaced. A part that's held or has to be measured again is in no fit, near miss or purchase, and isn't a spare. [3, 4, 6]
- Each range to buy is twice `purchase_um` wide or more, and all of it fits, wherever a `turn_first` lands. Only a worn-out shaft is replaced, and its range starts at least 1% above its minimum. A `shaft_and_sleeve` has no range, so the buyer has to see that those two fit. [6, 11]
- A shaft only gets a `turn_first` if too few round bores would fit it. That cut's range is just the safe sizes that leave all of the bores fitting. It's only deeper than `min_depth_um` if no less would do, and only light if any more could pass the shaft's minimum. [2, 5]
- `before_buying` has just the parts that have a step due. When it's empty, every part is measured, no pairing is `no_fit`, and each shaft that isn't held has a fit, a near miss or a purchase that needs no turning. [6]

### Proved of pairings, cuts and routes
- A pairing that isn't approved is `ready` exactly when both parts are measured and sound, and fit. Just those parts pass an approval's check, and none is saved without it. Any cut that a pairing shows keeps a near miss's rules. [1, 2, 3, 5]
- If such a pairing's parts are measured, it's `ready`, `needs_cut` or `no_fit`. The search for a cut misses none, but it's only tested that a pairing shows each one that's found. [2, 6]
- A cut is only ordered if its part is measured, and it removes metal and passes no minimum wherever it lands. A held part's mate also has to be measured and sound, and the cut has to be needed and to work. All such cuts pass those checks. [2, 5]
- No measurement is saved with one reading more than twice another, and all others pass that check. [12]
- The checks that a measurement shows its cut [3], that an open order suits its pair [8] and that a tolerance isn't too wide [9] pass exactly what they should. That the routes make them is only tested.
- Every route that saves anything is for engineers, apart from entering a part, measuring one and finishing a cut. [7]

### Checked on every call
No other plan that cuts one part of a pair is better, by the priorities above [5]. NOTES.md says how light cuts count. The search isn't proved, but it's proved that an answer which passes its check is a best one, and that the plan is made from it. Any other answer would get a 500.

### Checked by the database
These hold at each commit, whichever route writes.
- An approval is of both parts' latest measurements, with no cut since, and its gaps are theirs and within the clearance. [1, 3]
- A cut is given its job's `cut_um`, and removes metal and passes no minimum wherever it lands. [2]
- No part is measured on the lathe, or removed before it's measured again, and the first measurement after a finished cut shows less metal. [3]
- A held part's open order is needed and works, unless it's from before that rule, and its pairing isn't released meanwhile. [8]
- A part is in at most one pairing [4], and a tolerance isn't too wide [9].
- A cut, a cancellation or an approval is in an engineer's name [7], and the admin has no stored token.

### Only tested
- Drawn runs of requests, and the plan after each, are compared with a slow model. That covers reading parts and their cuts, whether a request is taken and why it's refused, listing held parts, withdrawing approvals and writing JSON.
- Drawn plans are compared with a model that tries every pairing, and are followed a line at a time [10]. That covers ties between plans and between parts to cut, the order of `before_buying` and that it has no part twice, that as many spares as possible are kept for new shafts, and that a cut's range and the sizes to buy are as wide as they could be.
- Other tests cover signing in, who may read what, the health check, retries, and that a refused measurement changes nothing [12].
- Races are tested, and rest on serializable transactions. [2, 3, 8]
- test/largest_job.py runs the largest jobs through the built server.
