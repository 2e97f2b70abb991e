# Notes

## Open questions about the spec
None.

## Rules that must always hold
1. A pair that's called a fit, or is approved, has the required clearance at every measured point.
2. Wherever a proposed or ordered cut lands within its tolerance, it removes metal and takes no part past its minimum diameter or wall thickness, and any pair that it's for fits. That's what it means for a cut to work.
3. A machined part is measured again before its pairing is approved. After a cut is made, the part stays unmeasured until its readings show less metal, unless an engineer cancels the cut.
4. No part is promised to two pairs.
5. We never cut more than we have to: as many parts as possible are paired as they are, and the rest get the least cut that works. The one exception is a cut that's under its job's `min_depth_um`, which is deepened to that, or as near as works, and never further. What needs no cut gets none for that setting.
6. No shaft is forgotten, and what we buy will fit. A shaft gets a sleeve or a line on the list to buy, and once `before_buying` is empty, it has a purchase, or a sleeve that fits it as it is or after one cut. Every range to buy is at least twice `purchase_um` wide, and all of it fits, wherever a `turn_first` lands within its tolerance.
7. Only an engineer sets the clearance, orders or cancels a cut, or approves a pairing.
8. An open order on a held part is always one that its pair needs, and that works by the order's own tolerance.
9. Neither number of a job's tolerance exceeds a quarter of its clearance's `max_um` minus `min_um`.
10. Holding a proposed pair, or entering a bought sleeve and holding it with its shaft, leaves every other fit, near miss, purchase and spare as it was.
11. No range for a new shaft starts less than 1% above the old one's minimum diameter.
12. No new measurement has a reading that's more than twice another, and a refused measurement changes nothing.

## Other rules that a user would notice

### Parts and measurements
- Points are counted from the same end of both parts, and different points aren't compared. So a sleeve mustn't be fitted back to front, and nothing checks that it can be slid past a thicker place on its shaft.
- Tags are compared exactly as they're typed. A shaft and a sleeve may have the same one.
- A part's limits and a job's number of points can't be edited. To correct a part's, an engineer removes the part, which also deletes its measurements and cuts, and it's entered again.
- A bore as large as its sleeve's outer diameter is refused as a typing mistake, with `no_wall` unless its readings are also too far apart. The wall is taken to be even all the way round.
- Readings show less metal if a sleeve's smallest is larger than before, or a shaft's largest is smaller. They needn't reach the ordered size or be within its tolerance.
- Measured parts are judged by their readings alone. Tolerance never changes whether a pair fits or a part is worn out.

### Plans
- A cut goes to one diameter along the whole part, and its `depth_um` is the most that it takes off the diameter at `to_um`. A plan's cutting is the total of those depths, once light cuts are deepened, and includes each `turn_first`.
- A cut that stays light counts as half a micrometer deeper than `min_depth_um`. So it gives way to a cut of exactly `min_depth_um`, but not to a deeper one or to a purchase.
- When turning and boring would be equally deep, or neither can reach `min_depth_um`, the plan bores the sleeve.
- Among equally good plans, each shaft in turn gets the earliest-entered sleeve that still allows such a plan, and goes without only if none does. A spare that's kept for a new shaft counts as the old shaft's sleeve.
- `before_buying` is in order of the parts' ids. Until it's empty, the plan may buy too much, since a waiting sleeve isn't counted on and a turned shaft may find a spare, or too little, since a held shaft gets no purchase.

### Purchases
- A spare is only kept for a new shaft if it would fit uncut, over a wide enough range, and if that costs no pair and no extra cutting.
- The 1% above a shaft's minimum is rounded up to a whole micrometer. A `shaft_and_sleeve`'s `min_diameter_um` is the old minimum itself.
- No room is added beyond the tolerance, so a `turn_first` leaves bores that span just twice `purchase_um`, unless it's deepened.
- A `turn_first` that's deepened may cut the shaft's thinnest place too, as far as its minimum diameter allows. The bores to buy are then smaller at both ends, and its `no_further_than_um` is its `to_um`.

### Orders
- An order needn't be the shallowest cut that works, and may be light. If several refusals apply, `past_minimum` comes first, then `removes_nothing`, and then `wrong_cut`.
- An order keeps the job's `cut_um` as its `tolerance_um`, and later changes are judged by that. A `cut_in_progress` has the part's tag in its `error`.
- A cancelled cut's part is still measured again, but needn't show the cut. Finishing a cancelled cut gets 409 `cut_cancelled`, and cancelling one after its part is measured gets 409 `already_measured`.
- Repeating a cancellation returns the first, even after the part has been measured again. A finished cut that's cancelled keeps its `finished_by` and `finished_at`.

### Settings, approvals and accounts
- A tolerance that's sent has to have both numbers, in a new job too.
- A new tolerance or `min_depth_um` is never refused for an open order, and withdraws no approval.
- Approving a pairing twice keeps the first approval. One that's been withdrawn leaves no record, and doesn't come back by itself, though a repeat with the same `Idempotency-Key` still says `approved`.
- Any engineer can make anyone's token but the admin's, and then work in their name. Nobody can be removed or demoted, so to shut someone out, make them a token and throw it away.
- `GET /healthz` counts a database that takes over 2.5 s to answer as unreachable.

### What older builds saved
- A cut that was finished before cuts could be cancelled counts as made. If it was really called off, cancel it.
- An order from before jobs had a tolerance has a `tolerance_um` of 0.
- An order that had stopped suiting its pair before rule 8 was kept stands, with no warning, and rules 2 and 8 don't promise that the pair will fit. Until it's finished or cancelled, only a clearance or a measurement of its mate that it would suit is taken.
- A measurement that was stored before rule 12 stands.
