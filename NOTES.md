# Notes

## Open questions about the spec
None.

## Rules that must always hold
1. A pair that's called a fit, or is approved, has the required clearance at every measured point.
2. No cut adds metal, or takes a part past its minimum diameter or wall thickness.
3. A machined part is measured again before its pairing is approved.
4. No part is promised to two pairs.
5. We never cut more than we have to: as many parts as possible are paired as they are, and the rest get the least cut that works. No proposed cut is deeper than it has to be to work, with one exception: a cut that's under its job's `min_depth_um` is deepened to that, or as near as works, and never further. What needs no cut gets none for that setting.
6. No shaft is forgotten: it gets a sleeve or a line on the list to buy, and what we buy will fit.
7. Only an engineer sets the clearance, orders or cancels a cut, or approves a pairing.
8. After a cut is made, the part stays unmeasured until its readings show less metal, or an engineer cancels the cut.
9. An open order on a held part is always one that its pair needs, and that makes it fit, by the order's own tolerance.
10. When `before_buying` is empty, every shaft has a purchase, or a sleeve that fits it as it is or after one cut.
11. Wherever a proposed or ordered cut lands within its tolerance, it removes metal and passes no minimum, and the pair that it's for fits. That's what it means for a cut to work.
12. Every range of sizes to buy is at least twice `purchase_um` wide, and all of it fits, wherever a `turn_first` lands within its tolerance.
13. Neither number of a job's tolerance exceeds a quarter of its clearance's `max_um` minus `min_um`.
14. Holding a proposed pair, or entering a bought sleeve and holding it with its shaft, leaves every other fit, near miss, purchase and spare as it was.
15. No range for a new shaft starts less than 1% above the old one's minimum diameter.
16. No new measurement has a reading that's more than twice another, and a refused measurement changes nothing.

## Other rules that a user would notice
- When turning and boring would be equally deep, or neither can reach `min_depth_um`, the plan bores the sleeve.
- A `turn_first` that's deepened may cut the shaft's thinnest place too, as far as its minimum diameter allows. The bores to buy are then smaller at both ends, and its `no_further_than_um` is its `to_um`.
- A part's limits and a job's number of points can't be edited. To correct a part's, an engineer removes the part, which also deletes its measurements and cuts, and it's entered again.
- A bore as large as its sleeve's outer diameter is refused as a typing mistake, with `no_wall` unless its readings are also too far apart. The wall is taken to be even all the way round.
- Tags are compared exactly as they're typed. A shaft and a sleeve may have the same one.
- A held part is only cut if its pairing needs a cut, and only to a diameter that works, which needn't be the shallowest. A part that isn't held may be cut to any diameter that's safe wherever it lands.
- A tolerance that's sent has to have both numbers, in a new job too.
- Measured parts are judged by their readings alone. Tolerance never changes whether a pair fits or a part is worn out, and withdraws no approval.
- Approving a pairing twice keeps the first approval. One that's been withdrawn leaves no record, and doesn't come back by itself.
- Repeating a cancellation returns the first, even after the part has been measured again. A finished cut that's cancelled keeps its `finished_by` and `finished_at`.
- A cut that was finished before cuts could be cancelled counts as made. If it was really called off, cancel it.
- `GET /healthz` counts a database that takes over 2.5 s to answer as unreachable.

### Settled by the owner
SPEC.md is silent on these fifteen, and each answer stands.

1. **What is a measured point?** A place along the bearing, counted from the same end of both parts. A point may have several readings, taken around the part. Since the shaft turns, each of its readings has to clear each of the sleeve's at that point. Different points aren't compared, so a sleeve mustn't be fitted back to front. Nor is it checked that one can be slid on, past a place where the shaft is thicker.
2. **Is clearance measured on the diameter or the radius?** On the diameter: the bore minus the shaft. The engineer gives a least and a greatest, and both ends count as a fit.
3. **What is the least machining?** A cut goes to one diameter along the whole part, and its size is its greatest depth on the diameter. A plan has as many uncut pairs as possible, then as many cut pairs as possible, then the least total depth once light cuts are deepened, counting each shaft that's turned for a new sleeve. So it never gives up one uncut pair to gain two cut ones, even if that means buying a sleeve.
4. **May both parts of a pair be cut?** The spec says "or", so a plan cuts only one. If neither has enough metal to spare by itself, the plan buys a sleeve. If that shaft is to be turned first, a later plan may find a spare for it, so turn it before buying.
5. **How many pairs does the mill need?** One for each shaft in the job. A sleeve that's left over is a spare.
6. **May a part be used once it has worn past its minimum?** No. The spec only forbids machining past it, but such a part is just as weak.
7. **Is any measurement believed?** Not a new one whose largest reading is more than twice its smallest. And the first after a cut that was made has to show less metal: a sleeve's smallest reading is larger than before, or a shaft's largest is smaller. It needn't reach the ordered size, or be within the order's tolerance. Finishing a cut says that it was made, unless an engineer cancels it. Any other measurement may show more metal than the last, since it may correct a typing mistake.
8. **Does a cut's order stand if the clearance changes, or its pairing is released?** While a held part's cut is neither finished nor cancelled, its pairing can't be released. Nor is a new clearance or a measurement of its mate taken, if that cut couldn't then be ordered for the pair, with the tolerance that it was given. A cut on a part that isn't held blocks none of these, and no cut blocks a new tolerance.
9. **When is the list to buy final?** When the plan's `before_buying` is empty. Until then it may list too many, since a waiting sleeve isn't counted on, or too few, since a held shaft gets no purchase until it's released. It then stays as it is while the plan is followed, as long as each part that comes is held as README.md says.
10. **How hard should a plan try not to buy a sleeve for a new shaft?** It keeps a spare for one only if that would fit uncut with room for the supplier to miss, and only where that costs no pair and no extra cutting. Sizes that are less than 1% above the old shaft's minimum diameter don't count toward that room.
11. **How much room does a machinist or a supplier need?** As much as the job's `tolerance` says, on either side: `cut_um` for a cut, and `purchase_um` for a new part. Both are 0 unless an engineer sets them, and no more is added. So unless it's deepened for `min_depth_um`, the least cut leaves a pair at exactly the least clearance if it lands as shallow as it may, and a shaft that's turned for a new sleeve is turned so little that its bores span just twice `purchase_um`. An order keeps the `cut_um` that it was given with, which is 0 for one from before jobs had a tolerance.
12. **May a part that's spoiled on the lathe be removed without measuring it?** No. It could be entered again with readings from before its cut, and count as measured.
13. **May one engineer act as another?** Yes. Any engineer can make anyone's token but the admin's, and then work in their name. Nobody can be removed or demoted, so to shut someone out, make them a token and throw it away.
14. **What becomes of an order that had already stopped suiting its pair, before rule 9 was kept?** It stands, with no warning, since only an engineer can cancel a cut. Until it's finished or cancelled, its pairing can't be released, and only a clearance or a measurement of its mate that it would suit is taken. Rules 9 and 11 don't promise that such a pair will fit.
15. **What if a cut can't be made `min_depth_um` deep?** That depth could pass a part's minimum or leave the pair too loose, which rules 2 and 11 forbid. The shop would rather make a lighter cut than buy a sleeve. So it goes as deep as still works, and is proposed with a `depth_um` under `min_depth_um`, though the tool may rub. In choosing parts and pairs, it counts as half a micrometer deeper than `min_depth_um`. So it gives way to a cut of exactly `min_depth_um`, but not to a deeper one or to a purchase.
