# Notes

## Open questions about the spec
SPEC.md is silent on these. Each has the answer that the program gives today.

1. **What is a measured point?** A place along the bearing, counted from the same end of both parts. A point may have several readings, taken around the part. Since the shaft turns, each of its readings has to clear each of the sleeve's at that point. Different points aren't compared, so a sleeve mustn't be fitted back to front.
2. **Is clearance measured on the diameter or the radius?** On the diameter: the bore minus the shaft. The engineer gives a least and a greatest, and both ends count as a fit.
3. **What is the least machining?** A cut goes to one diameter along the whole part, and its size is its greatest depth on the diameter. A plan has as many uncut pairs as possible, then as many cut pairs as possible, then the least total depth. So it never gives up one uncut pair to gain two cut ones, even if that means buying a sleeve.
4. **May both parts of a pair be cut?** The spec says "or", so a plan cuts only one. If neither has enough metal to spare by itself, the plan buys a sleeve.
5. **How many pairs does the mill need?** One for each shaft in the job. A sleeve that's left over is a spare.
6. **May a part be used once it has worn past its minimum?** No. The spec only forbids machining past it, but such a part is just as weak.

## Rules that must always hold
1. A pair that's called a fit, or is approved, has the required clearance at every measured point.
2. No cut adds metal, or takes a part past its minimum diameter or wall thickness.
3. A machined part is measured again before its pairing is approved.
4. No part is promised to two pairs.
5. We never cut more than we have to: as many parts as possible are paired as they are, and the rest get the least cut that works.
6. No shaft is forgotten: it gets a sleeve or a line on the list to buy, and what we buy will fit.
7. Only an engineer sets the clearance, orders a cut or approves a pairing.
