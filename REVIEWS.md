# Reviews

## 2027-01-07, of d018344
**No bug found.** I ran the server on Postgres by `stet run`, and tried these over HTTP:
- About 1,200 drawn jobs, against a brute-force model that shares no code with the project. Each had up to 30 steps: holding, ordering, finishing, cancelling, measuring, approving, releasing, removing, and changing the three settings. All 35,000 plans agreed with it, as did whether each step was taken or refused. They included ties, worn-out parts, cuts that stay light, and sizes near both ends of the range.
- Odd tags, numbers, ids and page cursors, and repeated or unknown fields. None got a 500.
- A stranger, a machinist and a replaced token, and an `Idempotency-Key` that's reused by another person, on another path or with another body.
- Seven races, 150 times each, such as both parts ordered at once, and an approval against a new measurement or clearance. No rule broke. Of 600 shafts sent by 32 callers to one job, just 500 were taken.
- Killing the server among 400 writes. None that it had answered was lost, each was saved once when all were sent again, and another job's plan read the same.
- Twelve jobs of the largest size in one database, each carried through to approval. The slowest plan took 1.35 s, and the twelfth job was no slower than the first.

I didn't try a database outage, two copies of the server, or an upgrade from an older build's data.

### For the owner to decide
I saw each of these, and none breaks a written rule. The first two go with the open question in NOTES.md. Unless it says otherwise, the job has a clearance of 400–600, a `cut_um` of 20, a `purchase_um` of 30 and a `min_depth_um` of 100. Shafts have a minimum diameter of 490000, and sleeves an outer diameter of 590000 and a minimum wall of 40000.

1. **The plan can propose a cut that rubs when one that bites would work.** Nothing flags it but its `depth_um`. Should any cut that bites come before one that doesn't?
   - A shaft of [[500000], [500100]] has a sleeve of [[500399], [500500]], whose outer diameter is 580500. The plan bores the sleeve 81 deep. Turning the shaft 121 deep, to 499979, works, and that order gets 201.
   - A 500000 shaft is at its minimum. One sleeve is 500390 with an outer diameter of 580450, and another is 500319. The plan bores the first 40 deep, and leaves the second spare, though it could be bored 101 deep.
   - A 500000 shaft with a minimum of 499881 has a 500399 sleeve with an outer diameter of 580440. The plan bores 21 deep, though the shaft could be turned 99 deep.
2. **A cut that can't reach the setting still takes all the metal that it can.** A 500000 shaft at its minimum has a 500390 sleeve with an outer diameter of 580470. A cut of 30 works. The plan cuts 60, which may leave exactly the minimum wall, and is still too light. Should it stay at the least cut?
3. **A mistyped setting can use up a shaft.** A lone shaft of [[500141], [500000]] needs a `turn_first` of 21. With a `min_depth_um` of 10000, it's turned to 490141, and with 5000000 to 490020, which is all of its 10 mm of life. The ticket allows these settings. Should a large one be refused, or flagged in the plan?
4. **An old sheet is believed on the second measurement.** A held sleeve is bored from 500390, and measured at 500700, so its pairing is `no_fit`. A measurement of 500390 then gets 201, and the pairing asks for the same cut again. Should more metal than before a cut need an engineer?
5. **Both parts of a near miss can be cut if it isn't held.** For a 500000 shaft and a 500390 sleeve, orders to 499800 and to 500580 both get 201. Together they leave a gap of 780. Should a cut need a pairing or a `turn_first`?
6. **A repeated approval can say `approved` of a pair that doesn't fit.** Approve with an `Idempotency-Key`, measure the sleeve at a gap of 700, and send the approval again. It gets 200 and `approved`, with the old gaps. A client has to read the pairing to know.
7. **Some purchases lack sizes.** A lone 489000 shaft gets `shaft_and_sleeve` with only `min_diameter_um`. A sleeve to buy has a bore, but no outer diameter or wall, so nothing says that it suits the housing.

I also saw two things that the owner has settled: a pair is called a fit though its sleeve couldn't be slid on, and a sleeve is bought where cutting both parts would do.
