# Reviews

## 2027-01-07, of d018344
**No bug found.** I ran the server on Postgres by `stet run`, and tried these over HTTP:
- About 1,200 drawn jobs, against a brute-force model that shares no code with the project. Each had up to 30 steps: holding, ordering, finishing, cancelling, measuring, approving, releasing, removing, and changing the three settings. All 35,000 plans agreed with it, as did whether each step was taken or refused. They included ties, worn-out parts, cuts that stay light, and sizes near both ends of the range.
- Odd tags, numbers, ids and page cursors, and repeated or unknown fields. None got a 500.
- A stranger, a machinist and a replaced token, and an `Idempotency-Key` that's reused by another person, on another path or with another body.
- Seven races, 150 times each, such as both parts ordered at once, and an approval against a new measurement or clearance. No rule broke. Of 600 shafts sent by 32 callers to one job, just 500 were taken.
- Killing the server among 400 writes. None that it had answered was lost, each was saved once when all were sent again, and another job's plan read the same.
- Twelve jobs of the largest size in one database, each carried through to approval. The slowest plan took 1.35 s, and the twelfth job was no slower than the first.

I didn't try a database outage, two copies of the server, or an upgrade from an older build's data.

### For the owner to decide
I saw each of these, and none breaks a written rule. The first two go with the open question in NOTES.md. Unless it says otherwise, the job has a clearance of 400–600, a `cut_um` of 20, a `purchase_um` of 30 and a `min_depth_um` of 100. Shafts have a minimum diameter of 490000, and sleeves an outer diameter of 590000 and a minimum wall of 40000.

1. **The plan can propose a cut that rubs when one that bites would work.** Nothing flags it but its `depth_um`. Should any cut that bites come before one that doesn't?
   - A shaft of [[500000], [500100]] has a sleeve of [[500399], [500500]], whose outer diameter is 580500. The plan bores the sleeve 81 deep. Turning the shaft 121 deep, to 499979, works, and that order gets 201.
   - A 500000 shaft is at its minimum. One sleeve is 500390 with an outer diameter of 580450, and another is 500319. The plan bores the first 40 deep, and leaves the second spare, though it could be bored 101 deep.
   - A 500000 shaft with a minimum of 499881 has a 500399 sleeve with an outer diameter of 580440. The plan bores 21 deep, though the shaft could be turned 99 deep.
2. **A cut that can't reach the setting still takes all the metal that it can.** A 500000 shaft at its minimum has a 500390 sleeve with an outer diameter of 580470. A cut of 30 works. The plan cuts 60, which may leave exactly the minimum wall, and is still too light. Should it stay at the least cut?
3. **A mistyped setting can use up a shaft.** A lone shaft of [[500141], [500000]] needs a `turn_first` of 21. With a `min_depth_um` of 10000, it's turned to 490141, and with 5000000 to 490020, which is all of its 10 mm of life. The ticket allows these settings. Should a large one be refused, or flagged in the plan?
4. **An old sheet is believed on the second measurement.** A held sleeve is bored from 500390, and measured at 500700, so its pairing is `no_fit`. A measurement of 500390 then gets 201, and the pairing asks for the same cut again. Should more metal than before a cut need an engineer?
5. **Both parts of a near miss can be cut if it isn't held.** For a 500000 shaft and a 500390 sleeve, orders to 499800 and to 500580 both get 201. Together they leave a gap of 780. Should a cut need a pairing or a `turn_first`?
6. **A repeated approval can say `approved` of a pair that doesn't fit.** Approve with an `Idempotency-Key`, measure the sleeve at a gap of 700, and send the approval again. It gets 200 and `approved`, with the old gaps. A client has to read the pairing to know.
7. **Some purchases lack sizes.** A lone 489000 shaft gets `shaft_and_sleeve` with only `min_diameter_um`. A sleeve to buy has a bore, but no outer diameter or wall, so nothing says that it suits the housing.

I also saw two things that the owner has settled: a pair is called a fit though its sleeve couldn't be slid on, and a sleeve is bought where cutting both parts would do.

## 2027-01-07, of 699106d
**One bug found.** I looked where the review above didn't, against the built server on Postgres.

### Bug: the list to buy changes after `before_buying` is empty
README.md says that `before_buying` "lists what could still change the purchases, so the shop can buy once that's empty", and NOTES.md's settled question 9 says that the list is then final. But just following the plan changes it, with no warning. A shop that has already bought then has the wrong sleeve.

These jobs have two points and a clearance of 400–600. Shafts have a minimum diameter of 490000, and sleeves an outer diameter of 590000 and a minimum wall of 40000. A lone diameter is the reading at both points. Enter the parts in the order given.

**a. Holding one proposed pair changes what's bought for another shaft.** The shafts are R1 500200, R2 500400 and R3 500100, and the sleeves are B1 500450 and B2 500800.
1. The plan fits R2 with B2, bores B1 for R3, and buys a bore of **500600 to 500800 for R1**. `before_buying` is empty, so the shop orders one of 500700.
2. Hold R3 with B1, as the plan says, and read the plan again.

- **The right answer** is the same purchase. No measurement or setting has changed, and the pair that was held is the plan's own.
- **The program** now fits R1 with B2, and buys a bore of **500800 to 501000 for R2**. `before_buying` is still empty. Hold that fit too, and enter the 500700 sleeve when it comes. The plan bores the new sleeve to 500800, a cut that the first plan didn't need.

It does the same with a tolerance of 20/30 and a `min_depth_um` of 100. With those settings, I drew 200 jobs of 24 shafts and 20 sleeves, spread over 1 mm, and held each plan's pairs one at a time in a drawn order, reading the plan between. **The purchases changed in 63 of the 200.** In 13, a cut was needed once the sleeves of the first list had been entered.

**b. Entering one bought sleeve changes what's left to buy.** The shafts are R1 500500, R2 500600 and R3 500200, and the sleeve is B1 500550.
1. The plan buys 500900 to 501100 for R1, and 501000 to 501200 for R2. `before_buying` is empty, so the shop orders both.
2. R1's comes first. Enter it, at 501000.

- **The right answer** is that R2's sleeve is the one that's left to buy.
- **The program** gives the new sleeve to R2, and asks for R1's again. Hold that fit, and enter R2's sleeve at 501150, which is within its range. It's listed as a spare, and the plan buys **a third sleeve**, though the two that were bought fit R1 and R2.

In the same 200 jobs, entering the first sleeve on the list, at the middle of its range, changed the rest of the list in 79.

In both cases each plan is a best one, taken by itself. An engineer who keeps the first plan can still hold its pairs, or release the later ones, but nothing tells them to.

### What else I tried, and found right
- **Upgrades** from four older builds (3e79e4c, 9b5a758, 898dc2a and 2c61049), each with 60 jobs left partway through drawn work. Jobs, parts, measurements, cuts, pairings and plans read the same, a token and an `Idempotency-Key` still worked, and further work got no 500.
- **Several copies of the server.** Three started at once on an empty database, five times. Eight callers on two copies then took 11,500 drawn steps in 120 jobs, and no rule that I checked after each job was broken (1, 3, 4 and 9). One key sent to both copies at once saved once, and a replaced token ended on both.
- **Outages.** I cut about 350 database connections among 960 writes, 154 of them just as a commit was answered. Each write that got 201 was saved once, as was each that was retried with its key. Without a key, each refused write was either unsaved or said that it may have been done. The server recovered at once from a database that was unreachable, and from one that was silent.
- **A dump and restore** of 121 jobs, with a new ADMIN_TOKEN. All read the same, work went on, and the old token was refused.
- **Load.** I tried the largest job with stale table statistics, a new clearance with 500 cuts open and four machinists measuring (2.8 s at worst), seven awkward shapes of the largest job (0.6 s at worst), 64 of those plans at once, and 3,000 measurements of one part.

I didn't kill Postgres itself, or try a pooler or a failover.

### For the owner to decide
I saw each of these, and none breaks a written rule. The jobs are as above.

1. **A worn-out shaft is bought for twice unless it's removed.** For a 489000 shaft and a 500500 sleeve, the plan buys a shaft. Enter the new one at 500000. It fits the sleeve, and the plan now buys a `shaft_and_sleeve` for the old one, with `before_buying` empty. That follows from settled question 5, but neither README.md nor the plan says to remove the old shaft, and doing so deletes its measurements. Should a new shaft be able to name the one that it replaces?
2. **A new shaft is sized to any spare, however unsuitable.** With a tolerance of 20/30, a 489000 shaft and a 490460 sleeve, the plan buys a shaft of 490000 to 490060. That's at most 60 µm from being worn out. With a 900500 sleeve whose outer diameter is 1000000, it buys one of 900 mm to replace one of 489 mm. Should a shaft have a nominal size?
3. **A dropped digit is taken without a warning.** A 500000 shaft read as [[500000], [50000]] is worn out, and a new one is on the list to buy. A sleeve read as [[500500], [50050]] is a near miss for a 500000 shaft, with a cut 450 mm deep. Should readings that far apart be refused?
4. **`GET /healthz` says `ok` while the database is unreachable,** and the other routes get 503. A monitor that watches it won't notice an outage. Should it ask the database?
