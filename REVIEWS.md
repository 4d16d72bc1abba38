# Reviews

## 2027-01-09, at b4f7070
Two bugs, both seen on the server under `stet run`. In the examples, camp Near is 30 minutes from the
station, camp Far 60 and depot Side 70. Near to Far is 45, and Side to Far 90.

### Bug 1: a turnback to a camp where cargo was picked up uses up the team's allowance
**Input.** Rock has an allowance of 150. A flight with the stops Far and Near has three loads of
Rock's: one out to Far, one home from Far, and one out to Near. On the way home, weather sends the
plane back to Far, where nothing is loaded or left. The legs are:

1. Far 60, leaving Far's load.
2. Near 45, leaving Near's load.
3. Far 55, turned back.
4. Station 60, leaving the homeward load.

**Right answer.** Rock's solo time and share are 135, and the station pays 85. SPEC.md says that
turnbacks never use up an allowance. Rock pays 135 if the same flight goes straight home from Near, or
turns back to Side instead, or turns back to Far with no homeward load aboard.

**What it did.** Rock's solo time is 210 and its share 165, and the station pays 55. Rock is left
with -15 minutes, so its next booking answers 409 `allowance_used_up`. If Ice also has a load for Near,
Rock pays 128 and Ice 37, where a smooth flight gives 93 and 42.

The bill follows the line in NOTES.md that the last call is the pickup, and so it meets the claims.
But that line breaks SPEC.md and rule 5 here, and no ticket asked for it.

### Bug 2: a large report that's within the limits times out, and the flight stays planned
**Input.** On a new database, fly and report 30 small flights. Each has three stops, two new lines of
one load each, and four legs. Wait 70 seconds. Then plan a flight to 30 camps, and book 200 loads of
100 units of 1 kg on it, all from one outward line for the last camp. Report 60 legs: the camps in
order, the first 29 again, and the station. Each leg but the last leaves 1 unit of every load.

**Right answer.** 201, in seconds, since NOTES.md allows 200 loads and 60 legs. The same report takes
4 s on an empty database, and 4 to 10 s on used ones if each load has its own line.

**What it did.** It answered 503, "it may have been done, so check before you try again", after 31 s.
Nothing was delivered or billed. So did the same report with 100 loads.

It depends on what the database has held. It showed on six used databases, and not on one that had
flown 50 flights of one stop. A retry sometimes got through, but twice three tries in a row failed.
Few real flights would come near this: 50 loads and 30 legs took 4 s, and 20 and 8 took 0.1 s.

### For the owner to decide
Each of these does what NOTES.md, README.md or a ticket says, and could still hurt someone.
1. **Weather can make a team pay twice for one pull-out.** A party is lifted from Far, and a turnback
   strands it at Near: Rock pays 90. The fetch turns back to Far, and leaves it there. A line is never
   stranded at its own camp, so the third flight costs 120. That's 210 for a trip of 120.
2. **A refused correction leaves the pilot with a weight that's known to be wrong.** Four drums of
   100 kg turn out to weigh 251, on a flight that takes 1,000. Only the caller gets the 409. The
   pilot's list still shows 100, and nothing tells a coordinator (question 1 in NOTES.md).
3. **A team can measure the room on its flight.** It took a researcher 17 corrections to find it to
   the kilogram (question 2 in NOTES.md).
4. **A slip in a report is final.** With 600 minutes typed for 60, on a flight dated 2030, a team was
   billed 660 for a trip of 120. A pilot who didn't list a homeward party at the station left it shown
   as waiting at its camp, with no warning, and the station paid for the flight.
5. **An allowance doesn't limit what's booked ahead.** A team with 1 minute left was booked on ten
   flights, and ended 1,199 minutes overdrawn.
6. **One stranded unit makes the whole line's fetch free.** With 1 box of 100 stranded at Side, the
   other 99 were planned there. The station paid all 140 minutes to bring them home.
7. **A report off the plan isn't checked for weight.** Swapping two stops put 2,000 kg on a leg of a
   flight that takes 1,000, and the report was accepted with no warning.

### Also tried, with no bug found
- README.md's examples, and bills with turnbacks, second runs, depots and recoveries.
- 19 calls on teams, cargo, flights and accounts, as a stranger, another team, another pilot and the
  rightful callers.
- Odd text, dates, numbers, ids, filters and page cursors, and misspelled or repeated fields. None got
  a 500.
- An idempotency key that's repeated, reused for another body or line, or sent by another account.
- Two corrections, a booking and a new plan at once, 40 times. No flight was overloaded.
- Killing the server during a large report. Nothing was saved, and the retry was billed once.
- A season of 2,000 flights from four callers at full speed. The hours and the cargo added up, and
  nothing slowed down as it grew. Of about 30,000 writes, 181 got a 503 and had to be sent again.

Not tried: an upgrade from an older version, two copies of the server, and a key that's a day old.
