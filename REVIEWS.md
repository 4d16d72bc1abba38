# Reviews
Each review describes the commit that it names. Bugs 1 to 3 have since been fixed, and cases 1 and 3
settled. The build in case 8 no longer starts on an upgraded database.

## 2027-01-09, at b4f7070
Two bugs, both seen on the server under `stet run`. In the examples, camp Near is 30 minutes from the
station, camp Far 60 and depot Side 70. Near to Far is 45, and Side to Far 90.

### Bug 1: a turnback to a camp where cargo was picked up uses up the team's allowance
**Input.** Rock has an allowance of 150. A flight with the stops Far and Near has three loads of
Rock's: one out to Far, one home from Far, and one out to Near. On the way home, weather sends the
plane back to Far, where nothing is loaded or left. The legs are:

1. Far 60, leaving Far's load.
2. Near 45, leaving Near's load.
3. Far 55, turned back.
4. Station 60, leaving the homeward load.

**Right answer.** Rock's solo time and share are 135, and the station pays 85. SPEC.md says that
turnbacks never use up an allowance. Rock pays 135 if the same flight goes straight home from Near, or
turns back to Side instead, or turns back to Far with no homeward load aboard.

**What it did.** Rock's solo time is 210 and its share 165, and the station pays 55. Rock is left
with -15 minutes, so its next booking answers 409 `allowance_used_up`. If Ice also has a load for Near,
Rock pays 128 and Ice 37, where a smooth flight gives 93 and 42.

The bill follows the line in NOTES.md that the last call is the pickup, and so it meets the claims.
But that line breaks SPEC.md and rule 5 here, and no ticket asked for it.

### Bug 2: a large report that's within the limits times out, and the flight stays planned
**Input.** On a new database, fly and report 30 small flights. Each has three stops, two new lines of
one load each, and four legs. Wait 70 seconds. Then plan a flight to 30 camps, and book 200 loads of
100 units of 1 kg on it, all from one outward line for the last camp. Report 60 legs: the camps in
order, the first 29 again, and the station. Each leg but the last leaves 1 unit of every load.

**Right answer.** 201, in seconds, since NOTES.md allows 200 loads and 60 legs. The same report takes
4 s on an empty database, and 4 to 10 s on used ones if each load has its own line.

**What it did.** It answered 503, "it may have been done, so check before you try again", after 31 s.
Nothing was delivered or billed. So did the same report with 100 loads.

It depends on what the database has held. It showed on six used databases, and not on one that had
flown 50 flights of one stop. A retry sometimes got through, but twice three tries in a row failed.
Few real flights would come near this: 50 loads and 30 legs took 4 s, and 20 and 8 took 0.1 s.

### For the owner to decide
Each of these does what NOTES.md, README.md or a ticket says, and could still hurt someone.
1. **Weather can make a team pay twice for one pull-out.** A party is lifted from Far, and a turnback
   strands it at Near: Rock pays 90. The fetch turns back to Far, and leaves it there. A line is never
   stranded at its own camp, so the third flight costs 120. That's 210 for a trip of 120.
2. **A refused correction leaves the pilot with a weight that's known to be wrong.** Four drums of
   100 kg turn out to weigh 251, on a flight that takes 1,000. Only the caller gets the 409. The
   pilot's list still shows 100, and nothing tells a coordinator (question 1 in NOTES.md).
3. **A team can measure the room on its flight.** It took a researcher 17 corrections to find it to
   the kilogram (question 2 in NOTES.md).
4. **A slip in a report is final.** With 600 minutes typed for 60, on a flight dated 2030, a team was
   billed 660 for a trip of 120. A pilot who didn't list a homeward party at the station left it shown
   as waiting at its camp, with no warning, and the station paid for the flight.
5. **An allowance doesn't limit what's booked ahead.** A team with 1 minute left was booked on ten
   flights, and ended 1,199 minutes overdrawn.
6. **One stranded unit makes the whole line's fetch free.** With 1 box of 100 stranded at Side, the
   other 99 were planned there. The station paid all 140 minutes to bring them home.
7. **A report off the plan isn't checked for weight.** Swapping two stops put 2,000 kg on a leg of a
   flight that takes 1,000, and the report was accepted with no warning.

### Also tried, with no bug found
- README.md's examples, and bills with turnbacks, second runs, depots and recoveries.
- 19 calls on teams, cargo, flights and accounts, as a stranger, another team, another pilot and the
  rightful callers.
- Odd text, dates, numbers, ids, filters and page cursors, and misspelled or repeated fields. None got
  a 500.
- An idempotency key that's repeated, reused for another body or line, or sent by another account.
- Two corrections, a booking and a new plan at once, 40 times. No flight was overloaded.
- Killing the server during a large report. Nothing was saved, and the retry was billed once.
- A season of 2,000 flights from four callers at full speed. The hours and the cargo added up, and
  nothing slowed down as it grew. Of about 30,000 writes, 181 got a 503 and had to be sent again.

Not tried: an upgrade from an older version, two copies of the server, and a key that's a day old.

## 2027-01-09, a second review, at a4002e6
This looked where the first didn't, and found one more bug. The code hasn't changed since, so bugs 1
and 2 are still open. The sites are as above, and the numbering goes on from there.

### Bug 3: a turnback moves minutes from one team's bill to another's
**Input.** Ice has an allowance of 100. Ice and Rock each have a load of 4 out to Far, and another
out to Near, on one flight that takes two runs. On the first, weather sends the plane back to Far
once. No cargo is picked up anywhere but the station, and all of it is delivered. The legs are:

1. Far 60, leaving Ice's 4 and 2 of Rock's.
2. Far 20, turned back.
3. Near 45, leaving Ice's 4.
4. Station 30.
5. Far 60, leaving Rock's other 2.
6. Near 45, leaving Rock's 4.
7. Station 30.

**Right answer.** Ice pays no more than 93. That's its share of the same report without leg 2, where
Rock pays 177. SPEC.md and rule 5 say that turnbacks never use up an allowance.

**What it did.** Ice pays 113, Rock 112 and the station 65. So Ice pays 20 more and Rock 65 less. Ice
is left with -13 minutes in place of 7, and its next booking answers 409 `allowance_used_up`.

It also hits a team that had nothing on the run that turned back. Say that the first run takes Rock's
cargo to Far, the second Ice's to Near and both teams' to Far, and the third Ice's to Near and Far, all
in standard times. Ice pays 206. With a turnback to Far in Rock's run, it pays 239.

This isn't bug 1, or either of the exceptions in README.md: Ice's solo time is unchanged, and it has
the same team to share with. The bill meets the claims, and follows the rule about runs in the ticket
"Stop billing teams for stranded cargo and for other teams' runs". But that ticket has no case of two
teams and a turnback, and here its rule conflicts with SPEC.md, so the owner should see any cure.

### For the owner to decide
8. **An old copy of the server can jam a flight.** README.md says to stop them all, but a build from
   before homeward requests (d46ed7f) still starts on an upgraded database, as after a restart or a
   rollback. It accepted raising a homeward line from 4, all booked, to 5. After that the current
   server answered 500 to that flight's report, to canceling it, to removing the load and to setting
   the quantity back. Another team's load was on it too. The old copy also billed the station, and not
   the team, for 140 minutes of cargo that was booked back.
9. **Weather that changes the order of the stops costs the team.** Rock's camps A, B and C make a
   square with the station, with sides of 40 minutes and diagonals of 57. As planned it pays 160. If
   the plane turns back to A, and then flies to C and B, it pays 194.
10. **A team pays for a delay on another team's run.** Ice's run to Near took 150 minutes in place of
    60, with no turnback. Rock's own run to Far took the standard 120, and Rock paid 180. With a
    turnback of 1 minute added to that report, it paid 120.
11. **A flying time that was never entered skews a bill for good, with no warning.** Rock has cargo for
    Far and for a camp 5 minutes from it, and Ice for Far. With no time between those camps, Rock pays
    83 of the 125 minutes and Ice 42. With it, they pay 64 and 61.
12. **Cargo that's lost or used up at a depot can't be written off.** Withdrawing 4 drums that were
    stranded at Side answers 409 `not_enough_open`, so they're listed as remaining until a report
    moves them.
13. **Revoking a coordinator leaves them any token that they handed out.** One who had made a token for
    a second coordinator's account still had full access with it. The list of accounts doesn't show
    which have a token, or who issued it.
14. **A retry that comes a day late is done again.** A request that was repeated with its key after 24
    hours made a second line, as README.md warns. A camp's link could be down for that long.

### Also tried, with no bug found
- Upgrades from four older builds (62b06cb, f58907d, d46ed7f and 71d69bc), with two new copies starting
  at once. Old bills, bookings, keys and cursors were kept, and an old stranding made a recovery.
- Two copies and four callers for four minutes, with every database connection cut each two seconds,
  and each 503 retried under its key. None of about 34,000 accepted writes was lost or done twice.
  All 2,299 bills matched a model written afresh from NOTES.md, and the cargo and hours added up.
- One key sent to both copies at once, and a token revoked on one and then used on the other.
- Keys that were aged in the database to just under and just over a day, and a repeat of a report with
  200 loads and 60 legs.
- A dump and a restore of that database. The lists were the same, and it still refused a line that
  didn't add up.
- Five lines that each flew 1,500 times, stranded and fetched in turn. No call took over 0.5 s.
- Canceling, stranding and fetching 200 loads on three used databases, which took 5 s at most.
- Another team's ids in the query or the body, negative hours, and paging over the years 1 and 9999.

Not tried: a build from `stet release`, and a database behind a pooler or TLS.
