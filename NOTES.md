# Notes

## Open questions about the spec
None.

## Rules that must always hold
1. Outward cargo counts as delivered only at its requested camp, and homeward cargo only at the
   station, even if it was left at a depot on the way.
2. No cargo is lost or counted twice. All that a team asked for is delivered, booked on a flight, or
   open for booking at the place where it lies.
3. The teams' shares and the station's share add up exactly to the minutes flown, and no flight is
   billed twice. A bill that's been made never changes.
4. Teams share a bill in proportion to what each one's trip would have cost alone.
5. Weather turnbacks never use up a team's allowance. No team pays for a leg that turned back, and
   fetching stranded cargo costs a team just what it would pay if that cargo had boarded at the
   station, on the same flight. So no team pays for fetching stranded cargo to the station. After a
   turnback, no team pays more than its fair-weather share, rounded up.
6. No leg is planned with more weight or more people than the plane can take, including the leg home.
7. A team sees and changes only its own cargo and hours, and a pilot only their own flights. Nothing
   that a team tries tells it the room on a flight.
8. A token that's been revoked or replaced stops working, and can't be used to get another.
9. A booking from any site but the station is never refused over the allowance, for any cargo.
10. Correcting a line's weight changes no other line, no bill and no allowance, and never changes how
    much was requested or delivered.
11. Any report within the sizes below that could be true is accepted, within 10 seconds, whatever the
    database has held.

## Other rules
- A team *needs* these landings, and never one at the station:
  - Where some of an outward load is left, if that's its camp or its planned depot, and where that
    was picked up.
  - Where an outward load that's booked back is picked up, if some is left at the station.
  - Where a homeward load is picked up, if some is then left anywhere but there or at its own camp.
    So the team pays on the flight that lifts it, even if that strands it.
  - Where some of a homeward load is left, if that's its planned depot. A camp never counts.
- Of the calls where a load lay, before it's left, its pickup is the last that didn't turn back. If
  they all turned back, it's the first.
- A team is *served*, and has a share, just when it needs some landing. How much was left doesn't
  change its share.
- A team's trip alone goes from the station to each landing that it needed, in the order flown, and
  home. It's priced by the flying times when the report arrives.
- A *run* goes from a takeoff at the station to the next landing there. A trip alone goes back to the
  station at the end of each run in which the team needed a landing, unless some leg of that run
  turned back. Then it goes straight on to its next stop. A report has one bill for all of its runs.
- A line is *stranded* at a site once a report leaves some of one of its loads there, and that site
  isn't the station, an outward line's camp, where that load was booked from or where it was planned
  to go. No turnback is needed. So a homeward line is stranded at its own camp once some of it is
  taken back there from elsewhere.
- All the rest of a line that's stranded at its own camp comes home free, so it can never grow again.
  Raising its quantity is refused as `line_is_stranded`, even for a coordinator. Units that are added
  before that report is in come home free too.
- A load is a *recovery* if it's booked from a site where an earlier report stranded its line. What
  counts is the reports that are in when its own arrives, however old, and not when it was booked.
- A recovery is billed exactly as if it had been booked from the station, so no team needs the landing
  where it's picked up, unless for another load. In all else it still starts where it lies. One that's
  planned to a depot still needs its landing there, in either direction.
- Two sites with no flying time of their own are priced by way of the station.
- If a flight turned back, or made a stop that no team needed, the teams pay the least of: the legs
  that didn't turn back, the standard time of one trip for all of them, and the total of their solo
  times. That one trip follows the rules of a trip alone, including its runs. Otherwise they pay all
  of the flight's minutes, even if it was slower than the standard times.
- A team's *fair-weather share* comes from the same landings, with each trip going home after every
  run in which it needed one, turnback or not. The lesser of the one trip for all and the total of
  those solo times is divided in proportion to those solo times, without rounding.
- After a turnback, what the teams pay is lowered, if need be, to the most whole minutes at which no
  team's unrounded share is over its fair-weather share. The station pays the rest. The bill is still
  divided by the solo times that it shows, so one team's limit lowers every share. If the flying times
  make a detour far quicker than the direct way, that can lower them all to nothing.
- After a turnback, a team that was served still pays, up to its trip alone, even with nobody left to
  share with. So in README.md's example Ice pays 60 minutes, and not the 45 of a smooth flight.
- A team pays for a move to a depot only if it was planned.
- Shares are whole minutes. Odd minutes go to those that lost most by rounding, then to older teams.
- Only reports use up an allowance. Bookings hold none of it, and it doesn't reset by itself.
- Once an allowance is used up, bookings from the station are refused. A report never is, and cargo
  from any other site is billed as usual, so a team can be overdrawn.
- A report covers the whole trip and ends at the station, but needn't follow the plan. A turnback is
  one leg from takeoff to landing, wherever that was.
- A report is final, even one with a typo or for a flight whose day hasn't come. A coordinator can
  make up for wrong minutes by changing the allowance, and for wrong loads only by a new request.
- Cargo that a report doesn't mention reopens where it lay before. So a pilot has to report all that
  came home as left at the station.
- A pilot can't report more than was booked. A coordinator has to add the extra load first.
- An *outward* line starts open at the station, and a *homeward* one at its camp, whatever was flown
  there before. Any team may ask for any camp. A line grows where it starts, and can only shrink by
  what's still open there.
- Cargo can be left at any site. Unless that delivers it, it can be booked from there once the report
  is in, even if it's homeward cargo that's back at its camp.
- A load can be planned to a depot, or to the station from any other site. Only an outward load can be
  planned to a camp, and only to its own. From the station to the station is `wrong_destination`, in
  either direction.
- Outward cargo that's *booked back* to the station isn't delivered there. It reopens, and can be
  booked again or withdrawn. If the pilot leaves it at its camp after all, it's delivered and billed.
- A load for the station is aboard from its pickup through the leg home. Room that's freed at a stop
  can be used from there on.
- People count toward both the seats and the payload, and other kinds only toward the payload.
  Flights' days aren't checked against each other.
- A line has one weight for all its units, and no history of it. It can be corrected wherever they
  are, even if they're delivered or withdrawn, and whatever the allowance. All of its loads then show
  the new weight, even on flights that have flown.
- Only a coordinator can raise the weight of a line that has any unit on a planned flight. A researcher
  or a leader gets `line_is_booked`, whatever the room, even to undo a correction of their own.
- A coordinator's correction that would put a leg of any planned flight over its payload is refused as
  `too_heavy`. Flown and canceled flights don't count. A refused correction changes nothing, and no
  correction books or unbooks anything.
- Gaps in ids may show how busy the station is. Requests, lines, loads and flights are numbered across
  all teams, so a team can count the others' rows, though not see whose they are or what's in them.
- An account's role and team never change.
- A write that's still being sent when its token ends is refused. One that the database has already
  begun may finish, and counts as coming first.
- Sizes: a request has up to 100 lines of up to 1,000,000 units. A flight has up to 30 stops, 200
  loads, 100 seats and 100,000 kg. A report has up to 60 legs of up to 1,440 minutes, in up to 1 MiB
  of JSON, which is about twice what the largest needs. A name has up to 100 characters, and an
  allowance up to 10,000,000 minutes.
