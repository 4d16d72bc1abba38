# Notes
README.md explains the terms, and gives the limits that could surprise a user.

## Rules that must always hold
1. Outward cargo counts as delivered only at its requested camp, and homeward cargo only at the
   station, even if it was left at a depot on the way.
2. No cargo is lost or counted twice. All that a team asked for is delivered, booked on a flight, or
   open for booking at the place where it lies.
3. The teams' shares and the station's share add up exactly to the minutes flown, and no flight is
   billed twice. A bill that's been made never changes.
4. Teams share a bill in proportion to what each one's trip would have cost alone.
5. Weather turnbacks never use up a team's allowance. No team pays for a leg that turned back, and
   fetching stranded cargo costs a team just what it would pay if that cargo had boarded at the
   station, on the same flight. So no team pays for fetching stranded cargo to the station. After a
   turnback, no team pays more than its fair-weather share, rounded up.
6. No leg is planned with more weight or more people than the plane can take, including the leg home.
7. A team sees and changes only its own cargo and hours, and a pilot only their own flights. Nothing
   that a team tries tells it the room on a flight.
8. A token that's been revoked or replaced stops working, and can't be used to get another.
9. A booking from any site but the station is never refused over the allowance, for any cargo.
10. Correcting a line's weight changes no other line, no bill and no allowance, and never changes how
    much was requested or delivered.
11. Any report within the sizes below that could be true is accepted, within 10 seconds, whatever the
    database has held.

## Other rules

### Requests and bookings
- An outward line starts open at the station, and a homeward one at its camp. Any team may ask for any
  camp. A line grows where it starts, and can only shrink by what's still open there.
- A load can be planned to a depot, or to the station from any other site. Only an outward load can be
  planned to a camp, and only to its own. Anything else is `wrong_destination`.
- Outward cargo that's *booked back* to the station reopens there, and can be booked again or
  withdrawn. If the pilot leaves it at its camp after all, it's delivered and billed.
- A load takes room from its pickup until it's due to be left, and that room is free from there on.
  People count toward the seats and the payload, and other kinds only toward the payload. Flights'
  days aren't checked against each other.
- Once an allowance is used up, bookings from the station are refused. A report never is, and cargo
  from any other site is billed as usual. An allowance doesn't reset by itself.
- A line has one weight for all its units, which every one of its loads shows, even on a flight that's
  flown or canceled. It can be corrected wherever the units are, even if they're delivered or
  withdrawn, and whatever the allowance.

### Reports and stranding
- A report covers the whole trip, and a turnback is one leg from takeoff to landing, wherever that
  was. To report more than was booked, a pilot needs a coordinator to add the load first.
- Cargo can be left at any site. Unless that delivers it, it can be booked from there once the report
  is in.
- A line is stranded at a site once a report leaves some of one of its loads there, with or without a
  turnback, and that site isn't the station, an outward line's camp, where that load was booked from
  or where it was planned to go.
- A load is a recovery if it's booked from a site where its line is stranded. What counts is the
  reports that are in when its own arrives, however old, and not when it was booked. So units that are
  added to a line before it's stranded at its own camp come home free too.

### The bill
- A team *needs* these landings, however much was left, and never one at the station. A recovery
  counts as booked from the station, and so needs no pickup.
  - Where some of an outward load is left, if that's its camp or its planned depot, and where that
    was picked up.
  - Where an outward load that's booked back is picked up, if some is left at the station.
  - Where a homeward load is picked up, if some is then left anywhere but there or at its own camp.
    So the team pays on the flight that lifts it, even if that strands it.
  - Where some of a homeward load is left, if that's its planned depot.
- Of the calls where a load lay, before it's left, its pickup is the last that didn't turn back. If
  they all turned back, it's the first.
- A *run* goes from a takeoff at the station to the next landing there. A team's trip alone goes from
  the station to each landing that it needed, in the order flown, and home. It also goes home after
  each run that had one of those, unless a leg of that run turned back. It's priced by the flying times
  when the report arrives.
- If a flight turned back, or made a stop that no team needed, the teams pay the least of three
  amounts: the legs that didn't turn back, the total of their solo times, and the standard time of one
  trip for all of them, which follows the rules of a trip alone.
- For fair-weather shares, those trips are priced again, going home after every run that had one of
  their landings, turnback or not. The lesser of the one trip for all and the total of those solo
  times is divided in proportion to those solo times, without rounding.
- After a turnback, what the teams pay is lowered, if need be, to the most whole minutes at which no
  team's unrounded share is over its fair-weather share. It's still divided by the solo times that the
  bill shows, so one team's limit lowers every share. If the flying times make a detour far quicker
  than the direct way, that can lower them all to nothing.
- Shares are whole minutes. Odd minutes go to those that lost most by rounding, then to older teams.

### Accounts and sizes
- An account's role and team never change.
- A write that's still being sent when its token ends is refused. One that the database has already
  begun may finish, and counts as coming first.
- Sizes: a request has up to 100 lines of up to 1,000,000 units. A flight has up to 30 stops, 200
  loads, 100 seats and 100,000 kg. A report has up to 60 legs of up to 1,440 minutes, in up to 1 MiB
  of JSON, which is about twice what the largest needs. A name has up to 100 characters, and an
  allowance up to 10,000,000 minutes.
