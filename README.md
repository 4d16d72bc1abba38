# Shared Antarctic Flights

A field station's HTTP service, on Postgres. Researchers request people and cargo, out to a camp or
home from it. Coordinators assign those lines to shared flights, and pilots report what they flew and
left. The service reopens what wasn't delivered, and divides the minutes flown in proportion to what
each team's trip would have cost alone. NOTES.md has the rules.

## Running it
Postgres 14 or later has to be installed.

    export ADMIN_TOKEN=$(openssl rand -hex 16)
    stet run        # serves http://127.0.0.1:8080, on a development database

`stet release` writes a build to out/, which uses the database in `DATABASE_URL`. It also reads
`ADMIN_TOKEN`, `HOST`, `PORT` and `HOSTS`. Any number of copies can share a database. Stop them all
when you upgrade. Copies from before fair-weather shares can't save a report that leaves any cargo,
and won't start on a database that's been upgraded.

`ADMIN_TOKEN` signs in the first coordinator, who may also act for any team or pilot. That's account
1, which has no other token. No route can end this one, so if it leaks, change it and restart.

In another shell that has it, this flies two teams' fuel on a new database, and turns back before the
second camp:

    api() { curl -s -X "$1" "127.0.0.1:8080$2" -H "Authorization: Bearer $ADMIN_TOKEN" ${3:+--json "$3"}; echo; }
    api POST /sites '{"name":"Near","kind":"camp","minutes_from_station":30}'    # site 2
    api POST /sites '{"name":"Far","kind":"camp","minutes_from_station":60}'     # site 3
    api POST /sites '{"name":"Cache","kind":"depot","minutes_from_station":40}'  # site 4
    api PUT /flight-times '{"site_a":2,"site_b":3,"minutes":45}'
    api POST /teams '{"name":"Ice","allowance_minutes":600}'
    api POST /teams '{"name":"Rock","allowance_minutes":600}'
    api POST /accounts '{"name":"Pat","role":"pilot"}'                           # account 2
    api POST /teams/1/requests '{"camp_id":2,"lines":[{"kind":"fuel","description":"Drums","quantity":2,"unit_kg":180}]}'
    api POST /teams/2/requests '{"camp_id":3,"lines":[{"kind":"fuel","description":"Drums","quantity":3,"unit_kg":180}]}'
    api POST /flights '{"day":"2027-01-12","pilot_id":2,"stops":[2,3],"payload_kg":1000,"seats":4}'
    api POST /flights/1/loads '{"line_id":1,"quantity":2}'
    api POST /flights/1/loads '{"line_id":2,"quantity":3}'
    api POST /flights/1/report '{"legs":[
      {"landed_at":2,"minutes":30,"left":[{"load_id":1,"quantity":2}]},
      {"landed_at":4,"minutes":70,"turned_back":true,"left":[{"load_id":2,"quantity":3}]},
      {"landed_at":1,"minutes":40}]}'   # Ice pays 60 minutes, the station 80 and Rock none
    api GET /teams/1                    # 9 hours remain
    api GET /teams/2/cargo              # 3 drums remain, and are waiting at site 4

Those drums are now *stranded* at site 4, and the flight that fetches them is billed as if they had
boarded at the station. **Units of a line can't be told apart,** so a line that was once stranded at a
site stays so, even for units that are taken there on purpose.

A pull-out is a request with the direction `home`. Going on in the same shell, this flies more fuel to
Ice, and brings Rock's party back from Far:

    api POST /teams/1/requests '{"camp_id":2,"lines":[{"kind":"fuel","description":"Drums","quantity":2,"unit_kg":180}]}'
    api POST /teams/2/requests '{"camp_id":3,"direction":"home","lines":[
      {"kind":"people","description":"Field party","quantity":4,"unit_kg":90},
      {"kind":"samples","description":"Rock boxes","quantity":6,"unit_kg":25}]}'   # lines 4 and 5
    api POST /flights '{"day":"2027-01-19","pilot_id":2,"stops":[2,3],"payload_kg":1000,"seats":4}'
    api POST /flights/2/loads '{"line_id":3,"quantity":2}'
    api POST /flights/2/loads '{"line_id":4,"quantity":4}'   # from Far to the station
    api POST /flights/2/loads '{"line_id":5,"quantity":6}'
    api POST /flights/2/report '{"legs":[
      {"landed_at":2,"minutes":30,"left":[{"load_id":3,"quantity":2}]},
      {"landed_at":3,"minutes":45},
      {"landed_at":1,"minutes":60,"left":[{"load_id":4,"quantity":4},{"load_id":5,"quantity":5}]}]}'
    api GET /teams/2/charges                  # Rock pays 90 of the 135 minutes, and Ice the other 45
    api GET '/teams/2/cargo?direction=home'   # the party is home, and 1 box still waits at Far

A homeward line is stranded at its own camp too, if some of it is taken back there from elsewhere.
**All the rest of that line then comes home free,** even units that never left, so it can't grow.
Raising its quantity is refused as `line_is_stranded`, and anything more needs a new request.

Outward cargo that's waiting on the way can come back too. Book it with `"to_site_id":1`, and it
reopens at the station once the pilot leaves it there.

A line's weight can be corrected once it's been on the scale:

    api PUT /teams/2/cargo/5/weight '{"unit_kg":31}'   # all 6 boxes, including the 5 that are home

While any of a line is booked on a planned flight, only a coordinator can raise its weight. If that
would overload the flight, it's refused, and they have to remove a load or raise the payload first.

## Routes
Send `Authorization: Bearer TOKEN`. A coordinator may call every route. Site 1 is the station, and
`?` marks an optional field.

| Route | Also open to | Body or query |
|-|-|-|
| `GET`, `POST /accounts` | | `name`, `role` (researcher, leader, pilot or coordinator), and `team_id` for the first two |
| `POST`, `DELETE /accounts/:id/token` | | Gives out a new token, or revokes it. Either ends the last one |
| `GET /sites`, `GET /flight-times` | any account | |
| `POST /sites` | | `name`, `kind` (camp or depot), `minutes_from_station` |
| `PUT /flight-times` | | `site_a`, `site_b`, `minutes` |
| `GET`, `POST /teams` | | `name`, `allowance_minutes` |
| `PUT /teams/:team/allowance` | | `allowance_minutes` |
| `GET /teams/:team` | its leader | Shows the used and the remaining flying time |
| `GET /teams/:team/charges` | its leader | Shows its share of each flight |
| `POST /teams/:team/requests` | the team | `camp_id`, `direction?` (out, the default, or home), `needed_by?`, and `lines` of `kind` (people, fuel, instruments, samples or waste), `description`, `quantity`, `unit_kg` |
| `GET /teams/:team/cargo` | the team | Shows what remains, and where it is. Takes `?all=true`, `?camp_id=` and `?direction=` |
| `PUT /teams/:team/cargo/:id/quantity` | the team | `quantity`, which is 0 to withdraw the line. Raising it is refused as `line_is_stranded` if the line was stranded at its own camp |
| `PUT /teams/:team/cargo/:id/weight` | the team | `unit_kg`, for all of the line's units. Raising a booked line's is refused as `line_is_booked`, or for a coordinator as `too_heavy` if it doesn't fit |
| `GET /teams/:team/bookings` | the team | Shows its loads on planned flights |
| `GET /cargo` | | Shows every team's cargo, with the same filters |
| `POST /flights`, `PUT /flights/:flight` | | `day`, `pilot_id`, `stops`, `payload_kg`, `seats` |
| `POST /flights/:flight/cancel` | | Reopens its loads |
| `GET /flights` | pilots, for their own | Takes `?status=` planned, flown or canceled |
| `GET /flights/:flight`, `…/loads`, `…/report` | its pilot | |
| `POST /flights/:flight/loads` | | `line_id`, `quantity`, `from_site_id?`, `to_site_id?`. By default an outward load goes from the station to its camp, and a homeward one the other way |
| `DELETE /flights/:flight/loads/:id` | | Reopens that load |
| `POST /flights/:flight/report` | its pilot | `legs` of `landed_at`, `minutes`, `turned_back?`, and `left?` of `load_id`, `quantity` |

A list is `{"items": […], "next": "…"}`, with up to 100 items, and `?after=` takes `next`. A flight's
loads all come at once. A refusal is `{"error": "…"}`, with a `code` if it broke one of the service's
rules. A write that's repeated within a day, with the same `Idempotency-Key` header, is done only
once. After that it's a new write, so look before sending it again. A request for a token always
makes a new one.

## What's proved, checked and tested
**Proved,** for every call of these functions that returns. The claims state the rules by
themselves, and not through the code's helpers.
- A line's delivered, booked and waiting units always add up to what was requested. When a booking
  ends, only what was left at an outward line's camp, or at the station for a homeward line, is
  delivered, and the rest is open where it lies. A line grows and shrinks only where it starts
  (src/cargo.stet).
- A flight's loads pass the capacity check just when they're all on its route, and no leg is over the
  payload or the seats, including the leg home (src/plan.stet).
- A report passes its check just when it could be true. That means that it ends at the station, only
  a turnback lands where it took off, each stop lists only this flight's loads and each once, and
  nothing is left beyond what was booked or before the plane has been where it lay. Each site gets
  just what the pilot left there (src/trip.stet). The check doesn't judge the minutes, or the weight
  on a route that wasn't planned.
- A team has one share if it was *served*, meaning that it needed one of the landings that NOTES.md
  lists, and otherwise has none. Its *solo time* is the standard time of a trip for just those
  landings. If the plane went out more than once, that trip also goes home after each run in which the
  team needed a landing, unless the run turned back (src/bill.stet, whose rules are in
  src/bill_rules.stet and src/chart.stet).
- The teams' shares and the station's add up exactly to the minutes flown, and none is negative.
  What the teams pay is divided by their solo times, each share to within a minute.
- If any team was served, the teams pay for the whole flight, unless it turned back or made a stop
  that nobody needed. Then they pay the least of three amounts: the legs that didn't turn back, the
  standard time of one trip for them all, and the total of their solo times. After a turnback, that's
  lowered if need be, to the most whole minutes at which no team's unrounded share is over its
  *fair-weather share*. That's its part of the standard time for the same landings, if every trip
  went home after each run that it needed, turnback or not. NOTES.md says how it's worked out.
- The station's share covers every leg that turned back. After a turnback, no team pays more than its
  solo time, or more than its fair-weather share, rounded up. **That's the whole promise about
  weather,** since a report can't show what the weather changed. A team may still pay more than on the
  planned flight, as when weather reorders the stops or leaves it nobody to share with.
- A flight that fetches stranded cargo is billed exactly as if that cargo had boarded at the station,
  and the points above are about that bill. Finding which loads fetch stranded cargo, the
  *recoveries*, is only tested.
- A team has no share if all its loads are recoveries that are booked to the station, unless an
  outward one is delivered to its camp after all. It does have a share if a load that's booked to the
  station, and isn't a recovery, gets there.

It's also proved that no bill is worked out for a report that hasn't passed its check, and that
neither the check nor the bill can panic.

**Where the proofs stop:** they don't see SQL, so they say nothing of what a route reads, saves or
shows. These are checked on every call, and would fail it with a 500: that a flight being billed has
at most 200 loads and a flying time for each site, that a stored line adds up, and that a booking
being ended is counted in its line and didn't start where it would be delivered.

**Checked by the database** before every commit:
- Each line adds up, its booked units are those on planned flights, and its delivered units are those
  that pilots left at its camp, or at the station if it's homeward.
- A planned flight has at most 200 loads, all on its route, and no leg is over the payload or the
  seats, including the leg home.
- Each bill adds up, the station's share covers the turnbacks, and a flown or canceled flight can't
  change its status or its plan.
- Each site has a flying time from the station, and the admin has no stored token.

**Only tested:**
- Who gets a bill's odd minutes, the allowance, where a new line starts, where a load may be booked
  to, which code a refusal has, and that the routes pass the right rows to the proved functions and
  save their answers. Generated seasons compare these with a plain model, up to the limits of the
  payload, the seats and the hours (src/season.tests).
- That teams which share no run pay for just their own, if those take the standard time, and that
  also carrying stranded cargo to the station changes nobody's share. And that on a flight in standard
  times, a turnback in the field that moves no cargo costs no team more than an odd minute
  (src/bill.tests).
- Which loads are recoveries and which lines can't grow, including after a stranding that an older
  version stored. And that a party which stays together is billed for one flight of its way home,
  wherever it has to be left (src/stranded.tests, src/homeward.tests, and the generated seasons).
- That only a coordinator can raise a booked line's weight, which then goes through the capacity check
  on each of its planned flights. And that a correction changes no other line, no quantity, no bill
  and no allowance (src/weights.tests, and the generated seasons).
- Who may see and change what (src/access.tests), and that a token stops working once it's revoked
  or replaced (src/accounts.tests).
- That a team's replies and refusals don't depend on another team's cargo, apart from its own share of
  a flight that they both used, and that a pilot's don't depend on another's flights
  (src/privacy.tests). **There are two exceptions.** The gaps in ids count other teams' rows, as
  NOTES.md allows. A pilot can tell from a bill that a line which they fetched was stranded, perhaps
  by another's flight. No route tells a team the room on a flight. How long a reply takes isn't tested.
- Races, crashes, and the largest flight, pull-out and fetches on two real servers, with a correction
  to a line that's on 200 flights (test/largest.py).
- That a report of 200 loads and 60 legs is accepted within 10 seconds, on databases that have held
  small flights, large ones, or 40,000 loads of the same line (test/large_reports.py).
