# Shared Antarctic Flights

This is a field station's HTTP service, which keeps its data in Postgres. One small plane serves
several research teams' camps on each flight, and the service keeps track of their cargo and divides
the flying time between them.

A team requests *lines* of people or cargo, such as three drums of fuel. An *outward* line goes from
the station to a camp, and a *homeward* one from a camp to the station. A coordinator books all or
part of a line on a flight as a *load*. Afterward the pilot *reports* each leg that was flown, and
what was left where. The service then reopens whatever wasn't delivered, and takes each team's
*share* of the minutes out of its *allowance*.

## How a flight is billed
A team is *served* if it needed one of the flight's landings, to have cargo left or picked up. Its
*solo time* is what a trip for just those landings would take, by the station's standard flying
times. The teams that were served divide the bill in proportion to their solo times. They pay for
the whole flight, unless it turned back or made a stop that nobody needed, and the station pays the
rest.

A *turnback* is a leg on which weather forced the plane back, and the station pays for it. A team's
*fair-weather share* is its part of the standard time for the same landings, priced as if nothing
had turned back. After a turnback no team pays more than that, rounded up.

Cargo that the pilot left on the way, where it wasn't planned to go, is *stranded* there. A later
load that fetches it is a *recovery*, and is billed as if it had boarded at the station, so its team
doesn't pay for the detour. NOTES.md has the exact rules.

## Trying it
You need Stet, curl, openssl, and Postgres 14 or later. Run all of this in one bash shell, from the
top of the project. It builds the server, starts it on port 8080, and waits for it. Each new `DATA`
folder gets the empty database that the example needs, whereas `stet run` would keep the last one's
rows.

    export ADMIN_TOKEN=$(openssl rand -hex 16)
    stet build
    DATA=$(mktemp -d) DATABASE_URL= kit/bin/with-database tmp/main > tmp/server.log 2>&1 &
    server=$!
    until curl -sf -o /dev/null 127.0.0.1:8080/healthz || ! kill -0 $server; do sleep 1; done
    api() { curl -s -X "$1" "127.0.0.1:8080$2" -H "Authorization: Bearer $ADMIN_TOKEN" -H 'Content-Type: application/json' -d "$3"; echo; }

This flies fuel for two teams, Ice and Rock. The plane turns back before Rock's camp, and leaves
Rock's drums at a depot.

    api POST /sites '{"name":"Near","kind":"camp","minutes_from_station":30}'    # site 2
    api POST /sites '{"name":"Far","kind":"camp","minutes_from_station":60}'     # site 3
    api POST /sites '{"name":"Cache","kind":"depot","minutes_from_station":40}'  # site 4
    api PUT /flight-times '{"site_a":2,"site_b":3,"minutes":45}'
    api POST /teams '{"name":"Ice","allowance_minutes":600}'
    api POST /teams '{"name":"Rock","allowance_minutes":600}'
    api POST /accounts '{"name":"Pat","role":"pilot"}'                           # account 2
    api POST /teams/1/requests '{"camp_id":2,"lines":[{"kind":"fuel","description":"Drums","quantity":2,"unit_kg":180}]}'
    api POST /teams/2/requests '{"camp_id":3,"lines":[{"kind":"fuel","description":"Drums","quantity":3,"unit_kg":180}]}'
    api POST /flights '{"day":"2027-01-12","pilot_id":2,"stops":[2,3],"payload_kg":1000,"seats":4}'
    api POST /flights/1/loads '{"line_id":1,"quantity":2}'
    api POST /flights/1/loads '{"line_id":2,"quantity":3}'
    api POST /flights/1/report '{"legs":[
      {"landed_at":2,"minutes":30,"left":[{"load_id":1,"quantity":2}]},
      {"landed_at":4,"minutes":70,"turned_back":true,"left":[{"load_id":2,"quantity":3}]},
      {"landed_at":1,"minutes":40}]}'   # Ice pays 60 minutes, the station 80 and Rock none
    api GET /teams/1                    # 9 hours remain
    api GET /teams/2/cargo              # 3 drums remain, and are stranded at site 4

The next flight takes more fuel to Ice, and brings Rock's party and its samples home from Far.

    api POST /teams/1/requests '{"camp_id":2,"lines":[{"kind":"fuel","description":"Drums","quantity":2,"unit_kg":180}]}'
    api POST /teams/2/requests '{"camp_id":3,"direction":"home","lines":[
      {"kind":"people","description":"Field party","quantity":4,"unit_kg":90},
      {"kind":"samples","description":"Rock boxes","quantity":6,"unit_kg":25}]}'   # lines 4 and 5
    api POST /flights '{"day":"2027-01-19","pilot_id":2,"stops":[2,3],"payload_kg":1000,"seats":4}'
    api POST /flights/2/loads '{"line_id":3,"quantity":2}'
    api POST /flights/2/loads '{"line_id":4,"quantity":4}'   # from Far to the station
    api POST /flights/2/loads '{"line_id":5,"quantity":6}'
    api POST /flights/2/report '{"legs":[
      {"landed_at":2,"minutes":30,"left":[{"load_id":3,"quantity":2}]},
      {"landed_at":3,"minutes":45},
      {"landed_at":1,"minutes":60,"left":[{"load_id":4,"quantity":4},{"load_id":5,"quantity":5}]}]}'
    api GET /teams/2/charges                  # Rock pays 90 of the 135 minutes, and Ice the other 45
    api GET '/teams/2/cargo?direction=home'   # the party is home, and 1 box still waits at Far
    api PUT /teams/2/cargo/5/weight '{"unit_kg":31}'   # corrects the weight of all 6 boxes
    kill $server

## Deploying it
`stet release` writes a build to out/, which uses the database in `DATABASE_URL`. It also reads
`ADMIN_TOKEN`, `HOST`, `PORT` and `HOSTS`. Any number of copies can share a database. **Stop every
copy before you upgrade.** A new build may change the tables as it starts, and an older one may then
fail to save a report, or refuse to start.

`ADMIN_TOKEN` signs in the first coordinator, who may also act for any team or pilot. That's account
1, which has no other token. No route can end this one, so if it leaks, change it and restart.

## Routes
Send `Authorization: Bearer TOKEN`. A coordinator may call every route. Site 1 is the station, and
`?` marks an optional field.

| Route | Also open to | Body or query |
|-|-|-|
| `GET /healthz` | anyone, with no token | Answers 200 while the server is up |
| `GET`, `POST /accounts` | | `name`, `role` (researcher, leader, pilot or coordinator), and `team_id` for the first two |
| `POST`, `DELETE /accounts/:id/token` | | Gives out a new token, or revokes it. Either ends the last one |
| `GET /sites`, `GET /flight-times` | any account | |
| `POST /sites` | | `name`, `kind` (camp or depot), `minutes_from_station` |
| `PUT /flight-times` | | `site_a`, `site_b`, `minutes` |
| `GET`, `POST /teams` | | `name`, `allowance_minutes` |
| `PUT /teams/:team/allowance` | | `allowance_minutes` |
| `GET /teams/:team` | its leader | Shows the used and the remaining flying time |
| `GET /teams/:team/charges` | its leader | Shows its share of each flight |
| `POST /teams/:team/requests` | the team | `camp_id`, `direction?` (out, the default, or home), `needed_by?`, and `lines` of `kind` (people, fuel, instruments, samples or waste), `description`, `quantity`, `unit_kg` |
| `GET /teams/:team/cargo` | the team | Shows what remains, and where it is. Takes `?all=true`, `?camp_id=` and `?direction=` |
| `PUT /teams/:team/cargo/:id/quantity` | the team | `quantity`, which is 0 to withdraw the line |
| `PUT /teams/:team/cargo/:id/weight` | the team | `unit_kg`, for all of the line's units |
| `GET /teams/:team/bookings` | the team | Shows its loads on planned flights |
| `GET /cargo` | | Shows every team's cargo, with the same filters |
| `POST /flights`, `PUT /flights/:flight` | | `day`, `pilot_id`, `stops`, `payload_kg`, `seats` |
| `POST /flights/:flight/cancel` | | Reopens its loads |
| `GET /flights` | pilots, for their own | Takes `?status=` planned, flown or canceled |
| `GET /flights/:flight`, `…/loads`, `…/report` | its pilot | |
| `POST /flights/:flight/loads` | | `line_id`, `quantity`, `from_site_id?`, `to_site_id?`. By default an outward load goes from the station to its camp, and a homeward one the other way |
| `DELETE /flights/:flight/loads/:id` | | Reopens that load |
| `POST /flights/:flight/report` | its pilot | `legs` of `landed_at`, `minutes`, `turned_back?`, and `left?` of `load_id`, `quantity` |

A list is `{"items": […], "next": "…"}`. A page has up to 100 items, or fewer with `?limit=`, which
takes 1 to 100. Pass `next` as `?after=` for the following page, until there's no `next`. Flights,
bookings and charges are listed by their flight's day and then by id, flying times by their sites,
and all else by id. A flight's loads all come at once.

A refusal is `{"error": "…"}`, with a `code` if it broke one of the service's rules. A write that's
repeated within a day, with the same `Idempotency-Key` header, is done only once, and that key with
another body is refused as `key_reused`. A request for a token always makes a new one.

## Limits
**Weather and bills**
- A report can't show what the weather changed, so a team may still pay more than on the planned
  flight, as when weather reorders the stops or leaves it nobody to share with. In the example Ice
  pays 60 minutes, and not the 45 of a smooth flight.
- On a flight with no turnback and no needless stop, the teams share every delay, even one that came
  while the plane was out for another team.
- Two sites with no flying time of their own are priced by way of the station, with no warning, and
  entering the time later doesn't change a bill.
- Bookings hold none of an allowance, so a team with a minute left can be booked on many flights,
  and end up far overdrawn.

**Reports**
- A report is final, even one with a typo or for a flight whose day hasn't come. A coordinator can
  make up for wrong minutes by changing the allowance, and for wrong loads only by a new request.
- Cargo that a report doesn't mention reopens where it lay, with no warning, so a pilot has to list
  all that came home as left at the station.
- A report needn't follow the plan, and isn't checked for weight or seats if it doesn't.

**Cargo**
- Units of a line can't be told apart. So once one is stranded at a site, every fetch of that line
  from there is a recovery, even of units that are taken there on purpose.
- A homeward line is stranded at its own camp if some of it is taken back there from elsewhere. All
  the rest of it then comes home free, even units that never left, so it can't grow. Raising its
  quantity is refused as `line_is_stranded`, even for a coordinator, and anything more needs a new
  request.
- Cargo that's lost or used up on the way can't be written off, and is listed as remaining until a
  report moves it.
- While any of a line is on a planned flight, only a coordinator can raise its weight, even to undo
  a slip. Anyone else gets `line_is_booked`.
- A coordinator's correction that would overload a planned flight is refused as `too_heavy`, until
  they remove a load or raise the payload. Only the caller hears of a refused correction, so the
  pilot's list still shows the old weight.

**Privacy and access**
- Requests, lines, loads and flights are numbered across all teams, so the gaps in a team's ids
  count the others' rows, though they don't show whose those are or what's in them.
- A pilot can tell from a bill that a line which they fetched was stranded, perhaps by another
  pilot.
- Revoking a coordinator's token doesn't end the tokens that they handed out, and no list shows who
  issued one.
- A write that's retried after more than a day is done again, even with its key, so look before you
  send it.

## What's proved, and what's only tested
These are **proved** of the functions that do the calculations:
- A line's delivered, booked and waiting units always add up to what was requested, and only what's
  left at its destination is delivered (src/cargo.stet).
- A flight's loads pass the capacity check just when they're all on its route, and no leg is over
  the payload or the seats (src/plan.stet).
- A report passes its check just when it could be true. For instance, it has to end at the station,
  and leave no more than was booked. Its minutes aren't judged (src/trip.stet).
- Only a report that has passed is billed, and working out its bill can't crash (src/bill.stet).
- The shares add up exactly to the minutes flown, and none is negative. Just the teams that were
  served have one. They pay the total that NOTES.md gives, divided by their solo times to within a
  minute.
- The station pays for every turnback. After one, no team pays more than its solo time, or more than
  its fair-weather share, rounded up. That's the whole promise about weather.
- A recovery is billed exactly as if it had boarded at the station, and the two points above are
  about that bill. Finding which loads are recoveries is only tested.

The proofs don't see SQL, so they say nothing of what a route reads, saves or shows. They also
assume a few things that are **checked on every call**, and would fail it with a 500, such as that a
stored line adds up and that each site has a flying time.

**The database checks** before every commit that each line agrees with its loads and reports, that
each planned flight's loads fit, that each bill adds up and leaves the turnbacks to the station, and
that a flown or canceled flight stays as it is (src/database_rules.stet).

These are **only tested**:
- The routes pass the right rows to the proved functions, save their answers and give the right
  refusals. Generated seasons compare them with a plain model, which also covers allowances and who
  gets a bill's odd minutes (src/season.tests).
- The right lines are stranded, and a party that stays together pays for one flight of its way home,
  wherever it has to be left (src/stranding.tests).
- On a flight in standard times, a turnback in the field that moves no cargo costs no team more than
  an odd minute (src/bill.tests).
- A corrected weight has to fit every planned flight, and changes nothing else (src/weights.tests).
- Each role sees and changes only what it may, and a token stops working once it's revoked or
  replaced (src/access.tests, src/accounts.tests).
- Apart from the limits above and its own share, a team learns nothing of another's cargo or of the
  room on a flight, and a pilot nothing of another's flights. How long a reply takes isn't tested
  (src/privacy.tests).
- Older databases are upgraded correctly (src/upgrades.tests), and a report that's sent again after
  a simulated failure counts once (src/reports.tests).
- Two real servers handle the largest flights, and race for the same cargo (test/largest.py). The
  largest report is accepted within 10 seconds on a well-used database (test/large_reports.py).

To check all of it, run `stet prove --thorough` and `stet test --thorough --scripts`.
