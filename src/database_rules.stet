// Every rule that the database checks today, before each commit. The constraints on single rows,
// and the foreign keys, are with their tables in database.stet.
//
// Each of these is a step there that has run, so never edit one. Add its replacement here and at
// the end of the steps, then drop the old one, and move its text to its own place among the steps.
import server/db_rules

// ## Sites

pub const site_has_time_from_station = db_rules.always(
  "site_has_time_from_station",
  "site",
  "id = 1 or exists (select 1 from flight_time where site_b = site.id and site_a = 1)",
)

// ## Lines

// These read only tables that name the line. A rule is checked again for each written row that it
// has to join its way back from, and a report writes thousands.

pub const line_adds_up = db_rules.always(
  "line_adds_up",
  "line",
  """
    requested = delivered + booked
      + (select coalesce(sum(quantity), 0) from waiting where line_id = line.id)
    """,
)

pub const booked_is_on_planned_flights_v2 = db_rules.always(
  "booked_is_on_planned_flights_v2",
  "line",
  """
    booked = (
      select coalesce(sum(quantity), 0) from load
      where line_id = line.id and flight_status = 'planned')
    """,
)

pub const delivered_only_at_destination_v2 = db_rules.always(
  "delivered_only_at_destination_v2",
  "line",
  """
    delivered = (
      select coalesce(sum(quantity), 0) from load_drop
      where line_id = line.id and site_id = (
        select case when direction = 'out' then camp_id else 1 end
        from request where id = line.request_id))
    """,
)

// ## Planned flights

// These only look at planned flights, so they don't slow down as a line's history grows. A flight's
// last leg lands at the station, which is site 1, and may have loads too.

pub const loads_are_on_route_v2 = db_rules.always(
  "loads_are_on_route_v2",
  "flight",
  """
    status <> 'planned' or not exists (
      select 1 from load
      where load.flight_id = flight.id and (
        load.from_site_id <> load.to_site_id
        and case when load.from_site_id = 1 then 0
          else array_position(flight.stops, load.from_site_id) end
        < array_position(flight.stops || 1::bigint, load.to_site_id)) is not true)
    """,
)

pub const every_leg_has_room_v2 = db_rules.always(
  "every_leg_has_room_v2",
  "flight",
  """
    status <> 'planned' or not exists (
      select 1
      from load
        join line on line.id = load.line_id
        cross join generate_series(
          coalesce(array_position(flight.stops, load.from_site_id), 0) + 1,
          array_position(flight.stops || 1::bigint, load.to_site_id)) as hop (number)
      where load.flight_id = flight.id
      group by hop.number
      having sum(load.quantity * line.unit_kg) > flight.payload_kg
        or sum(case when line.kind = 'people' then load.quantity else 0 end) > flight.seats)
    """,
)

pub const at_most_200_loads = db_rules.always(
  "at_most_200_loads",
  "flight",
  "status <> 'planned' or (select count(*) from load where flight_id = flight.id) <= 200",
)

// ## Flown and canceled flights

pub const closed_flight_is_final =
  db_rules.on_update("closed_flight_is_final", "flight", "old.status = 'planned'")

pub const bill_adds_up = db_rules.always(
  "bill_adds_up",
  "flight",
  """
    station_minutes + (select coalesce(sum(minutes), 0) from share where flight_id = flight.id)
      = (select coalesce(sum(minutes), 0) from leg where flight_id = flight.id)
    """,
)

pub const station_pays_for_turnbacks = db_rules.always(
  "station_pays_for_turnbacks",
  "flight",
  """
    station_minutes
      >= (select coalesce(sum(minutes), 0) from leg where flight_id = flight.id and turned_back)
    """,
)
