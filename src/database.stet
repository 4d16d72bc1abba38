// The history of the database: each step that has made its tables and its rules, in order. The
// rules that are in force are in database_rules.stet. Any that's written out here has since been
// dropped.
import server/db
import server/db_rules
import server/idempotency_sql
import ./database_rules as rules

pub type Migrations {}

// At startup the server runs any of these that it hasn't run before. To change a table, add a step
// at the end, and never edit one that has run.
pub Migrations is db.Schema {
  steps = [
    // Another app has another id, so neither starts on the other's database. Only change it if you
    // copy this project to begin a new app.
    db.app_id("3918d2f3ad8c075b"),
    idempotency_sql.create_table,
    db.step(
      "create_team",
      """
        create table team (
          id bigserial primary key,
          name text not null unique,
          allowance_minutes bigint not null check (allowance_minutes >= 0))
        """,
    ),
    db.step(
      "create_account",
      """
        create table account (
          id bigserial primary key,
          name text not null,
          role text not null check (role in ('researcher', 'leader', 'pilot', 'coordinator')),
          team_id bigint references team,
          token_hash bytea unique,
          check ((role in ('researcher', 'leader')) = (team_id is not null)));
        insert into account (name, role) values ('admin', 'coordinator')
        """,
    ),
    db.step(
      "create_site",
      """
        create table site (
          id bigserial primary key,
          name text not null unique,
          kind text not null check (kind in ('station', 'camp', 'depot')),
          check ((kind = 'station') = (id = 1)));
        insert into site (name, kind) values ('Station', 'station')
        """,
    ),
    db.step(
      "create_flight_time",
      """
        create table flight_time (
          site_a bigint not null references site,
          site_b bigint not null references site,
          minutes bigint not null check (minutes between 1 and 1440),
          primary key (site_a, site_b),
          check (site_a < site_b));
        create index on flight_time (site_b)
        """,
    ),
    rules.site_has_time_from_station,
    db.step(
      "create_request",
      """
        create table request (
          id bigserial primary key,
          team_id bigint not null references team,
          camp_id bigint not null references site,
          needed_by date,
          requested_by bigint not null references account,
          unique (team_id, id));
        create table line (
          id bigserial primary key,
          request_id bigint not null,
          team_id bigint not null,
          kind text not null check (kind in ('people', 'fuel', 'instruments')),
          description text not null,
          unit_kg bigint not null check (unit_kg > 0),
          requested bigint not null,
          delivered bigint not null default 0 check (delivered >= 0),
          booked bigint not null default 0 check (booked >= 0),
          remaining bigint not null generated always as (requested - delivered) stored,
          foreign key (team_id, request_id) references request (team_id, id));
        create index on line (request_id);
        create index on line (team_id, id);
        create table waiting (
          line_id bigint not null references line,
          site_id bigint not null references site,
          quantity bigint not null check (quantity > 0),
          primary key (line_id, site_id))
        """,
    ),
    rules.line_adds_up,
    db.step(
      "create_flight",
      """
        create table flight (
          id bigserial primary key,
          status text not null default 'planned' check (status in ('planned', 'flown', 'canceled')),
          day date not null,
          pilot_id bigint not null references account,
          stops bigint[] not null,
          payload_kg bigint not null,
          seats bigint not null);
        create index on flight (day, id);
        create index on flight (pilot_id, day, id)
        """,
    ),
    rules.closed_flight_is_final,
    db.step(
      "create_load",
      """
        create table load (
          id bigserial primary key,
          flight_id bigint not null references flight,
          line_id bigint not null references line,
          quantity bigint not null check (quantity > 0),
          from_site_id bigint not null references site,
          to_site_id bigint not null references site,
          unique (flight_id, id));
        create index on load (line_id)
        """,
    ),

    // Dropped below. Today's rule is booked_is_on_planned_flights_v2.
    db_rules.always(
      "booked_is_on_planned_flights",
      "line",
      """
        booked = (
          select coalesce(sum(load.quantity), 0)
          from load join flight on flight.id = load.flight_id
          where load.line_id = line.id and flight.status = 'planned')
        """,
    ),
    db.step(
      "create_report",
      """
        alter table flight add station_minutes bigint not null default 0;
        create table leg (
          flight_id bigint not null references flight,
          number bigint not null,
          landed_at bigint not null references site,
          minutes bigint not null check (minutes > 0),
          turned_back boolean not null,
          primary key (flight_id, number));
        create table load_drop (
          flight_id bigint not null,
          leg_number bigint not null,
          load_id bigint not null,
          quantity bigint not null check (quantity > 0),
          primary key (flight_id, leg_number, load_id),
          foreign key (flight_id, leg_number) references leg,
          foreign key (flight_id, load_id) references load (flight_id, id));
        create index on load_drop (load_id);
        create table share (
          flight_id bigint not null references flight,
          team_id bigint not null references team,
          solo_minutes bigint not null check (solo_minutes > 0),
          minutes bigint not null check (minutes >= 0),
          primary key (flight_id, team_id));
        create index on share (team_id, flight_id)
        """,
    ),

    // Dropped below. Today's rule is delivered_only_at_destination_v2.
    db_rules.always(
      "delivered_only_at_camp",
      "line",
      """
        delivered = (
          select coalesce(sum(load_drop.quantity), 0)
          from load
            join load_drop on load_drop.load_id = load.id
            join leg on leg.flight_id = load_drop.flight_id and leg.number = load_drop.leg_number
            join request on request.id = line.request_id
          where load.line_id = line.id and leg.landed_at = request.camp_id)
        """,
    ),
    rules.bill_adds_up,
    rules.station_pays_for_turnbacks,

    // Dropped below. Today's rule is loads_are_on_route_v2.
    db_rules.always(
      "loads_are_on_route",
      "flight",
      """
        status <> 'planned' or not exists (
          select 1 from load
          where load.flight_id = flight.id and (
            case when load.from_site_id = 1 then 0
              else array_position(flight.stops, load.from_site_id) end
            < array_position(flight.stops, load.to_site_id)) is not true)
        """,
    ),

    // Dropped below. Today's rule is every_leg_has_room_v2.
    db_rules.always(
      "every_leg_has_room",
      "flight",
      """
        status <> 'planned' or not exists (
          select 1
          from load
            join line on line.id = load.line_id
            cross join generate_series(
              coalesce(array_position(flight.stops, load.from_site_id), 0) + 1,
              array_position(flight.stops, load.to_site_id)) as hop (number)
          where load.flight_id = flight.id
          group by hop.number
          having sum(load.quantity * line.unit_kg) > flight.payload_kg
            or sum(case when line.kind = 'people' then load.quantity else 0 end) > flight.seats)
        """,
    ),
    rules.at_most_200_loads,

    // The admin signs in by ADMIN_TOKEN alone. No route could end a second token.
    db.step(
      "admin_has_no_stored_token",
      """
        update account set token_hash = null where id = 1;
        alter table account
          add constraint admin_has_no_stored_token check (id <> 1 or token_hash is null)
        """,
    ),
    db.step(
      "add_samples_and_waste",
      """
        alter table line
          drop constraint line_kind_check,
          add constraint line_kind_check
            check (kind in ('people', 'fuel', 'instruments', 'samples', 'waste'))
        """,
    ),

    // A flight's last leg lands at the station, and may have loads too. Each new rule is added
    // before the one that it replaces is dropped, so one of them always applies.
    rules.loads_are_on_route_v2,
    rules.every_leg_has_room_v2,
    db_rules.drop("loads_are_on_route"),
    db_rules.drop("every_leg_has_room"),
    db.step(
      "add_request_direction",
      """
        alter table request
          add direction text not null default 'out' check (direction in ('out', 'home'))
        """,
    ),

    // Dropped below. Today's rule is delivered_only_at_destination_v2.
    db_rules.always(
      "delivered_only_at_destination",
      "line",
      """
        delivered = (
          select coalesce(sum(load_drop.quantity), 0)
          from load
            join load_drop on load_drop.load_id = load.id
            join leg on leg.flight_id = load_drop.flight_id and leg.number = load_drop.leg_number
            join request on request.id = line.request_id
          where load.line_id = line.id
            and leg.landed_at = case when request.direction = 'out' then request.camp_id else 1 end)
        """,
    ),
    db_rules.drop("delivered_only_at_camp"),

    // A rule about a line is checked again for each written row that it has to join its way back
    // from, and a report writes thousands. So a drop names its own line and site, and foreign keys
    // keep those true. An older build can't save a drop.
    db.step(
      "add_drop_line_and_site",
      """
        alter table load_drop add line_id bigint, add site_id bigint;
        update load_drop set
          line_id = (select line_id from load where id = load_drop.load_id),
          site_id = (
            select landed_at from leg
            where flight_id = load_drop.flight_id and number = load_drop.leg_number);
        alter table load add unique (line_id, id, flight_id);
        drop index load_line_id_idx;
        alter table leg add unique (flight_id, number, landed_at);
        alter table load_drop
          alter line_id set not null,
          alter site_id set not null,
          drop constraint load_drop_flight_id_leg_number_fkey,
          drop constraint load_drop_flight_id_load_id_fkey,
          add foreign key (flight_id, leg_number, site_id)
            references leg (flight_id, number, landed_at),
          add foreign key (flight_id, load_id, line_id) references load (flight_id, id, line_id);
        create index on load_drop (line_id, site_id)
        """,
    ).block_rollback(),
    rules.delivered_only_at_destination_v2,
    db_rules.drop("delivered_only_at_destination"),

    // For the same reason a load has its flight's status, which follows the flight by itself.
    db.step(
      "add_load_flight_status",
      """
        alter table load add flight_status text not null default 'planned';
        update load set flight_status = (select status from flight where id = load.flight_id);
        alter table flight add unique (id, status);
        alter table load
          drop constraint load_flight_id_fkey,
          add foreign key (flight_id, flight_status) references flight (id, status) on update cascade
        """,
    ),
    rules.booked_is_on_planned_flights_v2,
    db_rules.drop("booked_is_on_planned_flights"),
  ]
}
