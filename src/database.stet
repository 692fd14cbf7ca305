// The tables, and the rules that the database itself keeps.
import server/db
import server/db_rules
import server/idempotency_sql

pub type Migrations {}

// At startup the server runs any of these that it hasn't run before. To change a table, add a step
// at the end, and never edit one that has run.
pub Migrations is db.Schema {
  steps = [
    // Another app has another id, so neither starts on the other's database.
    db.app_id("746f153a79e401cc"),
    idempotency_sql.create_table,
    db.step(
      "create_site",
      """
        create table site (
          code text primary key,
          name text not null,
          transit_days int not null check (transit_days between 1 and 365))
        """,
    ),
    db.step(
      "create_account",
      """
        create table account (
          id bigserial primary key,
          name text not null,
          role text not null check (role in ('technician', 'depot', 'admin')),
          site text references site,
          token_hash bytea unique,
          check ((role = 'technician') = (site is not null)));
        insert into account (name, role) values ('admin', 'admin')
        """,
    ),
    db.step(
      "create_catalog",
      """
        create table family (
          code text primary key,
          name text not null,
          annual_failure_percent numeric(5, 2) not null
            check (annual_failure_percent between 0.01 and 100),
          repair_days int not null check (repair_days between 1 and 365));
        create table model (
          code text primary key,
          name text not null,
          family text not null references family,
          unique (family, code))
        """,
    ),
    db.step(
      "create_base",
      """
        create table base (
          site text not null references site,
          family text not null references family,
          installed int not null,
          empty_bays int not null check (empty_bays between 0 and installed),
          primary key (site, family));
        create index base_by_family on base (family, site);
        create table fit (
          site text not null,
          family text not null,
          model text not null,
          primary key (site, family, model),
          foreign key (site, family) references base,
          foreign key (family, model) references model (family, code));
        create table base_period (
          id bigserial primary key,
          site text not null,
          family text not null,
          installed int not null,
          began_at timestamptz not null default now(),
          ended_at timestamptz check (ended_at >= began_at),
          foreign key (site, family) references base);
        create index period_by_base on base_period (family, site);
        create unique index one_open_period on base_period (site, family) where ended_at is null
        """,
    ),
    db.step(
      "create_unit",
      """
        create table unit (
          serial text primary key check (serial = upper(serial)),
          model text not null,
          family text not null,
          place text not null check (place in
            ('depot', 'to_site', 'shelf', 'installed', 'to_depot', 'lost', 'scrapped')),
          site text references site,
          condition text not null check (condition in
            ('untested', 'suspect', 'faulty', 'repaired', 'working')),
          no_fault_returns int not null,
          last_event int not null,
          foreign key (family, model) references model (family, code),
          constraint one_place check ((site is null) = (place in ('depot', 'lost', 'scrapped'))),
          constraint only_working_units_go_out
            check (condition = 'working' or place not in ('to_site', 'installed')));
        create index unit_by_family on unit (family, place);
        create index unit_by_site on unit (site, serial);
        create table event (
          serial text not null references unit,
          number int not null,
          family text not null,
          at timestamptz not null default now(),
          account bigint not null references account,
          action text not null,
          place text not null,
          site text,
          condition text not null,
          note text,
          primary key (serial, number))
        """,
    ),
    db_rules.always(
      "unit_is_as_its_history_says",
      "unit",
      """
        exists (
          select 1 from event
          where event.serial = unit.serial and event.number = unit.last_event
            and event.place = unit.place and event.condition = unit.condition
            and event.site is not distinct from unit.site)
        """,
    ),
    db_rules.on_update("scrapping_is_final", "unit", "old.place <> 'scrapped'"),
    db_rules.on_update("event_is_never_changed", "event", "false"),
    db_rules.on_delete("event_is_never_removed", "event", "false"),
    db.step(
      "create_leg",
      """
        create table leg (
          id bigserial primary key,
          serial text not null references unit,
          kind text not null check (kind in ('return_trip', 'repair', 'delivery')),
          site text references site,
          family text not null,
          began_at timestamptz not null default now(),
          ended_at timestamptz check (ended_at >= began_at),
          check ((site is null) = (kind = 'repair')));
        create unique index one_open_leg on leg (serial) where ended_at is null;
        create index trip_by_site on leg (site, began_at);
        create index repair_by_family on leg (family, began_at) where kind = 'repair'
        """,
    ),
    db.step(
      "index_failures",
      "create index failure_by_base on event (family, site, at) where action = 'pull'",
    ),
    db_rules.on_update(
      "no_fault_returns_never_fall",
      "unit",
      "new.no_fault_returns >= old.no_fault_returns",
    ),
    // These three keep a history's entries numbered from 1 with no gaps, and its unit at the last.
    db_rules.on_update("unit_moves_one_entry_on", "unit", "new.last_event = old.last_event + 1"),
    db_rules.on_insert(
      "event_is_next_in_its_history",
      "event",
      """
        new.number <= (select last_event from unit where unit.serial = new.serial)
          and (new.number = 1 or exists (
            select 1 from event earlier
            where earlier.serial = new.serial and earlier.number = new.number - 1))
        """,
    ),
    db_rules.on_delete("unit_is_never_removed", "unit", "false"),
    db.step(
      "first_admin_has_no_stored_token",
      """
        update account set token_hash = null where id = 1;
        alter table account
          add constraint first_admin_has_no_stored_token check (id <> 1 or token_hash is null)
        """,
    ),
    db.step(
      "index_legs_by_end",
      """
        create index trip_by_end on leg (site, coalesce(ended_at, 'infinity'));
        create index repair_by_end on leg (family, coalesce(ended_at, 'infinity'))
          where kind = 'repair';
        drop index trip_by_site, repair_by_family
        """,
    ),
    // This comes first, so that a copy of an older build can't spoil what the next step mends.
    db_rules.on_update(
      "return_is_only_timed_on_the_way",
      "unit",
      """
        (new.place = 'to_depot') = exists (
          select 1 from leg
          where leg.serial = new.serial and leg.kind = 'return_trip' and leg.ended_at is null)
        """,
    ),
    db.step(
      "time_returns_from_sending",
      """
        delete from leg where kind = 'return_trip';
        insert into leg (serial, kind, site, family, began_at, ended_at)
          select sent.serial, 'return_trip', sent.site, sent.family, sent.at,
            case when ended.place = 'depot' then greatest(sent.at, ended.at) end
          from event sent
          left join event ended on ended.serial = sent.serial and ended.number = sent.number + 1
          where sent.place = 'to_depot' and (ended.place is null or ended.place = 'depot')
        """,
    ).block_rollback(),
    db.step(
      "create_lane",
      """
        create table lane (
          site text not null references site,
          to_site text not null references site,
          transit_days int not null check (transit_days between 1 and 365),
          primary key (site, to_site),
          check (site <> to_site))
        """,
    ),
    db.step(
      "record_senders",
      """
        alter table unit
          add column from_site text references site,
          add constraint only_a_transfer_has_a_sender
            check (from_site is null or place = 'to_site' and from_site <> site);
        alter table event add column from_site text
        """,
    ),
    db_rules.always(
      "sender_is_as_its_history_says",
      "unit",
      """
        exists (
          select 1 from event
          where event.serial = unit.serial and event.number = unit.last_event
            and event.from_site is not distinct from unit.from_site)
        """,
    ),
    db.step(
      "record_lane_days",
      """
        alter table event
          add column lane_days int,
          add constraint a_transfer_has_a_lane check ((from_site is null) = (lane_days is null))
        """,
    ),
    db.step(
      "record_corrections",
      """
        alter table event
          add column old_model text,
          add column new_model text,
          add constraint a_correction_names_two_models check (
            num_nonnulls(old_model, new_model) = case action when 'correct_model' then 2 else 0 end
              and old_model <> new_model)
        """,
    ),
    db_rules.on_update(
      "unit_keeps_its_model_unless_corrected",
      "unit",
      """
        exists (
          select 1 from event
          where event.serial = new.serial and event.number = new.last_event
            and (event.old_model is null and new.model = old.model
              or event.old_model = old.model and event.new_model = new.model))
        """,
    ),
    db_rules.on_update(
      "correction_only_changes_the_model",
      "unit",
      """
        new.model = old.model
          or (new.family, new.place, new.site, new.from_site, new.condition, new.no_fault_returns)
            is not distinct from
            (old.family, old.place, old.site, old.from_site, old.condition, old.no_fault_returns)
        """,
    ),
  ]
}
