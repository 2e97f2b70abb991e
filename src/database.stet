// The tables, and the rules that the database keeps whichever route writes to them.
import server/db
import server/db_rules
import server/idempotency_sql

pub type Migrations {}

// At startup the server runs any of these that it hasn't run before. To change a table, add a step
// at the end, and never edit one that has run. For a rule that spans rows, such as a total, add a
// step from server/db_rules.
pub Migrations is db.Schema {
  steps = [
    // Another app has another id, so neither starts on the other's database. Only change it if you
    // copy this project to begin a new app.
    db.app_id("336ff4d2f187b8ad"),
    idempotency_sql.create_table,
    db.step(
      "create_account",
      """
        create table account (
          id bigserial primary key,
          name text not null,
          role text not null,
          token_hash bytea unique);
        insert into account (name, role) values ('admin', 'engineer')
        """,
    ),
    db.step(
      "create_job",
      """
        create table job (
          id bigserial primary key,
          name text not null,
          points bigint not null check (points >= 1),
          min_clearance_um bigint not null,
          max_clearance_um bigint not null,
          constraint clearance_is_a_range check (min_clearance_um between 1 and max_clearance_um))
        """,
    ),
    db.step(
      "create_part",
      """
        create table part (
          id bigserial primary key,
          job_id bigint not null references job,
          kind text not null,
          tag text not null,
          min_diameter_um bigint,
          outer_diameter_um bigint,
          min_wall_um bigint,
          unique (job_id, kind, tag),
          constraint has_its_limits check (
            (kind = 'shaft' and min_diameter_um is not null)
            or (kind = 'sleeve' and outer_diameter_um is not null and min_wall_um is not null)));
        create table measurement (
          id bigserial primary key,
          part_id bigint not null references part on delete cascade,
          readings_um jsonb not null,
          measured_by bigint not null references account,
          measured_at timestamptz not null default now());
        create index measurement_by_part on measurement (part_id, id)
        """,
    ),
    db.step(
      "create_pairing",
      """
        create table pairing (
          id bigserial primary key,
          job_id bigint not null references job,
          shaft_id bigint not null unique references part,
          sleeve_id bigint not null unique references part);
        create index pairing_by_job on pairing (job_id, id)
        """,
    ),
    db_rules.always(
      "pairs_a_shaft_with_a_sleeve",
      "pairing",
      """
        exists (select 1 from part
          where id = pairing.shaft_id and job_id = pairing.job_id and kind = 'shaft')
        and exists (select 1 from part
          where id = pairing.sleeve_id and job_id = pairing.job_id and kind = 'sleeve')
        """,
    ),
    // A cut names the measurement that it puts out of date.
    db.step(
      "create_cut",
      """
        create table cut (
          id bigserial primary key,
          part_id bigint not null references part on delete cascade,
          measurement_id bigint not null unique references measurement on delete cascade,
          to_um bigint not null,
          ordered_by bigint not null references account,
          ordered_at timestamptz not null default now(),
          finished_by bigint references account,
          finished_at timestamptz);
        create index cut_by_part on cut (part_id)
        """,
    ),
    db_rules.always(
      "cut_stops_at_the_minimum",
      "cut",
      """
        exists (select 1 from part where id = cut.part_id and case kind
          when 'shaft' then cut.to_um >= min_diameter_um
          else outer_diameter_um - cut.to_um >= 2 * min_wall_um end)
        """,
    ),
    db_rules.always(
      "not_measured_on_the_lathe",
      "cut",
      """
        cut.finished_at is not null
        or not exists (select 1 from measurement where part_id = cut.part_id and id > cut.measurement_id)
        """,
    ),
    db.step(
      "create_approval",
      """
        create table approval (
          pairing_id bigint primary key references pairing on delete cascade,
          shaft_measurement_id bigint not null unique references measurement,
          sleeve_measurement_id bigint not null unique references measurement,
          tightest_um bigint not null,
          loosest_um bigint not null,
          approved_by bigint not null references account,
          approved_at timestamptz not null default now())
        """,
    ),
    db_rules.always(
      "approved_as_last_measured",
      "approval",
      """
        shaft_measurement_id = (select max(measurement.id) from pairing
          join measurement on measurement.part_id = pairing.shaft_id
          where pairing.id = approval.pairing_id)
        and sleeve_measurement_id = (select max(measurement.id) from pairing
          join measurement on measurement.part_id = pairing.sleeve_id
          where pairing.id = approval.pairing_id)
        """,
    ),
    db_rules.always(
      "not_cut_since_measured",
      "approval",
      """
        not exists (select 1 from cut where measurement_id = approval.shaft_measurement_id)
        and not exists (select 1 from cut where measurement_id = approval.sleeve_measurement_id)
        """,
    ),
    db_rules.always(
      "approved_within_clearance",
      "approval",
      """
        exists (select 1 from pairing join job on job.id = pairing.job_id
          where pairing.id = approval.pairing_id
            and approval.tightest_um >= job.min_clearance_um
            and approval.loosest_um <= job.max_clearance_um)
        """,
    ),
    // The rule above and a change of clearance both go by the recorded gaps. So this works them out
    // again, from the readings themselves.
    db_rules.always(
      "approved_gaps_are_as_measured",
      "approval",
      """
        exists (select 1 from measurement shaft, measurement sleeve
          where shaft.id = approval.shaft_measurement_id
            and sleeve.id = approval.sleeve_measurement_id
            and jsonb_array_length(shaft.readings_um) = jsonb_array_length(sleeve.readings_um)
            and array[approval.tightest_um, approval.loosest_um] = (
              select array[min(bore.low - diameter.high), max(bore.high - diameter.low)]
              from generate_series(0, jsonb_array_length(shaft.readings_um) - 1) point (n),
                lateral (select min(reading.um::bigint) as low, max(reading.um::bigint) as high
                  from jsonb_array_elements(shaft.readings_um -> point.n) reading (um)) diameter,
                lateral (select min(reading.um::bigint) as low, max(reading.um::bigint) as high
                  from jsonb_array_elements(sleeve.readings_um -> point.n) reading (um)) bore))
        """,
    ).ignorable(),
    // `cut_stops_at_the_minimum` only looks at the diameter that's ordered. By the part's own
    // readings, there also has to be metal to take there, and no place that's under its minimum.
    db_rules.always(
      "cut_removes_metal_from_a_sound_part",
      "cut",
      """
        exists (select 1 from part, measurement
          where part.id = cut.part_id
            and measurement.id = cut.measurement_id
            and measurement.part_id = cut.part_id
            and (select case part.kind
                when 'shaft' then cut.to_um < max(reading.um::bigint)
                  and min(reading.um::bigint) >= part.min_diameter_um
                else cut.to_um > min(reading.um::bigint)
                  and part.outer_diameter_um - max(reading.um::bigint) >= 2 * part.min_wall_um end
              from jsonb_path_query(measurement.readings_um, '$[*][*]') reading (um)))
        """,
    ).ignorable(),
    // A machinist's routes write to these two tables as well, to finish a cut or withdraw an
    // approval, so src/access.stet can't keep them from adding a row.
    db_rules.on_insert(
      "cut_is_ordered_by_an_engineer",
      "cut",
      "exists (select 1 from account where id = new.ordered_by and role = 'engineer')",
    ).ignorable(),
    db_rules.on_insert(
      "approval_is_by_an_engineer",
      "approval",
      "exists (select 1 from account where id = new.approved_by and role = 'engineer')",
    ).ignorable(),
    db_rules.on_delete("not_removed_on_the_lathe", "cut", "old.finished_at is not null"),
    // Nor may a finished cut go with its part until that's measured again. This is a trigger since
    // db_rules would only look at the commit, when the part's measurements have gone too.
    db.step(
      "not_removed_until_measured",
      """
        create function not_removed_until_measured() returns trigger language plpgsql as $$
        begin
          if exists (select 1 from cut where finished_at is not null
            and measurement_id = (select max(id) from measurement where part_id = old.id))
          then raise check_violation using constraint = 'not_removed_until_measured';
          end if;
          return old;
        end $$;
        create trigger not_removed_until_measured before delete on part
          for each row execute function not_removed_until_measured()
        """,
    ),
    // The admin signs in with ADMIN_TOKEN alone, so that changing it ends every way in as them.
    db.step(
      "admin_has_no_stored_token",
      """
        update account set token_hash = null where id = 1;
        alter table account add constraint admin_has_no_stored_token
          check (id <> 1 or token_hash is null)
        """,
    ),
    db.step(
      "cancel_cut",
      """
        alter table cut
          add column cancelled_by bigint references account,
          add column cancelled_at timestamptz,
          add constraint cancelled_by_someone check ((cancelled_by is null) = (cancelled_at is null))
        """,
    ),
    db_rules.on_update(
      "cut_is_cancelled_by_an_engineer",
      "cut",
      """
        new.cancelled_by is null
        or exists (select 1 from account where id = new.cancelled_by and role = 'engineer')
        """,
    ),
    // A cancelled cut is off the lathe, as a finished one is. These restate three rules to say so.
    db_rules.always(
      "not_measured_on_the_lathe_2",
      "cut",
      """
        cut.finished_at is not null
        or cut.cancelled_at is not null
        or not exists (select 1 from measurement where part_id = cut.part_id and id > cut.measurement_id)
        """,
    ),
    db_rules.drop("not_measured_on_the_lathe"),
    db_rules.on_delete(
      "not_removed_on_the_lathe_2",
      "cut",
      "old.finished_at is not null or old.cancelled_at is not null",
    ),
    db_rules.drop("not_removed_on_the_lathe"),
    db.step(
      "not_removed_until_measured_2",
      """
        create or replace function not_removed_until_measured() returns trigger language plpgsql as $$
        begin
          if exists (select 1 from cut where (finished_at is not null or cancelled_at is not null)
            and measurement_id = (select max(id) from measurement where part_id = old.id))
          then raise check_violation using constraint = 'not_removed_until_measured';
          end if;
          return old;
        end $$
        """,
    ),
    // This is only about new measurements, since stored ones may follow a cut that was called off
    // by finishing it. It and the next rule are triggers, which stop early if there's no cut. As
    // steps from db_rules, they'd make entering a part a third slower.
    db.step(
      "measurement_shows_the_cut",
      """
        create function measurement_shows_the_cut() returns trigger language plpgsql as $$
        declare uncut jsonb := (select readings_um from measurement
          join cut on cut.measurement_id = measurement.id
          where measurement.id = (select max(id) from measurement where part_id = new.part_id)
            and cut.finished_at is not null and cut.cancelled_at is null);
        begin
          if uncut is null then return new; end if;
          if (select case (select kind from part where id = new.part_id)
              when 'shaft' then latest.high >= earlier.high else latest.low <= earlier.low end
            from (select min(reading.um::bigint) as low, max(reading.um::bigint) as high
                from jsonb_path_query(new.readings_um, '$[*][*]') reading (um)) latest,
              (select min(reading.um::bigint) as low, max(reading.um::bigint) as high
                from jsonb_path_query(uncut, '$[*][*]') reading (um)) earlier)
          then raise check_violation using constraint = 'measurement_shows_the_cut';
          end if;
          return new;
        end $$;
        create trigger measurement_shows_the_cut before insert on measurement
          for each row execute function measurement_shows_the_cut()
        """,
    ),
    // An older build let an order stand after it stopped suiting its pair. Only an engineer can
    // cancel one, so the next rule leaves out that build's orders.
    db.step(
      "mark_older_orders",
      """
        alter table cut add column may_not_suit_its_pair boolean not null default true;
        alter table cut alter column may_not_suit_its_pair set default false
        """,
    ),
    // While a held part is on the lathe, the pair doesn't fit as it is, and will once it's cut.
    // `least` and `greatest` ignore the null of the part that has no order.
    db.step(
      "open_order_suits_its_pair",
      """
        create function open_order_suits_its_pair() returns trigger language plpgsql
        set jit = off as $$
        declare pairing_ids bigint[]; held pairing; turned_to bigint; bored_to bigint;
        begin
          case tg_table_name
            when 'pairing' then pairing_ids := array[new.id];
            when 'job' then pairing_ids := array(select id from pairing where job_id = new.id);
            else pairing_ids := array(select id from pairing where new.part_id in (shaft_id, sleeve_id));
          end case;
          if cardinality(pairing_ids) = 0 then return null; end if;
          for held in select * from pairing where id = any(pairing_ids) loop
            select min(to_um) filter (where part_id = held.shaft_id),
              min(to_um) filter (where part_id = held.sleeve_id) into turned_to, bored_to
            from cut where part_id in (held.shaft_id, held.sleeve_id)
              and finished_at is null and cancelled_at is null and not may_not_suit_its_pair;
            continue when turned_to is null and bored_to is null;
            if exists (select 1 from job, part shaft, part sleeve
              where job.id = held.job_id and shaft.id = held.shaft_id and sleeve.id = held.sleeve_id
                and not (select (min(bore.low - diameter.high) < job.min_clearance_um
                      or max(bore.high - diameter.low) > job.max_clearance_um)
                    and min(greatest(bore.low, bored_to) - least(diameter.high, turned_to))
                      >= job.min_clearance_um
                    and max(greatest(bore.high, bored_to) - least(diameter.low, turned_to))
                      <= job.max_clearance_um
                    and min(diameter.low) >= shaft.min_diameter_um
                    and sleeve.outer_diameter_um - max(bore.high) >= 2 * sleeve.min_wall_um
                  from (select readings_um from measurement
                      where part_id = shaft.id order by id desc limit 1) diameters,
                    (select readings_um from measurement
                      where part_id = sleeve.id order by id desc limit 1) bores,
                    generate_series(0, job.points::int - 1) point (n),
                    lateral (select min(reading.um::bigint) as low, max(reading.um::bigint) as high
                      from jsonb_array_elements(diameters.readings_um -> point.n) reading (um)) diameter,
                    lateral (select min(reading.um::bigint) as low, max(reading.um::bigint) as high
                      from jsonb_array_elements(bores.readings_um -> point.n) reading (um)) bore))
            then raise check_violation using constraint = 'open_order_suits_its_pair';
            end if;
          end loop;
          return null;
        end $$;
        create constraint trigger suits_open_orders after insert or update on job
          initially deferred for each row execute function open_order_suits_its_pair();
        create constraint trigger suits_open_orders after insert or update on pairing
          initially deferred for each row execute function open_order_suits_its_pair();
        create constraint trigger suits_open_orders after insert or update on measurement
          initially deferred for each row execute function open_order_suits_its_pair();
        create constraint trigger suits_open_orders after insert or update on cut
          initially deferred for each row execute function open_order_suits_its_pair()
        """,
    ),
    db_rules.on_delete(
      "not_released_on_the_lathe",
      "pairing",
      """
        not exists (select 1 from cut where part_id in (old.shaft_id, old.sleeve_id)
          and finished_at is null and cancelled_at is null)
        """,
    ),
    db.step(
      "job_tolerance",
      """
        alter table job
          add column cut_tolerance_um bigint not null default 0,
          add column purchase_tolerance_um bigint not null default 0,
          add constraint clearance_has_room_for_tolerance check (
            cut_tolerance_um between 0 and (max_clearance_um - min_clearance_um) / 4
            and purchase_tolerance_um between 0 and (max_clearance_um - min_clearance_um) / 4)
        """,
    ),
    db.step(
      "order_tolerance",
      "alter table cut add column tolerance_um bigint not null default 0 check (tolerance_um >= 0)",
    ),
    db_rules.on_insert(
      "cut_is_given_its_jobs_tolerance",
      "cut",
      """
        exists (select 1 from part join job on job.id = part.job_id
          where part.id = new.part_id and job.cut_tolerance_um = new.tolerance_um)
        """,
    ),
    // A cut may land anywhere within its order's tolerance. These restate three rules to say so.
    db_rules.always(
      "cut_stops_at_the_minimum_2",
      "cut",
      """
        exists (select 1 from part where id = cut.part_id and case kind
          when 'shaft' then cut.to_um - cut.tolerance_um >= min_diameter_um
          else outer_diameter_um - (cut.to_um + cut.tolerance_um) >= 2 * min_wall_um end)
        """,
    ),
    db_rules.drop("cut_stops_at_the_minimum"),
    db_rules.always(
      "cut_removes_metal_from_a_sound_part_2",
      "cut",
      """
        exists (select 1 from part, measurement
          where part.id = cut.part_id
            and measurement.id = cut.measurement_id
            and measurement.part_id = cut.part_id
            and (select case part.kind
                when 'shaft' then cut.to_um + cut.tolerance_um < max(reading.um::bigint)
                  and min(reading.um::bigint) >= part.min_diameter_um
                else cut.to_um - cut.tolerance_um > min(reading.um::bigint)
                  and part.outer_diameter_um - max(reading.um::bigint) >= 2 * part.min_wall_um end
              from jsonb_path_query(measurement.readings_um, '$[*][*]') reading (um)))
        """,
    ),
    db_rules.drop("cut_removes_metal_from_a_sound_part"),
    // The pair is tightest at the shallowest landing, and loosest at the deepest.
    db.step(
      "open_order_suits_its_pair_2",
      """
        create or replace function open_order_suits_its_pair() returns trigger language plpgsql
        set jit = off as $$
        declare pairing_ids bigint[]; held pairing; turned_to bigint; bored_to bigint;
          leeway bigint;
        begin
          case tg_table_name
            when 'pairing' then pairing_ids := array[new.id];
            when 'job' then pairing_ids := array(select id from pairing where job_id = new.id);
            else pairing_ids := array(select id from pairing where new.part_id in (shaft_id, sleeve_id));
          end case;
          if cardinality(pairing_ids) = 0 then return null; end if;
          for held in select * from pairing where id = any(pairing_ids) loop
            select min(to_um) filter (where part_id = held.shaft_id),
              min(to_um) filter (where part_id = held.sleeve_id), max(tolerance_um)
              into turned_to, bored_to, leeway
            from cut where part_id in (held.shaft_id, held.sleeve_id)
              and finished_at is null and cancelled_at is null and not may_not_suit_its_pair;
            continue when turned_to is null and bored_to is null;
            if exists (select 1 from job, part shaft, part sleeve
              where job.id = held.job_id and shaft.id = held.shaft_id and sleeve.id = held.sleeve_id
                and not (select (min(bore.low - diameter.high) < job.min_clearance_um
                      or max(bore.high - diameter.low) > job.max_clearance_um)
                    and min(greatest(bore.low, bored_to - leeway)
                      - least(diameter.high, turned_to + leeway)) >= job.min_clearance_um
                    and max(greatest(bore.high, bored_to + leeway)
                      - least(diameter.low, turned_to - leeway)) <= job.max_clearance_um
                    and min(diameter.low) >= shaft.min_diameter_um
                    and sleeve.outer_diameter_um - max(bore.high) >= 2 * sleeve.min_wall_um
                  from (select readings_um from measurement
                      where part_id = shaft.id order by id desc limit 1) diameters,
                    (select readings_um from measurement
                      where part_id = sleeve.id order by id desc limit 1) bores,
                    generate_series(0, job.points::int - 1) point (n),
                    lateral (select min(reading.um::bigint) as low, max(reading.um::bigint) as high
                      from jsonb_array_elements(diameters.readings_um -> point.n) reading (um)) diameter,
                    lateral (select min(reading.um::bigint) as low, max(reading.um::bigint) as high
                      from jsonb_array_elements(bores.readings_um -> point.n) reading (um)) bore))
            then raise check_violation using constraint = 'open_order_suits_its_pair';
            end if;
          end loop;
          return null;
        end $$
        """,
    ),
    db.step(
      "job_min_depth",
      """
        alter table job
          add column min_depth_um bigint not null default 0 check (min_depth_um between 0 and 5000000)
        """,
    ),
  ]
}
