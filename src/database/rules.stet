// The rules that the database keeps today, whichever route writes to it. A step whose name ends in
// _2 has replaced one in history.stet. Never edit a step that has run.
import server/db
import server/db_rules

// ## Pairings

pub const pairs_a_shaft_with_a_sleeve = db_rules.always(
  "pairs_a_shaft_with_a_sleeve",
  "pairing",
  """
    exists (select 1 from part
      where id = pairing.shaft_id and job_id = pairing.job_id and kind = 'shaft')
    and exists (select 1 from part
      where id = pairing.sleeve_id and job_id = pairing.job_id and kind = 'sleeve')
    """,
)

// ## Cuts

pub const cut_is_given_its_jobs_tolerance = db_rules.on_insert(
  "cut_is_given_its_jobs_tolerance",
  "cut",
  """
    exists (select 1 from part join job on job.id = part.job_id
      where part.id = new.part_id and job.cut_tolerance_um = new.tolerance_um)
    """,
)

// A cut may land anywhere within its order's tolerance.
pub const cut_stops_at_the_minimum_2 = db_rules.always(
  "cut_stops_at_the_minimum_2",
  "cut",
  """
    exists (select 1 from part where id = cut.part_id and case kind
      when 'shaft' then cut.to_um - cut.tolerance_um >= min_diameter_um
      else outer_diameter_um - (cut.to_um + cut.tolerance_um) >= 2 * min_wall_um end)
    """,
)

// The rule above only looks at the diameter that's ordered. By the part's own readings, there also
// has to be metal to take there, and no place that's under its minimum.
pub const cut_removes_metal_from_a_sound_part_2 = db_rules.always(
  "cut_removes_metal_from_a_sound_part_2",
  "cut",
  """
    exists (select 1 from part, measurement
      where part.id = cut.part_id
        and measurement.id = cut.measurement_id
        and measurement.part_id = cut.part_id
        and (select case part.kind
            when 'shaft' then cut.to_um + cut.tolerance_um < max(reading.um::bigint)
              and min(reading.um::bigint) >= part.min_diameter_um
            else cut.to_um - cut.tolerance_um > min(reading.um::bigint)
              and part.outer_diameter_um - max(reading.um::bigint) >= 2 * part.min_wall_um end
          from jsonb_path_query(measurement.readings_um, '$[*][*]') reading (um)))
    """,
)

// ## While a part is on the lathe

// A cancelled cut is off the lathe, as a finished one is.
pub const not_measured_on_the_lathe_2 = db_rules.always(
  "not_measured_on_the_lathe_2",
  "cut",
  """
    cut.finished_at is not null
    or cut.cancelled_at is not null
    or not exists (select 1 from measurement where part_id = cut.part_id and id > cut.measurement_id)
    """,
)

pub const not_removed_on_the_lathe_2 = db_rules.on_delete(
  "not_removed_on_the_lathe_2",
  "cut",
  "old.finished_at is not null or old.cancelled_at is not null",
)

pub const not_released_on_the_lathe = db_rules.on_delete(
  "not_released_on_the_lathe",
  "pairing",
  """
    not exists (select 1 from cut where part_id in (old.shaft_id, old.sleeve_id)
      and finished_at is null and cancelled_at is null)
    """,
)

// While a held part is on the lathe, the pair doesn't fit as it is, and will once it's cut. It's
// tightest at the shallowest landing, and loosest at the deepest. `least` and `greatest` ignore the
// null of the part that has no order. This runs at each commit that adds or changes a job, a
// pairing, a measurement or a cut, by the triggers that `history.open_order_suits_its_pair` made.
pub const open_order_suits_its_pair_2 = db.step(
  "open_order_suits_its_pair_2",
  """
    create or replace function open_order_suits_its_pair() returns trigger language plpgsql
    set jit = off as $$
    declare pairing_ids bigint[]; held pairing; turned_to bigint; bored_to bigint;
      leeway bigint;
    begin
      case tg_table_name
        when 'pairing' then pairing_ids := array[new.id];
        when 'job' then pairing_ids := array(select id from pairing where job_id = new.id);
        else pairing_ids := array(select id from pairing where new.part_id in (shaft_id, sleeve_id));
      end case;
      if cardinality(pairing_ids) = 0 then return null; end if;
      for held in select * from pairing where id = any(pairing_ids) loop
        select min(to_um) filter (where part_id = held.shaft_id),
          min(to_um) filter (where part_id = held.sleeve_id), max(tolerance_um)
          into turned_to, bored_to, leeway
        from cut where part_id in (held.shaft_id, held.sleeve_id)
          and finished_at is null and cancelled_at is null and not may_not_suit_its_pair;
        continue when turned_to is null and bored_to is null;
        if exists (select 1 from job, part shaft, part sleeve
          where job.id = held.job_id and shaft.id = held.shaft_id and sleeve.id = held.sleeve_id
            and not (select (min(bore.low - diameter.high) < job.min_clearance_um
                  or max(bore.high - diameter.low) > job.max_clearance_um)
                and min(greatest(bore.low, bored_to - leeway)
                  - least(diameter.high, turned_to + leeway)) >= job.min_clearance_um
                and max(greatest(bore.high, bored_to + leeway)
                  - least(diameter.low, turned_to - leeway)) <= job.max_clearance_um
                and min(diameter.low) >= shaft.min_diameter_um
                and sleeve.outer_diameter_um - max(bore.high) >= 2 * sleeve.min_wall_um
              from (select readings_um from measurement
                  where part_id = shaft.id order by id desc limit 1) diameters,
                (select readings_um from measurement
                  where part_id = sleeve.id order by id desc limit 1) bores,
                generate_series(0, job.points::int - 1) point (n),
                lateral (select min(reading.um::bigint) as low, max(reading.um::bigint) as high
                  from jsonb_array_elements(diameters.readings_um -> point.n) reading (um)) diameter,
                lateral (select min(reading.um::bigint) as low, max(reading.um::bigint) as high
                  from jsonb_array_elements(bores.readings_um -> point.n) reading (um)) bore))
        then raise check_violation using constraint = 'open_order_suits_its_pair';
        end if;
      end loop;
      return null;
    end $$
    """,
)

// ## After a cut

// A finished or cancelled cut can't go with its part until that's measured again. This runs before
// a part is deleted, by the trigger that `history.not_removed_until_measured` made. A step from
// db_rules would only look at the commit, when the part's measurements have gone too.
pub const not_removed_until_measured_2 = db.step(
  "not_removed_until_measured_2",
  """
    create or replace function not_removed_until_measured() returns trigger language plpgsql as $$
    begin
      if exists (select 1 from cut where (finished_at is not null or cancelled_at is not null)
        and measurement_id = (select max(id) from measurement where part_id = old.id))
      then raise check_violation using constraint = 'not_removed_until_measured';
      end if;
      return old;
    end $$
    """,
)

// This is only about new measurements, since stored ones may follow a cut that was called off by
// finishing it. It and `open_order_suits_its_pair_2` are triggers, which stop early if there's no
// cut. As steps from db_rules, they'd make entering a part a third slower.
pub const measurement_shows_the_cut = db.step(
  "measurement_shows_the_cut",
  """
    create function measurement_shows_the_cut() returns trigger language plpgsql as $$
    declare uncut jsonb := (select readings_um from measurement
      join cut on cut.measurement_id = measurement.id
      where measurement.id = (select max(id) from measurement where part_id = new.part_id)
        and cut.finished_at is not null and cut.cancelled_at is null);
    begin
      if uncut is null then return new; end if;
      if (select case (select kind from part where id = new.part_id)
          when 'shaft' then latest.high >= earlier.high else latest.low <= earlier.low end
        from (select min(reading.um::bigint) as low, max(reading.um::bigint) as high
            from jsonb_path_query(new.readings_um, '$[*][*]') reading (um)) latest,
          (select min(reading.um::bigint) as low, max(reading.um::bigint) as high
            from jsonb_path_query(uncut, '$[*][*]') reading (um)) earlier)
      then raise check_violation using constraint = 'measurement_shows_the_cut';
      end if;
      return new;
    end $$;
    create trigger measurement_shows_the_cut before insert on measurement
      for each row execute function measurement_shows_the_cut()
    """,
)

// ## Approvals

pub const approved_as_last_measured = db_rules.always(
  "approved_as_last_measured",
  "approval",
  """
    shaft_measurement_id = (select max(measurement.id) from pairing
      join measurement on measurement.part_id = pairing.shaft_id
      where pairing.id = approval.pairing_id)
    and sleeve_measurement_id = (select max(measurement.id) from pairing
      join measurement on measurement.part_id = pairing.sleeve_id
      where pairing.id = approval.pairing_id)
    """,
)

pub const not_cut_since_measured = db_rules.always(
  "not_cut_since_measured",
  "approval",
  """
    not exists (select 1 from cut where measurement_id = approval.shaft_measurement_id)
    and not exists (select 1 from cut where measurement_id = approval.sleeve_measurement_id)
    """,
)

pub const approved_within_clearance = db_rules.always(
  "approved_within_clearance",
  "approval",
  """
    exists (select 1 from pairing join job on job.id = pairing.job_id
      where pairing.id = approval.pairing_id
        and approval.tightest_um >= job.min_clearance_um
        and approval.loosest_um <= job.max_clearance_um)
    """,
)

// The rule above and a change of clearance both go by the recorded gaps. So this works them out
// again, from the readings themselves.
pub const approved_gaps_are_as_measured = db_rules.always(
  "approved_gaps_are_as_measured",
  "approval",
  """
    exists (select 1 from measurement shaft, measurement sleeve
      where shaft.id = approval.shaft_measurement_id
        and sleeve.id = approval.sleeve_measurement_id
        and jsonb_array_length(shaft.readings_um) = jsonb_array_length(sleeve.readings_um)
        and array[approval.tightest_um, approval.loosest_um] = (
          select array[min(bore.low - diameter.high), max(bore.high - diameter.low)]
          from generate_series(0, jsonb_array_length(shaft.readings_um) - 1) point (n),
            lateral (select min(reading.um::bigint) as low, max(reading.um::bigint) as high
              from jsonb_array_elements(shaft.readings_um -> point.n) reading (um)) diameter,
            lateral (select min(reading.um::bigint) as low, max(reading.um::bigint) as high
              from jsonb_array_elements(sleeve.readings_um -> point.n) reading (um)) bore))
    """,
).ignorable()

// ## An engineer's work

// A machinist's routes write to cuts and approvals as well, to finish a cut or withdraw an
// approval, so src/access.stet can't keep them from adding a row.
pub const cut_is_ordered_by_an_engineer = db_rules.on_insert(
  "cut_is_ordered_by_an_engineer",
  "cut",
  "exists (select 1 from account where id = new.ordered_by and role = 'engineer')",
).ignorable()

pub const cut_is_cancelled_by_an_engineer = db_rules.on_update(
  "cut_is_cancelled_by_an_engineer",
  "cut",
  """
    new.cancelled_by is null
    or exists (select 1 from account where id = new.cancelled_by and role = 'engineer')
    """,
)

pub const approval_is_by_an_engineer = db_rules.on_insert(
  "approval_is_by_an_engineer",
  "approval",
  "exists (select 1 from account where id = new.approved_by and role = 'engineer')",
).ignorable()
