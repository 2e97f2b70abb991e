// None of these conditions is in force. Each was replaced by the one in rules.stet that has _2
// after its name. They're kept because a step that has run can't be edited or removed.
import server/db
import server/db_rules

// ## From before a cut could be cancelled

pub const not_measured_on_the_lathe = db_rules.always(
  "not_measured_on_the_lathe",
  "cut",
  """
    cut.finished_at is not null
    or not exists (select 1 from measurement where part_id = cut.part_id and id > cut.measurement_id)
    """,
)

pub const not_removed_on_the_lathe =
  db_rules.on_delete("not_removed_on_the_lathe", "cut", "old.finished_at is not null")

// The trigger is still there, and now calls the newer function.
pub const not_removed_until_measured = db.step(
  "not_removed_until_measured",
  """
    create function not_removed_until_measured() returns trigger language plpgsql as $$
    begin
      if exists (select 1 from cut where finished_at is not null
        and measurement_id = (select max(id) from measurement where part_id = old.id))
      then raise check_violation using constraint = 'not_removed_until_measured';
      end if;
      return old;
    end $$;
    create trigger not_removed_until_measured before delete on part
      for each row execute function not_removed_until_measured()
    """,
)

// ## From before a cut had a tolerance

pub const cut_stops_at_the_minimum = db_rules.always(
  "cut_stops_at_the_minimum",
  "cut",
  """
    exists (select 1 from part where id = cut.part_id and case kind
      when 'shaft' then cut.to_um >= min_diameter_um
      else outer_diameter_um - cut.to_um >= 2 * min_wall_um end)
    """,
)

pub const cut_removes_metal_from_a_sound_part = db_rules.always(
  "cut_removes_metal_from_a_sound_part",
  "cut",
  """
    exists (select 1 from part, measurement
      where part.id = cut.part_id
        and measurement.id = cut.measurement_id
        and measurement.part_id = cut.part_id
        and (select case part.kind
            when 'shaft' then cut.to_um < max(reading.um::bigint)
              and min(reading.um::bigint) >= part.min_diameter_um
            else cut.to_um > min(reading.um::bigint)
              and part.outer_diameter_um - max(reading.um::bigint) >= 2 * part.min_wall_um end
          from jsonb_path_query(measurement.readings_um, '$[*][*]') reading (um)))
    """,
).ignorable()

// The four triggers are still there, and now call the newer function.
pub const open_order_suits_its_pair = db.step(
  "open_order_suits_its_pair",
  """
    create function open_order_suits_its_pair() returns trigger language plpgsql
    set jit = off as $$
    declare pairing_ids bigint[]; held pairing; turned_to bigint; bored_to bigint;
    begin
      case tg_table_name
        when 'pairing' then pairing_ids := array[new.id];
        when 'job' then pairing_ids := array(select id from pairing where job_id = new.id);
        else pairing_ids := array(select id from pairing where new.part_id in (shaft_id, sleeve_id));
      end case;
      if cardinality(pairing_ids) = 0 then return null; end if;
      for held in select * from pairing where id = any(pairing_ids) loop
        select min(to_um) filter (where part_id = held.shaft_id),
          min(to_um) filter (where part_id = held.sleeve_id) into turned_to, bored_to
        from cut where part_id in (held.shaft_id, held.sleeve_id)
          and finished_at is null and cancelled_at is null and not may_not_suit_its_pair;
        continue when turned_to is null and bored_to is null;
        if exists (select 1 from job, part shaft, part sleeve
          where job.id = held.job_id and shaft.id = held.shaft_id and sleeve.id = held.sleeve_id
            and not (select (min(bore.low - diameter.high) < job.min_clearance_um
                  or max(bore.high - diameter.low) > job.max_clearance_um)
                and min(greatest(bore.low, bored_to) - least(diameter.high, turned_to))
                  >= job.min_clearance_um
                and max(greatest(bore.high, bored_to) - least(diameter.low, turned_to))
                  <= job.max_clearance_um
                and min(diameter.low) >= shaft.min_diameter_um
                and sleeve.outer_diameter_um - max(bore.high) >= 2 * sleeve.min_wall_um
              from (select readings_um from measurement
                  where part_id = shaft.id order by id desc limit 1) diameters,
                (select readings_um from measurement
                  where part_id = sleeve.id order by id desc limit 1) bores,
                generate_series(0, job.points::int - 1) point (n),
                lateral (select min(reading.um::bigint) as low, max(reading.um::bigint) as high
                  from jsonb_array_elements(diameters.readings_um -> point.n) reading (um)) diameter,
                lateral (select min(reading.um::bigint) as low, max(reading.um::bigint) as high
                  from jsonb_array_elements(bores.readings_um -> point.n) reading (um)) bore))
        then raise check_violation using constraint = 'open_order_suits_its_pair';
        end if;
      end loop;
      return null;
    end $$;
    create constraint trigger suits_open_orders after insert or update on job
      initially deferred for each row execute function open_order_suits_its_pair();
    create constraint trigger suits_open_orders after insert or update on pairing
      initially deferred for each row execute function open_order_suits_its_pair();
    create constraint trigger suits_open_orders after insert or update on measurement
      initially deferred for each row execute function open_order_suits_its_pair();
    create constraint trigger suits_open_orders after insert or update on cut
      initially deferred for each row execute function open_order_suits_its_pair()
    """,
)

// ## The steps that ended the four rules from db_rules

pub const drop_not_measured_on_the_lathe = db_rules.drop("not_measured_on_the_lathe")
pub const drop_not_removed_on_the_lathe = db_rules.drop("not_removed_on_the_lathe")
pub const drop_cut_stops_at_the_minimum = db_rules.drop("cut_stops_at_the_minimum")

pub const drop_cut_removes_metal_from_a_sound_part =
  db_rules.drop("cut_removes_metal_from_a_sound_part")
