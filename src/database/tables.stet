// The steps that make the tables and add their columns. Their checks, unique columns and foreign
// keys all hold today. Never edit a step that has run.
import server/db

// ## Accounts

pub const create_account = db.step(
  "create_account",
  """
    create table account (
      id bigserial primary key,
      name text not null,
      role text not null,
      token_hash bytea unique);
    insert into account (name, role) values ('admin', 'engineer')
    """,
)

// The admin signs in with ADMIN_TOKEN alone, so that changing it ends every way in as them.
pub const admin_has_no_stored_token = db.step(
  "admin_has_no_stored_token",
  """
    update account set token_hash = null where id = 1;
    alter table account add constraint admin_has_no_stored_token
      check (id <> 1 or token_hash is null)
    """,
)

// ## Jobs

pub const create_job = db.step(
  "create_job",
  """
    create table job (
      id bigserial primary key,
      name text not null,
      points bigint not null check (points >= 1),
      min_clearance_um bigint not null,
      max_clearance_um bigint not null,
      constraint clearance_is_a_range check (min_clearance_um between 1 and max_clearance_um))
    """,
)

pub const job_tolerance = db.step(
  "job_tolerance",
  """
    alter table job
      add column cut_tolerance_um bigint not null default 0,
      add column purchase_tolerance_um bigint not null default 0,
      add constraint clearance_has_room_for_tolerance check (
        cut_tolerance_um between 0 and (max_clearance_um - min_clearance_um) / 4
        and purchase_tolerance_um between 0 and (max_clearance_um - min_clearance_um) / 4)
    """,
)

pub const job_min_depth = db.step(
  "job_min_depth",
  """
    alter table job
      add column min_depth_um bigint not null default 0 check (min_depth_um between 0 and 5000000)
    """,
)

// ## Parts and their measurements

pub const create_part = db.step(
  "create_part",
  """
    create table part (
      id bigserial primary key,
      job_id bigint not null references job,
      kind text not null,
      tag text not null,
      min_diameter_um bigint,
      outer_diameter_um bigint,
      min_wall_um bigint,
      unique (job_id, kind, tag),
      constraint has_its_limits check (
        (kind = 'shaft' and min_diameter_um is not null)
        or (kind = 'sleeve' and outer_diameter_um is not null and min_wall_um is not null)));
    create table measurement (
      id bigserial primary key,
      part_id bigint not null references part on delete cascade,
      readings_um jsonb not null,
      measured_by bigint not null references account,
      measured_at timestamptz not null default now());
    create index measurement_by_part on measurement (part_id, id)
    """,
)

// ## Pairings and their approvals

pub const create_pairing = db.step(
  "create_pairing",
  """
    create table pairing (
      id bigserial primary key,
      job_id bigint not null references job,
      shaft_id bigint not null unique references part,
      sleeve_id bigint not null unique references part);
    create index pairing_by_job on pairing (job_id, id)
    """,
)

pub const create_approval = db.step(
  "create_approval",
  """
    create table approval (
      pairing_id bigint primary key references pairing on delete cascade,
      shaft_measurement_id bigint not null unique references measurement,
      sleeve_measurement_id bigint not null unique references measurement,
      tightest_um bigint not null,
      loosest_um bigint not null,
      approved_by bigint not null references account,
      approved_at timestamptz not null default now())
    """,
)

// ## Cuts

// A cut names the measurement that it puts out of date.
pub const create_cut = db.step(
  "create_cut",
  """
    create table cut (
      id bigserial primary key,
      part_id bigint not null references part on delete cascade,
      measurement_id bigint not null unique references measurement on delete cascade,
      to_um bigint not null,
      ordered_by bigint not null references account,
      ordered_at timestamptz not null default now(),
      finished_by bigint references account,
      finished_at timestamptz);
    create index cut_by_part on cut (part_id)
    """,
)

pub const cancel_cut = db.step(
  "cancel_cut",
  """
    alter table cut
      add column cancelled_by bigint references account,
      add column cancelled_at timestamptz,
      add constraint cancelled_by_someone check ((cancelled_by is null) = (cancelled_at is null))
    """,
)

// An older build let an order stand after it stopped suiting its pair. Only an engineer can cancel
// one, so `rules.open_order_suits_its_pair_2` leaves out that build's orders.
pub const mark_older_orders = db.step(
  "mark_older_orders",
  """
    alter table cut add column may_not_suit_its_pair boolean not null default true;
    alter table cut alter column may_not_suit_its_pair set default false
    """,
)

pub const order_tolerance = db.step(
  "order_tolerance",
  "alter table cut add column tolerance_um bigint not null default 0 check (tolerance_um >= 0)",
)
