// The database's steps, in the order that they run. Each is written in a file of database/:
// - tables: the tables and their columns, with the checks on a single row.
// - rules: every other rule that the database keeps today.
// - history: earlier versions of six of those rules, which are no longer in force.
import server/db
import server/idempotency_sql
import ./database/history
import ./database/rules
import ./database/tables

pub type Migrations {}

// At startup the server runs any of these that it hasn't run before. To change a table, add a step
// at the end, and never edit one that has run. For a rule that spans rows, such as a total, add a
// step from server/db_rules. To restate a rule, add its new step, drop or replace the old rule, and
// move the old step to history.stet as it is.
pub Migrations is db.Schema {
  steps = [
    // Another app has another id, so neither starts on the other's database. Only change it if you
    // copy this project to begin a new app.
    db.app_id("336ff4d2f187b8ad"),
    idempotency_sql.create_table,
    tables.create_account,
    tables.create_job,
    tables.create_part,
    tables.create_pairing,
    rules.pairs_a_shaft_with_a_sleeve,
    tables.create_cut,
    history.cut_stops_at_the_minimum,
    history.not_measured_on_the_lathe,
    tables.create_approval,
    rules.approved_as_last_measured,
    rules.not_cut_since_measured,
    rules.approved_within_clearance,
    rules.approved_gaps_are_as_measured,
    history.cut_removes_metal_from_a_sound_part,
    rules.cut_is_ordered_by_an_engineer,
    rules.approval_is_by_an_engineer,
    history.not_removed_on_the_lathe,
    history.not_removed_until_measured,
    tables.admin_has_no_stored_token,

    // From here on, a cut can be cancelled.
    tables.cancel_cut,
    rules.cut_is_cancelled_by_an_engineer,
    rules.not_measured_on_the_lathe_2,
    history.drop_not_measured_on_the_lathe,
    rules.not_removed_on_the_lathe_2,
    history.drop_not_removed_on_the_lathe,
    rules.not_removed_until_measured_2,
    rules.measurement_shows_the_cut,
    tables.mark_older_orders,
    history.open_order_suits_its_pair,
    rules.not_released_on_the_lathe,

    // From here on, a job and an order have a tolerance.
    tables.job_tolerance,
    tables.order_tolerance,
    rules.cut_is_given_its_jobs_tolerance,
    rules.cut_stops_at_the_minimum_2,
    history.drop_cut_stops_at_the_minimum,
    rules.cut_removes_metal_from_a_sound_part_2,
    history.drop_cut_removes_metal_from_a_sound_part,
    rules.open_order_suits_its_pair_2,

    // From here on, a job has a minimum depth.
    tables.job_min_depth,
  ]
}
