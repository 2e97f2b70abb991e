// An engineer approves a pairing as it's measured now. Measuring either part again withdraws the
// approval, and so does a new clearance that the pair doesn't meet.
import error
import server/db { Tx }
import server/http
import server/verbs { Verbs }
import ./access { Engineer }
import ./pairings { Couple, Pairing, PairingView, is_fit_for_service }

pub fn add_routes(edit router: http.Router<Text>) {
  router.change("PUT /pairings/:id/approval", approve_pairing)
}

fn approve_pairing(engineer: Engineer, edit tx: Tx, id: Int) -> PairingView {
  worker = http.caller_of_staff(engineer)
  (pairing, couple) = pairings.find(worker, edit tx, id)
  check_may_approve(couple)
  save_approval(engineer, edit tx, pairing, couple)
  pairings.show_pairing(worker, edit tx, id)
}

fn check_may_approve(couple: Couple) {
  claim succeeds == is_fit_for_service(couple)

  couple.check_is_measured()
  if couple.status() != :ready {
    fail error.conflict("These parts don't fit as they're measured.", code: "no_fit")
  }
}

// If the pairing is already approved, the first approval stands.
fn save_approval(engineer: Engineer, edit tx: Tx, pairing: Pairing, couple: Couple) {
  proved require is_fit_for_service(couple)

  (worker, gaps) = (http.caller_of_staff(engineer), couple.gaps())
  tx.execute("""
    insert into {access.approvals(worker)}
      (pairing_id, shaft_measurement_id, sleeve_measurement_id, tightest_um, loosest_um, approved_by)
    values ({pairing.id}, {couple.shaft.measurement_id}, {couple.sleeve.measurement_id},
      {gaps.tightest_um}, {gaps.loosest_um}, {access.account_id(worker)})
    on conflict (pairing_id) do nothing
    """)
}
