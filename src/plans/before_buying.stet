// The steps that could still change a plan's purchases.
part of plans

// These are in the order of `in_job`. No part has two, since a pairing is only `no_fit` while its
// parts are measured, and a purchase is only for a shaft that's measured and isn't held.
fn tasks_before_buying(in_job: [Part], held: [PairingView], purchases: [Purchase]) -> List<Task> {
  claim are_right_tasks(result, in_job, held, purchases)

  var tasks = List<Task>()
  for part in in_job {
    if step_for(part, held, purchases) is some(step) {
      tasks.push(Task { part: part.label(), step })
    }
  }

  tasks
}

fn step_for(part: Part, held: [PairingView], purchases: [Purchase]) -> Step? {
  if part.state() != :measured { return :measure }
  if held.any(pairing => pairing.shaft.id == part.id and pairing.status == :no_fit) {
    return :release
  }

  is_turned_first = purchases.any(purchase => {
    purchase is :sleeve(new) and new.for_shaft.id == part.id and new.turn_first is not none
  })

  if is_turned_first { :turn } else { none }
}
