// What holds of any sequence of records. Each function here states a rule, and is only proved.
part of tower

// The times at which these records say that the button was pressed.
pub spec fn presses_of(button: Button, log: [Record]) -> [Moment] {
  last = log.last() else return []
  presses_of(button, log[..log.size - 1]) + press_in(last, button).map(group => group.first_at)
}

// **Counted once.** Whatever the records, each press of a button is in exactly one of its waits,
// ended or not, and each wait runs from the first of its presses.
pub fn counts_every_press_once(log: [Record], button: Button) -> ProofOnly<Bool> {
  claim result

  var tower = Tower(), ended = List<Wait>()
  for done, record in log {
    invariant ledger.divides(
      presses_of(button, log[..done]),
      groups_at(button, ended) + tower.held(button),
    )

    spec (earlier, held) = (ended, tower.held(button))
    tower.apply(record, edit ended)
    spec added = ended[earlier.size..]
    prove ended == earlier + added
    prove groups_at(button, ended) == groups_at(button, earlier) + groups_at(button, added)
    spec so_far = groups_at(button, earlier) + held
    spec times = presses_of(button, log[..done])
    spec pressed = press_in(record, button)
    prove presses_of(button, log[..done + 1]) == times + pressed.map(group => group.first_at)
    prove ledger.divides(presses_of(button, log[..done + 1]), so_far + pressed)
    proof ledger.carries_over_after(
      groups_at(button, earlier),
      held + pressed,
      groups_at(button, added) + tower.held(button),
    )
    proof ledger.still_divides(
      presses_of(button, log[..done + 1]),
      so_far + pressed,
      groups_at(button, ended) + tower.held(button),
    )
  }

  proof_only(ledger.divides(presses_of(button, log), groups_at(button, ended) + tower.held(button)))
}
