// What holds of any sequence of records. Each function here states a rule, and is only proved.
part of tower

// The times at which these records say that the button was pressed.
pub spec fn presses_of(button: Button, log: [Record]) -> [Moment] {
  last = log.last() else return []
  presses_of(button, log[..log.size - 1]) + press_in(last, button).map(group => group.first_at)
}

// **Counted once.** Whatever the records, each press of a button is in exactly one of its waits,
// ended or not, and each wait runs from the first of its presses.
pub fn counts_every_press_once(log: [Record], button: Button) -> ProofOnly<Bool> {
  claim result

  var tower = Tower(), ended = List<Ending>()
  for done, record in log {
    invariant ledger.divides(
      presses_of(button, log[..done]),
      groups_at(button, ended) + tower.held(button),
    )

    spec (earlier, held) = (ended, tower.held(button))
    tower.apply(record, edit ended)
    spec added = ended[earlier.size..]
    prove ended == earlier + added
    prove groups_at(button, ended) == groups_at(button, earlier) + groups_at(button, added)
    spec so_far = groups_at(button, earlier) + held
    spec pressed = press_in(record, button)
    proof ledger.carries_over_after(
      groups_at(button, earlier),
      held + pressed,
      groups_at(button, added) + tower.held(button),
    )
    proof ledger.still_divides(
      presses_of(button, log[..done + 1]),
      so_far + pressed,
      groups_at(button, ended) + tower.held(button),
    )
  }

  proof_only(ledger.divides(presses_of(button, log), groups_at(button, ended) + tower.held(button)))
}

// **Extra presses.** Someone presses at an empty landing, whatever has happened before. As long as
// only full cars come for them, and their call isn't canceled or taken back, no records end their
// wait or move its start, and whenever no car is open there, theirs is the button's only wait.
pub fn never_restarts_a_wait(edit tower: Tower, press: Record, log: [Record]) -> ProofOnly<Bool> {
  claim result

  :press(floor, direction, _) = press.event else return proof_only(true)
  button = (floor, direction)
  spec was_empty = tower.is_empty_at(button)
  spec first = callers.just_pressed(floor, direction, press.at)

  var ended = List<Ending>()
  tower.apply(press, edit ended)
  prove if was_empty { tower.keeps(first) and groups_at(button, ended).is_empty() }

  for done, record in log {
    invariant if was_empty and first.after_all(log[..done]) is some(caller) {
      tower.keeps(caller) and groups_at(button, ended).is_empty()
    }

    spec earlier = ended
    tower.apply(record, edit ended)
    prove ended == earlier + ended[earlier.size..]
    prove groups_at(button, ended)
      == groups_at(button, earlier) + groups_at(button, ended[earlier.size..])
    prove log[..done + 1][..done] == log[..done]
  }

  proof_only(
    if was_empty and first.after_all(log) is some(caller) {
      groups_at(button, ended).is_empty()
        and tower.held(button).first()?.first_at == press.at
        and (tower.held(button).size == 1 or not caller.open_cars.is_empty())
    }
  )
}

// **Answers.** Whatever the records, one of them says that a wait's car opened at its floor, to go
// its way, at the time that the wait gives.
pub fn answers_only_by_an_opening(log: [Record], now: Moment) -> ProofOnly<Bool> {
  claim result

  var tower = Tower(), ended = List<Ending>()
  for record in log {
    invariant every ending in ended {
      if ending is :answered(wait) { is_recorded(wait.opening, log) }
    }

    invariant every opening: Opening {
      if tower.remembers(opening) { is_recorded(opening, log) }
    }

    tower.apply(record, edit ended)
  }

  provisional = tower.provisional_waits(now)
  proof_only(
    (every wait in provisional { has_recorded_answer(wait, log) }) and every ending in ended {
      if ending is :answered(wait) { has_recorded_answer(wait, log) }
    }
  )
}

spec fn has_recorded_answer(wait: Wait, log: [Record]) -> Bool {
  is_recorded(wait.opening, log)
    and wait.opening.floor == wait.call.floor
    and wait.opening.direction == wait.call.direction
}

spec fn is_recorded(opening: Opening, log: [Record]) -> Bool {
  any record in log { opening_in(record) == opening }
}
