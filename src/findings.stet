// Decides whether a wait can be trusted. Only this module can say that one is complete.
import server/store
import ./landings { Call, CanceledCall, Ending, Wait }
import ./runs { Stretch }

// A controller sends a record at least once a minute, so one that's further behind has gone silent.
const usual_lag = 2m

// A full car's lost closing could come this long before a press that carries on an earlier wait.
const watched_before_press = 30s

// A call that has ended. It's counted if it's complete, and is set aside otherwise.
pub type Judged { pub readonly ending: Ending, pub readonly is_complete: Bool }

// What became of a call.
pub type Finding =
  | ended(Judged)
  | unanswered(Call)
  | lost(Call)  // No record answers it, but a missing one may have.

pub fn Finding.call(self) -> read Call {
  match self {
    :ended(judged) => judged.ending.call()
    :unanswered(call) | :lost(call) => call
  }
}

pub fn Finding.counted_wait(self) -> read Wait? {
  :ended(judged) = self else return none
  if judged.is_complete and judged.ending is :answered(wait) { wait } else { none }
}

// A record that's missing from this time on could have changed the call.
pub fn start_of_watch(call: Call) -> Moment {
  claim result == min(call.pressed_at - 30s, call.watched_from)

  min(call.pressed_at - watched_before_press, call.watched_from)
}

// Whether the stretch begins before `from`, and doesn't end by `until`.
pub spec fn spans(stretch: Stretch?, from: Moment, until: Moment) -> Bool {
  stretch is some(it) and it.from < from and if it.until is some(end) { until < end }
}

fn are_all_covering(stretches: [Stretch?], from: Moment, until: Moment) -> Bool {
  stretches.all(stretch => stretch is some(it) and it.covers(from, until))
}

// `stretches` has, for each controller, the one in which the call's records would begin.
pub fn judge(take ending: Ending, stretches: [Stretch?]) -> Judged {
  // **Missing records.** A call is set aside just if there's a gap in the time that decided it.
  claim result.ending == ending
  claim result.is_complete == every stretch in stretches {
    spans(stretch, start_of_watch(ending.call()), ending.watched_until())
  }

  is_complete = are_all_covering(stretches, start_of_watch(ending.call()), ending.watched_until())
  Judged { ending, is_complete }
}

// Judges a call that's still lit. `stretches` has each controller's latest, and `now` is the time
// of the newest record.
pub fn judge_unanswered(call: Call, stretches: [Stretch?], now: Moment) -> Finding {
  // A call is said to have no answer just if nothing is missing until two minutes ago.
  spec is_whole = every stretch in stretches { spans(stretch, start_of_watch(call), now - 2m) }
  claim if is_whole { result == :unanswered(call) } else { result == :lost(call) }

  is_complete = are_all_covering(stretches, start_of_watch(call), now - usual_lag)
  if is_complete { :unanswered(call) } else { :lost(call) }
}

// ## Settled calls

// Waits and canceled calls are saved in a table each. These rows are only for that.
pub type Row = answered(JudgedWait) | canceled(JudgedCancellation)

pub type JudgedWait { pub readonly wait: Wait, is_complete: Bool }

pub JudgedWait is store.Row

pub type JudgedCancellation { pub readonly canceled: CanceledCall, is_complete: Bool }

pub JudgedCancellation is store.Row

pub fn Judged.into_row(take self) -> Row {
  claim result.into_judged() == self

  Judged { ending, is_complete } = take self
  match take ending {
    :answered(wait) => :answered(JudgedWait { wait, is_complete })
    :canceled(canceled) => :canceled(JudgedCancellation { canceled, is_complete })
  }
}

pub fn Row.into_judged(take self) -> Judged {
  match take self {
    :answered(row) => Judged { is_complete: row.is_complete, ending: :answered(row.wait) }
    :canceled(row) => Judged { is_complete: row.is_complete, ending: :canceled(row.canceled) }
  }
}
