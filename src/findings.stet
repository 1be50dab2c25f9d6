// Decides whether a wait can be trusted. Only this module can say that one is complete.
import server/store
import ./landings { Call, CanceledCall, Wait }
import ./runs { Stretch }

// A controller sends a record at least once a minute, so one that's further behind has gone silent.
const usual_lag = 2m

// A full car's lost closing could come this long before a press that carries on an earlier wait.
const watched_before_press = 30s

pub type JudgedWait { pub readonly wait: Wait, pub readonly is_complete: Bool }

pub JudgedWait is store.Row

pub type JudgedCancellation { pub readonly canceled: CanceledCall, pub readonly is_complete: Bool }

pub JudgedCancellation is store.Row

// What became of a call.
pub type Finding =
  | answered(JudgedWait)
  | canceled(JudgedCancellation)
  | unanswered(Call)
  | lost(Call)  // No record answers it, but a missing one may have.

// A record that's missing from this time on could have changed the call.
pub fn start_of_watch(call: Call) -> Moment {
  claim result == min(call.pressed_at - 30s, call.watched_from)

  min(call.pressed_at - watched_before_press, call.watched_from)
}

// Whether the stretch begins before `from`, and doesn't end by `until`.
pub spec fn spans(stretch: Stretch?, from: Moment, until: Moment) -> Bool {
  stretch is some(it) and it.from < from and if it.until is some(end) { until < end }
}

fn are_all_covering(stretches: [Stretch?], from: Moment, until: Moment) -> Bool {
  stretches.all(stretch => stretch is some(it) and it.covers(from, until))
}

// `stretches` has, for each controller, the one in which the wait's records would begin.
pub fn judge(wait: Wait, stretches: [Stretch?]) -> JudgedWait {
  // **Missing records.** No controller has a gap in a complete wait, or in the 30 seconds before
  // it.
  claim if result.is_complete {
    every stretch in stretches {
      spans(stretch, wait.call.pressed_at - 30s, wait.answered_at())
    }
  }

  // A wait is set aside just if there's a gap in the time that decided it.
  claim result.wait == wait
  claim result.is_complete == every stretch in stretches {
    spans(stretch, start_of_watch(wait.call), wait.watched_until)
  }

  is_complete = are_all_covering(stretches, start_of_watch(wait.call), wait.watched_until)
  JudgedWait { wait, is_complete }
}

pub fn judge_canceled(canceled: CanceledCall, stretches: [Stretch?]) -> JudgedCancellation {
  // A call counts as canceled just if there's no gap in the time that decided it.
  claim result.canceled == canceled
  claim result.is_complete == every stretch in stretches {
    spans(stretch, start_of_watch(canceled.call), canceled.watched_until)
  }

  is_complete = are_all_covering(stretches, start_of_watch(canceled.call), canceled.watched_until)
  JudgedCancellation { canceled, is_complete }
}

// Judges a call that's still lit. `stretches` has each controller's latest, and `now` is the time
// of the newest record.
pub fn judge_unanswered(call: Call, stretches: [Stretch?], now: Moment) -> Finding {
  // A call is said to have no answer just if nothing is missing until two minutes ago.
  spec is_whole = every stretch in stretches { spans(stretch, start_of_watch(call), now - 2m) }
  claim if is_whole { result == :unanswered(call) } else { result == :lost(call) }

  is_complete = are_all_covering(stretches, start_of_watch(call), now - usual_lag)
  if is_complete { :unanswered(call) } else { :lost(call) }
}

pub fn Finding.call(self) -> Call {
  match self {
    :answered(judged) => judged.wait.call
    :canceled(judged) => judged.canceled.call
    :unanswered(call) | :lost(call) => call
  }
}
