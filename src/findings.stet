// Decides whether a wait can be trusted. Only this module can say that one is complete.
import server/store
import ./landings { Call, Wait }
import ./runs { Run }

// A controller sends a record at least once a minute, so one that's further behind has gone silent.
const usual_lag = 2m

pub type JudgedWait { pub readonly wait: Wait, pub readonly is_complete: Bool }

pub JudgedWait is store.Row

// What became of a call.
pub type Finding =
  | answered(JudgedWait)
  | unanswered(Call)
  | lost(Call)  // No record answers it, but a missing one may have.

// `runs` has, for each controller, the run in which the wait's records would begin.
pub fn judge(wait: Wait, runs: [Run?]) -> JudgedWait {
  // **Missing records.** No controller has a gap between a complete wait's press and its answer.
  claim if result.is_complete {
    every run in runs {
      run is some(it) and it.first.at < wait.call.pressed_at and wait.answered_at() < it.last.at
    }
  }

  // A wait is set aside only for a gap in the time that decided it.
  claim result.wait == wait
  claim result.is_complete or any run in runs {
    run is not some(it) or it.first.at >= wait.call.watched_from or it.last.at <= wait.watched_until
  }

  is_complete =
    runs.all(run => run is some(it) and it.covers(wait.call.watched_from, wait.watched_until))
  JudgedWait { wait, is_complete }
}

// Judges a call that's still lit. `runs` has each controller's latest run, and `now` is the time of
// the newest record.
pub fn judge_unanswered(call: Call, runs: [Run?], now: Moment) -> Finding {
  is_complete = runs.all(run => run is some(it) and it.covers(call.watched_from, now - usual_lag))
  if is_complete { :unanswered(call) } else { :lost(call) }
}

pub fn Finding.call(self) -> Call {
  match self {
    :answered(judged) => judged.wait.call
    :unanswered(call) | :lost(call) => call
  }
}
