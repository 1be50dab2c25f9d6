// Decides whether a call is counted, or set aside for missing records. Only this module can say
// that one is complete.
//
// A call is watched for a time around it, in which a lost record could have changed it. It's
// counted if every controller has a stretch, with no record missing, that covers all of that time.
import server/store
import ./landings { Call, CanceledCall, Ending, Wait }
import ./records { Name }
import ./runs { Mark, Run }
import ./state { State }

// A controller sends a record at least once a minute, so one that's further behind has gone silent.
const usual_lag = 2m

// A full car's lost closing could come this long before a press that carries on an earlier wait.
const watched_before_press = 30s

// A call that has ended. It's counted if it's complete, and is set aside otherwise.
pub type Judged { pub readonly ending: Ending, pub readonly is_complete: Bool }

// What became of a call.
pub type Finding =
  | ended(Judged)
  | unanswered(Call)
  | lost(Call)  // No record answers it, but a missing one may have.

pub fn Finding.call(self) -> read Call {
  match self {
    :ended(judged) => judged.ending.call()
    :unanswered(call) | :lost(call) => call
  }
}

pub fn Finding.counted_wait(self) -> read Wait? {
  :ended(judged) = self else return none
  if judged.is_complete and judged.ending is :answered(wait) { wait } else { none }
}

// ## The watch

// A record that's missing from this time on could have changed the call. Its landing has said how
// much earlier it may have begun (landings/history.stet), and when an ended call's watch is over.
pub fn start_of_watch(call: Call) -> Moment {
  claim result == min(call.pressed_at - 30s, call.watched_from)

  min(call.pressed_at - watched_before_press, call.watched_from)
}

pub fn judge(
  state: State,
  take ending: Ending,
  controllers: [Name],
  edit gap_ends: GapEnds,
) -> Judged {
  claim result.ending == ending and vouches_for(state, result, controllers)

  from = start_of_watch(ending.call())
  stretches = stretches_of(state, controllers, from, ending.watched_until(), edit gap_ends)
  Judged(ending, stretches)
}

// `stretches` has, for each controller, the one in which the call's records would begin.
fn Judged.new(take ending: Ending, stretches: [Stretch?]) -> Judged {
  // **Missing records.** A call is set aside just if there's a gap in the time that decided it.
  claim result.ending == ending
  claim result.is_complete == every stretch in stretches {
    spans(stretch, start_of_watch(ending.call()), ending.watched_until())
  }

  is_complete = are_all_covering(stretches, start_of_watch(ending.call()), ending.watched_until())
  Judged { ending, is_complete }
}

// Judges a call that's still lit. `now` is the time of the newest record.
pub fn judge_unanswered(
  state: State,
  call: Call,
  now: Moment,
  controllers: [Name],
  edit gap_ends: GapEnds,
) -> Finding {
  stretches = stretches_of(state, controllers, start_of_watch(call), now, edit gap_ends)
  unanswered_or_lost(call, stretches, now)
}

// `stretches` has each controller's latest.
fn unanswered_or_lost(call: Call, stretches: [Stretch?], now: Moment) -> Finding {
  // A call is said to have no answer just if nothing is missing until two minutes ago.
  spec is_whole = every stretch in stretches { spans(stretch, start_of_watch(call), now - 2m) }
  claim if is_whole { result == :unanswered(call) } else { result == :lost(call) }

  is_complete = are_all_covering(stretches, start_of_watch(call), now - usual_lag)
  if is_complete { :unanswered(call) } else { :lost(call) }
}

fn are_all_covering(stretches: [Stretch?], from: Moment, until: Moment) -> Bool {
  stretches.all(stretch => stretch is some(it) and it.covers(from, until))
}

// ## Stretches with no record missing

// A time in which none of a controller's records is missing. It has no end while the car is out of
// service and silent.
data Stretch { from: Moment, until: Moment? }

// Its own ends don't count, since a lost record may have the same time as its neighbor.
fn Stretch.covers(self, from: Moment, until: Moment) -> Bool {
  claim never panics

  @from < from and (@until is not some(end) or until < end)
}

// Where each run's gap ends, under the run's key, so that it's looked up once for many waits.
pub type GapEnds = Map<(Name, Mark), Mark>

// Each controller's stretch that begins before `from`. It may be none if it ends by `until`.
fn stretches_of(
  state: State,
  controllers: [Name],
  from: Moment,
  until: Moment,
  edit gap_ends: GapEnds,
) -> List<Stretch?> {
  claim result.size == controllers.size
  claim every i, found in result {
    if found is some(stretch) { has_stretch(state, controllers[i], stretch) }
  }

  controllers.map(controller => stretch_of(state, controller, from, until, edit gap_ends))
}

// The stretch leaves out any part of its first run that a gap lasts into. It's followed across the
// car's outages only until it has passed `until`.
fn stretch_of(
  state: State,
  controller: Name,
  from: Moment,
  until: Moment,
  edit gap_ends: GapEnds,
) -> Stretch? {
  claim if result is some(stretch) { has_stretch(state, controller, stretch) }

  var earlier =
    state.runs.all().under(controller).before((controller, Mark { at: from, number: 1 })).reversed()
  row = try earlier.next()
  var run = row.value()
  gap_end = gap_ends.get_or_insert_by(row.key(), () => end_of_gap(state, controller, run))
  var stretch = Stretch { from: max(run.first.at, gap_end.at), until: run.last.at }
  spec var chain = Chain { runs: [run] }
  prove is_stretch_of(state, controller, chain, stretch)
  if until < run.last.at { return stretch }

  for next in state.runs.all().under(controller).after(row.key()) {
    invariant is_stretch_of(state, controller, chain, stretch) and chain.runs.last() == run

    if not is_silence_excused(run, next.value()) { return none }
    run = next.value()
    stretch.until = run.last.at
    prove next.key().0 == controller
    prove state.runs.row((controller, next.key().1)) == run
    spec chain = Chain { runs: chain.runs + [run] }
    prove is_stretch_of(state, controller, chain, stretch)
    if until < run.last.at { return stretch }
  }

  if is_silence_excused(run, none) { stretch.until = none }
  stretch
}

// Whether nothing is missing after this run, as its car had gone out of service. `next` is the run
// that follows it, if any has arrived.
pub fn is_silence_excused(run: Run, next: Run?) -> Bool {
  // **Outages.** A car that's out may be silent or restart, but a skipped number is still a gap.
  claim result == (run.status == :out_of_service and (next?.first.number else 1) == 1)
  claim never panics

  run.status == :out_of_service and (next is not some(later) or later.first.number == 1)
}

// Where the gap before this run ends. If the car's first move after it is a closing, its doors may
// have been open all along, so the gap lasts until then.
fn end_of_gap(state: State, car: Name, run: Run) -> Mark {
  var earlier = state.runs.all().under(car).before((car, run.first)).reversed()
  if earlier.next() is some(row) and is_silence_excused(row.value(), run) { return run.first }
  move = state.first_move_from(car, run.first) else return run.first

  // The closing may be in a later run, but then this one has to be known to have had no move.
  is_first = move.mark <= run.last or run.first.at > state.moves_kept_after()
  if move.is_closing and is_first { move.mark } else { run.first }
}

// ## The terms that the claims use

// **Missing records.** The call is set aside, or no controller has a gap while it's watched.
pub spec fn vouches_for(state: State, judged: Judged, controllers: [Name]) -> Bool {
  not judged.is_complete
    or has_no_gap(
      state,
      controllers,
      start_of_watch(judged.ending.call()),
      judged.ending.watched_until(),
    )
}

// Each of these controllers has one stretch that reaches from before `from` until after `until`.
pub spec fn has_no_gap(state: State, controllers: [Name], from: Moment, until: Moment) -> Bool {
  every controller in controllers {
    any stretch: Stretch {
      has_stretch(state, controller, stretch) and spans(stretch, from, until)
    }
  }
}

spec fn has_stretch(state: State, controller: Name, stretch: Stretch) -> Bool {
  any chain: Chain { is_stretch_of(state, controller, chain, stretch) }
}

// Runs of one controller's, with outages between them.
spec data Chain { runs: List<Run> }

// Each run but the last ends with its car out of service, and each but the first begins with number
// 1. The stretch lies in them, and has no end only if the last ends with its car out too.
spec fn is_stretch_of(state: State, controller: Name, chain: Chain, stretch: Stretch) -> Bool {
  runs = chain.runs
  if runs.is_empty() { return false }
  latest = runs[runs.size - 1]
  (every run in runs { state.has_run(controller, run) })
    and (every i in 1..runs.size {
      runs[i - 1].status == :out_of_service and runs[i].first.number == 1
    })
    and runs[0].first.at <= stretch.from
    and if stretch.until is some(end) {
      end == latest.last.at
    } else {
      latest.status == :out_of_service
    }
}

// Whether the stretch begins before `from`, and doesn't end by `until`.
spec fn spans(stretch: Stretch?, from: Moment, until: Moment) -> Bool {
  stretch is some(it) and it.from < from and if it.until is some(end) { until < end }
}

// ## Settled calls

// Waits and canceled calls are saved in a table each. These rows are only for that.
pub type Row = answered(JudgedWait) | canceled(JudgedCancellation)

pub type JudgedWait { pub readonly wait: Wait, pub readonly is_complete: Bool }

pub JudgedWait is store.Row

pub type JudgedCancellation { pub readonly canceled: CanceledCall, pub readonly is_complete: Bool }

pub JudgedCancellation is store.Row

pub fn Judged.into_row(take self) -> Row {
  claim result.into_judged() == self

  Judged { ending, is_complete } = take self
  match take ending {
    :answered(wait) => :answered(JudgedWait { wait, is_complete })
    :canceled(canceled) => :canceled(JudgedCancellation { canceled, is_complete })
  }
}

pub fn Row.into_judged(take self) -> Judged {
  match take self {
    :answered(row) => Judged { is_complete: row.is_complete, ending: :answered(row.wait) }
    :canceled(row) => Judged { is_complete: row.is_complete, ending: :canceled(row.canceled) }
  }
}
