// The stored data. A record is kept for a few days, so that those which were delayed can take their
// places around it. Then it's settled: the saved tower takes it, and only the waits are kept.
part state/receipts, state/arrivals, state/settling, state/reading

import server/saved_state
import server/store
import ./findings { Finding, Judged, JudgedCancellation, JudgedWait, Row, spans, start_of_watch }
import ./landings { CanceledCall, Ending, Wait }
import ./outages { Outage }
import ./records { Event, Name, Number, Record, Status, status_in }
import ./runs { Mark, Run, Stretch }
import ./ties
import ./tower { Button, Tower, keeps_presses }

type RecordKey = (Moment, Name, Number)

data RecordIndexes { moves: store.Index<Name> }

RecordIndexes is store.Indexes<RecordKey, Event> {
  fn add_keys(edit self, key: RecordKey, event: Event) {
    if event.is_move() { @moves.add(key.1) }
  }
}

// The tower as it stood after the last settled record.
data Settled {
  tower: Tower,
  through: Moment,
  // Earlier releases kept no first moves. This is none if one of those settled every record.
  moves_kept_after: Moment? = none,
}

pub type State {
  // The records, in the order that they happened, which needn't be the order that they came in.
  recent: store.Table<RecordKey, Event, store.InMemory, RecordIndexes> = store.Table(),

  // Which records have arrived. Each run is under its controller and its first record.
  runs: store.Table<(Name, Mark), Run, store.OnDisk> = store.Table(),

  // Each run's first move, once that has been settled, and whether it was a closing.
  first_moves: store.Table<(Name, Mark), Bool, store.OnDisk> = store.Table(),

  // This has one row at most. As a plain field, it would be copied for every datagram.
  settled: store.Table<Int, Settled> = store.Table(max_rows: 1),

  // The settled waits, by first press, and then by the order in which they were settled.
  waits: store.Table<(Moment, Int), JudgedWait, store.OnDisk> = store.Table(),

  // The settled calls that were canceled, likewise.
  canceled: store.Table<(Moment, Int), JudgedCancellation, store.OnDisk> = store.Table(),

  // The outages whose end has been settled, by that end and then by the same order.
  outages: store.Table<(Moment, Int), Outage, store.OnDisk> = store.Table(),
}

pub State is store.Tables

pub fn State.new() -> State { State {} }

pub State is saved_state.Stored {
  fn rules(before: State, after: State, edit tx: saved_state.Tx) {
    waits_are_fixed = after.waits.all_old_rows(before.waits, _ => false)
    kept_waits = tx.keeps_rule("a settled wait is never changed or removed", waits_are_fixed)
    proved require kept_waits

    tx.guard_rule(
      "a settled cancellation or outage is never changed or removed",
      after.canceled.all_old_rows(before.canceled, _ => false)
        and after.outages.all_old_rows(before.outages, _ => false),
    )

    was_through = before.settled.read(0, settled => settled.through)
    through = after.settled.read(0, settled => settled.through)
    are_records_kept = after.recent.all_changes(before.recent, (key, old_event, new_event) => {
      if old_event is none {
        was_through is not some(at) or key.0 > at
      } else {
        new_event is none and through is some(at) and key.0 <= at
      }
    })

    tx.guard_rule(
      "settling never goes back",
      was_through is not some(at) or through is some(now) and at <= now,
    )
    tx.guard_rule(
      "a record is only removed once it's settled, and can't come back",
      are_records_kept,
    )
  }
}

pub const database = saved_state.Database<State>.new()

// Runs of one controller's, with outages between them.
spec data Chain { runs: List<Run> }

// Each run but the last ends with its car out of service, and each but the first begins with number
// 1. The stretch lies in them, and has no end only if the last ends with its car out too.
spec fn State.is_stretch_of(self, controller: Name, chain: Chain, stretch: Stretch) -> Bool {
  runs = chain.runs
  if runs.is_empty() { return false }
  latest = runs[runs.size - 1]
  (every run in runs { @has_run(controller, run) })
    and (every i in 1..runs.size {
      runs[i - 1].status == :out_of_service and runs[i].first.number == 1
    })
    and runs[0].first.at <= stretch.from
    and if stretch.until is some(end) {
      end == latest.last.at
    } else {
      latest.status == :out_of_service
    }
}

spec fn State.has_stretch(self, controller: Name, stretch: Stretch) -> Bool {
  any chain: Chain { @is_stretch_of(controller, chain, stretch) }
}

// Each of these controllers has one stretch that reaches from before `from` until after `until`.
pub spec fn State.has_no_gap(self, controllers: [Name], from: Moment, until: Moment) -> Bool {
  every controller in controllers {
    any stretch: Stretch {
      @has_stretch(controller, stretch) and spans(stretch, from, until)
    }
  }
}

// **Missing records.** The call is set aside, or no controller has a gap while it's watched.
pub spec fn State.vouches_for(self, judged: Judged, controllers: [Name]) -> Bool {
  not judged.is_complete
    or @has_no_gap(controllers, start_of_watch(judged.ending.call()), judged.ending.watched_until())
}

// Where each run's gap ends, under the run's key, so that it's looked up once for many waits.
type GapEnds = Map<(Name, Mark), Mark>

// Where the gap before this run ends. If the car's first move after it is a closing, its doors may
// have been open all along, so the gap lasts until then.
fn State.end_of_gap(self, car: Name, run: Run) -> Mark {
  var earlier = @runs.all().under(car).before((car, run.first)).reversed()
  if earlier.next() is some(row) and row.value().is_excused_before(run) { return run.first }
  move = @first_move_from(car, run.first) else return run.first

  // The closing may be in a later run, but then this one has to be known to have had no move.
  is_first = move.mark <= run.last or run.first.at > @moves_kept_after()
  if move.is_closing and is_first { move.mark } else { run.first }
}

fn record_of(key: RecordKey, event: Event) -> Record {
  Record { at: key.0, controller: key.1, number: key.2, event }
}

fn State.settled_tower(self) -> Tower { @settled.get(0)?.tower else Tower() }

pub fn State.newest_record_at(self) -> Moment? {
  var newest_first = @recent.all().reversed()
  if newest_first.next() is some(row) {
    row.key().0
  } else {
    @settled.read(0, settled => settled.through)
  }
}

fn State.judge(self, take ending: Ending, controllers: [Name], edit gap_ends: GapEnds) -> Judged {
  claim result.ending == ending and @vouches_for(result, controllers)

  from = start_of_watch(ending.call())
  stretches = @stretches(controllers, from, ending.watched_until(), edit gap_ends)
  findings.judge(ending, stretches)
}

// Each controller's stretch that begins before `from`. It may be none if it ends by `until`.
fn State.stretches(
  self,
  controllers: [Name],
  from: Moment,
  until: Moment,
  edit gap_ends: GapEnds,
) -> List<Stretch?> {
  claim result.size == controllers.size
  claim every i, found in result {
    if found is some(stretch) { @has_stretch(controllers[i], stretch) }
  }

  controllers.map(controller => @stretch(controller, from, until, edit gap_ends))
}

// The stretch leaves out any part of its first run that a gap lasts into. It's followed across the
// car's outages only until it has passed `until`.
fn State.stretch(
  self,
  controller: Name,
  from: Moment,
  until: Moment,
  edit gap_ends: GapEnds,
) -> Stretch? {
  claim if result is some(stretch) { @has_stretch(controller, stretch) }

  var earlier =
    @runs.all().under(controller).before((controller, Mark { at: from, number: 1 })).reversed()
  row = try earlier.next()
  var run = row.value()
  gap_end = gap_ends.get_or_insert_by(row.key(), () => @end_of_gap(controller, run))
  var stretch = Stretch { from: max(run.first.at, gap_end.at), until: run.last.at }
  spec var chain = Chain { runs: [run] }
  prove @is_stretch_of(controller, chain, stretch)
  if until < run.last.at { return stretch }

  for next in @runs.all().under(controller).after(row.key()) {
    invariant @is_stretch_of(controller, chain, stretch) and chain.runs.last() == run

    if not run.is_excused_before(next.value()) { return none }
    run = next.value()
    stretch.until = run.last.at
    prove next.key().0 == controller
    prove @runs.row((controller, next.key().1)) == run
    spec chain = Chain { runs: chain.runs + [run] }
    prove @is_stretch_of(controller, chain, stretch)
    if until < run.last.at { return stretch }
  }

  if run.is_excused_before(none) { stretch.until = none }
  stretch
}
