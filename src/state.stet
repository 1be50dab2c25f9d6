// The stored data. A record is kept for a few days, so that those which were delayed can take their
// places around it. Then it's settled: the saved tower takes it, and only the waits are kept.
part state/receipts, state/arrivals, state/settling, state/reading

import server/saved_state
import server/store
import ./findings {
  Finding, GapEnds, JudgedCancellation, JudgedWait, Row, start_of_watch, vouches_for,
}
import ./landings { CanceledCall, Ending, Wait }
import ./outages { Outage }
import ./records { Event, Name, Number, Record, Status, status_in }
import ./runs { Mark, Run }
import ./ties
import ./tower { Button, Tower, keeps_presses }

type RecordKey = (Moment, Name, Number)

data RecordIndexes { moves: store.Index<Name> }

RecordIndexes is store.Indexes<RecordKey, Event> {
  fn add_keys(edit self, key: RecordKey, event: Event) {
    if event.is_move() { @moves.add(key.1) }
  }
}

// The tower as it stood after the last settled record.
data Settled {
  tower: Tower,
  through: Moment,
  // Earlier releases kept no first moves. This is none if one of those settled every record.
  moves_kept_after: Moment? = none,
}

pub type State {
  // The records, in the order that they happened, which needn't be the order that they came in.
  recent: store.Table<RecordKey, Event, store.InMemory, RecordIndexes> = store.Table(),

  // Which records have arrived. Each run is under its controller and its first record.
  pub readonly runs: store.Table<(Name, Mark), Run, store.OnDisk> = store.Table(),

  // Each run's first move, once that has been settled, and whether it was a closing.
  first_moves: store.Table<(Name, Mark), Bool, store.OnDisk> = store.Table(),

  // This has one row at most. As a plain field, it would be copied for every datagram.
  settled: store.Table<Int, Settled> = store.Table(max_rows: 1),

  // The settled waits, by first press, and then by the order in which they were settled.
  waits: store.Table<(Moment, Int), JudgedWait, store.OnDisk> = store.Table(),

  // The settled calls that were canceled, likewise.
  canceled: store.Table<(Moment, Int), JudgedCancellation, store.OnDisk> = store.Table(),

  // The outages whose end has been settled, by that end and then by the same order.
  outages: store.Table<(Moment, Int), Outage, store.OnDisk> = store.Table(),
}

pub State is store.Tables

pub fn State.new() -> State { State {} }

pub State is saved_state.Stored {
  fn rules(before: State, after: State, edit tx: saved_state.Tx) {
    waits_are_fixed = after.waits.all_old_rows(before.waits, _ => false)
    kept_waits = tx.keeps_rule("a settled wait is never changed or removed", waits_are_fixed)
    proved require kept_waits

    tx.guard_rule(
      "a settled cancellation or outage is never changed or removed",
      after.canceled.all_old_rows(before.canceled, _ => false)
        and after.outages.all_old_rows(before.outages, _ => false),
    )

    was_through = before.settled.read(0, settled => settled.through)
    through = after.settled.read(0, settled => settled.through)
    are_records_kept = after.recent.all_changes(before.recent, (key, old_event, new_event) => {
      if old_event is none {
        was_through is not some(at) or key.0 > at
      } else {
        new_event is none and through is some(at) and key.0 <= at
      }
    })

    tx.guard_rule(
      "settling never goes back",
      was_through is not some(at) or through is some(now) and at <= now,
    )
    tx.guard_rule(
      "a record is only removed once it's settled, and can't come back",
      are_records_kept,
    )
  }
}

pub const database = saved_state.Database<State>.new()

fn record_of(key: RecordKey, event: Event) -> Record {
  Record { at: key.0, controller: key.1, number: key.2, event }
}

fn State.settled_tower(self) -> Tower { @settled.get(0)?.tower else Tower() }

pub fn State.newest_record_at(self) -> Moment? {
  var newest_first = @recent.all().reversed()
  if newest_first.next() is some(row) {
    row.key().0
  } else {
    @settled.read(0, settled => settled.through)
  }
}
