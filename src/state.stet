// The stored data.
import server/saved_state
import server/store
import ./records { Event, Name, Number, Record }

pub type State {
  // The records, in the order that they happened, which needn't be the order that they came in.
  recent: store.Table<(Moment, Name, Number), Event> = store.Table(),
}

pub State is store.Tables

pub State is saved_state.Stored {
  fn rules(_before: State, _after: State, edit _tx: saved_state.Tx) {}
}

pub const database = saved_state.Database<State>.new()

// What became of a record. The controller is told the case's name.
pub type Receipt =
  | saved
  | duplicate  // It had been saved already.
  | malformed

pub fn State.add(edit self, record: Record) -> Receipt {
  key = (record.at, record.controller, record.number)
  if @recent.has(key) { return :duplicate }
  @recent.insert(key, record.event)
  :saved
}
