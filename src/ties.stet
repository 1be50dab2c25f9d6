// Puts records that have the same time in the order that they most likely happened. Times may be
// whole seconds, so a press often shares one with a car's opening or closing.
import ./records { Event, Record }

// A car that opens or closes puts the button out. So a press of a lit button came before the car's
// record, and a press that lit it came after.
table turn_of(event: Event) -> Int {
  :press(_, _, true) or :beat                   => 0
  :pass(_, _, _) or :open(_, _) or :close(_, _) => 1
  :out or :cancel(_, _)                         => 1
  :press(_, _, false)                           => 2
}

// `records` are in order of time, and then of controller and number. One controller's own records
// stay in that order.
pub fn in_order(records: [Record]) -> List<Record> {
  claim is_permutation(result, records)

  var turns = List<(Int, Record)>()
  for done, record in records {
    invariant turns.map(it => it.1) == records[..done]

    var turn = turn_of(record.event)
    if turns.last() is some((last_turn, last))
        and last.at == record.at
        and last.controller == record.controller {
      turn = max(turn, last_turn)
    }

    turns.push((turn, record))
  }

  turns.sorted_by(((turn, record)) => (record.at, turn)).map(it => it.1)
}
