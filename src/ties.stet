// Puts records that have the same time in the order that they most likely happened. Times may be
// whole seconds, so a press often shares one with a car's opening or closing.
import ./records { Direction, Event, Floor, Record }

// A car that opens or closes puts the button out. So a press of a lit button came before the car's
// record, and a press that lit it came after.
table turn_of(event: Event) -> Int {
  :press(_, _, true) or :beat                   => 0
  :pass(_, _, _) or :open(_, _) or :close(_, _) => 1
  :out or :cancel(_, _)                         => 1
  :press(_, _, false)                           => 2
}

// The latest turns that one controller's records have taken at one time.
type Turns { of_any: Int = 0, of_move: Int = 0, of_button: Map<(Floor, Direction), Int> = Map() }

// A press or a cancellation stays behind its controller's moves, and the records of its own button.
// Any other record stays behind them all.
fn Turns.give(edit self, event: Event) -> Int {
  var turn = turn_of(event)
  if event is :press(floor, direction, _) | :cancel(floor, direction) {
    edit of_button = @of_button.get_or_insert((floor, direction), turn)
    turn = max(turn, max(of_button, @of_move))
    of_button = turn
  } else {
    turn = max(turn, @of_any)
  }

  @of_any = max(@of_any, turn)
  if event.is_move() { @of_move = turn }
  turn
}

pub spec fn unnumbered(record: Record) -> Record { Record { ..record, number: 1 } }

// `records` are in order of time, and then of controller and number. Those that change places with
// their own controller's exchange numbers too, or it would seem to have lost some.
pub fn in_order(records: [Record]) -> List<Record> {
  claim is_permutation(result.map(unnumbered), records.map(unnumbered))

  var turns = List<(Int, Record)>(), taken = Turns {}
  for done, record in records {
    invariant turns.map(it => it.1) == records[..done]

    if turns.last() is some((_, last))
        and (last.at != record.at or last.controller != record.controller) {
      taken = Turns {}
    }

    turns.push((taken.give(record.event), record))
  }

  turns.sort_by(((turn, record)) => (record.at, record.controller[..], turn))
  spec sorted = turns
  for place, record in records {
    invariant turns.map(it => unnumbered(it.1)) == sorted.map(it => unnumbered(it.1))

    turns[place].1.number = record.number
  }

  turns.sorted_by(((turn, record)) => (record.at, turn)).map(it => it.1)
}
