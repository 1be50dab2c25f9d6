// Follows the cars' doors through the records, and tells each landing what happened there.
import bytes { Bytes }
import ./landings { Call, Landing, Opening, Wait }
import ./records { Direction, Floor, Name, Number, Record }

// A car whose doors are open.
data Stop { opening: Opening, last_number: Number }

pub type Tower {
  landings: Map<(Floor, Direction), Landing> = Map(),
  stops: Map<Name, Stop> = Map(),
}

pub Tower is Bytes

pub fn Tower.new() -> Tower { Tower {} }

// Takes the next record in order of time, and adds the waits that it makes final to `ended`.
pub fn Tower.apply(edit self, record: Record, edit ended: List<Wait>) {
  car = record.controller
  if edit @stops.get(car) is some(stop) {
    if stop.is_still_open_at(record) {
      stop.last_number = record.number
    } else {
      @end_stop(car, edit ended, (landing, opening) => landing.lose_car(opening))
    }
  }

  match record.event {
    :press(floor, direction) => @landing(floor, direction).press(record.at)
    :open(floor, direction) => if not @stops.has(car) {
      opening = Opening { car, floor, direction, at: record.at }
      @stops[car] = Stop { opening, last_number: record.number }
      @tell_landing(opening, edit ended, (landing, _) => landing.open(opening))
    }
    :close(_, _) => @end_stop(car, edit ended, (landing, opening) => landing.close(opening))
    :pass(_, _, _) | :beat => {}
  }
}

// Whether the doors have stayed open until this record of the car's, for the same direction. After
// a missing record, nobody knows.
fn Stop.is_still_open_at(self, record: Record) -> Bool {
  record.number == @last_number + 1 and match record.event {
    :open(floor, direction) => floor == @opening.floor and direction == @opening.direction
    :close(floor, _) => floor == @opening.floor
    :pass(_, _, _) => false
    :press(_, _) | :beat => true
  }
}

fn Tower.landing(edit self, floor: Floor, direction: Direction) -> edit Landing {
  @landings.get_or_insert((floor, direction), Landing(floor, direction))
}

type Telling = fn(edit Landing, Opening) -> Wait?

fn Tower.end_stop(edit self, car: Name, edit ended: List<Wait>, tell: Telling) {
  stop = @stops.swap_remove(car) else return
  @tell_landing(stop.opening, edit ended, tell)
}

fn Tower.tell_landing(edit self, opening: Opening, edit ended: List<Wait>, tell: Telling) {
  direction = opening.direction else return
  edit landing = @landing(opening.floor, direction)
  if tell(edit landing, opening) is some(wait) { ended.push(wait) }
}

// The waits that have been answered, but that a later record could still change.
pub fn Tower.provisional_waits(self) -> List<Wait> {
  @landings.filter_map((_, landing) => landing.answered)
}

pub fn Tower.unanswered_calls(self) -> List<Call> {
  @landings.filter_map((_, landing) => landing.waiting)
}
