// Works out what the cars did during a wait, by looking back over all of the records. It shares no
// code with the tower, which has to follow them one at a time. No record may be missing.
import ./causes { Causes, Hold }
import ./landings { Wait }
import ./records { Direction, Floor, Name, Record }

// A car stood open at one floor, showing one direction. `opened` and `ended` are records' indexes.
pub data Stop {
  car: Name,
  floor: Floor,
  direction: Direction?,
  opened: Int,
  ended: Int,
  left_full: Bool,
}

pub fn stops_in(log: [Record]) -> List<Stop> {
  var stops = List<Stop>()
  for opened, record in log {
    :open(floor, direction) = record.event else continue
    car = record.controller
    steps = log[opened + 1..].find_where(next => next.controller == car and next.event is not :beat)
    ended = opened + 1 + (steps else panic("every car closes in the end"))
    left_full = log[ended].event is :close(_, load) and load >= 80
    stops.push(Stop { car, floor, direction, opened, ended, left_full })
  }

  stops
}

// Returns the indexes of the records at which the wait began and ended.
fn span_of(wait: Wait, log: [Record]) -> (Int, Int) {
  (floor, direction) = (wait.call.floor, wait.call.direction)
  first = log.find_where(
    record => record.at == wait.call.pressed_at
      and record.event is :press(at, way, _)
      and at == floor
      and way == direction
  )
  last = log.find_where(
    record => record.at == wait.answered_at() and match record.event {
      :press(at, way, _) => at == floor and way == direction
      :open(_, _) => record.controller == wait.opening.car
      else => false
    }
  )

  (first else panic("a wait begins with a press"), last else panic("a record ends it"))
}

// Every cause but being left behind.
fn causes_during(wait: Wait, log: [Record], stops: [Stop]) -> Causes {
  (floor, direction) = (wait.call.floor, wait.call.direction)
  (first, last) = span_of(wait, log)
  var causes = Causes {}
  for record in log[first..last] {
    match record.event {
      :pass(at, way, _) if at == floor and way != direction => causes.went_other_way += 1
      :pass(at, _, load) if at == floor and load >= 80 => causes.passed_full += 1
      :pass(at, _, _) if at == floor => causes.passed_with_room += 1
      :open(at, _) if at != floor => causes.stops_elsewhere += 1
      :open(_, some(way)) if way != direction => causes.went_other_way += 1
      else => {}
    }
  }

  holds = stops
    .filter(
      stop => stop.direction is not none and (stop.floor, stop.direction) != (floor, direction)
    )
    .map(stop => {
      from = max(log[stop.opened].at + 20s, log[first].at)
      Hold { car: stop.car, floor: stop.floor, length: log[min(stop.ended, last)].at - from }
    })

  longest_hold = holds.filter(hold => hold.length > 0s).max_by(hold => hold.length)
  Causes { ..causes, longest_hold }
}

pub fn expect_true_causes(waits: [Wait], log: [Record]) {
  stops = stops_in(log)
  for wait in waits {
    (found, truth) = (wait.call.causes, causes_during(wait, log, stops))
    expect Causes { ..found, left_behind: 0, longest_hold: none }
      == Causes { ..truth, longest_hold: none }

    // Of two holds that are as long, either will do.
    expect found.longest_hold?.length == truth.longest_hold?.length
    if found.longest_hold is some(hold) {
      expect stops.any(
        stop => stop.car == hold.car
          and stop.floor == hold.floor
          and log[stop.ended].at - log[stop.opened].at >= 20s + hold.length
          and log[stop.ended].at >= wait.call.pressed_at + hold.length
      )
    }

    // A full car that opened and went during the wait left the caller behind. One that opened again
    // straight away, or that was still open when the wait ended, may have.
    (first, last) = span_of(wait, log)
    here =
      stops.filter(stop => stop.floor == wait.call.floor and stop.direction == wait.call.direction)
    full = here.filter(
      stop => stop.left_full and first < last and first < stop.ended and stop.opened < last
    )
    gone = full.count(
      stop => stop.ended < last
        and not here.any(
          next => next.car == stop.car
            and stop.ended < next.opened
            and log[next.opened].at <= log[stop.ended].at + 30s
        )
    )
    expect gone <= found.left_behind <= full.size
  }
}
