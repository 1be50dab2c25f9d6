// Follows the cars' doors through the records, and tells each landing what happened there.
part sequences, terms

import bytes { Bytes }
import ./callers { Caller, Heard }
import ./causes { Hold }
import ./landings { Call, Cancellation, Ending, Landing, OpenCar, Opening, Wait }
import ./ledger { Group, carries_over }
import ./outages { Outages }
import ./records { Direction, Event, Floor, Load, Name, Number, Record }

const longest_usual_stop = 20s  // Doors that stay open for longer are being held.

// A car that's switched off with its doors open, and taken off the list of controllers, would
// otherwise be blamed for every wait from then on, and be taken for a car that may yet leave full.
const longest_silence = 5m

// Loads are rough, and people stop getting in well before a car reaches its rated capacity.
fn is_full(load: Load) -> Bool { load >= 80 }

// A car whose doors are open, and the direction that it has shown since `opening`.
data Stop {
  opening: Opening,
  last_number: Number,
  last_heard_at: Moment,
  busy_since: Moment? = none,  // If it has turned round here, when it first had a direction.
}

pub type Button = (Floor, Direction)

pub type Tower {
  landings: Map<Button, Landing> = Map(),
  stops: Map<Name, Stop> = Map(),
  parked: Set<Name> = Set(),  // The cars that haven't moved since an OUT.
  pub readonly outages: Outages = Outages(),
  cancellations: Map<Button, Cancellation> = Map(),  // Those that aren't final yet.
}
  claim every button, landing in @landings { button == (landing.floor, landing.direction) }
  claim every car, stop in @stops { stop.opening.car == car }

pub Tower is Bytes { is_saved = true }

pub fn Tower.new() -> Tower { Tower {} }

pub fn Tower.is_open(self, car: Name) -> Bool { @stops.has(car) }

pub fn Tower.is_out(self, car: Name) -> Bool { @outages.has(car) }

// Takes the next record in order of time, and adds the calls that it makes final to `ended`.
pub fn Tower.apply(edit self, record: Record, edit ended: List<Ending>) {
  // These carry the claims on `follow` over to a tower in which calls may be canceled.
  claim every button: Button {
    (old self).is_canceled(button, record.at)
      or @answers_rightly(old self, record, button)
      or @has_carried_on(old self, record, button)
      or @has_taken_back(old self, record, button, ended.last())
  }

  claim @adds_only(opening_in(record), old self, ended[old ended.size..])
  claim (old ended).is_prefix_of(ended)
  claim every button: Button {
    carries_over(
      (old self).held(button) + press_in(record, button),
      groups_at(button, ended[old ended.size..]) + @held(button),
    )
  }

  claim if record.event is :press(floor, direction, _)
      and (old self).is_empty_at((floor, direction)) {
    @keeps(callers.just_pressed(floor, direction, record.at))
      and groups_at((floor, direction), ended[old ended.size..]).is_empty()
  }

  claim every caller: Caller {
    if (old self).keeps(caller) and caller.after(record) is some(next) {
      @keeps(next)
        and groups_at((caller.floor, caller.direction), ended[old ended.size..]).is_empty()
    }
  }

  canceled = @cancel_calls(record.at)
  spec middle = self
  var answered = List<Ending>()
  @follow(record, edit answered)
  spec followed = self
  taken_back = @note_cancellation(record)
  prove every caller: Caller {
    if (old self).keeps(caller) and caller.after(record) is some(next) {
      not followed.is_slip(record, (caller.floor, caller.direction)) and @keeps(next)
    }
  }

  spec (earlier, later) = (canceled, answered)
  ended.append(canceled)
  ended.append(answered)
  prove ended[old ended.size..] == earlier + later
  prove every button: Button {
    groups_at(button, earlier + later) == groups_at(button, earlier) + groups_at(button, later)
  }

  prove every button: Button {
    carries_over(
      (old self).held(button) + press_in(record, button),
      groups_at(button, earlier) + (groups_at(button, later) + followed.held(button)),
    )
  } by {
    ledger.carries_over_twice(
      (old self).held(button),
      groups_at(button, earlier),
      middle.held(button),
      press_in(record, button),
      groups_at(button, later) + followed.held(button),
    )
  }

  spec last = taken_back
  ended.append(taken_back)
  prove ended[old ended.size..] == earlier + later + last
  prove every button: Button {
    groups_at(button, earlier + later + last)
      == groups_at(button, earlier + later) + groups_at(button, last)
  }
}

// This is all that a record does to the waits, if no call is canceled.
fn Tower.follow(edit self, record: Record, edit ended: List<Ending>) {
  // **Answers.** A car that opens for a lit button answers it. Nothing else does, but a car at that
  // floor that closes or has turned. And every opening that a wait names came from a record.
  claim every button: Button {
    @answers_rightly(old self, record, button) or @has_carried_on(old self, record, button)
  }

  claim @adds_only(opening_in(record), old self, ended[old ended.size..])

  // **Missing records.** A wait is watched until it ends, or until 30 seconds after a full car.
  claim (old self).may_give_out(ended[old ended.size..], record.at)

  // **Counted once.** At every button, each wait is either ended or kept, and only a press of that
  // button adds one.
  claim (old ended).is_prefix_of(ended)
  claim every button: Button {
    carries_over(
      (old self).held(button) + press_in(record, button),
      groups_at(button, ended[old ended.size..]) + @held(button),
    )
  }

  // A press at an empty landing begins a wait there and then.
  claim if record.event is :press(floor, direction, _)
      and (old self).is_empty_at((floor, direction)) {
    @has(callers.just_pressed(floor, direction, record.at))
      and groups_at((floor, direction), ended[old ended.size..]).is_empty()
  }

  // **Extra presses.** While only full cars have come, the wait is neither ended nor begun again.
  claim every caller: Caller {
    if (old self).has(caller)
        and caller.hears_from_car(record) is some(heard)
        and heard.sees(record) is some(next) {
      @has(next) and groups_at((caller.floor, caller.direction), ended[old ended.size..]).is_empty()
    }
  }

  @note_holds(record.at)
  @note_outage(record)
  prove every button: Button { @held(button) == (old self).held(button) }
  turned_from = @stop_turned_by(record)
  if @follow_doors(record) is some(wait) { ended.push(:answered(wait)) }
  prove every button: Button {
    carries_over(
      (old self).held(button),
      groups_at(button, ended[old ended.size..]) + @held(button),
    )
  }

  spec earlier = ended[old ended.size..]
  spec middle = self
  prove (old self).may_give_out(earlier, record.at)
  waits = @tell_landings(record, turned_from)
  spec later = waits
  ended.append(waits)
  @note_parking(record)
  prove ended[old ended.size..] == earlier + later
  prove every button: Button {
    groups_at(button, earlier + later) == groups_at(button, earlier) + groups_at(button, later)
  }

  prove every button: Button {
    carries_over(
      (old self).held(button) + press_in(record, button),
      groups_at(button, earlier) + (groups_at(button, later) + @held(button)),
    )
  } by {
    ledger.carries_over_twice(
      (old self).held(button),
      groups_at(button, earlier),
      middle.held(button),
      press_in(record, button),
      groups_at(button, later) + @held(button),
    )
  }
}

fn Tower.tell_landings(edit self, record: Record, turned_from: Stop?) -> List<Ending> {
  proved require @fits(record)
  claim every button: Button { @answers_rightly(old self, record, button) }
  claim @adds_only(opening_in(record), old self, result)
  claim (old self).may_give_out(result, record.at)
  claim if record.event is :out { result.is_empty() }
  claim if opening_in(record) is some(opening) {
    every ending in result {
      ending.call().floor == opening.floor and ending.call().direction == opening.direction
    }
  }

  claim if record.event is :press(floor, direction, _)
      and (old self).is_empty_at((floor, direction)) {
    @has(callers.just_pressed(floor, direction, record.at)) and result.is_empty()
  }

  claim every button: Button {
    carries_over(
      (old self).held(button) + press_in(record, button),
      groups_at(button, result) + @held(button),
    )
  }

  claim every caller: Caller {
    if (old self).has(caller) and caller.sees(record) is some(next) {
      @has(next) and groups_at((caller.floor, caller.direction), result).is_empty()
    }
  }

  outcome = match record.event {
    :press(floor, direction, was_lit) => @press(floor, direction, was_lit, record.at)
    :open(floor, direction) => {
      opening = Opening { car: record.controller, floor, direction, at: record.at }
      @open(opening, record.number, turned_from)
    }
    :close(floor, load) => return @close(record.controller, floor, load, record.at)
    :pass(floor, direction, load) => {
      @note_pass(floor, direction, load)
      none
    }
    :beat | :out | :cancel(_, _) => none
  }

  if outcome is some(wait) { [:answered(wait)] } else { [] }
}

// Ends a stop that this record doesn't continue.
fn Tower.follow_doors(edit self, record: Record) -> Wait? {
  claim @adds_only(none, old self, listed(result))
  claim (old self).may_give_out(listed(result), record.at)
  claim every button: Button {
    (@at(button).waiting == (old self).at(button).waiting
        or @has_carried_on(old self, record, button))
      and (@open_for(button, record.controller) is none
        or (old self).open_for(button, record.controller) is not none)
  }

  // Only a car that opens for something else, or goes out of service, can turn at a landing or end
  // its 30 seconds early.
  claim every button: Button {
    (landing, before) = (@at(button), (old self).at(button))
    (landing.left_full_at() == before.left_full_at()
        and (landing.turn is none or landing.turn == before.turn))
      or may_turn_from(button, record)
  }

  claim every button: Button {
    carries_over((old self).held(button), group_at(button, result) + @held(button))
  }

  claim every caller: Caller {
    if (old self).has(caller) and caller.hears_from_car(record) is some(next) {
      @has(next) and group_at((caller.floor, caller.direction), result).is_empty()
    }
  }

  claim @fits(record)
  claim every button: Button {
    if (old self).is_empty_at(button) { @is_empty_at(button) }
  }

  edit stop = @stops.get(record.controller) else return none
  if stop.is_still_open_at(record) {
    stop.last_number = record.number
    stop.last_heard_at = record.at
    return none
  }

  has_turned = @stop_turned_by(record) is not none
  opening = (try @stops.swap_remove(record.controller)).opening
  (floor, direction) = (opening.floor, try opening.direction)
  if not has_turned {
    return @landing(floor, direction).lose_car(opening, record.at)
  }

  others = @open_cars(floor, direction, record.at)
  @landing(floor, direction).see_turn(opening, record.at, others)
}

// Whether the doors have stayed open until this record of the car's, for the same direction. After
// a missing record, nobody knows.
fn Stop.is_still_open_at(self, record: Record) -> Bool {
  record.number == @last_number + 1 and match record.event {
    :open(floor, direction) => floor == @opening.floor and direction == @opening.direction
    :close(floor, _) => floor == @opening.floor
    :pass(_, _, _) | :out => false
    :press(_, _, _) | :cancel(_, _) | :beat => true
  }
}

// The car's stop, if this record only gives it a direction afresh, with its doors still open. A car
// that goes out of service counts as going idle.
fn Tower.stop_turned_by(self, record: Record) -> Stop? {
  stop = try @stops.get(record.controller)
  is_turn =
    record.event is :out or (record.event is :open(floor, _) and floor == stop.opening.floor)
  if is_turn and record.number - 1 == stop.last_number { stop } else { none }
}

fn Tower.note_parking(edit self, record: Record) {
  if record.event is :out {
    @parked.add(record.controller)
  } else if record.event.is_move() {
    @parked.swap_remove(record.controller)
  }
}

// Since when the doors have stood open though the car has somewhere to go. An idle car's open doors
// hold nobody up.
fn Stop.start_of_delay(self) -> Moment? {
  if @opening.direction is none { none } else { @busy_since else @opening.at }
}

fn Stop.is_silent_at(self, now: Moment) -> Bool { now - @last_heard_at > longest_silence }

fn Tower.open_cars(self, floor: Floor, direction: Direction?, now: Moment) -> List<OpenCar> {
  claim result.is_empty() == every _, stop in @stops {
    stop.opening.floor != floor or stop.opening.direction != direction
  }

  claim every name, stop in @stops {
    if stop.opening.floor == floor and stop.opening.direction == direction {
      any car in result { car.name == name and car.is_silent == stop.is_silent_at(now) }
    }
  }

  claim every car in result {
    @stops.get(car.name) is some(stop)
      and stop.opening.floor == floor
      and stop.opening.direction == direction
      and car.is_silent == stop.is_silent_at(now)
  }

  @stops.filter_map((_, stop) => {
    if stop.opening.floor != floor or stop.opening.direction != direction { return none }
    OpenCar {
      name: stop.opening.car,
      opened_at: stop.opening.at,
      last_heard_at: stop.last_heard_at,
      is_silent: stop.is_silent_at(now),
    }
  })
}

fn Tower.landing(edit self, floor: Floor, direction: Direction) -> edit Landing {
  @landings.get_or_insert((floor, direction), Landing(floor, direction))
}

fn Tower.press(edit self, floor: Floor, direction: Direction, was_lit: Bool, at: Moment) -> Wait? {
  claim @adds_only(none, old self, listed(result)) and (old self).may_give_out(listed(result), at)
  claim every button: Button {
    carries_over(
      (old self).held(button)
        + if button == (floor, direction) { [Group { first_at: at, presses: 1 }] } else { [] },
      group_at(button, result) + @held(button),
    )
  }

  claim if (old self).is_empty_at((floor, direction)) {
    @has(callers.just_pressed(floor, direction, at)) and result is none
  }

  claim every caller: Caller {
    if (old self).has(caller) and caller.sees_press(floor, direction, was_lit, at) is some(next) {
      @has(next) and group_at((caller.floor, caller.direction), result).is_empty()
    }
  }

  open_cars = @open_cars(floor, direction, at)

  // The caller sees the same cars. This step makes the proof much quicker.
  prove every caller: Caller {
    if @has(caller) and (caller.floor, caller.direction) == (floor, direction) {
      caller.open_cars.is_empty() == open_cars.is_empty()
    }
  }

  @landing(floor, direction).press(at, was_lit, open_cars, @outages.since.keys())
}

fn Tower.open(edit self, opening: Opening, number: Number, turned_from: Stop?) -> Wait? {
  proved require if @stops.get(opening.car) is some(stop) {
    stop.opening.floor == opening.floor and stop.opening.direction == opening.direction
  }

  claim @adds_only(opening, old self, listed(result))
  claim (old self).may_give_out(listed(result), opening.at)

  // This makes the proof of the same for any record much quicker.
  spec event = Event.open(opening.floor, opening.direction)
  spec record = Record { controller: opening.car, number, at: opening.at, event }
  claim every button: Button { @answers_rightly(old self, record, button) }

  claim every button: Button {
    carries_over((old self).held(button), group_at(button, result) + @held(button))
  }

  claim every caller: Caller {
    if (old self).has(caller)
        and caller.sees_opening(opening.car, number, opening.floor, opening.direction, opening.at)
          is some(next) {
      @has(next) and group_at((caller.floor, caller.direction), result).is_empty()
    }
  }

  if @stops.has(opening.car) { return none }  // The doors went back before they had shut.
  others = @open_cars(opening.floor, opening.direction, opening.at)

  // As for a press, this step makes the proof much quicker.
  prove every caller: Caller {
    if @has(caller) and caller.floor == opening.floor and opening.direction == caller.direction {
      caller.open_cars.is_empty() == others.is_empty()
    }
  }

  busy_since = turned_from?.start_of_delay()
  @stops[opening.car] = Stop { opening, last_number: number, last_heard_at: opening.at, busy_since }
  @note_opening(opening, is_new_stop: turned_from is none)
  prove every button: Button { @held(button) == (old self).held(button) }
  @landing(opening.floor, try opening.direction).open(opening, others)
}

fn Tower.close(edit self, car: Name, floor: Floor, load: Load, at: Moment) -> List<Ending> {
  proved require if @stops.get(car) is some(stop) { stop.opening.floor == floor }

  // Nobody is left waiting by a car that goes their way with room.
  claim every button: Button {
    if (old self).open_for(button, car) is not none and load < 80 { @at(button).waiting is none }
  }

  claim @adds_only(none, old self, result) and (old self).may_give_out(result, at)
  claim every button: Button {
    carries_over((old self).held(button), groups_at(button, result) + @held(button))
  }

  claim every caller: Caller {
    if (old self).has(caller) and caller.sees_closing(car, load, at) is some(next) {
      @has(next) and groups_at((caller.floor, caller.direction), result).is_empty()
    }
  }

  opening = @stops.swap_remove(car)?.opening else {
    if @parked.has(car) { return [] }  // It has counted as shut since its OUT.

    // Its opening is missing, so it may have been going either way.
    for direction in Direction.all {
      invariant every caller: Caller {
        if (old self).has(caller) { @has(caller) }
      }

      @landing(floor, direction).see_closing(none, at, is_full(load))
    }

    return []
  }

  direction = opening.direction else return []
  others = @open_cars(floor, direction, at)
  edit landing = @landing(floor, direction)
  landing.see_closing(opening.at, at, is_full(load))
  if not is_full(load) { return landing.close(opening, at, others) }
  landing.close_full(opening, at)
  []
}

// ## Canceled calls

// A landing keeps its call until a cancellation is final, so one that's undone leaves no trace.
// Returns the call that this record takes back at once.
fn Tower.note_cancellation(edit self, record: Record) -> List<Ending> {
  claim identical(@stops, old @stops) and @adds_only(none, old self, result)
  claim every button: Button {
    groups_at(button, result) + @held(button) == (old self).held(button)
  }

  // **Taken back.** A call ends here just if the record takes it back, and no other is touched.
  claim every button: Button {
    if (old self).is_slip(record, button) {
      result.size == 1 and @has_taken_back(old self, record, button, result.last())
    } else {
      @at(button).waits_like((old self).at(button))
        and @at(button).waiting == (old self).at(button).waiting
        and groups_at(button, result).is_empty()
    }
  }

  // **Canceled calls.** A press or an opening undoes a CANCEL, and a second adds no time. The first
  // counts if a call is waiting with no car, and nobody is taken to have got into one that turned.
  claim every button: Button { @notes_cancel_rightly(old self, record, button) }

  match record.event {
    :press(floor, direction, _) | :open(floor, some(direction)) =>
      _ = @cancellations.swap_remove((floor, direction))
    :cancel(floor, direction) if not @cancellations.has((floor, direction)) => {
      open_cars = @open_cars(floor, direction, record.at)
      edit landing = @landing(floor, direction)
      cancellation = landing.see_cancel(record.at, open_cars) else return []
      if landing.take_back(record.at) is some(taken_back) { return [:canceled(taken_back)] }
      @cancellations[(floor, direction)] = cancellation
    }
    else => {}
  }

  []
}

fn Tower.cancel_calls(edit self, now: Moment) -> List<Ending> {
  // **Canceled calls.** A call is canceled once its 30 seconds are over, and no other is touched.
  claim every button: Button {
    if (old self).is_canceled(button, now) {
      @has_canceled(old self, button, result)
    } else {
      @leaves_alone(old self, button, result)
    }
  }

  claim identical(@stops, old @stops) and @adds_only(none, old self, result)
  claim every ending in result { (old self).may_end(ending, now) }
  claim every button: Button {
    carries_over((old self).held(button), groups_at(button, result) + @held(button))
  }

  var ended = List<Ending>()
  while @final_cancellation(now) is some((button, cancellation)) {
    invariant every other: Button {
      @leaves_alone(old self, other, ended)
        or ((old self).is_canceled(other, now) and @has_canceled(old self, other, ended))
    }

    invariant identical(@stops, old @stops) and @adds_only(none, old self, ended)
    invariant every ending in ended { (old self).may_end(ending, now) }
    invariant every other: Button {
      carries_over((old self).held(other), groups_at(other, ended) + @held(other))
    }

    spec (earlier, before) = (ended, self)
    @cancellations.swap_remove(button)
    endings = @landing(button.0, button.1).cancel(cancellation, now)
    spec later = endings
    prove before.at(button) == (old self).at(button)
    prove before.canceled_at(button) == (old self).canceled_at(button)
    prove every ending in later { (ending.call().floor, ending.call().direction) == button }
    prove every ending in later { (old self).may_end(ending, now) }
    prove groups_at(button, later) == later.map(ending => ending.call().group())
    prove every other: Button { other == button or groups_at(other, later).is_empty() }
    prove groups_at(button, earlier).is_empty()
    prove carries_over((old self).held(button), groups_at(button, later) + @held(button))
    prove every other: Button { other == button or @held(other) == before.held(other) }

    ended.append(endings)
    prove every other: Button {
      groups_at(other, ended) == groups_at(other, earlier) + groups_at(other, later)
    }
  }

  ended
}

fn Tower.final_cancellation(self, now: Moment) -> (Button, Cancellation)? {
  claim if result is some((button, found)) {
    @is_canceled(button, now) and @cancellations.get(button) == found
  } else {
    every button: Button { not @is_canceled(button, now) }
  }

  for button, cancellation in @cancellations {
    if cancellation.is_final(now) { return (button, cancellation) }
  }

  none
}

// ## Causes

fn Tower.note_pass(edit self, floor: Floor, direction: Direction, load: Load) {
  claim @differs_only_in_causes(old self)

  for way in Direction.all {
    edit landing = @landings.get((floor, way)) else continue
    landing.explain((causes, _) => {
      if way != direction {
        causes.went_other_way += 1
      } else if is_full(load) {
        causes.passed_full += 1
      } else {
        causes.passed_with_room += 1
      }
    })
  }
}

fn Tower.note_opening(edit self, opening: Opening, is_new_stop: Bool) {
  claim @differs_only_in_causes(old self)

  for _, edit landing in @landings {
    if landing.floor != opening.floor {
      if is_new_stop { landing.explain((causes, _) => causes.stops_elsewhere += 1) }
    } else if opening.direction is some(direction) and direction != landing.direction {
      landing.explain((causes, _) => causes.went_other_way += 1)
    }
  }
}

fn Tower.note_holds(edit self, now: Moment) {
  claim @differs_only_in_causes(old self)

  for car, stop in @stops {
    held_since = (stop.start_of_delay() else continue) + longest_usual_stop
    if now <= held_since or stop.is_silent_at(now) { continue }

    for _, edit landing in @landings {
      if landing.is_served_by(stop.opening) { continue }

      // If the car has turned round at this floor, its doors were open for this call until then.
      is_here = landing.floor == stop.opening.floor
      from = if is_here { max(held_since, stop.opening.at) } else { held_since }
      landing.explain((causes, pressed_at) => {
        length = now - max(from, pressed_at)
        causes.note_hold(Hold { car, floor: stop.opening.floor, length })
      })
    }
  }
}

fn Tower.note_outage(edit self, record: Record) {
  claim @differs_only_in_causes(old self)

  (car, at) = (record.controller, record.at)
  is_going_out = record.event is :out and not @is_out(car)
  is_back = @outages.follow(record) is not none
  if not is_going_out and not is_back { return }

  for _, edit landing in @landings {
    landing.explain((causes, _) => {
      if is_back { causes.note_coming_back(car, at) } else { causes.note_going_out(car, at) }
    })
  }
}

// ## What isn't final

// The waits that have been answered, but that a later record could still change. `now` is the time
// of the last record.
pub fn Tower.provisional_waits(self, now: Moment) -> List<Wait> {
  @landings.filter_map((_, landing) => landing.provisional_wait(now))
}

pub fn Tower.unanswered_calls(self, now: Moment) -> List<Call> {
  @landings.filter_map((_, landing) => landing.unanswered_call(now))
}
