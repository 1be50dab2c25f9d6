// README.md's rule for when a wait goes on, told from the landing and in terms of the records
// alone. It's only for claims, and shares no code with the tower. Each step returns none if the
// record may have ended the wait.
import ./records { Direction, Floor, Load, Name, Number, Record }

// A car's last record.
pub spec data Heard { number: Number, at: Moment }

// Someone who has been waiting since `pressed_at`, and whom only full cars have come for.
pub spec data Caller {
  floor: Floor,
  direction: Direction,
  pressed_at: Moment,
  is_lit: Bool,                     // The button has been pressed since a car last opened for it.
  open_cars: SpecMap<Name, Heard>,  // Those that stand open for it, each with its last record.
  left_at: Moment?,                 // When a full car last closed.
  canceled_at: Moment?,             // When the button was put out, if no press or car has followed.
}

pub spec fn just_pressed(floor: Floor, direction: Direction, at: Moment) -> Caller {
  Caller {
    floor,
    direction,
    pressed_at: at,
    is_lit: true,
    open_cars: SpecMap<Name, Heard>(),
    left_at: none,
    canceled_at: none,
  }
}

pub spec fn Caller.after_all(self, log: [Record]) -> Caller? {
  claim if result is some(later) {
    later.floor == @floor and later.direction == @direction and later.pressed_at == @pressed_at
  }

  last = log.last() else return self
  (try @after_all(log[..log.size - 1])).after(last)
}

pub spec fn Caller.after(self, record: Record) -> Caller? {
  if @canceled_at is some(at) and record.at - at > 30s { return none }
  (try (try @hears_from_car(record)).sees(record)).sees_button(record)
}

// A CANCEL starts its 30 seconds unless a car is open that hasn't gone silent. A press or an
// opening stops them. It takes the call back at once only within 3 seconds of the first press, so
// no other press makes a difference to that.
spec fn Caller.sees_button(self, record: Record) -> Caller? {
  match record.event {
    :press(floor, direction, _) | :open(floor, some(direction))
      if floor == @floor and direction == @direction => Caller { ..self, canceled_at: none }
    :cancel(floor, direction) if floor == @floor and direction == @direction => {
      has_car = any car: Name {
        @open_cars.get(car) is some(heard) and record.at - heard.at <= 5m
      }

      if @is_lit and @canceled_at is none and not has_car {
        if record.at - @pressed_at <= 3s { return none }
        Caller { ..self, canceled_at: record.at }
      } else {
        self
      }
    }
    else => self
  }
}

// A car that's open here may have taken the caller if it loses a record, or goes without closing.
pub spec fn Caller.hears_from_car(self, record: Record) -> Caller? {
  last = @open_cars.get(record.controller) else return self
  stays = match record.event {
    :open(floor, direction) => floor == @floor and direction == @direction
    :close(floor, _) => floor == @floor
    :pass(_, _, _) | :out => false
    :press(_, _, _) | :cancel(_, _) | :beat => true
  }

  if not stays or record.number != last.number + 1 { return none }
  heard = Heard { number: record.number, at: record.at }
  Caller { ..self, open_cars: @open_cars.with_entry(record.controller, heard) }
}

pub spec fn Caller.sees(self, record: Record) -> Caller? {
  match record.event {
    :press(floor, direction, was_lit) => @sees_press(floor, direction, was_lit, record.at)
    :open(floor, direction) =>
      @sees_opening(record.controller, record.number, floor, direction, record.at)
    :close(_, load) => @sees_closing(record.controller, load, record.at)
    :pass(_, _, _) | :beat | :out | :cancel(_, _) => self
  }
}

spec fn Caller.has_just_been_left(self, now: Moment) -> Bool {
  @left_at is some(left_at) and now - left_at <= 30s
}

// A button that has stayed lit since the last full car left shows that the caller is still there.
pub spec fn Caller.sees_press(
  self,
  floor: Floor,
  direction: Direction,
  was_lit: Bool,
  at: Moment,
) -> Caller? {
  if floor != @floor or direction != @direction { return self }
  is_in_time = was_lit or @has_just_been_left(at)
  if not @is_lit and @open_cars.is_empty() and not is_in_time { return none }
  Caller { ..self, is_lit: true }
}

// This leaves out a car that opens for a lit button beside one that has gone silent, or that was
// open as a full one left or just after.
pub spec fn Caller.sees_opening(
  self,
  car: Name,
  number: Number,
  floor: Floor,
  direction: Direction?,
  at: Moment,
) -> Caller? {
  if floor != @floor or direction != @direction or @open_cars.has(car) { return self }
  open_cars = @open_cars.with_entry(car, Heard { number, at })
  if @is_lit {
    is_none_silent = every other: Name {
      if @open_cars.get(other) is some(heard) { at - heard.at <= 5m }
    }

    if @open_cars.is_empty() or (@left_at is none and is_none_silent) {
      Caller { ..self, is_lit: false, open_cars, left_at: none }
    } else {
      none
    }
  } else {
    if @left_at is none or @has_just_been_left(at) { Caller { ..self, open_cars } } else { none }
  }
}

pub spec fn Caller.sees_closing(self, car: Name, load: Load, at: Moment) -> Caller? {
  if not @open_cars.has(car) { return self }
  if load < 80 { return none }
  Caller { ..self, open_cars: @open_cars.without(car), left_at: at }
}

// The rule isn't empty: a full car, and a press in the next 30 seconds or of a button that's still
// lit, leave the caller as they were. So that can happen any number of times.
pub proof fn outlasts_a_full_car(caller: Caller, opening: Record, closing: Record, press: Record) {
  require caller.is_lit and caller.open_cars.is_empty() and caller.canceled_at is none
  require opening.event == :open(caller.floor, caller.direction)
  require closing.controller == opening.controller and closing.number == opening.number + 1
  require closing.event is :close(floor, load) and floor == caller.floor and load >= 80
  require press.event == :press(caller.floor, caller.direction, true)
    or (press.event == :press(caller.floor, caller.direction, false)
      and press.at - closing.at <= 30s)

  claim caller.after_all([opening, closing, press]) is some(later)
    and later.is_lit
    and later.open_cars.is_empty()
}

// So does a CANCEL that's over 3 seconds after the first press, if a press follows it in 30
// seconds.
pub proof fn outlasts_a_cancel(caller: Caller, cancel: Record, press: Record, was_lit: Bool) {
  require caller.is_lit and caller.open_cars.is_empty() and caller.canceled_at is none
  require cancel.event == :cancel(caller.floor, caller.direction)
  require cancel.at - caller.pressed_at > 3s
  require press.event == :press(caller.floor, caller.direction, was_lit)
  require press.at - cancel.at <= 30s

  claim caller.after_all([cancel, press]) == caller
}
