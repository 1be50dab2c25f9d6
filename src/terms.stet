// The terms that the tower's claims use.
part of tower

pub spec fn Tower.at(self, button: Button) -> Landing {
  @landings.get(button) else Landing(button.0, button.1)
}

// The button's waits that haven't ended yet.
pub spec fn Tower.held(self, button: Button) -> [Group] { @at(button).held() }

spec fn Tower.differs_only_in_causes(self, other: Tower) -> Bool {
  identical(@stops, other.stops)
    and every button: Button { @at(button).waits_like(other.at(button)) }
}

// The button's own among these calls.
pub spec fn groups_at(button: Button, ended: [Ending]) -> [Group] {
  landings.groups_of(
    ended.filter(ending => (ending.call().floor, ending.call().direction) == button)
  )
}

spec fn group_at(button: Button, wait: Wait?) -> [Group] {
  if wait is some(it) and (it.call.floor, it.call.direction) == button {
    [it.call.group()]
  } else {
    []
  }
}

// The record's press of this button, if it is one.
pub spec fn press_in(record: Record, button: Button) -> [Group] {
  if record.event is :press(floor, direction, _) and (floor, direction) == button {
    [Group { first_at: record.at, presses: 1 }]
  } else {
    []
  }
}

// If the record's car is open, the record opens or closes it where it stands.
spec fn Tower.fits(self, record: Record) -> Bool {
  stop = @stops.get(record.controller) else return true
  match record.event {
    :open(floor, direction) => floor == stop.opening.floor and direction == stop.opening.direction
    :close(floor, _) => floor == stop.opening.floor
    else => true
  }
}

// The car's last record, if it stands open for this button.
spec fn Tower.open_for(self, button: Button, car: Name) -> Heard? {
  stop = try @stops.get(car)
  if stop.opening.floor == button.0 and stop.opening.direction == button.1 {
    Heard { number: stop.last_number, at: stop.last_heard_at }
  } else {
    none
  }
}

// Nobody is waiting for this button, and no car is open for it.
pub spec fn Tower.is_empty_at(self, button: Button) -> Bool {
  @held(button).is_empty() and every car: Name { @open_for(button, car) is none }
}

// The tower has the caller's wait, from its first press, and sees the landing as they do.
pub spec fn Tower.has(self, caller: Caller) -> Bool {
  button = (caller.floor, caller.direction)
  landing = @at(button)
  (landing.answered?.wait.call.pressed_at else landing.waiting?.pressed_at) == caller.pressed_at
    and (landing.waiting is not none) == caller.is_lit
    and not landing.is_overtaken()
    and landing.turn is none
    and (every car: Name { @open_for(button, car) == caller.open_cars.get(car) })
    and if landing.answered?.wait is some(wait) {
      if landing.left_full_at() is some(left_at) {
        caller.left_at == left_at
          and not landing.has_lost_car()
          and not (caller.is_lit and caller.open_cars.is_empty())
      } else {
        caller.open_cars.has(wait.opening.car)
      }
    }
}

spec fn listed(wait: Wait?) -> [Ending] {
  if wait is some(it) { [:answered(it)] } else { [] }
}

// These are all waits that were answered, and each is watched for as long as it has to be.
pub spec fn Tower.may_give_out(self, ended: [Ending], now: Moment) -> Bool {
  every ending in ended { ending is :answered(_) and @may_end(ending, now) }
}

pub spec fn opening_in(record: Record) -> Opening? {
  :open(floor, direction) = record.event else return none
  Opening { car: record.controller, floor, direction, at: record.at }
}

// The opening is that of a car that's still open, or it may have answered a wait that hasn't ended.
pub spec fn Tower.remembers(self, opening: Opening) -> Bool {
  if @stops.get(opening.car)?.opening == opening { return true }
  direction = opening.direction else return false
  @at((opening.floor, direction)).remembers(opening)
}

// Neither the tower nor these calls have any opening that `before` didn't, except `added`.
pub spec fn Tower.adds_only(self, added: Opening?, before: Tower, ended: [Ending]) -> Bool {
  (every ending in ended {
    if ending is :answered(wait) { before.remembers(wait.opening) or wait.opening == added }
  })
    and every opening: Opening {
      if @remembers(opening) { before.remembers(opening) or opening == added }
    }
}

// A car that opens for a lit button answers it. Any other record leaves that call waiting from the
// same press, unless it closes a car at that floor. But if the caller got into a car that turned,
// the next opening answers nothing, and the next press that lights the button is a new call.
pub spec fn Tower.answers_rightly(self, before: Tower, record: Record, button: Button) -> Bool {
  call = before.at(button).waiting else return true
  landing = @at(button)
  has_got_in = before.at(button).has_got_in(record.at)
  match record.event {
    :open(floor, direction) if floor == button.0 and direction == button.1 => before.open_for(
      button, record.controller,
    ) is not none
      or (landing.waiting is none and (has_got_in or landing.latest_answer() == opening_in(record)))
    :press(floor, direction, false) if (floor, direction) == button and has_got_in =>
      landing.waiting is not none
    :close(floor, _) if floor == button.0 => true
    else => landing.waiting?.pressed_at == call.pressed_at
  }
}

// The record's car opens for something else than this button, or goes out of service.
spec fn may_turn_from(button: Button, record: Record) -> Bool {
  record.event is :out
    or (record.event is :open(floor, direction) and (floor != button.0 or direction != button.1))
}

// The record turns a full car that had opened again, and the call that was waiting has become part
// of the wait that it left behind.
pub spec fn Tower.has_carried_on(self, before: Tower, record: Record, button: Button) -> Bool {
  landing = before.at(button)
  may_turn_from(button, record)
    and landing.reopening() is not none
    and landing.waiting is not none
    and landing.answered?.wait is some(wait)
    and wait.opening.car == record.controller
    and @at(button).waiting?.pressed_at == wait.call.pressed_at
}

// When the button was put out, if no press or opening has followed.
pub spec fn Tower.canceled_at(self, button: Button) -> Moment? { @cancellations.get(button)?.at }

pub spec fn Tower.is_canceled(self, button: Button, now: Moment) -> Bool {
  @canceled_at(button) is some(at) and now - at > 30s
}

// The tower has the caller's wait, and knows of any CANCEL as they do.
pub spec fn Tower.keeps(self, caller: Caller) -> Bool {
  @has(caller) and @canceled_at((caller.floor, caller.direction)) == caller.canceled_at
}

// A call is waiting, with no car open that hasn't gone silent, no turn and no earlier CANCEL.
spec fn Tower.counts_cancel(self, button: Button, now: Moment) -> Bool {
  has_live_car = any car: Name {
    @open_for(button, car) is some(heard) and now - heard.at <= 5m
  }

  @at(button).waiting is not none
    and @at(button).turn is none
    and not has_live_car
    and @canceled_at(button) is none
}

// The record is a CANCEL that counts, within 3 seconds of the first press of the only wait there.
spec fn Tower.is_slip(self, record: Record, button: Button) -> Bool {
  record.event == :cancel(button.0, button.1)
    and @counts_cancel(button, record.at)
    and @at(button).answered is none
    and @at(button).waiting is some(call)
    and record.at - call.pressed_at <= 3s
}

// The record is a CANCEL within 3 seconds of the first press of the call that was waiting. That has
// been given out as taken back, watched only until then, and the next press finds no wait.
pub spec fn Tower.has_taken_back(
  self,
  before: Tower,
  record: Record,
  button: Button,
  ending: Ending?,
) -> Bool {
  call = before.at(button).waiting else return false
  record.event == :cancel(button.0, button.1)
    and record.at - call.pressed_at <= 3s
    and @held(button).is_empty()
    and ending is some(:canceled(it))
    and (it.call.floor, it.call.direction) == button
    and it.call.pressed_at == call.pressed_at
    and it.is_taken_back
    and it.watched_until == record.at
}

spec fn Tower.notes_cancel_rightly(self, before: Tower, record: Record, button: Button) -> Bool {
  (earlier, later) = (before.canceled_at(button), @canceled_at(button))
  match record.event {
    :press(floor, direction, _) | :open(floor, some(direction)) if (floor, direction) == button =>
      later is none
    :cancel(floor, direction) if (floor, direction) == button and earlier is none => {
      starts = before.counts_cancel(button, record.at) and not before.is_slip(record, button)
      if starts { later == record.at } else { later is none }
    }
    else => later == earlier
  }
}

spec fn Tower.leaves_alone(self, before: Tower, button: Button, ended: [Ending]) -> Bool {
  @at(button) == before.at(button)
    and @cancellations.get(button) == before.cancellations.get(button)
    and groups_at(button, ended).is_empty()
}

// The call that was waiting has been given out as canceled, and the next press finds no wait.
spec fn Tower.has_canceled(self, before: Tower, button: Button, ended: [Ending]) -> Bool {
  landing = before.at(button)
  @cancellations.get(button) is none
    and if landing.turn is none and landing.waiting is some(call) {
      @held(button).is_empty() and any ending in ended {
        ending is :canceled(it)
          and (it.call.floor, it.call.direction) == button
          and it.call.group() == call.group()
      }
    } else {
      @at(button) == landing
    }
}

// A canceled call is watched for gaps until its 30 seconds are over. Nobody who has waited for over
// 3 seconds is said to have taken theirs back.
spec fn Tower.may_end(self, ending: Ending, now: Moment) -> Bool {
  match ending {
    :answered(wait) => @at((wait.call.floor, wait.call.direction)).may_give_out(wait, now)
    :canceled(it) => @canceled_at((it.call.floor, it.call.direction)) is some(at)
      and it.watched_until == at + 30s
      and if it.is_taken_back { at - it.call.pressed_at <= 3s }
  }
}

// How many presses of the button are in the tower's waits, and in these that have ended.
pub spec fn Tower.presses(self, button: Button, ended: [Ending]) -> Int {
  ended.sum(ending => ending.call().presses_at(button)) + ledger.total(@held(button))
}

// A step that keeps the button's waits keeps their presses too.
pub proof fn keeps_presses(
  button: Button,
  before: Tower,
  after: Tower,
  record: Record,
  earlier: [Ending],
  ended: [Ending],
) {
  require earlier.is_prefix_of(ended)
  require carries_over(
    before.held(button) + press_in(record, button),
    groups_at(button, ended[earlier.size..]) + after.held(button),
  )
  claim after.presses(button, ended)
    == before.presses(button, earlier) + press_in(record, button).size

  added = ended[earlier.size..]
  ledger.keeps_total(
    before.held(button) + press_in(record, button),
    groups_at(button, added) + after.held(button),
  )
  total_at(button, added)
}

proof fn total_at(button: Button, ended: [Ending]) {
  claim ledger.total(groups_at(button, ended))
    == ended.sum(ending => ending.call().presses_at(button))
}
