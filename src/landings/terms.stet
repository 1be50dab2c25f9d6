// The terms that a landing's claims use.
part of landings

pub spec fn Call.group(self) -> Group { Group { first_at: @pressed_at, presses: @presses } }

pub spec fn Call.presses_at(self, button: (Floor, Direction)) -> Int {
  if (@floor, @direction) == button { @presses } else { 0 }
}

pub spec fn groups_of(ended: [Ending]) -> [Group] { ended.map(ending => ending.call().group()) }

pub spec fn group_of(wait: Wait?) -> [Group] {
  if wait is some(it) { [it.call.group()] } else { [] }
}

pub spec fn Landing.reopening(self) -> Reopening? { @answered?.reopening() }

pub spec fn Landing.fallback(self) -> Fallback? { @answered?.fallback }

pub spec fn Landing.second_wait(self) -> Wait? { @answered?.second?.wait }

pub spec fn Landing.is_overtaken(self) -> Bool { @answered is some(it) and it.is_overtaken }

pub spec fn Landing.has_lost_car(self) -> Bool {
  @answered?.stage is some(:left_full(leaving)) and leaving.has_lost_car
}

// The last opening to have answered a press here, of the wait that hasn't ended.
pub spec fn Landing.latest_answer(self) -> Opening? {
  @fallback()?.opening else @answered?.wait.opening
}

pub spec fn Landing.remembers(self, opening: Opening) -> Bool {
  @answered?.wait.opening == opening
    or @fallback()?.opening == opening
    or @second_wait()?.opening == opening
    or @turn?.opening == opening
}

// The waits that this landing hasn't given out yet, oldest first. A second wait stands apart from
// the one that counts its presses, until they can no longer be parted.
pub spec fn Landing.held(self) -> [Group] {
  answered: [Group] = if @answered?.wait is some(first) and @second_wait() is some(second) {
    presses = first.call.presses - second.call.presses
    [Group { first_at: first.call.pressed_at, presses }, second.call.group()]
  } else {
    group_of(@answered?.wait)
  }

  answered + if @waiting is some(call) { [call.group()] } else { [] }
}

// The two agree on all that decides when a wait begins and ends. Their causes may differ.
pub spec fn Landing.waits_like(self, other: Landing) -> Bool {
  @answered?.wait == other.answered?.wait
    and @answered?.stage == other.answered?.stage
    and @fallback() == other.fallback()
    and @answered?.outlook.at_fallback == other.answered?.outlook.at_fallback
    and @second_wait() == other.second_wait()
    and @is_overtaken() == other.is_overtaken()
    and @turn == other.turn
    and @waiting?.pressed_at == other.waiting?.pressed_at
    and @waiting?.presses == other.waiting?.presses
}

// A wait that ends now is this button's own. It's watched for gaps until now, or if a full car has
// left, until that car's 30 seconds are over. If a car has turned, it's watched until that did.
pub spec fn Landing.may_give_out(self, wait: Wait, now: Moment) -> Bool {
  wait.call.floor == @floor
    and wait.call.direction == @direction
    and wait.watched_until
      >= if @left_full_at() is some(left_at) { left_at + 30s } else { min(now, @turn?.at else now) }
}

// Over 30 seconds have passed since a car turned, with no press and no opening.
pub spec fn Landing.has_got_in(self, now: Moment) -> Bool {
  @turn is some(turn) and now - turn.at > 30s
}

// The wait of whoever got into the car that turned. Their presses are extra ones of the wait that
// it answered, or else make one that took no time. It's watched until the 30 seconds are over.
pub spec fn Landing.is_wait_of_rider(self, wait: Wait?) -> Bool {
  turn = @turn else return false
  call = @waiting else return false
  it = wait else return false
  if @answered?.wait is some(earlier) {
    it.call == Call { ..earlier.call, presses: it.call.presses }
      and it.call.presses == earlier.call.presses + call.presses
      and it.opening == earlier.opening
      and it.watched_until == max(earlier.watched_until, turn.at + 30s)
  } else {
    it.call == Call { ..call, causes: Causes {} }
      and it.opening == turn.opening
      and it.watched_until == max(max(turn.opening.at, call.pressed_at), turn.at + 30s)
  }
}
