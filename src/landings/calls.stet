// A call, and the two ways that it can end: as a wait that a car answered, or canceled.
part of landings

pub type Call {
  pub readonly floor: Floor,
  pub readonly direction: Direction,
  pub readonly pressed_at: Moment,  // The first press.
  pub readonly lit_at: Moment,      // The same, or the press that followed being left behind.
  pub readonly presses: Int = 1,
  pub readonly causes: Causes = Causes {},
  pub readonly watched_from: Moment,  // Before the first press, if an earlier one may be missing.
  // One was out of service at the first press. That counts even if the wait has no causes.
  pub readonly was_car_out: Bool = false,
}
  claim @watched_from <= @pressed_at <= @lit_at

pub type Service = full | short

pub fn Call.service(self) -> Service {
  if @was_car_out or not @causes.absences.is_empty() { :short } else { :full }
}

fn Call.is_just_made(self, now: Moment) -> Bool { now - @pressed_at <= take_back_within }

// A call, and the opening that answered it.
pub type Wait {
  pub readonly call: Call,
  pub readonly opening: Opening,
  pub readonly watched_until: Moment,  // Until then, it could have gone on after all.
}
  // **Answers.** A call is answered only by a car that opens at its floor to go its way.
  claim @opening.floor == @call.floor and @opening.direction == @call.direction
  claim @watched_until >= @opening.at and @watched_until >= @call.lit_at

fn Wait.new(call: Call, opening: Opening) -> Wait {
  proved require opening.floor == call.floor and opening.direction == call.direction

  Wait { call, opening, watched_until: max(opening.at, call.lit_at) }
}

fn Wait.watch_until(edit self, at: Moment) { @watched_until = max(@watched_until, at) }

// Whether the button was only lit while an earlier car, which made this opening, stood open.
fn Wait.began_at(self, earlier: Opening) -> Bool {
  earlier.at <= @call.pressed_at and @call.lit_at == @call.pressed_at and earlier.at < @opening.at
}

// A wait takes no time if the doors were already open when the button was pressed.
pub fn Wait.answered_at(self) -> Moment { max(@opening.at, @call.lit_at) }

pub fn Wait.length(self) -> Duration {
  // **Extra presses.** It runs from the first press, however often the button has been lit since.
  claim result >= 0s and @call.pressed_at + result == max(@opening.at, @call.lit_at)

  @answered_at() - @call.pressed_at
}

// A call that the elevator dropped, or that its caller took back. It has no length.
pub type CanceledCall {
  pub readonly call: Call,
  pub readonly watched_until: Moment,
  pub readonly is_taken_back: Bool = false,
}

// How a call ended.
pub type Ending = answered(Wait) | canceled(CanceledCall)

pub fn Ending.call(self) -> read Call {
  match self {
    :answered(wait) => wait.call
    :canceled(canceled) => canceled.call
  }
}

pub fn Ending.watched_until(self) -> Moment {
  claim if self is :answered(wait) { result == wait.watched_until >= wait.answered_at() }
  claim if self is :canceled(canceled) { result == canceled.watched_until }

  match self {
    :answered(wait) => wait.watched_until
    :canceled(canceled) => canceled.watched_until
  }
}

pub Call is Bytes
pub Wait is Bytes
pub CanceledCall is Bytes
