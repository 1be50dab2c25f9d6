// One button on one floor, and the rules for when its wait begins and ends. Only this module can
// make or change a Call or a Wait.
import bytes { Bytes }
import ./records { Direction, Floor, Name }

// A car's doors opened. The direction is the one that it showed, or none if it was idle.
pub data Opening { car: Name, floor: Floor, direction: Direction?, at: Moment }

pub type Call {
  pub readonly floor: Floor,
  pub readonly direction: Direction,
  pub readonly pressed_at: Moment,  // The first press.
  pub readonly presses: Int = 1,
}

// A call, and the opening that answered it.
pub type Wait { pub readonly call: Call, pub readonly opening: Opening }
  // **Answers.** A call is answered only by a car that opens at its floor to go its way.
  claim @opening.floor == @call.floor and @opening.direction == @call.direction

// A wait takes no time if the doors were already open when the button was pressed.
pub fn Wait.answered_at(self) -> Moment { max(@opening.at, @call.pressed_at) }

pub fn Wait.length(self) -> Duration { @answered_at() - @call.pressed_at }

pub type Landing {
  pub readonly floor: Floor,
  pub readonly direction: Direction,
  pub readonly waiting: Call? = none,
  pub readonly answered: Wait? = none,  // The wait whose car is still here.
}
  claim if @waiting is some(call) { call.floor == @floor and call.direction == @direction }

pub Call is Bytes
pub Wait is Bytes
pub Landing is Bytes

pub fn Landing.new(floor: Floor, direction: Direction) -> Landing { Landing { floor, direction } }

fn Landing.is_served_by(self, opening: Opening) -> Bool {
  opening.floor == @floor and opening.direction == @direction
}

pub fn Landing.press(edit self, at: Moment) {
  // **Extra presses.** A press begins a wait only if nobody is waiting.
  claim @waiting?.pressed_at == ((old @waiting)?.pressed_at else at)

  if edit @waiting is some(call) {
    call.presses += 1
  } else {
    @waiting = Call { floor: @floor, direction: @direction, pressed_at: at }
  }
}

// This and the methods below return the wait that has become final, if one has.
pub fn Landing.open(edit self, opening: Opening) -> Wait? {
  // Every opening that can answer the call does, and no other changes anything.
  claim if opening.floor == @floor and opening.direction == @direction {
    @waiting is none
      and if old @waiting is some(call) {
        @answered?.call == call and @answered?.opening == opening
      }
  } else {
    self == old self and result is none
  }

  if not @is_served_by(opening) { return none }
  earlier = @answered.take()
  if @waiting.take() is some(call) { @answered = Wait { call, opening } }
  earlier
}

// The car that made this opening has closed its doors. Whoever pressed while they were open has
// walked in.
pub fn Landing.close(edit self, opening: Opening) -> Wait? {
  if not @is_served_by(opening) { return none }
  if @answered is some(wait) and wait.opening != opening { return none }

  latecomer = @waiting.take()
  var wait = @answered.take() else return Wait { call: try latecomer, opening }
  if latecomer is some(call) { wait.call.presses += call.presses }
  wait
}

// The car that made this opening is no longer here for it, though no record says that it closed.
pub fn Landing.lose_car(edit self, opening: Opening) -> Wait? {
  claim @waiting == old @waiting

  if @answered?.opening != opening { return none }
  @answered.take()
}
