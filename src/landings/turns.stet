// A car turns if it changes its direction, goes idle or goes out of service with its doors open.
// The records don't say whether a caller got into it, so the next 30 seconds decide that.
part of landings

// The only open car turned round or went idle, after a press that would begin a wait.
pub data Turn { opening: Opening, at: Moment }

fn Landing.has_just_turned(self, now: Moment) -> Bool {
  @turn is some(turn) and now - turn.at <= press_again_within
}

// The car that made this opening has turned round or gone idle, with its doors still open.
// `open_cars` are the others that stand open here.
pub fn Landing.see_turn(edit self, opening: Opening, at: Moment, open_cars: [OpenCar]) -> Wait? {
  proved require opening.floor == @floor and opening.direction == @direction
  claim carries_over((old self).held(), group_of(result) + @held())
  claim if result is some(wait) {
    (old self).may_give_out(wait, at) and (old self).remembers(wait.opening)
  }

  claim every other: Opening {
    if @remembers(other) { (old self).remembers(other) or other == opening }
  }

  // **Extra presses.** A full car that opened again takes nobody by turning. A press in the 30
  // seconds has carried on the wait, or still can, unless another car has come for it.
  spec is_answering = (old @answered)?.wait.opening.car == opening.car
  spec left_at = if is_answering { (old self).reopening()?.left_at } else { none }
  spec has_pressed_in_time =
    left_at is some(from) and old @waiting is some(call) and call.pressed_at - from <= 30s
  claim @waiting == old @waiting
    or (has_pressed_in_time and @waiting?.pressed_at == (old @answered)?.wait.call.pressed_at)
  claim if left_at is some(from)
      and (old self).fallback() is none
      and not (old self).is_overtaken() {
    if has_pressed_in_time {
      result is none and @waiting?.pressed_at == (old @answered)?.wait.call.pressed_at
    } else if old @waiting is none and at - from <= 30s {
      result is none
        and @answered?.wait.call == (old @answered)?.wait.call
        and @left_full_at() == from
    }
  }

  // **A second car.** If one that opened for a press at this car is still open, it has answered a
  // wait that runs from that press, and this car's wait is over.
  spec has_second = is_answering
    and left_at is none
    and (old self).second_wait() is some(it)
    and any car in open_cars {
      car.name == it.opening.car and car.opened_at == it.opening.at
    }

  claim if has_second {
    result?.opening == (old @answered)?.wait.opening
      and @answered?.wait.call == (old self).second_wait()?.call
      and @answered?.wait.opening == (old self).second_wait()?.opening
      and @turn is none
  }

  // **Getting in.** Otherwise the 30 seconds begin just if it was the only car open for a call that
  // has been lit only once. The wait that it answered is kept for them, and any other is over.
  spec goes_on = (has_pressed_in_time and not (old self).is_overtaken())
    or (left_at is not none and (old self).fallback() is not none)
  claim if not has_second and not goes_on {
    if old @waiting is some(call)
        and call.lit_at == call.pressed_at
        and every car in open_cars { car.is_silent } {
      @turn == Turn { opening, at } and (@answered is not none) == is_answering
    } else {
      @turn is none or @turn == old @turn
    }
  }

  var earlier: Wait? = none
  if @is_answered_by(opening.car) {
    if @answered?.reopening() is not none {
      earlier = @turn_reopened_car(at, open_cars)
    } else if is_still_open(@answered?.second?.wait.opening, open_cars) {
      return @part_from_second(at)
    }
  }

  later = @begin_turn(opening, at, open_cars)
  earlier else later
}

// The answering car has turned, so whoever pressed at it is getting into the second. Returns the
// first car's wait, without their presses.
fn Landing.part_from_second(edit self, at: Moment) -> Wait? {
  first = try @answered
  SecondWait { wait, outlook } = try first.second
  var second = Answered {
    wait,
    outlook,
    last_full_car: first.last_full_car,
    fallback: if outlook.at_fallback is none { none } else { first.fallback },
    is_overtaken: first.is_overtaken,
  }

  second.wait.watch_until(at)
  second.note_reopening(@history)
  var ended = try @take_answered(at)
  ended.call.presses -= second.wait.call.presses
  @answered = second
  ended
}

// The car that had opened again has turned, so it left the caller behind after all, when it closed
// full. Returns their wait if another car has since ended it.
fn Landing.turn_reopened_car(edit self, at: Moment, open_cars: [OpenCar]) -> Wait? {
  edit answered = @answered else return none
  reopening = try answered.reopening()
  has_other_answer = answered.fallback is not none
  answered.see_reopened_car_turn(reopening, at)

  // Another car has answered the wait, and may yet leave full too. That mustn't add to the causes
  // of a press that's already waiting, so this offsets it.
  if has_other_answer and is_still_open(answered.wait.opening, open_cars) {
    if edit answered.outlook.at_press is some(causes) { causes.left_behind -= 1 }
    answered.note_reopening(@history)
    return none
  }

  // The wait can go on until a car has left with room, or the 30 seconds pass with no press or car.
  is_in_time = reopening.is_in_time(@waiting?.pressed_at else at)
  is_followed = open_cars.any(car => reopening.is_in_time(car.opened_at) and not car.is_silent)
  if answered.is_overtaken or not (is_in_time or is_followed) {
    return if has_other_answer { @take_answered(at) } else { none }
  }

  if is_in_time and @waiting is some(again) {
    @resume(again)
  } else {
    answered.await_press(reopening.left_at)
  }

  none
}

// Whoever pressed at the car that has turned may have got in, if no other is open.
fn Landing.begin_turn(edit self, opening: Opening, at: Moment, open_cars: [OpenCar]) -> Wait? {
  proved require opening.floor == @floor and opening.direction == @direction

  is_new_call = @waiting is some(call) and call.lit_at == call.pressed_at
  if not is_new_call or open_cars.any(car => not car.is_silent) { return @lose_car(opening, at) }

  @watch_other_car(at)
  anothers = if @is_answered_by(opening.car) { none } else { @take_answered(at) }
  @turn = Turn { opening, at }
  anothers
}

// Decides whether the caller got into a car that has turned, and returns that car's wait.
fn Landing.end_turn(edit self, is_still_waiting: Bool) -> Wait? {
  Turn { opening, at } = try @turn
  if not is_still_waiting {
    @board(opening)
    if edit @answered is some(it) { it.wait.watch_until(at + press_again_within) }
  }

  @take_answered(at)
}

// A car that opens within 30 seconds of the turn answers the caller. A later one answers nobody.
fn Landing.open_after_turn(edit self, opening: Opening) -> Wait? {
  proved require opening.floor == @floor and opening.direction == @direction
  proved require @turn is not none

  before_turn = @end_turn(@has_just_turned(opening.at))
  @answer(opening)
  before_turn
}

// The wait that has been answered, if no record before `now` has ended it.
pub fn Landing.provisional_wait(self, now: Moment) -> Wait? {
  // **Getting in.** Whoever got into a car that turned isn't waiting, and no press is dropped.
  claim if @has_got_in(now) { @is_wait_of_rider(result) and @unanswered_call(now) is none }
  claim if not @has_got_in(now) {
    result?.call == @answered?.wait.call
      and result?.opening == @answered?.wait.opening
      and @unanswered_call(now) == @waiting
  }

  if @turn is none { return @answered?.wait }
  var landing = copy self
  landing.end_turn(@has_just_turned(now))
}

pub fn Landing.unanswered_call(self, now: Moment) -> Call? {
  if @turn is none or @has_just_turned(now) { @waiting } else { none }
}
