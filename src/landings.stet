// One button on one floor, and the rules for when its wait begins and ends. Only this module can
// make or change a Call or a Wait.
part landings/calls, landings/answered, landings/turns, landings/cancellations, landings/history
part landings/terms, landings/upgrade

import bytes { Bytes }
import ./causes { Absence, Causes }
import ./ledger { Group, carries_over }
import ./records { Direction, Floor, Name }

// A press this soon after a full car has closed its doors, or an open one has turned, or the button
// has been put out, is from someone who's still waiting.
const press_again_within = 30s

// A button that's put out this soon after a call's first press was put out by whoever pressed it.
const take_back_within = 3s

// A car's doors opened. The direction is the one that it showed, or none if it was idle.
pub data Opening { car: Name, floor: Floor, direction: Direction?, at: Moment }

// A car whose doors stand open for this landing, as far as its records go.
pub data OpenCar { name: Name, opened_at: Moment, last_heard_at: Moment, is_silent: Bool }

pub type Landing {
  pub readonly floor: Floor,
  pub readonly direction: Direction,
  pub readonly waiting: Call? = none,
  // If that call has carried on a wait after a full car, its causes at the press that did so.
  causes_when_relit: Causes? = none,
  pub readonly answered: Answered? = none,  // An earlier wait, which may yet go on.
  // Whoever is waiting got into this car, unless the next press or opening shows otherwise.
  pub readonly turn: Turn? = none,
  history: History = History {},
}
  // A press in the 30 seconds carries on the wait at once. A later one, at a car that's still open,
  // is kept apart until that car's closing shows whether it left the caller behind too.
  claim if @answered?.stage is some(:left_full(leaving)) and @waiting is some(call) {
    call.pressed_at - leaving.at > 30s
  }
  claim if @answered is some(it) {
    it.wait.call.floor == @floor and it.wait.call.direction == @direction
  }
  claim if @waiting is some(call) { call.floor == @floor and call.direction == @direction }
  claim if @turn is some(it) {
    it.opening.floor == @floor
      and it.opening.direction == @direction
      and @waiting is some(call)
      and call.lit_at == call.pressed_at
  }

pub fn Landing.new(floor: Floor, direction: Direction) -> Landing { Landing { floor, direction } }

pub fn Landing.is_served_by(self, opening: Opening) -> Bool {
  opening.floor == @floor and opening.direction == @direction
}

pub fn Landing.left_full_at(self) -> Moment? { @answered?.left_full_at() }

// Lets `note` add to the causes of each wait that may be going on here, given its first press.
pub fn Landing.explain(edit self, note: fn(edit Causes, Moment)) {
  claim @waits_like(old self)
  claim @answered?.wait == (old @answered)?.wait  // What follows its answer isn't a wait's cause.

  if edit @waiting is some(call) { note(edit call.causes, call.pressed_at) }
  if edit @answered is some(it) { it.explain(note) }
}

fn Landing.has_just_been_left(self, now: Moment) -> Bool {
  @left_full_at() is some(left_at) and now - left_at <= press_again_within
}

fn Landing.has_had_no_car(self, open_cars: [OpenCar]) -> Bool {
  @answered is some(it) and it.has_had_no_car(open_cars)
}

// A car that may have been open for this landing is closing. Whoever pressed meanwhile, or presses
// just after it has left full, may have been waiting since a press that was lost. A call that was
// first pressed before the car opened is no such press. `opened_at` is none if that's unknown.
pub fn Landing.see_closing(edit self, opened_at: Moment?, at: Moment, is_full: Bool) {
  claim @held() == (old self).held()
  claim @waiting?.pressed_at == (old @waiting)?.pressed_at

  if edit @waiting is some(call) and (opened_at else call.pressed_at) <= call.pressed_at {
    call.watched_from = min(call.watched_from, @history.emptied_at)
  }

  // The press didn't know of this car, and another may have answered it since.
  if opened_at is none and @turn is none and edit @answered is some(it) {
    it.wait.call.watched_from = min(it.wait.call.watched_from, @history.emptied_at)
  }

  if is_full { @history.full_car_seen_at = at }
}

// Lets the answered wait go on, with the presses of whoever its car left behind.
fn Landing.resume(edit self, again: Call) {
  answered = @answered.take() else return
  @turn = none
  @waiting = answered.resumed(again)
  @causes_when_relit = answered.outlook.at_press
}

// The wait of someone who pressed while these doors were open, and got in. It ended at that press.
fn Landing.walked_in(self, call: Call, opening: Opening) -> Wait {
  proved require opening.floor == call.floor and opening.direction == call.direction

  causes = if call.lit_at == call.pressed_at {
    Causes {}
  } else {
    @causes_when_relit else call.causes
  }

  Wait(Call { ..call, causes }, opening)
}

// Whoever is waiting pressed while these doors were open, and got in.
fn Landing.board(edit self, opening: Opening) {
  proved require opening.floor == @floor and opening.direction == @direction

  @turn = none
  latecomer = @waiting.take() else return
  if edit @answered is some(it) {
    it.wait.call.presses += latecomer.presses
  } else {
    @answered = Answered(@walked_in(latecomer, opening))
  }
}

// This and the methods for the other events return the waits that have become final.
pub fn Landing.press(
  edit self,
  at: Moment,
  was_lit: Bool,
  open_cars: [OpenCar],
  cars_out: [Name],
) -> Wait? {
  // **Extra presses.** A press never restarts a wait, even one whose full car has just left, or
  // has left the button lit. It's a new call if the last caller got into a car that turned, which a
  // lit button shows they didn't.
  claim if (old self).has_got_in(at) and not was_lit {
    @waiting?.pressed_at == at and (old self).is_wait_of_rider(result)
  } else if old @waiting is some(call) {
    @waiting?.pressed_at == call.pressed_at and (result is none or old @turn is not none)
  } else if (old self).left_full_at() is some(left_at)
      and (at - left_at <= 30s or (was_lit and (old self).has_had_no_car(open_cars))) {
    @waiting?.pressed_at == (old @answered)?.wait.call.pressed_at and result is none
  } else {
    @waiting?.pressed_at == at
  }

  // **Counted once.** The press is counted, and each wait is either given out or kept.
  claim carries_over(
    (old self).held() + [Group { first_at: at, presses: 1 }],
    group_of(result) + @held(),
  )
  claim if result is some(wait) { (old self).may_give_out(wait, at) }

  // A call that begins while a car is out has short service, and any other begins with full.
  claim if (old self).held().is_empty() and @waiting is some(call) {
    (call.service() is :full) == cars_out.is_empty()
  }

  // **Missing records.** A first press just after a CANCEL that found no call is watched as a lit
  // one is, and one just after a slip from as early as that was.
  claim if (old self).held().is_empty() and @waiting is some(call) {
    (if was_lit or (old @history.stray_cancel_at is some(seen_at) and at - seen_at <= 30s) {
      call.watched_from <= @history.emptied_at
    })
      and if old @history.slip is some(slip) and at - slip.at <= 30s {
        call.watched_from <= slip.watched_from
      }
  }

  // While a car is open, it may yet leave full, so the wait before this press is kept.
  claim if not open_cars.is_empty()
      and old @waiting is none
      and (old @answered)?.wait is some(wait) {
    result is none and (@answered?.wait.call else @waiting)?.pressed_at == wait.call.pressed_at
  }

  before_turn = @end_turn(was_lit or @has_just_turned(at))
  if edit @waiting is some(call) {
    call.presses += 1
    return before_turn
  }

  watched_from = min(at, @history.earliest_start(at, was_lit or not open_cars.is_empty()))
  call = Call {
    floor: @floor,
    direction: @direction,
    pressed_at: at,
    lit_at: at,
    watched_from,
    causes: Causes { absences: cars_out.map(car => Absence { car, since: at }) },
    was_car_out: not cars_out.is_empty(),
  }

  if edit @answered is some(it) { it.see_press() }
  if @has_just_been_left(at) or (was_lit and @has_had_no_car(open_cars)) {
    @resume(call)
    return none
  }

  @watch_open_cars(open_cars)
  earlier = if @left_full_at() is none or not open_cars.is_empty() {
    none
  } else {
    @take_answered(at)
  }

  @waiting = call
  before_turn else earlier
}

// `open_cars` are the others that stand open here.
pub fn Landing.open(edit self, opening: Opening, open_cars: [OpenCar]) -> Wait? {
  // Every opening that can answer the call does, and no other changes anything.
  claim if opening.floor == @floor and opening.direction == @direction {
    @waiting is none
      and if (old self).has_got_in(opening.at) {
        @answered is none and (old self).is_wait_of_rider(result)
      } else if old @waiting is some(call) {
        @latest_answer() == opening
          and (@answered?.wait.call == call
            or (((old self).left_full_at() is not none or @fallback() is not none)
              and result is none
              and @answered?.wait.call.pressed_at == (old @answered)?.wait.call.pressed_at))
      }
  } else {
    self == old self and result is none
  }

  claim carries_over((old self).held(), group_of(result) + @held())
  claim if result is some(wait) {
    (old self).may_give_out(wait, opening.at) and (old self).remembers(wait.opening)
  }

  claim every other: Opening {
    if @remembers(other) { (old self).remembers(other) or other == opening }
  }

  // No car ends a wait by opening while someone who was left behind may still press again.
  claim if (old self).left_full_at() is some(left_at)
      and opening.at - left_at <= 30s
      and old @waiting is none {
    result is none
      and @answered?.wait.call == (old @answered)?.wait.call
      and (@left_full_at() else @reopening()?.left_at) == left_at
  }

  // The first press at the answering car that another opens for has a wait ready, in case it turns.
  claim if (old self).is_served_by(opening)
      and (old self).may_yet_be_left_behind(open_cars)
      and (old self).fallback() is none
      and old @waiting is some(call) {
    @second_wait()?.call == call and @second_wait()?.opening == opening
  }

  // The only wait here is kept, by this car or as it was, if the caller may still be waiting. This
  // makes the tower's proof of the same much steadier.
  spec goes_on = if old @waiting is none {
    (old self).left_full_at() is not some(left_at) or opening.at - left_at <= 30s
  } else {
    old @answered is none or (old self).may_yet_be_left_behind(open_cars)
  }

  claim if (old self).is_served_by(opening) and old @turn is none and goes_on {
    result is none
      and @turn is none
      and @is_overtaken() == (old self).is_overtaken()
      and @answered?.wait.call.pressed_at
        == ((old @answered)?.wait.call.pressed_at else (old @waiting)?.pressed_at)
      and if @left_full_at() is not none {
        @answered?.stage == (old @answered)?.stage
      } else if @answered is some(it) and it.wait.opening.car != opening.car {
        (old self).left_full_at() is none and (old @answered)?.wait.opening == it.wait.opening
      }
  }

  if not @is_served_by(opening) { return none }
  @history.slip = none
  if @turn is not none { return @open_after_turn(opening) }
  if @waiting is none { return @open_for_nobody(opening, open_cars) }
  if not @may_yet_be_left_behind(open_cars) { return @open_for_call(opening, open_cars) }
  @answer_extra_press(opening, open_cars, has_walked_in: false)
  none
}

// With nobody waiting, this may be a full car that's opening again. If it's too late for that, the
// wait that a full car left behind is over, unless a car that followed it may yet leave full too.
fn Landing.open_for_nobody(edit self, opening: Opening, open_cars: [OpenCar]) -> Wait? {
  if @may_be_opening_again(opening.at) {
    if edit @answered is some(it) { it.see_opening_again(opening.car, open_cars) }
    return none
  }

  if @left_full_at() is none { return none }
  @watch_open_cars(open_cars)
  if @is_full_car_followed(open_cars) { none } else { @take_answered(opening.at) }
}

// The 30 seconds run from the wait's last full car, or from any if its own hasn't left.
fn Landing.may_be_opening_again(self, now: Moment) -> Bool {
  if @left_full_at() is none {
    @history.has_just_seen_full_car(now)
  } else {
    @has_just_been_left(now)
  }
}

// Any earlier wait is over, unless a car that followed its full one may yet leave full too. A press
// that has to be answered before that's known carries on that wait, rather than risk restarting it.
fn Landing.open_for_call(edit self, opening: Opening, open_cars: [OpenCar]) -> Wait? {
  proved require opening.floor == @floor and opening.direction == @direction

  @watch_open_cars(open_cars)
  if @is_full_car_followed(open_cars) and @waiting is some(again) { @resume(again) }
  earlier = @take_answered(opening.at)
  @answer(opening)
  earlier
}

// Whether the answering car has left full, and one that opened no sooner than it is still open.
fn Landing.is_full_car_followed(self, open_cars: [OpenCar]) -> Bool {
  @left_full_at() is not none and is_any_open_since(open_cars, @answered?.wait.opening.at)
}

fn Landing.answer(edit self, opening: Opening) {
  proved require opening.floor == @floor and opening.direction == @direction
  proved require @answered is none and @turn is none

  call = @waiting.take() else return
  var answered = Answered(Wait(call, opening))
  answered.note_reopening(@history)
  @answered = answered
}

// Whether a press is the answered wait's own, as its car is still open and may leave full. A car
// that stands there while others come and go isn't let to swallow all of their waits.
fn Landing.may_yet_be_left_behind(self, open_cars: [OpenCar]) -> Bool {
  @left_full_at() is none
    and @turn is none
    and @answered?.is_overtaken != true
    and open_cars.any(car => @is_answered_by(car.name) and not car.is_silent)
}

// Any press that's waiting is an extra one of the answered wait's, and this opening answers it.
fn Landing.answer_extra_press(
  edit self,
  opening: Opening,
  open_cars: [OpenCar],
  has_walked_in: Bool,
) {
  proved require opening.floor == @floor and opening.direction == @direction
  proved require @left_full_at() is none and @turn is none

  edit answered = @answered else return
  again = @waiting.take() else return
  answered.see_extra_press_answered(again, opening, open_cars, has_walked_in)
}

fn is_any_open_since(open_cars: [OpenCar], since: Moment?) -> Bool {
  since is some(from) and open_cars.any(car => car.opened_at >= from and not car.is_silent)
}

fn is_still_open(opening: Opening?, open_cars: [OpenCar]) -> Bool {
  opening is some(it) and open_cars.any(car => car.name == it.car and car.opened_at == it.at)
}

// After a full car has left, the wait also depends on how each other car here leaves.
fn Landing.watch_other_car(edit self, until: Moment) {
  if @left_full_at() is not none and edit @answered is some(it) { it.wait.watch_until(until) }
}

// The record after an open car's last may be its closing.
fn Landing.watch_open_cars(edit self, open_cars: [OpenCar]) {
  if open_cars.map(car => car.last_heard_at).max() is some(at) { @watch_other_car(at) }
}

// The car that made this opening has closed its doors, with room to spare. Whoever pressed while
// they were open has walked in. `open_cars` are the others that stand open here.
pub fn Landing.close(
  edit self,
  opening: Opening,
  at: Moment,
  open_cars: [OpenCar],
) -> List<Ending> {
  // A press while the doors were open doesn't restart the wait that they answered.
  claim if result.first() is some(:answered(wait)) {
    wait.call.pressed_at == ((old @answered)?.wait.call.pressed_at else (old @waiting)?.pressed_at)
  }

  claim carries_over((old self).held(), groups_of(result) + @held())
  claim every ending in result {
    ending is :answered(wait) and wait.watched_until >= at and (old self).may_give_out(wait, at)
  }

  // **Getting in.** A wait that began at this car takes no time, and is over, if the car that has
  // opened for it since is still open.
  spec began_here = (old @answered)?.wait is some(wait)
    and (old self).left_full_at() is none
    and opening.at <= wait.call.pressed_at == wait.call.lit_at
    and opening.at < wait.opening.at
    and any car in open_cars {
      car.name == wait.opening.car and car.opened_at == wait.opening.at
    }

  claim if (old self).is_served_by(opening) and began_here {
    result.first() is some(:answered(wait))
      and wait.opening == opening
      and wait.length() == 0s
      and wait.call.causes == Causes {}
  }

  // The car takes whoever is waiting, and ends the wait that it answered or that a full car left.
  // Only a wait that another car answered may be kept, and it is if nobody has pressed since.
  spec is_anothers = (old @answered)?.wait is some(wait)
    and wait.opening.car != opening.car
    and (old self).left_full_at() is none
    and not began_here
  claim if (old self).is_served_by(opening) {
    @waiting is none
      and (is_anothers or @answered is none)
      and if is_anothers and old @waiting is none { @answered?.wait == (old @answered)?.wait }
  }

  // It makes a wait of its own only if it came too late to carry on the one before.
  claim result.size
    <= if (is_anothers or (old self).left_full_at() is not none) and old @waiting is not none {
      2
    } else {
      1
    }

  // Someone who walks straight in hasn't waited through anything.
  claim if old @answered is none
      and result.first() is some(:answered(wait))
      and wait.length() == 0s {
    wait.call.causes == Causes {}
  }

  // Another floor's car, or one that's going the other way, changes nothing.
  claim if opening.floor != @floor or opening.direction != @direction {
    self == old self and result.is_empty()
  }

  if not @is_served_by(opening) { return [] }
  if open_cars.all(car => car.is_silent) { @history.emptied_at = opening.at }

  // Whoever began their wait at this car has left in it, and not in one that has opened since.
  if @answered?.wait is some(wait)
      and @left_full_at() is none
      and wait.began_at(opening)
      and is_still_open(wait.opening, open_cars) {
    @answered = Answered(@walked_in(wait.call, opening))
  }

  // So has whoever pressed at both this car and the answering one, so they have no second wait.
  if edit @answered is some(it) and it.second?.wait.began_at(opening) == true { it.second = none }

  // The wait that another car answered is kept until that car has left.
  is_overtaking = @left_full_at() is none and not @is_boarding(opening)
  if is_overtaking and (@waiting is none or @may_yet_be_left_behind(open_cars)) {
    @answer_extra_press(opening, open_cars, has_walked_in: true)
    if edit @answered is some(it) { it.is_overtaken = true }
    return []
  }

  // Otherwise that wait is over, and so is one that a full car left behind.
  var ended = List<Ending>()
  @watch_other_car(at)
  if (is_overtaking or @left_full_at() is not none) and @take_answered(at) is some(wait) {
    ended.push(:answered(wait))
  }

  @board(opening)
  if @take_answered(at) is some(wait) { ended.push(:answered(wait)) }
  ended
}

// The car that made this opening has closed its doors, and it's full. Whoever pressed while they
// were open couldn't get in.
pub fn Landing.close_full(edit self, opening: Opening, at: Moment) {
  // This is the car that answered the wait, or one that leaves after that car left full.
  spec is_deciding =
    (old @answered)?.wait.opening.car == opening.car or (old self).left_full_at() is not none
  spec is_here = opening.floor == old @floor and opening.direction == old @direction

  // A full car's leaving ends no call, and one that goes on keeps its first press.
  claim (@waiting is none) == (old @waiting is none)
  claim if old @waiting is some(call) {
    @waiting?.pressed_at
      == if is_here and is_deciding {
        (old @answered)?.wait.call.pressed_at
      } else {
        call.pressed_at
      }
  }

  claim carries_over((old self).held(), @held())

  // If nobody has pressed yet, the answered wait is kept for 30 seconds from now.
  claim if is_here and is_deciding and old @waiting is none {
    @left_full_at() == at
      and @answered?.wait.opening == (old self).latest_answer()
      and if (old self).fallback() is none { @answered?.wait.call == (old @answered)?.wait.call }
  }

  if not @is_served_by(opening) { return }
  @history.full_closings[opening.car] = at
  if @left_full_at() is none and @is_answered_by(opening.car) {
    if edit @answered is some(it) { it.see_own_car_fill() }
  } else {
    @explain((causes, _) => causes.left_behind += 1)
    if edit @answered is some(it) { it.see_other_car_fill(opening, at) }
    if @left_full_at() is none { return }
  }

  if @waiting is some(call) { return @resume(call) }
  edit answered = @answered else return
  answered.fall_back()
  answered.await_press(at)
}

// The car that made this opening is no longer here for it, though no record says that it closed.
pub fn Landing.lose_car(edit self, opening: Opening, at: Moment) -> Wait? {
  claim @waiting == old @waiting
  claim carries_over((old self).held(), group_of(result) + @held())
  claim if result is some(wait) { (old self).may_give_out(wait, at) }

  // It ends a wait just if it's the car that answered, and no full car has left.
  claim (result is not none)
    == ((old self).is_served_by(opening)
      and (old @answered)?.wait.opening.car == opening.car
      and (old self).left_full_at() is none)

  if edit @answered is some(it) and it.left_full_at() is some(left_at) {
    it.stage = :left_full(Leaving { at: left_at, has_lost_car: true })
  }

  @watch_other_car(at)
  if @left_full_at() is none and @is_boarding(opening) { @take_answered(at) } else { none }
}

// If two cars are open here at once, the people get into the one that answered them.
fn Landing.is_boarding(self, opening: Opening) -> Bool {
  @is_served_by(opening) and (@answered is none or @is_answered_by(opening.car))
}

fn Landing.is_answered_by(self, car: Name) -> Bool { @answered?.wait.opening.car == car }

fn Landing.take_answered(edit self, now: Moment) -> Wait? {
  @turn = none
  (try @answered.take()).ended(now)
}
