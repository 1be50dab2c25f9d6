// A wait that a car has answered isn't over until the records show that the caller got in. This is
// all that's kept about it until then.
part of landings

// What the answering car has done since it opened.
pub type Stage = open | left_full(Leaving) | reopened(Reopening)

// `at` is when it closed full, or the last full car after it did. `has_lost_car` says that another
// has been open here since, and has gone without closing.
pub data Leaving { at: Moment, has_lost_car: Bool = false }

// It stands open again after it had closed full, so it takes nobody if it turns. `left_at` is when
// it closed, or the last full car after it did. `has_answered` says that it opened again for a lit
// button.
pub data Reopening { left_at: Moment, has_answered: Bool }

fn Reopening.is_in_time(self, at: Moment) -> Bool { at - @left_at <= press_again_within }

// Which car has closed its doors on the wait.
type FullCar = answering | other(Name)

// Another car's answer to a press that was made while the answering car stood open.
pub data Fallback { opening: Opening, lit_at: Moment }

// The causes that the wait has if it goes on after all, for each place where it could then end.
data Outlook {
  so_far: Causes,
  at_press: Causes? = none,     // At the last press, if that caller walks into an open car.
  at_fallback: Causes? = none,  // When the fallback answered.
}

fn Outlook.new(wait: Wait) -> Outlook { Outlook { so_far: wait.call.causes } }

// The car that opened for the caller has left them behind, even if they had already walked into
// another or been answered by one.
fn Outlook.count_own_car(edit self) {
  @so_far.left_behind += 1
  if edit @at_press is some(causes) { causes.left_behind += 1 }
  if edit @at_fallback is some(causes) { causes.left_behind += 1 }
}

fn Outlook.see_press(edit self) { @at_press = @so_far }

fn Outlook.see_fallback(edit self, has_walked_in: Bool) {
  @at_fallback = if has_walked_in { @at_press else @so_far } else { @so_far }
}

// The wait that a press at the answering car has, if that car turns while a second is open for it.
pub type SecondWait { pub readonly wait: Wait, outlook: Outlook }

pub SecondWait is Bytes

pub type Answered {
  pub readonly wait: Wait,  // As it is if it doesn't go on.
  outlook: Outlook,
  pub readonly stage: Stage = :open,
  // Only this car's leaving is undone if it opens again. It's none if no car's can be.
  last_full_car: FullCar? = :answering,

  // What other cars have done while the answering one stood open.
  pub readonly fallback: Fallback? = none,  // It answers the wait if that one leaves full.
  pub readonly second: SecondWait? = none,  // Its presses are counted in `wait` too.
  pub readonly is_overtaken: Bool = false,  // One has left with room.
}
  claim if @stage is :left_full(leaving) {
    @wait.watched_until >= leaving.at + 30s and @fallback is none
  }
  claim if @fallback is some(it) {
    it.opening.floor == @wait.call.floor
      and it.opening.direction == @wait.call.direction
      and @outlook.at_fallback is not none
  }
  claim if @second is some(it) {
    @fallback is not none
      and it.wait.call.floor == @wait.call.floor
      and it.wait.call.direction == @wait.call.direction
  }

pub Answered is Bytes

fn Answered.new(wait: Wait) -> Answered { Answered { wait, outlook: Outlook(wait) } }

pub fn Answered.left_full_at(self) -> Moment? {
  if @stage is :left_full(leaving) { leaving.at } else { none }
}

pub fn Answered.reopening(self) -> Reopening? {
  if @stage is :reopened(reopening) { reopening } else { none }
}

// Whether no car has been open here since the last full one left. One that was silent by then, and
// still is, doesn't count.
fn Answered.has_had_no_car(self, open_cars: [OpenCar]) -> Bool {
  :left_full(leaving) = @stage else return false
  not leaving.has_lost_car
    and open_cars.all(car => car.is_silent and car.last_heard_at < leaving.at)
}

fn Answered.explain(edit self, note: fn(edit Causes, Moment)) {
  note(edit @outlook.so_far, @wait.call.pressed_at)
  if edit @second is some(it) { note(edit it.outlook.so_far, it.wait.call.pressed_at) }
}

fn Answered.see_press(edit self) {
  @outlook.see_press()
  if edit @second is some(it) { it.outlook.see_press() }
}

// Counts the presses of `again` as the wait's own, and makes the opening that answers them the
// fallback. If the caller walked into that car, it has the wait's causes at the press.
fn Answered.see_extra_press_answered(
  edit self,
  again: Call,
  opening: Opening,
  open_cars: [OpenCar],
  has_walked_in: Bool,
) {
  proved require opening.floor == @wait.call.floor and opening.direction == @wait.call.direction
  proved require again.floor == @wait.call.floor and again.direction == @wait.call.direction
  proved require @stage is not :left_full(_)

  @wait.call.presses += again.presses
  if edit @second is some(it) { it.wait.call.presses += again.presses }
  @last_full_car = :answering                  // After a press, no car's leaving is undone.
  if @fallback?.opening == opening { return }  // It has answered an earlier one.

  // After a full car has opened again, a late press doesn't carry on the wait if that car turns.
  if @stage is :reopened(it)
      and not it.is_in_time(again.pressed_at)
      and not is_still_open(@fallback?.opening, open_cars) {
    @stage = :open
  }

  @fallback = Fallback { opening, lit_at: again.lit_at }
  @outlook.see_fallback(has_walked_in)
  if edit @second is some(it) and is_still_open(it.wait.opening, open_cars) {
    it.outlook.see_fallback(has_walked_in)
  } else if not has_walked_in {
    wait = Wait(again, opening)
    @second = SecondWait { wait, outlook: Outlook(wait) }
  }
}

// The answering car has closed full. If there's a fallback, that's about to take its place.
fn Answered.see_own_car_fill(edit self) {
  proved require @stage is not :left_full(_)

  @outlook.count_own_car()
  @last_full_car = if @fallback is none { :answering } else { :other(@wait.opening.car) }
}

// Any other car has closed full, or the answering one has done so again after it had left.
fn Answered.see_other_car_fill(edit self, opening: Opening, at: Moment) {
  @last_full_car = :other(opening.car)
  if @stage is :reopened(it) and (it.is_in_time(opening.at) or @fallback?.opening == opening) {
    @stage = :reopened(Reopening { ..it, left_at: at })
  }
}

// The last full car may open again before it goes, as when someone has to step out. Then it hasn't
// left anyone behind yet, and it's counted afresh when it does.
fn Answered.see_opening_again(edit self, car: Name, open_cars: [OpenCar]) {
  if @last_full_car == :other(car) {
    @last_full_car = none
  } else if @last_full_car == :answering and @wait.opening.car == car {
    left_at = @left_full_at() else return
    if is_any_open_since(open_cars, left_at) { return }
    @stage = :reopened(Reopening { left_at, has_answered: false })
  } else {
    return
  }

  @explain((causes, _) => causes.left_behind -= 1)
}

// The answering car has turned after opening again, so it takes nobody. Its full closing counts
// now, unless that was counted at the press that it opened again for.
fn Answered.see_reopened_car_turn(edit self, reopening: Reopening, at: Moment) {
  @stage = :open
  if not reopening.has_answered {
    @outlook.count_own_car()
  } else if @last_full_car == :answering {
    @last_full_car = none
  }

  @fall_back()
  @wait.watch_until(at)
  if @last_full_car == :other(@wait.opening.car) { @last_full_car = :answering }
}

// The answering car has left the caller behind, so the wait goes on to any other that has answered
// a press meanwhile.
fn Answered.fall_back(edit self) {
  Fallback { opening, lit_at } = @fallback.take() else return
  causes = @outlook.at_fallback.take() else panic("a fallback has its causes")
  @second = none
  @wait = Wait(Call { ..@wait.call, lit_at: max(@wait.call.lit_at, lit_at), causes }, opening)
}

// Starts the 30 seconds in which whoever was left behind may press again.
fn Answered.await_press(edit self, left_at: Moment) {
  proved require @fallback is none

  @wait.watch_until(left_at + press_again_within)
  @stage = :left_full(Leaving { at: left_at })
}

// The answering car may have closed full on the same caller just before it opened.
fn Answered.note_reopening(edit self, history: History) {
  proved require @stage is :open

  if history.reopening_for(@wait) is some(reopening) { @stage = :reopened(reopening) }
}

// The call as it goes on, with the presses of whoever was left behind.
fn Answered.resumed(self, again: Call) -> Call {
  Call {
    ..@wait.call,
    lit_at: max(@wait.call.lit_at, again.lit_at),
    presses: @wait.call.presses + again.presses,
    causes: @outlook.so_far,
  }
}

// Once its car has left full, a wait is watched only for the next press and the other cars.
fn Answered.ended(take self, now: Moment) -> Wait {
  is_watched = @stage is not :left_full(_)
  var wait = take @wait
  if is_watched { wait.watch_until(now) }
  wait
}
