// A button that's put out with no car. Its call is taken back at once, or canceled 30 seconds
// later.
part of landings

// A button was put out with no car, when its call had these causes. It may be a slip if that was
// just after the call's first press. Earlier releases said so after any press, or never.
pub data Cancellation { at: Moment, causes: Causes, may_be_slip: Bool = false }

pub Cancellation is Bytes { may_be_slip as "follows_press" }

// Until then, a press or an opening lets the wait go on.
pub fn Cancellation.is_final(self, now: Moment) -> Bool { now - @at > press_again_within }

// Returns none if putting the button out now can't end a call. `open_cars` stand open here.
pub fn Landing.see_cancel(edit self, at: Moment, open_cars: [OpenCar]) -> Cancellation? {
  if @waiting is none or @turn is not none { @history.stray_cancel_at = at }
  call = try @waiting
  if @turn is not none or open_cars.any(car => not car.is_silent) { return none }
  Cancellation { at, causes: call.causes, may_be_slip: call.is_just_made(at) }
}

// Ends the call at once, if a CANCEL that counts has come just after its first press. After an
// extra press that would let pressing again restart a wait, so the CANCEL keeps its 30 seconds.
// While an earlier wait is kept, a first press may yet turn out to be an extra one.
pub fn Landing.take_back(edit self, at: Moment) -> CanceledCall? {
  proved require @turn is none

  // **Taken back.** The call is given out as it stands, and watched no longer.
  claim if old @waiting is some(call) and at - call.pressed_at <= 3s and old @answered is none {
    result == CanceledCall { call, watched_until: at, is_taken_back: true } and @held().is_empty()
  } else {
    result is none and self == old self
  }

  call = try @waiting
  if not call.is_just_made(at) or @answered is not none { return none }
  @waiting = none
  @history.slip = Slip {
    at,
    watched_from: min(call.watched_from, call.pressed_at - press_again_within),
  }

  CanceledCall { call, watched_until: at, is_taken_back: true }
}

// Nobody has pressed and no car has opened since the cancellation, so the call is over. So is any
// wait before it, which was only kept for a car that has been lost or has gone silent.
pub fn Landing.cancel(edit self, cancellation: Cancellation, now: Moment) -> List<Ending> {
  // **Canceled calls.** The call is given out once, after any wait before it, and nothing is kept.
  claim if old @turn is none and old @waiting is some(call) {
    @held().is_empty() and result.last() is some(:canceled(it)) and it.call.group() == call.group()
  } else {
    self == old self and result.is_empty()
  }

  claim carries_over((old self).held(), groups_of(result) + @held())
  claim every ending in result {
    ending.call().floor == @floor and ending.call().direction == @direction and match ending {
      :answered(wait) => (old self).may_give_out(wait, now)
      :canceled(it) => it.watched_until == cancellation.at + 30s
        and it.is_taken_back
          == (cancellation.may_be_slip and cancellation.at - it.call.pressed_at <= 3s)
    }
  }

  // A car that seemed to be switched off may have taken the caller after all.
  if @turn is not none { return [] }
  call = @waiting.take() else return []

  // Since the CANCEL, a car that left full may have shown that its press was an extra one.
  canceled = CanceledCall {
    call: Call { ..call, causes: cancellation.causes },
    watched_until: cancellation.at + press_again_within,
    is_taken_back: cancellation.may_be_slip and call.is_just_made(cancellation.at),
  }

  earlier = @take_answered(now) else return [:canceled(canceled)]
  [:answered(earlier), :canceled(canceled)]
}
