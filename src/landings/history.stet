// What a landing remembers from one wait to the next. Most of it is for noticing that a call may
// have begun with a press that was lost, so that it's watched for gaps from earlier.
part of landings

// A call was taken back at once. A record that's missing since `watched_from` could show that its
// press was an extra one, of a wait that the next press carries on.
data Slip { at: Moment, watched_from: Moment }

data History {
  // When the last car had opened that left with room, and left no other open.
  emptied_at: Moment = Moment.epoch(),
  // When a full car last closed here, even if it answered no call.
  full_car_seen_at: Moment? = none,
  full_closings: Map<Name, Moment> = Map(),  // When each car last did, if its opening was known.
  stray_cancel_at: Moment? = none,           // When a CANCEL last found no call here.
  slip: Slip? = none,                        // The last, unless a car has opened since.
}

fn History.has_just_seen_full_car(self, now: Moment) -> Bool {
  @full_car_seen_at is some(seen_at) and now - seen_at <= press_again_within
}

fn History.has_just_seen_stray_cancel(self, now: Moment) -> Bool {
  @stray_cancel_at is some(seen_at) and now - seen_at <= press_again_within
}

// A press that seems to begin a wait is an extra one if the first was lost. That's suspected if the
// button was lit, a car is open, a full one has just left or a CANCEL has just found no call, and
// then the wait may date from any time since the landing was last emptied.
fn History.earliest_start(self, at: Moment, is_lit_or_open: Bool) -> Moment {
  looks_extra = is_lit_or_open or @has_just_seen_full_car(at) or @has_just_seen_stray_cancel(at)
  from = if looks_extra { @emptied_at } else { at }
  slip = @slip else return from
  if at - slip.at <= press_again_within { min(from, slip.watched_from) } else { from }
}

// The wait's opening is a reopening if its car had only just closed full on the same caller.
fn History.reopening_for(self, wait: Wait) -> Reopening? {
  closed_at = try @full_closings.get(wait.opening.car)
  if closed_at < wait.call.pressed_at or wait.opening.at - closed_at > press_again_within {
    return none
  }

  Reopening { left_at: @full_car_seen_at else closed_at, has_answered: true }
}
