// Reads a landing that an earlier release saved, which kept all of its state in one flat record.
part of landings

pub Landing is Bytes {
  version = 2

  fn upgrade(take old: LandingV1) -> Landing {
    Landing {
      floor: old.floor,
      direction: old.direction,
      waiting: old.waiting,
      causes_when_relit: old.causes_when_relit,
      answered: old.gather_answered(),
      turn: old.turn,
      history: History {
        emptied_at: old.emptied_at,
        full_car_seen_at: old.full_car_seen_at,
        full_closings: old.full_closings,
        stray_cancel_at: old.stray_cancel_at,
        slip: old.slip,
      },
    }
  }
}

fn LandingV1.gather_answered(self) -> Answered? {
  wait = try @answered
  stage: Stage = if @left_full_at is some(at) {
    :left_full(Leaving { at, has_lost_car: @has_lost_car })
  } else if @reopening is some(reopening) {
    :reopened(reopening)
  } else {
    :open
  }

  // Its causes counted the answering car's leaving even before that car had left.
  counted_ahead = if @left_full_at is none { 1 } else { 0 }
  Answered {
    wait,
    outlook: Outlook {
      so_far: @causes_so_far.map(it => recounted(it, -counted_ahead))
        else recounted(wait.call.causes, 1 - counted_ahead),
      at_press: @causes_when_relit.map(it => recounted(it, -counted_ahead)),
      at_fallback: @fallback.map(it => recounted(it.causes, -1)),
    },
    stage,
    last_full_car: match @last_full_car {
      :answering => :answering
      :later(car) => :other(car)
      :later_and_reopened => none
    },
    fallback: @fallback.map(it => Fallback { opening: it.opening, lit_at: it.lit_at }),
    second: @second.map(it => SecondWait {
      wait: it.wait,
      outlook: Outlook {
        so_far: recounted(it.causes_so_far, -1),
        at_press: it.causes_when_relit.map(causes => recounted(causes, -1)),
        at_fallback: it.fallback_causes.map(causes => recounted(causes, -1)),
      },
    }),
    is_overtaken: @is_overtaken,
  }
}

fn recounted(causes: Causes, change: Int) -> Causes {
  Causes { ..causes, left_behind: causes.left_behind + change }
}

fn can_recount(causes: Causes?) -> Bool {
  causes is not some(it) or Int.min_value() < it.left_behind < Int.max_value()
}

type LastFullCar = answering | later(Name) | later_and_reopened

data FallbackV1 { opening: Opening, lit_at: Moment, causes: Causes }

data SecondWaitV1 {
  wait: Wait,
  causes_so_far: Causes,
  causes_when_relit: Causes? = none,
  fallback_causes: Causes? = none,
}

type LandingV1 {
  floor: Floor,
  direction: Direction,
  waiting: Call? = none,
  answered: Wait? = none,
  left_full_at: Moment? = none,
  last_full_car: LastFullCar = :answering,
  reopening: Reopening? = none,
  has_lost_car: Bool = false,
  fallback: FallbackV1? = none,
  second: SecondWaitV1? = none,
  is_overtaken: Bool = false,
  turn: Turn? = none,
  emptied_at: Moment = Moment.epoch(),
  full_car_seen_at: Moment? = none,
  full_closings: Map<Name, Moment> = Map(),
  stray_cancel_at: Moment? = none,
  slip: Slip? = none,
  causes_so_far: Causes? = none,
  causes_when_relit: Causes? = none,
}
  claim if @left_full_at is not none { @answered is not none }
  claim if @left_full_at is some(left_at) and @answered is some(wait) {
    wait.watched_until >= left_at + 30s
  }
  claim if @left_full_at is some(left_at) and @waiting is some(call) {
    call.pressed_at - left_at > 30s
  }
  claim if @answered is some(wait) {
    wait.call.floor == @floor and wait.call.direction == @direction
  }
  claim if @waiting is some(call) { call.floor == @floor and call.direction == @direction }
  claim if @fallback is some(it) {
    it.opening.floor == @floor and it.opening.direction == @direction
  }
  claim if @fallback is not none or @is_overtaken { @answered is not none }
  claim @fallback is none or @left_full_at is none
  claim if @second is some(it) {
    @fallback is not none and it.wait.call.floor == @floor and it.wait.call.direction == @direction
  }
  claim if @turn is some(it) {
    it.opening.floor == @floor
      and it.opening.direction == @direction
      and @waiting is some(call)
      and call.lit_at == call.pressed_at
  }
  // Only this claim is new, so that the upgrade can't overflow. It's true of all that were saved,
  // since each record moved a count by one at most.
  claim can_recount(@answered?.call.causes)
    and can_recount(@causes_so_far)
    and can_recount(@causes_when_relit)
    and can_recount(@fallback?.causes)
    and can_recount(@second?.causes_so_far)
    and can_recount(@second?.causes_when_relit)
    and can_recount(@second?.fallback_causes)

pub LandingV1 is Bytes { removed = ["last_pressed_at"] }
