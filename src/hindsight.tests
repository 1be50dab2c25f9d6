// Works out the waits, and what the cars did during them, by looking back over all of the records.
// It shares no code with the tower, which has to follow them one at a time. None may be missing.
import ./causes { Causes, Hold }
import ./findings { Finding }
import ./landings { Wait }
import ./outages { Outage }
import ./records { Direction, Floor, Name, Record }

// A car stood open at one floor, showing one direction. `opened` and `ended` are records' indexes.
data Stop {
  car: Name,
  floor: Floor,
  direction: Direction?,
  opened: Int,
  ended: Int,
  left_full: Bool,
}

fn stops_in(log: [Record]) -> List<Stop> {
  var stops = List<Stop>()
  for opened, record in log {
    :open(floor, direction) = record.event else continue
    car = record.controller
    steps = log[opened + 1..].find_where(
      next => next.controller == car and next.event is not :beat | :cancel(_, _)
    )
    ended = opened + 1 + (steps else panic("every car closes in the end"))
    left_full = log[ended].event is :close(_, load) and load >= 80
    stops.push(Stop { car, floor, direction, opened, ended, left_full })
  }

  stops
}

// ## Outages

pub fn outages_in(log: [Record]) -> List<Outage> {
  var outages = List<Outage>()
  for i, record in log {
    if record.event is not :out { continue }
    car = record.controller
    if outages.any(it => it.car == car and (not it.is_over or record.at < it.until)) { continue }
    back = log[i..].first_where(
      next => next.controller == car
        and next.event is :beat | :pass(_, _, _) | :open(_, _) | :close(_, _)
    )
    until = back?.at else log[log.size - 1].at
    outages.push(Outage { car, from: record.at, until, is_over: back is not none })
  }

  outages
}

// Whether a car was out at any time from the first press to the call's end.
pub fn is_short(pressed_at: Moment, ended_at: Moment, outages: [Outage]) -> Bool {
  outages.any(outage => outage.from < ended_at and pressed_at < outage.until)
}

fn times_out_during(wait: Wait, outages: [Outage]) -> List<(Name, Duration)> {
  cars = Set.of(outages.map(outage => outage.car)).keys().sorted()
  cars.filter_map(car => {
    var length = 0s
    for outage in outages.filter(it => it.car == car) {
      length += max(
        0s,
        min(outage.until, wait.answered_at()) - max(outage.from, wait.call.pressed_at),
      )
    }

    if length > 0s { (car, length) } else { none }
  })
}

// ## Causes

// What the car was doing just before, if it has only changed its direction with its doors open.
fn Stop.turned_from(self, stops: [Stop]) -> Stop? {
  stops.first_where(other => other.ended == @opened and other.floor == @floor)
}

// From this time until the stop ends, its doors hold up a call at this floor and in this direction.
fn Stop.held_from(self, call: (Floor, Direction?), log: [Record], stops: [Stop]) -> Moment {
  var first = copy self, open_for_call_until = Moment.epoch()
  while first.turned_from(stops) is some(earlier) and earlier.direction is not none {
    if (earlier.floor, earlier.direction) == call {
      open_for_call_until = max(open_for_call_until, log[earlier.ended].at)
    }

    first = earlier
  }

  max(log[first.opened].at + 20s, open_for_call_until)
}

// Returns the indexes of the records at which the wait began and ended.
fn span_of(wait: Wait, log: [Record]) -> (Int, Int) {
  (floor, direction) = (wait.call.floor, wait.call.direction)
  first = log.find_where(
    record => record.at == wait.call.pressed_at
      and record.event is :press(at, way, _)
      and at == floor
      and way == direction
  )
  last = log.find_where(
    record => record.at == wait.answered_at() and match record.event {
      :press(at, way, _) => at == floor and way == direction
      :open(_, _) => record.controller == wait.opening.car
      else => false
    }
  )

  (first else panic("a wait begins with a press"), last else panic("a record ends it"))
}

// Every cause but outages, held doors and being left behind.
fn causes_during(wait: Wait, log: [Record], stops: [Stop]) -> Causes {
  (floor, direction) = (wait.call.floor, wait.call.direction)
  (first, last) = span_of(wait, log)
  var causes = Causes {}
  for record in log[first..last] {
    match record.event {
      :pass(at, way, _) if at == floor and way != direction => causes.went_other_way += 1
      :pass(at, _, load) if at == floor and load >= 80 => causes.passed_full += 1
      :pass(at, _, _) if at == floor => causes.passed_with_room += 1
      :open(at, some(way)) if at == floor and way != direction => causes.went_other_way += 1
      else => {}
    }
  }

  stops_elsewhere = stops.count(
    stop => stop.floor != floor and first <= stop.opened < last and stop.turned_from(stops) is none
  )
  Causes { ..causes, stops_elsewhere }
}

fn holds_during(wait: Wait, log: [Record], stops: [Stop]) -> List<Hold> {
  call: (Floor, Direction?) = (wait.call.floor, wait.call.direction)
  (first, last) = span_of(wait, log)
  stops
    .filter(stop => stop.opened < last and first < stop.ended)
    .filter(stop => stop.direction is not none and (stop.floor, stop.direction) != call)
    .map(stop => {
      from = max(stop.held_from(call, log, stops), log[first].at)
      Hold { car: stop.car, floor: stop.floor, length: log[min(stop.ended, last)].at - from }
    })
    .filter(hold => hold.length > 0s)
}

// Whether the same car opened again within 30 seconds, with no press since `earlier` opened, and
// nothing from another car since it closed.
fn Stop.reopens(self, earlier: Stop, here: [Stop], log: [Record]) -> Bool {
  @car == earlier.car
    and earlier.ended < @opened
    and log[@opened].at <= log[earlier.ended].at + 30s
    and not log[earlier.opened..@opened].any(
      record => record.event is :press(floor, way, _) and floor == @floor and way == @direction
    )
    and not here.any(
      other => earlier.ended < other.opened < @opened or earlier.ended < other.ended < @opened
    )
}

pub fn expect_true_causes(waits: [Wait], log: [Record]) {
  (stops, outages) = (stops_in(log), outages_in(log))
  for wait in waits {
    (found, truth) = (wait.call.causes, causes_during(wait, log, stops))
    expect Causes { ..found, absences: [], left_behind: 0, longest_hold: none } == truth
    expect found.times_out(wait.answered_at()) == times_out_during(wait, outages)
    expect (wait.call.service() is :short)
      == is_short(wait.call.pressed_at, wait.answered_at(), outages)

    // Of two holds that are as long, either will do.
    holds = holds_during(wait, log, stops)
    expect found.longest_hold?.length == holds.map(hold => hold.length).max()
    if found.longest_hold is some(hold) { expect holds.has(hold) }

    // A full car that opened and went during the wait left the caller behind. One that opened again
    // straight away, or that was still open when the wait ended, may have.
    (first, last) = span_of(wait, log)
    here =
      stops.filter(stop => stop.floor == wait.call.floor and stop.direction == wait.call.direction)
    full = here.filter(
      stop => stop.left_full and first < last and first < stop.ended and stop.opened < last
    )
    gone = full.count(
      stop => stop.ended < last
        and not here.any(
          next => next.car == stop.car
            and stop.ended < next.opened
            and log[next.opened].at <= log[stop.ended].at + 30s
        )
    )
    repeats = full.count(stop => full.any(earlier => stop.reopens(earlier, here, log)))
    expect gone <= found.left_behind <= full.size - repeats
  }
}

// ## The waits to go down from floor 12

// A visit ends when its car closes, or when it turns, which is to turn round, go idle or go out of
// service.
data Visit { car: Name, opened_at: Moment, ended_at: Moment, left_full: Bool, turned: Bool }

fn visits_in(log: [Record]) -> List<Visit> {
  stops_in(log).filter(stop => stop.floor == 12 and stop.direction == :down).map(stop => Visit {
    car: stop.car,
    opened_at: log[stop.opened].at,
    ended_at: log[stop.ended].at,
    left_full: stop.left_full,
    turned: log[stop.ended].event is :open(_, _) | :out,
  })
}

// Whether the next press or opening after this visit came within 30 seconds, or was a lit press.
fn Visit.is_followed_up(self, log: [Record]) -> Bool {
  next = log.first_where(
    record => record.at > @ended_at
      and record.event is :press(12, :down, _) | :open(12, some(:down))
  ) else return false
  next.at <= @ended_at + 30s or next.event is :press(_, _, true)
}

fn presses_in(log: [Record]) -> List<Moment> {
  log.filter(record => record.event is :press(12, :down, _)).map(record => record.at)
}

pub data Account { pressed_at: Moment, length: Duration, car: Name, presses: Int, left_behind: Int }

pub data Dropped { pressed_at: Moment, watched_until: Moment, presses: Int, is_taken_back: Bool }

// The first CANCEL between these times that found the caller waiting with no car open, and that
// came within 3 seconds of the first press, or that nothing followed for 30 seconds.
fn cancel_between(pressed_at: Moment, until: Moment, visits: [Visit], log: [Record]) -> Moment? {
  presses = presses_in(log)
  cancels = log.filter(record => record.event == :cancel(12, :down)).map(record => record.at)
  cancels.first_where(at => {
    if at < pressed_at or at > until { return false }
    lit_at = presses.last_where(press => press < at) else panic("the call has been pressed")
    has_got_in =
      visits.any(visit => visit.turned and visit.opened_at < pressed_at and lit_at < visit.ended_at)

    final_at = if at <= pressed_at + 3s { at } else { at + 30s }
    not has_got_in
      and not visits.any(visit => visit.opened_at < at < visit.ended_at)
      and not visits.any(visit => lit_at < visit.opened_at <= final_at)
      and not presses.any(press => at < press <= final_at)
  })
}

// The answered waits, and the calls that were canceled or taken back, for cars that take turns.
pub fn accounts_in(log: [Record]) -> (List<Account>, List<Dropped>) {
  (visits, presses) = (visits_in(log), presses_in(log))
  var accounts = List<Account>(), dropped = List<Dropped>(), done_at = Moment.epoch()
  for pressed_at in presses {
    if pressed_at < done_at { continue }
    ahead = visits.filter(visit => visit.ended_at > pressed_at)
    (missed, lit_at) = follow_caller(pressed_at, ahead, log)
    until = ahead.get(missed)?.opened_at else log[log.size - 1].at
    if cancel_between(pressed_at, until, visits, log) is some(canceled_at) {
      count = presses.count(at => pressed_at <= at < canceled_at)
      is_taken_back = canceled_at <= pressed_at + 3s
      watched_until = if is_taken_back { canceled_at } else { canceled_at + 30s }
      dropped.push(Dropped { pressed_at, watched_until, presses: count, is_taken_back })
      done_at = canceled_at
      continue
    }

    taken = ahead.get(missed) else break
    done_at = if taken.turned and taken.is_followed_up(log) {
      taken.opened_at
    } else {
      taken.ended_at
    }

    if taken.return_with_rider(ahead[..missed], ahead[missed + 1..], log) is some(visit) {
      done_at = visit.ended_at
    }

    accounts.push(Account {
      pressed_at,
      length: max(taken.opened_at, lit_at) - pressed_at,
      car: taken.car,
      presses: presses.count(at => pressed_at <= at < done_at),
      left_behind: ahead[..missed].count(visit => visit.left_full),
    })
  }

  (accounts, dropped)
}

// Whether the press at this time was marked lit, and no car has been open since a full one closed.
fn is_lit_after_full_car(at: Moment, visits: [Visit], log: [Record]) -> Bool {
  last =
    visits.filter(visit => visit.opened_at < at).max_by(visit => visit.ended_at) else return false
  last.left_full
    and last.ended_at < at
    and log.any(record => record.at == at and record.event == :press(12, :down, true))
}

// When the 30 seconds for pressing again begin, if this visit may have left the caller behind. A
// full car that opens again within them, and then turns, takes nobody and adds no time.
fn Visit.last_full_closing(self, earlier: [Visit]) -> Moment? {
  if @left_full { return @ended_at }
  full = earlier.filter(visit => visit.left_full)
  is_back = full.any(visit => visit.car == @car and @opened_at <= visit.ended_at + 30s)
  if @turned and is_back { full.last()?.ended_at } else { none }
}

// The same car's later visit, if the wait that it answered could still have gone on when it opened,
// and whoever pressed next got into it as it turned. Theirs are extra presses of that wait.
fn Visit.return_with_rider(self, earlier: [Visit], later: [Visit], log: [Record]) -> Visit? {
  var deadline = (try @last_full_closing(earlier)) + 30s
  again = try presses_in(log).first_where(at => at > @opened_at)
  for next in later.filter(next => next.opened_at < again) {
    if next.opened_at > deadline or not (next.left_full or next.turned) { return none }
    has_got_in = again < next.ended_at and next.turned and not next.is_followed_up(log)
    if has_got_in and next.car == @car { return next }
    if next.left_full { deadline = next.ended_at + 30s }
  }

  none
}

// Returns how many of the visits didn't take the caller, and when they last lit the button.
fn follow_caller(pressed_at: Moment, visits: [Visit], log: [Record]) -> (Int, Moment) {
  presses = presses_in(log)
  var lit_at = pressed_at
  for index, visit in visits {
    // A press at a car that then turned goes on if it carried on a wait, or was followed up.
    if visit.turned and lit_at > visit.opened_at {
      if lit_at > pressed_at or visit.is_followed_up(log) { continue }
    }

    left_at = visit.last_full_closing(visits[..index]) else return (index, lit_at)
    if lit_at > visit.opened_at { continue }
    again = presses.first_where(at => at > visit.opened_at) else return (index, lit_at)

    // Each later car that opened before that press has to have come in time, and mustn't have
    // taken the caller away.
    var deadline = left_at + 30s
    for next in visits[index + 1..].filter(next => next.opened_at < again) {
      has_taken = not next.left_full and not next.turned and next.ended_at < again
      if next.opened_at > deadline or has_taken { return (index, lit_at) }
      if next.left_full { deadline = next.ended_at + 30s }
    }

    if again > deadline and not is_lit_after_full_car(again, visits, log) { return (index, lit_at) }
    lit_at = again
  }

  (visits.size, lit_at)
}

// The presses that must not begin a wait, however the cars overlap: since the press before, only
// full cars have come, and the landing has never been without one for over 30 seconds, unless
// that was after the last of them and the button was still lit.
pub fn presses_after_only_full_cars(log: [Record]) -> List<Moment> {
  (visits, presses) = (visits_in(log), presses_in(log))
  presses.filter(at => {
    before = presses.last_where(other => other < at) else return false
    since = visits.filter(visit => visit.ended_at > before and visit.opened_at < at)
    came = since.filter(visit => visit.opened_at > before)
    if came.is_empty() or since.any(visit => not visit.left_full) { return false }

    var moments = came[1..].map(visit => visit.opened_at)
    if not is_lit_after_full_car(at, visits, log) { moments.push(at) }
    moments.all(moment => {
      came.any(visit => visit.opened_at < moment <= visit.ended_at + 30s)
    })
  })
}

// The presses of people who got in, however the cars overlap: they pressed at an open car, none
// other came, it turned while it was the only one open, and nothing followed that up.
pub fn presses_before_getting_in(log: [Record]) -> List<Moment> {
  visits = visits_in(log)
  presses_in(log).filter(
    at => visits.any(
      visit => visit.turned
        and visit.opened_at < at < visit.ended_at
        and not visits.any(other => at < other.opened_at < visit.ended_at)
        and not visits.any(other => other.opened_at < visit.ended_at < other.ended_at)
        and not visit.is_followed_up(log)
    )
  )
}

pub data Boarding { pressed_at: Moment, car: Name, closed_at: Moment }

// The presses at an open car that then closed with room, before any other car had left but a full
// one that was open at the press too.
pub fn presses_at_a_car_with_room(log: [Record]) -> List<Boarding> {
  visits = visits_in(log)
  presses_in(log).filter_map(at => {
    leaving = visits.filter(it => at < it.ended_at and not (it.left_full and it.opened_at < at))
    first = try leaving.min_by(visit => visit.ended_at)
    if first.opened_at > at or first.turned { return none }
    Boarding { pressed_at: at, car: first.car, closed_at: first.ended_at }
  })
}

// ## Missing records

pub data Gap { from: Moment, until: Moment }

// Whether the last of a controller's records is an OUT, or follows one with nothing between them
// but presses and cancellations, and no number out of turn.
pub fn ends_with_out(own: [Record]) -> Bool {
  last = own.last() else return false
  if last.event is not :press(_, _, _) | :cancel(_, _) { return last.event is :out }
  own.get(own.size - 2)?.number == last.number - 1 and ends_with_out(own[..own.size - 1])
}

// The gaps before a controller's records, of which `own` are those that arrived. One lasts until a
// closing, if that's the first record after it, leaving aside beats, presses and cancellations.
pub fn gaps_before(own: [Record]) -> List<Gap> {
  var gaps = List<Gap>()
  for i, record in own {
    if i > 0 and record.number == own[i - 1].number + 1 { continue }
    if record.number == 1 and ends_with_out(own[..i]) { continue }
    next = own[i..].first_where(it => it.event is not :beat | :press(_, _, _) | :cancel(_, _))
      else record
    gaps.push(Gap {
      from: own.get(i - 1)?.at else Moment.epoch(),
      until: if next.event is :close(_, _) { next.at } else { record.at },
    })
  }

  gaps
}

// ## Missing records, for the waits to go down from floor 12

// `log` has every record, and `lost` those of them that never arrived.
pub data Losses { log: List<Record>, lost: List<Record> }

// When a car last left with room before this time, with no other known to be open.
fn Losses.last_emptied(self, before: Moment) -> Moment {
  visits = visits_in(@log)
  emptying = visits.filter(visit => {
    at = visit.ended_at
    at < before
      and not visit.left_full
      and @log.any(record => record.at == at and record.event is :close(_, _))
      and visits.count(other => other.opened_at < at < other.ended_at) == @unseen_at(at).size
  })

  emptying.map(visit => visit.ended_at).max() else Moment.epoch()
}

// The cars that stood open at this time, though a lost record hid that from the server.
fn Losses.unseen_at(self, at: Moment) -> List<Visit> {
  visits_in(@log).filter(
    visit => visit.opened_at < at < visit.ended_at
      and @lost.any(record => record.controller == visit.car and visit.opened_at <= record.at <= at)
  )
}

// The time from which NOTES.md sets this wait aside for a gap.
pub fn Losses.start_of_watch(self, wait: Wait) -> Moment {
  (pressed_at, visits) = (wait.call.pressed_at, visits_in(@log))
  unseen = @unseen_at(pressed_at)
  was_lit = @log.any(record => record.at == pressed_at and record.event == :press(12, :down, true))
  follows_a_car = visits.any(
    visit => visit.opened_at < pressed_at
      and (pressed_at < visit.ended_at or (visit.left_full and pressed_at <= visit.ended_at + 30s))
      and not unseen.has(visit)
  )

  var from = pressed_at - 30s
  if was_lit or follows_a_car { from = min(from, @last_emptied(pressed_at)) }

  // An unseen car shows that it was open by closing, if it does that before the wait is over.
  for visit in unseen {
    has_closed = @log.any(record => record.at == visit.ended_at and record.event is :close(_, _))
    if has_closed and visit.ended_at < @end_of_visit(wait) {
      from = min(from, @last_emptied(visit.ended_at))
    }
  }

  from
}

// When the wait's car left, unless the wait was over before that. It is once another car has left
// with room and a later press has been answered, or if a car with room has followed a full one.
pub fn Losses.end_of_visit(self, wait: Wait) -> Moment {
  (visits, presses) = (visits_in(@log), presses_in(@log))
  own = visits.first_where(visit => visit.opened_at == wait.opening.at) else panic("a car answered")
  (full, with_room) = (
    visits.filter(visit => visit.left_full).map(visit => visit.ended_at),
    visits.filter(visit => not visit.left_full).map(visit => visit.ended_at),
  )
  answers = visits.map(visit => visit.opened_at) + with_room

  var ends: List<Moment?> = [next_of(answers, next_of(presses, next_of(with_room, own.opened_at)))]
  if wait.call.causes.left_behind > 0 {
    ends.push(next_of(with_room, next_of(full, own.opened_at)))
  }

  min(own.ended_at, ends.filter_map(end => end).min() else own.ended_at)
}

fn next_of(times: [Moment], after: Moment?) -> Moment? {
  from = try after
  times.filter(at => at > from).min()
}

// Whether the wait's car, or one that followed it, was never heard from after it had left. The
// server still takes it to be open, so the wait isn't over.
pub fn Losses.hides_the_end_of(self, wait: Wait) -> Bool {
  visits_in(@log).any(
    visit => visit.ended_at >= wait.answered_at()
      and visit.opened_at <= wait.watched_until
      and @log.all(
        record => record.controller != visit.car or record.at < visit.ended_at or @lost.has(record)
      )
  )
}

// Whether a lost record hid an open car that then turned, or whose closing was lost too. That's
// when README.md says that a counted wait may be wrong.
pub fn Losses.can_hide_from(self, wait: Wait) -> Bool {
  pressed_at = wait.call.pressed_at
  [@last_emptied(pressed_at), pressed_at].any(
    at => @unseen_at(at).any(
      visit => visit.turned
        or @lost.any(record => record.at == visit.ended_at and record.event is :close(_, _))
    )
  )
}

// How many presses README.md lets this wait be counted without. If its car turned, and an opening
// was lost between that and a lit press, they're the ones at the open car that no other answered.
pub fn Losses.missable_presses(self, wait: Wait) -> Int {
  (visits, end) = (visits_in(@log), wait.watched_until)
  own = visits.first_where(it => it.car == wait.opening.car and it.turned and it.ended_at == end)
    else return 0
  next = @next_lit_press(end) else return 0
  if not @lost.any(it => it.event == :open(12, :down) and end < it.at < next.at) { return 0 }

  with_room = visits.filter(visit => not visit.left_full and not visit.turned)
  answers = visits.map(visit => visit.opened_at) + with_room.map(visit => visit.ended_at)
  presses_in(@log)
    .count(at => own.opened_at < at < end and not answers.any(answer => at < answer < end))
}

// The first press after this time, if it's marked lit.
fn Losses.next_lit_press(self, after: Moment) -> Record? {
  press = try @log.first_where(it => it.at > after and it.event is :press(_, _, _))
  if press.event is :press(_, _, true) { press } else { none }
}

// ## Missing records, among outages and cancellations

// Whether README.md says that these losses can make this call wrong, though it's counted, in more
// than its missable presses.
pub fn Losses.can_mislead(self, finding: Finding) -> Bool {
  pressed_at = finding.call().pressed_at
  from = min(pressed_at - 30s, @last_emptied(pressed_at))
  if @hides_a_car(from, pressed_at) or @hides_a_loss_after(from) { return true }

  :ended(judged) = finding else return false
  :answered(wait) = judged.ending else return false
  @hides_the_end_of(wait)
    or (@next_lit_press(wait.watched_until) is some(press) and @lost.has(press))
}

// Whether a lost record hid a car that stood open in this time, on any floor, and that then turned,
// went out of service or lost its closing.
fn Losses.hides_a_car(self, from: Moment, until: Moment) -> Bool {
  stops_in(@log).any(stop => {
    (opening, ending) = (@log[stop.opened], @log[stop.ended])
    ending.at >= from
      and (ending.event is not :close(_, _) or @lost.has(ending))
      and @lost.any(
        it => it.controller == stop.car and opening.at <= it.at <= min(ending.at, until)
      )
  })
}

// Whether a record was lost after an OUT, with only a restart or nothing to follow it. An OUT
// that's only repeated says nothing new.
fn Losses.hides_a_loss_after(self, from: Moment) -> Bool {
  @lost.any(record => {
    arrived = @log.filter(it => it.controller == record.controller and not @lost.has(it))
    later = arrived.first_where(it => it.at >= record.at)
    record.event is not :out
      and ends_with_out(arrived.filter(it => it.at < record.at))
      and (later is not some(next) or (next.number == 1 and next.at >= from))
  })
}
