// The stored data. A record is kept for a few days, so that those which were delayed can take their
// places around it. Then it's settled: the saved tower takes it, and only the waits are kept.
import server/saved_state
import server/store
import ./findings { Finding, Judged, JudgedCancellation, JudgedWait, Row, spans, start_of_watch }
import ./landings { CanceledCall, Ending, Wait }
import ./outages { Outage }
import ./records { Event, Name, Number, Record, Status, status_in }
import ./runs { Mark, Run, Stretch }
import ./ties
import ./tower { Button, Tower, keeps_presses }

const max_clock_lead = 1m  // How far a controller's clock may be ahead of the server's.

const unsettled_for = 72h
const max_recent_records = 1_000_000

// More than a datagram holds, so that settling keeps up. Any with the last one's time go with it.
const max_settled_at_once = 10_000

type RecordKey = (Moment, Name, Number)

data RecordIndexes { moves: store.Index<Name> }

RecordIndexes is store.Indexes<RecordKey, Event> {
  fn add_keys(edit self, key: RecordKey, event: Event) {
    if event.is_move() { @moves.add(key.1) }
  }
}

// The tower as it stood after the last settled record.
data Settled {
  tower: Tower,
  through: Moment,
  // Earlier releases kept no first moves. This is none if one of those settled every record.
  moves_kept_after: Moment? = none,
}

pub type State {
  // The records, in the order that they happened, which needn't be the order that they came in.
  recent: store.Table<RecordKey, Event, store.InMemory, RecordIndexes> = store.Table(),

  // Which records have arrived. Each run is under its controller and its first record.
  runs: store.Table<(Name, Mark), Run, store.OnDisk> = store.Table(),

  // Each run's first move, once that has been settled, and whether it was a closing.
  first_moves: store.Table<(Name, Mark), Bool, store.OnDisk> = store.Table(),

  // This has one row at most. As a plain field, it would be copied for every datagram.
  settled: store.Table<Int, Settled> = store.Table(max_rows: 1),

  // The settled waits, by first press, and then by the order in which they were settled.
  waits: store.Table<(Moment, Int), JudgedWait, store.OnDisk> = store.Table(),

  // The settled calls that were canceled, likewise.
  canceled: store.Table<(Moment, Int), JudgedCancellation, store.OnDisk> = store.Table(),

  // The outages whose end has been settled, by that end and then by the same order.
  outages: store.Table<(Moment, Int), Outage, store.OnDisk> = store.Table(),
}

pub State is store.Tables

pub fn State.new() -> State { State {} }

pub State is saved_state.Stored {
  fn rules(before: State, after: State, edit tx: saved_state.Tx) {
    waits_are_fixed = after.waits.all_old_rows(before.waits, _ => false)
    kept_waits = tx.keeps_rule("a settled wait is never changed or removed", waits_are_fixed)
    proved require kept_waits

    tx.guard_rule(
      "a settled cancellation or outage is never changed or removed",
      after.canceled.all_old_rows(before.canceled, _ => false)
        and after.outages.all_old_rows(before.outages, _ => false),
    )

    was_through = before.settled.read(0, settled => settled.through)
    through = after.settled.read(0, settled => settled.through)
    are_records_kept = after.recent.all_changes(before.recent, (key, old_event, new_event) => {
      if old_event is none {
        was_through is not some(at) or key.0 > at
      } else {
        new_event is none and through is some(at) and key.0 <= at
      }
    })

    tx.guard_rule(
      "settling never goes back",
      was_through is not some(at) or through is some(now) and at <= now,
    )
    tx.guard_rule(
      "a record is only removed once it's settled, and can't come back",
      are_records_kept,
    )
  }
}

pub const database = saved_state.Database<State>.new()

// ## Records

// What became of a record. The controller is told the case's name.
pub type Receipt =
  | saved
  | duplicate  // It had been saved already.
  | malformed
  | unknown   // Its controller isn't one of the tower's.
  | future    // Its time is ahead of the server's clock.
  | late      // The waits around its time have been settled.
  | conflict  // It falls among its controller's other records, and no restart explains that.

// Takes a datagram's lines, each of which is none if it can't be read.
pub fn State.add_all(
  edit self,
  lines: [Record?],
  controllers: [Name],
  now: Moment,
) -> List<Receipt> {
  // **Acknowledged records.** Each line has its own receipt, which is still true after the others.
  claim result.size == lines.size
  claim every i, receipt in result { @bears_out(receipt, lines[i]) }

  var receipts = List<Receipt>()
  for line in lines {
    receipts.push(if line is some(record) { @add(record, controllers, now) } else { :malformed })
  }

  receipts
}

spec fn State.bears_out(self, receipt: Receipt, line: Record?) -> Bool {
  record = line else return receipt is :malformed
  match receipt {
    :saved | :duplicate =>
      @recent.row((record.at, record.controller, record.number)) == record.event
    :malformed => false
    :unknown | :future | :late | :conflict => true
  }
}

pub fn State.add(edit self, record: Record, controllers: [Name], now: Moment) -> Receipt {
  // **Acknowledged records.** The receipt is true, and no other record is touched.
  spec place = (record.at, record.controller, record.number)
  claim if result is :saved | :duplicate { @recent.row(place) == record.event }
  claim @recent.differs_only_at(old @recent, place)
  claim identical(@waits, old @waits) and identical(@settled, old @settled)

  // A record is only refused for the reason that its receipt gives. The claim on a conflict is
  // looser than the rule, and says that one that's newer than all its controller's others is taken.
  claim match result {
    :saved | :duplicate => true
    :malformed => false
    :unknown => not controllers.has(record.controller)
    :future => record.at > now + 1m
    :late => @settled.row(0) is some(settled) and record.at <= settled.through
    :conflict =>
      (old self).has_run_reaching(record.controller, Mark { at: record.at, number: record.number })
  }

  // **Counted once.** A record is only taken if it isn't here, and can't have been settled.
  claim if result is :saved {
    (old @recent).row(place) is none
      and controllers.has(record.controller)
      and (@settled.row(0) is not some(settled) or record.at > settled.through)
  } else {
    identical(@recent, old @recent) and identical(@runs, old @runs)
  }

  claim every button: Button {
    @presses(button)
      == (old self).presses(button)
        + if result is :saved { presses_in(record.event, button) } else { 0 }
  }

  if not controllers.has(record.controller) { return :unknown }
  if record.at > now + max_clock_lead { return :future }

  key = (record.at, record.controller, record.number)
  if @recent.get(key) == record.event { return :duplicate }
  if @settled.read(0, settled => record.at <= settled.through) == true { return :late }

  mark = Mark { at: record.at, number: record.number }
  var earlier = @run_begun_by(record.controller, mark)
  if earlier is some(run) and mark <= run.last {
    if not @part_at_restart(record.controller, run, mark) { return :conflict }
    earlier = @run_begun_by(record.controller, mark)
  }

  @add_to_runs(record.controller, mark, status_in(record.event), earlier)
  @recent.insert(key, record.event)
  :saved
}

// A run may join two starts of its controller, if their numbers happened to meet. A record that
// falls inside it with one of the run's own numbers shows that, and parts it there. Returns false
// for any other record, or if the one before it has been settled.
fn State.part_at_restart(edit self, controller: Name, run: Run, mark: Mark) -> Bool {
  claim result or identical(self, old self)

  // No run covers any more than it did.
  claim every key: (Name, Mark) {
    if @runs.row(key) is some(part) and (old @runs).row(key) != part {
      key.0 == controller and run.first <= part.first and part.last <= run.last
    }
  }

  key = (mark.at, controller, mark.number)
  if mark.number > run.last.number or @recent.has(key) { return false }
  before = first_mark(@recent.all().before(key).reversed(), controller) else return false
  after = first_mark(@recent.all().after(key), controller) else panic("the run ends later")
  statuses =
    (@last_status(controller, run.first, before), @last_status(controller, after, run.last))
  (earlier, later) = run.parted(before, after, statuses) else panic("both records are in the run")
  @runs.put((controller, earlier.first), earlier)
  @runs.put((controller, later.first), later)
  true
}

fn first_mark(take rows: store.Iter<RecordKey, Event>, controller: Name) -> Mark? {
  for row in take rows {
    (at, name, number) = row.key()
    if name == controller { return Mark { at, number } }
  }

  none
}

// What a controller last said in its records from `first` to `last`, which hasn't been settled.
fn State.last_status(self, controller: Name, first: Mark, last: Mark) -> Status? {
  rows = @recent.all().from((first.at, controller, first.number))
  for row in rows.through((last.at, controller, last.number)).reversed() {
    if row.key().1 == controller and status_in(row.value()) is some(status) { return status }
  }

  was_out = @settled.read(0, it => first.at <= it.through and it.tower.is_out(controller)) == true
  if was_out { :out_of_service } else { none }
}

// Joins a record to the runs on either side of it, of which `before` is the earlier.
fn State.add_to_runs(edit self, controller: Name, mark: Mark, status: Status?, before: Run?) {
  proved require if before is some(run) { @has_run(controller, run) }

  // No run reaches over a missing number, or takes in another controller's records.
  claim every key: (Name, Mark) {
    if @runs.row(key) is some(run) and (old @runs).row(key) != run {
      key.0 == controller and (old self).can_join(controller, run, mark)
    }
  }

  var run = Run(mark, status)
  if before is some(earlier) and earlier.joined_to(run) is some(joined) { run = joined }

  if @run_begun_after(controller, mark) is some(later) and run.joined_to(later) is some(joined) {
    @runs.remove((controller, later.first))
    run = joined
  }

  @runs.put((controller, run.first), run)
}

spec fn State.has_run(self, controller: Name, run: Run) -> Bool {
  any first: Mark { @runs.row((controller, first)) == run }
}

// One of the controller's runs ends at this record or later.
spec fn State.has_run_reaching(self, controller: Name, mark: Mark) -> Bool {
  any first: Mark {
    @runs.row((controller, first)) is some(run) and mark <= run.last
  }
}

// The run is this record, and any runs of its controller's that have the numbers next to it.
spec fn State.can_join(self, controller: Name, run: Run, mark: Mark) -> Bool {
  (run.first == mark or any earlier: Run {
    @has_run(controller, earlier)
      and earlier.first == run.first
      and earlier.last.number + 1 == mark.number
  })
    and (run.last == mark or any later: Run {
      @has_run(controller, later)
        and later.last == run.last
        and later.first.number == mark.number + 1
    })
}

// Runs of one controller's, with outages between them.
spec data Chain { runs: List<Run> }

// Each run but the last ends with its car out of service, and each but the first begins with number
// 1. The stretch lies in them, and has no end only if the last ends with its car out too.
spec fn State.is_stretch_of(self, controller: Name, chain: Chain, stretch: Stretch) -> Bool {
  runs = chain.runs
  if runs.is_empty() { return false }
  latest = runs[runs.size - 1]
  (every run in runs { @has_run(controller, run) })
    and (every i in 1..runs.size {
      runs[i - 1].status == :out_of_service and runs[i].first.number == 1
    })
    and runs[0].first.at <= stretch.from
    and if stretch.until is some(end) {
      end == latest.last.at
    } else {
      latest.status == :out_of_service
    }
}

spec fn State.has_stretch(self, controller: Name, stretch: Stretch) -> Bool {
  any chain: Chain { @is_stretch_of(controller, chain, stretch) }
}

// Each of these controllers has one stretch that reaches from before `from` until after `until`.
pub spec fn State.has_no_gap(self, controllers: [Name], from: Moment, until: Moment) -> Bool {
  every controller in controllers {
    any stretch: Stretch {
      @has_stretch(controller, stretch) and spans(stretch, from, until)
    }
  }
}

// **Missing records.** The call is set aside, or no controller has a gap while it's watched.
pub spec fn State.vouches_for(self, judged: Judged, controllers: [Name]) -> Bool {
  not judged.is_complete
    or @has_no_gap(controllers, start_of_watch(judged.ending.call()), judged.ending.watched_until())
}

pub fn State.runs_of(self, controller: Name) -> List<Run> { @runs.all().under(controller).values() }

// Returns the last of a controller's runs to begin at or before `mark`.
fn State.run_begun_by(self, controller: Name, mark: Mark) -> Run? {
  claim if result is some(run) { @has_run(controller, run) }

  var earlier = @runs.all().under(controller).through((controller, mark)).reversed()
  earlier.next()?.value()
}

fn State.run_begun_after(self, controller: Name, mark: Mark) -> Run? {
  claim if result is some(run) { @has_run(controller, run) }

  var later = @runs.all().under(controller).after((controller, mark))
  later.next()?.value()
}

// ## Gaps that may hide an open car

data Move { mark: Mark, is_closing: Bool }

// Where each run's gap ends, under the run's key, so that it's looked up once for many waits.
type GapEnds = Map<(Name, Mark), Mark>

// Where the gap before this run ends. If the car's first move after it is a closing, its doors may
// have been open all along, so the gap lasts until then.
fn State.end_of_gap(self, car: Name, run: Run) -> Mark {
  var earlier = @runs.all().under(car).before((car, run.first)).reversed()
  if earlier.next() is some(row) and row.value().is_excused_before(run) { return run.first }
  move = @first_move_from(car, run.first) else return run.first

  // The closing may be in a later run, but then this one has to be known to have had no move.
  is_first = move.mark <= run.last or run.first.at > @moves_kept_after()
  if move.is_closing and is_first { move.mark } else { run.first }
}

// `from` is where one of the car's runs begins.
fn State.first_move_from(self, car: Name, from: Mark) -> Move? {
  var settled = @first_moves.all().under(car).from((car, from))
  if settled.next() is some(row) { return Move { mark: row.key().1, is_closing: row.value() } }

  var recent = @recent.all_with_key(it => it.moves, car).from((from.at, car, from.number))
  row = try recent.next()
  (at, _, number) = row.key()

  // An earlier release may have settled this closing's opening.
  has_opened = @settled.read(0, it => from.at <= it.through and it.tower.is_open(car)) == true
  Move { mark: Mark { at, number }, is_closing: row.value() is :close(_, _) and not has_opened }
}

fn State.moves_kept_after(self) -> Moment {
  @settled.read(0, settled => settled.moves_kept_after else settled.through) else Moment.epoch()
}

// Saves the first move of each run that has a move among these records, before they're settled.
fn State.keep_first_moves(edit self, oldest: [(RecordKey, Event)]) {
  var kept_through = Map<Name, Mark>()
  for ((at, car, number), event) in oldest {
    mark = Mark { at, number }
    if not event.is_move() or (kept_through.get(car) is some(last) and mark <= last) { continue }
    run = @run_begun_by(car, mark) else panic("every record is in a run")
    move = @first_move_from(car, run.first) else panic("this record is a move")
    @first_moves.put((car, move.mark), move.is_closing)
    kept_through[car] = run.last
  }
}

// ## Outages

// Saves the outages that these records end, before the settled tower takes them.
fn State.keep_outages(edit self, records: [Record]) {
  var ongoing = @settled_tower().outages
  for record in records {
    outage = ongoing.follow(record) else continue
    @outages.insert((outage.until, @outages.size()), outage)
  }
}

// The outages that overlap the time from `from` to just before `until`.
pub fn State.outages_in(self, from: Moment, until: Moment) -> List<Outage> {
  now = @newest_record_at() else return []
  var found = @outages.all().from(from).values(), ongoing = @settled_tower().outages
  for row in @recent.all() {
    if ongoing.follow(record_of(row.key(), row.value())) is some(outage) { found.push(outage) }
  }

  (found + ongoing.so_far(now)).filter(outage => outage.overlaps(from, until))
}

// ## Waits

spec fn presses_in(event: Event, button: Button) -> Int {
  if event is :press(floor, direction, _) and (floor, direction) == button { 1 } else { 0 }
}

spec fn State.recent_presses(self, button: Button) -> Int {
  @recent.sum(event => presses_in(event, button))
}

spec fn State.settled_presses(self, button: Button) -> Int {
  @waits.sum(judged => judged.wait.call.presses_at(button))
    + @canceled.sum(judged => judged.canceled.call.presses_at(button))
}

// Each press that has been saved is in a settled call, in the settled tower or in a recent record.
pub spec fn State.presses(self, button: Button) -> Int {
  @settled_presses(button) + @settled_tower().presses(button, []) + @recent_presses(button)
}

spec fn presses_among(records: [Record], button: Button) -> Int {
  records.sum(record => presses_in(record.event, button))
}

fn record_of(key: RecordKey, event: Event) -> Record {
  Record { at: key.0, controller: key.1, number: key.2, event }
}

// Records that have the same time have to be taken together.
fn take_records(edit tower: Tower, records: [Record], edit ended: List<Ending>) {
  claim every button: Button {
    tower.presses(button, ended)
      == (old tower).presses(button, old ended) + presses_among(records, button)
  }

  in_order = ties.in_order(records)
  for done, record in in_order {
    invariant every button: Button {
      tower.presses(button, ended)
        == (old tower).presses(button, old ended) + presses_among(in_order[..done], button)
    }

    take_record(edit tower, record, edit ended)
  }

  prove every button: Button {
    presses_among(in_order, button) == presses_among(records, button)
  } by {
    permutation_sum(
      in_order.map(ties.unnumbered),
      records.map(ties.unnumbered),
      record => presses_in(record.event, button),
    )
  }
}

fn take_record(edit tower: Tower, record: Record, edit ended: List<Ending>) {
  claim every button: Button {
    tower.presses(button, ended)
      == (old tower).presses(button, old ended) + presses_in(record.event, button)
  }

  tower.apply(record, edit ended)
  prove every button: Button {
    tower.presses(button, ended)
      == (old tower).presses(button, old ended) + presses_in(record.event, button)
  } by {
    keeps_presses(button, old tower, tower, record, old ended, ended)
  }
}

fn State.settled_tower(self) -> Tower { @settled.get(0)?.tower else Tower() }

pub fn State.newest_record_at(self) -> Moment? {
  var newest_first = @recent.all().reversed()
  if newest_first.next() is some(row) {
    row.key().0
  } else {
    @settled.read(0, settled => settled.through)
  }
}

// Settles the records that are old enough, an hour's worth at a time. Their age is measured from
// the newest record and not by the clock, so that a backlog is still taken after the server was
// down.
pub fn State.settle(
  edit self,
  controllers: [Name],
  max_recent: Int = max_recent_records,
  at_once: Int = max_settled_at_once,
) {
  claim every button: Button { @presses(button) == (old self).presses(button) }
  claim every key: (Moment, Int) {
    if (old @waits).row(key) is some(judged) { @waits.row(key) == judged }
  }

  newest = @newest_record_at() else return
  old_enough = @recent.all().before(newest.round_down(1h) - unsettled_for)
  due = if @recent.size() > max_recent { @recent.all() } else { old_enough }
  (through, _, _) = due.limit(at_once).keys().last() else return
  @settle_records(@recent.all().through(through).to_list(), controllers)
}

fn State.settle_records(edit self, oldest: [(RecordKey, Event)], controllers: [Name]) {
  proved require every row in oldest { @recent.row(row.0) == row.1 }
  proved require every j in 0..oldest.size {
    every i in 0..j { oldest[i].0 != oldest[j].0 }
  }

  claim every button: Button { @presses(button) == (old self).presses(button) }
  claim every key: (Moment, Int) {
    if (old @waits).row(key) is some(judged) { @waits.row(key) == judged }
  }

  claim every key: (Moment, Int) {
    if @waits.row(key) is some(row) and (old @waits).row(key) is none {
      @vouches_for(Row.answered(row).into_judged(), controllers)
    }
  }

  claim every key: (Moment, Int) {
    if @canceled.row(key) is some(row) and (old @canceled).row(key) is none {
      @vouches_for(Row.canceled(row).into_judged(), controllers)
    }
  }

  (last_key, _) = oldest.last() else return
  @keep_first_moves(oldest)
  var records = List<Record>()
  for done, (key, event) in oldest {
    invariant every i in done..oldest.size { @recent.row(oldest[i].0) == oldest[i].1 }
    invariant every button: Button {
      presses_among(records, button) + @recent_presses(button) == (old self).recent_presses(button)
    }

    records.push(record_of(key, event))
    @recent.remove(key)
  }

  @keep_outages(records)
  var tower = @settled_tower(), ended = List<Ending>()
  take_records(edit tower, records, edit ended)
  @settled.put(0, Settled { tower, through: last_key.0, moves_kept_after: @moves_kept_after() })
  var gap_ends = GapEnds()
  for done, ending in ended {
    invariant every button: Button {
      @settled_presses(button)
        == (old self).settled_presses(button)
          + ended[..done].sum(it => it.call().presses_at(button))
    }

    pressed_at = ending.call().pressed_at
    match @judge(ending, controllers, edit gap_ends).into_row() {
      :answered(row) => @waits.insert((pressed_at, @waits.size()), row)
      :canceled(row) => @canceled.insert((pressed_at, @canceled.size()), row)
    }
  }
}

// Calls `visit` for each call that was first pressed at or after `from`, and before `until`.
pub fn State.each_finding(
  self,
  controllers: [Name],
  from: Moment,
  until: Moment,
  visit: fn(Finding),
) {
  for row in @waits.all().from(from).before(until) {
    visit(:ended(Row.answered(row.value()).into_judged()))
  }

  for row in @canceled.all().from(from).before(until) {
    visit(:ended(Row.canceled(row.value()).into_judged()))
  }

  @each_unsettled(controllers, from, until, visit)
}

fn State.each_unsettled(
  self,
  controllers: [Name],
  from: Moment,
  until: Moment,
  visit: fn(Finding),
) {
  claim before report(finding, _) { @is_sound(finding, controllers) }

  var tower = @settled_tower(), ended = List<Ending>(), tied = List<Record>()
  for row in @recent.all() {
    record = record_of(row.key(), row.value())
    if tied.last()?.at != record.at { take_records(edit tower, replace(edit tied, []), edit ended) }
    tied.push(record)
  }

  take_records(edit tower, tied, edit ended)

  now = @newest_record_at() else return
  var gap_ends = GapEnds()
  ended.append(tower.provisional_waits(now).map(wait => Ending.answered(wait)))
  for ending in take ended {
    if from <= ending.call().pressed_at < until {
      report(:ended(@judge(ending, controllers, edit gap_ends)), visit)
    }
  }

  for call in tower.unanswered_calls(now) {
    if from <= call.pressed_at < until {
      stretches = @stretches(controllers, start_of_watch(call), now, edit gap_ends)
      report(findings.judge_unanswered(call, stretches, now), visit)
    }
  }
}

// A claim can name this function's calls, but not those of `visit`.
fn report(finding: Finding, visit: fn(Finding)) { visit(finding) }

spec fn State.is_sound(self, finding: Finding, controllers: [Name]) -> Bool {
  match finding {
    :ended(judged) => @vouches_for(judged, controllers)
    :unanswered(call) =>
      @newest_record_at() is some(now) and @has_no_gap(controllers, start_of_watch(call), now - 2m)
    :lost(_) => true
  }
}

fn State.judge(self, take ending: Ending, controllers: [Name], edit gap_ends: GapEnds) -> Judged {
  claim result.ending == ending and @vouches_for(result, controllers)

  from = start_of_watch(ending.call())
  stretches = @stretches(controllers, from, ending.watched_until(), edit gap_ends)
  findings.judge(ending, stretches)
}

// Each controller's stretch that begins before `from`. It may be none if it ends by `until`.
fn State.stretches(
  self,
  controllers: [Name],
  from: Moment,
  until: Moment,
  edit gap_ends: GapEnds,
) -> List<Stretch?> {
  claim result.size == controllers.size
  claim every i, found in result {
    if found is some(stretch) { @has_stretch(controllers[i], stretch) }
  }

  controllers.map(controller => @stretch(controller, from, until, edit gap_ends))
}

// The stretch leaves out any part of its first run that a gap lasts into. It's followed across the
// car's outages only until it has passed `until`.
fn State.stretch(
  self,
  controller: Name,
  from: Moment,
  until: Moment,
  edit gap_ends: GapEnds,
) -> Stretch? {
  claim if result is some(stretch) { @has_stretch(controller, stretch) }

  var earlier =
    @runs.all().under(controller).before((controller, Mark { at: from, number: 1 })).reversed()
  row = try earlier.next()
  var run = row.value()
  gap_end = gap_ends.get_or_insert_by(row.key(), () => @end_of_gap(controller, run))
  var stretch = Stretch { from: max(run.first.at, gap_end.at), until: run.last.at }
  spec var chain = Chain { runs: [run] }
  prove @is_stretch_of(controller, chain, stretch)
  if until < run.last.at { return stretch }

  for next in @runs.all().under(controller).after(row.key()) {
    invariant @is_stretch_of(controller, chain, stretch) and chain.runs.last() == run

    if not run.is_excused_before(next.value()) { return none }
    run = next.value()
    stretch.until = run.last.at
    prove next.key().0 == controller
    prove @runs.row((controller, next.key().1)) == run
    spec chain = Chain { runs: chain.runs + [run] }
    prove @is_stretch_of(controller, chain, stretch)
    if until < run.last.at { return stretch }
  }

  if run.is_excused_before(none) { stretch.until = none }
  stretch
}
