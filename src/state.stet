// The stored data.
import server/saved_state
import server/store
import ./findings { Finding, JudgedWait }
import ./landings { Wait }
import ./records { Event, Name, Number, Record }
import ./runs { Mark, Run }
import ./tower { Tower }

const max_clock_lead = 1m  // How far a controller's clock may be ahead of the server's.

pub type State {
  // The records, in the order that they happened, which needn't be the order that they came in.
  recent: store.Table<(Moment, Name, Number), Event> = store.Table(),

  // Which records have arrived. Each run is under its controller and its first record.
  runs: store.Table<(Name, Mark), Run, store.OnDisk> = store.Table(),
}

pub State is store.Tables

pub State is saved_state.Stored {
  fn rules(_before: State, _after: State, edit _tx: saved_state.Tx) {}
}

pub const database = saved_state.Database<State>.new()

// ## Records

// What became of a record. The controller is told the case's name.
pub type Receipt =
  | saved
  | duplicate  // It had been saved already.
  | malformed
  | unknown   // Its controller isn't one of the tower's.
  | future    // Its time is ahead of the server's clock.
  | conflict  // Its controller's records around that time are all here, and it isn't one of them.

pub fn State.add(edit self, record: Record, controllers: [Name], now: Moment) -> Receipt {
  if not controllers.has(record.controller) { return :unknown }
  if record.at > now + max_clock_lead { return :future }

  key = (record.at, record.controller, record.number)
  if @recent.get(key) == record.event { return :duplicate }
  if not @add_to_runs(record.controller, Mark { at: record.at, number: record.number }) {
    return :conflict
  }

  @recent.insert(key, record.event)
  :saved
}

// Joins a record to the runs on either side of it. Returns false if it falls inside one.
fn State.add_to_runs(edit self, controller: Name, mark: Mark) -> Bool {
  var run = Run(mark)
  if @run_begun_by(controller, mark) is some(earlier) {
    if mark <= earlier.last { return false }
    if earlier.joined_to(run) is some(joined) { run = joined }
  }

  if @run_begun_after(controller, mark) is some(later) and run.joined_to(later) is some(joined) {
    @runs.remove((controller, later.first))
    run = joined
  }

  @runs.put((controller, run.first), run)
  true
}

// Returns the last of a controller's runs to begin at or before `mark`.
fn State.run_begun_by(self, controller: Name, mark: Mark) -> Run? {
  var earlier = @runs.all().under(controller).through((controller, mark)).reversed()
  earlier.next()?.value()
}

fn State.run_begun_after(self, controller: Name, mark: Mark) -> Run? {
  var later = @runs.all().under(controller).after((controller, mark))
  later.next()?.value()
}

// ## Waits

// Calls `visit` for each call that was first pressed at or after `from`, and before `until`.
pub fn State.each_finding(
  self,
  controllers: [Name],
  from: Moment,
  until: Moment,
  visit: fn(Finding),
) {
  var tower = Tower(), waits = List<Wait>()
  for row in @recent.all() {
    (at, controller, number) = row.key()
    tower.apply(Record { controller, number, at, event: row.value() }, edit waits)
  }

  for wait in waits + tower.provisional_waits() {
    if from <= wait.call.pressed_at < until { visit(:answered(@judge(wait, controllers))) }
  }

  for call in tower.unanswered_calls() {
    if from <= call.pressed_at < until { visit(:unanswered(call)) }
  }
}

fn State.judge(self, wait: Wait, controllers: [Name]) -> JudgedWait {
  findings.judge(wait, @runs_at(controllers, wait.call.watched_from))
}

fn State.runs_at(self, controllers: [Name], at: Moment) -> List<Run?> {
  controllers.map(controller => @run_begun_by(controller, Mark { at, number: 1 }))
}
