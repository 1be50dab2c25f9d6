// Keeps track of which records have arrived, as runs with no number missing, and of each run's
// first move. Both outlast the records themselves.
part of state

pub fn State.runs_of(self, controller: Name) -> List<Run> { @runs.all().under(controller).values() }

// Returns the last of a controller's runs to begin at or before `mark`.
fn State.run_begun_by(self, controller: Name, mark: Mark) -> Run? {
  claim if result is some(run) { @has_run(controller, run) }

  var earlier = @runs.all().under(controller).through((controller, mark)).reversed()
  earlier.next()?.value()
}

fn State.run_begun_after(self, controller: Name, mark: Mark) -> Run? {
  claim if result is some(run) { @has_run(controller, run) }

  var later = @runs.all().under(controller).after((controller, mark))
  later.next()?.value()
}

// Joins a record to the runs on either side of it, of which `before` is the earlier.
fn State.add_to_runs(edit self, controller: Name, mark: Mark, status: Status?, before: Run?) {
  proved require if before is some(run) { @has_run(controller, run) }

  // No run reaches over a missing number, or takes in another controller's records.
  claim every key: (Name, Mark) {
    if @runs.row(key) is some(run) and (old @runs).row(key) != run {
      key.0 == controller and (old self).can_join(controller, run, mark)
    }
  }

  var run = Run(mark, status)
  if before is some(earlier) and earlier.joined_to(run) is some(joined) { run = joined }

  if @run_begun_after(controller, mark) is some(later) and run.joined_to(later) is some(joined) {
    @runs.remove((controller, later.first))
    run = joined
  }

  @runs.put((controller, run.first), run)
}

// A run may join two starts of its controller, if their numbers happened to meet. A record that
// falls inside it with one of the run's own numbers shows that, and parts it there. Returns false
// for any other record, or if the one before it has been settled.
fn State.part_at_restart(edit self, controller: Name, run: Run, mark: Mark) -> Bool {
  claim result or identical(self, old self)

  // No run covers any more than it did.
  claim every key: (Name, Mark) {
    if @runs.row(key) is some(part) and (old @runs).row(key) != part {
      key.0 == controller and run.first <= part.first and part.last <= run.last
    }
  }

  key = (mark.at, controller, mark.number)
  if mark.number > run.last.number or @recent.has(key) { return false }
  before = first_mark(@recent.all().before(key).reversed(), controller) else return false
  after = first_mark(@recent.all().after(key), controller) else panic("the run ends later")
  statuses =
    (@last_status(controller, run.first, before), @last_status(controller, after, run.last))
  (earlier, later) = run.parted(before, after, statuses) else panic("both records are in the run")
  @runs.put((controller, earlier.first), earlier)
  @runs.put((controller, later.first), later)
  true
}

fn first_mark(take rows: store.Iter<RecordKey, Event>, controller: Name) -> Mark? {
  for row in take rows {
    (at, name, number) = row.key()
    if name == controller { return Mark { at, number } }
  }

  none
}

// What a controller last said in its records from `first` to `last`, which hasn't been settled.
fn State.last_status(self, controller: Name, first: Mark, last: Mark) -> Status? {
  rows = @recent.all().from((first.at, controller, first.number))
  for row in rows.through((last.at, controller, last.number)).reversed() {
    if row.key().1 == controller and status_in(row.value()) is some(status) { return status }
  }

  was_out = @settled.read(0, it => first.at <= it.through and it.tower.is_out(controller)) == true
  if was_out { :out_of_service } else { none }
}

pub spec fn State.has_run(self, controller: Name, run: Run) -> Bool {
  any first: Mark { @runs.row((controller, first)) == run }
}

// One of the controller's runs ends at this record or later.
spec fn State.has_run_reaching(self, controller: Name, mark: Mark) -> Bool {
  any first: Mark {
    @runs.row((controller, first)) is some(run) and mark <= run.last
  }
}

// The run is this record, and any runs of its controller's that have the numbers next to it.
spec fn State.can_join(self, controller: Name, run: Run, mark: Mark) -> Bool {
  (run.first == mark or any earlier: Run {
    @has_run(controller, earlier)
      and earlier.first == run.first
      and earlier.last.number + 1 == mark.number
  })
    and (run.last == mark or any later: Run {
      @has_run(controller, later)
        and later.last == run.last
        and later.first.number == mark.number + 1
    })
}

// ## First moves

pub data Move { mark: Mark, is_closing: Bool }

// `from` is where one of the car's runs begins.
pub fn State.first_move_from(self, car: Name, from: Mark) -> Move? {
  var settled = @first_moves.all().under(car).from((car, from))
  if settled.next() is some(row) { return Move { mark: row.key().1, is_closing: row.value() } }

  var recent = @recent.all_with_key(it => it.moves, car).from((from.at, car, from.number))
  row = try recent.next()
  (at, _, number) = row.key()

  // An earlier release may have settled this closing's opening.
  has_opened = @settled.read(0, it => from.at <= it.through and it.tower.is_open(car)) == true
  Move { mark: Mark { at, number }, is_closing: row.value() is :close(_, _) and not has_opened }
}

// Only for a run that begins after this time is it known that no first move was forgotten.
pub fn State.moves_kept_after(self) -> Moment {
  @settled.read(0, settled => settled.moves_kept_after else settled.through) else Moment.epoch()
}

// Saves the first move of each run that has a move among these records, before they're settled.
fn State.keep_first_moves(edit self, oldest: [(RecordKey, Event)]) {
  var kept_through = Map<Name, Mark>()
  for ((at, car, number), event) in oldest {
    mark = Mark { at, number }
    if not event.is_move() or (kept_through.get(car) is some(last) and mark <= last) { continue }
    run = @run_begun_by(car, mark) else panic("every record is in a run")
    move = @first_move_from(car, run.first) else panic("this record is a move")
    @first_moves.put((car, move.mark), move.is_closing)
    kept_through[car] = run.last
  }
}
