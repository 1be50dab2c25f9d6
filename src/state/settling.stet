// Gives the oldest records to the saved tower, and stores the calls and outages that they end.
part of state

const unsettled_for = 72h
const max_recent_records = 1_000_000

// More than a datagram holds, so that settling keeps up. Any with the last one's time go with it.
const max_settled_at_once = 10_000

// Settles the records that are old enough, an hour's worth at a time. Their age is measured from
// the newest record and not by the clock, so that a backlog is still taken after the server was
// down.
pub fn State.settle(
  edit self,
  controllers: [Name],
  max_recent: Int = max_recent_records,
  at_once: Int = max_settled_at_once,
) {
  claim every button: Button { @presses(button) == (old self).presses(button) }
  claim every key: (Moment, Int) {
    if (old @waits).row(key) is some(judged) { @waits.row(key) == judged }
  }

  newest = @newest_record_at() else return
  old_enough = @recent.all().before(newest.round_down(1h) - unsettled_for)
  due = if @recent.size() > max_recent { @recent.all() } else { old_enough }
  (through, _, _) = due.limit(at_once).keys().last() else return
  @settle_records(@recent.all().through(through).to_list(), controllers)
}

fn State.settle_records(edit self, oldest: [(RecordKey, Event)], controllers: [Name]) {
  proved require every row in oldest { @recent.row(row.0) == row.1 }
  proved require every j in 0..oldest.size {
    every i in 0..j { oldest[i].0 != oldest[j].0 }
  }

  claim every button: Button { @presses(button) == (old self).presses(button) }
  claim every key: (Moment, Int) {
    if (old @waits).row(key) is some(judged) { @waits.row(key) == judged }
  }

  claim every key: (Moment, Int) {
    if @waits.row(key) is some(row) and (old @waits).row(key) is none {
      vouches_for(self, Row.answered(row).into_judged(), controllers)
    }
  }

  claim every key: (Moment, Int) {
    if @canceled.row(key) is some(row) and (old @canceled).row(key) is none {
      vouches_for(self, Row.canceled(row).into_judged(), controllers)
    }
  }

  (last_key, _) = oldest.last() else return
  @keep_first_moves(oldest)
  var records = List<Record>()
  for done, (key, event) in oldest {
    invariant every i in done..oldest.size { @recent.row(oldest[i].0) == oldest[i].1 }
    invariant every button: Button {
      presses_among(records, button) + @recent_presses(button) == (old self).recent_presses(button)
    }

    records.push(record_of(key, event))
    @recent.remove(key)
  }

  @keep_outages(records)
  var tower = @settled_tower(), ended = List<Ending>()
  take_records(edit tower, records, edit ended)
  @settled.put(0, Settled { tower, through: last_key.0, moves_kept_after: @moves_kept_after() })
  var gap_ends = GapEnds()
  for done, ending in ended {
    invariant every button: Button {
      @settled_presses(button)
        == (old self).settled_presses(button)
          + ended[..done].sum(it => it.call().presses_at(button))
    }

    pressed_at = ending.call().pressed_at
    match findings.judge(self, ending, controllers, edit gap_ends).into_row() {
      :answered(row) => @waits.insert((pressed_at, @waits.size()), row)
      :canceled(row) => @canceled.insert((pressed_at, @canceled.size()), row)
    }
  }
}

// Saves the outages that these records end, before the settled tower takes them.
fn State.keep_outages(edit self, records: [Record]) {
  var ongoing = @settled_tower().outages
  for record in records {
    outage = ongoing.follow(record) else continue
    @outages.insert((outage.until, @outages.size()), outage)
  }
}

// Records that have the same time have to be taken together.
fn take_records(edit tower: Tower, records: [Record], edit ended: List<Ending>) {
  claim every button: Button {
    tower.presses(button, ended)
      == (old tower).presses(button, old ended) + presses_among(records, button)
  }

  in_order = ties.in_order(records)
  for done, record in in_order {
    invariant every button: Button {
      tower.presses(button, ended)
        == (old tower).presses(button, old ended) + presses_among(in_order[..done], button)
    }

    take_record(edit tower, record, edit ended)
  }

  prove every button: Button {
    presses_among(in_order, button) == presses_among(records, button)
  } by {
    permutation_sum(
      in_order.map(ties.unnumbered),
      records.map(ties.unnumbered),
      record => presses_in(record.event, button),
    )
  }
}

fn take_record(edit tower: Tower, record: Record, edit ended: List<Ending>) {
  claim every button: Button {
    tower.presses(button, ended)
      == (old tower).presses(button, old ended) + presses_in(record.event, button)
  }

  tower.apply(record, edit ended)
  prove every button: Button {
    tower.presses(button, ended)
      == (old tower).presses(button, old ended) + presses_in(record.event, button)
  } by {
    keeps_presses(button, old tower, tower, record, old ended, ended)
  }
}

// ## Counting presses, for the claims

// Each press that has been saved is in a settled call, in the settled tower or in a recent record.
pub spec fn State.presses(self, button: Button) -> Int {
  @settled_presses(button) + @settled_tower().presses(button, []) + @recent_presses(button)
}

spec fn State.settled_presses(self, button: Button) -> Int {
  @waits.sum(judged => judged.wait.call.presses_at(button))
    + @canceled.sum(judged => judged.canceled.call.presses_at(button))
}

spec fn State.recent_presses(self, button: Button) -> Int {
  @recent.sum(event => presses_in(event, button))
}

spec fn presses_among(records: [Record], button: Button) -> Int {
  records.sum(record => presses_in(record.event, button))
}

spec fn presses_in(event: Event, button: Button) -> Int {
  if event is :press(floor, direction, _) and (floor, direction) == button { 1 } else { 0 }
}
