// Takes the controllers' records, and gives each a receipt.
part of state

const max_clock_lead = 1m  // How far a controller's clock may be ahead of the server's.

// What became of a record. The controller is told the case's name.
pub type Receipt =
  | saved
  | duplicate  // It had been saved already.
  | malformed
  | unknown   // Its controller isn't one of the tower's.
  | future    // Its time is ahead of the server's clock.
  | late      // The waits around its time have been settled.
  | conflict  // It falls among its controller's other records, and no restart explains that.

// Takes a datagram's lines, each of which is none if it can't be read.
pub fn State.add_all(
  edit self,
  lines: [Record?],
  controllers: [Name],
  now: Moment,
) -> List<Receipt> {
  // **Acknowledged records.** Each line has its own receipt, which is still true after the others.
  claim result.size == lines.size
  claim every i, receipt in result { @bears_out(receipt, lines[i]) }

  var receipts = List<Receipt>()
  for line in lines {
    receipts.push(if line is some(record) { @add(record, controllers, now) } else { :malformed })
  }

  receipts
}

spec fn State.bears_out(self, receipt: Receipt, line: Record?) -> Bool {
  record = line else return receipt is :malformed
  match receipt {
    :saved | :duplicate =>
      @recent.row((record.at, record.controller, record.number)) == record.event
    :malformed => false
    :unknown | :future | :late | :conflict => true
  }
}

pub fn State.add(edit self, record: Record, controllers: [Name], now: Moment) -> Receipt {
  // **Acknowledged records.** The receipt is true, and no other record is touched.
  spec place = (record.at, record.controller, record.number)
  claim if result is :saved | :duplicate { @recent.row(place) == record.event }
  claim @recent.differs_only_at(old @recent, place)
  claim identical(@waits, old @waits) and identical(@settled, old @settled)

  // A record is only refused for the reason that its receipt gives. The claim on a conflict is
  // looser than the rule, and says that one that's newer than all its controller's others is taken.
  claim match result {
    :saved | :duplicate => true
    :malformed => false
    :unknown => not controllers.has(record.controller)
    :future => record.at > now + 1m
    :late => @settled.row(0) is some(settled) and record.at <= settled.through
    :conflict =>
      (old self).has_run_reaching(record.controller, Mark { at: record.at, number: record.number })
  }

  // **Counted once.** A record is only taken if it isn't here, and can't have been settled.
  claim if result is :saved {
    (old @recent).row(place) is none
      and controllers.has(record.controller)
      and (@settled.row(0) is not some(settled) or record.at > settled.through)
  } else {
    identical(@recent, old @recent) and identical(@runs, old @runs)
  }

  claim every button: Button {
    @presses(button)
      == (old self).presses(button)
        + if result is :saved { presses_in(record.event, button) } else { 0 }
  }

  if not controllers.has(record.controller) { return :unknown }
  if record.at > now + max_clock_lead { return :future }

  key = (record.at, record.controller, record.number)
  if @recent.get(key) == record.event { return :duplicate }
  if @settled.read(0, settled => record.at <= settled.through) == true { return :late }

  mark = Mark { at: record.at, number: record.number }
  var earlier = @run_begun_by(record.controller, mark)
  if earlier is some(run) and mark <= run.last {
    if not @part_at_restart(record.controller, run, mark) { return :conflict }
    earlier = @run_begun_by(record.controller, mark)
  }

  @add_to_runs(record.controller, mark, status_in(record.event), earlier)
  @recent.insert(key, record.event)
  :saved
}
