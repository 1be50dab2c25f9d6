// Which cars are out of service, and since when.
import bytes { Bytes }
import server/store
import ./records { Name, Record, status_in }

// It lasts from a car's first OUT until its next beat, passing, opening or closing. If that
// hasn't come, `until` is the time of the tower's newest record.
pub data Outage { car: Name, from: Moment, until: Moment, is_over: Bool = true }

pub Outage is store.Row

// A car is back in service at the moment that its outage ends.
pub fn Outage.overlaps(self, from: Moment, until: Moment) -> Bool {
  @from < until and (from <= @from or from < @until or (from == @until and not @is_over))
}

// The outages that haven't ended.
pub type Outages { pub readonly since: Map<Name, Moment> = Map() }

pub Outages is Bytes

pub fn Outages.new() -> Outages { Outages {} }

pub fn Outages.has(self, car: Name) -> Bool { @since.has(car) }

pub fn Outages.so_far(self, now: Moment) -> List<Outage> {
  @since.map((car, from) => Outage { car, from, until: now, is_over: false })
}

// Takes a controller's next record, and returns the outage that it ends.
pub fn Outages.follow(edit self, record: Record) -> Outage? {
  spec was_since = (old @since).get(record.controller)
  claim match record.event {
    :out => @since.get(record.controller) == (was_since else record.at) and result is none
    :beat | :pass(_, _, _) | :open(_, _) | :close(_, _) => not @has(record.controller)
      and result == was_since.map(from => Outage { car: record.controller, from, until: record.at })
    :press(_, _, _) | :cancel(_, _) => @since.get(record.controller) == was_since and result is none
  }

  claim every other: Name {
    if other != record.controller { @since.get(other) == (old @since).get(other) }
  }

  car = record.controller
  if (try status_in(record.event)) is :in_service {
    return Outage { car, from: try @since.swap_remove(car), until: record.at }
  }

  if not @has(car) { @since[car] = record.at }
  none
}
