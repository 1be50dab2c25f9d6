// Which cars are out of service, and since when.
import bytes { Bytes }
import ./records { Name, Record, status_in }

// It lasts from a car's first OUT until its next beat, passing, opening or closing.
pub data Outage { car: Name, from: Moment, until: Moment }

// The outages that haven't ended.
pub type Outages { pub readonly since: Map<Name, Moment> = Map() }

pub Outages is Bytes

pub fn Outages.new() -> Outages { Outages {} }

pub fn Outages.has(self, car: Name) -> Bool { @since.has(car) }

// Takes a controller's next record, and returns the outage that it ends.
pub fn Outages.follow(edit self, record: Record) -> Outage? {
  spec was_since = (old @since).get(record.controller)
  claim match record.event {
    :out => @since.get(record.controller) == (was_since else record.at) and result is none
    :beat | :pass(_, _, _) | :open(_, _) | :close(_, _) => not @has(record.controller)
      and result == was_since.map(from => Outage { car: record.controller, from, until: record.at })
    else => @since.get(record.controller) == was_since and result is none
  }

  claim every other: Name {
    if other != record.controller { @since.get(other) == (old @since).get(other) }
  }

  car = record.controller
  if (try status_in(record.event)) is :in_service {
    return Outage { car, from: try @since.swap_remove(car), until: record.at }
  }

  if not @has(car) { @since[car] = record.at }
  none
}
