// A run is a series of one controller's records with no number missing. Whatever lies outside a
// controller's runs is missing: a lost datagram, a restart, or a silence that hasn't ended yet.
// Only a car that's out of service is excused.
must not panic

import server/store
import ./records { Number, Status }

// A record's place among its controller's records. The time comes first, because the numbers start
// again when a controller restarts.
pub data Mark { at: Moment, number: Number }

pub Mark is Ordered

pub type Run {
  pub readonly first: Mark,
  pub readonly last: Mark,
  pub readonly status: Status? = :in_service,  // The last that any of its records gives.
}

pub Run is store.Row

pub fn Run.new(only: Mark, status: Status?) -> Run { Run { first: only, last: only, status } }

// Returns the two runs as one, or none if there's a gap between them.
pub fn Run.joined_to(self, later: Run) -> Run? {
  claim (result is not none) == (later.first.number == @last.number + 1)
  claim if result is some(joined) { joined.first == @first and joined.last == later.last }
  claim if result is some(joined) { joined.status == (later.status else @status) }

  if later.first.number - 1 != @last.number { return none }
  Run { first: @first, last: later.last, status: later.status else @status }
}

// Returns the run as two, with a gap between these records of it. It's none if they're outside it.
// `statuses` are the last that each part gives.
pub fn Run.parted(self, before: Mark, after: Mark, statuses: (Status?, Status?)) -> (Run, Run)? {
  if not (@first <= before and before < after and after <= @last) { return none }
  (
    Run { first: @first, last: before, status: statuses.0 },
    Run { first: after, last: @last, status: statuses.1 },
  )
}

// Whether nothing is missing after this run, as its car had gone out of service. `next` is the run
// that follows it, if any has arrived.
pub fn Run.is_excused_before(self, next: Run?) -> Bool {
  // **Outages.** A car that's out may be silent or restart, but a skipped number is still a gap.
  claim result == (@status == :out_of_service and (next?.first.number else 1) == 1)

  @status == :out_of_service and (next is not some(run) or run.first.number == 1)
}

// A time in which none of a controller's records is missing. It has no end while the car is out of
// service and silent.
pub data Stretch { from: Moment, until: Moment? }

// Its own ends don't count, since a lost record may have the same time as its neighbor.
pub fn Stretch.covers(self, from: Moment, until: Moment) -> Bool {
  @from < from and (@until is not some(end) or until < end)
}
