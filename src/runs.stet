// A run is a series of one controller's records with no number missing. Whatever lies outside a
// controller's runs is missing: a lost datagram, a restart, or a silence that hasn't ended yet.
// findings.stet says when that sets a call aside.
must not panic

import server/store
import ./records { Number, Status }

// A record's place among its controller's records. The time comes first, because the numbers start
// again when a controller restarts.
pub data Mark { at: Moment, number: Number }

pub Mark is Ordered

pub type Run {
  pub readonly first: Mark,
  pub readonly last: Mark,
  pub readonly status: Status? = :in_service,  // The last that any of its records gives.
}

pub Run is store.Row

pub fn Run.new(only: Mark, status: Status?) -> Run { Run { first: only, last: only, status } }

// Returns the two runs as one, or none if there's a gap between them.
pub fn Run.joined_to(self, later: Run) -> Run? {
  claim (result is not none) == (later.first.number == @last.number + 1)
  claim if result is some(joined) { joined.first == @first and joined.last == later.last }
  claim if result is some(joined) { joined.status == (later.status else @status) }

  if later.first.number - 1 != @last.number { return none }
  Run { first: @first, last: later.last, status: later.status else @status }
}

// Returns the run as two, with a gap between these records of it. It's none if they're outside it.
// `statuses` are the last that each part gives.
pub fn Run.parted(self, before: Mark, after: Mark, statuses: (Status?, Status?)) -> (Run, Run)? {
  if not (@first <= before and before < after and after <= @last) { return none }
  (
    Run { first: @first, last: before, status: statuses.0 },
    Run { first: after, last: @last, status: statuses.1 },
  )
}
