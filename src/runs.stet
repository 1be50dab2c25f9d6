// A run is a stretch of one controller's records with no number missing. Whatever lies outside a
// controller's runs is missing: a lost datagram, a restart, or a silence that hasn't ended yet.
must not panic

import server/store
import ./records { Number }

// A record's place among its controller's records. The time comes first, because the numbers start
// again when a controller restarts.
pub data Mark { at: Moment, number: Number }

pub Mark is Ordered

pub type Run { pub readonly first: Mark, pub readonly last: Mark }

pub Run is store.Row

pub fn Run.new(only: Mark) -> Run { Run { first: only, last: only } }

// Returns the two runs as one, or none if there's a gap between them.
pub fn Run.joined_to(self, later: Run) -> Run? {
  claim (result is not none) == (later.first.number == @last.number + 1)
  claim if result is some(joined) { joined.first == @first and joined.last == later.last }

  if later.first.number - 1 != @last.number { return none }
  Run { first: @first, last: later.last }
}

// Returns the run as two, with a gap between these records of it. It's none if they're outside it.
pub fn Run.parted(self, before: Mark, after: Mark) -> (Run, Run)? {
  if not (@first <= before and before < after and after <= @last) { return none }
  (Run { first: @first, last: before }, Run { first: after, last: @last })
}

// Returns the part of the run that begins at this record, or none if it ends earlier.
pub fn Run.from(self, mark: Mark) -> Run? {
  if mark <= @last { Run { first: max(@first, mark), last: @last } } else { none }
}

// Whether the run has every record from `from` to `until`. Its own ends don't count, since a lost
// record may have the same time as its neighbor.
pub fn Run.covers(self, from: Moment, until: Moment) -> Bool {
  @first.at < from and until < @last.at
}
