pub fn has_all_records(state: State, controllers: [Name], from: Moment, until: Moment) -> Bool {
  var gap_ends = GapEnds()
  are_all_covering(stretches_of(state, controllers, from, until, edit gap_ends), from, until)
}
