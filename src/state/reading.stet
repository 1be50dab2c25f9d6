// What the reports read: whatever has been settled, and then what the recent records add to that.
part of state

// Calls `visit` for each call that was first pressed at or after `from`, and before `until`.
pub fn State.each_finding(
  self,
  controllers: [Name],
  from: Moment,
  until: Moment,
  visit: fn(Finding),
) {
  for row in @waits.all().from(from).before(until) {
    visit(:ended(Row.answered(row.value()).into_judged()))
  }

  for row in @canceled.all().from(from).before(until) {
    visit(:ended(Row.canceled(row.value()).into_judged()))
  }

  @each_unsettled(controllers, from, until, visit)
}

fn State.each_unsettled(
  self,
  controllers: [Name],
  from: Moment,
  until: Moment,
  visit: fn(Finding),
) {
  claim before report(finding, _) { @is_sound(finding, controllers) }

  var tower = @settled_tower(), ended = List<Ending>(), tied = List<Record>()
  for row in @recent.all() {
    record = record_of(row.key(), row.value())
    if tied.last()?.at != record.at { take_records(edit tower, replace(edit tied, []), edit ended) }
    tied.push(record)
  }

  take_records(edit tower, tied, edit ended)

  now = @newest_record_at() else return
  var gap_ends = GapEnds()
  ended.append(tower.provisional_waits(now).map(wait => Ending.answered(wait)))
  for ending in take ended {
    if from <= ending.call().pressed_at < until {
      report(:ended(findings.judge(self, ending, controllers, edit gap_ends)), visit)
    }
  }

  for call in tower.unanswered_calls(now) {
    if from <= call.pressed_at < until {
      report(findings.judge_unanswered(self, call, now, controllers, edit gap_ends), visit)
    }
  }
}

// A claim can name this function's calls, but not those of `visit`.
fn report(finding: Finding, visit: fn(Finding)) { visit(finding) }

spec fn State.is_sound(self, finding: Finding, controllers: [Name]) -> Bool {
  match finding {
    :ended(judged) => vouches_for(self, judged, controllers)
    :unanswered(call) => @newest_record_at() is some(now)
      and findings.has_no_gap(self, controllers, start_of_watch(call), now - 2m)
    :lost(_) => true
  }
}

// The outages that overlap the time from `from` to just before `until`.
pub fn State.outages_in(self, from: Moment, until: Moment) -> List<Outage> {
  now = @newest_record_at() else return []
  var found = @outages.all().from(from).values(), ongoing = @settled_tower().outages
  for row in @recent.all() {
    if ongoing.follow(record_of(row.key(), row.value())) is some(outage) { found.push(outage) }
  }

  (found + ongoing.so_far(now)).filter(outage => outage.overlaps(from, until))
}
