// What the cars were doing while someone waited.
import ./records { Floor, Name }

// A car's doors were held open, for this much of the wait.
pub data Hold { car: Name, floor: Floor, length: Duration }

// A car has been out of service during the wait, if only for an instant. `earlier` is the wait's
// part of the outages that have ended, and `since` is when its part of the current one began.
pub data Absence { car: Name, earlier: Duration = 0s, since: Moment? }

fn Absence.length(self, until: Moment) -> Duration { @earlier + (until - (@since else until)) }

pub data Causes {
  left_behind: Int = 0,       // A car opened to go the caller's way, and left full without them.
  passed_full: Int = 0,       // A full car went by, going their way.
  passed_with_room: Int = 0,  // A car with room did, as when the call was given to another.
  went_other_way: Int = 0,    // A car went by or opened here, going the other way.
  stops_elsewhere: Int = 0,
  longest_hold: Hold? = none,
  absences: List<Absence> = [],
}

pub fn Causes.note_hold(edit self, hold: Hold) {
  if hold.length > (@longest_hold?.length else 0s) { @longest_hold = hold }
}

pub fn Causes.note_going_out(edit self, car: Name, at: Moment) {
  if edit @absences.first_where(absence => absence.car == car) is some(absence) {
    absence.since = at
  } else {
    @absences.push(Absence { car, since: at })
  }
}

pub fn Causes.note_coming_back(edit self, car: Name, at: Moment) {
  edit absence = @absences.first_where(absence => absence.car == car) else return
  absence = Absence { car, earlier: absence.length(at), since: none }
}

// How long each car was out of service, in order of name, if the wait ended at `until`.
pub fn Causes.times_out(self, until: Moment) -> List<(Name, Duration)> {
  @absences.map(absence => (absence.car, absence.length(until))).filter(it => it.1 > 0s).sorted()
}
