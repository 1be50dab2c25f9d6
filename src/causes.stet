// What the cars were doing while someone waited.
import ./records { Floor, Name }

// A car's doors were held open, for this much of the wait.
pub data Hold { car: Name, floor: Floor, length: Duration }

// A car was out of service, for this much of the wait in all.
pub data Absence { car: Name, length: Duration }

pub data Causes {
  left_behind: Int = 0,       // A car opened to go the caller's way, and left full without them.
  passed_full: Int = 0,       // A full car went by, going their way.
  passed_with_room: Int = 0,  // A car with room did, as when the call was given to another.
  went_other_way: Int = 0,    // A car went by or opened here, going the other way.
  stops_elsewhere: Int = 0,
  longest_hold: Hold? = none,
  absences: List<Absence> = [],
  has_car_gone_out: Bool = false,  // Even if it was back at once.
}

pub fn Causes.note_hold(edit self, hold: Hold) {
  if hold.length > (@longest_hold?.length else 0s) { @longest_hold = hold }
}

pub fn Causes.note_absence(edit self, car: Name, length: Duration) {
  if edit @absences.first_where(absence => absence.car == car) is some(absence) {
    absence.length += length
  } else {
    @absences.push(Absence { car, length })
  }
}
