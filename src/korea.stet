// Reports are in Korean time, which has no daylight saving.
import time

const utc_offset = 9h

pub fn start_of(day: time.Date) -> Moment { day.start_of_day() - utc_offset }

pub fn hour_of(at: Moment) -> time.Hour { time.time_of_day(at + utc_offset).hour }

// As in "2027-01-04 07:41:03".
pub fn text_of(at: Moment) -> Text {
  local = at + utc_offset
  clock = time.time_of_day(local)
  "{time.date(local)} {clock.hour.zero_pad(2)}:{clock.minute.zero_pad(2)}:{clock.second.zero_pad(2)}"
}
