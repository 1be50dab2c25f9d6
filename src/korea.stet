// Reports are in Korean time, which has no daylight saving.
import time

const utc_offset = 9h

pub fn start_of(day: time.Date) -> Moment { day.start_of_day() - utc_offset }

pub fn hour_of(at: Moment) -> time.Hour { time.time_of_day(at + utc_offset).hour }
